// Ranks the routes to each node in one direction, longest first, and only as far as it's asked to.
//
// This is Jiménez and Marzal's recursive enumeration algorithm. A route is a route to an earlier
// node and then one edge. So a node's next route is the best of one candidate for each input, and
// once a candidate has been chosen, it's replaced by the next route that comes by the same edge.

part proofs/routes

import ./network { Network, limits_allow_each_edge }
import /engine/plan { Plan }
import ./ranking { Ranking, Route }
import ./sweep { Sweep }
import /engine/walks {
  Direction, arrival, enters, is_origin, is_route, route_length, route_splits, source_of, target_of,
}

// A node gets a ranking when it's first needed. A node with no inputs never gets one, since its
// only route is the empty one.
pub type Routes {
  pub readonly network: read Network,
  pub readonly sweep: read Sweep,
  rankings: Map<Int, Ranking>,
}
  claim @sweep.is_current(@network.plan) and @sweep.is_bounded(@network)
  claim every node, ranking in @rankings { begins_well(@network.plan, @sweep, node, ranking) }
  claim every node, ranking in @rankings {
    holds_real_routes(@network.plan, @sweep, @rankings, node, ranking)
  }
  claim every _, ranking in @rankings { skips_no_route(@network.plan, @sweep, @rankings, ranking) }

pub fn Routes.new(network: Network, sweep: Sweep) -> Routes {
  proved require sweep.is_current(network.plan) and sweep.is_bounded(network)
  claim identical(result.network, network) and identical(result.sweep, sweep)

  Routes { network, sweep, rankings: Map() }
}

// The length of a route that's known. Rank 0 is the longest route, which is known from the start.
pub fn Routes.length(self, node: Int, rank: Int) -> Int {
  proved require @knows(node, rank)
  claim result == @length_of(node, rank)

  ranking = @rankings.get(node) else return @sweep.lengths[node]
  ranking.found[rank].length
}

// Looks for the route after one that's known, and says whether there is one.
pub fn Routes.find_after(edit self, node: Int, rank: Int) -> Bool {
  proved require @knows(node, rank)
  claim never panics
  claim @extends(old self)
  claim result == @knows(node, rank + 1)
  claim result or @knows_all(node)

  // This would be a recursion, but a route can be far longer than the stack is deep.
  waiting = @list_waiting(node, rank)
  for at in reverse 0..waiting.size {
    invariant @extends(old self)
    invariant every above in 1..at { @waits_for(waiting[above - 1], waiting[above]) }
    invariant if at > 0 { @is_ready(waiting[at - 1]) } else { @is_resolved(node, rank) }

    spec earlier = self
    @advance(waiting[at])
    prove every above in 1..=at { @waits_for(waiting[above - 1], waiting[above]) } by {
      still_waits(earlier, self, waiting[above - 1], waiting[above], waiting[at])
    }

    proof if at > 0 {
      still_waits(earlier, self, waiting[at - 1], waiting[at], waiting[at])
    }
  }

  @has_after(node, rank)
}

// Follows a route back from the node, and lists the nodes at which it's the last one found. Each of
// them needs a search, which has to wait for the search at the next.
fn Routes.list_waiting(edit self, node: Int, rank: Int) -> List<Int> {
  proved require @knows(node, rank)
  claim never panics
  claim @extends(old self) and result.all_distinct(each => each)
  claim every at in 1..result.size { @waits_for(result[at - 1], result[at]) }
  claim if result.last() is some(last) {
    result[0] == node and @is_ready(last)
  } else {
    @is_resolved(node, rank)
  }

  var waiting = List<Int>(), current = node, current_rank = rank
  while @needs_search(current, current_rank) {
    invariant @extends(old self)
      and @knows(current, current_rank)
      and waiting.all_distinct(each => each)
    invariant every at in 1..waiting.size { @waits_for(waiting[at - 1], waiting[at]) }
    invariant if waiting.last() is some(above) {
      waiting[0] == node
        and @waits_for(above, current)
        and @rankings[above].last().rank == current_rank
    } else {
      current == node and current_rank == rank
    }

    invariant every above in waiting { @position_of(current) < @position_of(above) }
    decreases @position_of(current)

    spec earlier = self
    last = @route(current, current_rank)
    prove every at in 1..waiting.size { @waits_for(waiting[at - 1], waiting[at]) } by {
      still_waits(earlier, self, waiting[at - 1], waiting[at], current)
    }

    waiting.push(current)
    current = @network.source(@sweep.direction, last.edge)
    current_rank = last.rank
  }

  waiting
}

// The edges of a route that's known, from the node back to where the route begins.
pub fn Routes.edges(edit self, node: Int, rank: Int) -> List<Int> {
  proved require @knows(node, rank)
  claim never panics
  claim @extends(old self) and result == (old self).trail(node, rank)

  var edges = List<Int>(), current = node, current_rank = rank
  while @has_inputs(current) {
    invariant @extends(old self) and (old self).knows(current, current_rank)
    invariant edges + (old self).trail(current, current_rank) == (old self).trail(node, rank)
    decreases @position_of(current)

    route = @route(current, current_rank)
    proof step_is_real(old self, current, current_rank)
    edges.push(route.edge)
    current = @network.source(@sweep.direction, route.edge)
    current_rank = route.rank
  }

  edges
}

fn Routes.has_inputs(self, node: Int) -> Bool {
  not @network.inputs(@sweep.direction, node).is_empty()
}

// Whether it's still unknown what follows the route with this rank.
fn Routes.needs_search(self, node: Int, rank: Int) -> Bool {
  proved require @knows(node, rank)
  claim result != @is_resolved(node, rank)

  ranking = @rankings.get(node) else return @has_inputs(node)
  rank + 1 == ranking.found.size and not ranking.is_complete
}

fn Routes.has_after(self, node: Int, rank: Int) -> Bool {
  @rankings.get(node) is some(ranking) and rank + 1 < ranking.found.size
}

fn Routes.route(edit self, node: Int, rank: Int) -> Route {
  proved require @knows(node, rank) and not @is_origin(node)
  claim never panics
  claim @extends(old self) and @keeps_others(old self, node)
  claim @count(node) == (old self).count(node) and @knows_all(node) == (old self).knows_all(node)
  claim @rankings.get(node) is some(ranking) and ranking.found.get(rank) == result
  claim result.edge == edge_at(@network.plan, @sweep, old @rankings, node, rank)
    and result.rank == rank_at(old @rankings, node, rank)
  claim @knows(@source_by(result.edge), result.rank)
    and @position_of(@source_by(result.edge)) < @position_of(node)

  proof step_is_real(self, node, rank)
  if @rankings.get(node) is some(ranking) { return ranking.found[rank] }
  ranking = first_ranking(@network, @sweep, node)
  first = ranking.found[0]
  @rankings[node] = ranking
  first
}

// The sweep knows the longest route by each input, so no other node has to be ranked for this.
fn first_ranking(network: Network, sweep: Sweep, node: Int) -> Ranking {
  proved require sweep.is_current(network.plan) and sweep.is_bounded(network)
  proved require 0 <= node < network.plan.nodes.size
    and not is_origin(network.plan.nodes[node], sweep.direction)
  claim never panics
  claim begins_well(network.plan, sweep, node, result)
    and result.found.size == 1
    and not result.is_complete
  claim every route: Route {
    if result.holds(route) { is_first_by_edge(network.plan, sweep, node, route) }
  }

  inputs = network.inputs(sweep.direction, node)
  routes = inputs.map(edge => Route { edge, rank: 0, length: sweep.length_via(network, edge) })
  spec given = routes
  prove every route in given { is_first_by_edge(network.plan, sweep, node, route) }
  prove every number, edge in network.plan.edges {
    if target_of(edge, sweep.direction) == node {
      any route in given { route.edge == number }
    }
  }

  ranking = Ranking.new(routes)
  proof first_edge_is_tight(network.plan, sweep, node)
  prove ranking.holds(ranking.found[0]) and given.has(ranking.found[0])
  prove every route in given { ranking.holds(route) }
  ranking
}

// Finds one more route to a node, or that there are no more. The search at the source of its last
// route has to have been done.
fn Routes.advance(edit self, node: Int) {
  proved require @is_ready(node)
  claim never panics
  claim @extends(old self) and @keeps_others(old self, node)
  claim @is_resolved(node, (old self).count(node) - 1)

  last = @rankings[node].last()
  prove @rankings[node].holds(last)
  source = @network.source(@sweep.direction, last.edge)
  following: Route? = if @has_after(source, last.rank) {
    proof length_is_bounded(self, source, last.rank + 1)
    proof limits_allow_each_edge(@network, @sweep.direction)
    length = @length(source, last.rank + 1) + @network.plan.edges[last.edge].delay
    Route { edge: last.edge, rank: last.rank + 1, length }
  } else {
    none
  }

  @rankings[node].advance(following)
  prove only_grew(@network.plan, @sweep, old @rankings, @rankings)
}
