// The definitions and lemmas behind the claims in routes.stet.

part of routes

// A node that has no ranking yet is treated as having one route found, which is its longest. So
// giving it a ranking changes nothing that these functions say.

spec fn count_at(rankings: Map<Int, Ranking>, node: Int) -> Int {
  if rankings.get(node) is some(ranking) { ranking.found.size } else { 1 }
}

spec fn found_at(rankings: Map<Int, Ranking>, node: Int, rank: Int) -> Route? {
  if rankings.get(node) is some(ranking) { ranking.found.get(rank) } else { none }
}

spec fn length_at(sweep: Sweep, rankings: Map<Int, Ranking>, node: Int, rank: Int) -> Int {
  if found_at(rankings, node, rank) is some(route) {
    route.length
  } else {
    sweep.lengths.get(node) else 0
  }
}

spec fn edge_at(
  plan: Plan,
  sweep: Sweep,
  rankings: Map<Int, Ranking>,
  node: Int,
  rank: Int,
) -> Int {
  if found_at(rankings, node, rank) is some(route) {
    route.edge
  } else {
    first_edge(plan, sweep, node)
  }
}

spec fn rank_at(rankings: Map<Int, Ranking>, node: Int, rank: Int) -> Int {
  if found_at(rankings, node, rank) is some(route) { route.rank } else { 0 }
}

spec fn is_complete_at(plan: Plan, sweep: Sweep, rankings: Map<Int, Ranking>, node: Int) -> Bool {
  if rankings.get(node) is some(ranking) {
    ranking.is_complete
  } else {
    0 <= node < plan.nodes.size and is_origin(plan.nodes[node], sweep.direction)
  }
}

// The lowest edge that brings a node its longest route.
spec fn first_edge(plan: Plan, sweep: Sweep, node: Int) -> Int {
  opaque
  plan.edges.find_where(
    edge => target_of(edge, sweep.direction) == node
      and arrival(sweep.lengths, sweep.direction, edge) == (sweep.lengths.get(node) else 0)
  ) else -1
}

proof fn first_edge_is_tight(plan: Plan, sweep: Sweep, node: Int) {
  require sweep.is_current(plan)
    and 0 <= node < plan.nodes.size
    and not is_origin(plan.nodes[node], sweep.direction)

  spec first = first_edge(plan, sweep, node)
  claim enters(plan, sweep.direction, first, node)
    and arrival(sweep.lengths, sweep.direction, plan.edges[first]) == sweep.lengths[node]
  claim every number, edge in plan.edges {
    if target_of(edge, sweep.direction) == node {
      arrival(sweep.lengths, sweep.direction, edge) <= sweep.lengths[node] - Int(number < first)
    }
  }
}

spec fn is_first_by_edge(plan: Plan, sweep: Sweep, node: Int, route: Route) -> Bool {
  enters(plan, sweep.direction, route.edge, node)
    and route.rank == 0
    and route.length == arrival(sweep.lengths, sweep.direction, plan.edges[route.edge])
}

spec fn holds_step(ranking: Ranking, edge: Int, rank: Int) -> Bool {
  any route: Route {
    ranking.holds(route) and route.edge == edge and route.rank == rank
  }
}

// Whether a ranking has the node's longest route first, and the longest route by each input.
spec fn begins_well(plan: Plan, sweep: Sweep, node: Int, ranking: Ranking) -> Bool {
  0 <= node < plan.nodes.size
    and not is_origin(plan.nodes[node], sweep.direction)
    and ranking.found.first() is some(first)
    and first.edge == first_edge(plan, sweep, node)
    and first.rank == 0
    and sweep.lengths.get(node) == first.length
    and every number, edge in plan.edges {
      if target_of(edge, sweep.direction) == node { holds_step(ranking, number, 0) }
    }
}

spec fn is_real(
  plan: Plan,
  sweep: Sweep,
  rankings: Map<Int, Ranking>,
  node: Int,
  route: Route,
) -> Bool {
  if not enters(plan, sweep.direction, route.edge, node) { return false }
  edge = plan.edges[route.edge]
  source = source_of(edge, sweep.direction)
  0 <= route.rank < count_at(rankings, source)
    and route.length == length_at(sweep, rankings, source, route.rank) + edge.delay
}

spec fn holds_real_routes(
  plan: Plan,
  sweep: Sweep,
  rankings: Map<Int, Ranking>,
  node: Int,
  ranking: Ranking,
) -> Bool {
  every route: Route {
    if ranking.holds(route) { is_real(plan, sweep, rankings, node, route) }
  }
}

// Whether there's no later route by the same edge.
spec fn is_last_by_edge(
  plan: Plan,
  sweep: Sweep,
  rankings: Map<Int, Ranking>,
  route: Route,
) -> Bool {
  if not 0 <= route.edge < plan.edges.size { return false }
  source = source_of(plan.edges[route.edge], sweep.direction)
  is_complete_at(plan, sweep, rankings, source) and route.rank + 1 == count_at(rankings, source)
}

// Whether each route that was found has been replaced by the next one by its edge, if there is one.
// The last is let off until the next search.
spec fn skips_no_route(
  plan: Plan,
  sweep: Sweep,
  rankings: Map<Int, Ranking>,
  ranking: Ranking,
) -> Bool {
  every at, route in ranking.found {
    if at + 1 < ranking.found.size or ranking.is_complete {
      holds_step(ranking, route.edge, route.rank + 1)
        or is_last_by_edge(plan, sweep, rankings, route)
    }
  }
}

// Whether all that was known is still true.
spec fn only_grew(
  plan: Plan,
  sweep: Sweep,
  before: Map<Int, Ranking>,
  after: Map<Int, Ranking>,
) -> Bool {
  every node in 0..plan.nodes.size {
    count_at(before, node) <= count_at(after, node)
      and (not is_complete_at(plan, sweep, before, node)
        or (is_complete_at(plan, sweep, after, node)
          and count_at(before, node) == count_at(after, node)))
      and every rank in 0..count_at(before, node) {
        length_at(sweep, before, node, rank) == length_at(sweep, after, node, rank)
          and edge_at(plan, sweep, before, node, rank) == edge_at(plan, sweep, after, node, rank)
          and rank_at(before, node, rank) == rank_at(after, node, rank)
      }
  }
}

pub spec fn Routes.extends(self, earlier: Routes) -> Bool {
  identical(@network, earlier.network)
    and identical(@sweep, earlier.sweep)
    and only_grew(@network.plan, @sweep, earlier.rankings, @rankings)
}

pub spec fn Routes.count(self, node: Int) -> Int { count_at(@rankings, node) }

pub spec fn Routes.knows(self, node: Int, rank: Int) -> Bool {
  0 <= node < @network.plan.nodes.size and 0 <= rank < @count(node)
}

pub spec fn Routes.knows_all(self, node: Int) -> Bool {
  is_complete_at(@network.plan, @sweep, @rankings, node)
}

spec fn Routes.is_origin(self, node: Int) -> Bool {
  0 <= node < @network.plan.nodes.size and is_origin(@network.plan.nodes[node], @sweep.direction)
}

spec fn Routes.keeps_others(self, earlier: Routes, node: Int) -> Bool {
  every other: Int {
    other == node or identical(@rankings.get(other), earlier.rankings.get(other))
  }
}

// Whether it's known what follows the route with this rank.
spec fn Routes.is_resolved(self, node: Int, rank: Int) -> Bool {
  rank + 1 < @count(node) or @knows_all(node)
}

spec fn Routes.source_by(self, edge: Int) -> Int {
  if @network.plan.edges.get(edge) is some(found) { source_of(found, @sweep.direction) } else { -1 }
}

spec fn Routes.waits_for(self, node: Int, source: Int) -> Bool {
  @rankings.get(node) is some(ranking)
    and not ranking.is_complete
    and @source_by(ranking.last().edge) == source
    and ranking.last().rank < @count(source)
}

spec fn Routes.is_ready(self, node: Int) -> Bool {
  @rankings.get(node) is some(ranking)
    and not ranking.is_complete
    and @is_resolved(@source_by(ranking.last().edge), ranking.last().rank)
}

proof fn still_waits(earlier: Routes, later: Routes, node: Int, source: Int, changed: Int) {
  require earlier.waits_for(node, source) and later.extends(earlier)
  require later.keeps_others(earlier, changed) and changed != node
  claim later.waits_for(node, source)
    and later.rankings[node].last() == earlier.rankings[node].last()
  claim if later.is_resolved(source, earlier.count(source) - 1) { later.is_ready(node) }
}

spec fn Routes.position_of(self, node: Int) -> Int { @network.position_of(@sweep.direction, node) }

// The edges of a route that's known, from the node back to where it begins.
pub spec fn Routes.trail(self, node: Int, rank: Int) -> [Int] {
  decreases @position_of(node)

  edge = edge_at(@network.plan, @sweep, @rankings, node, rank)
  if @is_origin(node) or not enters(@network.plan, @sweep.direction, edge, node) { return [] }
  [edge] + @trail(@source_by(edge), rank_at(@rankings, node, rank))
}

// A route that's known is an edge into its node, after a route that's known.
proof fn step_is_real(routes: Routes, node: Int, rank: Int) {
  require routes.knows(node, rank) and not routes.is_origin(node)

  spec plan = routes.network.plan
  spec edge = edge_at(plan, routes.sweep, routes.rankings, node, rank)
  spec source = routes.source_by(edge)
  spec source_rank = rank_at(routes.rankings, node, rank)
  claim enters(plan, routes.sweep.direction, edge, node) and routes.knows(source, source_rank)
  claim length_at(routes.sweep, routes.rankings, node, rank)
    == length_at(routes.sweep, routes.rankings, source, source_rank) + plan.edges[edge].delay
  claim routes.trail(node, rank) == [edge] + routes.trail(source, source_rank)

  first_edge_is_tight(plan, routes.sweep, node)
  if routes.rankings.get(node) is some(ranking) { prove ranking.holds(ranking.found[rank]) }
}

// What follows is what a ranking means in terms of whole routes, for the proofs in paths.stet.

pub spec fn Routes.length_of(self, node: Int, rank: Int) -> Int {
  length_at(@sweep, @rankings, node, rank)
}

// Each rank that's known stands for a real route, and has that route's length.
pub proof fn trail_is_route(routes: Routes, node: Int, rank: Int) {
  require routes.knows(node, rank)
  decreases routes.position_of(node)

  spec plan = routes.network.plan
  spec direction = routes.sweep.direction
  claim is_route(plan, direction, node, routes.trail(node, rank))
  claim route_length(plan, direction, node, routes.trail(node, rank))
    == routes.length_of(node, rank)

  if not routes.is_origin(node) {
    source = routes.source_by(edge_at(plan, routes.sweep, routes.rankings, node, rank))
    source_rank = rank_at(routes.rankings, node, rank)
    step_is_real(routes, node, rank)
    trail_is_route(routes, source, source_rank)
    route_splits(plan, direction, node, routes.trail(node, rank))
  }
}

// No route's length can overflow, alone or added to one from the other direction.
pub proof fn length_is_bounded(routes: Routes, node: Int, rank: Int) {
  require routes.knows(node, rank)
  decreases routes.position_of(node)
  claim routes.length_of(node, rank).abs() <= routes.network.limit_of(routes.sweep.direction, node)

  if not routes.is_origin(node) {
    edge = edge_at(routes.network.plan, routes.sweep, routes.rankings, node, rank)
    step_is_real(routes, node, rank)
    length_is_bounded(routes, routes.source_by(edge), rank_at(routes.rankings, node, rank))
    limits_allow_each_edge(routes.network, routes.sweep.direction)
  }
}

// A later rank is another route, and is no longer.
pub proof fn trails_differ(routes: Routes, node: Int, earlier: Int, later: Int) {
  require routes.knows(node, earlier) and routes.knows(node, later) and earlier < later
  decreases routes.position_of(node)
  claim routes.trail(node, earlier) != routes.trail(node, later)
  claim routes.length_of(node, later) <= routes.length_of(node, earlier)

  a = routes.rankings[node].found[earlier]
  b = routes.rankings[node].found[later]
  step_is_real(routes, node, earlier)
  step_is_real(routes, node, later)
  if a.edge == b.edge {
    source = routes.source_by(a.edge)
    trails_differ(routes, source, a.rank, b.rank)
  }
}

// A rank stands for the same route however much more is found.
pub proof fn trail_stays(earlier: Routes, later: Routes, node: Int, rank: Int) {
  require later.extends(earlier) and earlier.knows(node, rank)
  decreases earlier.position_of(node)
  claim later.knows(node, rank) and later.length_of(node, rank) == earlier.length_of(node, rank)
  claim later.trail(node, rank) == earlier.trail(node, rank)

  if not earlier.is_origin(node) {
    edge = edge_at(earlier.network.plan, earlier.sweep, earlier.rankings, node, rank)
    step_is_real(earlier, node, rank)
    trail_stays(earlier, later, earlier.source_by(edge), rank_at(earlier.rankings, node, rank))
  }
}

// A complete ranking has found each route by an edge, as far as the source's go, and the source's
// ranking is complete too if that's its last.
proof fn step_was_found(routes: Routes, node: Int, edge: Int, rank: Int) {
  require routes.knows_all(node) and enters(routes.network.plan, routes.sweep.direction, edge, node)
  require routes.knows(routes.source_by(edge), rank)
  decreases rank
  claim routes.rankings.has(node)
    and any route in routes.rankings[node].found { route.edge == edge and route.rank == rank }
  claim routes.is_resolved(routes.source_by(edge), rank)

  ranking = routes.rankings[node]
  prove skips_no_route(routes.network.plan, routes.sweep, routes.rankings, ranking)
  prove holds_real_routes(routes.network.plan, routes.sweep, routes.rankings, node, ranking)
  if rank > 0 { step_was_found(routes, node, edge, rank - 1) }
  prove holds_step(ranking, edge, rank)
}

// Once a node's ranking is complete, each route to the node has a rank.
pub proof fn route_has_rank(routes: Routes, node: Int, edges: [Int]) {
  require routes.knows_all(node)
    and is_route(routes.network.plan, routes.sweep.direction, node, edges)
  decreases edges.size
  claim any rank in 0..routes.count(node) { routes.trail(node, rank) == edges }

  if edges.is_empty() {
    prove routes.trail(node, 0) == edges
    return
  }

  edge = edges[0]
  source = routes.source_by(edge)
  step_was_found(routes, node, edge, routes.count(source) - 1)
  route_has_rank(routes, source, edges[1..])
  prove every before in 0..routes.count(source) {
    if routes.trail(source, before) == edges[1..] {
      any rank in 0..routes.count(node) { routes.trail(node, rank) == edges }
    }
  } by {
    step_was_found(routes, node, edge, before)
    if routes.rankings[node].found.find_where(route => route.edge == edge and route.rank == before)
        is some(rank) {
      step_is_real(routes, node, rank)
    }
  }
}
