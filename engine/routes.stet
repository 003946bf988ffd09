// Ranks the routes to each node in one direction, longest first, and only as far as it's asked to.
//
// This is Jiménez and Marzal's recursive enumeration algorithm. A route is a route to an earlier
// node and then one edge. So a node's next route is the best of one candidate for each input, and
// once a candidate has been chosen, it's replaced by the next route that comes by the same edge.

import ./network { Network }
import ./sweep { Sweep }

// The route that has this rank at the edge's source, followed by the edge.
data Route { edge: Int, rank: Int, length: Int }

// The routes to one node. The last one that was found hasn't been replaced among the candidates.
type Ranking { found: List<Route>, candidates: Heap<Route>, is_complete: Bool = false }

// A node gets a ranking when it's first needed. A node with no inputs never gets one, since its
// only route is the empty one.
pub type Routes { network: read Network, sweep: read Sweep, rankings: Map<Int, Ranking> }

pub fn Routes.new(network: Network, sweep: Sweep) -> Routes {
  Routes { network, sweep, rankings: Map() }
}

// The length of the route that follows the one with this rank, or none if that was the node's last.
// Rank 0 is the longest route, and any other rank has to have been reached by this method.
pub fn Routes.length_after(edit self, node: Int, rank: Int) -> Int? {
  // This would be a recursion, but a route can be far longer than the stack is deep.
  var waiting = List<Int>(), current = node, current_rank = rank
  while @needs_search(current, current_rank) {
    waiting.push(current)
    last = @route(current, current_rank)
    current = @network.source(@sweep.direction, last.edge)
    current_rank = last.rank
  }

  for each in reverse waiting { @find_next(each) }
  @known_length(node, rank + 1)
}

// The edges of a route, from the node back to where the route begins.
pub fn Routes.edges(edit self, node: Int, rank: Int) -> List<Int> {
  var edges = List<Int>(), current = node, current_rank = rank
  while @has_inputs(current) {
    route = @route(current, current_rank)
    edges.push(route.edge)
    current = @network.source(@sweep.direction, route.edge)
    current_rank = route.rank
  }

  edges
}

fn Routes.has_inputs(self, node: Int) -> Bool {
  not @network.inputs(@sweep.direction, node).is_empty()
}

// Whether it's still unknown what follows the route with this rank.
fn Routes.needs_search(self, node: Int, rank: Int) -> Bool {
  ranking = @rankings.get(node) else return @has_inputs(node)
  rank + 1 == ranking.found.size and not ranking.is_complete
}

fn Routes.known_length(self, node: Int, rank: Int) -> Int? {
  (try @rankings.get(node)).found.get(rank)?.length
}

fn Routes.route(edit self, node: Int, rank: Int) -> Route {
  @rankings.get_or_insert_by(node, () => first_ranking(@network, @sweep, node)).found[rank]
}

// The sweep knows the longest route by each input, so no other node has to be ranked for this.
fn first_ranking(network: Network, sweep: Sweep, node: Int) -> Ranking {
  routes = network.inputs(sweep.direction, node)
    .map(edge => Route { edge, rank: 0, length: sweep.length_via(network, edge) })
  var candidates = Heap.of(routes, is_longer)
  longest = candidates.pop(is_longer) else panic("a node that's ranked has an input")
  Ranking { found: [longest], candidates }
}

// Finds one more route to a node, or that there are no more. The search at the source of its last
// route has to have been done.
fn Routes.find_next(edit self, node: Int) {
  last = @rankings[node].found.last() else panic("a ranking begins with one route")
  following = @known_length(@network.source(@sweep.direction, last.edge), last.rank + 1)
  delay = @network.plan.edges[last.edge].delay

  edit ranking = @rankings[node]
  if following is some(length) {
    replacement = Route { edge: last.edge, rank: last.rank + 1, length: length + delay }
    ranking.candidates.push(replacement, is_longer)
  }

  match ranking.candidates.pop(is_longer) {
    some(route) => ranking.found.push(route)
    none => ranking.is_complete = true
  }
}

fn is_longer(a: Route, b: Route) -> Bool { a.length > b.length }
