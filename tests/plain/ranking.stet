// The routes to one node that have been found, longest first, and the candidates for the next.

// The route that has this rank at the edge's source, followed by the edge.
pub data Route { edge: Int, rank: Int, length: Int }

// Each edge has at most one candidate. The edge of the last route that was found has none yet.
pub type Ranking {
  pub readonly found: List<Route>,
  pub readonly is_complete: Bool = false,
  candidates: Heap<Route>,
}
  claim @found.size > 0 and is_heap(@candidates.items(), is_better)
  claim every j in 0..@found.size {
    every i in 0..j { may_follow(@found[i], @found[j]) }
  }
  claim every candidate in @candidates.items() {
    every route in @found { may_follow(route, candidate) }
  }
  claim every candidate in @candidates.items() {
    not @is_complete and candidate.edge != @found[@found.size - 1].edge
  }
  claim @candidates.items().all_distinct(route => route.edge)

// Begins with the longest route by each edge.
pub fn Ranking.new(take routes: List<Route>) -> Ranking {
  proved require routes.size > 0 and routes.all_distinct(route => route.edge)
  claim result.found.size == 1 and not result.is_complete
  claim every route: Route { result.holds(route) == (old routes).has(route) }
  claim every route in old routes { not is_better(route, result.found[0]) }
  claim never panics

  var candidates = Heap.of(routes, is_better)
  best = take_best(edit candidates) else panic("a node that's ranked has an input")
  Ranking { found: [best], candidates }
}

pub fn Ranking.last(self) -> Route { @found[@found.size - 1] }

// Finds one more route, or that there are no more. `following` is the next route by the same edge
// as the last one, if there is such a route.
pub fn Ranking.advance(edit self, following: Route?) {
  proved require not @is_complete
  proved require if following is some(route) {
    route.edge == @last().edge and may_follow(@last(), route)
  }

  claim (old @found).is_prefix_of(@found)
  claim @found.size == old @found.size + if @is_complete { 0 } else { 1 }
  claim every route: Route {
    @holds(route) == ((old self).holds(route) or following == route)
  }

  claim never panics

  if following is some(route) {
    spec others = @candidates.items()
    @candidates.push(route, is_better)
    proof permutation_distinct(@candidates.items(), others + [route], each => each.edge)
  }

  prove every candidate in @candidates.items() {
    every route in @found { may_follow(route, candidate) }
  }

  match take_best(edit @candidates) {
    some(route) => @found.push(route)
    none => @is_complete = true
  }
}

fn take_best(edit candidates: Heap<Route>) -> Route? {
  proved require is_heap(candidates.items(), is_better)
    and candidates.items().all_distinct(route => route.edge)
  claim is_heap(candidates.items(), is_better)
    and candidates.items().all_distinct(route => route.edge)
  claim every route: Route {
    (old candidates).items().has(route) == (candidates.items().has(route) or result == route)
  }

  claim every route in candidates.items() {
    result is some(best) and best.edge != route.edge and not is_better(route, best)
  }

  candidates.pop(is_better)
}

// A tie goes to the lower edge, so that a node's first route is fixed before it's ranked.
pub fn is_better(a: Route, b: Route) -> Bool {
  a.length > b.length or (a.length == b.length and a.edge < b.edge)
}

// Whether a route has been found or is a candidate.
pub spec fn Ranking.holds(self, route: Route) -> Bool {
  @found.has(route) or (not @is_complete and @candidates.items().has(route))
}

// A later route is no longer, and if it comes by the same edge, it's a later route to that edge.
pub spec fn may_follow(earlier: Route, later: Route) -> Bool {
  later.length <= earlier.length and (later.edge != earlier.edge or later.rank > earlier.rank)
}
