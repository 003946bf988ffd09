// Each whole way stands for a wanted path with its slack, and each wanted path has just one way.

part of ways

// Whether a trace that's at this fork can go on by these edges.
spec fn Search.fits(self, at: Fork?, hub: Int, head: [Int], tail: [Int]) -> Bool {
  fork = at else return head.is_empty() and tail.is_empty()
  if is_in_tail(fork) { return head.is_empty() and @leaves(fork, hub, tail) }
  @leaves(fork, hub, head) and @is_tail(hub, tail)
}

spec fn Search.is_tail(self, hub: Int, tail: [Int]) -> Bool {
  opaque
  is_route(@plan(), :backward, hub, tail)
}

// How much slack they add.
spec fn Search.excess(self, at: Fork?, hub: Int, head: [Int], tail: [Int]) -> Int {
  fork = at else return 0
  if is_in_tail(fork) { return @shortfall(fork, hub, tail) }
  @shortfall(fork, hub, head)
    + @timing.length(:backward, hub)
    - route_length(@plan(), :backward, hub, tail)
}

proof fn resolving_changes_nothing(search: Search, fork: Fork, hub: Int, head: [Int], tail: [Int]) {
  require search.has_fork(fork) and search.is_hub(hub) and search.has_paths()
  claim search.fits(search.resolve(fork), hub, head, tail) == search.fits(fork, hub, head, tail)
  claim if search.fits(fork, hub, head, tail) {
    search.excess(search.resolve(fork), hub, head, tail) == search.excess(fork, hub, head, tail)
  }

  if search.has_choices(fork) { return }
  bare_fork_is_an_origin(search, fork, hub, head)
  bare_fork_is_an_origin(search, fork, hub, tail)
  if search.through is none {
    origin_has_one_route(search.timing, :backward, hub, tail)
  } else {
    if search.tail_fork() is none {
      bare_fork_is_an_origin(search, search.fork_of(:backward, hub), hub, tail)
    }
  }
}

proof fn way_fits(search: Search, from: Fork?, hub: Int, way: [Choice]) {
  require search.is_way(from, way) and search.is_hub(hub) and search.has_paths()
  require way.is_empty() or search.suits(way[0], hub)
  decreases way.size

  spec head = search.half(:forward, way)
  spec tail = search.half(:backward, way)
  claim search.fits(from, hub, head, tail)
    and search.excess(from, hub, head, tail) == search.regrets(way)
  claim search.way_by(from, hub, head, tail) == way

  first = way.first() else return
  rest = way[1..]
  (rest_head, rest_tail) = (search.half(:forward, rest), search.half(:backward, rest))
  leg = search.leg(first)
  about_after(search, first)
  way_fits(search, search.after(first), hub, rest)
  resolving_changes_nothing(search, leg.next, hub, rest_head, rest_tail)
  prove search.after(first) == search.resolve(leg.next)
  if is_in_tail(first.fork) {
    choice_extends_routes(search, first, hub, rest_tail)
    prove head == rest_head
      and tail == leg.edges + rest_tail
      and tail[leg.edges.size..] == rest_tail
  } else {
    choice_extends_routes(search, first, hub, rest_head)
    prove tail == rest_tail
      and head == leg.edges + rest_head
      and head[leg.edges.size..] == rest_head
  }
}

// The way that takes these edges.
spec fn Search.way_by(self, from: Fork?, hub: Int, head: [Int], tail: [Int]) -> [Choice] {
  decreases @level_at(from)

  fork = from else return []
  edges = if is_in_tail(fork) { tail } else { head }
  choice = Choice { fork, item: @pick(fork, hub, edges) }
  count = @leg(choice).edges.size
  if count > edges.size or @level_at(@after(choice)) >= @level(fork) { return [] }
  if is_in_tail(fork) {
    return [choice] + @way_by(@after(choice), hub, head, tail[count..])
  }

  [choice] + @way_by(@after(choice), hub, head[count..], tail)
}

proof fn edges_have_a_way(search: Search, from: Fork?, hub: Int, head: [Int], tail: [Int]) {
  require search.fits(from, hub, head, tail) and search.is_hub(hub) and search.has_paths()
  require if from is some(fork) { search.has_fork(fork) and search.has_choices(fork) }
  decreases search.level_at(from)

  spec way = search.way_by(from, hub, head, tail)
  claim search.is_way(from, way) and (way.is_empty() or search.suits(way[0], hub))
  claim search.half(:forward, way) == head and search.half(:backward, way) == tail

  fork = from else return
  edges = if is_in_tail(fork) { tail } else { head }
  choice = Choice { fork, item: search.pick(fork, hub, edges) }
  leg = search.leg(choice)
  route_makes_a_choice(search, fork, hub, edges)
  about_after(search, choice)
  rest = edges[leg.edges.size..]
  prove edges == leg.edges + rest
  (rest_head, rest_tail) = if is_in_tail(fork) { (head, rest) } else { (rest, tail) }
  prove search.fits(search.after(choice), hub, rest_head, rest_tail) by {
    prove search.after(choice) == search.resolve(leg.next)
    resolving_changes_nothing(search, leg.next, hub, rest_head, rest_tail)
  }

  edges_have_a_way(search, search.after(choice), hub, rest_head, rest_tail)
  prove way.size > 0
    and way[0] == choice
    and way[1..] == search.way_by(search.after(choice), hub, rest_head, rest_tail)
}

pub proof fn about_root(search: Search) {
  require search.has_paths()
  claim search.has_fork(search.first_fork()) and not is_in_tail(search.first_fork())
  claim if search.resolve(search.first_fork()) is some(fork) {
    search.has_fork(fork) and search.has_choices(fork)
  }

  claim if search.through is none { best_item(search.timing, :ends) == search.timing.ends.top() }

  if search.through is none {
    top_is_best(search.timing.ends.ranking, best_item(search.timing, :ends))
  }
}

proof fn root_has_all_routes(search: Search, hub: Int, head: [Int], tail: [Int]) {
  require search.is_hub(hub) and search.has_paths()

  spec plan = search.plan()
  spec root = search.resolve(search.first_fork())
  claim search.fits(root, hub, head, tail)
    == (is_route(plan, :forward, hub, head) and is_route(plan, :backward, hub, tail))
  claim if search.fits(root, hub, head, tail) {
    search.least_slack() + search.excess(root, hub, head, tail)
      == -(route_length(plan, :forward, hub, head) + route_length(plan, :backward, hub, tail))
  }

  resolving_changes_nothing(search, search.first_fork(), hub, head, tail)
}

proof fn whole_way_has_routes(search: Search, way: [Choice]) {
  require search.is_whole(way)

  spec plan = search.plan()
  spec hub = search.hub(way)
  spec head = search.half(:forward, way)
  spec tail = search.half(:backward, way)
  claim search.is_hub(hub)
    and is_route(plan, :forward, hub, head)
    and is_route(plan, :backward, hub, tail)
  claim search.slack(way)
    == -(route_length(plan, :forward, hub, head) + route_length(plan, :backward, hub, tail))
  claim search.way_by(search.resolve(search.first_fork()), hub, head, tail) == way

  way_fits(search, search.resolve(search.first_fork()), hub, way)
  root_has_all_routes(search, hub, head, tail)
}

proof fn route_is_bounded(timing: Timing, direction: Direction, node: Int, edges: [Int]) {
  spec plan = timing.network.plan

  require is_route(plan, direction, node, edges) and is_node(plan, node)
  decreases edges.size

  claim route_length(plan, direction, node, edges).abs() <= timing.limit(direction, node)

  if not edges.is_empty() {
    about_plan_edge(plan, edges[0])
    edge_moves_on(timing.network, edges[0])
    route_is_bounded(timing, direction, source_of(plan.edges[edges[0]], direction), edges[1..])
  }
}

pub proof fn whole_way_is_bounded(search: Search, way: [Choice]) {
  require search.is_whole(way)
  claim search.slack(way).abs() < 1 << 63
  claim search.half(:forward, way).size <= search.hops(way).size <= 15 << 28

  root = search.resolve(search.first_fork())
  prove search.slack(way).abs() < 1 << 63 by {
    whole_way_has_routes(search, way)
    route_is_bounded(search.timing, :forward, search.hub(way), search.half(:forward, way))
    route_is_bounded(search.timing, :backward, search.hub(way), search.half(:backward, way))
  }

  hops_are_halves(search, root, way)
  way_is_short(search, root, way)
}

pub proof fn way_is_short(search: Search, from: Fork?, way: [Choice]) {
  require search.is_way(from, way)
  claim max(way.size, search.hops(way).size) <= 15 << 28

  way_descends(search, from, way)
  choices_are_few(search, way)
}

pub proof fn way_descends(search: Search, from: Fork?, way: [Choice]) {
  require search.is_way(from, way)
  decreases way.size
  claim every choice in way {
    search.is_choice(choice) and search.level(choice.fork) <= search.level_at(from)
  }

  claim every j in 0..way.size {
    every i in 0..j { search.level(way[j].fork) < search.level(way[i].fork) }
  }

  first = way.first() else return
  about_after(search, first)
  way_descends(search, search.after(first), way[1..])
}

pub proof fn hops_are_halves(search: Search, from: Fork?, way: [Choice]) {
  require search.is_way(from, way)
  decreases way.size
  claim search.level_at(from) >= 1 << 33 or search.half(:forward, way) == []
  claim search.hops(way)
    == search.half(:forward, way).map(edge => search.hop(:forward, edge))
      + search.half(:backward, way).map(edge => search.hop(:backward, edge))

  first = way.first() else return
  about_after(search, first)
  hops_are_halves(search, search.after(first), way[1..])
  unfold search.hops_of(first)
}

// Whether a path has a hop where it belongs. Those before the middle are written backward.
pub spec fn has_hop(nodes: [Int], edges: [Int], middle: Int, at: Int, hop: Hop) -> Bool {
  if at < middle {
    edges.get(middle - 1 - at) == Int(hop.edge) and nodes.get(middle - 1 - at) == Int(hop.node)
  } else {
    edges.get(at) == Int(hop.edge) and nodes.get(at + 1) == Int(hop.node)
  }
}

pub proof fn hops_spell_a_path(search: Search, way: [Choice], path: Path) {
  spec head = search.half(:forward, way)
  spec tail = search.half(:backward, way)
  spec hops = search.hops(way)

  require search.is_whole(way) and path.slack == search.slack(way)
  require path.edges.size == hops.size and path.nodes.size == hops.size + 1
  require head.size < path.nodes.size and path.nodes[head.size] == search.hub(way)
  require every at, hop in hops { has_hop(path.nodes, path.edges, head.size, at, hop) }

  claim search.spells(way, path) and search.is_wanted(path)

  (plan, hub) = (search.plan(), search.hub(way))
  whole_way_has_routes(search, way)
  hops_are_halves(search, search.resolve(search.first_fork()), way)
  prove every at in 0..head.size {
    path.edges[at] == head[head.size - 1 - at]
      and path.nodes[at] == stop_at(plan, :forward, hub, head, head.size - at)
  } by {
    about_plan_edge(plan, head[head.size - 1 - at])
  }

  prove every at, edge in tail {
    path.edges[head.size + at] == edge
      and path.nodes[head.size + at + 1] == stop_at(plan, :backward, hub, tail, at + 1)
  }

  halves_make_a_path(plan, path, hub, head, tail)
}

// The way that stands for a path.
pub spec fn Search.way_for(self, path: Path) -> [Choice] {
  opaque
  cut = path.nodes.find_where(node => @is_hub(node)) else return []
  if cut > path.edges.size { return [] }
  @way_by(@resolve(@first_fork()), path.nodes[cut], path.edges[..cut].reversed(), path.edges[cut..])
}

pub proof fn path_has_a_way(search: Search, path: Path) {
  require search.is_wanted(path)
  claim search.is_whole(search.way_for(path)) and search.spells(search.way_for(path), path)

  cut = path.nodes.find_where(node => search.is_hub(node)) else return
  (hub, head, tail) = (path.nodes[cut], path.edges[..cut].reversed(), path.edges[cut..])
  prove search.has_paths() by {
    if search.through is none { end_is_ranked(search.timing, hub) }
  }

  about_root(search)
  root_has_all_routes(search, hub, head, tail)
  edges_have_a_way(search, search.resolve(search.first_fork()), hub, head, tail)
}

// A path follows the order of the nodes, so it has none of them twice, and only its last is an end.
pub proof fn path_moves_on(timing: Timing, path: Path, earlier: Int, later: Int) {
  spec net = timing.network

  require is_path(net.plan, path) and 0 <= earlier < later < path.nodes.size
  decreases later

  claim net.rank(path.nodes[earlier]) < net.rank(path.nodes[later])
  claim net.plan.nodes.get(path.nodes[earlier]) is some(node) and node.deadline is none
  claim is_node(net.plan, path.nodes[later])

  if later > 1 {
    path_moves_on(timing, path, min(earlier, later - 2), later - 1)
  }

  edge_moves_on(net, path.edges[later - 1])
  about_plan_edge(net.plan, path.edges[later - 1])
}

pub proof fn path_has_one_way(search: Search, way: [Choice], path: Path) {
  require search.is_whole(way) and search.spells(way, path)
  claim search.way_for(path) == way

  (head, tail) = (search.half(:forward, way), search.half(:backward, way))
  whole_way_has_routes(search, way)
  prove is_path(search.plan(), path) and splits(path, search.hub(way), head, tail)
  cut = path.nodes.find_where(node => search.is_hub(node)) else return
  prove cut == head.size by {
    if cut < head.size { path_moves_on(search.timing, path, cut, head.size) }
  }

  prove path.edges[..cut].reversed() == head and path.edges[cut..] == tail
}

pub proof fn way_has_one_path(search: Search, way: [Choice], a: Path, b: Path) {
  require search.spells(way, a) and search.spells(way, b)
  claim a == b
}

// What follows is about the parts of ways.

pub proof fn parts_add_up(search: Search, a: [Choice], b: [Choice]) {
  decreases a.size
  claim search.hops(a + b) == search.hops(a) + search.hops(b)
  claim search.regrets(a + b) == search.regrets(a) + search.regrets(b)
  claim search.half(:forward, a + b).size
    == search.half(:forward, a).size + search.half(:forward, b).size

  if a.is_empty() { return }
  parts_add_up(search, a[1..], b)
}

pub proof fn hops_of_a_head(search: Search, choices: [Choice]) {
  require every choice in choices { not is_in_tail(choice.fork) }
  decreases choices.size
  claim search.half(:forward, choices).size == search.hops(choices).size

  if choices.size > 0 { hops_of_a_head(search, choices[1..]) }
}

// The rest of a way can be swapped for any other from the same fork.
pub proof fn way_splices(search: Search, from: Fork?, way: [Choice], at: Int, rest: [Choice]) {
  require search.is_way(from, way) and 0 <= at < way.size
  decreases at
  claim search.is_way(way[at].fork, way[at..])
  claim if search.is_way(way[at].fork, rest) { search.is_way(from, way[..at] + rest) }

  if at == 0 { return }
  way_splices(search, search.after(way[0]), way[1..], at - 1, rest)
}

pub proof fn route_goes_on(search: Search, choice: Choice) {
  require search.is_choice(choice)
  claim search.route(choice) == [choice] + search.best_route(search.after(choice))

  about_after(search, choice)
}

pub proof fn route_is_a_way(search: Search, choice: Choice) {
  require search.is_choice(choice)
  decreases search.level(choice.fork)

  spec route = search.route(choice)
  claim search.is_way(choice.fork, route) and search.regrets(route) == search.regret(choice)
  claim every at in 1..route.size { route[at].item == best_item(search.timing, route[at].fork) }
  claim is_in_tail(choice.fork)
    or search.half(:backward, route)
      == search.half(:backward, search.best_route(search.tail_fork()))

  about_after(search, choice)
  if search.after(choice) is some(fork) {
    route_is_a_way(search, Choice { fork, item: best_item(search.timing, fork) })
  }
}

// A route from a fork of a head ends with the best tail.
pub proof fn route_ends_with_the_tail(search: Search, choice: Choice) {
  require search.is_choice(choice) and not is_in_tail(choice.fork)

  spec route = search.route(choice)
  claim search.hops(route).size
    == search.half(:forward, route).size + search.hops(search.best_route(search.tail_fork())).size

  route_is_a_way(search, choice)
  hops_are_halves(search, choice.fork, route)
  about_the_tail(search)
}

pub proof fn about_the_tail(search: Search) {
  spec tail = search.best_route(search.tail_fork())
  claim search.half(:forward, tail) == []
    and search.hops(tail).size == search.half(:backward, tail).size

  fork = search.tail_fork() else return
  route_is_a_way(search, Choice { fork, item: best_item(search.timing, fork) })
  hops_are_halves(search, fork, tail)
}
