// What one choice means in the plan: the routes from a fork are just those that take one of its
// choices, and then a route from the next fork.

part of ways

// The node at which the routes from a fork begin.
spec fn Search.node_at(self, fork: Fork, hub: Int) -> Int {
  net = @timing.network
  match fork {
    :ends => hub
    :inputs(_, position) => net.nodes.get(position) else 0
    :strands(direction, number) => {
      bundle = net.bundles.get(number) else return 0
      if direction is :forward { bundle.to } else { bundle.from }
    }
    :job(_, node) => node
  }
}

// A route from a bundle's fork has to take one of its strands.
spec fn Search.may_leave(self, fork: Fork, edges: [Int]) -> Bool {
  :strands(_, bundle) = fork else return true
  edges.size > 0 and @seat(edges[0]) is some(seat) and seat.bundle == bundle
}

spec fn Search.seat(self, edge: Int) -> seating.Seat? {
  if 0 <= edge < @plan().edges.size { @timing.network.seat_of_edge(edge) } else { none }
}

spec fn Search.leaves(self, fork: Fork, hub: Int, edges: [Int]) -> Bool {
  opaque
  is_route(@plan(), direction_of(fork), @node_at(fork, hub), edges) and @may_leave(fork, edges)
}

// The item that a route takes at a fork.
spec fn Search.pick(self, fork: Fork, hub: Int, edges: [Int]) -> Int {
  opaque
  net = @timing.network
  edge = edges.first() else 0
  match fork {
    :ends => @timing.ends.item(net.positions.get(hub) else 0)
    :inputs(direction, _) => net.slot_of(direction, @link_for(direction, edge))
    :strands(_, _) => @seat(edge)?.strand else 0
    :job(_, _) => 0
  }
}

spec fn Search.link_for(self, direction: Direction, edge: Int) -> Int {
  seat = @seat(edge) else return edge
  @plan().edges.size + 2 * seat.bundle + Int(direction is :forward)
}

// What has to be added to a choice's length to give that of the longest route that takes it.
spec fn Search.offset(self, fork: Fork, hub: Int) -> Int {
  match fork {
    :ends => -@timing.length(:backward, hub)
    :inputs(_, _) => 0
    :strands(direction, number) => {
      bundle = @timing.network.bundles.get(number) else return 0
      @timing.placed_length(direction, if direction is :forward { bundle.from } else { bundle.to })
    }
    :job(direction, node) => @timing.length(direction, node)
  }
}

// The length of a fork's best choice, as the schedule has it.
spec fn Search.best_length(self, fork: Fork) -> Int {
  match fork {
    :ends => @timing.ends.length(@timing.ends.top())
    :inputs(direction, position) => @timing.length_at(direction, position)
    :strands(_, number) => {
      bundle = @timing.network.bundles.get(number) else return 0
      bundle.ranking.length(bundle.ranking.top())
    }
    :job(_, _) => 0
  }
}

// How much shorter a route is than the longest from its fork.
spec fn Search.shortfall(self, fork: Fork, hub: Int, edges: [Int]) -> Int {
  opaque
  @best_length(fork)
    + @offset(fork, hub)
    - route_length(@plan(), direction_of(fork), @node_at(fork, hub), edges)
}

proof fn best_has_best_length(search: Search, choice: Choice) {
  require search.is_choice(choice)
  claim search.regret(choice)
    == search.best_length(choice.fork) - length_of(search.timing, choice.fork, choice.item)

  (timing, fork) = (search.timing, choice.fork)
  net = timing.network
  best = best_item(timing, fork)
  best_is_best(timing, fork, choice.item)
  match fork {
    :ends => {
      top_is_best(timing.ends.ranking, best)
      best_is_best(timing, fork, timing.ends.top())
    }
    :inputs(direction, position) => best_input_is_longest(timing, direction, position)
    :strands(_, number) => { top_is_best(net.bundles[number].ranking, best) }
    :job(_, _) => {}
  }
}

proof fn best_input_is_longest(timing: Timing, direction: Direction, position: u32) {
  spec fork = Fork.inputs(direction, position)
  spec best = best_item(timing, fork)

  require timing.network.is_slot(direction, position, best)

  claim length_of(timing, fork, best) == timing.length_at(direction, position)

  net = timing.network
  lengths = timing.sweep(direction).lengths
  prove length_of(timing, fork, best) <= timing.length_at(direction, position) by {
    about_slot(net, direction, position, best)
    link_is_no_longer(timing, direction, net.inputs(direction).edge_at(best))
  }

  about_row(net, direction, position)
  about_position_length(timing, direction, position)
  number = net.core.edges.find_where(
    link => target_of(link, direction) == position
      and arrival(lengths, direction, link) == lengths[position]
  ) else return
  link_has_a_slot(net, direction, number)
  best_is_best(timing, fork, net.slot_of(direction, number))
}

// Whether at most two edges lead back from one node to another.
spec fn is_leg(plan: Plan, direction: Direction, near: Int, edges: [Int], far: Int) -> Bool {
  edges.size <= 2
    and (edges.size < 1 or enters(plan, direction, edges[0], near))
    and (edges.size < 2
      or enters(plan, direction, edges[1], stop_at(plan, direction, near, edges, 1)))
    and stop_at(plan, direction, near, edges, edges.size) == far
}

proof fn leg_extends_routes(
  plan: Plan,
  direction: Direction,
  near: Int,
  edges: [Int],
  far: Int,
  rest: [Int],
) {
  require is_leg(plan, direction, near, edges, far)
  decreases edges.size
  claim is_route(plan, direction, near, edges + rest) == is_route(plan, direction, far, rest)
  claim if is_route(plan, direction, far, rest) {
    route_length(plan, direction, near, edges + rest)
      == route_length(plan, direction, far, rest) + total_delay(plan, edges)
  }

  if edges.is_empty() { return }
  leg_extends_routes(
    plan,
    direction,
    source_of(plan.edges[edges[0]], direction),
    edges[1..],
    far,
    rest,
  )
}

// All that the proofs need to know about a choice's leg.
spec fn Search.is_sound(self, choice: Choice, hub: Int) -> Bool {
  Leg { edges, next } = @leg(choice)
  fork = choice.fork
  @has_fork(next)
    and direction_of(next) == direction_of(fork)
    and @level(next) < @level(fork)
    and is_leg(@plan(), direction_of(fork), @node_at(fork, hub), edges, @node_at(next, hub))
    and length_of(@timing, fork, choice.item) + @offset(fork, hub)
      == total_delay(@plan(), edges) + @best_length(next) + @offset(next, hub)
}

spec fn Search.suits(self, choice: Choice, hub: Int) -> Bool {
  choice.fork is not :ends or hub == @hub([choice])
}

proof fn choice_is_sound(search: Search, choice: Choice, hub: Int) {
  require search.is_choice(choice) and search.suits(choice, hub)
  claim search.is_sound(choice, hub)

  match choice.fork {
    :ends => about_end(search.timing, choice.item)
    :inputs(direction, position) => input_is_sound(search, direction, position, choice.item, hub)
    :strands(direction, number) => strand_is_sound(search, direction, number, choice.item, hub)
    :job(direction, node) => job_is_sound(search, direction, node, hub)
  }
}

pub proof fn input_is_sound(
  search: Search,
  direction: Direction,
  position: u32,
  slot: Int,
  hub: Int,
) {
  spec choice = Choice { fork: :inputs(direction, position), item: slot }
  spec net = search.timing.network
  spec link = net.inputs(direction).edge_at(slot)
  spec leg = search.leg(choice)

  require search.is_choice(choice)

  claim net.slot_of(direction, link) == slot
  claim if leg.next is :strands(_, bundle) {
    leg.edges == [] and link == net.plan.edges.size + 2 * bundle + Int(direction is :forward)
  } else {
    leg.edges == [link] and search.seat(link) is none
  }

  claim search.is_sound(choice, hub)

  about_slot(net, direction, position, slot)
  if link < net.plan.edges.size {
    about_edge(net, link)
  } else {
    number = (link - net.plan.edges.size) / 2
    about_stand_in(search.timing, direction, number)
  }
}

proof fn strand_is_sound(search: Search, direction: Direction, number: u32, at: Int, hub: Int) {
  spec choice = Choice { fork: :strands(direction, number), item: at }
  spec leg = search.leg(choice)

  require search.is_choice(choice)

  claim leg.next is :inputs(_, _) and leg.edges.size > 0 and leg.edges.all_distinct(edge => edge)
  claim every edge in leg.edges {
    search.seat(edge) is some(seat) and seat.bundle == number and seat.strand == at
  }

  claim search.is_sound(choice, hub)

  about_strand(search.timing.network, number, at)
}

proof fn job_is_sound(search: Search, direction: Direction, node: u32, hub: Int) {
  spec choice = Choice { fork: :job(direction, node), item: 0 }
  spec leg = search.leg(choice)

  require search.is_choice(choice)

  claim leg.next is :inputs(_, _) and leg.edges.size == 1
  claim search.is_sound(choice, hub)

  net = search.timing.network
  seat = net.seat_of_node(node) else return
  about_strand(net, seat.bundle, seat.strand)
}

// A choice and a route from the next fork make a route, from which the choice can be told.
proof fn choice_extends_routes(search: Search, choice: Choice, hub: Int, rest: [Int]) {
  spec leg = search.leg(choice)

  require search.is_choice(choice)
    and search.suits(choice, hub)
    and search.leaves(leg.next, hub, rest)

  claim search.leaves(choice.fork, hub, leg.edges + rest)
  claim search.pick(choice.fork, hub, leg.edges + rest) == choice.item
  claim search.shortfall(choice.fork, hub, leg.edges + rest)
    == search.regret(choice) + search.shortfall(leg.next, hub, rest)

  choice_can_be_told(search, choice, hub, rest)
  choice_is_sound(search, choice, hub)
  best_has_best_length(search, choice)
  leg_extends_routes(
    search.plan(),
    direction_of(choice.fork),
    search.node_at(choice.fork, hub),
    leg.edges,
    search.node_at(leg.next, hub),
    rest,
  )
}

proof fn choice_can_be_told(search: Search, choice: Choice, hub: Int, rest: [Int]) {
  spec leg = search.leg(choice)

  require search.is_choice(choice)
    and search.suits(choice, hub)
    and search.may_leave(leg.next, rest)

  claim search.may_leave(choice.fork, leg.edges + rest)
  claim search.pick(choice.fork, hub, leg.edges + rest) == choice.item

  match choice.fork {
    :ends => {
      about_end(search.timing, choice.item)
      about_position(search.timing.network, search.timing.ends.position(choice.item))
    }
    :inputs(direction, position) => input_is_sound(search, direction, position, choice.item, hub)
    :strands(direction, number) => strand_is_sound(search, direction, number, choice.item, hub)
    :job(_, _) => {}
  }
}

// Each route from a fork begins with one of its choices, unless it's at a start or an end.
proof fn route_makes_a_choice(search: Search, fork: Fork, hub: Int, edges: [Int]) {
  require search.has_fork(fork)
    and search.is_hub(hub)
    and search.leaves(fork, hub, edges)
    and search.has_choices(fork)

  spec choice = Choice { fork, item: search.pick(fork, hub, edges) }
  spec leg = search.leg(choice)
  claim search.begins_with(choice, edges) and search.suits(choice, hub)
  claim search.leaves(leg.next, hub, edges[leg.edges.size..])

  prove search.begins_with(choice, edges) and search.suits(choice, hub) by {
    match fork {
      :ends => end_is_ranked(search.timing, hub)
      :inputs(direction, position) => route_takes_an_input(search, direction, position, hub, edges)
      :strands(direction, number) => route_takes_a_strand(search, direction, number, hub, edges)
      :job(direction, node) => route_leaves_a_job(search, direction, node, edges)
    }
  }

  rest = edges[leg.edges.size..]
  choice_is_sound(search, choice, hub)
  leg_extends_routes(
    search.plan(),
    direction_of(fork),
    search.node_at(fork, hub),
    leg.edges,
    search.node_at(leg.next, hub),
    rest,
  )
}

spec fn Search.begins_with(self, choice: Choice, edges: [Int]) -> Bool {
  leg = @leg(choice)
  @is_choice(choice)
    and leg.edges.is_prefix_of(edges)
    and @may_leave(leg.next, edges[leg.edges.size..])
}

proof fn route_takes_an_input(
  search: Search,
  direction: Direction,
  position: u32,
  hub: Int,
  edges: [Int],
) {
  spec fork = Fork.inputs(direction, position)

  require search.has_fork(fork) and search.leaves(fork, hub, edges) and search.has_choices(fork)

  claim search.begins_with(Choice { fork, item: search.pick(fork, hub, edges) }, edges)

  net = search.timing.network
  prove edges.size > 0 and enters(net.plan, direction, edges[0], net.nodes[position]) by {
    about_row(net, direction, position)
  }

  link = search.link_for(direction, edges[0])
  prove 0 <= link < net.core.edges.size
      and target_of(net.core.edges[link], direction) == position by {
    about_edge(net, edges[0])
    if search.seat(edges[0]) is some(seat) { about_bundle(net, seat.bundle) }
  }

  link_has_a_slot(net, direction, link)
}

proof fn route_takes_a_strand(
  search: Search,
  direction: Direction,
  number: u32,
  hub: Int,
  edges: [Int],
) {
  spec fork = Fork.strands(direction, number)

  require search.has_fork(fork) and search.leaves(fork, hub, edges)

  claim search.begins_with(Choice { fork, item: search.pick(fork, hub, edges) }, edges)

  net = search.timing.network
  seat = search.seat(edges[0]) else return
  about_strand(net, number, seat.strand)
  strand = net.bundles[number].strands[seat.strand]
  prove enters(net.plan, direction, edges[0], search.node_at(fork, hub))
  if strand.first_edge != strand.last_edge {
    prove edges.size > 1
        and edges[1]
          == if direction is :forward { strand.first_edge } else { strand.last_edge } by {
      route_leaves_a_job(
        search,
        direction,
        u32(net.bundles[number].jobs[seat.strand].node),
        edges[1..],
      )
    }
  }
}

// A job has no edges but those of its strand.
proof fn route_leaves_a_job(search: Search, direction: Direction, node: u32, edges: [Int]) {
  spec net = search.timing.network
  spec leg = search.leg(Choice { fork: :job(direction, node), item: 0 })

  require is_fork(search.timing, :job(direction, node))
    and is_route(net.plan, direction, node, edges)

  claim edges.size > 0 and leg.edges == [edges[0]] and leg.next is not :strands(_, _)

  about_node(net, node)
}

// A fork with no choices is at a start or an end, where the only route is empty.
proof fn bare_fork_is_an_origin(search: Search, fork: Fork, hub: Int, edges: [Int]) {
  require search.has_fork(fork) and not search.has_choices(fork) and search.has_paths()
  claim search.leaves(fork, hub, edges) == edges.is_empty()
  claim edges.size > 0 or search.shortfall(fork, hub, edges) == 0

  net = search.timing.network
  :inputs(direction, position) = fork else return
  about_row(net, direction, position)
  origin_has_one_route(search.timing, direction, net.nodes[position], edges)
}

proof fn origin_has_one_route(timing: Timing, direction: Direction, node: Int, edges: [Int]) {
  spec plan = timing.network.plan

  require is_node(plan, node) and is_origin(plan.nodes[node], direction)

  claim is_route(plan, direction, node, edges) == edges.is_empty()
  claim edges.size > 0
    or route_length(plan, direction, node, edges) == timing.length(direction, node)

  length_is_reached(timing, direction, node)
  if edges.size > 0 and is_edge(plan, edges[0]) { about_plan_edge(plan, edges[0]) }
}

pub proof fn about_first_forks(search: Search, direction: Direction, node: Int) {
  require search.through == node

  spec fork = search.fork_of(direction, node)
  claim search.has_fork(fork) and direction_of(fork) == direction and fork is not :ends
}

pub proof fn about_after(search: Search, choice: Choice) {
  require search.is_choice(choice)

  spec next = search.leg(choice).next
  claim search.has_fork(next) and is_in_tail(next) == is_in_tail(choice.fork)
  claim search.level(next) < search.level(choice.fork)
  claim if search.after(choice) is some(fork) {
    search.has_fork(fork)
      and search.has_choices(fork)
      and search.level(fork) < search.level(choice.fork)
  }

  choice_is_sound(search, choice, search.hub([choice]))
}

// What follows shows that a search has fewer than 2^32 choices, and that they have fewer hops than
// that. Each choice has numbers of its own: at least one, and one for each hop.

const first_job_number = 5 << 29

spec fn Search.numbers_of(self, choice: Choice) -> [Int] {
  opaque
  side = Int(is_in_tail(choice.fork))
  match choice.fork {
    :ends => [first_job_number + 2 + choice.item]
    :inputs(direction, _) => [2 * @timing.network.inputs(direction).edge_at(choice.item) + side]
    :strands(_, _) => @leg(choice).edges.map(edge => 2 * edge + side)
    :job(_, _) => [first_job_number + side]
  }
}

spec fn Search.owner(self, number: Int) -> Choice {
  opaque
  direction: Direction = if number % 2 == 0 { :forward } else { :backward }
  if number >= first_job_number + 2 {
    return Choice { fork: :ends, item: number - first_job_number - 2 }
  }

  if number >= first_job_number {
    return Choice { fork: :job(direction, u32(@through else 0)), item: 0 }
  }

  if @seat(number / 2) is some(seat) {
    return Choice { fork: :strands(direction, seat.bundle), item: seat.strand }
  }

  link = @timing.network.core.edges.get(number / 2) else return Choice { fork: :ends, item: 0 }
  position = u32.of(target_of(link, direction)) else 0
  Choice {
    fork: :inputs(direction, position),
    item: @timing.network.slot_of(direction, number / 2),
  }
}

proof fn choice_owns_its_numbers(search: Search, choice: Choice) {
  require search.is_choice(choice)

  spec numbers = search.numbers_of(choice)
  claim numbers.all_distinct(number => number)
    and numbers.size >= max(search.hops_of(choice).size, 1)
  claim every number in numbers { 0 <= number < 15 << 28 and search.owner(number) == choice }

  match choice.fork {
    :ends => {}
    :inputs(direction, position) => {
      about_slot(search.timing.network, direction, position, choice.item)
      input_is_sound(search, direction, position, choice.item, 0)
    }
    :strands(direction, number) => strand_is_sound(search, direction, number, choice.item, 0)
    :job(direction, node) => job_is_sound(search, direction, node, 0)
  }
}

spec fn Search.numbers(self, choices: [Choice]) -> [Int] {
  decreases choices.size

  first = choices.first() else return []
  @numbers_of(first) + @numbers(choices[1..])
}

proof fn numbers_differ(search: Search, choices: [Choice]) {
  require choices.all_distinct(choice => choice)
    and every choice in choices { search.is_choice(choice) }
  decreases choices.size

  spec numbers = search.numbers(choices)
  claim numbers.size >= max(choices.size, search.hops(choices).size)
  claim every number in numbers { 0 <= number < 15 << 28 and choices.has(search.owner(number)) }
  claim numbers.all_distinct(number => number)

  if choices.is_empty() { return }
  choice_owns_its_numbers(search, choices[0])
  numbers_differ(search, choices[1..])
}

pub proof fn choices_are_few(search: Search, choices: [Choice]) {
  require choices.all_distinct(choice => choice)
    and every choice in choices { search.is_choice(choice) }
  claim max(choices.size, search.hops(choices).size) <= 15 << 28

  numbers_differ(search, choices)
  pigeonhole_in_range(search.numbers(choices), number => number, 0, 15 << 28)
}
