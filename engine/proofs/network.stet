// The definitions and lemmas behind the claims in network.stet, laying_out.stet and
// number_edits.stet. Other modules learn about one part of a network at a time, from the lemmas
// whose names begin with `about`.

part of network

spec fn are_current(bundles: [Bundle], plan: Plan) -> Bool {
  opaque
  every bundle in bundles { bundle.is_current(plan) }
}

spec fn are_limits(limits: [Node], nodes: [Node], order: [u32]) -> Bool {
  opaque
  limits.size == order.size
    and every position, node in order { limits[position] == limits_of(nodes, node) }
}

// A node's release time and deadline, as the sweeps see them.
pub spec fn limits_of(nodes: [Node], node: Int) -> Node {
  limits = nodes.get(node) else return Node {}
  if limits == removed_node { Node { release: 0, deadline: 0 } } else { limits }
}

pub spec fn is_link_of(link: Edge, edge: Edge, positions: [u32]) -> Bool {
  0 <= edge.from < positions.size
    and 0 <= edge.to < positions.size
    and link.from == positions[edge.from]
    and link.to == positions[edge.to]
    and link.delay == edge.delay
}

// Whether each of the first edges has its link, unless it's in a bundle or has been removed.
spec fn are_links(
  links: [Edge],
  edges: [Edge],
  positions: [u32],
  seats: [Seat],
  count: Int,
) -> Bool {
  opaque
  count <= links.size and count <= edges.size and every number in 0..count {
    link = links[number]
    if seat_in(seats, number) is none and edges[number] != removed_edge {
      is_link_of(link, edges[number], positions) and max(link.from, link.to) < bundled
    } else {
      link == no_link
    }
  }
}

pub spec fn is_in_line(link: Edge, lineup: Lineup) -> Bool {
  0 <= link.from < lineup.size
    and 0 <= link.to < lineup.size
    and lineup.rank_at(link.from) < lineup.rank_at(link.to)
}

spec fn are_in_line(links: [Edge], lineup: Lineup) -> Bool {
  opaque
  every link in links { link == no_link or is_in_line(link, lineup) }
}

// Whether each of the first bundles has its two links, which begin at `first`.
spec fn are_stand_ins(
  links: [Edge],
  first: Int,
  positions: [u32],
  bundles: [Bundle],
  count: Int,
) -> Bool {
  opaque
  every number in 0..count { has_stand_in(links, first, positions, bundles, number) }
}

pub spec fn has_stand_in(
  links: [Edge],
  first: Int,
  positions: [u32],
  bundles: [Bundle],
  number: Int,
) -> Bool {
  bundle = bundles.get(number) else return false
  stand_in = positions.get(positions.size - bundles.size + number) else return false
  entrance = links.get(first + 2 * number) else return false
  exit = links.get(first + 2 * number + 1) else return false
  entrance.from == (positions.get(bundle.from) else 0)
    and entrance.to == stand_in
    and entrance.delay == 0
    and exit.from == stand_in
    and exit.to == (positions.get(bundle.to) else 0)
    and exit.delay == bundle.ranking.length(bundle.ranking.top())
}

spec fn are_in_step(incoming: Filling, outgoing: Filling) -> Bool {
  incoming.direction == :forward
    and outgoing.direction == :backward
    and incoming.links == outgoing.links
    and incoming.arcs.rows() == outgoing.arcs.rows()
}

spec fn adds_links(before: [Edge], after: [Edge], links: [Link], seats: [Seat]) -> Bool {
  after.size == before.size + links.size
    and (every number in 0..before.size { after[number] == before[number] })
    and every number in before.size..after.size {
      link = links[number - before.size]
      if seat_in(seats, number) is none and link != removed_link {
        after[number] == link.edge() and link.from < link.to < bundled
      } else {
        after[number] == no_link
      }
    }
}

// Whether this edit is all that's different between two cores.
pub spec fn EditedArc.leads(self, before: Plan, after: Plan) -> Bool {
  0 <= @link < before.edges.size
    and @from >= 0
    and before.edges[@link] == Edge { from: @from, to: @to, delay: @before }
    and after.edges
      == before.edges.with_item_at(@link, Edge { from: @from, to: @to, delay: @after })
    and after.nodes == before.nodes
}

// Whether everything is where it is in the other, so that only numbers can differ.
pub spec fn Network.has_structure_of(self, other: Network) -> Bool {
  @layout == other.layout
    and @nodes == other.nodes
    and @positions == other.positions
    and identical(@lineup, other.lineup)
    and @seats == other.seats
    and @plan.nodes.size == other.plan.nodes.size
    and have_same_shapes(other.bundles, @bundles)
    and @incoming.has_rows_of(other.incoming)
    and @outgoing.has_rows_of(other.outgoing)
}

pub spec fn have_same_shapes(before: [Bundle], after: [Bundle]) -> Bool {
  before.size == after.size and every number, was in before {
    now = after[number]
    now.from == was.from
      and now.to == was.to
      and now.strands == was.strands
      and now.jobs.size == was.jobs.size
      and every at, job in was.jobs { now.jobs[at].node == job.node }
  }
}

// Whether all jobs but the one at this seat are as they were.
pub spec fn keeps_jobs(before: [Bundle], after: [Bundle], changed: Seat?) -> Bool {
  before.size == after.size and every number, was in before {
    every at, job in was.jobs {
      (changed is some(seat) and seat.bundle == number and seat.strand == at)
        or after[number].jobs.get(at) == job
    }
  }
}

proof fn edit_keeps_checked(plan: Plan, change: Edit) {
  require is_checked(plan) and is_valid_edit(plan, change)
  claim is_checked(edited(plan, change)) and is_in_range(edited(plan, change))
}

proof fn edit_keeps_seating(network: Network, change: Edit, plan: Plan, bundles: [Bundle]) {
  require is_valid_edit(network.plan, change) and plan == edited(network.plan, change)
  require have_same_shapes(network.bundles, bundles)
  claim is_checked(plan)
  claim are_seated(plan, network.positions, bundles, network.seats)

  edit_keeps_checked(network.plan, change)
}

// Whether this is one of the plan's nodes, and has a position of its own.
pub spec fn Network.is_placed(self, node: Int) -> Bool {
  0 <= node < @plan.nodes.size
    and node < @positions.size
    and @positions[node] < @nodes.size
    and @nodes[@positions[node]] == node
}

pub spec fn Network.has_deadline(self, position: Int) -> Bool {
  node = @nodes.get(position) else return false
  @plan.nodes.get(node) is some(limits) and limits.deadline is not none
}

pub proof fn about_position(network: Network, position: Int) {
  require 0 <= position < network.nodes.size

  spec node = network.nodes[position]
  spec limits = network.core.nodes[position]
  claim node < network.positions.size and network.positions[node] == position
  claim limits == limits_of(network.plan.nodes, node)
  claim (limits.release else 0).abs() <= 1 << 61 and (limits.deadline else 0).abs() <= 1 << 61
}

pub proof fn about_node(network: Network, node: Int) {
  require 0 <= node < network.plan.nodes.size
  claim (network.seat_of_node(node) is none) == (network.positions[node] < bundled)
  claim if network.seat_of_node(node) is some(seat) {
    seat.bundle < network.bundles.size
      and seat.strand < network.bundles[seat.bundle].jobs.size
      and network.bundles[seat.bundle].jobs[seat.strand].node == node
      and network.plan.nodes[node] == Node {}
  } else {
    network.is_placed(node)
      and network.core.nodes[network.positions[node]] == limits_of(network.plan.nodes, node)
  }
}

pub proof fn about_plan_edge(plan: Plan, number: Int) {
  require is_checked(plan) and is_edge(plan, number)

  spec edge = plan.edges[number]
  claim is_node(plan, edge.from) and is_node(plan, edge.to)
  claim plan.nodes[edge.from].deadline is none and plan.nodes[edge.to].release is none
  claim edge.delay.abs() <= delay_limit(plan.nodes.size)
}

pub proof fn about_edge(network: Network, number: Int) {
  require is_edge(network.plan, number)

  spec edge = network.plan.edges[number]
  spec link = network.core.edges[number]
  claim if network.seat_of_edge(number) is some(seat) {
    link == no_link
      and seat.bundle < network.bundles.size
      and network.bundles[seat.bundle].strands.get(seat.strand) is some(strand)
      and (strand.first_edge == number or strand.last_edge == number)
  } else {
    is_link_of(link, edge, network.positions)
      and is_in_line(link, network.lineup)
      and network.is_placed(edge.from)
      and network.is_placed(edge.to)
  }
}

pub proof fn about_bundle(network: Network, number: Int) {
  require 0 <= number < network.bundles.size

  spec bundle = network.bundles[number]
  claim is_sound_bundle(network.plan, network.positions, bundle, number)
  claim network.is_placed(bundle.from) and network.is_placed(bundle.to)
  claim network.lineup.is_plain() and network.layout is :packed
  claim network.nodes[network.stand_in(number)] == network.plan.nodes.size + number
  claim has_stand_in(
    network.core.edges, network.plan.edges.size, network.positions, network.bundles, number,
  )
}

pub proof fn about_strand(network: Network, number: Int, at: Int) {
  require 0 <= number < network.bundles.size and 0 <= at < network.bundles[number].strands.size

  spec bundle = network.bundles[number]
  spec strand = bundle.strands[at]
  spec first = network.plan.edges[strand.first_edge]
  spec last = network.plan.edges[strand.last_edge]
  spec seat = Seat { bundle: u32(number), strand: u32(at) }
  claim is_edge(network.plan, strand.first_edge) and is_edge(network.plan, strand.last_edge)
  claim network.seat_of_edge(strand.first_edge) == seat
    and network.seat_of_edge(strand.last_edge) == seat
  claim first.from == bundle.from and last.to == bundle.to
  claim if bundle.jobs.is_empty() {
    strand.first_edge == strand.last_edge and bundle.ranking.length(at) == last.delay
  } else {
    strand.first_edge != strand.last_edge
      and bundle.ranking.length(at) == first.delay + last.delay
      and bundle.jobs[at].node == first.to
      and bundle.jobs[at].lead == first.delay
      and bundle.jobs[at].trail == last.delay
      and first.to == last.from
      and 0 <= first.to < network.plan.nodes.size
      and network.positions[first.to] >= bundled
      and network.seat_of_node(first.to) == seat
  }

  prove bundle.is_current(network.plan) and bundle.has_delays(network.plan, at)
}

proof fn other_strands_stay(network: Network, edge: Int, delay: Int, number: Int) {
  require 0 <= number < network.bundles.size and 0 <= edge < network.plan.edges.size
  require Int.min_value() <= delay <= Int.max_value()

  spec bundle = network.bundles[number]
  claim every at in 0..bundle.strands.size {
    (network.seat_of_edge(edge) is some(seat) and seat.bundle == number and seat.strand == at)
      or bundle.has_delays(edited(network.plan, :delay(edge, delay)), at)
  }
}

// What follows shows that no length overflows. A job ranks with its bundle's stand-in, so each edge
// leads to a higher rank, and a route has no more delays than there are nodes of lower ranks.

pub spec fn Network.rank(self, node: Int) -> Int { @lineup.rank_at(@post(node)) }

// The position that stands for a node, which is its own or its bundle's.
pub spec fn Network.post(self, node: Int) -> Int {
  post_of(@positions, @seats, @plan.nodes.size, node)
}

spec fn post_of(positions: [u32], seats: [Seat], size: Int, node: Int) -> Int {
  position = positions.get(node) else return 0
  if position < bundled { return position }
  seat = seats.get(position - bundled) else return 0
  positions.get(size + seat.bundle) else 0
}

// The most that the delays of a route can come to before this rank.
pub spec fn Network.reach(self, rank: Int) -> Int {
  reach_of(@lineup, @positions, @seats, @plan.nodes.size, rank)
}

spec fn reach_of(lineup: Lineup, positions: [u32], seats: [Seat], size: Int, rank: Int) -> Int {
  opaque
  count_below(lineup, positions, seats, size, rank, size) * delay_limit(size)
}

spec fn count_below(
  lineup: Lineup,
  positions: [u32],
  seats: [Seat],
  size: Int,
  rank: Int,
  nodes: Int,
) -> Int {
  decreases max(nodes, 0)
  claim 0 <= result <= max(nodes, 0)

  if nodes <= 0 { return 0 }
  count_below(lineup, positions, seats, size, rank, nodes - 1)
    + Int(lineup.rank_at(post_of(positions, seats, size, nodes - 1)) < rank)
}

proof fn count_grows(
  lineup: Lineup,
  positions: [u32],
  seats: [Seat],
  size: Int,
  node: Int,
  rank: Int,
  nodes: Int,
) {
  spec own = lineup.rank_at(post_of(positions, seats, size, node))

  require 0 <= node and own < rank
  decreases max(nodes, 0)

  claim count_below(lineup, positions, seats, size, own, nodes) + Int(node < nodes)
    <= count_below(lineup, positions, seats, size, rank, nodes)

  if nodes > 0 {
    count_grows(lineup, positions, seats, size, node, rank, nodes - 1)
  }
}

pub proof fn reach_grows(network: Network, node: Int, rank: Int) {
  spec size = network.plan.nodes.size
  spec own = network.reach(network.rank(node))

  require 0 <= node < size and network.rank(node) < rank

  claim 0 <= own < own + delay_limit(size) <= network.reach(rank) <= 1 << 62

  count_grows(network.lineup, network.positions, network.seats, size, node, rank, size)
}

pub proof fn edge_moves_on(network: Network, number: Int) {
  require is_edge(network.plan, number)

  spec edge = network.plan.edges[number]
  spec before = network.reach(network.rank(edge.from))
  claim network.rank(edge.from) < network.rank(edge.to) < network.lineup.span()
  claim 0 <= before <= before + edge.delay.abs() <= network.reach(network.rank(edge.to)) < 1 << 62

  about_plan_edge(network.plan, number)

  reach_grows(network, edge.from, network.rank(edge.to))
  reach_grows(network, edge.to, 1 << 32)
}

// The same for a position. A stand-in is reached with no delay, so it has room for one less.
pub spec fn Network.height(self, position: Int) -> Int {
  height_of(@lineup, @nodes, @positions, @seats, @plan.nodes.size, position)
}

spec fn height_of(
  lineup: Lineup,
  order: [u32],
  positions: [u32],
  seats: [Seat],
  size: Int,
  position: Int,
) -> Int {
  opaque
  is_stand_in = order.get(position) is some(node) and node >= size
  reach_of(lineup, positions, seats, size, lineup.rank_at(position))
    - if is_stand_in { delay_limit(size) } else { 0 }
}

// No route to the position can be longer than this, or shorter than its negation.
pub spec fn Network.limit(self, direction: Direction, position: Int) -> Int {
  (1 << 61)
    + if direction is :forward { @height(position) } else { (1 << 62) - 1 - @height(position) }
}

// Whether a position can have this length until it's settled. A change of shape may leave it with
// one that's beyond its new limit.
pub spec fn Network.allows(self, direction: Direction, position: Int, length: Int) -> Bool {
  if @layout is :loose {
    -(3 << 61) <= length < 3 << 61
  } else {
    length.abs() <= @limit(direction, position)
  }
}

pub spec fn is_int(number: Int) -> Bool { -(1 << 63) <= number < 1 << 63 }

pub proof fn height_is_bounded(network: Network, position: Int) {
  require 0 <= position < network.nodes.size
  claim 0 <= network.height(position) < 1 << 62

  number = network.nodes[position] - network.plan.nodes.size
  if number >= 0 {
    reach_grows(network, network.bundles[number].from, position)
  } else {
    reach_grows(network, network.nodes[position], 1 << 32)
  }
}

pub spec fn Network.is_sound_link(self, link: Edge) -> Bool {
  is_in_line(link, @lineup)
    and 0
      <= @height(link.from)
      <= @height(link.from) + link.delay.abs()
      <= @height(link.to)
      < 1 << 62
}

proof fn stand_in_is_sound(network: Network, number: Int) {
  require 0 <= number < network.bundles.size
  claim network.is_sound_link(network.core.edges[network.plan.edges.size + 2 * number])
  claim network.is_sound_link(network.core.edges[network.plan.edges.size + 2 * number + 1])

  bundle = network.bundles[number]
  top = bundle.ranking.top()
  (from, stand_in, to) =
    (network.positions[bundle.from], network.stand_in(number), network.positions[bundle.to])
  prove network.height(stand_in) + bundle.ranking.length(top).abs() <= network.height(to) by {
    about_strand(network, number, top)
    if bundle.jobs.is_empty() {
      reach_rises(network, stand_in, to)
    } else {
      reach_grows(network, bundle.jobs[top].node, to)
    }
  }

  reach_grows(network, bundle.from, stand_in)
  height_is_bounded(network, to)
}

proof fn reach_rises(network: Network, low: Int, high: Int) {
  require low <= high
  claim network.reach(low) <= network.reach(high)
}

pub proof fn about_link(network: Network, number: Int) {
  require 0 <= number < network.core.edges.size

  spec link = network.core.edges[number]
  claim network.layout is :packed or link.delay.abs() <= 1 << 61
  claim link == no_link
    or (network.is_sound_link(link)
      and network.core.nodes[link.from].deadline is none
      and network.core.nodes[link.to].release is none)

  if link == no_link { return }
  if number < network.plan.edges.size {
    about_plan_edge(network.plan, number)
    prove network.is_sound_link(link) by { edge_moves_on(network, number) }
  } else {
    at = (number - network.plan.edges.size) / 2
    bundle = network.bundles[at]
    stand_in_is_sound(network, at)
    prove network.plan.nodes[bundle.from].deadline is none
        and network.plan.nodes[bundle.to].release is none by {
      about_strand(network, at, 0)
    }
  }
}

// A link reaches each position at which no route begins.
proof fn has_an_input(network: Network, direction: Direction, position: Int) {
  require 0 <= position < network.nodes.size
    and not is_origin(network.core.nodes[position], direction)
  claim any link in network.core.edges { target_of(link, direction) == position }

  plan = network.plan
  node = network.nodes[position]
  if node >= plan.nodes.size { return }

  number = plan.edges.find_where(edge => target_of(edge, direction) == node) else return
  if network.seat_of_edge(number) is some(seat) { about_bundle(network, seat.bundle) }
}

pub proof fn about_row(network: Network, direction: Direction, position: Int) {
  require 0 <= position < network.nodes.size

  spec inputs = network.inputs(direction)
  spec start = inputs.start_at(position)
  claim start <= inputs.end_at(position) <= inputs.slots()
  claim (start == inputs.end_at(position)) == is_origin(network.core.nodes[position], direction)

  row_is_exact(inputs, network.core.edges, direction, position)
  if start < inputs.end_at(position) { about_link(network, inputs.edge_at(start)) }
  if not is_origin(network.core.nodes[position], direction) {
    has_an_input(network, direction, position)
  }
}

pub spec fn Network.is_slot(self, direction: Direction, position: Int, slot: Int) -> Bool {
  0 <= position < @nodes.size
    and @inputs(direction).start_at(position) <= slot < @inputs(direction).end_at(position)
}

pub proof fn about_slot(network: Network, direction: Direction, position: Int, slot: Int) {
  require network.is_slot(direction, position, slot)

  spec inputs = network.inputs(direction)
  claim 0 <= slot < inputs.slots() and inputs.is_arc(network.core.edges, direction, position, slot)
  claim network.is_sound_link(network.core.edges[inputs.edge_at(slot)])
  claim network.slot_of(direction, inputs.edge_at(slot)) == slot
  claim network.layout is :packed or inputs.delay_at(slot).abs() <= 1 << 61

  row_is_exact(inputs, network.core.edges, direction, position)
  about_link(network, inputs.edge_at(slot))
}

pub proof fn about_order(network: Network, direction: Direction, position: Int) {
  require 0 <= position < network.nodes.size

  spec inputs = network.inputs(direction)
  claim inputs.is_exact(network.core.edges, direction, position, inputs.start_at(position))
}

// Where a link is among its target's inputs.
pub spec fn Network.slot_of(self, direction: Direction, number: Int) -> Int {
  opaque
  link = @core.edges.get(number) else return 0
  inputs = @inputs(direction)
  last_slot(inputs, number, inputs.end_at(target_of(link, direction)))
}

spec fn last_slot(arcs: Arcs, number: Int, end: Int) -> Int {
  decreases max(end, 0)
  claim result == -1 or (0 <= result < end and arcs.edge_at(result) == number)
  claim every slot in result + 1..end { arcs.edge_at(slot) != number }

  if end <= 0 {
    -1
  } else if arcs.edge_at(end - 1) == number {
    end - 1
  } else {
    last_slot(arcs, number, end - 1)
  }
}

pub proof fn link_has_a_slot(network: Network, direction: Direction, number: Int) {
  require 0 <= number < network.core.edges.size

  spec position = target_of(network.core.edges[number], direction)
  spec slot = network.slot_of(direction, number)
  spec inputs = network.inputs(direction)

  require 0 <= position < network.nodes.size

  claim network.is_slot(direction, position, slot) and inputs.edge_at(slot) == number
  claim inputs.is_arc(network.core.edges, direction, position, slot)
}
