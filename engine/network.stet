// A plan that has been checked and laid out, so that it can be walked quickly in either direction.
//
// The engine knows a node by its position in an order where every edge leads to a later position,
// and the ends come last. A bundle has one position, for its stand-in, which is reached with no
// delay and left with that of its longest strand.

import parallel
import ./arcs { Arcs }
import ./bundles { Bundle, add_stand_ins, find_bundles }
import ./order { Degrees, add_ends, given_order, lookahead, sorted_order }
import ./plan { Edge, Plan, Problem, check_edge, check_limits, max_count }
import ./walks { Direction }

pub type Network {
  pub readonly plan: Plan,
  pub readonly nodes: List<u32>,      // The node at each position.
  pub readonly positions: List<u32>,  // Each node's position, or `bundled` plus a job's last edge.
  pub readonly first_end: Int,
  pub readonly bundles: List<Bundle>,
  seats: List<Seat> = [],  // Each edge's seat. It's empty if there are no bundles.
  incoming: Arcs,
  outgoing: Arcs,
}

// Which strand of which bundle an edge or a job belongs to.
pub data Seat { bundle: u32, strand: u32 }

const no_seat = Seat { bundle: u32.max_value(), strand: 0 }

// This is larger than any position.
const bundled: u32 = 1 << 31

// Long lists are handled in blocks of this many items. A plan with fewer edges stays on one thread.
const block_size = 1 << 17

pub fn Network.new(take plan: Plan) -> Network {
  check_edges(plan)
  if max(plan.nodes.size, plan.edges.size) > max_count { fail Problem.too_large }

  (counted, given) = both(plan, () => count_degrees(plan), () => given_order(plan))
  var degrees = counted, nodes = given else sorted_order(plan, degrees)
  var ends = List<u32>()
  for number, node in plan.nodes {
    check_limits(number, node, degrees.inputs[number] == 0, degrees.outputs[number] == 0)
    if node.deadline is not none { ends.push(u32(number)) }
  }

  bundles = find_bundles(plan, degrees)
  add_stand_ins(bundles, edit degrees, edit nodes)
  first_end = nodes.size
  add_ends(edit nodes, ends)
  var positions = List.filled(degrees.inputs.size, u32(0))
  for position, node in nodes { positions[node] = u32(position) }

  (incoming, outgoing) = both(
    plan,
    () => Arcs.new(nodes.map(node => degrees.inputs[node])),
    () => Arcs.new(nodes.map(node => degrees.outputs[node])),
  )
  var network = Network { plan, nodes, positions, first_end, bundles, incoming, outgoing }
  network.seat_strands()
  network.add_edges()
  network.link_stand_ins()
  network
}

// Runs two jobs on a plan, on two threads if it's large enough to gain by that.
pub inline fn both<A: Owned, B: Owned>(
  plan: Plan,
  first: pure fn() -> A,
  second: pure fn() -> B,
) -> (A, B) {
  if plan.edges.size < block_size { return (first(), second()) }
  parallel.both_complete(first, second)
}

fn check_edges(plan: Plan) {
  parallel.each_index(plan.edges.size.ceil_div(block_size), block => {
    for edge in block * block_size..min((block + 1) * block_size, plan.edges.size) {
      check_edge(plan, edge)
    }
  })
}

pub fn count_degrees(plan: Plan) -> Degrees {
  (inputs, outputs) =
    both(plan, () => count_edges(plan, edge => edge.to), () => count_edges(plan, edge => edge.from))
  Degrees { inputs, outputs }
}

fn count_edges(plan: Plan, node_of: fn(Edge) -> Int) -> List<u32> {
  var counts = List.filled(plan.nodes.size, u32(0))
  for number, edge in plan.edges {
    if plan.edges.get(number + lookahead) is some(later) { counts.prefetch(node_of(later)) }
    plan.edges.prefetch(number + 8 * lookahead)
    counts[node_of(edge)] += 1
  }

  counts
}

fn Network.seat_strands(edit self) {
  if @bundles.is_empty() { return }
  @seats = List.filled(@plan.edges.size, no_seat)
  for number, bundle in @bundles {
    for at, strand in bundle.strands {
      seat = Seat { bundle: u32(number), strand: u32(at) }
      @seats[strand.first_edge] = seat
      @seats[strand.last_edge] = seat
      if bundle.jobs.get(at) is some(job) { @positions[job.node] = bundled + strand.last_edge }
    }
  }
}

// An edge between two positions.
data Link { from: u32, to: u32, delay: Int }

fn Link.source(self, direction: Direction) -> u32 {
  if direction is :forward { @from } else { @to }
}

fn Link.target(self, direction: Direction) -> u32 {
  if direction is :forward { @to } else { @from }
}

fn link_of(edge: Edge, positions: [u32]) -> Link {
  Link { from: positions[edge.from], to: positions[edge.to], delay: edge.delay }
}

fn Network.add_edges(edit self) {
  for first in 0..@plan.edges.size by block_size {
    block = @plan.edges[first..].first_items(block_size)
    if block.size < block_size {
      links = block.map(edge => link_of(edge, @positions))
      add_inputs(edit @incoming, :forward, links, first, @seats)
      add_inputs(edit @outgoing, :backward, links, first, @seats)
    } else {
      links = parallel.map(block, edge => link_of(edge, @positions))
      _ = parallel.both_complete(
        () => add_inputs(edit @incoming, :forward, links, first, @seats),
        () => add_inputs(edit @outgoing, :backward, links, first, @seats),
      )
    }
  }
}

// The links are for the edges from `first_edge` on.
inline fn add_inputs(
  edit arcs: Arcs,
  direction: Direction,
  links: [Link],
  first_edge: Int,
  seats: [Seat],
) {
  for at, link in links {
    if at + lookahead < links.size {
      arcs.prefetch_start(links[at + lookahead].target(direction))
      arcs.prefetch_room(links[at + lookahead / 2].target(direction))
    }

    if seat_in(seats, first_edge + at) is none {
      arcs.add(link.target(direction), link.source(direction), first_edge + at, link.delay)
    }
  }
}

// A stand-in's two arcs share one edge number, which comes after the plan's own.
fn Network.link_stand_ins(edit self) {
  for number, bundle in @bundles {
    edge = @plan.edges.size + number
    stand_in = u32(@stand_in(number))
    for link in [
      Link { from: @positions[bundle.from], to: stand_in, delay: 0 },
      Link { from: stand_in, to: @positions[bundle.to], delay: bundle.longest() },
    ] {
      @incoming.add(link.to, link.from, edge, link.delay)
      @outgoing.add(link.from, link.to, edge, link.delay)
    }
  }
}

// The position of a bundle's stand-in.
pub fn Network.stand_in(self, bundle: Int) -> Int { @positions[@plan.nodes.size + bundle] }

// The bundle whose stand-in has this position, if there is one.
pub inline fn Network.bundle_at(self, position: Int) -> u32? {
  if @bundles.is_empty() { none } else { u32.of(@nodes[position] - @plan.nodes.size) }
}

pub fn Network.seat_of_edge(self, edge: Int) -> Seat? { seat_in(@seats, edge) }

pub fn Network.seat_of_node(self, node: Int) -> Seat? {
  if @positions[node] < bundled { none } else { @seats[@positions[node] - bundled] }
}

inline fn seat_in(seats: [Seat], edge: Int) -> Seat? {
  if seats.is_empty() or seats[edge] == no_seat { none } else { seats[edge] }
}

// The arcs by which a walk in this direction can reach each position.
pub inline fn Network.inputs(self, direction: Direction) -> read Arcs {
  if direction is :forward { @incoming } else { @outgoing }
}

// The arcs by which it can leave each position.
pub inline fn Network.outputs(self, direction: Direction) -> read Arcs {
  if direction is :forward { @outgoing } else { @incoming }
}

// The length that a route has already when it begins at this start or end. A deadline is negated,
// so that in both directions the longest route is the tightest.
pub fn Network.initial_length(self, direction: Direction, position: Int) -> Int {
  node = @plan.nodes[@nodes[position]]
  match direction {
    :forward => node.release else panic("each start has a release time")
    :backward => -(node.deadline else panic("each end has a deadline"))
  }
}

// An arc between two positions, with its delays before and after an edit.
pub data EditedArc { from: Int, to: Int, before: Int, after: Int }

// This and the next two make an edit that `check_edit` has passed.
pub fn Network.set_delay(edit self, number: Int, delay: Int) -> EditedArc {
  edge = @plan.edges[number]
  @plan.edges[number].delay = delay
  seat = @seat_of_edge(number) else return @set_arcs(link_of(edge, @positions), number, delay)

  stand_in = u32(@stand_in(seat.bundle))
  edit bundle = @bundles[seat.bundle]
  link = Link { from: stand_in, to: @positions[bundle.to], delay: bundle.longest() }
  bundle.update(@plan, seat.strand)
  @set_arcs(link, @plan.edges.size + seat.bundle, bundle.longest())
}

fn Network.set_arcs(edit self, link: Link, edge: Int, delay: Int) -> EditedArc {
  @incoming.set_delay(@incoming.find(link.to, edge), delay)
  @outgoing.set_delay(@outgoing.find(link.from, edge), delay)
  EditedArc { from: link.from, to: link.to, before: link.delay, after: delay }
}

pub fn Network.set_release(edit self, node: Int, time: Int) { @plan.nodes[node].release = time }

pub fn Network.set_deadline(edit self, node: Int, time: Int) { @plan.nodes[node].deadline = time }
