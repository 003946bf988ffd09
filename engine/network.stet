// A plan that has been checked and laid out, so that it can be walked quickly in either direction.
//
// The engine knows a node by its position, which it keeps for good. The positions are lined up so
// that every edge leads to a later one. A bundle has one position, for its stand-in, which is
// reached with no delay and left with that of its longest strand. A removed node has a position
// too, with no links and with times of 0.
//
// A network is either packed or loose. A packed one is quicker and smaller, since it has bundles
// and its positions are their own order. Only a loose one can change its shape.

part reshaping, proofs/network, proofs/reshaping

import parallel
import ./arcs { Arcs, Filling, Spot, differences_add_up, no_link, padded, row_is_exact }
import ./bundles { Bundle, add_stand_ins, find_bundles }
import ./checks { check_edges, check_nodes, is_checked }
import ./degrees { Degrees, count_degrees }
import ./delay_bounds { DelayBounds, are_narrow }
import ./ends { are_rising }
import ./lineup { Lineup, Rearrangement, is_among, is_shifted }
import ./order { add_ends, given_order, lookahead, sorted_order }
import ./plan {
  Edge, Edit, Node, Plan, Problem, delay_limit, edited, is_in_range, has_limits, has_times_in_range,
  is_edge, is_node, is_valid_edit, is_well_formed, max_count, removed_edge, removed_node,
}
import ./proposal { Patch }
import ./row_policy { min_ranked }
import ./seating {
  Seat, are_inverses, are_seated, bundled, is_sound, is_sound_bundle, place_nodes, seat_in,
  seat_strands,
}
import ./threads { block_size, both }
import ./walks { Direction, source_of, initial_length_of, is_origin, target_of }

pub type Network {
  pub readonly plan: Plan,
  pub readonly nodes: List<u32>,      // The node at each position.
  pub readonly positions: List<u32>,  // Each node's position, or `bundled` plus a job's last edge.
  pub readonly lineup: Lineup,
  pub readonly bundles: List<Bundle>,
  seats: List<Seat>,  // Each edge's seat. It's empty if there are no bundles.
  incoming: Arcs,
  outgoing: Arcs,
  pub readonly delay_bounds: DelayBounds,  // These are only kept up in a loose network.

  // The plan that the sweeps see, whose nodes are positions. Its edges are called links.
  pub readonly core: ProofOnly<Plan>,
}
  claim is_checked(@plan) and max(@plan.nodes.size, @plan.edges.size) <= max_count
  claim @nodes.size <= @positions.size and @lineup.size == @nodes.size
  claim if @incoming.is_loose {
    @bundles.is_empty()
      and @seats.is_empty()
      and @nodes.size == @plan.nodes.size
      and @delay_bounds.covers(@plan.edges, -1)
      and @incoming.has_places(@plan.edges.size)
      and @outgoing.has_places(@plan.edges.size)
  } else {
    @lineup.is_plain()
  }
  claim @positions.size == @plan.nodes.size + @bundles.size and @bundles.size <= 1 << 26
  claim are_inverses(@nodes, @positions)
  claim are_seated(@plan, @positions, @bundles, @seats)
  claim are_current(@bundles, @plan)
  claim @core.nodes.size == @nodes.size and @core.edges.size == @plan.edges.size + 2 * @bundles.size
  claim are_limits(@core.nodes, @plan.nodes, @nodes)
  claim are_links(@core.edges, @plan.edges, @positions, @seats, @plan.edges.size)
  claim are_in_line(@core.edges, @lineup)
  claim are_stand_ins(@core.edges, @plan.edges.size, @positions, @bundles, @bundles.size)
  claim @incoming.rows() == @nodes.size and @incoming.holds(@core.edges, :forward)
  claim @outgoing.rows() == @nodes.size and @outgoing.holds(@core.edges, :backward)

pub type Layout = packed | loose

pub fn Network.new(take plan: Plan, layout: Layout = :packed) -> Network {
  claim if succeeds {
    result.plan == old plan and result.is_loose() == (layout is :loose)
  }

  claim if succeeds { result.lineup.is_plain() }

  check_edges(plan)
  if max(plan.nodes.size, plan.edges.size) > max_count { fail Problem.too_large }

  (counted, given) = both(plan, () => count_degrees(plan), () => given_order(plan))
  var degrees = counted, nodes = given else sorted_order(plan, degrees)
  ends = check_nodes(plan, degrees)
  bundles = if layout is :packed { find_bundles(plan, degrees) } else { List<Bundle>() }
  add_stand_ins(bundles, edit degrees, edit nodes)
  add_ends(edit nodes, ends)
  lay_out(plan, degrees, nodes, bundles, layout)
}

fn lay_out(
  take plan: Plan,
  degrees: Degrees,
  take nodes: List<u32>,
  take bundles: List<Bundle>,
  layout: Layout,
) -> Network {
  require nodes.size <= degrees.inputs.size and (layout is :packed or nodes.size == plan.nodes.size)
  proved require is_checked(plan) and max(plan.nodes.size, plan.edges.size) <= max_count
  proved require are_current(bundles, plan) and (layout is :packed or bundles.is_empty())
  claim result.plan == old plan and result.is_loose() == (layout is :loose)
  claim result.lineup.is_plain()

  var positions = place_nodes(nodes, degrees.inputs.size)
  seats = seat_strands(plan, bundles, edit positions)
  if not is_sound(plan, positions, bundles, seats) { panic("everything has its place") }

  var (incoming, outgoing) = both(
    plan,
    () => Filling.new(:forward, nodes.map(node => degrees.inputs[node])),
    () => Filling.new(:backward, nodes.map(node => degrees.outputs[node])),
  )
  add_edges(edit incoming, edit outgoing, plan.edges, positions, seats)
  link_stand_ins(edit incoming, edit outgoing, plan, positions, bundles)
  spec limits = nodes.map(node => limits_of(plan.nodes, node))
  spec core = Plan { nodes: limits, edges: incoming.links }
  var inputs = incoming.finish(), outputs = outgoing.finish()
  if layout is :loose {
    inputs.loosen(plan.edges.size, proof_only(core.edges), :forward)
    outputs.loosen(plan.edges.size, proof_only(core.edges), :backward)
  } else {
    links = plan.edges.size + 2 * bundles.size
    if inputs.needs_index(links, min_ranked) {
      inputs.index(links, proof_only(core.edges), :forward)
    }

    if outputs.needs_index(links, min_ranked) {
      outputs.index(links, proof_only(core.edges), :backward)
    }
  }

  lineup = Lineup.new(nodes.size)
  delay_bounds = DelayBounds.new(if layout is :loose { plan.edges[..] } else { [] })
  Network {
    plan,
    nodes,
    positions,
    lineup,
    bundles,
    seats,
    incoming: inputs,
    outgoing: outputs,
    delay_bounds,
    core: proof_only(core),
  }
}

// An edge between two positions, in less room.
data Link { from: u32, to: u32, delay: Int }

inline fn Link.edge(self) -> Edge { Edge { from: @from, to: @to, delay: @delay } }

// This is a removed edge's link. No other has such a delay.
const removed_link = Link { from: 0, to: 0, delay: Int.min_value() }

fn link_of(edge: Edge, positions: [u32]) -> Link {
  claim if edge == removed_edge {
    result == removed_link
  } else {
    is_link_of(result.edge(), edge, positions)
  }

  if edge == removed_edge { return removed_link }
  Link { from: positions[edge.from], to: positions[edge.to], delay: edge.delay }
}

fn add_edges(
  edit incoming: Filling,
  edit outgoing: Filling,
  edges: [Edge],
  positions: [u32],
  seats: [Seat],
) {
  proved require are_in_step(incoming, outgoing) and incoming.links == []
  proved require every edge in edges { edge.delay != removed_link.delay }
  claim are_in_step(incoming, outgoing) and incoming.links.size == edges.size
  claim incoming.arcs.rows() == (old incoming).arcs.rows()
  claim are_links(incoming.links, edges, positions, seats, edges.size)
  claim every link in incoming.links {
    link == no_link or 0 <= link.from < link.to < incoming.arcs.rows()
  }

  var first = 0
  while first < edges.size {
    block = edges[first..].first_items(block_size)
    if block.size < block_size {
      links = block.map(edge => link_of(edge, positions))
      add_inputs(edit incoming, :forward, links, first, seats)
      add_inputs(edit outgoing, :backward, links, first, seats)
    } else {
      links = parallel.map(block, edge => link_of(edge, positions))
      _ = parallel.both_complete(
        () => add_inputs(edit incoming, :forward, links, first, seats),
        () => add_inputs(edit outgoing, :backward, links, first, seats),
      )
    }

    first += block.size
  }
}

// The links are for the edges from `first_edge` on.
inline fn add_inputs(
  edit rows: Filling,
  direction: Direction,
  links: [Link],
  first_edge: Int,
  seats: [Seat],
) {
  proved require rows.direction == direction and rows.links.size == first_edge
  claim rows.direction == direction and rows.arcs.rows() == (old rows).arcs.rows()
  claim adds_links(old rows.links, rows.links, links, seats)
  claim every link in rows.links[first_edge..] { target_of(link, direction) < rows.arcs.rows() }

  for at, link in links {
    if at + lookahead < links.size {
      rows.arcs.prefetch_start(direction.target(links[at + lookahead].edge()))
      rows.arcs.prefetch_room(direction.target(links[at + lookahead / 2].edge()))
    }

    if seat_in(seats, first_edge + at) is none and link != removed_link {
      if not link.from < link.to < bundled { panic("each edge leads to a later position") }
      rows.add(direction, first_edge + at, link.edge())
    } else {
      rows.skip()
    }
  }
}

// A stand-in's two links are numbered after the plan's edges.
fn link_stand_ins(
  edit incoming: Filling,
  edit outgoing: Filling,
  plan: Plan,
  positions: [u32],
  bundles: [Bundle],
) {
  proved require are_in_step(incoming, outgoing) and incoming.links.size == plan.edges.size
  proved require positions.size == plan.nodes.size + bundles.size
  claim are_in_step(incoming, outgoing)
    and incoming.links.size == plan.edges.size + 2 * bundles.size
  claim incoming.arcs.rows() == (old incoming).arcs.rows()
  claim (old incoming.links).is_prefix_of(incoming.links)
  claim are_stand_ins(incoming.links, plan.edges.size, positions, bundles, bundles.size)

  for number, bundle in bundles {
    edge = plan.edges.size + 2 * number
    stand_in = positions[plan.nodes.size + number]
    entrance = Edge { from: positions[bundle.from], to: stand_in, delay: 0 }
    exit = Edge { from: stand_in, to: positions[bundle.to], delay: bundle.longest() }
    incoming.add(:forward, edge, entrance)
    incoming.add(:forward, edge + 1, exit)
    outgoing.add(:backward, edge, entrance)
    outgoing.add(:backward, edge + 1, exit)
  }
}

pub fn Network.into_plan(take self) -> Plan { take @plan }

pub inline fn Network.is_loose(self) -> Bool { @incoming.is_loose }

// The position of a bundle's stand-in.
pub fn Network.stand_in(self, bundle: Int) -> Int {
  require 0 <= bundle < @bundles.size
  claim never panics

  @positions[@plan.nodes.size + bundle]
}

// The bundle whose stand-in has this position, if there is one.
pub inline fn Network.bundle_at(self, position: Int) -> u32? {
  if @bundles.is_empty() { none } else { u32.of(@nodes[position] - @plan.nodes.size) }
}

pub fn Network.seat_of_edge(self, edge: Int) -> Seat? { seat_in(@seats, edge) }

pub fn Network.seat_of_node(self, node: Int) -> Seat? {
  require 0 <= node < @positions.size
  claim never panics

  if @positions[node] < bundled { none } else { @seats.get(@positions[node] - bundled) }
}

// The arcs by which a walk in this direction can reach each position.
pub inline fn Network.inputs(self, direction: Direction) -> read Arcs {
  if direction is :forward { @incoming } else { @outgoing }
}

// The arcs by which it can leave each position.
pub inline fn Network.outputs(self, direction: Direction) -> read Arcs {
  if direction is :forward { @outgoing } else { @incoming }
}

// The edges by which it can reach a node. One that isn't in the plan yet has none.
pub fn Network.edges_at(self, direction: Direction, node: Int) -> [u32] {
  require node >= 0
  proved require @is_loose()
  claim every number, edge in @plan.edges {
    target_of(edge, direction) != node or result.has(u32(number))
  } by {
    if target_of(edge, direction) == node { link_has_a_slot(self, direction, number) }
  }

  if node >= @plan.nodes.size { return [] }
  @inputs(direction).edges_in(@positions[node])
}

pub inline fn Network.is_end(self, position: Int) -> Bool {
  proved require 0 <= position < @nodes.size
  claim result == @has_deadline(position)

  // The row is quicker to read than the plan.
  proof about_row(self, :backward, position)
  @outgoing.start(position) == @outgoing.end(position)
    and @plan.nodes[@nodes[position]].deadline is not none
}

// The positions of the ends.
pub fn Network.list_ends(self) -> List<u32> {
  claim are_rising(result) and every end in result { @has_deadline(end) }
  claim every position in 0..@nodes.size {
    not @has_deadline(position) or result.has(u32(position))
  }

  var ends = List<u32>()
  for position in 0..@nodes.size {
    invariant are_rising(ends) and every end in ends { end < position and @has_deadline(end) }

    if @is_end(position) { ends.push(u32(position)) }
  }

  ends
}

// The length that a route has already when it begins at this start or end. A deadline is negated,
// so that in both directions the longest route is the tightest.
pub fn Network.initial_length(self, direction: Direction, position: Int) -> Int {
  proved require 0 <= position < @nodes.size and is_origin(@core.nodes[position], direction)
  claim result == initial_length_of(@core.nodes[position], direction) and result.abs() <= 1 << 61
  claim never panics

  node = @plan.nodes[@nodes[position]]
  if node == removed_node { return 0 }
  match direction {
    :forward => node.release else panic("each start has a release time")
    :backward => -(node.deadline else panic("each end has a deadline"))
  }
}

// A link, with its delays before and after an edit.
pub data EditedArc { link: Int, from: Int, to: Int, before: Int, after: Int }

// This and the next two make an edit that `check_edit` has passed.
pub fn Network.set_delay(edit self, number: Int, delay: Int) -> EditedArc {
  proved require is_valid_edit(@plan, :delay(number, delay))
  claim @plan == edited(old @plan, :delay(number, delay)) and @has_layout_of(old self)
  claim result.leads(old @core, @core)
  claim keeps_jobs(old @bundles, @bundles, @seat_of_edge(number))
  claim never panics

  proof about_edge(self, number)
  if @seat_of_edge(number) is some(seat) { return @set_strand_delay(number, delay, seat) }

  link = link_of(@plan.edges[number], @positions)
  arc = EditedArc { link: number, from: link.from, to: link.to, before: link.delay, after: delay }
  @plan.edges[number].delay = delay
  if @incoming.is_loose { @delay_bounds.update(@plan.edges, number, arc.before) }
  set_arcs(edit @incoming, edit @outgoing, edit @core, arc)
  proof edit_keeps_seating(old self, :delay(number, delay), @plan, @bundles)

  arc
}

inline fn Network.set_strand_delay(edit self, number: Int, delay: Int, seat: Seat) -> EditedArc {
  proved require is_valid_edit(@plan, :delay(number, delay)) and @seat_of_edge(number) == seat
  claim @plan == edited(old @plan, :delay(number, delay)) and @has_layout_of(old self)
  claim result.leads(old @core, @core)
  claim keeps_jobs(old @bundles, @bundles, seat)
  claim never panics

  proof about_strand(self, seat.bundle, seat.strand)
  proof about_bundle(self, seat.bundle)
  (from, to) = (@stand_in(seat.bundle), @positions[@bundles[seat.bundle].to])
  before = @bundles[seat.bundle].longest()
  @plan.edges[number].delay = delay
  @bundles[seat.bundle].update(@plan, seat.strand)
  link = @plan.edges.size + 2 * Int(seat.bundle) + 1
  arc = EditedArc { link, from, to, before, after: @bundles[seat.bundle].longest() }
  set_arcs(edit @incoming, edit @outgoing, edit @core, arc)
  proof edit_keeps_seating(old self, :delay(number, delay), @plan, @bundles)
  prove every at, bundle in @bundles { bundle.is_current(@plan) } by {
    other_strands_stay(old self, number, delay, at)
  }

  arc
}

fn set_arcs(edit incoming: Arcs, edit outgoing: Arcs, edit core: ProofOnly<Plan>, arc: EditedArc) {
  proved require incoming.holds(core.edges, :forward) and outgoing.holds(core.edges, :backward)
  proved require 0 <= arc.to < incoming.rows() and 0 <= arc.from < outgoing.rows()
  proved require core.edges.get(arc.link) == Edge { from: arc.from, to: arc.to, delay: arc.before }
  claim incoming.holds(core.edges, :forward) and outgoing.holds(core.edges, :backward)
  claim incoming.has_rows_of(old incoming) and outgoing.has_rows_of(old outgoing)
  claim arc.leads(old core, core)
  claim never panics

  incoming.set_delay(arc.to, arc.link, arc.after, proof_only(core.edges), :forward)
  outgoing.set_delay(arc.from, arc.link, arc.after, proof_only(core.edges), :backward)
  core = proof_only(edited(core, :delay(arc.link, arc.after)))
}

pub fn Network.set_release(edit self, node: Int, time: Int) {
  proved require is_valid_edit(@plan, :release(node, time))
  claim @plan == edited(old @plan, :release(node, time)) and @has_layout_of(old self)
  claim @positions[node] < @nodes.size and is_origin((old @core).nodes[@positions[node]], :forward)
  claim @core == edited(old @core, :release(@positions[node], time))
  claim identical(@bundles, old @bundles)
  claim never panics

  @plan.nodes[node].release = time
  @core = proof_only(edited(@core, :release(@positions[node], time)))
}

pub fn Network.set_deadline(edit self, node: Int, time: Int) {
  proved require is_valid_edit(@plan, :deadline(node, time))
  claim @plan == edited(old @plan, :deadline(node, time)) and @has_layout_of(old self)
  claim @positions[node] < @nodes.size and is_origin((old @core).nodes[@positions[node]], :backward)
  claim @core == edited(old @core, :deadline(@positions[node], time))
  claim identical(@bundles, old @bundles)
  claim never panics

  proof about_node(self, node)
  @plan.nodes[node].deadline = time
  @core = proof_only(edited(@core, :deadline(@positions[node], time)))
}
