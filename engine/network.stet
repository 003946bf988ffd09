// A plan that has been checked and laid out, so that it can be walked quickly in either direction.
//
// The engine knows a node by its position, which it keeps for good. The positions are lined up so
// that every edge leads to a later one. A bundle has one position, for its stand-in, which is
// reached with no delay and left with that of its longest strand. A removed node has a position
// too, with no links and with times of 0.
//
// A network is either packed or loose. A packed one is quicker and smaller, since it has bundles
// and its positions are their own order. Only a loose one can change its shape.
//
// This file has the type and what reads it. Its parts make it and edit it.

part laying_out, number_edits, reshaping, proofs/network, proofs/reshaping

import parallel
import ./arcs { Arcs, Filling, Layout, Spot, differences_add_up, no_link, padded, row_is_exact }
import ./bundles { Bundle, add_stand_ins, find_bundles }
import ./checks { check_edges, check_nodes, is_checked }
import ./degrees { Degrees, count_degrees, lookahead }
import ./delay_bounds { DelayBounds, are_narrow }
import ./ends { are_rising }
import ./lineup { Lineup, Rearrangement, is_among, is_shifted }
import ./order { add_ends, given_order, sorted_order }
import ./plan {
  Edge, Edit, Node, Plan, Problem, delay_limit, edited, is_in_range, has_limits, has_times_in_range,
  is_edge, is_node, is_valid_edit, is_well_formed, max_count, removed_edge, removed_node,
}
import ./proposal { Patch }
import ./row_policy { min_ranked }
import ./seating {
  Seat, are_inverses, are_seated, bundled, is_sound, is_sound_bundle, place_nodes, seat_in,
  seat_strands,
}
import ./threads { block_size, both }
import ./walks { Direction, source_of, initial_length_of, is_origin, target_of }

pub type Network {
  pub readonly plan: Plan,
  pub readonly layout: Layout,
  pub readonly nodes: List<u32>,      // The node at each position.
  pub readonly positions: List<u32>,  // Each node's position, or `bundled` plus a job's last edge.
  pub readonly lineup: Lineup,
  pub readonly bundles: List<Bundle>,
  seats: List<Seat>,  // Each edge's seat. It's empty if there are no bundles.
  incoming: Arcs,
  outgoing: Arcs,
  pub readonly delay_bounds: DelayBounds,  // These are only kept up in a loose network.

  // The plan that the sweeps see, whose nodes are positions. Its edges are called links.
  pub readonly core: ProofOnly<Plan>,
}
  claim is_checked(@plan) and max(@plan.nodes.size, @plan.edges.size) <= max_count
  claim @nodes.size <= @positions.size and @lineup.size == @nodes.size
  claim @incoming.layout == @layout and @outgoing.layout == @layout
  claim if @layout is :loose {
    @bundles.is_empty()
      and @seats.is_empty()
      and @nodes.size == @plan.nodes.size
      and @delay_bounds.covers(@plan.edges, -1)
      and @incoming.has_places(@plan.edges.size)
      and @outgoing.has_places(@plan.edges.size)
  } else {
    @lineup.is_plain()
  }
  claim @positions.size == @plan.nodes.size + @bundles.size and @bundles.size <= 1 << 26
  claim are_inverses(@nodes, @positions)
  claim are_seated(@plan, @positions, @bundles, @seats)
  claim are_current(@bundles, @plan)
  claim @core.nodes.size == @nodes.size and @core.edges.size == @plan.edges.size + 2 * @bundles.size
  claim are_limits(@core.nodes, @plan.nodes, @nodes)
  claim are_links(@core.edges, @plan.edges, @positions, @seats, @plan.edges.size)
  claim are_in_line(@core.edges, @lineup)
  claim are_stand_ins(@core.edges, @plan.edges.size, @positions, @bundles, @bundles.size)
  claim @incoming.rows() == @nodes.size and @incoming.holds(@core.edges, :forward)
  claim @outgoing.rows() == @nodes.size and @outgoing.holds(@core.edges, :backward)

// An edge between two positions, in less room.
data Link { from: u32, to: u32, delay: Int }

inline fn Link.edge(self) -> Edge { Edge { from: @from, to: @to, delay: @delay } }

// This is a removed edge's link. No other has such a delay.
const removed_link = Link { from: 0, to: 0, delay: Int.min_value() }

fn link_of(edge: Edge, positions: [u32]) -> Link {
  claim if edge == removed_edge {
    result == removed_link
  } else {
    is_link_of(result.edge(), edge, positions)
  }

  if edge == removed_edge { return removed_link }
  Link { from: positions[edge.from], to: positions[edge.to], delay: edge.delay }
}

pub fn Network.into_plan(take self) -> Plan { take @plan }

// The position of a bundle's stand-in.
pub fn Network.stand_in(self, bundle: Int) -> Int {
  require 0 <= bundle < @bundles.size
  claim never panics

  @positions[@plan.nodes.size + bundle]
}

// The bundle whose stand-in has this position, if there is one.
pub inline fn Network.bundle_at(self, position: Int) -> u32? {
  if @bundles.is_empty() { none } else { u32.of(@nodes[position] - @plan.nodes.size) }
}

pub fn Network.seat_of_edge(self, edge: Int) -> Seat? { seat_in(@seats, edge) }

pub fn Network.seat_of_node(self, node: Int) -> Seat? {
  require 0 <= node < @positions.size
  claim never panics

  if @positions[node] < bundled { none } else { @seats.get(@positions[node] - bundled) }
}

// The arcs by which a walk in this direction can reach each position.
pub inline fn Network.inputs(self, direction: Direction) -> read Arcs {
  if direction is :forward { @incoming } else { @outgoing }
}

// The arcs by which it can leave each position.
pub inline fn Network.outputs(self, direction: Direction) -> read Arcs {
  if direction is :forward { @outgoing } else { @incoming }
}

// The edges by which it can reach a node. One that isn't in the plan yet has none.
pub fn Network.edges_at(self, direction: Direction, node: Int) -> [u32] {
  require node >= 0
  proved require @layout is :loose
  claim every number, edge in @plan.edges {
    target_of(edge, direction) != node or result.has(u32(number))
  } by {
    if target_of(edge, direction) == node { link_has_a_slot(self, direction, number) }
  }

  if node >= @plan.nodes.size { return [] }
  @inputs(direction).edges_in(@positions[node])
}

pub inline fn Network.is_end(self, position: Int) -> Bool {
  proved require 0 <= position < @nodes.size
  claim result == @has_deadline(position)

  // The row is quicker to read than the plan.
  proof about_row(self, :backward, position)
  @outgoing.start(position) == @outgoing.end(position)
    and @plan.nodes[@nodes[position]].deadline is not none
}

// The positions of the ends.
pub fn Network.list_ends(self) -> List<u32> {
  claim are_rising(result) and every end in result { @has_deadline(end) }
  claim every position in 0..@nodes.size {
    not @has_deadline(position) or result.has(u32(position))
  }

  var ends = List<u32>()
  for position in 0..@nodes.size {
    invariant are_rising(ends) and every end in ends { end < position and @has_deadline(end) }

    if @is_end(position) { ends.push(u32(position)) }
  }

  ends
}

// The length that a route has already when it begins at this start or end. A deadline is negated,
// so that in both directions the longest route is the tightest.
pub fn Network.initial_length(self, direction: Direction, position: Int) -> Int {
  proved require 0 <= position < @nodes.size and is_origin(@core.nodes[position], direction)
  claim result == initial_length_of(@core.nodes[position], direction) and result.abs() <= 1 << 61
  claim never panics

  node = @plan.nodes[@nodes[position]]
  if node == removed_node { return 0 }
  match direction {
    :forward => node.release else panic("each start has a release time")
    :backward => -(node.deadline else panic("each end has a deadline"))
  }
}
