// A plan that has been checked and laid out, so that it can be walked quickly in either direction.
//
// The engine knows a node by its position in an order where every edge leads to a later position,
// and the ends come last.

import parallel
import ./arcs { Arcs }
import ./order { Degrees, add_ends, given_order, lookahead, sorted_order }
import ./plan { Edge, Plan, Problem, check_edge, check_limits, max_count }

// Forward runs from the starts to the ends. Backward runs against the edges, from the ends.
pub type Direction = forward | backward

pub type Network {
  pub readonly plan: Plan,
  pub readonly nodes: List<u32>,      // The node at each position.
  pub readonly positions: List<u32>,  // The position of each node.
  pub readonly first_end: Int,
  incoming: Arcs,
  outgoing: Arcs,
}

// Long lists are handled in blocks of this many items. A plan with fewer edges stays on one thread.
const block_size = 1 << 17

pub fn Network.new(take plan: Plan) -> Network {
  check_edges(plan)
  if max(plan.nodes.size, plan.edges.size) > max_count { fail Problem.too_large }

  (degrees, given) = both(plan, () => count_degrees(plan), () => given_order(plan))
  var nodes = given else sorted_order(plan, degrees)
  var ends = List<u32>()
  for number, node in plan.nodes {
    check_limits(number, node, degrees.inputs[number] == 0, degrees.outputs[number] == 0)
    if node.deadline is not none { ends.push(u32(number)) }
  }

  first_end = nodes.size
  add_ends(edit nodes, ends)
  var positions = List.filled(plan.nodes.size, u32(0))
  for position, node in nodes { positions[node] = u32(position) }

  (incoming, outgoing) = both(
    plan,
    () => Arcs.new(nodes.map(node => degrees.inputs[node])),
    () => Arcs.new(nodes.map(node => degrees.outputs[node])),
  )
  var network = Network { plan, nodes, positions, first_end, incoming, outgoing }
  network.add_edges()
  network
}

// Runs two jobs on a plan, on two threads if it's large enough to gain by that.
pub inline fn both<A: Owned, B: Owned>(
  plan: Plan,
  first: pure fn() -> A,
  second: pure fn() -> B,
) -> (A, B) {
  if plan.edges.size < block_size { return (first(), second()) }
  parallel.both_complete(first, second)
}

fn check_edges(plan: Plan) {
  parallel.each_index(plan.edges.size.ceil_div(block_size), block => {
    for edge in block * block_size..min((block + 1) * block_size, plan.edges.size) {
      check_edge(plan, edge)
    }
  })
}

pub fn count_degrees(plan: Plan) -> Degrees {
  (inputs, outputs) =
    both(plan, () => count_edges(plan, edge => edge.to), () => count_edges(plan, edge => edge.from))
  Degrees { inputs, outputs }
}

fn count_edges(plan: Plan, node_of: fn(Edge) -> Int) -> List<u32> {
  var counts = List.filled(plan.nodes.size, u32(0))
  for edge in plan.edges { counts[node_of(edge)] += 1 }
  counts
}

// An edge between two positions.
data Link { from: u32, to: u32, delay: Int }

fn link_of(edge: Edge, positions: [u32]) -> Link {
  Link { from: positions[edge.from], to: positions[edge.to], delay: edge.delay }
}

fn Network.add_edges(edit self) {
  for first in 0..@plan.edges.size by block_size {
    block = @plan.edges[first..].first_items(block_size)
    if block.size < block_size {
      links = block.map(edge => link_of(edge, @positions))
      add_inputs(edit @incoming, :forward, links, first)
      add_inputs(edit @outgoing, :backward, links, first)
    } else {
      links = parallel.map(block, edge => link_of(edge, @positions))
      _ = parallel.both_complete(
        () => add_inputs(edit @incoming, :forward, links, first),
        () => add_inputs(edit @outgoing, :backward, links, first),
      )
    }
  }
}

// The links are for the edges from `first_edge` on.
inline fn add_inputs(edit arcs: Arcs, direction: Direction, links: [Link], first_edge: Int) {
  for at, link in links {
    (source, target) = if direction is :forward {
      (link.from, link.to)
    } else {
      (link.to, link.from)
    }

    arcs.add(target, source, first_edge + at, link.delay)
  }
}

// The arcs by which a walk in this direction can reach each position.
pub inline fn Network.inputs(self, direction: Direction) -> read Arcs {
  if direction is :forward { @incoming } else { @outgoing }
}

// The arcs by which it can leave each position.
pub inline fn Network.outputs(self, direction: Direction) -> read Arcs {
  if direction is :forward { @outgoing } else { @incoming }
}

// The length that a route has already when it begins at this start or end. A deadline is negated,
// so that in both directions the longest route is the tightest.
pub fn Network.initial_length(self, direction: Direction, position: Int) -> Int {
  node = @plan.nodes[@nodes[position]]
  match direction {
    :forward => node.release else panic("each start has a release time")
    :backward => -(node.deadline else panic("each end has a deadline"))
  }
}

// An arc between two positions, with its delays before and after an edit.
pub data EditedArc { from: Int, to: Int, before: Int, after: Int }

// This and the next two make an edit that `check_edit` has passed.
pub fn Network.set_delay(edit self, number: Int, delay: Int) -> EditedArc {
  Link { from, to, delay: before } = link_of(@plan.edges[number], @positions)
  @plan.edges[number].delay = delay
  @incoming.set_delay(@incoming.find(to, number), delay)
  @outgoing.set_delay(@outgoing.find(from, number), delay)
  EditedArc { from, to, before, after: delay }
}

pub fn Network.set_release(edit self, node: Int, time: Int) { @plan.nodes[node].release = time }

pub fn Network.set_deadline(edit self, node: Int, time: Int) { @plan.nodes[node].deadline = time }
