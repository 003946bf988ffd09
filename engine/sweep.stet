// Finds the length of the longest route to each node, in one direction.
//
// Forward, a route comes from a start, and its length is the release time plus its delays, so the
// longest gives the node's earliest time. Backward, it comes from an end, and its length is its
// delays less the deadline, so the longest gives the node's latest time, negated.

import ./network { Direction, Network }

pub type Sweep { pub readonly direction: Direction, pub readonly lengths: List<Int> }

pub fn Sweep.new(network: Network, direction: Direction) -> Sweep {
  var sweep = Sweep { direction, lengths: List.filled(network.plan.nodes.size, 0) }
  for position in 0..network.plan.nodes.size {
    node = network.node_at(direction, position)
    sweep.lengths[node] = sweep.recalculate(network, node)
  }

  sweep
}

// The length of the longest route that ends with this edge.
pub fn Sweep.length_via(self, network: Network, edge: Int) -> Int {
  @lengths[network.source(@direction, edge)] + network.plan.edges[edge].delay
}

// Works out a node's length from those of the nodes just before it.
fn Sweep.recalculate(self, network: Network, node: Int) -> Int {
  inputs = network.inputs(@direction, node)
  if inputs.is_empty() {
    return network.initial_length(@direction, node) else panic("each start and end has a time")
  }

  var longest = @length_via(network, inputs[0])
  for edge in inputs[1..] { longest = max(longest, @length_via(network, edge)) }
  longest
}
