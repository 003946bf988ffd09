// Keeps the length of the longest route to each node, in one direction.
//
// Forward, a route comes from a start, and its length is the release time plus its delays, so the
// longest gives the node's earliest time. Backward, it comes from an end, and its length is its
// delays less the deadline, so the longest gives the node's latest time, negated.

import ./network { Direction, Network }
import ./plan { Edit }
import ./worklist { Worklist }

pub type Sweep {
  pub readonly direction: Direction,
  pub readonly lengths: List<Int>,
  stale: Worklist = Worklist.new(),  // The positions of the nodes whose lengths may be wrong.
}

// A node whose length has changed, and the length that it had.
pub data Move { node: Int, before: Int }

pub fn Sweep.new(network: Network, direction: Direction) -> Sweep {
  var sweep = Sweep { direction, lengths: List.filled(network.plan.nodes.size, 0) }
  for position in 0..network.plan.nodes.size {
    node = network.node_at(direction, position)
    sweep.lengths[node] = sweep.recalculate(network, node)
  }

  sweep
}

// The length of the longest route that ends with this edge.
pub fn Sweep.length_via(self, network: Network, edge: Int) -> Int {
  @lengths[network.source(@direction, edge)] + network.plan.edges[edge].delay
}

// Works out a node's length from those of the nodes just before it.
fn Sweep.recalculate(self, network: Network, node: Int) -> Int {
  inputs = network.inputs(@direction, node)
  if inputs.is_empty() {
    return network.initial_length(@direction, node) else panic("each start and end has a time")
  }

  var longest = @length_via(network, inputs[0])
  for edge in inputs[1..] { longest = max(longest, @length_via(network, edge)) }
  longest
}

// Notes the node that an edit may affect first. The network hasn't had the edit yet.
pub fn Sweep.prepare(edit self, network: Network, change: Edit) {
  match change {
    :delay(edge, delay) => {
      length = @lengths[network.source(@direction, edge)]
      @note_input(network, edge, @length_via(network, edge), length + delay)
    }
    :release(node, _) => if @direction is :forward { @stale.add(network.position(:forward, node)) }
    :deadline(node, _) => if @direction is :backward {
      @stale.add(network.position(:backward, node))
    }
  }
}

// Notes that the longest route by way of an edge has a new length. That can only matter to the
// edge's target if the route was its longest, or is now longer than that.
fn Sweep.note_input(edit self, network: Network, edge: Int, before: Int, after: Int) {
  node = network.target(@direction, edge)
  if after != before and (before == @lengths[node] or after > @lengths[node]) {
    @stale.add(network.position(@direction, node))
  }
}

// Brings every length up to date, and returns those that changed. Nodes are taken in order, so each
// is recalculated at most once, when the lengths that it depends on are final.
pub fn Sweep.settle(edit self, network: Network) -> List<Move> {
  var moves = List<Move>()
  while @stale.take_first() is some(position) {
    node = network.node_at(@direction, position)
    before = @lengths[node]
    after = @recalculate(network, node)
    if after == before { continue }

    @lengths[node] = after
    moves.push(Move { node, before })
    for edge in network.outputs(@direction, node) {
      delay = network.plan.edges[edge].delay
      @note_input(network, edge, before + delay, after + delay)
    }
  }

  moves
}
