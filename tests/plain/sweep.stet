// Keeps the length of the longest route to each node, in one direction.
//
// Forward, a route comes from a start, and its length is the release time plus its delays, so the
// longest gives the node's earliest time. Backward, it comes from an end, and its length is its
// delays less the deadline, so the longest gives the node's latest time, negated.

import ./network { Network, limits_allow_each_edge }
import /engine/walks { Direction, arrival, is_longest, is_settled, source_of, target_of }
import /engine/plan { Edge, Edit, Plan, edited, is_valid_edit }
import ./worklist { Worklist }

pub type Sweep {
  pub readonly direction: Direction,
  pub readonly lengths: List<Int>,
  stale: Worklist = Worklist.new(),  // The positions of the nodes whose lengths may be wrong.
}

// A node whose length has changed, and the length that it had.
pub data Move { node: Int, before: Int }

pub fn Sweep.new(network: Network, direction: Direction) -> Sweep {
  claim result.direction == direction and result.is_current(network.plan)
  claim result.is_bounded(network)
  claim never panics

  var sweep = Sweep { direction, lengths: List.filled(network.plan.nodes.size, 0) }
  for position in 0..network.plan.nodes.size {
    invariant every done in 0..network.plan.nodes.size {
      if network.position_of(direction, done) < position {
        is_settled(network.plan, direction, sweep.lengths, done)
      }
    }

    node = network.node_at(direction, position)
    sweep.lengths[node] = sweep.recalculate(network, node)
  }

  sweep
}

// The length of the longest route that ends with this edge.
pub fn Sweep.length_via(self, network: Network, edge: Int) -> Int {
  proof limits_allow_each_edge(network, @direction)
  @lengths[network.source(@direction, edge)] + network.plan.edges[edge].delay
}

// Works out a node's length from those of the nodes just before it.
fn Sweep.recalculate(self, network: Network, node: Int) -> Int {
  proved require @is_bounded(network) and 0 <= node < @lengths.size
  claim is_longest(network.plan, @direction, @lengths, node, result)
  claim result.abs() <= network.limit_of(@direction, node)
  claim never panics

  proof limits_allow_each_edge(network, @direction)
  inputs = network.inputs(@direction, node)
  if inputs.is_empty() {
    return network.initial_length(@direction, node) else panic("each start and end has a time")
  }

  var longest = @length_via(network, inputs[0])
  for edge in inputs[1..] { longest = max(longest, @length_via(network, edge)) }
  longest
}

// Notes the node that an edit may affect first. The network hasn't had the edit yet.
pub fn Sweep.prepare(edit self, network: Network, change: Edit) {
  proved require @covers(network, network.plan) and @is_bounded(network)
  proved require is_valid_edit(network.plan, change)
  claim @direction == old @direction and @lengths == old @lengths
  claim @covers(network, edited(network.plan, change))
  claim never panics

  match change {
    :delay(edge, delay) => {
      length = @lengths[network.source(@direction, edge)]
      @note_input(network, edge, @length_via(network, edge), length + delay)
    }
    :release(node, _) => if @direction is :forward { @stale.add(network.position(:forward, node)) }
    :deadline(node, _) => if @direction is :backward {
      @stale.add(network.position(:backward, node))
    }
  }
}

// Notes that the longest route by way of an edge has a new length. That can only matter to the
// edge's target if the route was its longest, or is now longer than that.
fn Sweep.note_input(edit self, network: Network, edge: Int, before: Int, after: Int) {
  node = network.target(@direction, edge)
  if after != before and (before == @lengths[node] or after > @lengths[node]) {
    @stale.add(network.position(@direction, node))
  }
}

// Brings every length up to date, and returns those that changed. Nodes are taken in order, so each
// is recalculated at most once, when the lengths that it depends on are final.
pub fn Sweep.settle(edit self, network: Network) -> List<Move> {
  proved require @covers(network, network.plan) and @is_bounded(network)
  claim @direction == old @direction and @is_current(network.plan) and @is_bounded(network)
  claim lists_moves(network, @direction, result, old @lengths, @lengths)
  claim never panics

  proof limits_allow_each_edge(network, @direction)
  var moves = List<Move>()
  spec var reached = 0
  loop {
    invariant @direction == old @direction and @covers(network, network.plan)
    invariant @is_bounded(network)
    invariant lists_moves(network, @direction, moves, old @lengths, @lengths)
    invariant every move in moves { network.position_of(@direction, move.node) < reached }
    invariant every number: Int {
      if @stale.has(number) { reached <= number }
    }

    decreases network.plan.nodes.size - reached

    position = @stale.take_first() else break
    spec reached = position + 1
    node = network.node_at(@direction, position)
    before = @lengths[node]
    after = @recalculate(network, node)
    if after == before { continue }

    spec previous = @lengths
    spec was_stale = @stale
    @lengths[node] = after
    moves.push(Move { node, before })
    outputs = network.outputs(@direction, node)
    for at, edge in outputs {
      invariant every number: Int {
        if was_stale.has(number) { @stale.has(number) }
      }

      invariant every number: Int {
        if @stale.has(number) { position < number < @lengths.size }
      }

      invariant every done in outputs[..at] {
        next = target_of(network.plan.edges[done], @direction)
        @stale.has(network.position_of(@direction, next))
          or (before + network.plan.edges[done].delay != @lengths[next]
            and after + network.plan.edges[done].delay <= @lengths[next])
      }

      delay = network.plan.edges[edge].delay
      @note_input(network, edge, before + delay, after + delay)
    }

    // A node that wasn't noted is still settled, since no input that matters to it has changed.
    prove every other in 0..@lengths.size {
      if other != node and not @stale.has(network.position_of(@direction, other)) {
        is_settled(network.plan, @direction, previous, other)
          and is_settled(network.plan, @direction, @lengths, other)
      }
    }
  }

  moves
}

// The rest of this file is for proofs, and is never compiled.

pub spec fn Sweep.is_current(self, plan: Plan) -> Bool {
  @lengths.size == plan.nodes.size
    and (every number: Int { not @stale.has(number) })
    and every node in 0..@lengths.size { is_settled(plan, @direction, @lengths, node) }
}

pub spec fn Sweep.is_bounded(self, network: Network) -> Bool {
  @lengths.size == network.plan.nodes.size
    and every node, length in @lengths { length.abs() <= network.limit_of(@direction, node) }
}

// Whether each node that isn't settled for this plan is waiting to be recalculated.
pub spec fn Sweep.covers(self, network: Network, plan: Plan) -> Bool {
  @lengths.size == plan.nodes.size
    and (every number: Int {
      if @stale.has(number) { 0 <= number < @lengths.size }
    })
    and every node in 0..@lengths.size {
      @stale.has(network.position_of(@direction, node))
        or is_settled(plan, @direction, @lengths, node)
    }
}

// Whether the moves are exactly the differences between two lists of lengths, in the sweep's order.
pub spec fn lists_moves(
  network: Network,
  direction: Direction,
  moves: [Move],
  before: [Int],
  after: [Int],
) -> Bool {
  before.size == after.size
    and (every move in moves {
      0 <= move.node < after.size
        and move.before == before[move.node]
        and move.before != after[move.node]
    })
    and (every node in 0..after.size {
      before[node] == after[node] or any move in moves { move.node == node }
    })
    and every j in 0..moves.size {
      every i in 0..j {
        network.position_of(direction, moves[i].node)
          < network.position_of(direction, moves[j].node)
      }
    }
}

// Only one list of lengths is settled for a plan, however it was arrived at.
pub proof fn current_lengths_agree(network: Network, a: Sweep, b: Sweep, node: Int) {
  require a.direction == b.direction and a.is_current(network.plan) and b.is_current(network.plan)
  require 0 <= node < network.plan.nodes.size
  decreases network.position_of(a.direction, node)
  claim a.lengths[node] == b.lengths[node]

  prove every edge in network.plan.edges {
    if target_of(edge, a.direction) == node {
      arrival(a.lengths, a.direction, edge) == arrival(b.lengths, a.direction, edge)
    }
  } by {
    current_lengths_agree(network, a, b, source_of(edge, a.direction))
  }
}
