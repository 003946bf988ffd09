// Keeps the length of the longest route to each position, in one direction.
//
// Forward, a route comes from a start, and its length is the release time plus its delays, so the
// longest gives the node's earliest time. Backward, it comes from an end, and its length is its
// delays less the deadline, so the longest gives the node's latest time, negated.

import ./arcs { Arcs }
import ./network { Direction, EditedArc, Network }
import ./worklist { Worklist }

pub type Sweep {
  pub readonly direction: Direction,
  pub readonly lengths: List<Int>,
  stale: Worklist,  // The positions whose lengths may be wrong.
}

// A position whose length has changed, and the length that it had.
pub data Move { position: Int, before: Int }

pub fn Sweep.new(network: Network, direction: Direction) -> Sweep {
  size = network.nodes.size
  var sweep = Sweep { direction, lengths: List.filled(size, 0), stale: Worklist.new(size) }
  inputs = network.inputs(direction)
  for turn in 0..size {
    position = sweep.flip(turn)
    sweep.lengths[position] = sweep.recalculate(network, inputs, position)
  }

  sweep
}

// Turns a position into its place in this sweep's order, or back again.
inline fn Sweep.flip(self, position: Int) -> Int {
  if @direction is :forward { position } else { @lengths.size - 1 - position }
}

// The length of the longest route that ends with this arc.
pub inline fn Sweep.length_via(self, inputs: Arcs, slot: Int) -> Int {
  @lengths[inputs.other(slot)] + inputs.delay(slot)
}

// Works out a position's length from those just before it.
inline fn Sweep.recalculate(self, network: Network, inputs: Arcs, position: Int) -> Int {
  (start, end) = (inputs.start(position), inputs.end(position))
  if start == end { return network.initial_length(@direction, position) }

  var longest = Int.min_value()
  for slot in start..end { longest = max(longest, @length_via(inputs, slot)) }
  longest
}

// Notes that a position has to be recalculated.
pub inline fn Sweep.note(edit self, position: Int) { @stale.add(@flip(position)) }

pub fn Sweep.note_arc(edit self, arc: EditedArc) {
  (source, target) = if @direction is :forward { (arc.from, arc.to) } else { (arc.to, arc.from) }
  length = @lengths[source]
  if arc.after != arc.before and @matters(target, length + arc.before, length + arc.after) {
    @note(target)
  }
}

// A route's new length can only matter to its target if the route was its longest, or is now longer
// than that.
inline fn Sweep.matters(self, target: Int, before: Int, after: Int) -> Bool {
  (before == @lengths[target]) | (after > @lengths[target])
}

// Brings every length up to date, and returns those that changed. Positions are taken in order, so
// each is recalculated at most once, when the lengths that it depends on are final.
pub fn Sweep.settle(edit self, network: Network) -> List<Move> {
  inputs = network.inputs(@direction)
  outputs = network.outputs(@direction)
  var moves = List<Move>()
  while @stale.take_first() is some(turn) {
    position = @flip(turn)
    before = @lengths[position]
    after = @recalculate(network, inputs, position)
    if after == before { continue }

    @lengths[position] = after
    moves.push(Move { position, before })
    for slot in outputs.start(position)..outputs.end(position) {
      (target, delay) = (outputs.other(slot), outputs.delay(slot))
      if @matters(target, before + delay, after + delay) { @note(target) }
    }
  }

  moves
}
