// Keeps the length of the longest route to each position, in one direction.
//
// Forward, a route comes from a start, and its length is the release time plus its delays, so the
// longest gives the node's earliest time. Backward, it comes from an end, and its length is its
// delays less the deadline, so the longest gives the node's latest time, negated.

import ./arcs { Arcs }
import ./network { EditedArc, Network }
import ./worklist { Worklist }
import ./walks { Direction }

// A position's turn is its place in the sweep's own order.
pub type Sweep {
  pub readonly direction: Direction,
  pub readonly lengths: List<Int>,
  stale: Worklist,  // The turns of the positions whose lengths may be wrong.

  // For each word of 64 turns, the last turn that it or any earlier word depends on. The earlier
  // ones count so that a batch never passes over a word that it may make stale.
  last_inputs: List<i32>,
}

// Rows are read this many arcs at a time, repeating the last arc if need be. Most rows then take
// one pass, so the processor can predict where they end.
const stride = 4

// A batch takes no further word of turns once it has this many.
const batch_size = 128

// A position whose length has changed, and the length that it had.
pub data Move { position: Int, before: Int }

pub fn Sweep.new(network: Network, direction: Direction) -> Sweep {
  size = network.nodes.size
  var sweep = Sweep {
    direction,
    lengths: List.filled(size, 0),
    stale: Worklist.new(size),
    last_inputs: [],
  }

  inputs = network.inputs(direction)
  var last = -1
  for word in 0..size by 64 {
    for turn in word..min(word + 64, size) {
      position = sweep.flip(turn)
      sweep.lengths[position] = sweep.recalculate(network, inputs, position, input => {
        last = max(last, sweep.flip(input))
      })
    }

    sweep.last_inputs.push(i32(last))
  }

  sweep
}

// Converts a position to its turn, or back again.
inline fn Sweep.flip(self, position: Int) -> Int {
  if @direction is :forward { position } else { @lengths.size - 1 - position }
}

// The length of the longest route that ends with this arc.
pub inline fn Sweep.length_via(self, inputs: Arcs, slot: Int) -> Int {
  @lengths[inputs.other(slot)] + inputs.delay(slot)
}

// Works out a position's length from those just before it, and calls `visit` with each of those.
inline fn Sweep.recalculate(
  self,
  network: Network,
  inputs: Arcs,
  position: Int,
  visit: fn(Int),
) -> Int {
  (start, end) = (inputs.start(position), inputs.end(position))
  if start == end { return network.initial_length(@direction, position) }

  var longest = Int.min_value()
  for first in start..end by stride {
    for k in 0..stride {
      slot = min(first + k, end - 1)
      longest = max(longest, @length_via(inputs, slot))
      visit(inputs.other(slot))
    }
  }

  longest
}

// Notes that a position has to be recalculated.
pub inline fn Sweep.note(edit self, position: Int) { @stale.add(@flip(position)) }

pub fn Sweep.note_arc(edit self, arc: EditedArc) {
  (source, target) = if @direction is :forward { (arc.from, arc.to) } else { (arc.to, arc.from) }
  arrival = Arrival { target, length: @lengths[source] + max(arc.before, arc.after) }
  if arc.after != arc.before and @matters(arrival) { @note(target) }
}

// A route whose length has changed, with the greater of its old length and its new one.
data Arrival { target: Int, length: Int }

// The change can only matter to the target if the route was its longest, or is that long now.
inline fn Sweep.matters(self, arrival: Arrival) -> Bool {
  arrival.length >= @lengths[arrival.target]
}

// Brings every length up to date, and returns those that changed. Positions are taken in order, so
// each is recalculated at most once, when the lengths that it depends on are final.
//
// Taken one at a time, they'd mostly wait for memory or for a mispredicted branch. So those that
// can't depend on each other are taken as a batch, and each stage asks for the memory that the next
// one reads. That includes the opposite sweep's lengths, which the report will need.
pub simd fn Sweep.settle(edit self, network: Network, opposite: [Int]) -> List<Move> {
  var moves = List<Move>(), arrivals = List<Arrival>()
  while @stale.first() is some(first) {
    if @last_inputs[first >> 6] >= first {
      @settle_alone(network, first, edit moves)
      continue
    }

    done = moves.size
    @take_batch(network, first, edit moves)
    moves.truncate(done + @recalculate_batch(network, edit moves[done..]))
    count = @list_arrivals(network, moves[done..], edit arrivals)
    @note_arrivals(network, edit arrivals[..count])
    for move in moves[done..] {
      network.nodes.prefetch(move.position)
      opposite.prefetch(move.position)
    }
  }

  moves
}

inline fn Sweep.settle_alone(edit self, network: Network, first: Int, edit moves: List<Move>) {
  @stale.remove_first(first)
  position = @flip(first)
  before = @lengths[position]
  after = @recalculate(network, network.inputs(@direction), position, _ => {})
  if after == before { return }

  @lengths[position] = after
  moves.push(Move { position, before })
  outputs = network.outputs(@direction)
  for slot in outputs.start(position)..outputs.end(position) {
    arrival = Arrival {
      target: outputs.other(slot),
      length: max(before, after) + outputs.delay(slot),
    }

    if @matters(arrival) { @note(arrival.target) }
  }
}

// Takes words of stale turns for as long as they depend only on turns before the first.
inline fn Sweep.take_batch(edit self, network: Network, first: Int, edit moves: List<Move>) {
  limit = moves.size + batch_size
  var next = first
  while moves.size < limit and @last_inputs[next >> 6] < first {
    var bits = @stale.take_word(next)
    while bits != 0 {
      position = @flip((next & ~63) + bits.trailing_zeros())
      network.inputs(:forward).prefetch_row(position)
      network.inputs(:backward).prefetch_row(position)
      moves.push(Move { position, before: @lengths[position] })
      bits &= bits - 1
    }

    next = @stale.first() else return
  }
}

// Gathers at the front of the batch those whose lengths change, and returns their number.
inline fn Sweep.recalculate_batch(edit self, network: Network, edit batch: [Move]) -> Int {
  inputs = network.inputs(@direction)
  for move in batch {
    (start, end) = (inputs.start(move.position), inputs.end(move.position))
    if start == end { continue }
    for k in 0..stride { @lengths.prefetch(inputs.other(min(start + k, end - 1))) }
  }

  var kept = 0
  for at in 0..batch.size {
    move = batch[at]
    after = @recalculate(network, inputs, move.position, _ => {})
    @lengths[move.position] = after
    batch[kept] = move
    kept += Int(after != move.before)
  }

  kept
}

// Puts an arrival for each of the moves' outputs at the front of the list, and returns their
// number.
inline fn Sweep.list_arrivals(
  self,
  network: Network,
  moves: [Move],
  edit arrivals: List<Arrival>,
) -> Int {
  outputs = network.outputs(@direction)
  var count = 0
  for move in moves {
    longer = max(move.before, @lengths[move.position])
    (start, end) = (outputs.start(move.position), outputs.end(move.position))
    for first in start..end by stride {
      if count + stride > arrivals.size {
        arrivals.grow_by(count + 8 * stride, Arrival { target: 0, length: 0 })
      }

      edit room = arrivals[count..count + stride]
      for k in 0..stride {
        slot = min(first + k, end - 1)
        room[k] = Arrival { target: outputs.other(slot), length: longer + outputs.delay(slot) }
        @lengths.prefetch(outputs.other(slot))
      }

      count += min(stride, end - first)
    }
  }

  count
}

inline fn Sweep.note_arrivals(edit self, network: Network, edit arrivals: [Arrival]) {
  var kept = 0
  for at in 0..arrivals.size {
    arrival = arrivals[at]
    arrivals[kept] = arrival
    kept += Int(@matters(arrival))
  }

  for arrival in arrivals[..kept] {
    network.inputs(:forward).prefetch_start(arrival.target)
    network.inputs(:backward).prefetch_start(arrival.target)
    @note(arrival.target)
  }
}

// Asks for the memory that an edit to this edge will read first.
pub fn Sweep.prefetch_edge(self, network: Network, number: Int) {
  if network.seat_of_edge(number) is not none { return }
  edge = network.plan.edges[number]
  (from, to) = (network.positions[edge.from], network.positions[edge.to])
  @lengths.prefetch(from)
  @lengths.prefetch(to)
  target = if @direction is :forward { to } else { from }
  network.inputs(@direction).prefetch_by_guess(target)
  network.outputs(@direction).prefetch_start(target)
}
