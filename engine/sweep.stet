// Keeps the length of the longest route to each position, in one direction.
//
// Forward, a route comes from a start, and its length is the release time plus its delays, so the
// longest gives the node's earliest time. Backward, it comes from an end, and its length is its
// delays less the deadline, so the longest gives the node's latest time, negated.

part proofs/sweep

import ./arcs { Arcs, Spot, has_spot }
import ./lineup { Lineup, is_among }
import ./ranked_rows { RankedRows, can_read, still_tracks, still_tracks_rows }
import ./network {
  EditedArc, Network, about_link, about_plan_edge, about_order, about_position, about_row,
  about_slot, has_position, height_is_bounded, is_int, link_has_a_slot,
}
import ./plan { Edge, Plan, is_edge, is_node }
import ./walks { Direction, is_longest, is_origin, is_settled, source_of, target_of }
import ./worklist { Worklist, clearing_lowest_bit, is_set, lowest_bit }

// A position's turn is its place in the sweep's own order.
pub type Sweep {
  pub readonly direction: Direction,
  pub readonly lengths: List<Int>,
  stale: Worklist,  // The turns of the positions whose lengths may be wrong.
  pub readonly ranked_rows: RankedRows,
  lineup: ProofOnly<Lineup>,  // The network's, which gives the turns.

  // For each word of 64 turns, the last turn that it or any earlier word depends on. The earlier
  // ones count so that a batch never passes over a word that it may make stale. A loose network
  // isn't settled in batches, so there these aren't kept up.
  last_inputs: List<i32>,
}

// Rows are read this many arcs at a time, repeating the last arc if need be. Most rows then take
// one pass, so the processor can predict where they end.
const stride = 4

// A batch takes no further word of turns once it has this many.
const batch_size = 128

// A position whose length has changed, and the length that it had.
pub data Move { position: Int, before: Int }

pub fn Sweep.new(network: Network, direction: Direction) -> Sweep {
  proved require network.lineup.is_plain()
  claim result.direction == direction and result.is_current(network)

  size = network.nodes.size
  var sweep = Sweep {
    direction,
    lengths: List.filled(size, 0),
    stale: Worklist.new(size),
    ranked_rows: RankedRows.new(network.inputs(direction), size),
    lineup: proof_only(network.lineup),
    last_inputs: List.filled(size.ceil_div(64), i32(0)),
  }

  prove every position in 0..size { 0 <= network.limit(direction, position) } by {
    height_is_bounded(network, position)
  }

  inputs = network.inputs(direction)
  var last = -1
  for turn in 0..size {
    invariant every done in 0..size {
      turn_of(network, direction, done) >= turn
        or is_settled(network.core, direction, sweep.lengths, done)
    }

    invariant is_fed_by(network, direction, turn, last)
    invariant every word, input in sweep.last_inputs {
      64 * word >= turn or is_fed_by(network, direction, min(64 * word + 64, turn), input)
    }

    position = sweep.flip(turn)
    (length, last_input) = sweep.recalculate(network, inputs, position)
    proof settling_in_order(network, direction, sweep.lengths, position, length)
    sweep.lengths[position] = length
    last = max(last, last_input)
    sweep.last_inputs[turn >> 6] = i32(last)
  }

  sweep.ranked_rows.catch_up(network, direction, sweep.lengths)
  sweep
}

// Converts a position to its turn, or back again, while the positions are their own order.
inline fn Sweep.flip(self, position: Int) -> Int {
  if @direction is :forward { position } else { @lengths.size - 1 - position }
}

// The length of the longest route that ends with this arc.
pub inline fn Sweep.length_via(self, inputs: Arcs, slot: Int) -> Int {
  proved require 0 <= slot < inputs.slots() and inputs.other_at(slot) < @lengths.size
  proved require is_int(@lengths[inputs.other_at(slot)] + inputs.delay_at(slot))
  claim result == @lengths[inputs.other_at(slot)] + inputs.delay_at(slot)
  claim never panics

  @lengths[inputs.other(slot)] + inputs.delay(slot)
}

// Works out a position's length from those just before it, and finds the last of their turns.
inline fn Sweep.recalculate(self, network: Network, inputs: Arcs, position: Int) -> (Int, Int) {
  proved require is_safe(network, @direction, @lengths) and 0 <= position < @lengths.size
  proved require identical(inputs, network.inputs(@direction))
  claim is_longest(network.core, @direction, @lengths, position, result.0)
  claim not is_bounded(network, @direction, @lengths)
    or result.0.abs() <= network.limit(@direction, position)
  claim every link in network.core.edges {
    target_of(link, @direction) != position or @flip_of(source_of(link, @direction)) <= result.1
  }

  claim never panics

  proof about_inputs(network, @direction, @lengths, position)
  (start, end) = (inputs.start(position), inputs.end(position))
  if start == end { return (network.initial_length(@direction, position), -1) }

  var longest = Int.min_value(), last = -1
  spec var best = start
  for group in 0..(end - start + stride - 1) / stride {
    for k in 0..stride {
      invariant start <= best < end
        and longest
          == if group + k == 0 { Int.min_value() } else { length_by(@lengths, inputs, best) }
      invariant every done in start..min(start + group * stride + k, end) {
        length_by(@lengths, inputs, done) <= longest and @flip_of(inputs.other_at(done)) <= last
      }

      slot = min(start + group * stride + k, end - 1)
      length = @length_via(inputs, slot)
      spec best = if length > longest { slot } else { best }
      longest = max(longest, length)
      last = max(last, @flip(inputs.other(slot)))
    }
  }

  proof best_slot_is_longest(network, @direction, @lengths, position, best)
  proof about_order(network, @direction, position)
  (longest, last)
}

// Gives a position the length that those just before it give it, and returns that.
inline fn Sweep.revisit(edit self, network: Network, inputs: Arcs, position: Int) -> Int {
  proved require is_safe(network, @direction, @lengths) and 0 <= position < @lengths.size
  proved require identical(inputs, network.inputs(@direction)) and @tracks(network)
  claim is_longest(network.core, @direction, old @lengths, position, result)
  claim @lengths == (old @lengths).with_item_at(position, result) and @tracks(network)
  claim never panics

  length = match @ranked_rows.begin_revisit(inputs, position) {
    :by_ranking => @ranked_rows.longest(network, @direction, @lengths, position)
    :by_scan => @recalculate(network, inputs, position).0
  }

  spec ranked_rows = @ranked_rows
  if not @ranked_rows.is_empty() and length != @lengths[position] {
    @ranked_rows.note_outputs(network, @direction, position)
  }

  @lengths[position] = length
  proof still_tracks(
    ranked_rows,
    @ranked_rows,
    @direction,
    network,
    network,
    old @lengths,
    @lengths,
  )
  length
}

// Notes that a position has to be recalculated.
pub inline fn Sweep.note(edit self, network: Network, position: Int) {
  proved require 0 <= position < @lengths.size and @has_room() and @follows(network)
  claim @only_noted_since(old self)
  claim every each: Int {
    @is_stale(each) == (each == position or (old self).is_stale(each))
  }

  claim never panics

  @stale.add(network.lineup.turn(@direction, position))
}

pub fn Sweep.note_arc(edit self, network: Network, arc: EditedArc) {
  proved require @has_room() and 0 <= arc.from < @lengths.size and 0 <= arc.to < @lengths.size
  spec edited = Edge { from: arc.from, to: arc.to, delay: max(arc.before, arc.after) }
  spec length = walks.arrival(old @lengths, old @direction, edited)
  proved require is_int(length) and @follows(network)
  proved require network.core.edges.get(arc.link) == Edge { ..edited, delay: arc.after }
  claim @only_noted_since(old self)
  claim @ranked_rows.only_noted_since(old @ranked_rows)
  claim arc.after == arc.before or @ranked_rows.will_read(network, @direction, arc.link)
  claim every each: Int {
    @is_stale(each)
      == ((old self).is_stale(each)
        or (each == target_of(edited, @direction)
          and arc.after != arc.before
          and length >= @lengths[each]))
  }

  claim never panics

  longer = Edge { from: arc.from, to: arc.to, delay: max(arc.before, arc.after) }
  target = @direction.target(longer)
  arrival = Arrival { target, length: @lengths[@direction.source(longer)] + longer.delay }
  if arc.after == arc.before { return }
  @ranked_rows.note_link(network, @direction, target, arc.link)
  if @matters(arrival) { @note(network, target) }
}

// A position has this length at first if its node is new or has come back. No route is so short, so
// it always counts as a move.
pub const unsettled = -(3 << 61)

// Notes that the network has been revised, and that its inputs have changed at these spots.
// `returned` has the positions of any removed nodes that have come back.
pub fn Sweep.note_spots(
  edit self,
  network: Network,
  spots: [Spot],
  returned: [u32],
  was: ProofOnly<Network>,
) {
  proved require @is_current(was) and network.extends(was)
  proved require network.differs_only_at(was, @direction, spots)
  proved require lists_returning(returned, was, network.plan)
  claim @direction == old @direction and is_grown(old @lengths, @lengths, was, network.plan)
  claim @fits(network) and @tracks(network) and @covers(network.core)

  @lengths.grow_to(network.nodes.size, unsettled)
  for position in returned { @lengths[position] = unsettled }
  @ranked_rows.grow_to(network.nodes.size)
  @lineup = proof_only(network.lineup)
  if @stale.room() < network.lineup.span() { @stale = Worklist.new(network.lineup.span()) }

  spec grown = self
  inputs = network.inputs(@direction)
  for at, spot in spots {
    invariant @only_noted_since(grown) and @ranked_rows.only_noted_since(grown.ranked_rows)
    invariant every done in spots[..at] {
      @is_stale(done.position) and @ranked_rows.knows_of(inputs, done)
    }

    @ranked_rows.note_spot(inputs, spot)
    @note(network, spot.position)
  }

  proof spots_are_covered(old self, self, was, network, spots)
}

// A route whose length has changed, with the greater of its old length and its new one.
data Arrival { target: Int, length: Int }

// The change can only matter to the target if the route was its longest, or is that long now.
inline fn Sweep.matters(self, arrival: Arrival) -> Bool {
  arrival.length >= @lengths[arrival.target]
}

// Brings every length up to date, and returns those that changed. Positions are taken in order, so
// each is recalculated at most once, when the lengths that it depends on are final.
//
// Taken one at a time, they'd mostly wait for memory or for a mispredicted branch. So those that
// can't depend on each other are taken as a batch, and each stage asks for the memory that the next
// one reads. That includes the opposite sweep's lengths, which the report will need.
pub simd fn Sweep.settle(edit self, network: Network, opposite: [Int]) -> List<Move> {
  proved require @fits(network) and @tracks(network) and @covers(network.core)
  claim @direction == old @direction and @is_current(network)
  claim lists_moves(network.lineup, @direction, result, old @lengths, @lengths)
  claim never panics
  claim terminates

  var moves = List<Move>(), arrivals = List<Arrival>()
  spec var reached = 0
  while @stale.first() is some(first) {
    invariant @has_progressed(old self, network, moves, reached) and @tracks(network)
    decreases max(network.lineup.span() - reached, 0)

    spec before = self
    spec earlier = moves
    prove @is_stale(network.lineup.position_at(@direction, first))

    // The rows have the network's layout. Reading theirs saves a batch from testing it at each row.
    if network.inputs(:forward).layout is :loose or @last_inputs[first >> 6] >= first {
      @settle_alone(network, first, edit moves)
      proof step_makes_progress(old self, before, self, network, earlier, moves, reached, first + 1)
      spec reached = first + 1
    } else {
      end = @settle_batch(network, first, edit moves, edit arrivals, opposite)
      proof step_makes_progress(old self, before, self, network, earlier, moves, reached, end)
      spec reached = end
    }
  }

  prove every position, length in @lengths {
    length.abs() <= network.limit(@direction, position)
  } by {
    longest_is_bounded(network, @direction, @lengths, position, length)
  }

  @ranked_rows.count_scans(network.outputs(@direction), moves)
  @ranked_rows.catch_up(network, @direction, @lengths)
  moves
}

inline fn Sweep.settle_alone(edit self, network: Network, first: Int, edit moves: List<Move>) {
  proved require @fits(network) and @tracks(network) and @stale.starts_at(first)
  proved require @covers(network.core)
  claim @has_stepped(old self, network, old moves, moves, first + 1) and @tracks(network)
  claim never panics

  @stale.remove_first(first)
  position = network.lineup.position(@direction, first)
  before = @lengths[position]
  after = @revisit(network, network.inputs(@direction), position)
  proof longest_is_bounded(network, @direction, old @lengths, position, after)
  if after != before {
    moves.push(Move { position, before })
    @note_outputs(network, position, max(before, after))
  }

  proof one_position_is_a_step(old self, self, network, old moves, moves, first)
}

// Notes the positions to which a move matters, given the greater of its two lengths.
inline fn Sweep.note_outputs(edit self, network: Network, position: Int, longer: Int) {
  proved require @has_room() and @follows(network)
  proved require 0 <= position < @lengths.size and network.allows(@direction, position, longer)
  claim @only_noted_since(old self)
  claim every each in 0..@lengths.size {
    @is_stale(each)
      == ((old self).is_stale(each)
        or reaches(network.core, @direction, position, each, @lengths[each] - longer))
  }

  claim never panics

  proof about_outputs(network, @direction, position, longer)
  outputs = network.outputs(@direction)
  for slot in outputs.start(position)..outputs.end(position) {
    invariant every each in 0..@lengths.size {
      @is_stale(each)
        == ((old self).is_stale(each) or any done in outputs.start_at(position)..slot {
          outputs.other_at(done) == each and longer + outputs.delay_at(done) >= @lengths[each]
        })
    }

    arrival = Arrival { target: outputs.other(slot), length: longer + outputs.delay(slot) }
    if @matters(arrival) { @note(network, arrival.target) }
  }
}

// Returns the turn at which the batch ended.
inline fn Sweep.settle_batch(
  edit self,
  network: Network,
  first: Int,
  edit moves: List<Move>,
  edit arrivals: List<Arrival>,
  opposite: [Int],
) -> Int {
  proved require @fits(network) and @tracks(network) and @stale.starts_at(first)
  proved require 0 <= first < 64 * @last_inputs.size and @last_inputs[first >> 6] < first
  proved require network.layout is :packed
  claim first < result and @has_stepped(old self, network, old moves, moves, result)
  claim @tracks(network)
  claim never panics

  done = moves.size
  end = @take_batch(network, first, edit moves)
  kept = @recalculate_batch(network, edit moves[done..])
  spec changed = moves[done..][..kept]
  moves.truncate(done + kept)
  count = @list_arrivals(network, moves[done..], edit arrivals)
  spec listed = arrivals[..count]
  @note_arrivals(network, edit arrivals[..count])
  proof arrivals_are_effects(network, @direction, changed, old @lengths, @lengths, listed)

  proof batch_is_a_step(old self, self, network, old moves, moves, first, end)
  prefetch_for_report(network, moves[done..], opposite)
  end
}

inline fn prefetch_for_report(network: Network, moves: [Move], opposite: [Int]) {
  for move in moves {
    network.nodes.prefetch(move.position)
    opposite.prefetch(move.position)
  }
}

// Takes words of stale turns for as long as they depend only on turns before the first, and
// returns the turn after the last word.
inline fn Sweep.take_batch(edit self, network: Network, first: Int, edit moves: List<Move>) -> Int {
  proved require @fits(network) and @stale.starts_at(first)
  proved require 0 <= first < 64 * @last_inputs.size and @last_inputs[first >> 6] < first
  proved require network.layout is :packed
  claim first < result and is_fed_by(network, @direction, result, first - 1)
  claim @only_noted_since(old self) and (old moves).is_prefix_of(moves)
  claim every turn: Int {
    @stale.has(turn) == (turn >= result and (old @stale).has(turn))
  }

  claim (old self).is_batch(moves[old moves.size..], result)
  claim never panics

  limit = moves.size + batch_size
  var next = first, end = first
  while moves.size < limit and @last_inputs[next >> 6] < first {
    invariant if end == first {
      moves.size < limit and next == first
    } else {
      is_fed_by(network, @direction, end, first - 1)
    }

    invariant every turn: Int { @stale.has(turn) == (turn >= end and (old @stale).has(turn)) }
    invariant (old self).is_batch(moves[old moves.size..], end)
    decreases @lengths.size - next

    base = (next >> 6) * 64
    var bits = @stale.take_word(next)
    spec var reached = next
    while bits != 0 {
      invariant base <= reached <= base + 64 and (old moves).is_prefix_of(moves)
      invariant every turn in base..base + 64 {
        is_set(bits, turn - base) == (turn >= reached and (old @stale).has(turn))
      }

      invariant (old self).is_batch(moves[old moves.size..], reached)
      decreases bits

      proof lowest_bit(bits)
      proof clearing_lowest_bit(bits)
      turn = base + bits.trailing_zeros()
      position = @flip(turn)
      network.inputs(:forward).prefetch_row(position)
      network.inputs(:backward).prefetch_row(position)
      move = Move { position, before: @lengths[position] }
      moves.push(move)
      bits &= bits - 1
      spec reached = turn + 1
    }

    proof lowest_bit(0)
    end = base + 64
    next = @stale.first() else break
  }

  end
}

// Gathers at the front of the batch those whose lengths change, and returns their number.
inline fn Sweep.recalculate_batch(edit self, network: Network, edit batch: [Move]) -> Int {
  proved require is_bounded(network, @direction, @lengths)
  proved require are_in_order(network.lineup, @direction, batch)
  proved require every move in batch { @lengths.get(move.position) == move.before }
  proved require @tracks(network)

  claim 0 <= result <= batch.size
    and lists_moves(network.lineup, @direction, batch[..result], old @lengths, @lengths)
  claim is_recalculated(network, @direction, old batch, old @lengths, @lengths) and @tracks(network)
  claim never panics

  inputs = network.inputs(@direction)
  for move in batch { @prefetch_inputs(network, inputs, move.position) }

  var kept = 0
  for at in 0..batch.size {
    invariant 0 <= kept <= at
      and every later in at..batch.size { batch[later] == (old batch)[later] }

    move = batch[at]
    spec lengths = @lengths
    after = @revisit(network, inputs, move.position)
    proof inputs_bound_the_longest(network, @direction, lengths, move.position, after)
    spec earlier = batch[..kept]
    proof recalculating_in_order(
      network,
      @direction,
      old batch,
      at,
      earlier,
      old @lengths,
      lengths,
      after,
    )
    batch[kept] = move
    kept += Int(after != move.before)
  }

  kept
}

inline fn Sweep.prefetch_inputs(self, network: Network, inputs: Arcs, position: Int) {
  proved require identical(inputs, network.inputs(@direction))
    and 0 <= position < network.nodes.size
  claim never panics

  proof about_row(network, @direction, position)
  (start, end) = (inputs.start(position), inputs.end(position))
  if start == end { return }
  for k in 0..stride { @lengths.prefetch(inputs.other(min(start + k, end - 1))) }
}

// Puts an arrival for each of the moves' outputs at the front of the list, and returns their
// number.
inline fn Sweep.list_arrivals(
  self,
  network: Network,
  moves: [Move],
  edit arrivals: List<Arrival>,
) -> Int {
  proved require is_bounded(network, @direction, @lengths) and network.layout is :packed
  proved require every move in moves {
    0 <= move.position < @lengths.size
      and move.before.abs() <= network.limit(@direction, move.position)
  }

  claim 0 <= result <= arrivals.size
    and are_arrivals(network, @direction, @lengths, moves, arrivals[..result])
  claim never panics

  outputs = network.outputs(@direction)
  var count = 0
  for at, move in moves {
    longer = max(move.before, @lengths[move.position])
    proof about_outputs(network, @direction, move.position, longer)
    spec earlier = arrivals[..count]
    count = add_arrivals(outputs, move.position, longer, edit arrivals, count, @lengths)
    proof arrivals_grow(network, @direction, @lengths, moves, at, earlier, arrivals[..count])
  }

  count
}

// Puts one position's arrivals after those that are done, and returns their new number.
inline fn add_arrivals(
  outputs: Arcs,
  position: Int,
  longer: Int,
  edit arrivals: List<Arrival>,
  done: Int,
  lengths: [Int],
) -> Int {
  proved require 0 <= done <= arrivals.size and can_leave(outputs, position, longer)
  claim done <= result <= arrivals.size
  claim adds_row(outputs, position, longer, (old arrivals)[..done], arrivals[..result])
  claim never panics

  (start, end) = (outputs.start(position), outputs.end(position))
  for group in 0..(end - start + stride - 1) / stride {
    spec written = done + min(group * stride, end - start)

    invariant written <= arrivals.size
      and every at in 0..done { arrivals[at] == (old arrivals)[at] }

    count = done + group * stride
    if count + stride > arrivals.size {
      arrivals.grow_by(count + 8 * stride, Arrival { target: 0, length: 0 })
    }

    for k in 0..stride {
      slot = min(start + group * stride + k, end - 1)
      arrivals[count + k] = Arrival {
        target: outputs.other(slot),
        length: longer + outputs.delay(slot),
      }

      lengths.prefetch(outputs.other(slot))
    }
  }

  done + end - start
}

inline fn Sweep.note_arrivals(edit self, network: Network, edit arrivals: [Arrival]) {
  proved require @has_room() and @follows(network)
  proved require every arrival in arrivals { 0 <= arrival.target < @lengths.size }
  claim @only_noted_since(old self)
  claim every each in 0..@lengths.size {
    @is_stale(each)
      == ((old self).is_stale(each) or has_arrival(old arrivals, each, @lengths[each]))
  }

  claim never panics

  var kept = 0
  for at in 0..arrivals.size {
    invariant 0 <= kept <= at
      and every later in at..arrivals.size { arrivals[later] == (old arrivals)[later] }
    invariant every each in arrivals[..kept] {
      (old arrivals).has(each)
        and 0 <= each.target < @lengths.size
        and each.length >= @lengths[each.target]
    }

    invariant every each in (old arrivals)[..at] {
      each.length < @lengths[each.target] or arrivals[..kept].has(each)
    }

    arrival = arrivals[at]
    arrivals[kept] = arrival
    kept += Int(@matters(arrival))
  }

  for at, arrival in arrivals[..kept] {
    invariant every each in 0..@lengths.size {
      @is_stale(each)
        == ((old self).is_stale(each) or has_arrival(arrivals[..at], each, @lengths[each]))
    }

    network.inputs(:forward).prefetch_start(arrival.target)
    network.inputs(:backward).prefetch_start(arrival.target)
    @note(network, arrival.target)
  }
}

// Asks for the memory that an edit to this edge will read first.
pub fn Sweep.prefetch_edge(self, network: Network, number: Int) {
  proved require is_edge(network.plan, number)
  claim never panics

  if network.seat_of_edge(number) is not none { return }
  edge = network.plan.edges[number]
  (from, to) = (network.positions[edge.from], network.positions[edge.to])
  @lengths.prefetch(from)
  @lengths.prefetch(to)
  target = @direction.target(Edge { ..edge, from, to })
  network.inputs(@direction).prefetch_by_guess(target)
  network.outputs(@direction).prefetch_start(target)
}
