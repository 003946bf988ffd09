// Keeps positions in an order that can change. Each has a rank, and lower ranks come first.
//
// At first each position is its own rank. Once they've been rearranged, there are vacant ranks
// among them. To make room for more, those in a window of ranks are spread out evenly. A wider
// window has to be left emptier, so that wide ones are seldom needed. This is known as a packed
// memory array, and on average it spreads about log² n ranks for each position that moves.

import ./walks { Direction }

pub type Lineup {
  pub readonly size: Int,
  ranks: List<u32> = [],      // Each position's rank. Both lists are empty until they're needed.
  positions: List<u32> = [],  // The position with each rank.
}
  claim 0 <= @size <= 1 << 31
  claim @ranks.is_empty() or (@ranks.size == @size and agree(@positions, @ranks))
  claim every rank in @ranks { rank != vacant }

// This is at a rank that no position has. It's also the rank of a position that's being moved.
const vacant = u32.max_value()

pub fn Lineup.new(size: Size) -> Lineup {
  require size <= 1 << 31
  claim result.size == size and result.is_plain()

  Lineup { size }
}

// Every rank is below this.
pub inline fn Lineup.span(self) -> Int {
  claim @size <= 1 << 31 and 0 <= result < 1 << 32
  claim never panics

  if @ranks.is_empty() { @size } else { @positions.size }
}

pub inline fn Lineup.rank(self, position: Int) -> Int {
  proved require 0 <= position < @size
  claim result == @rank_at(position)
  claim never panics

  if @ranks.is_empty() { position } else { @ranks[position] }
}

// A position's turn is its rank, counted from where a walk in this direction begins.
pub inline fn Lineup.turn(self, direction: Direction, position: Int) -> Int {
  proved require 0 <= position < @size
  claim result == @turn_at(direction, position)
  claim never panics

  if direction is :forward { @rank(position) } else { @span() - 1 - @rank(position) }
}

// The position that has this turn.
pub inline fn Lineup.position(self, direction: Direction, turn: Int) -> Int {
  proved require @is_turn(direction, turn)
  claim result == @position_at(direction, turn)
  claim never panics

  rank = if direction is :forward { turn } else { @span() - 1 - turn }
  if @ranks.is_empty() { rank } else { @positions[rank] }
}

// Positions that are to come just after an anchor, or before all others, in this order. All of
// that is as a walk in the rearrangement's direction sees it.
pub data Shift { anchor: u32?, positions: List<u32> }

pub data Rearrangement { direction: Direction, shifts: List<Shift> }

// Grows to this many positions, and makes the shifts one by one. They have to place each new
// position, and can only move an old one onward.
pub fn Lineup.rearrange(edit self, size: Size, rearrangement: Rearrangement) {
  require @size <= size <= 1 << 31
  claim @size == size and @keeps_order_of(old self, rearrangement)

  Rearrangement { direction, shifts } = rearrangement
  if @ranks.is_empty() {
    @ranks = List.filled_by(@size, position => u32(position))
    @positions = copy @ranks
  }

  @ranks.grow_to(size, vacant)
  spec first = @ranks
  for at, shift in shifts {
    invariant every position, rank in first { rank == vacant or @ranks[position] != vacant }
    invariant every earlier in 0..size {
      is_shifted(shifts[..at], earlier) or stays_ahead(direction, first, @ranks, earlier)
    }

    if direction is :forward {
      cut = if shift.anchor is some(anchor) { Int(@ranks[anchor]) + 1 } else { 0 }
      move_to(edit @positions, edit @ranks, shift.positions, cut, direction)
    } else {
      cut = if shift.anchor is some(anchor) { Int(@ranks[anchor]) } else { @positions.size }
      move_to(edit @positions, edit @ranks, shift.positions.reversed(), cut, direction)
    }
  }

  if @ranks[@size..].has(vacant) { panic("each new position is in a shift") }
  @size = size
}

// Puts a group after the ranks below the cut, and before the rest.
fn move_to(
  edit positions: List<u32>,
  edit ranks: [u32],
  group: [u32],
  cut: Int,
  direction: Direction,
) {
  require 0 <= cut <= positions.size
  proved require agree(positions, ranks)
  claim agree(positions, ranks)
  claim every position, rank in old ranks { rank == vacant or ranks[position] != vacant }
  claim every earlier in 0..ranks.size {
    is_among(group, earlier) or stays_ahead(direction, old ranks, ranks, earlier)
  }

  vacate(edit positions, edit ranks, group, cut, direction)
  (low, high) = find_room(positions, cut, group.size)
  if high >= vacant { panic("three ranks for each position are few enough") }
  positions.grow_to(high, vacant)

  before = take_out(edit positions, edit ranks, low, cut)
  after = take_out(edit positions, edit ranks, cut, high)
  spread(edit positions, edit ranks, before + group + after, low, high)
}

fn vacate(edit positions: [u32], edit ranks: [u32], group: [u32], cut: Int, direction: Direction) {
  proved require agree(positions, ranks)
  claim agree(positions, ranks) and are_vacated(direction, old ranks, ranks, group, cut)

  for position in group {
    rank = replace(edit ranks[position], vacant)
    if rank == vacant { continue }
    if (rank < cut) != (direction is :forward) { panic("a position only moves onward") }
    positions[rank] = vacant
  }
}

// The narrowest window at the cut that can take this many more. If none can, it's a longer list.
fn find_room(positions: [u32], cut: Int, more: Int) -> (Int, Int) {
  require 0 <= cut <= positions.size and more >= 0
  claim 0 <= result.0 <= cut <= result.1

  var width = 8, share = 24  // A window may be this many 24ths full.
  loop {
    // The last window also takes what's left over. By itself, that could be just a few ranks at
    // many widths, which would soon fill, and then only a very wide window would have room.
    last = max(positions.size / width - 1, 0) * width
    low = min(max(cut - 1, 0) / width * width, last)
    high = if low == last { positions.size } else { low + width }
    count = more + positions[low..high].count(position => position != vacant)
    if count * 24 <= (high - low) * share { return (low, high) }
    if high - low == positions.size { return (0, max(3 * count, high)) }
    (width, share) = (4 * width, share - 1)
  }
}

// Vacates a window, and returns the positions that were in it, in order.
fn take_out(edit positions: [u32], edit ranks: [u32], low: Int, high: Int) -> List<u32> {
  proved require agree(positions, ranks) and 0 <= low <= high <= positions.size
  claim agree(positions, ranks) and lists_window(result, old ranks, low, high)
  claim every position, rank in old ranks {
    ranks[position] == if low <= rank < high { vacant } else { rank }
  }

  var taken = List<u32>()
  for rank in low..high {
    position = replace(edit positions[rank], vacant)
    if position == vacant { continue }
    ranks[position] = vacant
    taken.push(position)
  }

  taken
}

// Spreads positions evenly over a vacant window.
fn spread(edit positions: [u32], edit ranks: [u32], members: [u32], low: Int, high: Int) {
  require 0 <= low and members.size <= high - low and high <= positions.size
  proved require agree(positions, ranks) and every rank in ranks { not low <= rank < high }
  claim agree(positions, ranks) and is_spread(old ranks, ranks, members, low, high)

  // The step and the offset count 2^-16ths of a rank.
  step = ((high - low) << 16) / max(members.size, 1)
  var offset = step / 2, next = low
  for at, position in members {
    invariant agree(positions, ranks) and low <= next <= high and next <= low + (offset >> 16)
    invariant is_spread(old ranks, ranks, members[..at], low, next)

    rank = low + (offset >> 16)
    if rank >= high or ranks[position] != vacant { panic("each member has room, and comes once") }
    (positions[rank], ranks[position]) = (position, u32(rank))
    (offset, next) = (offset + step, rank + 1)
  }
}

// The rest of this file is for proofs, and is never compiled.

// Whether each position is its own rank, since there has been no rearranging.
pub spec fn Lineup.is_plain(self) -> Bool { @ranks.is_empty() }

pub spec fn Lineup.rank_at(self, position: Int) -> Int {
  opaque

  claim if 0 <= position < @size { 0 <= result < @span() and @position_with(result) == position }
  claim if @is_plain() or not 0 <= position < @size { result == position }

  @ranks.get(position) else position
}

pub spec fn Lineup.position_with(self, rank: Int) -> Int {
  opaque

  claim if @is_plain() { result == rank }

  if @ranks.is_empty() { rank } else { @positions.get(rank) else -1 }
}

pub spec fn Lineup.turn_at(self, direction: Direction, position: Int) -> Int {
  if direction is :forward { @rank_at(position) } else { @span() - 1 - @rank_at(position) }
}

pub spec fn Lineup.position_at(self, direction: Direction, turn: Int) -> Int {
  @position_with(if direction is :forward { turn } else { @span() - 1 - turn })
}

// Whether some position has this turn.
pub spec fn Lineup.is_turn(self, direction: Direction, turn: Int) -> Bool {
  position = @position_at(direction, turn)
  0 <= position < @size and @turn_at(direction, position) == turn
}

// Whether each position that wasn't shifted is still ahead of all those that it was.
pub spec fn Lineup.keeps_order_of(self, was: Lineup, rearrangement: Rearrangement) -> Bool {
  Rearrangement { direction, shifts } = rearrangement
  was.size <= @size and every earlier in 0..was.size {
    is_shifted(shifts, earlier) or every later in 0..was.size {
      if is_ahead(direction, was.rank_at(earlier), was.rank_at(later)) {
        is_ahead(direction, @rank_at(earlier), @rank_at(later))
      }
    }
  }
}

pub spec fn is_ahead(direction: Direction, rank: Int, other: Int) -> Bool {
  if direction is :forward { rank < other } else { other < rank }
}

pub spec fn is_among(positions: [u32], position: Int) -> Bool {
  any each in positions { each == position }
}

pub spec fn is_shifted(shifts: [Shift], position: Int) -> Bool {
  any shift in shifts { is_among(shift.positions, position) }
}

spec fn agree(positions: [u32], ranks: [u32]) -> Bool {
  positions.size < vacant
    and ranks.size <= 1 << 31
    and (every rank, position in positions {
      position == vacant or (position < ranks.size and ranks[position] == rank)
    })
    and every position, rank in ranks {
      rank == vacant or (rank < positions.size and positions[rank] == position)
    }
}

// Whether a position is still ahead of all those that it was.
spec fn stays_ahead(direction: Direction, was: [u32], ranks: [u32], earlier: Int) -> Bool {
  was.size == ranks.size and 0 <= earlier < was.size and every later, rank in was {
    if max(was[earlier], rank) < vacant and is_ahead(direction, was[earlier], rank) {
      is_ahead(direction, ranks[earlier], ranks[later])
    }
  }
}

spec fn are_vacated(
  direction: Direction,
  was: [u32],
  ranks: [u32],
  group: [u32],
  cut: Int,
) -> Bool {
  was.size == ranks.size and every position, rank in was {
    if is_among(group, position) {
      ranks[position] == vacant and (rank == vacant or (rank < cut) == (direction is :forward))
    } else {
      ranks[position] == rank
    }
  }
}

spec fn is_rising(members: [u32], ranks: [u32], low: Int, high: Int) -> Bool {
  (every position in members { position < ranks.size and low <= ranks[position] < high })
    and every j in 0..members.size {
      every i in 0..j { ranks[members[i]] < ranks[members[j]] }
    }
}

spec fn lists_window(members: [u32], ranks: [u32], low: Int, high: Int) -> Bool {
  is_rising(members, ranks, low, high) and every position, rank in ranks {
    if low <= rank < high { is_among(members, position) }
  }
}

spec fn is_spread(was: [u32], ranks: [u32], members: [u32], low: Int, high: Int) -> Bool {
  was.size == ranks.size
    and is_rising(members, ranks, low, high)
    and every position, rank in was { ranks[position] == rank or is_among(members, position) }
}
