// The edges on one side of every position, packed into rows. An arc is an edge as it's seen from
// one of its two nodes.

import ./plan { Edge }
import ./walks { Direction, source_of, target_of }

// `other` is the position at the far side. Read the delay with `Arcs.delay`.
pub type Arc { pub readonly other: u32, short_delay: i32 }

// This stands in for a delay that needs more than 32 bits.
const too_long = i32.min_value()

// An arc is known by its slot, which is its index in these lists.
pub type Arcs {
  offsets: List<u32>,
  landmarks: List<u32>,  // Every 32nd offset. These are few enough to stay in the cache.
  arcs: List<Arc>,
  edges: List<u32>,             // These rise along each row.
  long_delays: List<Int> = [],  // This is empty until some delay needs it.
}
  claim @offsets.size > 0 and @landmarks.size == (@offsets.size - 1) / 32 + 2
  claim @edges.size == @arcs.size and @arcs.size < 1 << 32
  claim @long_delays.size == @arcs.size
    or (@long_delays.is_empty() and every arc in @arcs { arc.short_delay != too_long })

// A position's row has the slots from its `start` up to its `end`.
pub inline fn Arcs.start(self, position: Int) -> Int { @offsets[position] }

pub inline fn Arcs.end(self, position: Int) -> Int { @offsets[position + 1] }

pub inline fn Arcs.other(self, slot: Int) -> Int { @arcs[slot].other }

pub inline fn Arcs.edge(self, slot: Int) -> Int { @edges[slot] }

pub inline fn Arcs.delay(self, slot: Int) -> Int {
  proved require 0 <= slot < @arcs.size
  claim result == @delay_at(slot)
  claim never panics

  short = @arcs[slot].short_delay
  if short == too_long { @long_delays[slot] } else { short }
}

inline fn Arcs.put_delay(edit self, slot: Int, delay: Int) {
  proved require 0 <= slot < @arcs.size
  claim @offsets == old @offsets and @edges == old @edges
  claim every each in 0..@arcs.size {
    @other_at(each) == (old self).other_at(each)
      and @delay_at(each) == if each == slot { delay } else { (old self).delay_at(each) }
  }

  claim never panics

  short = i32.of(delay) else too_long
  @arcs[slot].short_delay = short
  if short == too_long {
    if @long_delays.is_empty() { @long_delays = List.filled(@arcs.size, 0) }
    @long_delays[slot] = delay
  }
}

// The slot of an edge that's in this position's row.
pub fn Arcs.find(self, position: Int, edge: Int) -> Int {
  @start(position) + @edges[@start(position)..@end(position)].partition_point(each => each < edge)
}

// Gives a new delay to one of the links that the rows hold, which is in this position's row.
pub inline fn Arcs.set_delay(
  edit self,
  position: Int,
  edge: Int,
  delay: Int,
  links: ProofOnly<List<Edge>>,
  direction: Direction,
) {
  proved require @holds(links, direction) and 0 <= position < @rows()
  proved require 0 <= edge < links.size and target_of(links[edge], direction) == position
  claim @has_rows_of(old self)
  claim @holds(links.with_item_at(edge, Edge { ..links[edge], delay }), direction)
  claim never panics

  proof row_is_exact(self, links, direction, position)

  slot = @find(position, edge)
  @put_delay(slot, delay)
  prove every each in 0..@rows() {
    @is_row(
      links.with_item_at(edge, Edge { ..links[edge], delay }),
      direction,
      each,
      @start_at(each),
    )
  } by {
    row_is_exact(old self, links, direction, each)
  }
}

// Rows that are being filled. Until a row is full, the offset of its end says where its next arc
// goes. A row that's given too many spoils the next, but then `finish` doesn't let them be read.
pub type Filling {
  pub readonly arcs: Arcs,
  bounds: List<u32>,  // What the offsets should come to.
  pub readonly direction: ProofOnly<Direction>,
  pub readonly links: ProofOnly<List<Edge>> = proof_only([]),
}
  claim @bounds.size == @arcs.offsets.size and is_rising(@bounds, @arcs.arcs.size)
  claim every row in 0..@arcs.rows() { @bounds[row] <= @arcs.end_at(row) }
  claim if has_room(@arcs, @bounds) {
    every row in 0..@arcs.rows() { @arcs.is_row(@links, @direction, row, @bounds[row]) }
  }

// Makes room for rows of these sizes.
pub fn Filling.new(direction: Direction, take sizes: List<u32>) -> Filling {
  claim result.direction == direction and result.links == []
  claim result.arcs.rows() == old sizes.size

  var total: u32 = 0
  for row in 0..sizes.size {
    invariant is_rising(sizes[..row], total)

    total += replace(edit sizes[row], total)
  }

  arcs = Arcs {
    landmarks: List.filled_by(sizes.size / 32 + 2, at => sizes.get(at * 32) else total),
    offsets: [u32(0)] + sizes,
    arcs: List.filled(total, Arc { other: 0, short_delay: 0 }),
    edges: List.filled(total, u32(0)),
  }

  sizes.push(total)
  Filling { arcs, bounds: sizes, direction: proof_only(direction) }
}

// Adds the next edge, whose `from` and `to` are positions.
pub inline fn Filling.add(edit self, direction: Direction, edge: Int, link: Edge) {
  require link.from >= 0 and link.to >= 0
  proved require direction == @direction and edge == @links.size
  claim @direction == direction and @links == old @links + [link]
  claim @arcs.rows() == (old @arcs).rows() and target_of(link, direction) < @arcs.rows()

  (other, row) = if direction is :forward { (link.from, link.to) } else { (link.to, link.from) }
  @arcs.append(row, u32(other), u32(edge), link.delay)
  @links = proof_only(@links + [link])
}

inline fn Arcs.append(edit self, row: Int, other: u32, edge: u32, delay: Int) {
  proved require row >= 0
  claim @is_appended(old self, row, other, edge, delay)

  slot = @offsets[row + 1]
  @offsets[row + 1] = slot + 1
  @arcs[slot].other = other
  @edges[slot] = edge
  @put_delay(slot, delay)
}

// This takes the place of an edge that has no arcs.
pub const no_link = Edge { from: -1, to: -1, delay: 0 }

// Passes over the next edge. It only matters to the proofs.
pub inline fn Filling.skip(edit self) {
  claim @direction == old @direction and @links == old @links + [no_link]
  claim @arcs.rows() == (old @arcs).rows()

  @links = proof_only(@links + [no_link])
}

pub fn Filling.finish(take self) -> Arcs {
  claim result.holds(old @links, old @direction) and result.rows() == (old @arcs).rows()

  if @arcs.offsets != @bounds { panic("each row gets as many arcs as it has room for") }
  take @arcs
}

// The next four only ask for memory that will be read soon.

pub inline fn Arcs.prefetch_start(self, position: Int) { @offsets.prefetch(position) }

// This is for a later `add`, and ignores a position that has no row.
pub inline fn Arcs.prefetch_room(self, position: Int) {
  slot = @offsets.get(position + 1) else return
  @arcs.prefetch(slot)
  @edges.prefetch(slot)
}

pub inline fn Arcs.prefetch_row(self, position: Int) {
  @arcs.prefetch(@start(position))
  @arcs.prefetch(@end(position) - 1)
}

// This doesn't wait for the row's offset, but estimates it from the landmarks.
pub inline fn Arcs.prefetch_by_guess(self, position: Int) {
  proved require 0 <= position < @rows()
  claim never panics

  (low, high) = (Int(@landmarks[position >> 5]), Int(@landmarks[(position >> 5) + 1]))
  start = low + (((high - low) * (position & 31)) >> 5)
  @offsets.prefetch(position)
  @arcs.prefetch(start)
  @arcs.prefetch(start + 2)
  @edges.prefetch(start + 1)
}

// The rest of this file is for proofs, and is never compiled.

pub spec fn Arcs.rows(self) -> Int { @offsets.size - 1 }

pub spec fn Arcs.slots(self) -> Int { @arcs.size }

pub spec fn Arcs.start_at(self, row: Int) -> Int { @offsets.get(row) else 0 }

pub spec fn Arcs.end_at(self, row: Int) -> Int { @offsets.get(row + 1) else 0 }

pub spec fn Arcs.edge_at(self, slot: Int) -> Int { @edges.get(slot) else 0 }

pub spec fn Arcs.other_at(self, slot: Int) -> Int { @arcs.get(slot)?.other else 0 }

pub spec fn Arcs.delay_at(self, slot: Int) -> Int {
  opaque
  arc = @arcs.get(slot) else return 0
  if arc.short_delay == too_long { @long_delays.get(slot) else 0 } else { arc.short_delay }
}

// Whether each slot is in the same row as in the other, and is for the same link.
pub spec fn Arcs.has_rows_of(self, other: Arcs) -> Bool {
  @offsets == other.offsets and @edges == other.edges
}

// Whether each position's row has just the links that reach it in this direction.
pub spec fn Arcs.holds(self, links: [Edge], direction: Direction) -> Bool {
  opaque
  every row in 0..@rows() { @is_row(links, direction, row, @start_at(row)) }
}

pub spec fn Arcs.is_arc(self, links: [Edge], direction: Direction, row: Int, slot: Int) -> Bool {
  edge = @edge_at(slot)
  0 <= edge < links.size
    and target_of(links[edge], direction) == row
    and source_of(links[edge], direction) == @other_at(slot)
    and links[edge].delay == @delay_at(slot)
}

spec fn Arcs.is_row(self, links: [Edge], direction: Direction, row: Int, start: Int) -> Bool {
  opaque
  @is_exact(links, direction, row, start)
}

// Whether the slots from `start` to the row's end have each of its links, in order, and no other.
pub spec fn Arcs.is_exact(self, links: [Edge], direction: Direction, row: Int, start: Int) -> Bool {
  end = @end_at(row)
  0 <= start <= end <= @slots()
    and (every slot in start..end { @is_arc(links, direction, row, slot) })
    and (every j in start..end {
      every i in start..j { @edge_at(i) < @edge_at(j) }
    })
    and every edge, link in links {
      if target_of(link, direction) == row {
        any slot in start..end { @edge_at(slot) == edge }
      }
    }
}

pub proof fn row_is_exact(arcs: Arcs, links: [Edge], direction: Direction, row: Int) {
  require arcs.holds(links, direction) and 0 <= row < arcs.rows()
  claim arcs.is_exact(links, direction, row, arcs.start_at(row))
}

spec fn is_rising(bounds: [u32], total: Int) -> Bool {
  every j in 0..bounds.size {
    bounds[j] <= total and every i in 0..j { bounds[i] <= bounds[j] }
  }
}

spec fn has_room(arcs: Arcs, bounds: [u32]) -> Bool {
  every row in 0..bounds.size - 1 { arcs.end_at(row) <= bounds[row + 1] }
}

spec fn Arcs.is_appended(self, was: Arcs, row: Int, other: Int, edge: Int, delay: Int) -> Bool {
  slot = was.end_at(row)
  @rows() == was.rows()
    and @slots() == was.slots()
    and 0 <= row < @rows()
    and slot < @slots()
    and (every each in 0..@rows() { @end_at(each) == was.end_at(each) + Int(each == row) })
    and @other_at(slot) == other
    and @edge_at(slot) == edge
    and @delay_at(slot) == delay
    and every each in 0..@slots() {
      each == slot
        or (@other_at(each) == was.other_at(each)
          and @edge_at(each) == was.edge_at(each)
          and @delay_at(each) == was.delay_at(each))
    }
}
