// The edges on one side of every position, packed into rows. An arc is an edge as it's seen from
// one of its two nodes.
//
// Rows have to be loosened before they can gain or lose arcs. A loose row has an end of its own,
// and when it has no room to grow, it moves to the back of the lists.

part proofs/arcs

import ./plan { Edge }
import ./walks { Direction, source_of, target_of }

// `other` is the position at the far side. Read the delay with `Arcs.delay`.
pub type Arc { pub readonly other: u32, short_delay: i32 }

// This stands in for a delay that needs more than 32 bits.
const too_long = i32.min_value()

// This is the edge in a slot that a loose row may grow into.
const unused = u32.max_value()

// How a network and its rows are stored. A new schedule is packed, which its user knows as the
// first layout, and the first edit of its shape makes it loose.
pub type Layout = packed | loose

// An arc is known by its slot, which is its index in these lists.
pub type Arcs {
  offsets: List<u32>,

  // Every 32nd offset, as it was when the rows were filled. They're few enough to stay in the
  // cache, and only guide prefetching, so they aren't kept up as loose rows move or are added.
  landmarks: List<u32>,

  arcs: List<Arc>,
  edges: List<u32>,             // These rise along each row, unless it's loose.
  long_delays: List<Int> = [],  // This is empty until some delay needs it.
  pub readonly layout: Layout = :packed,
  ends: List<u32> = [],    // Where each loose row ends.
  places: List<u32> = [],  // How far along its row each edge is, if the rows are indexed.
}
  claim @ends.size == (if @layout is :loose { @offsets.size - 1 } else { 0 })
    and @places.size <= 1 << 31
  claim @offsets.size > 0 and @landmarks.size == (@offsets.size - 1) / 32 + 2
  claim @edges.size == @arcs.size and @arcs.size < 1 << 32
  claim @long_delays.size == @arcs.size
    or (@long_delays.is_empty() and every arc in @arcs { arc.short_delay != too_long })

// A position's row has the slots from its `start` up to its `end`.
pub inline fn Arcs.start(self, position: Int) -> Int { @offsets[position] }

pub inline fn Arcs.end(self, position: Int) -> Int {
  if @layout is :loose { @ends[position] } else { @offsets[position + 1] }
}

pub inline fn Arcs.other(self, slot: Int) -> Int { @arcs[slot].other }

pub inline fn Arcs.edge(self, slot: Int) -> Int { @edges[slot] }

pub fn Arcs.edges_in(self, position: Int) -> [u32] { @edges[@start(position)..@end(position)] }

pub inline fn Arcs.delay(self, slot: Int) -> Int {
  proved require 0 <= slot < @arcs.size
  claim result == @delay_at(slot)
  claim never panics

  short = @arcs[slot].short_delay
  if short == too_long { @long_delays[slot] } else { short }
}

inline fn Arcs.put_delay(edit self, slot: Int, delay: Int) {
  proved require 0 <= slot < @arcs.size
  claim @has_rows_of(old self)
  claim every each in 0..@arcs.size {
    @other_at(each) == (old self).other_at(each)
      and @delay_at(each) == if each == slot { delay } else { (old self).delay_at(each) }
  }

  claim never panics

  short = i32.of(delay) else too_long
  @arcs[slot].short_delay = short
  if short == too_long {
    if @long_delays.is_empty() { @long_delays = List.filled(@arcs.size, 0) }
    @long_delays[slot] = delay
  }
}

// Loose rows always are. In others, an edge may have to be searched for.
inline fn Arcs.is_indexed(self) -> Bool { @layout is :loose or not @places.is_empty() }

// The slot of an edge that's in this position's row.
pub fn Arcs.find(self, position: Int, edge: Int) -> Int {
  if @is_indexed() { return @start(position) + @places[edge] }
  @start(position) + @edges[@start(position)..@end(position)].partition_point(each => each < edge)
}

// Gives a new delay to one of the links that the rows hold, which is in this position's row.
pub inline fn Arcs.set_delay(
  edit self,
  position: Int,
  edge: Int,
  delay: Int,
  links: ProofOnly<List<Edge>>,
  direction: Direction,
) {
  proved require @holds(links, direction) and 0 <= position < @rows()
  proved require 0 <= edge < links.size and target_of(links[edge], direction) == position
  claim @has_rows_of(old self)
  claim @holds(links.with_item_at(edge, Edge { ..links[edge], delay }), direction)
  claim never panics

  proof row_is_exact(self, links, direction, position)

  slot = @find(position, edge)
  @put_delay(slot, delay)
  prove every each in 0..@rows() {
    @is_row(
      links.with_item_at(edge, Edge { ..links[edge], delay }),
      direction,
      each,
      @start_at(each),
    )
  }
}

// An index is worth its memory if rows with at least `min_wide` arcs have a good share of the
// links. An edit may have to find an edge in each of a thousand such rows, and a search takes
// longer than all else that it does.
pub fn Arcs.needs_index(self, count: Size, min_wide: Size) -> Bool {
  proved require @layout is :packed

  var wide = 0
  for row in 0..@offsets.size - 1 {
    size = @end(row) - @start(row)
    if size >= min_wide { wide += size }
  }

  wide > count / 4
}

pub fn Arcs.index(edit self, count: Size, links: ProofOnly<List<Edge>>, direction: Direction) {
  require count <= 1 << 31
  proved require @holds(links, direction) and links.size == count and @layout is :packed
  claim @holds(links, direction) and @rows() == (old self).rows() and @layout is :packed
  claim @places.size == count

  var places = List.filled(count, u32(0))
  for row in 0..@offsets.size - 1 {
    invariant places.size == count
      and every done in 0..row { @are_placed(places, done, @end_at(done)) }

    proof row_is_exact(self, links, direction, row)
    for slot in @start(row)..@end(row) {
      invariant places.size == count and @are_placed(places, row, slot)

      places[@edges[slot]] = u32(slot - @start(row))
    }
  }

  @places = places
}

pub fn Arcs.loosen(edit self, count: Size, links: ProofOnly<List<Edge>>, direction: Direction) {
  require count <= 1 << 31
  proved require @holds(links, direction) and links.size == count and @layout is :packed
  claim @holds(links, direction) and @rows() == (old self).rows() and @has_places(count)

  @index(count, links, direction)
  (@layout, @ends) = (:loose, copy @offsets[1..])
}

// Adds empty rows, and makes room for edges that have no arcs yet.
pub fn Arcs.grow_to(
  edit self,
  rows: Size,
  count: Size,
  links: ProofOnly<List<Edge>>,
  direction: Direction,
) {
  require count <= 1 << 31
  proved require @holds(links, direction) and @has_places(links.size)
  proved require @rows() <= rows and links.size <= count
  proved require every link in links { target_of(link, direction) < @rows() }
  claim @holds(padded(links, count), direction) and @rows() == rows and @has_places(count)
  claim @differs_only_at(old self, [])

  @offsets.truncate(@ends.size)
  @offsets.grow_to(rows + 1, 0)
  @ends.grow_to(rows, 0)
  @landmarks.grow_to(rows / 32 + 2, 0)
  @places.grow_to(count, 0)
  prove every row in 0..rows {
    @is_row(padded(links, count), direction, row, @start_at(row))
  }
}

// A place in a position's row, counted from the row's start.
pub data Spot { position: Int, place: Int }

// Adds an arc at the end of its row, for an edge that has none. Returns the spot that it took.
pub fn Arcs.add(
  edit self,
  edge: Int,
  link: Edge,
  links: ProofOnly<List<Edge>>,
  direction: Direction,
) -> Spot {
  require link.from >= 0 and link.to >= 0
  proved require @holds(links, direction) and @has_places(links.size) and links.get(edge) == no_link
  claim @holds(links.with_item_at(edge, link), direction) and @has_places(links.size)
  claim @rows() == (old self).rows() and 0 <= result.position < @rows()
  claim result.position == target_of(link, direction) and @differs_only_at(old self, [result])

  (other, row) = (direction.source(link), direction.target(link))
  if @edges.get(@end(row)) != unused { @move_to_back(row, links, direction) }

  spec was = self
  (slot, place) = (@end(row), @end(row) - @start(row))
  @write(slot, u32(other), u32(edge), link.delay)
  @ends[row] = u32(slot + 1)
  @places[edge] = u32(place)
  proof adding_keeps_rows(was, self, links, direction, edge, link)
  Spot { position: row, place }
}

// Gives a row room to double. The slots that it leaves aren't used again.
fn Arcs.move_to_back(edit self, row: Int, links: ProofOnly<List<Edge>>, direction: Direction) {
  proved require @holds(links, direction) and @has_places(links.size) and 0 <= row < @rows()
  claim @holds(links, direction) and @has_places(links.size) and @rows() == (old self).rows()
  claim @end_at(row) < @slots() and @edge_at(@end_at(row)) == unused
  claim @differs_only_at(old self, [])

  (start, size, back) = (@start(row), @end(row) - @start(row), @arcs.size)
  @add_slots(2 * size + 1)
  for place in 0..size {
    invariant @is_copying(old self, start, place) and @slots() == back + 2 * size + 1

    slot = start + place
    @write(back + place, @arcs[slot].other, @edges[slot], @delay(slot))
  }

  (@offsets[row], @ends[row]) = (u32(back), u32(back + size))
  proof moving_keeps_rows(old self, self, links, direction, row)
}

inline fn Arcs.add_slots(edit self, count: Size) {
  claim @is_copying(old self, 0, 0) and @slots() == (old self).slots() + count
  claim @offsets == old @offsets and @ends == old @ends

  size = @arcs.size + count
  if size >= 1 << 32 { panic("a schedule's rows have fewer than 2^32 slots") }
  @arcs.grow_to(size, Arc { other: 0, short_delay: 0 })
  @edges.grow_to(size, unused)
  if not @long_delays.is_empty() { @long_delays.grow_to(size, 0) }
}

inline fn Arcs.write(edit self, slot: Int, other: u32, edge: u32, delay: Int) {
  claim @offsets == old @offsets and @ends == old @ends and @places == old @places
  claim @layout == old @layout and @is_written(old self, slot, other, edge, delay)

  @arcs[slot].other = other
  @edges[slot] = edge
  @put_delay(slot, delay)
}

// Removes an edge's arc from its row, whose last arc takes its place. Returns the spots of both.
pub fn Arcs.remove(
  edit self,
  row: Int,
  edge: Int,
  links: ProofOnly<List<Edge>>,
  direction: Direction,
) -> [Spot; 2] {
  proved require @holds(links, direction) and @has_places(links.size) and 0 <= row < @rows()
  proved require 0 <= edge < links.size and target_of(links[edge], direction) == row
  claim @holds(links.with_item_at(edge, no_link), direction) and @has_places(links.size)
  claim @rows() == (old self).rows() and @differs_only_at(old self, result)
  claim result[0].position == row and result[1].position == row

  (start, slot, last) = (@start(row), @find(row, edge), @end(row) - 1)
  moved = @edges[last]
  @write(slot, @arcs[last].other, moved, @delay(last))
  @places[moved] = u32(slot - start)
  @write(last, 0, unused, 0)
  @ends[row] = u32(last)
  proof removing_keeps_rows(old self, self, links, direction, row, edge)
  [Spot { position: row, place: slot - start }, Spot { position: row, place: last - start }]
}

// Rows that are being filled. Until a row is full, the offset of its end says where its next arc
// goes. A row that's given too many spoils the next, but then `finish` doesn't let them be read.
pub type Filling {
  pub readonly arcs: Arcs,
  bounds: List<u32>,  // What the offsets should come to.
  pub readonly direction: ProofOnly<Direction>,
  pub readonly links: ProofOnly<List<Edge>> = proof_only([]),
}
  claim not @arcs.is_indexed()
  claim @bounds.size == @arcs.offsets.size and is_rising(@bounds, @arcs.arcs.size)
  claim every row in 0..@arcs.rows() { @bounds[row] <= @arcs.end_at(row) }
  claim if has_room(@arcs, @bounds) {
    every row in 0..@arcs.rows() { @arcs.is_row(@links, @direction, row, @bounds[row]) }
  }

// Makes room for rows of these sizes.
pub fn Filling.new(direction: Direction, take sizes: List<u32>) -> Filling {
  claim result.direction == direction and result.links == []
  claim result.arcs.rows() == old sizes.size

  var total: u32 = 0
  for row in 0..sizes.size {
    invariant is_rising(sizes[..row], total)

    total += replace(edit sizes[row], total)
  }

  arcs = Arcs {
    landmarks: List.filled_by(sizes.size / 32 + 2, at => sizes.get(at * 32) else total),
    offsets: [u32(0)] + sizes,
    arcs: List.filled(total, Arc { other: 0, short_delay: 0 }),
    edges: List.filled(total, u32(0)),
  }

  sizes.push(total)
  Filling { arcs, bounds: sizes, direction: proof_only(direction) }
}

// Adds the next edge, whose `from` and `to` are positions.
pub inline fn Filling.add(edit self, direction: Direction, edge: Int, link: Edge) {
  require link.from >= 0 and link.to >= 0
  proved require direction == @direction and edge == @links.size
  claim @direction == direction and @links == old @links + [link]
  claim @arcs.rows() == (old @arcs).rows() and target_of(link, direction) < @arcs.rows()

  (other, row) = (direction.source(link), direction.target(link))
  @arcs.append(row, u32(other), u32(edge), link.delay)
  @links = proof_only(@links + [link])
}

inline fn Arcs.append(edit self, row: Int, other: u32, edge: u32, delay: Int) {
  proved require row >= 0 and not @is_indexed()
  claim @is_appended(old self, row, other, edge, delay) and not @is_indexed()

  slot = @offsets[row + 1]
  @offsets[row + 1] = slot + 1
  @write(slot, other, edge, delay)
}

// This takes the place of an edge that has no arcs.
pub const no_link = Edge { from: -1, to: -1, delay: 0 }

// Passes over the next edge. It only matters to the proofs.
pub inline fn Filling.skip(edit self) {
  claim @direction == old @direction and @links == old @links + [no_link]
  claim @arcs.rows() == (old @arcs).rows()

  @links = proof_only(@links + [no_link])
}

pub fn Filling.finish(take self) -> Arcs {
  claim result.holds(old @links, old @direction) and result.rows() == (old @arcs).rows()
  claim result.layout is :packed

  if @arcs.offsets != @bounds { panic("each row gets as many arcs as it has room for") }
  take @arcs
}

// The next four only ask for memory that will be read soon.

pub inline fn Arcs.prefetch_start(self, position: Int) { @offsets.prefetch(position) }

// This is for a later `add`, and ignores a position that has no row.
pub inline fn Arcs.prefetch_room(self, position: Int) {
  slot = @offsets.get(position + 1) else return
  @arcs.prefetch(slot)
  @edges.prefetch(slot)
}

pub inline fn Arcs.prefetch_row(self, position: Int) {
  @arcs.prefetch(@start(position))
  @arcs.prefetch(@end(position) - 1)
}

// This doesn't wait for the row's offset, but estimates it from the landmarks. For a loose row that
// has moved or is new, the guess is wrong, which only wastes the prefetch.
pub inline fn Arcs.prefetch_by_guess(self, position: Int) {
  proved require 0 <= position < @rows()
  claim never panics

  (low, high) = (Int(@landmarks[position >> 5]), Int(@landmarks[(position >> 5) + 1]))
  start = low + (((high - low) * (position & 31)) >> 5)
  @offsets.prefetch(position)
  @arcs.prefetch(start)
  @arcs.prefetch(start + 2)
  @edges.prefetch(start + 1)
}

// The rest of this file is for proofs, and is never compiled.

pub spec fn Arcs.rows(self) -> Int { @offsets.size - 1 }

pub spec fn Arcs.slots(self) -> Int { @arcs.size }

pub spec fn Arcs.start_at(self, row: Int) -> Int { @offsets.get(row) else 0 }

pub spec fn Arcs.end_at(self, row: Int) -> Int {
  (if @layout is :loose { @ends.get(row) } else { @offsets.get(row + 1) }) else 0
}

pub spec fn Arcs.edge_at(self, slot: Int) -> Int { @edges.get(slot) else 0 }

pub spec fn Arcs.other_at(self, slot: Int) -> Int { @arcs.get(slot)?.other else 0 }

pub spec fn Arcs.delay_at(self, slot: Int) -> Int {
  opaque
  arc = @arcs.get(slot) else return 0
  if arc.short_delay == too_long { @long_delays.get(slot) else 0 } else { arc.short_delay }
}

// Whether each slot is in the same row as in the other, and is for the same link.
pub spec fn Arcs.has_rows_of(self, other: Arcs) -> Bool {
  @offsets == other.offsets
    and @edges == other.edges
    and @layout == other.layout
    and @ends == other.ends
    and @places == other.places
}

// Whether each position's row has just the links that reach it in this direction.
pub spec fn Arcs.holds(self, links: [Edge], direction: Direction) -> Bool {
  opaque
  every row in 0..@rows() { @is_row(links, direction, row, @start_at(row)) }
}

pub spec fn Arcs.is_arc(self, links: [Edge], direction: Direction, row: Int, slot: Int) -> Bool {
  edge = @edge_at(slot)
  0 <= edge < links.size
    and target_of(links[edge], direction) == row
    and source_of(links[edge], direction) == @other_at(slot)
    and links[edge].delay == @delay_at(slot)
}

spec fn Arcs.is_row(self, links: [Edge], direction: Direction, row: Int, start: Int) -> Bool {
  opaque
  @is_exact(links, direction, row, start)
}

// Whether the slots from `start` to the row's end have each of its links once, and no other.
pub spec fn Arcs.is_exact(self, links: [Edge], direction: Direction, row: Int, start: Int) -> Bool {
  end = @end_at(row)
  0 <= start <= end <= @slots()
    and (every slot in start..end { @is_arc(links, direction, row, slot) })
    and (every j in start..end {
      if @is_indexed() {
        @place_of(@edge_at(j)) == j - start
      } else {
        every i in start..j { @edge_at(i) < @edge_at(j) }
      }
    })
    and every edge, link in links {
      if target_of(link, direction) == row {
        any slot in start..end { @edge_at(slot) == edge }
      }
    }
}

pub proof fn row_is_exact(arcs: Arcs, links: [Edge], direction: Direction, row: Int) {
  require arcs.holds(links, direction) and 0 <= row < arcs.rows()
  claim arcs.is_exact(links, direction, row, arcs.start_at(row))
}

spec fn is_rising(bounds: [u32], total: Int) -> Bool {
  every j in 0..bounds.size {
    bounds[j] <= total and every i in 0..j { bounds[i] <= bounds[j] }
  }
}

spec fn has_room(arcs: Arcs, bounds: [u32]) -> Bool {
  every row in 0..bounds.size - 1 { arcs.end_at(row) <= bounds[row + 1] }
}

spec fn Arcs.is_appended(self, was: Arcs, row: Int, other: Int, edge: Int, delay: Int) -> Bool {
  slot = was.end_at(row)
  @rows() == was.rows()
    and 0 <= row < @rows()
    and (every each in 0..@rows() { @end_at(each) == was.end_at(each) + Int(each == row) })
    and @is_written(was, slot, other, edge, delay)
}

spec fn Arcs.is_written(self, was: Arcs, slot: Int, other: Int, edge: Int, delay: Int) -> Bool {
  @slots() == was.slots()
    and 0 <= slot < @slots()
    and @other_at(slot) == other
    and @edge_at(slot) == edge
    and @delay_at(slot) == delay
    and every each in 0..@slots() { each == slot or @has_arc_of(was, each, each) }
}

// Whether a slot has what some slot of the other has.
pub spec fn Arcs.has_arc_of(self, other: Arcs, slot: Int, source: Int) -> Bool {
  @other_at(slot) == other.other_at(source)
    and @edge_at(slot) == other.edge_at(source)
    and @delay_at(slot) == other.delay_at(source)
}
