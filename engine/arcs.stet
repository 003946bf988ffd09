// The edges on one side of every position, packed into rows. An arc is an edge as it's seen from
// one of its two nodes.

// `other` is the position at the far side. Read the delay with `Arcs.delay`.
pub type Arc { pub readonly other: u32, short_delay: i32 }

// This stands in for a delay that needs more than 32 bits.
const too_long = i32.min_value()

// An arc is known by its slot, which is its index in these lists.
pub type Arcs {
  offsets: List<u32>,
  landmarks: List<u32>,  // Every 32nd offset. These are few enough to stay in the cache.
  arcs: List<Arc>,
  edges: List<u32>,             // These rise along each row.
  long_delays: List<Int> = [],  // This is empty until some delay needs it.
}

// Makes room for rows of these sizes. They have to be filled by `add` before they're read.
pub fn Arcs.new(take sizes: List<u32>) -> Arcs {
  // Until a row is full, the offset of its end says where its next arc goes.
  var total: u32 = 0
  for edit size in sizes { total += replace(edit size, total) }
  Arcs {
    landmarks: List.filled_by(sizes.size / 32 + 2, at => sizes.get(at * 32) else total),
    offsets: [u32(0)] + sizes,
    arcs: List.filled(total, Arc { other: 0, short_delay: 0 }),
    edges: List.filled(total, u32(0)),
  }
}

pub inline fn Arcs.add(edit self, position: Int, other: u32, edge: Int, delay: Int) {
  slot = @offsets[position + 1]
  @offsets[position + 1] = slot + 1
  @arcs[slot].other = other
  @edges[slot] = u32(edge)
  @set_delay(slot, delay)
}

// A position's row has the slots from its `start` up to its `end`.
pub inline fn Arcs.start(self, position: Int) -> Int { @offsets[position] }

pub inline fn Arcs.end(self, position: Int) -> Int { @offsets[position + 1] }

pub inline fn Arcs.other(self, slot: Int) -> Int { @arcs[slot].other }

pub inline fn Arcs.edge(self, slot: Int) -> Int { @edges[slot] }

pub inline fn Arcs.delay(self, slot: Int) -> Int {
  short = @arcs[slot].short_delay
  if short == too_long { @long_delays[slot] } else { short }
}

pub inline fn Arcs.set_delay(edit self, slot: Int, delay: Int) {
  short = i32.of(delay) else too_long
  @arcs[slot].short_delay = short
  if short == too_long {
    if @long_delays.is_empty() { @long_delays = List.filled(@arcs.size, 0) }
    @long_delays[slot] = delay
  }
}

// The slot of an edge that's in this position's row.
pub fn Arcs.find(self, position: Int, edge: Int) -> Int {
  @start(position) + @edges[@start(position)..@end(position)].partition_point(each => each < edge)
}

// The rest only ask for memory that will be read soon.

pub inline fn Arcs.prefetch_start(self, position: Int) { @offsets.prefetch(position) }

// This is for a later `add`, and ignores a position that has no row.
pub inline fn Arcs.prefetch_room(self, position: Int) {
  slot = @offsets.get(position + 1) else return
  @arcs.prefetch(slot)
  @edges.prefetch(slot)
}

pub inline fn Arcs.prefetch_row(self, position: Int) {
  @arcs.prefetch(@start(position))
  @arcs.prefetch(@end(position) - 1)
}

// This doesn't wait for the row's offset, but estimates it from the landmarks.
pub inline fn Arcs.prefetch_by_guess(self, position: Int) {
  (low, high) = (Int(@landmarks[position >> 5]), Int(@landmarks[(position >> 5) + 1]))
  start = low + (((high - low) * (position & 31)) >> 5)
  @offsets.prefetch(position)
  @arcs.prefetch(start)
  @arcs.prefetch(start + 2)
  @edges.prefetch(start + 1)
}
