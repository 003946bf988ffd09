// The definitions and lemmas behind the claims about loose rows.

part of arcs

// Whether the rows are loose, and have room for this many edges.
pub spec fn Arcs.has_places(self, count: Int) -> Bool {
  @layout is :loose and @places.size == count
}

pub spec fn Arcs.place_of(self, edge: Int) -> Int { @places.get(edge) else -1 }

spec fn Arcs.are_placed(self, places: [u32], row: Int, end: Int) -> Bool {
  every slot in @start_at(row)..end {
    (places.get(@edge_at(slot)) else -1) == slot - @start_at(row)
  }
}

pub spec fn padded(links: [Edge], count: Int) -> [Edge] {
  claim result.size == max(count, 0)
  claim every at, link in result { link == (links.get(at) else no_link) }

  range_list(0, count).map(at => links.get(at) else no_link)
}

// How many arcs a row has. One that doesn't exist has none.
pub spec fn Arcs.size_at(self, row: Int) -> Int {
  if 0 <= row < @rows() { @end_at(row) - @start_at(row) } else { 0 }
}

// Whether a row has the same arc at this place as it had, or has none and had none.
pub spec fn Arcs.is_same_at(self, was: Arcs, row: Int, place: Int) -> Bool {
  opaque
  if place >= @size_at(row) { return place >= was.size_at(row) }
  place < was.size_at(row) and @has_arc_of(was, @start_at(row) + place, was.start_at(row) + place)
}

pub spec fn has_spot(spots: [Spot], row: Int, place: Int) -> Bool {
  any spot in spots { spot.position == row and spot.place == place }
}

pub spec fn Arcs.differs_only_at(self, was: Arcs, spots: [Spot]) -> Bool {
  every row in 0..@rows() {
    every place in 0..1 << 32 { @is_same_at(was, row, place) or has_spot(spots, row, place) }
  }
}

pub proof fn differences_add_up(
  first: Arcs,
  was: Arcs,
  now: Arcs,
  earlier: [Spot],
  later: [Spot],
  spots: [Spot],
) {
  require now.rows() == was.rows() and (earlier + later).is_prefix_of(spots)
  require identical(was, first) or was.differs_only_at(first, earlier)
  require identical(now, was) or now.differs_only_at(was, later)
  claim now.differs_only_at(first, spots)
}

// Whether this many arcs from `start` on have been copied to new slots, and the rest are unused.
spec fn Arcs.is_copying(self, was: Arcs, start: Int, count: Int) -> Bool {
  back = was.slots()
  @layout == was.layout
    and @places == was.places
    and back + count <= @slots()
    and (every slot in 0..back { @has_arc_of(was, slot, slot) })
    and (every slot in back..back + count { @has_arc_of(was, slot, start + slot - back) })
    and every slot in back + count..@slots() { @edge_at(slot) == unused }
}

// Whether every row but one begins and ends where it did.
spec fn Arcs.keeps_other_rows(self, was: Arcs, row: Int) -> Bool {
  @rows() == was.rows() and every each in 0..@rows() {
    each == row or (@start_at(each) == was.start_at(each) and @end_at(each) == was.end_at(each))
  }
}

proof fn moving_keeps_rows(was: Arcs, now: Arcs, links: [Edge], direction: Direction, row: Int) {
  require was.holds(links, direction) and was.layout is :loose and 0 <= row < was.rows()
  require now.is_copying(was, was.start_at(row), was.size_at(row))
    and now.keeps_other_rows(was, row)
  require now.start_at(row) == was.slots() and now.size_at(row) == was.size_at(row)
  claim now.holds(links, direction) and now.differs_only_at(was, [])
}

proof fn adding_keeps_rows(
  was: Arcs,
  now: Arcs,
  links: [Edge],
  direction: Direction,
  edge: Int,
  link: Edge,
) {
  spec row = target_of(link, direction)
  spec slot = was.end_at(row)
  spec after = links.with_item_at(edge, link)

  require was.holds(links, direction) and was.has_places(links.size) and now.has_places(links.size)
  require links.get(edge) == no_link and 0 <= row < was.rows() and was.edge_at(slot) == unused
  require now.is_written(was, slot, source_of(link, direction), edge, link.delay)
  require now.keeps_other_rows(was, row) and now.start_at(row) == was.start_at(row)
  require now.end_at(row) == slot + 1 and now.place_of(edge) == was.size_at(row)
  require every each in 0..links.size { each == edge or now.place_of(each) == was.place_of(each) }

  claim now.holds(after, direction)
  claim now.differs_only_at(was, [Spot { position: row, place: was.size_at(row) }])
}

proof fn removing_keeps_rows(
  was: Arcs,
  now: Arcs,
  links: [Edge],
  direction: Direction,
  row: Int,
  edge: Int,
) {
  spec start = was.start_at(row)
  spec slot = start + was.place_of(edge)
  spec last = was.end_at(row) - 1
  spec moved = was.edge_at(last)

  require was.holds(links, direction) and was.has_places(links.size) and now.has_places(links.size)
  require 0 <= row < was.rows() and 0 <= edge < links.size
  require start <= slot <= last and was.edge_at(slot) == edge
  require now.slots() == was.slots() and (slot == last or now.has_arc_of(was, slot, last))
  require every each in 0..now.slots() {
    each == slot or each == last or now.has_arc_of(was, each, each)
  }

  require now.keeps_other_rows(was, row) and now.start_at(row) == start and now.end_at(row) == last
  require now.place_of(moved) == slot - start
  require every each in 0..links.size { each == moved or now.place_of(each) == was.place_of(each) }

  spec after = links.with_item_at(edge, no_link)
  claim now.holds(after, direction)
  claim every each in 0..now.rows() {
    every place in 0..1 << 32 {
      now.is_same_at(was, each, place)
        or (each == row and (place == slot - start or place == last - start))
    }
  }

  prove every each in 0..now.rows() { now.is_row(after, direction, each, now.start_at(each)) } by {
    row_is_exact(was, links, direction, each)
  }
}
