// The definitions and lemmas behind the claims in ranked_rows.stet.

part of ranked_rows

pub spec fn can_read(inputs: Arcs, lengths: [Int], position: Int) -> Bool {
  0 <= position < inputs.rows()
    and inputs.start_at(position) <= inputs.end_at(position) <= inputs.slots()
    and every slot in inputs.start_at(position)..inputs.end_at(position) {
      inputs.other_at(slot) < lengths.size and is_int(length_by(lengths, inputs, slot))
    }
}

pub spec fn block_count(inputs: Arcs, position: Int) -> Int {
  (inputs.end_at(position) - inputs.start_at(position) + block_size - 1) / block_size
}

pub spec fn block_of(inputs: Arcs, position: Int, slot: Int) -> Int {
  (slot - inputs.start_at(position)) / block_size
}

pub spec fn is_longest_in(
  inputs: Arcs,
  lengths: [Int],
  position: Int,
  block: Int,
  length: Int,
) -> Bool {
  opaque
  start = inputs.start_at(position) + block * block_size
  end = min(start + block_size, inputs.end_at(position))
  (every slot in start..end { length_by(lengths, inputs, slot) <= length })
    and any slot in start..end { length_by(lengths, inputs, slot) == length }
}

pub spec fn are_ranked(blocks: Ranking, inputs: Arcs, lengths: [Int], position: Int) -> Bool {
  opaque
  blocks.size() == block_count(inputs, position) and every block in 0..blocks.size() {
    is_longest_in(inputs, lengths, position, block, blocks.length(block))
  }
}

// Whether each block is ranked by its longest route, or will be read again.
spec fn RankedRow.tracks(self, inputs: Arcs, lengths: [Int], position: Int) -> Bool {
  opaque
  (@blocks.size() == block_count(inputs, position) or not @changed.is_empty())
    and every block in 0..block_count(inputs, position) {
      @changed.has(block)
        or (block < @blocks.size()
          and is_longest_in(inputs, lengths, position, block, @blocks.length(block)))
    }
}

pub spec fn RankedRows.size(self) -> Int { @is_in_map.size }

spec fn RankedRows.has(self, position: Int) -> Bool {
  @by_position.has(position) or @behind.has(position)
}

pub spec fn RankedRows.has_all(self, inputs: Arcs) -> Bool {
  every position in 0..@size() { @has(position) or not must_be_ranked(inputs, position) }
}

pub spec fn RankedRows.tracks(self, inputs: Arcs, lengths: [Int]) -> Bool {
  opaque
  @has_all(inputs) and every position, row in @by_position { row.tracks(inputs, lengths, position) }
}

pub spec fn RankedRows.is_up_to_date(self, position: Int) -> Bool {
  @by_position.get(position) is some(row) and row.changed.is_empty()
}

pub spec fn RankedRows.is_caught_up(self) -> Bool { @behind.is_empty() }

// Whether the route by a link will be read again before the length of its target is next needed.
pub spec fn RankedRows.will_read(self, network: Network, direction: Direction, link: Int) -> Bool {
  edge = network.core.edges.get(link) else return true
  position = target_of(edge, direction)
  slot = network.slot_of(direction, link)
  @will_read_block(position, block_of(network.inputs(direction), position, slot))
}

pub spec fn RankedRows.will_read_block(self, position: Int, block: Int) -> Bool {
  row = @by_position.get(position) else return true
  row.changed.has(block)
}

pub spec fn RankedRows.knows_of(self, inputs: Arcs, spot: Spot) -> Bool {
  @will_read_block(spot.position, spot.place / block_size)
    and (@has(spot.position) or not must_be_ranked(inputs, spot.position))
}

spec fn RankedRow.only_noted_since(self, was: RankedRow) -> Bool {
  identical(@blocks, was.blocks) and every block in was.changed { @changed.has(block) }
}

pub spec fn RankedRows.only_noted_since(self, earlier: RankedRows) -> Bool {
  @size() == earlier.size() and @has_noted_since(earlier)
}

pub spec fn RankedRows.has_noted_since(self, earlier: RankedRows) -> Bool {
  (every position: Int { @has(position) or not earlier.has(position) })
    and every position, row in @by_position {
      earlier.by_position.get(position) is some(was) and row.only_noted_since(was)
    }
}

proof fn best_block_is_longest(
  row: RankedRow,
  network: Network,
  direction: Direction,
  lengths: [Int],
  position: Int,
) {
  spec inputs = network.inputs(direction)
  spec start = inputs.start_at(position)
  spec end = inputs.end_at(position)

  require 0 <= position < network.nodes.size and start < end
  require row.tracks(inputs, lengths, position) and row.changed.is_empty()

  spec length = row.blocks.length(row.blocks.top())
  claim row.blocks.size() > 0 and is_longest(network.core, direction, lengths, position, length)
  claim any slot in start..end { length_by(lengths, inputs, slot) == length }

  prove every slot in start..end { length_by(lengths, inputs, slot) <= length } by {
    block = block_of(inputs, position, slot)
    top_is_best(row.blocks, block)
  }

  prove every slot in start..end {
    length_by(lengths, inputs, slot) != length
      or is_longest(network.core, direction, lengths, position, length)
  } by {
    if length_by(lengths, inputs, slot) == length {
      best_slot_is_longest(network, direction, lengths, position, slot)
    }
  }
}

// Once they've caught up, every row that must be ranked has a ranking, and every ranking is true.
pub proof fn about_ranked_row(
  ranked_rows: RankedRows,
  inputs: Arcs,
  lengths: [Int],
  position: Int,
) {
  require ranked_rows.tracks(inputs, lengths) and ranked_rows.is_caught_up()
  require 0 <= position < ranked_rows.size() and ranked_rows.size() == inputs.rows()
  require must_be_ranked(inputs, position) or ranked_rows.has_ranking(inputs, position)
  claim ranked_rows.has_ranking(inputs, position) and ranked_rows.is_up_to_date(position)
  claim are_ranked(ranked_rows.blocks(position), inputs, lengths, position)
}

// Delays and lengths can change, if each route that this changes has been noted.
pub proof fn still_tracks(
  was: RankedRows,
  now: RankedRows,
  direction: Direction,
  before: Network,
  after: Network,
  earlier: [Int],
  lengths: [Int],
) {
  spec old_inputs = before.inputs(direction)
  spec inputs = after.inputs(direction)

  require was.tracks(old_inputs, earlier) and now.only_noted_since(was)
  require after.has_structure_of(before) and now.size() == after.nodes.size
  require after.core.edges.size == before.core.edges.size
  require every number, link in after.core.edges {
    arrival(lengths, direction, link) == arrival(earlier, direction, before.core.edges[number])
      or now.will_read(after, direction, number)
  }

  claim now.tracks(inputs, lengths)

  prove every position, row in now.by_position { row.tracks(inputs, lengths, position) } by {
    prove every slot in inputs.start_at(position)..inputs.end_at(position) {
      length_by(lengths, inputs, slot) == length_by(earlier, old_inputs, slot)
        or row.changed.has(block_of(inputs, position, slot))
    } by {
      about_slot(before, direction, position, slot)
      about_slot(after, direction, position, slot)
    }

    row_still_tracks(was.by_position[position], row, position, old_inputs, inputs, earlier, lengths)
  }
}

proof fn row_still_tracks(
  was: RankedRow,
  now: RankedRow,
  position: Int,
  old_inputs: Arcs,
  inputs: Arcs,
  earlier: [Int],
  lengths: [Int],
) {
  require was.tracks(old_inputs, earlier, position) and inputs.has_rows_of(old_inputs)
  require now.only_noted_since(was)
  require every slot in inputs.start_at(position)..inputs.end_at(position) {
    length_by(lengths, inputs, slot) == length_by(earlier, old_inputs, slot)
      or now.changed.has(block_of(inputs, position, slot))
  }

  claim now.tracks(inputs, lengths, position)
}

// Whether each route in a row is as long as it was.
pub spec fn keeps_routes(inputs: Arcs, earlier: [Int], lengths: [Int], position: Int) -> Bool {
  every slot in inputs.start_at(position)..inputs.end_at(position) {
    length_by(earlier, inputs, slot) == length_by(lengths, inputs, slot)
  }
}

// The rows can change too, if each spot that this changes has been noted.
pub proof fn still_tracks_rows(
  was: RankedRows,
  now: RankedRows,
  old_inputs: Arcs,
  inputs: Arcs,
  earlier: [Int],
  lengths: [Int],
  spots: [Spot],
) {
  require was.tracks(old_inputs, earlier) and now.has_noted_since(was)
  require was.size() == old_inputs.rows()
    and was.size() <= now.size()
    and now.size() == inputs.rows()
  require old_inputs.layout is :loose
    and inputs.layout is :loose
    and inputs.differs_only_at(old_inputs, spots)
  require every spot in spots { now.knows_of(inputs, spot) }
  require every position in 0..was.size() {
    can_read(old_inputs, earlier, position) and keeps_routes(old_inputs, earlier, lengths, position)
  }

  require every position in 0..now.size() { inputs.size_at(position) >= 0 }
  claim now.tracks(inputs, lengths)

  prove every position in 0..now.size() {
    now.has(position) or not must_be_ranked(inputs, position)
  } by {
    place = min_ranked - 1
    prove inputs.is_same_at(old_inputs, position, place) or has_spot(spots, position, place)
  }

  prove every position, row in now.by_position { row.tracks(inputs, lengths, position) } by {
    row_tracks_its_arcs(
      was.by_position[position],
      row,
      position,
      old_inputs,
      inputs,
      earlier,
      lengths,
    )
  }
}

proof fn row_tracks_its_arcs(
  was: RankedRow,
  now: RankedRow,
  position: Int,
  old_inputs: Arcs,
  inputs: Arcs,
  earlier: [Int],
  lengths: [Int],
) {
  require was.tracks(old_inputs, earlier, position) and now.only_noted_since(was)
  require can_read(old_inputs, earlier, position)
    and keeps_routes(old_inputs, earlier, lengths, position)
  require position < inputs.rows() and inputs.size_at(position) >= 0
  require every place in 0..1 << 32 {
    inputs.is_same_at(old_inputs, position, place) or now.changed.has(place / block_size)
  }

  claim now.tracks(inputs, lengths, position)

  (size, old_size) = (inputs.size_at(position), old_inputs.size_at(position))
  prove size == old_size or not inputs.is_same_at(old_inputs, position, min(size, old_size))
  prove every block in 0..block_count(inputs, position) {
    now.changed.has(block)
      or (block < block_count(old_inputs, position)
        and is_longest_in(inputs, lengths, position, block, was.blocks.length(block)))
  } by {
    if not now.changed.has(block) {
      prove inputs.is_same_at(old_inputs, position, block * block_size)
    }
  }
}
