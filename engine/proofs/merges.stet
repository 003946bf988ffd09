// The definitions and lemmas behind the claims in merges.stet.

part of merges

pub spec fn has_many(inputs: Arcs, position: Int) -> Bool {
  inputs.end_at(position) - inputs.start_at(position) >= threshold(inputs)
}

pub spec fn can_read(inputs: Arcs, lengths: [Int], position: Int) -> Bool {
  0 <= position < inputs.rows()
    and inputs.start_at(position) <= inputs.end_at(position) <= inputs.slots()
    and every slot in inputs.start_at(position)..inputs.end_at(position) {
      inputs.other_at(slot) < lengths.size and is_int(length_by(lengths, inputs, slot))
    }
}

pub spec fn block_count(inputs: Arcs, position: Int) -> Int {
  (inputs.end_at(position) - inputs.start_at(position) + block_size - 1) / block_size
}

pub spec fn block_of(inputs: Arcs, position: Int, slot: Int) -> Int {
  (slot - inputs.start_at(position)) / block_size
}

pub spec fn is_longest_in(
  inputs: Arcs,
  lengths: [Int],
  position: Int,
  block: Int,
  length: Int,
) -> Bool {
  opaque
  start = inputs.start_at(position) + block * block_size
  end = min(start + block_size, inputs.end_at(position))
  (every slot in start..end { length_by(lengths, inputs, slot) <= length })
    and any slot in start..end { length_by(lengths, inputs, slot) == length }
}

pub spec fn are_ranked(blocks: Ranking, inputs: Arcs, lengths: [Int], position: Int) -> Bool {
  opaque
  blocks.size() == block_count(inputs, position) and every block in 0..blocks.size() {
    is_longest_in(inputs, lengths, position, block, blocks.length(block))
  }
}

// Whether each block is ranked by its longest route, or will be read again.
spec fn Merge.tracks(self, inputs: Arcs, lengths: [Int], position: Int) -> Bool {
  opaque
  @blocks.size() == block_count(inputs, position)
    and (every block in @changed { 0 <= block < @blocks.size() })
    and every block in 0..@blocks.size() {
      @changed.has(block) or is_longest_in(inputs, lengths, position, block, @blocks.length(block))
    }
}

pub spec fn Merges.size(self) -> Int { @is_ranked.size }

spec fn Merges.has(self, position: Int) -> Bool { @ranked.has(position) or @behind.has(position) }

pub spec fn Merges.has_all(self, inputs: Arcs) -> Bool {
  every position: Int {
    @has(position) == (0 <= position < @size() and has_many(inputs, position))
  }
}

pub spec fn Merges.tracks(self, inputs: Arcs, lengths: [Int]) -> Bool {
  opaque
  @has_all(inputs) and every position, merge in @ranked { merge.tracks(inputs, lengths, position) }
}

pub spec fn Merges.is_up_to_date(self, position: Int) -> Bool {
  @ranked.get(position) is some(merge) and merge.changed.is_empty()
}

pub spec fn Merges.is_caught_up(self) -> Bool { @behind.is_empty() }

// Whether the route by a link will be read again before the length of its target is next needed.
pub spec fn Merges.will_read(self, network: Network, direction: Direction, link: Int) -> Bool {
  edge = network.core.edges.get(link) else return true
  position = target_of(edge, direction)
  merge = @ranked.get(position) else return true
  merge.changed.has(block_of(network.inputs(direction), position, network.slot_of(direction, link)))
}

spec fn Merge.only_noted_since(self, was: Merge) -> Bool {
  identical(@blocks, was.blocks) and every block in was.changed { @changed.has(block) }
}

pub spec fn Merges.only_noted_since(self, earlier: Merges) -> Bool {
  @size() == earlier.size()
    and (every position: Int { @has(position) or not earlier.has(position) })
    and every position, merge in @ranked {
      earlier.ranked.get(position) is some(was) and merge.only_noted_since(was)
    }
}

proof fn best_block_is_longest(
  merge: Merge,
  network: Network,
  direction: Direction,
  lengths: [Int],
  position: Int,
) {
  spec inputs = network.inputs(direction)
  spec start = inputs.start_at(position)
  spec end = inputs.end_at(position)

  require 0 <= position < network.nodes.size and start < end
  require merge.tracks(inputs, lengths, position) and merge.changed.is_empty()

  spec length = merge.blocks.length(merge.blocks.top())
  claim merge.blocks.size() > 0 and is_longest(network.core, direction, lengths, position, length)
  claim any slot in start..end { length_by(lengths, inputs, slot) == length }

  prove every slot in start..end { length_by(lengths, inputs, slot) <= length } by {
    block = block_of(inputs, position, slot)
    top_is_best(merge.blocks, block)
  }

  prove every slot in start..end {
    length_by(lengths, inputs, slot) != length
      or is_longest(network.core, direction, lengths, position, length)
  } by {
    if length_by(lengths, inputs, slot) == length {
      best_slot_is_longest(network, direction, lengths, position, slot)
    }
  }
}

// Once they've caught up, every position with many inputs has a true ranking.
pub proof fn about_merge(merges: Merges, inputs: Arcs, lengths: [Int], position: Int) {
  require merges.tracks(inputs, lengths) and merges.is_caught_up()
  require 0 <= position < merges.size() and has_many(inputs, position)
  claim merges.is_up_to_date(position)
  claim are_ranked(merges.blocks(position), inputs, lengths, position)
}

// Delays and lengths can change, if each route that this changes has been noted.
pub proof fn still_tracks(
  was: Merges,
  now: Merges,
  direction: Direction,
  before: Network,
  after: Network,
  earlier: [Int],
  lengths: [Int],
) {
  spec old_inputs = before.inputs(direction)
  spec inputs = after.inputs(direction)

  require was.tracks(old_inputs, earlier) and now.only_noted_since(was)
  require after.has_layout_of(before) and now.size() == after.nodes.size
  require after.core.edges.size == before.core.edges.size
  require every number, link in after.core.edges {
    arrival(lengths, direction, link) == arrival(earlier, direction, before.core.edges[number])
      or now.will_read(after, direction, number)
  }

  claim now.tracks(inputs, lengths)

  prove every position, merge in now.ranked { merge.tracks(inputs, lengths, position) } by {
    prove every slot in inputs.start_at(position)..inputs.end_at(position) {
      length_by(lengths, inputs, slot) == length_by(earlier, old_inputs, slot)
        or merge.changed.has(block_of(inputs, position, slot))
    } by {
      about_slot(before, direction, position, slot)
      about_slot(after, direction, position, slot)
    }

    merge_still_tracks(was.ranked[position], merge, position, old_inputs, inputs, earlier, lengths)
  }
}

proof fn merge_still_tracks(
  was: Merge,
  now: Merge,
  position: Int,
  old_inputs: Arcs,
  inputs: Arcs,
  earlier: [Int],
  lengths: [Int],
) {
  require was.tracks(old_inputs, earlier, position) and inputs.has_rows_of(old_inputs)
  require now.only_noted_since(was)
  require every slot in inputs.start_at(position)..inputs.end_at(position) {
    length_by(lengths, inputs, slot) == length_by(earlier, old_inputs, slot)
      or now.changed.has(block_of(inputs, position, slot))
  }

  claim now.tracks(inputs, lengths, position)
}
