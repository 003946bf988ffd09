// Finds the longest route to a position with many inputs, without reading them all again after each
// change.
//
// A ranked row is cut into blocks, which are ranked by their longest routes. Only the blocks in
// which a route has changed are read again. Between edits, every ranking is up to date.
// row_policy.stet says which rows are ranked.

part proofs/ranked_rows

import ./arcs { Arcs, Spot, has_spot }
import ./network { Network, about_order, about_row, about_slot, is_int, link_has_a_slot }
import ./ranking { Ranking, top_is_best }
import ./row_policy { min_ranked, must_be_ranked, policy_for }
import ./sweep { Move, about_inputs, best_slot_is_longest, is_safe, length_by }
import ./trials { Trials }
import ./walks { Direction, arrival, is_longest, source_of, target_of }

pub const block_size = 32

// `changed` has the blocks whose places in the ranking may be wrong, and may repeat them. If the
// row has grown or shrunk, it also has those that are new or gone.
type RankedRow { blocks: Ranking, changed: List<Int> = [] }

fn RankedRow.new(inputs: Arcs, lengths: [Int], position: Int) -> RankedRow {
  proved require can_read(inputs, lengths, position)
  claim result.tracks(inputs, lengths, position)
  claim never panics

  count = (inputs.end(position) - inputs.start(position)).ceil_div(block_size)
  longest = List.filled_by(count, block => read_block(inputs, lengths, position, block))
  RankedRow { blocks: Ranking.new(longest) }
}

// The length of the longest route in a block.
fn read_block(inputs: Arcs, lengths: [Int], position: Int, block: Int) -> Int {
  proved require can_read(inputs, lengths, position) and 0 <= block < block_count(inputs, position)
  claim is_longest_in(inputs, lengths, position, block, result)
  claim never panics

  start = inputs.start(position) + block * block_size
  var longest = Int.min_value()
  for slot in start..min(start + block_size, inputs.end(position)) {
    // No route so far is longer, and one is that long.
    invariant every done in start..slot { length_by(lengths, inputs, done) <= longest }
    invariant if slot == start {
      longest == Int.min_value()
    } else {
      any done in start..slot { length_by(lengths, inputs, done) == longest }
    }

    longest = max(longest, lengths[inputs.other(slot)] + inputs.delay(slot))
  }

  longest
}

fn RankedRow.catch_up(edit self, inputs: Arcs, lengths: [Int], position: Int) {
  proved require can_read(inputs, lengths, position) and @tracks(inputs, lengths, position)
  claim @tracks(inputs, lengths, position) and @changed.is_empty()
  claim never panics

  if @changed.is_empty() { return }
  count = (inputs.end(position) - inputs.start(position)).ceil_div(block_size)
  @blocks.resize(count)
  while @changed.pop() is some(block) {
    decreases @changed.size

    if 0 <= block < count {
      @blocks.set(block, read_block(inputs, lengths, position, block))
    }
  }
}

// One sweep's ranked rows.
pub type RankedRows {
  by_position: Map<Int, RankedRow>,
  is_in_map: List<Bool>,  // This saves a sweep from looking up every position that it passes.
  behind: List<Int>,      // The rows whose blocks have changed, or that lack a ranking they need.
  trials: Trials,
}
  claim every position, _ in @by_position { @is_in_map.get(position) == true }
  claim every position in @behind { 0 <= position < @is_in_map.size }
  claim every position, row in @by_position { row.changed.is_empty() or @behind.has(position) }

// Finds the rows that are always ranked, and leaves them for `catch_up` to rank.
pub fn RankedRows.new(inputs: Arcs, size: Size) -> RankedRows {
  proved require size == inputs.rows()
  claim result.size() == size and result.is_empty() and result.has_all(inputs)

  var behind = List<Int>()
  for position in 0..size {
    if policy_for(inputs, position) is :always_ranked { behind.push(position) }
  }

  RankedRows {
    by_position: Map(),
    is_in_map: List.filled(size, false),
    behind,
    trials: Trials.new(),
  }
}

// Makes room for new positions.
pub fn RankedRows.grow_to(edit self, size: Size) {
  proved require @size() <= size
  claim @size() == size and @has_noted_since(old self)

  @is_in_map.grow_to(size, false)
}

pub inline fn RankedRows.is_empty(self) -> Bool { @by_position.is_empty() }

// Between edits, this is true of each row that's always ranked, and of any whose trial is paying.
pub inline fn RankedRows.has_ranking(self, inputs: Arcs, position: Int) -> Bool {
  proved require 0 <= position < inputs.rows()
  claim never panics

  policy_for(inputs, position) is not :scanned and @by_position.has(position)
}

// How a revisit finds the longest route in a row.
pub type Reading = by_scan | by_ranking

// Counts a revisit of a position toward its row's trial, if it has one, and says how to read it.
pub inline fn RankedRows.begin_revisit(edit self, inputs: Arcs, position: Int) -> Reading {
  proved require 0 <= position < inputs.rows()
  claim identical(self, RankedRows { ..old self, trials: @trials })
  claim if result is :by_ranking { inputs.size_at(position) > 0 }
  claim never panics

  match policy_for(inputs, position) {
    :scanned => :by_scan
    :always_ranked => :by_ranking
    :on_trial => {
      size = inputs.end(position) - inputs.start(position)
      if @trials.count_revisit(position, u32(size)) { :by_ranking } else { :by_scan }
    }
  }
}

// Counts the scans of an edit that has made these moves.
pub inline fn RankedRows.count_scans(edit self, outputs: Arcs, moves: [Move]) {
  proved require every move in moves { 0 <= move.position < outputs.rows() }
  claim identical(self, RankedRows { ..old self, trials: @trials })
  claim never panics

  if not @trials.has_scans() { return }
  @trials.count_scans(
    moves.sum(move => i128(outputs.end(move.position) - outputs.start(move.position)))
  )
}

// Brings a row's ranking up to date, and returns the length of its longest route.
pub fn RankedRows.longest(
  edit self,
  network: Network,
  direction: Direction,
  lengths: [Int],
  position: Int,
) -> Int {
  spec rows = network.inputs(direction)
  proved require is_safe(network, direction, lengths) and @tracks(rows, lengths)
  proved require @size() == lengths.size
  proved require 0 <= position < lengths.size and rows.size_at(position) > 0
  claim is_longest(network.core, direction, lengths, position, result)
  claim @size() == (old self).size() and @tracks(rows, lengths)
  claim @behind == old @behind and @is_up_to_date(position)
  claim never panics

  proof about_inputs(network, direction, lengths, position)
  inputs = network.inputs(direction)
  @is_in_map[position] = true
  edit row = @by_position.get_or_insert_by(position, () => RankedRow.new(inputs, lengths, position))
  row.catch_up(inputs, lengths, position)
  proof best_block_is_longest(row, network, direction, lengths, position)
  (row.blocks.best() else panic("a ranked row has arcs")).length
}

// Brings every ranking up to date. A change to a route that isn't the longest doesn't make a sweep
// revisit the position, but it matters to a list of paths.
pub fn RankedRows.catch_up(edit self, network: Network, direction: Direction, lengths: [Int]) {
  spec rows = network.inputs(direction)
  proved require is_safe(network, direction, lengths) and @tracks(rows, lengths)
  proved require @size() == lengths.size
  claim @size() == (old self).size() and @tracks(rows, lengths) and @is_caught_up()
  claim never panics
  claim terminates

  while @behind.last() is some(position) {
    invariant @size() == lengths.size and @tracks(rows, lengths)
    decreases @behind.size

    inputs = network.inputs(direction)
    if policy_for(inputs, position) is :always_ranked or @has_ranking(inputs, position) {
      _ = @longest(network, direction, lengths, position)
    } else {
      @drop_ranking(position)
    }

    _ = @behind.pop()
  }
}

inline fn RankedRows.drop_ranking(edit self, position: Int) {
  _ = @by_position.swap_remove(position)
  @is_in_map[position] = false
}

// A row's blocks, ranked by their longest routes.
pub fn RankedRows.blocks(self, position: Int) -> read Ranking {
  proved require @is_up_to_date(position)
  claim never panics

  @by_position[position].blocks
}

// Notes that the route by one of a position's links is changing.
pub fn RankedRows.note_link(
  edit self,
  network: Network,
  direction: Direction,
  position: Int,
  link: Int,
) {
  proved require 0 <= link < network.core.edges.size and 0 <= position < network.nodes.size
  proved require target_of(network.core.edges[link], direction) == position
  claim @only_noted_since(old self) and @will_read(network, direction, link)
  claim never panics

  if not @by_position.has(position) { return }
  inputs = network.inputs(direction)
  proof link_has_a_slot(network, direction, link)
  proof about_order(network, direction, position)
  @note_block_or_drop(position, (inputs.find(position, link) - inputs.start(position)) / block_size)
}

// Notes that a row has gained, lost or changed an arc. That may change whether it has to be ranked.
pub fn RankedRows.note_spot(edit self, inputs: Arcs, spot: Spot) {
  proved require 0 <= spot.position < @size() and @size() == inputs.rows()
  claim @only_noted_since(old self) and @knows_of(inputs, spot)

  if @by_position.has(spot.position) {
    @note_block_or_drop(spot.position, spot.place / block_size)
  } else if policy_for(inputs, spot.position) is :always_ranked {
    @behind.push(spot.position)
  }
}

// Notes that a block has to be read again, or drops the row's ranking if that's cheaper. If the row
// has to be ranked, `catch_up` then ranks it afresh.
inline fn RankedRows.note_block_or_drop(edit self, position: Int, block: Int) {
  claim @only_noted_since(old self) and @will_read_block(position, block)
  claim never panics

  edit row = @by_position.get(position) else return
  if row.changed.is_empty() { @behind.push(position) }

  // By now it's quicker to read the whole row than to go on finding the blocks that change.
  if row.changed.size >= row.blocks.count() { return @drop_ranking(position) }

  // A trial ends when following changes has cost more than it saved.
  if @trials.count_change(position) { return @drop_ranking(position) }
  row.changed.push(block)
}

// Notes that every route that leaves a position is changing.
pub inline fn RankedRows.note_outputs(
  edit self,
  network: Network,
  direction: Direction,
  position: Int,
) {
  proved require 0 <= position < network.nodes.size and @size() == network.nodes.size
  claim @only_noted_since(old self)
  claim every number, link in network.core.edges {
    source_of(link, direction) != position or @will_read(network, direction, number)
  } by {
    link_has_a_slot(network, direction.opposite(), number)
  }

  claim never panics

  outputs = network.outputs(direction)
  for slot in outputs.start(position)..outputs.end(position) {
    invariant @only_noted_since(old self)
    invariant every done in outputs.start_at(position)..slot {
      @will_read(network, direction, outputs.edge_at(done))
    }

    proof about_slot(network, direction.opposite(), position, slot)
    target = outputs.other(slot)
    if @is_in_map[target] { @note_link(network, direction, target, outputs.edge(slot)) }
  }
}
