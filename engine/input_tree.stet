// Arranges a ranked row's inputs as a tree, in which each is better than those below it, so that
// they can be listed from best to worst by reading a few blocks for each. An entry's item is its
// slot.
//
// A block's inputs form a chain, which begins with its best, or leader. A leader is just below the
// leader of the block that its own is just below in the ranking.

part proofs/input_tree

import ./arcs { Arcs }
import ./ranked_rows { about_ranked_row, are_ranked, block_of, block_size, can_read, is_longest_in }
import ./ranking { Entry, Ranking, above_is_better, is_better, no_choice, top_is_best }
import ./sweep { about_inputs, length_by }
import ./timing { Timing }
import ./walks { Direction }

pub type InputTree {
  pub readonly inputs: read Arcs,
  pub readonly lengths: [Int],
  pub readonly position: Int,
  blocks: read Ranking,
}
  claim can_read(@inputs, @lengths, @position) and @inputs.size_at(@position) > 0
  claim every slot in @start()..@end() { @length(slot) > Int.min_value() }
  claim are_ranked(@blocks, @inputs, @lengths, @position)

pub fn InputTree.new(timing: Timing, direction: Direction, position: Int) -> InputTree {
  proved require 0 <= position < timing.network.nodes.size
  proved require timing.sweep(direction).ranked_rows
    .has_ranking(timing.network.inputs(direction), position)
  claim identical(result.inputs, timing.network.inputs(direction))
  claim result.lengths == timing.sweep(direction).lengths and result.position == position
  claim never panics

  inputs = timing.network.inputs(direction)
  sweep = timing.sweep(direction)
  proof about_inputs(timing.network, direction, sweep.lengths, position)
  proof about_ranked_row(sweep.ranked_rows, inputs, sweep.lengths, position)
  InputTree { inputs, lengths: sweep.lengths, position, blocks: sweep.ranked_rows.blocks(position) }
}

pub fn InputTree.best(self) -> Entry {
  claim @has(result) and result.item == @top()
  claim never panics

  @leader(@blocks.best() else panic("a ranked row has arcs"))
}

// The entries just below one, with `no_choice` in place of any that it lacks.
pub fn InputTree.below(self, upper: Entry) -> [Entry; 3] {
  proved require @has(upper)
  claim @are_below(upper.item, result)
  claim never panics

  block = @blocks.entry((upper.item - @inputs.start(@position)) / block_size)
  next = @next_in_chain(block.item, upper)
  is_leader = upper.length == block.length and upper == @leader(block)
  lower = @blocks.below(block.item)
  left = if is_leader and lower.size > 0 { @leader(lower[0]) } else { no_choice }
  right = if is_leader and lower.size > 1 { @leader(lower[1]) } else { no_choice }
  [next, left, right]
}

// The best of a block's inputs, given the block's entry in the ranking.
fn InputTree.leader(self, block: Entry) -> Entry {
  proved require @blocks.has(block)
  claim @has(result) and result.item == @leader_of(block.item)
  claim never panics

  start = @inputs.start(@position) + block.item * block_size
  for slot in start..min(start + block_size, @inputs.end(@position)) {
    // A tie goes to the lower slot, so the leader is the first that's as long as its block.
    invariant slot <= @leader_of(block.item)

    entry = @entry(slot)
    if entry.length == block.length { return entry }
  }

  panic("a block has a route as long as its longest")
}

// The best of a block's inputs that are worse than one of them.
fn InputTree.next_in_chain(self, block: Int, upper: Entry) -> Entry {
  proved require @has(upper) and block == @block(upper.item)
  claim @is_next_in_chain(upper.item, result, @block_end(block))
  claim never panics

  start = @inputs.start(@position) + block * block_size
  var next = no_choice
  for slot in start..min(start + block_size, @inputs.end(@position)) {
    // It's the next among the slots that have been read.
    invariant @is_next_in_chain(upper.item, next, slot)

    entry = @entry(slot)
    if is_better(upper, entry) & is_better(entry, next) { next = entry }
  }

  next
}

inline fn InputTree.entry(self, slot: Int) -> Entry {
  proved require @is_slot(slot)
  claim @has(result) and result.item == slot
  claim never panics

  Entry { length: @lengths[@inputs.other(slot)] + @inputs.delay(slot), item: u32(slot) }
}
