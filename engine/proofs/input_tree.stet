// The definitions and lemmas behind the claims in input_tree.stet.

part of input_tree

pub spec fn InputTree.start(self) -> Int { @inputs.start_at(@position) }

pub spec fn InputTree.end(self) -> Int { @inputs.end_at(@position) }

pub spec fn InputTree.is_slot(self, slot: Int) -> Bool { @start() <= slot < @end() }

pub spec fn InputTree.length(self, slot: Int) -> Int { length_by(@lengths, @inputs, slot) }

pub spec fn InputTree.has(self, entry: Entry) -> Bool {
  @is_slot(entry.item) and entry.length == @length(entry.item) and entry.length > Int.min_value()
}

pub spec fn InputTree.outranks(self, a: Int, b: Int) -> Bool {
  @length(a) > @length(b) or (@length(a) == @length(b) and a < b)
}

spec fn InputTree.block(self, slot: Int) -> Int { block_of(@inputs, @position, slot) }

spec fn InputTree.block_start(self, block: Int) -> Int { @start() + block * block_size }

spec fn InputTree.block_end(self, block: Int) -> Int { min(@block_start(block + 1), @end()) }

// The best of the slots from `start` up to `end`.
spec fn InputTree.best_of(self, start: Int, end: Int) -> Int {
  decreases max(end - start, 0)
  claim start <= result < max(end, start + 1)
  claim every slot in start..end { not @outranks(slot, result) }

  if end <= start + 1 { return start }
  earlier = @best_of(start, end - 1)
  if @outranks(end - 1, earlier) { end - 1 } else { earlier }
}

// The worst of those that outrank `lower`, or -1 if none does.
spec fn InputTree.worst_above(self, lower: Int, start: Int, end: Int) -> Int {
  decreases max(end, 0)
  claim result == -1 or (max(start, 0) <= result < end and @outranks(result, lower))
  claim every slot in max(start, 0)..end {
    if @outranks(slot, lower) { result >= 0 and not @outranks(result, slot) }
  }

  if end <= max(start, 0) { return -1 }
  earlier = @worst_above(lower, start, end - 1)
  if @outranks(end - 1, lower) and (earlier < 0 or @outranks(earlier, end - 1)) {
    end - 1
  } else {
    earlier
  }
}

spec fn InputTree.leader_of(self, block: Int) -> Int {
  opaque
  @best_of(@block_start(block), @block_end(block))
}

// The best slot.
pub spec fn InputTree.top(self) -> Int { @leader_of(@blocks.top()) }

// The slot that this one is just below, or -1 for the best.
pub spec fn InputTree.above(self, slot: Int) -> Int {
  opaque
  block = @block(slot)
  if slot != @leader_of(block) {
    return @worst_above(slot, @block_start(block), @block_end(block))
  }

  if block == @blocks.top() { -1 } else { @leader_of(@blocks.above(block)) }
}

// Whether `next` is the best that's worse than `upper`, among its block's slots before `end`.
spec fn InputTree.is_next_in_chain(self, upper: Int, next: Entry, end: Int) -> Bool {
  start = @block_start(@block(upper))
  (next == no_choice or (@has(next) and start <= next.item < end and @outranks(upper, next.item)))
    and every slot in start..end {
      if @outranks(upper, slot) { next != no_choice and not @outranks(slot, next.item) }
    }
}

pub spec fn InputTree.are_below(self, upper: Int, entries: [Entry; 3]) -> Bool {
  are_distinct(entries)
    and (every entry in entries {
      entry == no_choice or (@has(entry) and @above(entry.item) == upper)
    })
    and every slot in @start()..@end() {
      if @above(slot) == upper { has_choice(entries, slot) }
    }
}

pub spec fn are_distinct(entries: [Entry; 3]) -> Bool {
  every j in 0..3 {
    every i in 0..j { entries[i] == no_choice or entries[i] != entries[j] }
  }
}

pub spec fn has_choice(entries: [Entry; 3], item: Int) -> Bool {
  any entry in entries { entry != no_choice and entry.item == item }
}

proof fn about_leader(tree: InputTree, block: Int) {
  require 0 <= block < tree.blocks.size()

  spec leader = tree.leader_of(block)
  claim tree.is_slot(leader) and tree.block(leader) == block
  claim tree.length(leader) == tree.blocks.length(block)
  claim every slot in tree.block_start(block)..tree.block_end(block) {
    not tree.outranks(slot, leader)
  }
}

pub proof fn top_input_is_best(tree: InputTree, slot: Int) {
  require tree.is_slot(slot)
  claim tree.is_slot(tree.top()) and not tree.outranks(slot, tree.top())

  top_is_best(tree.blocks, tree.block(slot))
}

pub proof fn input_above_is_better(tree: InputTree, slot: Int) {
  require tree.is_slot(slot)

  spec above = tree.above(slot)
  claim if slot == tree.top() {
    above == -1
  } else {
    tree.is_slot(above) and tree.outranks(above, slot)
  }

  block = tree.block(slot)
  above_is_better(tree.blocks, block)
  about_leader(tree, block)
  about_leader(tree, tree.blocks.top())
}
