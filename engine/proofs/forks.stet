// The definitions and lemmas behind the claims in forks.stet.

part of forks

pub spec fn is_fork(timing: Timing, fork: Fork) -> Bool {
  net = timing.network
  match fork {
    :ends => true
    :inputs(_, position) => position < net.nodes.size and is_node(net.plan, net.nodes[position])
    :strands(_, bundle) => bundle < net.bundles.size
    :job(_, node) => node < net.plan.nodes.size and net.positions[node] >= bundled
  }
}

// A fork's items are those from the first up to their end.
pub spec fn first_item(timing: Timing, fork: Fork) -> Int {
  if fork is :inputs(direction, position) {
    timing.network.inputs(direction).start_at(position)
  } else {
    0
  }
}

pub spec fn items_end(timing: Timing, fork: Fork) -> Int {
  claim result < 1 << 32

  match fork {
    :ends => timing.ends.size()
    :inputs(direction, position) => timing.network.inputs(direction).end_at(position)
    :strands(_, number) => if timing.network.bundles.get(number) is some(bundle) {
      bundle.ranking.size()
    } else {
      0
    }
    :job(_, _) => 1
  }
}

pub spec fn is_item(timing: Timing, fork: Fork, item: Int) -> Bool {
  first_item(timing, fork) <= item < items_end(timing, fork)
}

pub spec fn length_of(timing: Timing, fork: Fork, item: Int) -> Int {
  opaque
  match fork {
    :ends => timing.ends.length(item)
    :inputs(direction, _) =>
      length_by(timing.sweep(direction).lengths, timing.network.inputs(direction), item)
    :strands(_, number) => if timing.network.bundles.get(number) is some(bundle) {
      bundle.ranking.length(item)
    } else {
      0
    }
    :job(_, _) => 0
  }
}

pub spec fn outranks(timing: Timing, fork: Fork, a: Int, b: Int) -> Bool {
  (x, y) = (length_of(timing, fork, a), length_of(timing, fork, b))
  x > y or (x == y and a < b)
}

pub spec fn is_entry(timing: Timing, fork: Fork, entry: Entry) -> Bool {
  is_item(timing, fork, entry.item)
    and entry.length == length_of(timing, fork, entry.item)
    and entry.length > Int.min_value()
}

// The best of the items before `end` that are worse than `taken`, or -1 if there's none. If `taken`
// is -1, they all count.
spec fn best_after(timing: Timing, fork: Fork, taken: Int, end: Int) -> Int {
  decreases max(end, 0)
  claim result == -1
    or (first_item(timing, fork) <= result < end
      and (taken < 0 or outranks(timing, fork, taken, result)))
  claim every item in first_item(timing, fork)..end {
    if taken < 0 or outranks(timing, fork, taken, item) {
      result >= 0 and not outranks(timing, fork, item, result)
    }
  }

  if end <= first_item(timing, fork) { return -1 }
  earlier = best_after(timing, fork, taken, end - 1)
  counts = taken < 0 or outranks(timing, fork, taken, end - 1)
  if counts and (earlier < 0 or outranks(timing, fork, end - 1, earlier)) {
    end - 1
  } else {
    earlier
  }
}

// The next best item, or -1 if there's none.
pub spec fn next_item(timing: Timing, fork: Fork, item: Int) -> Int {
  opaque

  claim result == -1
    or (is_item(timing, fork, result) and (item < 0 or outranks(timing, fork, item, result)))

  best_after(timing, fork, item, items_end(timing, fork))
}

pub spec fn best_item(timing: Timing, fork: Fork) -> Int { next_item(timing, fork, -1) }

pub proof fn next_is_next(timing: Timing, fork: Fork, item: Int, other: Int) {
  require is_item(timing, fork, other) and (item < 0 or outranks(timing, fork, item, other))
  claim next_item(timing, fork, item) >= 0
    and not outranks(timing, fork, other, next_item(timing, fork, item))
}

pub proof fn best_is_best(timing: Timing, fork: Fork, other: Int) {
  require is_item(timing, fork, other)
  claim best_item(timing, fork) >= 0 and not outranks(timing, fork, other, best_item(timing, fork))
}

// Whether `next` is the choice after this item.
pub spec fn follows(timing: Timing, fork: Fork, item: Int, next: Entry) -> Bool {
  (next == no_choice or (is_entry(timing, fork, next) and outranks(timing, fork, item, next.item)))
    and every other in first_item(timing, fork)..items_end(timing, fork) {
      if outranks(timing, fork, item, other) {
        next != no_choice and not outranks(timing, fork, other, next.item)
      }
    }
}

pub spec fn are_neighbors(timing: Timing, fork: Fork, taken: Entry, next: Entry) -> Bool {
  is_entry(timing, fork, taken) and follows(timing, fork, taken.item, next)
}

pub spec fn are_best_two(timing: Timing, fork: Fork, best: Entry, second: Entry) -> Bool {
  (best == no_choice or are_neighbors(timing, fork, best, second))
    and every other in first_item(timing, fork)..items_end(timing, fork) {
      best != no_choice and not outranks(timing, fork, other, best.item)
    }
}

pub proof fn about_neighbors(timing: Timing, fork: Fork, taken: Entry, next: Entry) {
  require are_neighbors(timing, fork, taken, next)
  claim next_item(timing, fork, taken.item) == if next == no_choice { -1 } else { Int(next.item) }
}

pub proof fn about_best_two(forks: Forks, fork: Fork, best: Entry, second: Entry) {
  require are_best_two(forks.timing, fork, best, second) and forks.is_fresh(fork)
  claim best_item(forks.timing, fork) == if best == no_choice { -1 } else { Int(best.item) }
  claim best == no_choice or second == no_choice or forks.is_due(fork, second.item)
}

spec fn is_second(timing: Timing, fork: Fork, item: Int) -> Bool {
  best = best_item(timing, fork)
  best >= 0
    and is_item(timing, fork, item)
    and outranks(timing, fork, best, item)
    and every other in first_item(timing, fork)..items_end(timing, fork) {
      other == best or not outranks(timing, fork, other, item)
    }
}

// Whether `advance` hasn't been called for this fork.
pub spec fn Forks.is_fresh(self, fork: Fork) -> Bool { not @untried.has(fork) }

// Whether `advance` may be called with this item next.
pub spec fn Forks.is_due(self, fork: Fork, item: Int) -> Bool {
  is_due_with(@timing, fork, @untried.get(fork), item)
}

spec fn is_due_with(timing: Timing, fork: Fork, untried: Heap<Entry>?, item: Int) -> Bool {
  opaque
  if fork is :job(_, _) { return false }
  is_scanned(timing, fork) or match untried {
    some(heap) => are_untried(timing, fork, heap.items(), item, false)
    none => is_second(timing, fork, item)
  }
}

pub spec fn Forks.keeps_others(self, earlier: Forks, fork: Fork) -> Bool {
  every other: Fork {
    other == fork or identical(@untried.get(other), earlier.untried.get(other))
  }
}

spec fn has_item(entries: [Entry], item: Int) -> Bool {
  any entry in entries { entry.item == item }
}

// The item that a ranked one is just below, or -1 for the best.
spec fn item_above(timing: Timing, fork: Fork, item: Int) -> Int {
  opaque
  if not (is_fork(timing, fork) and is_tree(timing, fork)) { return -1 }
  if fork is :inputs(direction, position) {
    InputTree.new(timing, direction, position).above(item)
  } else {
    ranking_at(timing, fork).above(item)
  }
}

spec fn are_below(timing: Timing, fork: Fork, upper: Int, entries: [Entry; 3]) -> Bool {
  are_distinct(entries)
    and (every entry in entries {
      entry == no_choice
        or (is_entry(timing, fork, entry) and item_above(timing, fork, entry.item) == upper)
    })
    and every item in first_item(timing, fork)..items_end(timing, fork) {
      if item_above(timing, fork, item) == upper { has_choice(entries, item) }
    }
}

// A ranked item is only a candidate once the one above it has been taken.
spec fn is_candidate(timing: Timing, fork: Fork, item: Int, current: Int, is_taken: Bool) -> Bool {
  if not (is_fork(timing, fork) and outranks(timing, fork, current, item)) { return false }
  if not is_tree(timing, fork) { return true }
  above = item_above(timing, fork, item)
  is_item(timing, fork, above)
    and (outranks(timing, fork, above, current) or (is_taken and above == current))
}

spec fn are_candidates(
  timing: Timing,
  fork: Fork,
  entries: [Entry],
  current: Int,
  is_taken: Bool,
) -> Bool {
  entries.all_distinct(entry => entry.item)
    and (every entry in entries {
      is_entry(timing, fork, entry) and is_candidate(timing, fork, entry.item, current, is_taken)
    })
    and every item in first_item(timing, fork)..items_end(timing, fork) {
      if is_candidate(timing, fork, item, current, is_taken) { has_item(entries, item) }
    }
}

spec fn are_untried(
  timing: Timing,
  fork: Fork,
  entries: [Entry],
  current: Int,
  is_taken: Bool,
) -> Bool {
  is_heap(entries, is_better) and are_candidates(timing, fork, entries, current, is_taken)
}

proof fn about_ranking(timing: Timing, fork: Fork) {
  require is_fork(timing, fork) and fork is :ends | :strands(_, _)

  spec ranking = ranking_at(timing, fork)
  claim first_item(timing, fork) == 0 and items_end(timing, fork) == ranking.size()
  claim every item in 0..ranking.size() {
    length_of(timing, fork, item) == ranking.length(item) and ranking.length(item) > Int.min_value()
  } by {
    if fork is :strands(_, bundle) {
      strand = timing.network.bundles[bundle].strands[item]
      edge_moves_on(timing.network, strand.first_edge)
      edge_moves_on(timing.network, strand.last_edge)
    } else {
      about_end(timing, item)
    }
  }
}

// The best item is at the top of the tree.
proof fn about_top(timing: Timing, fork: Fork) {
  require is_fork(timing, fork) and is_tree(timing, fork)

  spec best = best_item(timing, fork)
  claim if fork is :inputs(direction, position) {
    best == InputTree.new(timing, direction, position).top()
  } else {
    best == if ranking_at(timing, fork).size() == 0 { -1 } else { ranking_at(timing, fork).top() }
  }

  if fork is :inputs(direction, position) {
    tree = InputTree.new(timing, direction, position)
    top_input_is_best(tree, best)
    best_is_best(timing, fork, tree.top())
  } else {
    ranking = ranking_at(timing, fork)
    about_ranking(timing, fork)
    if ranking.size() == 0 { return }
    top_is_best(ranking, best)
  }
}

proof fn item_above_is_better(timing: Timing, fork: Fork, item: Int) {
  require is_fork(timing, fork) and is_tree(timing, fork) and is_item(timing, fork, item)

  spec above = item_above(timing, fork, item)
  claim if item == best_item(timing, fork) {
    above == -1
  } else {
    is_item(timing, fork, above) and outranks(timing, fork, above, item)
  }

  about_top(timing, fork)

  // Each kind of tree has its own lemma.
  if fork is :inputs(direction, position) {
    input_above_is_better(InputTree.new(timing, direction, position), item)
  } else {
    about_ranking(timing, fork)
    above_is_better(ranking_at(timing, fork), item)
  }
}

// Whatever comes next after an item is just below it, or just below a better one.
proof fn next_is_a_candidate(timing: Timing, fork: Fork, item: Int, worse: Int) {
  require is_fork(timing, fork) and is_item(timing, fork, item) and is_item(timing, fork, worse)
  require outranks(timing, fork, item, worse)

  spec next = next_item(timing, fork, item)
  claim is_item(timing, fork, next) and not outranks(timing, fork, worse, next)
  claim is_candidate(timing, fork, next, item, true)

  if not is_tree(timing, fork) { return }
  item_above_is_better(timing, fork, next)
}

proof fn second_is_below_best(
  timing: Timing,
  fork: Fork,
  best: Entry,
  below: [Entry; 3],
  second: Entry,
) {
  require is_fork(timing, fork) and is_tree(timing, fork) and is_entry(timing, fork, best)
  require best.item == best_item(timing, fork) and are_below(timing, fork, best.item, below)
  require second == no_choice
    or (below.has(second) and outranks(timing, fork, best.item, second.item))
  require every entry in below { not is_better(entry, second) }
  claim are_best_two(timing, fork, best, second)

  prove every other in first_item(timing, fork)..items_end(timing, fork) {
    other == best.item
      or (outranks(timing, fork, best.item, other)
        and second != no_choice
        and not outranks(timing, fork, other, second.item))
  } by {
    if other != best.item {
      next_is_a_candidate(timing, fork, best.item, other)
      best_is_best(timing, fork, item_above(timing, fork, next_item(timing, fork, best.item)))
    }
  }
}

proof fn best_candidate_follows(
  timing: Timing,
  fork: Fork,
  entries: [Entry],
  item: Int,
  next: Entry,
) {
  require is_fork(timing, fork)
    and is_item(timing, fork, item)
    and are_candidates(timing, fork, entries, item, true)
  require if entries.is_empty() { next == no_choice } else { entries.has(next) }
  require every entry in entries { not is_better(entry, next) }
  claim follows(timing, fork, item, next)

  prove every other in first_item(timing, fork)..items_end(timing, fork) {
    if outranks(timing, fork, item, other) {
      next != no_choice and not outranks(timing, fork, other, next.item)
    }
  } by {
    next_is_a_candidate(timing, fork, item, other)
  }
}

proof fn others_stay_candidates(
  timing: Timing,
  fork: Fork,
  before: [Entry],
  after: [Entry],
  item: Int,
  next: Entry,
) {
  require is_fork(timing, fork)
    and is_item(timing, fork, item)
    and are_candidates(timing, fork, before, item, true)
  require next != no_choice and follows(timing, fork, item, next)
  require after.all_distinct(entry => entry.item)
  require every entry in after { before.has(entry) and entry.item != next.item }
  require every entry in before { entry == next or after.has(entry) }
  claim are_candidates(timing, fork, after, next.item, false)
}
