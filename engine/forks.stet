// The choices that a path has as it's traced outward from a node, from the longest to the shortest.
// A choice is an `Entry`, with the length of the longest route that takes it.

part proofs/forks

import ./input_tree {
  InputTree, are_distinct, has_choice, input_above_is_better, top_input_is_best,
}
import ./network { edge_moves_on }
import ./plan { is_node }
import ./ranking { Entry, Ranking, above_is_better, is_better, no_choice, top_is_best }
import ./seating { bundled }
import ./sweep { about_inputs, length_by }
import ./timing { Timing, about_end }
import ./walks { Direction }

// A place where a path has to choose. The choice's item is the number of an end, or the slot of one
// of the arcs that reach a position in that direction, or the number of one of a bundle's strands.
// A trace that begins at a bundled job is halfway along a strand, and its only choice is 0.
pub type Fork = ends | inputs(Direction, u32) | strands(Direction, u32) | job(Direction, u32)

pub fn is_in_tail(fork: Fork) -> Bool {
  fork is :inputs(:backward, _) | :strands(:backward, _) | :job(:backward, _)
}

// The fork at which a trace from this node begins.
pub fn fork_at(timing: Timing, direction: Direction, node: Int) -> Fork {
  position = timing.network.positions[node]
  if position < bundled { :inputs(direction, position) } else { :job(direction, u32(node)) }
}

// An unranked row that's longer than this is put in a heap, and not scanned for each choice.
const max_scanned = 16

const max_prefetched = 5

pub type Forks {
  pub readonly timing: read Timing,
  untried: Map<Fork, Heap<Entry>>,  // The candidates for each large fork's next choice.
}

pub fn Forks.new(timing: Timing) -> Forks {
  claim identical(result.timing, timing) and every fork: Fork { result.is_fresh(fork) }

  Forks { timing, untried: Map() }
}

// A fork's best choice and its second best.
pub inline fn best_two(timing: Timing, fork: Fork) -> (Entry, Entry) {
  proved require is_fork(timing, fork)
  claim are_best_two(timing, fork, result.0, result.1)
  claim never panics

  match fork {
    :inputs(direction, position) if not is_tree(timing, fork) =>
      best_two_inputs(timing, direction, position)
    :job(_, _) => (Entry { length: 0, item: 0 }, no_choice)
    else => best_two_ranked(timing, fork)
  }
}

inline fn best_two_inputs(timing: Timing, direction: Direction, position: u32) -> (Entry, Entry) {
  spec fork = Fork.inputs(direction, position)
  proved require is_fork(timing, fork) and not is_tree(timing, fork)
  claim are_best_two(timing, fork, result.0, result.1)
  claim never panics

  prefetch_inputs(timing, direction, position)
  inputs = timing.network.inputs(direction)
  (start, end) = (inputs.start(position), inputs.end(position))
  var best = no_choice, second = no_choice
  for slot in start..end {
    invariant if slot == start {
      best == no_choice and second == no_choice
    } else {
      is_entry(timing, fork, best) and best.item < slot
    }

    invariant second == no_choice
      or (is_entry(timing, fork, second) and second.item < slot and is_better(best, second))
    invariant every done in start..slot {
      done == best.item or (second != no_choice and not outranks(timing, fork, done, second.item))
    }

    choice = input_at(timing, direction, position, slot)
    if choice.length > second.length { second = choice }
    if choice.length > best.length { (best, second) = (choice, best) }
  }

  (best, second)
}

// The trace will go on to one of the inputs, so the first few are fetched before it knows which.
inline fn prefetch_inputs(timing: Timing, direction: Direction, position: u32) {
  proved require position < timing.network.nodes.size
  claim never panics

  inputs = timing.network.inputs(direction)
  lengths = timing.sweep(direction).lengths
  proof about_inputs(timing.network, direction, lengths, position)
  (start, end) = (inputs.start(position), inputs.end(position))
  for slot in start..min(end, start + max_prefetched) {
    other = inputs.other(slot)
    lengths.prefetch(other)
    inputs.prefetch_by_guess(other)
    timing.network.nodes.prefetch(other)
  }
}

inline fn input_at(timing: Timing, direction: Direction, position: u32, slot: Int) -> Entry {
  spec fork = Fork.inputs(direction, position)
  proved require is_fork(timing, fork) and is_item(timing, fork, slot)
  claim is_entry(timing, fork, result) and result.item == slot
  claim never panics

  sweep = timing.sweep(direction)
  proof about_inputs(timing.network, direction, sweep.lengths, position)
  Entry { length: sweep.length_via(timing.network.inputs(direction), slot), item: u32(slot) }
}

// Whether a fork's choices form a tree, in which each is better than those below it. That's so of
// the ends and of each bundle's strands, which are always ranked, and of a row that has a ranking.
inline fn is_tree(timing: Timing, fork: Fork) -> Bool {
  claim never panics

  :inputs(direction, position) = fork else return fork is not :job(_, _)
  position < timing.network.nodes.size
    and timing.sweep(direction).ranked_rows.has_ranking(timing.network.inputs(direction), position)
}

fn ranking_at(timing: Timing, fork: Fork) -> read Ranking {
  require if fork is :strands(_, bundle) { bundle < timing.network.bundles.size }
  claim never panics

  if fork is :strands(_, bundle) {
    timing.network.bundles[bundle].ranking
  } else {
    timing.ends.ranking
  }
}

inline fn best_ranked(timing: Timing, fork: Fork) -> Entry {
  proved require is_fork(timing, fork) and is_tree(timing, fork)
  claim if result == no_choice {
    best_item(timing, fork) == -1
  } else {
    is_entry(timing, fork, result) and result.item == best_item(timing, fork)
  }

  claim never panics

  proof about_top(timing, fork)
  if fork is :inputs(direction, position) {
    return InputTree.new(timing, direction, position).best()
  }

  proof about_ranking(timing, fork)
  ranking_at(timing, fork).best() else no_choice
}

// The choices just below a ranked one, with `no_choice` in place of any that it lacks.
inline fn choices_below(timing: Timing, fork: Fork, upper: Entry) -> [Entry; 3] {
  proved require is_fork(timing, fork) and is_tree(timing, fork) and is_entry(timing, fork, upper)
  claim are_below(timing, fork, upper.item, result)
  claim every choice in result {
    choice == no_choice or outranks(timing, fork, upper.item, choice.item)
  } by {
    if choice != no_choice { item_above_is_better(timing, fork, choice.item) }
  }

  claim never panics

  if fork is :inputs(direction, position) {
    return InputTree.new(timing, direction, position).below(upper)
  }

  proof about_ranking(timing, fork)
  below = ranking_at(timing, fork).below(upper.item)
  [below.get(0) else no_choice, below.get(1) else no_choice, no_choice]
}

fn best_two_ranked(timing: Timing, fork: Fork) -> (Entry, Entry) {
  proved require is_fork(timing, fork) and is_tree(timing, fork)
  claim are_best_two(timing, fork, result.0, result.1)
  claim never panics

  best = best_ranked(timing, fork)
  if best == no_choice { return (no_choice, no_choice) }

  var second = no_choice
  below = choices_below(timing, fork, best)
  for choice in below {
    if is_better(choice, second) { second = choice }
  }

  proof second_is_below_best(timing, fork, best, below, second)
  (best, second)
}

// The choice with this item, and the one after it. For each fork, this has to be called with the
// second best item, then with the third best, and so on.
pub fn Forks.advance(edit self, fork: Fork, item: u32) -> (Entry, Entry) {
  proved require is_fork(@timing, fork) and is_item(@timing, fork, item) and @is_due(fork, item)
  claim identical(@timing, old @timing) and @keeps_others(old self, fork)
  claim result.0.item == item and are_neighbors(@timing, fork, result.0, result.1)
  claim result.1 == no_choice or @is_due(fork, result.1.item)
  claim never panics

  if fork is :inputs(direction, position) and is_scanned(@timing, fork) {
    return scan_inputs(@timing, direction, position, item)
  }

  timing = @timing
  edit untried = @untried.get_or_insert_by(fork, () => list_untried(timing, fork, item))
  taken = choice_at(timing, fork, item)
  if is_tree(timing, fork) { add_below(timing, fork, taken, edit untried) }
  (taken, take_next(timing, fork, item, edit untried))
}

inline fn choice_at(timing: Timing, fork: Fork, item: u32) -> Entry {
  proved require is_fork(timing, fork) and fork is not :job(_, _) and is_item(timing, fork, item)
  claim is_entry(timing, fork, result) and result.item == item
  claim never panics

  if fork is :inputs(direction, position) { return input_at(timing, direction, position, item) }

  proof about_ranking(timing, fork)
  ranking_at(timing, fork).entry(item)
}

inline fn is_scanned(timing: Timing, fork: Fork) -> Bool {
  :inputs(direction, position) = fork else return false
  inputs = timing.network.inputs(direction)
  position < timing.network.nodes.size
    and inputs.end(position) - inputs.start(position) <= max_scanned
}

inline fn scan_inputs(
  timing: Timing,
  direction: Direction,
  position: u32,
  item: u32,
) -> (Entry, Entry) {
  spec fork = Fork.inputs(direction, position)
  proved require is_fork(timing, fork) and is_item(timing, fork, item)
  claim result.0.item == item and are_neighbors(timing, fork, result.0, result.1)
  claim never panics

  inputs = timing.network.inputs(direction)
  (start, end) = (inputs.start(position), inputs.end(position))
  taken = input_at(timing, direction, position, item)
  var next = no_choice
  for slot in start..end {
    invariant next == no_choice or (is_entry(timing, fork, next) and is_better(taken, next))
    invariant every done in start..slot {
      if outranks(timing, fork, item, done) {
        next != no_choice and not outranks(timing, fork, done, next.item)
      }
    }

    choice = input_at(timing, direction, position, slot)
    if is_better(taken, choice) & is_better(choice, next) { next = choice }
  }

  (taken, next)
}

// The candidates as they are when a fork's second best choice is due.
fn list_untried(timing: Timing, fork: Fork, second: u32) -> Heap<Entry> {
  proved require is_fork(timing, fork) and is_second(timing, fork, second)
  claim are_untried(timing, fork, result.items(), second, false)
  claim never panics

  choices = if fork is :inputs(direction, position) and not is_tree(timing, fork) {
    worse_inputs(timing, direction, position, second)
  } else {
    others_below_best(timing, fork, second)
  }

  untried = Heap.of(choices, is_better)
  untried
}

fn worse_inputs(timing: Timing, direction: Direction, position: u32, item: u32) -> List<Entry> {
  spec fork = Fork.inputs(direction, position)
  proved require is_fork(timing, fork) and is_item(timing, fork, item)
  proved require not is_tree(timing, fork)
  claim are_candidates(timing, fork, result, item, false)
  claim never panics

  inputs = timing.network.inputs(direction)
  (start, end) = (inputs.start(position), inputs.end(position))
  taken = input_at(timing, direction, position, item)
  var choices = List<Entry>()
  for slot in start..end {
    invariant every each in choices {
      is_entry(timing, fork, each) and each.item < slot and is_better(taken, each)
    }

    invariant every done in start..slot {
      not outranks(timing, fork, item, done) or has_item(choices, done)
    }

    choice = input_at(timing, direction, position, slot)
    if is_better(taken, choice) { choices.push(choice) }
  }

  choices
}

fn others_below_best(timing: Timing, fork: Fork, second: u32) -> List<Entry> {
  proved require is_fork(timing, fork) and is_tree(timing, fork) and is_second(timing, fork, second)
  claim are_candidates(timing, fork, result, second, false)
  claim never panics

  below = choices_below(timing, fork, best_ranked(timing, fork))
  below.filter(choice => choice != no_choice and choice.item != second)
}

// Once a ranked choice is taken, those just below it become candidates.
fn add_below(timing: Timing, fork: Fork, taken: Entry, edit untried: Heap<Entry>) {
  proved require is_fork(timing, fork) and is_tree(timing, fork) and is_entry(timing, fork, taken)
  proved require are_untried(timing, fork, untried.items(), taken.item, false)
  claim are_untried(timing, fork, untried.items(), taken.item, true)
  claim never panics

  below = choices_below(timing, fork, taken)
  for at, choice in below {
    invariant every each: Entry {
      untried.items().has(each)
        == ((old untried).items().has(each) or (each != no_choice and below[..at].has(each)))
    }

    if choice == no_choice { continue }
    spec before = untried.items()
    prove every each in before { each.item != choice.item } by { prove before.has(each) }
    untried.push(choice, is_better)
  }

  prove every each in below {
    each == no_choice or (untried.items().has(each) and has_item(untried.items(), each.item))
  }

  prove every each in (old untried).items() {
    untried.items().has(each) and has_item(untried.items(), each.item)
  }
}

fn take_next(timing: Timing, fork: Fork, item: u32, edit untried: Heap<Entry>) -> Entry {
  proved require is_fork(timing, fork) and is_item(timing, fork, item)
  proved require are_untried(timing, fork, untried.items(), item, true)
  claim follows(timing, fork, item, result)
  claim result == no_choice or are_untried(timing, fork, untried.items(), result.item, false)
  claim never panics

  spec before = untried.items()
  next = untried.pop(is_better) else no_choice
  proof best_candidate_follows(timing, fork, before, item, next)
  proof if not before.is_empty() {
    permutation_distinct(untried.items() + [next], before, each => each.item)
    others_stay_candidates(timing, fork, before, untried.items(), item, next)
  }

  next
}
