// The choices that a path has as it's traced outward from a node, from the longest to the shortest.
// A choice is an `Entry`, with the length of the longest route that takes it.

import ./ranking { Entry, Ranking, is_better }
import ./timing { Timing }
import ./walks { Direction }

// A place where a path has to choose. The choice's item is the number of an end, or the slot of one
// of the arcs that reach a position in that direction, or the number of one of a bundle's strands.
pub type Fork = ends | inputs(Direction, u32) | strands(Direction, u32)

// This is worse than any real choice.
pub const no_choice = Entry { length: Int.min_value(), item: 0 }

// A row that's longer than this is put in a heap, instead of being scanned for each choice.
const max_scanned = 16

const max_prefetched = 5

pub type Forks {
  timing: read Timing,
  untried: Map<Fork, Heap<Entry>>,  // The candidates for each large fork's next choice.
}

pub fn Forks.new(timing: Timing) -> Forks { Forks { timing, untried: Map() } }

// A fork's best choice and its second best.
pub inline fn Forks.best_two(self, fork: Fork) -> (Entry, Entry) {
  :inputs(direction, position) = fork else return best_two_of(ranking_at(@timing, fork))
  inputs = @timing.network.inputs(direction)
  sweep = @timing.sweep(direction)
  (start, end) = (inputs.start(position), inputs.end(position))

  // The trace will go on to one of the inputs, so the first few are fetched before it knows which.
  for slot in start..min(end, start + max_prefetched) {
    other = inputs.other(slot)
    sweep.lengths.prefetch(other)
    inputs.prefetch_by_guess(other)
    @timing.network.nodes.prefetch(other)
  }

  var best = no_choice, second = no_choice
  for slot in start..end {
    choice = Entry { length: sweep.length_via(inputs, slot), item: u32(slot) }
    if choice.length > second.length { second = choice }
    if choice.length > best.length { (best, second) = (choice, best) }
  }

  (best, second)
}

// The schedule keeps the ends ranked, and each bundle's strands.
fn ranking_at(timing: Timing, fork: Fork) -> read Ranking {
  if fork is :strands(_, bundle) { timing.network.bundles[bundle].ranking } else { timing.ends }
}

fn best_two_of(ranking: Ranking) -> (Entry, Entry) {
  best = ranking.best() else return (no_choice, no_choice)
  var second = no_choice
  for choice in ranking.below(best.item) {
    if is_better(choice, second) { second = choice }
  }

  (best, second)
}

// The choice with this item, and the one after it. For each fork, this has to be called with the
// second best item, then with the third best, and so on.
pub fn Forks.advance(edit self, fork: Fork, item: u32) -> (Entry, Entry) {
  :inputs(direction, position) = fork else return @advance_ranked(fork, item)
  inputs = @timing.network.inputs(direction)
  sweep = @timing.sweep(direction)
  (start, end) = (inputs.start(position), inputs.end(position))
  taken = Entry { length: sweep.length_via(inputs, item), item }
  if end - start <= max_scanned {
    var next = no_choice
    for slot in start..end {
      choice = Entry { length: sweep.length_via(inputs, slot), item: u32(slot) }
      if is_better(taken, choice) & is_better(choice, next) { next = choice }
    }

    return (taken, next)
  }

  edit untried = @untried.get_or_insert_by(fork, () => {
    var choices = List.filled_by(end - start, at => {
      Entry { length: sweep.length_via(inputs, start + at), item: u32(start + at) }
    })

    choices.retain(choice => is_better(taken, choice))
    Heap.of(choices, is_better)
  })

  (taken, untried.pop(is_better) else no_choice)
}

fn Forks.advance_ranked(edit self, fork: Fork, item: u32) -> (Entry, Entry) {
  ranking = ranking_at(@timing, fork)
  edit untried = @untried.get_or_insert_by(fork, () => {
    best = ranking.best() else panic("a fork with a second choice has a first")
    Heap.of(ranking.below(best.item).filter(choice => choice.item != item), is_better)
  })

  for choice in ranking.below(item) { untried.push(choice, is_better) }
  (ranking.entry(item), untried.pop(is_better) else no_choice)
}
