// A queue of candidates for the next path, least slack first. It's a radix heap, which relies on no
// candidate being tighter than the last one taken. Most are never taken, and cost just one append.

// The path that leaves its parent's trail at this step.
pub data Candidate { slack: Int, parent: Int, step: u32 }

// A candidate's level is the number of low bits in which its slack can differ from the floor.
pub type Queue {
  floor: Int = Int.min_value(),  // No candidate is tighter than this.
  near: Heap<Candidate>,         // Those up to `near_level`.
  near_level: Int = 64,
  far: List<List<Candidate>> = [],  // The rest, by level.
}

// Up to this many candidates are put in the heap at once, and any more are first split by level.
const max_near = 64

pub fn Queue.new() -> Queue { Queue { near: Heap() } }

pub fn Queue.is_empty(self) -> Bool { @near.is_empty() and @far.all(level => level.is_empty()) }

pub fn Queue.push(edit self, candidate: Candidate) {
  level = 64 - (candidate.slack ^ @floor).leading_zeros()
  if level <= @near_level { @near.push(candidate, is_tighter) } else { @far[level].push(candidate) }
}

pub fn Queue.pop(edit self) -> Candidate? {
  if @near.is_empty() {
    level = try @far.find_where(each => not each.is_empty())
    @spread(@far[level].take(), level)
  } else if @near.size > 2 * max_near and @near_level > 0 {
    @far.grow_to(65, [])
    @spread(replace(edit @near, Heap()).into_list(), @near_level)
  }

  @near.pop(is_tighter)
}

// Moves the tightest candidates, which are no higher than this level, to lower ones.
fn Queue.spread(edit self, candidates: [Candidate], level: Int) {
  @floor = (candidates.min_by(each => each.slack) else return).slack
  @near_level = if candidates.size <= max_near { level - 1 } else { 0 }
  for candidate in candidates { @push(candidate) }
}

// The candidate that's likely to be taken next, if that's at hand.
pub fn Queue.likely_next(self) -> Candidate? { @near.peek() }

fn is_tighter(a: Candidate, b: Candidate) -> Bool { a.slack < b.slack }
