// A queue of candidates for the next path, least slack first. It's a radix heap, which relies on no
// candidate being tighter than the last one taken. Most are never taken, and cost just one append.

// The path that leaves its parent's trail at this step.
pub data Candidate { slack: Int, parent: Int, step: u32 }

// A candidate's level is the number of low bits in which its slack can differ from the floor.
pub type Queue {
  pub readonly floor: Int = Int.min_value(),  // No candidate is tighter than this.
  near: Heap<Candidate>,                      // Those up to `near_level`.
  near_level: Int = 64,
  far: List<List<Candidate>> = [],  // The rest, by level.
}
  claim 0 <= @near_level <= 64 and (@far.size == 65 or (@far.size == 0 and @near_level == 64))
  claim is_heap(@near.items(), is_tighter) and @near.items().all_distinct(each => each)
  claim every each in @near.items() {
    each.slack >= @floor and level_of(each.slack, @floor) <= @near_level
  }
  claim every candidates in @far { candidates.all_distinct(each => each) }
  claim every level, candidates in @far {
    every each in candidates {
      each.slack >= @floor and level_of(each.slack, @floor) == level and level > @near_level
    }
  }

// Up to this many candidates are put in the heap at once, and any more are first split by level.
const max_near = 64

pub fn Queue.new() -> Queue {
  claim result.floor == Int.min_value() and every each: Candidate { not result.has(each) }

  Queue { near: Heap() }
}

pub fn Queue.is_empty(self) -> Bool { @near.is_empty() and @far.all(level => level.is_empty()) }

pub fn Queue.push(edit self, candidate: Candidate) {
  proved require candidate.slack >= @floor and not @has(candidate)
  claim @floor == old @floor and @near_level == old @near_level
  claim every each: Candidate { @has(each) == (each == candidate or (old self).has(each)) }
  claim never panics

  level = 64 - (u64.wrap(candidate.slack) ^ u64.wrap(@floor)).leading_zeros()
  if level <= @near_level { @near.push(candidate, is_tighter) } else { @far[level].push(candidate) }
}

pub fn Queue.pop(edit self) -> Candidate? {
  claim if result is some(first) { (old self).has(first) and @floor <= first.slack }
  claim every each: Candidate { @has(each) == (result != each and (old self).has(each)) }
  claim every each: Candidate {
    if @has(each) { result is some(first) and first.slack <= each.slack }
  }

  claim never panics
  claim terminates

  @refill()
  prove every near in @near.items() {
    every each: Candidate {
      if is_far(@far, @floor, each) { near.slack < each.slack }
    }
  } by {
    lower_level_is_tighter(near.slack, each.slack, @floor)
  }

  spec before = @near.items()
  first = @near.pop(is_tighter)
  proof if first is some(taken) {
    permutation_distinct(@near.items() + [taken], before, each => each)
  }

  first
}

// Sees that the heap has the tightest candidates, and not too many others.
inline fn Queue.refill(edit self) {
  claim every each: Candidate { @has(each) == (old self).has(each) }
  claim every each: Candidate { not @has(each) or @near.size > 0 }
  claim never panics

  if @near.is_empty() {
    level = @far.find_where(each => not each.is_empty()) else return
    candidates = @far[level].take()
    @spread(candidates, level)
  } else if @near.size > 2 * max_near and @near_level > 0 {
    @far.grow_to(65, [])
    @spread(replace(edit @near, Heap()).into_list(), @near_level)
  }
}

// Moves the tightest candidates, which are no higher than this level, to lower ones.
fn Queue.spread(edit self, candidates: [Candidate], level: Int) {
  proved require 0 < level < @far.size and @near.size == 0
  proved require every lower in 0..=level { @far[lower].is_empty() }
  proved require candidates.size > 0 and candidates.all_distinct(each => each)
  proved require every each in candidates {
    each.slack >= @floor and level_of(each.slack, @floor) <= level
  }

  claim every each: Candidate { @has(each) == (candidates.has(each) or (old self).has(each)) }
  claim @near.size > 0
  claim never panics

  tightest = candidates.min_by(each => each.slack) else return
  prove every slack: Int {
    if slack >= @floor and level_of(slack, @floor) > level {
      slack > tightest.slack and level_of(slack, tightest.slack) == level_of(slack, @floor)
    }
  } by {
    lower_level_is_tighter(tightest.slack, slack, @floor)
  }

  @floor = tightest.slack
  @near_level = if candidates.size <= max_near { level - 1 } else { 0 }
  for at, candidate in candidates {
    invariant every each: Candidate {
      @has(each) == (candidates[..at].has(each) or (old self).has(each))
    }

    @push(candidate)
  }

  prove @has(tightest) and level_of(@floor, @floor) == 0
}

// The candidate that's likely to be taken next, if that's at hand.
pub fn Queue.likely_next(self) -> Candidate? {
  claim if result is some(next) { @has(next) }

  @near.peek()
}

fn is_tighter(a: Candidate, b: Candidate) -> Bool { a.slack < b.slack }

// The rest of this file is for proofs, and is never compiled.

pub spec fn Queue.has(self, candidate: Candidate) -> Bool {
  @near.items().has(candidate) or is_far(@far, @floor, candidate)
}

spec fn is_far(far: [List<Candidate>], floor: Int, candidate: Candidate) -> Bool {
  level = level_of(candidate.slack, floor)
  0 <= level < far.size and far[level].has(candidate)
}

spec fn level_of(slack: Int, floor: Int) -> Int {
  opaque
  64 - (u64.wrap(slack) ^ u64.wrap(floor)).leading_zeros()
}

// Raising the floor to a candidate leaves the higher levels as they are.
proof fn lower_level_is_tighter(low: Int, high: Int, floor: Int) {
  require Int.min_value() <= floor <= low <= Int.max_value() and floor <= high <= Int.max_value()
  require level_of(low, floor) < level_of(high, floor)
  claim low < high and level_of(high, low) == level_of(high, floor)

  highest_difference_decides(u64.wrap(low), u64.wrap(high), u64.wrap(floor))
}

// Adding 2^63 to the bits of Ints puts them in the Ints' order.
proof fn highest_difference_decides(low: u64, high: u64, floor: u64) {
  spec sign = u64(1 << 63)

  require floor +% sign <= high +% sign
  require (low ^ floor).leading_zeros() > (high ^ floor).leading_zeros()

  claim low +% sign < high +% sign by bits
  claim (high ^ low).leading_zeros() == (high ^ floor).leading_zeros() by bits
}
