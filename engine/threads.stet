// Shares the work of making a large schedule among threads.

import parallel
import ./plan { Plan }

// Long lists are handled in blocks of this many items. A plan with fewer edges stays on one thread.
pub const block_size = 1 << 17

// Runs two jobs on a plan, on two threads if it's large enough to gain by that.
pub inline fn both<A: Owned, B: Owned>(
  plan: Plan,
  first: pure fn() -> A,
  second: pure fn() -> B,
) -> (A, B) {
  if plan.edges.size < block_size { return (first(), second()) }
  parallel.both_complete(first, second)
}
