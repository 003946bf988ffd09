// Lists the nodes whose times an edit changed.

import ./answers { Change }
import ./sweep { Move }
import ./timing { Timing }

// Merges what the two sweeps have just moved into one list, in the forward order. Each sweep gives
// its moves in its own order, so the backward ones are read from the end.
pub fn list_changes(timing: Timing, forward: [Move], backward: [Move]) -> List<Change> {
  var changes = List<Change>(), next = 0, left = backward.size
  changes.reserve_exact(forward.size + backward.size)
  while next < forward.size or left > 0 {
    ahead = if next < forward.size { forward[next].position } else { Int.max_value() }
    behind = if left > 0 { backward[left - 1].position } else { Int.max_value() }
    position = min(ahead, behind)

    after = timing.times_at(position)
    var before = after
    if ahead == position {
      before.earliest = forward[next].before
      next += 1
    }

    if behind == position {
      before.latest = -backward[left - 1].before
      left -= 1
    }

    changes.push(Change { node: timing.network.nodes[position], before, after })
  }

  changes
}
