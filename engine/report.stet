// A node's times, and the report of those that an edit changed.

import ./network { Network }
import ./sweep { Move, Sweep }

// `earliest` is the soonest that a node can happen, and `latest` is the last time at which it can
// happen without making an end miss its deadline.
pub data Times { earliest: Int, latest: Int }

// The delay that the node can absorb. If it's negative, a deadline is already missed by that much.
pub fn Times.slack(self) -> Int { @latest - @earliest }

pub data Change { node: Int, before: Times, after: Times }

pub fn times_at(forward: Sweep, backward: Sweep, node: Int) -> Times {
  Times { earliest: forward.lengths[node], latest: -backward.lengths[node] }
}

// Merges what the two sweeps have just moved into one list, in the forward order. Each sweep gives
// its moves in its own order, so the backward ones are read from the end.
pub fn list_changes(
  network: Network,
  forward: Sweep,
  backward: Sweep,
  forward_moves: [Move],
  backward_moves: [Move],
) -> List<Change> {
  var changes = List<Change>(), next = 0, left = backward_moves.size
  while next < forward_moves.size or left > 0 {
    is_forward_first = left == 0
      or (next < forward_moves.size
        and network.position(:forward, forward_moves[next].node)
          < network.position(:forward, backward_moves[left - 1].node))
    node = if is_forward_first { forward_moves[next].node } else { backward_moves[left - 1].node }

    after = times_at(forward, backward, node)
    var before = after
    if next < forward_moves.size and forward_moves[next].node == node {
      before.earliest = forward_moves[next].before
      next += 1
    }

    if left > 0 and backward_moves[left - 1].node == node {
      before.latest = -backward_moves[left - 1].before
      left -= 1
    }

    changes.push(Change { node, before, after })
  }

  changes
}
