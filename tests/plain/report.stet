// A node's times, and the report of those that an edit changed.

import /engine/answers { Change, Times }
import ./network { Network }
import ./sweep { Move, Sweep, lists_moves }

pub fn times_at(forward: Sweep, backward: Sweep, node: Int) -> Times {
  Times { earliest: forward.lengths[node], latest: -backward.lengths[node] }
}

// Merges what the two sweeps have just moved into one list, in the forward order. Each sweep gives
// its moves in its own order, so the backward ones are read from the end. Only proofs use `was`.
pub fn list_changes(
  network: Network,
  forward: Sweep,
  backward: Sweep,
  forward_moves: [Move],
  backward_moves: [Move],
  was: ProofOnly<Lengths>,
) -> List<Change> {
  proved require forward.lengths.size == network.plan.nodes.size
    and backward.lengths.size == network.plan.nodes.size
  proved require lists_moves(network, :forward, forward_moves, was.forward, forward.lengths)
  proved require lists_moves(network, :backward, backward_moves, was.backward, backward.lengths)
  proved require forward.direction is :forward and backward.direction is :backward
  proved require forward.is_bounded(network) and backward.is_bounded(network)
  proved require every length in was.backward { length > Int.min_value() }
  spec now = Lengths { forward: forward.lengths, backward: backward.lengths }
  claim every change in result { is_true_change(change, was, now) }
  claim every node in 0..network.plan.nodes.size {
    if differs(was, now, node) {
      any change in result { change.node == node }
    }
  }

  claim is_in_order(network, result)
  claim never panics

  var changes = List<Change>(), next = 0, left = backward_moves.size
  spec var reached = 0
  while next < forward_moves.size or left > 0 {
    invariant every at, move in forward_moves {
      (at < next) == (network.position_of(:forward, move.node) < reached)
    }

    invariant every at, move in backward_moves {
      (at >= left) == (network.position_of(:forward, move.node) < reached)
    }

    invariant every change in changes { network.position_of(:forward, change.node) < reached }
    invariant every other in 0..network.plan.nodes.size {
      if differs(was, now, other) and network.position_of(:forward, other) < reached {
        any change in changes { change.node == other }
      }
    }

    decreases forward_moves.size - next + left

    is_forward_first = left == 0
      or (next < forward_moves.size
        and network.position(:forward, forward_moves[next].node)
          < network.position(:forward, backward_moves[left - 1].node))
    node = if is_forward_first { forward_moves[next].node } else { backward_moves[left - 1].node }

    after = times_at(forward, backward, node)
    var before = after
    if next < forward_moves.size and forward_moves[next].node == node {
      before.earliest = forward_moves[next].before
      next += 1
    }

    if left > 0 and backward_moves[left - 1].node == node {
      before.latest = -backward_moves[left - 1].before
      left -= 1
    }

    changes.push(Change { node, before, after })
    spec reached = network.position_of(:forward, node) + 1
  }

  changes
}

// Both sweeps' lengths at one moment. Only the claims use this, and the definitions below.
pub data Lengths { forward: List<Int>, backward: List<Int> }

pub spec fn differs(was: Lengths, now: Lengths, node: Int) -> Bool {
  was.forward.get(node) != now.forward.get(node) or was.backward.get(node) != now.backward.get(node)
}

pub spec fn has_times(lengths: Lengths, node: Int, times: Times) -> Bool {
  0 <= node < lengths.forward.size
    and node < lengths.backward.size
    and times.earliest == lengths.forward[node]
    and times.latest == -lengths.backward[node]
}

pub spec fn is_true_change(change: Change, was: Lengths, now: Lengths) -> Bool {
  has_times(was, change.node, change.before)
    and has_times(now, change.node, change.after)
    and change.before != change.after
}

pub spec fn is_in_order(network: Network, changes: [Change]) -> Bool {
  every j in 0..changes.size {
    every i in 0..j {
      network.position_of(:forward, changes[i].node)
        < network.position_of(:forward, changes[j].node)
    }
  }
}
