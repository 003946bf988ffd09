// Lists the nodes that were added, removed or moved, by a batch of revisions or by taking an edit
// back. Only the proofs use `was`, which is the timing before that.

import ./answers { Change, Effect }
import ./lineup { is_among }
import ./network { Network, about_loose }
import ./plan { Plan, has_same_nodes, is_node, removed_node }
import ./proposal { Patch }
import ./report {
  Outcome, differs, draft_changes, has_moved, is_exact, is_move, is_true, lists_positions, place_of,
  position_of,
}
import ./sweep { is_grown, is_returning, lists_returning, unsettled }
import ./timing { Lengths, Timing, about_lengths, removed_node_rests }

// The same report as that of `list_changes`, with an effect for each change.
pub fn list_effects(timing: Timing, outcome: Outcome, was: ProofOnly<Timing>) -> List<Effect> {
  proved require outcome.leads(was, timing)
    and has_same_nodes(was.network.plan, timing.network.plan)
  claim are_exact(result, was, timing)
  claim never panics
  claim terminates

  draft = draft_changes(timing, outcome.forward, outcome.backward, outcome.jobs, was)
  effects = draft.write_effects()
  proof changes_are_effects(draft.changes, effects, was, timing)
  effects
}

// The nodes that a patch is about to remove, with the times that they have.
pub fn list_removed(timing: Timing, patch: Patch) -> List<Effect> {
  proved require patch.fits(timing.network.plan)
  claim lists_removed(result, timing, patch.plan)

  var effects = List<Effect>()
  for number, node in patch.nodes {
    invariant effects.all_distinct(effect => effect.node())
    invariant every effect in effects {
      is_removal(effect, timing, patch.plan) and not _rest.has(effect.node())
    }

    invariant every each in 0..timing.network.plan.nodes.size {
      if is_node(timing.network.plan, each) and not is_node(patch.plan, each) {
        _rest.has(each) or names(effects, each)
      }
    }

    if node == removed_node and timing.network.plan.has_node(number) {
      effects.push(:removed(number, timing.times(number)))
    }
  }

  effects
}

// The positions of the removed nodes that a patch is about to bring back.
pub fn list_returning(network: Network, patch: Patch) -> List<u32> {
  proved require network.layout is :loose and patch.fits(network.plan)
  claim lists_returning(result, network, patch.plan)

  proof about_loose(network)
  var positions = List<u32>()
  for number, node in patch.nodes {
    invariant every position, each in network.nodes {
      if is_returning(network, patch.plan, position) {
        _rest.has(each) or is_among(positions, position)
      }
    }

    if network.plan.nodes.get(number) == removed_node and node != removed_node {
      positions.push(network.positions[number])
    }
  }

  positions
}

// Adds the nodes that remain, given the positions that have moved. Those include all that are new
// or have come back.
pub fn add_remaining(
  edit effects: List<Effect>,
  timing: Timing,
  moved: [Change],
  patch: Patch,
  was: ProofOnly<Timing>,
  start: ProofOnly<Lengths>,
) {
  proved require lists_removed(effects, was, timing.network.plan) and is_revised(was, timing, start)
  proved require lists_positions(moved, start, timing, timing.network.lineup.span())
  proved require patch.fits(was.network.plan) and patch.plan == timing.network.plan
  claim are_exact(effects, was, timing)

  effects.reserve(moved.size)
  for at, change in moved {
    invariant (old effects).is_prefix_of(effects) and are_true_in_order(effects, was, timing)
    invariant every effect in effects {
      effect is :removed(_, _) or every later in at..moved.size {
        timing.network.rank(effect.node()) < timing.network.rank(moved[later].node)
      }
    }

    invariant every done in moved[..at] {
      not is_node(timing.network.plan, done.node) or names(effects, done.node)
    }

    proof about_move(change, was, timing, start)

    // The patch is quicker to read than the plan. A node that stays removed never moves.
    if patch.nodes.get(change.node) == removed_node { continue }
    is_added = change.before.earliest == unsettled
    effects.push(if is_added { :added(change.node, change.after) } else { :changed(change) })
  }

  prove every node in 0..timing.network.plan.nodes.size {
    if is_affected(was, timing, node) { names(effects, node) }
  } by {
    if is_affected(was, timing, node) and is_node(timing.network.plan, node) {
      affected_node_moves(was, timing, start, node)
    }
  }
}

// The rest of this file is for proofs, and is never compiled.

pub spec fn names(effects: [Effect], node: Int) -> Bool {
  any effect in effects { effect.node() == node }
}

pub spec fn is_affected(was: Timing, now: Timing, node: Int) -> Bool {
  (before, after) = (is_node(was.network.plan, node), is_node(now.network.plan, node))
  before != after or (after and differs(was, now, node))
}

pub spec fn is_removal(effect: Effect, was: Timing, plan: Plan) -> Bool {
  effect is :removed(node, times)
    and is_node(was.network.plan, node)
    and not is_node(plan, node)
    and was.has_times(node, times)
}

pub spec fn is_true_effect(effect: Effect, was: Timing, now: Timing) -> Bool {
  (before, after) = (was.network.plan, now.network.plan)
  match effect {
    :removed(_, _) => is_removal(effect, was, after)
    :added(node, times) =>
      not is_node(before, node) and is_node(after, node) and now.has_times(node, times)
    :changed(change) => is_node(before, change.node)
      and is_node(after, change.node)
      and is_true(change, was, now)
      and change.before != change.after
  }
}

pub spec fn lists_removed(effects: [Effect], was: Timing, plan: Plan) -> Bool {
  effects.all_distinct(effect => effect.node())
    and (every effect in effects { is_removal(effect, was, plan) })
    and every node in 0..was.network.plan.nodes.size {
      if is_node(was.network.plan, node) and not is_node(plan, node) { names(effects, node) }
    }
}

pub spec fn are_true_in_order(effects: [Effect], was: Timing, now: Timing) -> Bool {
  (every effect in effects { is_true_effect(effect, was, now) }) and every j in 0..effects.size {
    every i in 0..j {
      (earlier, later) = (effects[i].node(), effects[j].node())
      earlier != later
        and (effects[i] is :removed(_, _)
          or (effects[j] is not :removed(_, _)
            and place_of(now.network, earlier) < place_of(now.network, later)))
    }
  }
}

pub spec fn are_exact(effects: [Effect], was: Timing, now: Timing) -> Bool {
  are_true_in_order(effects, was, now) and every node in 0..now.network.plan.nodes.size {
    if is_affected(was, now, node) { names(effects, node) }
  }
}

// Whether a timing has been revised, and its sweeps began with these lengths.
pub spec fn is_revised(was: Timing, now: Timing, start: Lengths) -> Bool {
  now.network.extends(was.network)
    and is_grown(was.forward.lengths, start.forward, was.network, now.network.plan)
    and is_grown(was.backward.lengths, start.backward, was.network, now.network.plan)
    and start.forward.size == now.network.nodes.size
    and start.backward.size == now.network.nodes.size
}

proof fn about_move(change: Change, was: Timing, now: Timing, start: Lengths) {
  require is_revised(was, now, start) and is_move(change, start, now)

  spec node = change.node
  claim 0 <= node < now.network.plan.nodes.size and now.has_times(node, change.after)
  claim (change.before.earliest == unsettled) == not is_node(was.network.plan, node)
  claim if is_node(was.network.plan, node) {
    was.has_times(node, change.before)
  } else {
    node >= was.network.plan.nodes.size or is_node(now.network.plan, node)
  }

  claim every other in 0..now.network.plan.nodes.size {
    now.network.rank(other) == now.network.lineup.rank_at(now.network.positions[other])
  }

  if node >= was.network.plan.nodes.size { return }
  about_lengths(was.network, was.forward, was.backward, position_of(now, change))

  // A node that stays removed has the same lengths as ever, so it isn't among the moves.
  if not is_node(was.network.plan, node) and not is_node(now.network.plan, node) {
    removed_node_rests(was, node)
    removed_node_rests(now, node)
  }
}

proof fn affected_node_moves(was: Timing, now: Timing, start: Lengths, node: Int) {
  require is_revised(was, now, start) and is_affected(was, now, node)
  require is_node(now.network.plan, node)
  claim now.network.is_placed(node) and has_moved(start, now, now.network.positions[node])
}

// An exact report of changes is an exact one of effects, if no node has come or gone.
proof fn changes_are_effects(changes: [Change], effects: [Effect], was: Timing, now: Timing) {
  require is_exact(changes, was, now) and has_same_nodes(was.network.plan, now.network.plan)
  require effects == changes.map(change => Effect.changed(change))
  claim are_exact(effects, was, now)

  prove every change in changes { is_node(now.network.plan, change.node) } by {
    if not is_node(now.network.plan, change.node) {
      removed_node_rests(was, change.node)
      removed_node_rests(now, change.node)
    }
  }
}
