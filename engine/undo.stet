// Remembers how to take an edit back, and takes it back.

import ./answers { Effect }
import ./checks { is_checked }
import ./effects { are_exact, list_effects }
import ./plan { Edit, Plan, can_restore, edited_by_all, is_restored, is_valid_edit, removed_node }
import ./proposal { Patch }
import ./timing { Timing }

// The opposite of an edit. For the proofs, it has the plan as it was before that edit.
pub data Undo { opposite: Opposite, earlier: ProofOnly<Plan> }

// Numbers aren't set back by a patch, since only a loose network can take one, and that's slower.
pub type Opposite = numbers(List<Edit>) | shape(Patch)

// Takes back edits that are about to be made. Each value is set to what it is before all of them,
// so their order doesn't matter.
pub fn Undo.of_edits(plan: Plan, edits: [Edit]) -> Undo {
  proved require is_checked(plan) and every change in edits { is_valid_edit(plan, change) }
  claim result.earlier == plan
  claim result.opposite is :numbers(opposites)
    and sets_back(opposites, edited_by_all(plan, edits), plan)
  claim never panics

  opposites = edits.map(change => opposite_of(plan, change))
  proof opposites_set_back(plan, edits, opposites)
  Undo { opposite: :numbers(opposites), earlier: proof_only(plan) }
}

inline fn opposite_of(plan: Plan, change: Edit) -> Edit {
  proved require is_valid_edit(plan, change)
  claim is_opposite(result, plan, change)
  claim never panics

  match change {
    :delay(edge, _) => :delay(edge, plan.edges[edge].delay)
    :release(node, _) => :release(node, plan.nodes[node].release else panic("it's a start"))
    :deadline(node, _) => :deadline(node, plan.nodes[node].deadline else panic("it's an end"))
  }
}

// Makes the opposite edit, and reports its effect.
pub fn Undo.make(self, edit timing: Timing) -> List<Effect> {
  proved require @fits(timing)
  claim succeeds == can_restore(@earlier, (old timing).network.plan)
  claim timing.network.layout == (old timing).network.layout
  claim if succeeds {
    is_restored(timing.network.plan, @earlier, (old timing).network.plan)
      and are_exact(result, old timing, timing)
  } else {
    identical(timing, old timing)
  }

  match @opposite {
    :numbers(edits) => {
      outcome = timing.apply(edits)
      list_effects(timing, outcome, proof_only(old timing))
    }
    :shape(patch) => timing.restore(patch, @earlier)
  }
}

// The rest of this file is for proofs, and is never compiled.

// Whether the opposite edit leads from this timing's plan to the earlier one.
pub spec fn Undo.fits(self, timing: Timing) -> Bool {
  match @opposite {
    :numbers(edits) => sets_back(edits, timing.network.plan, @earlier)
    :shape(patch) =>
      timing.network.layout is :loose and patch.takes_back(timing.network.plan, @earlier)
  }
}

pub spec fn sets_back(edits: [Edit], plan: Plan, earlier: Plan) -> Bool {
  edited_by_all(plan, edits) == earlier and every change in edits { is_valid_edit(plan, change) }
}

// Whether an edit sets the same value as a change, to what that is in the plan.
spec fn is_opposite(opposite: Edit, plan: Plan, change: Edit) -> Bool {
  match (opposite, change) {
    (:delay(edge, delay), :delay(same, _)) => edge == same and plan.edges.get(edge)?.delay == delay
    (:release(node, time), :release(same, _)) =>
      node == same and (plan.nodes.get(node) else removed_node).release == time
    (:deadline(node, time), :deadline(same, _)) =>
      node == same and (plan.nodes.get(node) else removed_node).deadline == time
    else => false
  }
}

// Whether two plans differ only in values that these edits set.
spec fn differs_only_by(plan: Plan, base: Plan, edits: [Edit]) -> Bool {
  plan.nodes.size == base.nodes.size
    and plan.edges.size == base.edges.size
    and (every number, edge in plan.edges {
      was = base.edges[number]
      edge.from == was.from
        and edge.to == was.to
        and (edge.delay == was.delay
          or any change in edits { change is :delay(each, _) and each == number })
    })
    and every number, node in plan.nodes {
      was = base.nodes[number]
      (node.release == was.release
          or any change in edits { change is :release(each, _) and each == number })
        and (node.deadline == was.deadline
          or any change in edits { change is :deadline(each, _) and each == number })
    }
}

proof fn opposites_set_back(plan: Plan, edits: [Edit], opposites: [Edit]) {
  require is_checked(plan) and every change in edits { is_valid_edit(plan, change) }
  require opposites.size == edits.size
    and every at, change in edits { is_opposite(opposites[at], plan, change) }
  claim sets_back(opposites, edited_by_all(plan, edits), plan)

  edits_set_their_values(plan, edits)
  opposites_leave_the_rest(plan, edits, opposites, edits.size)
}

proof fn edits_set_their_values(plan: Plan, edits: [Edit]) {
  require is_checked(plan) and every change in edits { is_valid_edit(plan, change) }
  decreases edits.size

  spec after = edited_by_all(plan, edits)
  claim differs_only_by(after, plan, edits)
  claim every change: Edit { is_valid_edit(after, change) == is_valid_edit(plan, change) }

  if edits.size > 0 { edits_set_their_values(plan, edits[..edits.size - 1]) }
}

// Once some of the opposites have been made, only the values of the later edits can differ.
proof fn opposites_leave_the_rest(plan: Plan, edits: [Edit], opposites: [Edit], done: Int) {
  require differs_only_by(edited_by_all(plan, edits), plan, edits) and 0 <= done <= edits.size
  require opposites.size == edits.size
    and every at, change in edits { is_opposite(opposites[at], plan, change) }
  decreases done
  claim differs_only_by(
    edited_by_all(edited_by_all(plan, edits), opposites[..done]),
    plan,
    edits[done..],
  )

  if done > 0 { opposites_leave_the_rest(plan, edits, opposites, done - 1) }
}
