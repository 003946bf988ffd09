// Remembers how to take an edit back, and takes it back.

import ./answers { Effect }
import ./plan { Edit, Plan, is_valid_edit }
import ./proposal { Patch }
import ./timing { Timing }

// The opposite of an edit.
pub type Undo = numbers(List<Edit>) | shape(Patch)

// The opposite of edits that are about to be made. Each sets a value to what it is before all of
// them, so their order doesn't matter.
pub fn Undo.of_edits(plan: Plan, edits: [Edit]) -> Undo {
  proved require every change in edits { is_valid_edit(plan, change) }
  claim never panics

  :numbers(edits.map(change => opposite(plan, change)))
}

inline fn opposite(plan: Plan, change: Edit) -> Edit {
  match change {
    :delay(edge, _) => :delay(edge, plan.edges[edge].delay)
    :release(node, _) => :release(node, plan.nodes[node].release else panic("it's a start"))
    :deadline(node, _) => :deadline(node, plan.nodes[node].deadline else panic("it's an end"))
  }
}

// Makes the opposite edit, and reports its effect.
pub fn Undo.make(self, edit timing: Timing) -> List<Effect> {
  match self {
    :numbers(edits) => timing.apply_for_effects(edits)
    :shape(patch) => timing.restore(patch)
  }
}
