// Counts the edges at each of a plan's nodes.

import ./plan { Edge, Plan, removed_edge }
import ./threads { both }
import ./walks { Direction, target_of }

// How many edges lead to each node, and how many leave it.
pub data Degrees { inputs: List<u32>, outputs: List<u32> }

// How many items ahead a loop asks for memory that it will read at random.
pub const lookahead = 32

pub fn count_degrees(plan: Plan) -> Degrees {
  claim marks_targets(result.inputs, plan.edges, :forward)
  claim marks_targets(result.outputs, plan.edges, :backward)

  (inputs, outputs) =
    both(plan, () => count_inputs(plan, :forward), () => count_inputs(plan, :backward))
  Degrees { inputs, outputs }
}

inline fn count_inputs(plan: Plan, direction: Direction) -> List<u32> {
  claim marks_targets(result, plan.edges, direction)

  var counts = List.filled(plan.nodes.size, u32(0))
  for number, edge in plan.edges {
    if plan.edges.get(number + lookahead) is some(later) {
      counts.prefetch(direction.target(later))
    }

    plan.edges.prefetch(number + 8 * lookahead)
    if edge != removed_edge { counts[direction.target(edge)] += 1 }
  }

  counts
}

// The rest of this file is for proofs, and is never compiled.

// Whether the counts that aren't 0 are those of the nodes that the edges reach.
pub spec fn marks_targets(counts: [u32], edges: [Edge], direction: Direction) -> Bool {
  every node, count in counts {
    (count > 0) == any edge in edges { target_of(edge, direction) == node }
  }
}
