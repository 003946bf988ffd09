// Checks a whole plan, for a new schedule. A loop is found as the nodes are ordered, in order.stet.

import parallel
import ./degrees { Degrees, marks_targets }
import ./plan {
  Edge, Plan, check_edge, check_limits, delay_limit, is_delay_allowed, is_in_range, is_well_formed,
  removed_edge,
}
import ./threads { block_size }

pub fn check_edges(plan: Plan) {
  claim if succeeds {
    every edge in plan.edges {
      is_valid_edge(edge, plan.nodes.size, delay_limit(plan.nodes.size))
    }
  }

  (size, limit) = (plan.nodes.size, plan.max_delay())
  faults = parallel.filled_by(plan.edges.size.ceil_div(block_size), block => {
    first_fault(plan.edges, block, size, limit)
  })

  for fault in faults {
    if fault is some(edge) { check_edge(plan, edge) }
  }

  prove every number, edge in plan.edges {
    faults[number / block_size] is none and is_valid_edge(edge, size, limit)
  }
}

fn first_fault(edges: [Edge], block: Size, node_count: Int, limit: Int) -> Int? {
  claim if result is some(number) {
    0 <= number < edges.size and not is_valid_edge(edges[number], node_count, limit)
  } else {
    every number, edge in edges {
      number / block_size != block or is_valid_edge(edge, node_count, limit)
    }
  }

  for number in block * block_size..min((block + 1) * block_size, edges.size) {
    if not is_valid_edge(edges[number], node_count, limit) { return number }
  }

  none
}

inline fn is_valid_edge(edge: Edge, node_count: Int, limit: Int) -> Bool {
  (0 <= edge.from < node_count
      and 0 <= edge.to < node_count
      and is_delay_allowed(edge.delay, limit))
    or edge == removed_edge
}

// Checks the release times and the deadlines, and returns the nodes that no edge leaves.
pub fn check_nodes(plan: Plan, degrees: Degrees) -> List<u32> {
  proved require every edge in plan.edges {
    is_valid_edge(edge, plan.nodes.size, delay_limit(plan.nodes.size))
  }

  proved require marks_targets(degrees.inputs, plan.edges, :forward)
  proved require marks_targets(degrees.outputs, plan.edges, :backward)
  claim if succeeds { is_checked(plan) }

  var ends = List<u32>()
  for number, node in plan.nodes {
    invariant number <= degrees.inputs.size and number <= degrees.outputs.size

    check_limits(number, node, degrees.inputs[number] == 0, degrees.outputs[number] == 0)
    if degrees.outputs[number] == 0 { ends.push(u32(number)) }
  }

  ends
}

// The rest of this file is for proofs, and is never compiled.

pub spec fn is_checked(plan: Plan) -> Bool {
  opaque
  is_well_formed(plan) and is_in_range(plan)
}
