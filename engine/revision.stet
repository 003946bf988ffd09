// The edits that can change a plan's shape, and what the claims mean by them.

import ./plan {
  Edge, Edit, Node, Plan, delay_limit, edited_by_all, has_same_nodes, has_times_in_range, is_edge,
  is_in_range, is_node, is_padded, is_valid_edit, is_well_formed, max_count, removed_edge,
  removed_node,
}

// These aren't cases of `Edit`, since more of those would break the programs that match on one.
pub type Revision =
  | add_node(Node)
  | add_edge(Int, Int, Int)  // The node that it's from, the node that it's to, and its delay.
  | remove_node(Int)         // This removes the node's edges too.
  | remove_edge(Int)
  | delay(Int, Int)  // These three hold an edge or a node, and then its new value.
  | release(Int, Int)
  | deadline(Int, Int)
  | no_release(Int)
  | no_deadline(Int)

// The same batch as edits of numbers, unless it does anything else.
pub fn as_edits(revisions: [Revision]) -> List<Edit>? {
  claim if result is some(edits) {
    are_same_batch(edits, revisions)
  } else {
    not only_sets_numbers(revisions)
  }

  var edits = List<Edit>()
  for revision in revisions {
    edits.push(match revision {
      :delay(edge, delay) => :delay(edge, delay)
      :release(node, time) => :release(node, time)
      :deadline(node, time) => :deadline(node, time)
      else => return none
    })
  }

  edits
}

// The rest of this file is for proofs, and is never compiled.

pub spec fn only_sets_numbers(revisions: [Revision]) -> Bool {
  every revision in revisions { revision is :delay(_, _) | :release(_, _) | :deadline(_, _) }
}

pub spec fn are_same_batch(edits: [Edit], revisions: [Revision]) -> Bool {
  edits.size == revisions.size
    and every at, change in edits { revisions[at] == revision_for(change) }
}

spec fn revision_for(change: Edit) -> Revision {
  match change {
    :delay(edge, delay) => :delay(edge, delay)
    :release(node, time) => :release(node, time)
    :deadline(node, time) => :deadline(node, time)
  }
}

// Whether a batch keeps to the rules.
pub spec fn is_valid_batch(plan: Plan, revisions: [Revision]) -> Bool {
  are_valid_in_turn(plan, revisions) and is_valid_plan(revised_by_all(plan, revisions))
}

pub spec fn are_valid_in_turn(plan: Plan, revisions: [Revision]) -> Bool {
  every at, revision in revisions {
    is_valid_revision(revised_by_all(plan, revisions[..at]), revision)
  }
}

// Whether it names things that exist, and has its values in range.
pub spec fn is_valid_revision(plan: Plan, revision: Revision) -> Bool {
  limit = delay_limit(plan.nodes.size)
  match revision {
    :add_node(node) => plan.nodes.size < max_count and has_times_in_range(node)
    :add_edge(from, to, delay) => plan.edges.size < max_count
      and is_node(plan, from)
      and is_node(plan, to)
      and delay.abs() <= limit
    :remove_node(node) | :no_release(node) | :no_deadline(node) => is_node(plan, node)
    :remove_edge(edge) => is_edge(plan, edge)
    :delay(edge, delay) => is_edge(plan, edge) and delay.abs() <= limit
    :release(node, time) | :deadline(node, time) => is_node(plan, node) and time.abs() <= 1 << 61
  }
}

pub spec fn is_valid_plan(plan: Plan) -> Bool {
  is_well_formed(plan) and is_in_range(plan) and not has_loop(plan)
}

pub spec fn has_loop(plan: Plan) -> Bool {
  opaque
  any edges: List<Int> { is_loop(plan, edges) }
}

// Whether each of these edges leads to the next, and the last leads to the first.
pub spec fn is_loop(plan: Plan, edges: [Int]) -> Bool {
  edges.size > 0
    and (every edge in edges { is_edge(plan, edge) })
    and (every at in 1..edges.size { plan.edges[edges[at - 1]].to == plan.edges[edges[at]].from })
    and plan.edges[edges[edges.size - 1]].to == plan.edges[edges[0]].from
}

// The plan as it is after a revision.
pub spec fn revised(plan: Plan, revision: Revision) -> Plan {
  if not is_valid_revision(plan, revision) { return plan }

  var next = plan
  match revision {
    :add_node(node) => next.nodes = plan.nodes + [node]
    :add_edge(from, to, delay) => next.edges = plan.edges + [Edge { from, to, delay }]
    :remove_node(node) => {
      next.nodes[node] = removed_node
      next.edges = plan.edges.map(edge => if edge.from == node or edge.to == node {
        removed_edge
      } else {
        edge
      })
    }
    :remove_edge(edge) => next.edges[edge] = removed_edge
    :delay(edge, delay) => next.edges[edge].delay = delay
    :release(node, time) => next.nodes[node].release = time
    :deadline(node, time) => next.nodes[node].deadline = time
    :no_release(node) => next.nodes[node].release = none
    :no_deadline(node) => next.nodes[node].deadline = none
  }

  next
}

pub spec fn revised_by_all(plan: Plan, revisions: [Revision]) -> Plan {
  last = revisions.last() else return plan
  revised(revised_by_all(plan, revisions[..revisions.size - 1]), last)
}

// Whether each of a plan's numbers still means what it did: none is dropped or comes back into use,
// and an edge joins the nodes that it did.
pub spec fn keeps_numbers(before: Plan, after: Plan) -> Bool {
  before.nodes.size <= after.nodes.size
    and before.edges.size <= after.edges.size
    and (every node in 0..before.nodes.size { is_node(before, node) or not is_node(after, node) })
    and every number, was in before.edges {
      now = after.edges[number]
      now == removed_edge or (was != removed_edge and now.from == was.from and now.to == was.to)
    }
}

pub proof fn padding_keeps_the_shape(plan: Plan, earlier: Plan) {
  require is_padded(plan, earlier) and is_well_formed(earlier) and not has_loop(earlier)
  claim is_well_formed(plan) and not has_loop(plan)
}

// Edits of numbers mean the same as revisions, and a batch of revisions is no more lenient.
pub proof fn edits_are_revisions(plan: Plan, edits: [Edit], revisions: [Revision]) {
  require is_well_formed(plan) and are_same_batch(edits, revisions)

  spec after = revised_by_all(plan, revisions)
  claim if every change in edits { is_valid_edit(plan, change) } {
    are_valid_in_turn(plan, revisions)
      and after == edited_by_all(plan, edits)
      and keeps_numbers(plan, after)
  } else {
    not is_valid_batch(plan, revisions)
  }

  numbers_keep_the_shape(plan, edits, revisions)
}

proof fn numbers_keep_the_shape(plan: Plan, edits: [Edit], revisions: [Revision]) {
  require is_well_formed(plan) and are_same_batch(edits, revisions)
  decreases edits.size

  spec after = revised_by_all(plan, revisions)
  claim has_same_shape(plan, after)
  claim are_valid_in_turn(plan, revisions)
    == every revision in revisions { is_valid_revision(plan, revision) }
  claim if are_valid_in_turn(plan, revisions) {
    after == edited_by_all(plan, edits) and every change in edits { has_time_for(after, change) }
  }

  if edits.size > 0 {
    numbers_keep_the_shape(plan, edits[..edits.size - 1], revisions[..edits.size - 1])
  }
}

spec fn has_same_shape(before: Plan, after: Plan) -> Bool {
  has_same_nodes(before, after)
    and before.edges.size == after.edges.size
    and every number, was in before.edges {
      now = after.edges[number]
      now.from == was.from and now.to == was.to and (now == removed_edge) == (was == removed_edge)
    }
}

// Whether the plan has any release time or deadline that an edit sets.
spec fn has_time_for(plan: Plan, change: Edit) -> Bool {
  match change {
    :delay(_, _) => true
    :release(node, _) => (plan.nodes.get(node) else Node {}).release is not none
    :deadline(node, _) => (plan.nodes.get(node) else Node {}).deadline is not none
  }
}
