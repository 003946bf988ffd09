// What a schedule tells its user.

import ./plan { Plan, is_edge, is_padded, is_well_formed }

// `earliest` is the soonest that a node can happen, and `latest` is the last time at which it can
// happen without making an end miss its deadline.
pub data Times { earliest: Int, latest: Int }

// The delay that the node can absorb. If it's negative, a deadline is already missed by that much.
pub fn Times.slack(self) -> Int { @latest - @earliest }

pub data Change { node: Int, before: Times, after: Times }

// What `revise`, a call that adds or removes, or `undo` did to a node. An added node comes with the
// times that it has, and a removed one with those that it had. A node that comes back is added.
pub type Effect = added(Int, Times) | removed(Int, Times) | changed(Change)

pub fn Effect.node(self) -> Int {
  match self {
    :added(node, _) | :removed(node, _) => node
    :changed(change) => change.node
  }
}

// A path from a start to an end. `edges[i]` leads from `nodes[i]` to `nodes[i + 1]`. The slack is
// the end's deadline, less the start's release time and the edges' delays.
pub data Path { slack: Int, nodes: List<Int>, edges: List<Int> }

// Whether this is a path of the plan from a start to an end, with the slack that it says it has.
pub spec fn is_path(plan: Plan, path: Path) -> Bool {
  if path.nodes.size != path.edges.size + 1 { return false }
  start = plan.nodes.get(path.nodes[0]) else return false
  end = plan.nodes.get(path.nodes[path.edges.size]) else return false
  release = start.release else return false
  deadline = end.deadline else return false
  path.slack == deadline - release - total_delay(plan, path.edges)
    and every at, edge in path.edges {
      0 <= edge < plan.edges.size
        and plan.edges[edge].from == path.nodes[at]
        and plan.edges[edge].to == path.nodes[at + 1]
    }
}

pub spec fn total_delay(plan: Plan, edges: [Int]) -> Int {
  edges.sum(edge => plan.edges.get(edge)?.delay else 0)
}

pub proof fn padding_keeps_the_path(plan: Plan, earlier: Plan, path: Path) {
  require is_padded(plan, earlier) and is_well_formed(earlier)
  claim is_path(plan, path) == is_path(earlier, path)

  if is_path(plan, path) { path_has_no_removed_edge(plan, path, path.edges.size) }
}

proof fn path_has_no_removed_edge(plan: Plan, path: Path, count: Int) {
  require is_well_formed(plan) and is_path(plan, path) and 0 <= count <= path.edges.size
  decreases count
  claim path.nodes[count] >= 0 and every at in 0..count { is_edge(plan, path.edges[at]) }

  if count > 0 { path_has_no_removed_edge(plan, path, count - 1) }
}
