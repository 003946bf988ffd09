// Runs the package and its plain version side by side, and fails if their answers differ.

import critpath { Change, Edit, Path, Plan, Schedule }
import ./helpers { confirm }
import ./plain/schedule as plain

pub type Pair { pub readonly fast: Schedule, slow: plain.Schedule }

pub fn Pair.new(plan: Plan) -> Pair {
  Pair { fast: Schedule.new(plan), slow: plain.Schedule.new(plan) }
}

pub fn Pair.apply(edit self, edits: [Edit]) -> ignorable List<Change> {
  changes = @fast.apply(edits)
  wanted = @slow.apply(edits).sorted_by(change => change.node)
  confirm(changes.sorted_by(change => change.node) == wanted, "a report")
  changes
}

pub fn Pair.compare_times(self) {
  confirm(@fast.plan() == @slow.plan(), "the plan")
  for node in 0..@fast.plan().nodes.size {
    confirm(@fast.times(node) == @slow.times(node), "times")
  }
}

// Compares the first paths through a node, or in the whole plan. Ties may come in another order, so
// it asks for the same slacks, and for real paths that are all different.
pub fn Pair.compare_paths(self, through: Int?, count: Int) {
  var fast = if through is some(node) { @fast.paths_through(node) } else { @fast.paths() }
  var slow = if through is some(node) { @slow.paths_through(node) } else { @slow.paths() }
  var seen = Set<(Int, List<Int>)>()
  for listed in 0..count {
    next = fast.next()
    confirm(next?.slack == slow.next()?.slack, "a path's slack")
    path = next else return
    confirm(is_real(@slow.plan(), path), "a path")
    if through is some(node) { confirm(path.nodes.has(node), "the chosen node") }
    seen.add((path.nodes[0], path.edges))
    confirm(seen.size == listed + 1, "each path once")
  }
}

fn is_real(plan: Plan, path: Path) -> Bool {
  if path.nodes.size != path.edges.size + 1 { return false }
  release = plan.nodes[path.nodes[0]].release else return false
  deadline = plan.nodes[path.nodes[path.edges.size]].deadline else return false
  path.edges.map(edge => plan.edges[edge].from) == path.nodes[..path.edges.size]
    and path.edges.map(edge => plan.edges[edge].to) == path.nodes[1..]
    and path.slack == deadline - release - path.edges.sum(edge => plan.edges[edge].delay)
}
