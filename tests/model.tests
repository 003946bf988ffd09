// A slow, plain model of SPEC.md, which works everything out by listing every path. It uses the
// package's data types and none of its code.

import critpath { Change, Edit, Path, Plan, Times, removed_node }

// A path from a start to an end.
pub data Walk { nodes: List<Int>, edges: List<Int> }

pub fn all_walks(plan: Plan) -> List<Walk> {
  var finished = List<Walk>(), open = List<Walk>()
  for node in 0..plan.nodes.size {
    if plan.nodes[node] == removed_node { continue }
    if not plan.edges.any(edge => edge.to == node) { open.push(Walk { nodes: [node], edges: [] }) }
  }

  while open.pop() is some(walk) {
    last = walk.nodes[walk.edges.size]
    if not plan.edges.any(edge => edge.from == last) { finished.push(walk) }
    for number, edge in plan.edges {
      if edge.from == last {
        open.push(Walk { nodes: walk.nodes + [edge.to], edges: walk.edges + [number] })
      }
    }
  }

  finished
}

// The times that a walk would give to its node at this step, if there were no other walks.
fn times_along(plan: Plan, walk: Walk, step: Int) -> Times {
  release = plan.nodes[walk.nodes[0]].release else panic("a start has a release time")
  deadline = plan.nodes[walk.nodes[walk.edges.size]].deadline else panic("an end has a deadline")
  Times {
    earliest: release + walk.edges[..step].sum(edge => plan.edges[edge].delay),
    latest: deadline - walk.edges[step..].sum(edge => plan.edges[edge].delay),
  }
}

pub fn all_times(plan: Plan) -> List<Times> {
  var times =
    List.filled(plan.nodes.size, Times { earliest: Int.min_value(), latest: Int.max_value() })
  for walk in all_walks(plan) {
    for step, node in walk.nodes {
      along = times_along(plan, walk, step)
      times[node].earliest = max(times[node].earliest, along.earliest)
      times[node].latest = min(times[node].latest, along.latest)
    }
  }

  times
}

pub fn all_paths(plan: Plan) -> List<Path> {
  all_walks(plan).map(walk => {
    start = times_along(plan, walk, 0)
    Path { slack: start.latest - start.earliest, nodes: walk.nodes, edges: walk.edges }
  })
}

pub fn apply(edit plan: Plan, edits: [Edit]) {
  for change in edits {
    match change {
      :delay(edge, delay) => plan.edges[edge].delay = delay
      :release(node, time) => plan.nodes[node].release = time
      :deadline(node, time) => plan.nodes[node].deadline = time
    }
  }
}

// The nodes whose times differ between two plans, in the order of their numbers.
pub fn changes(before: Plan, after: Plan) -> List<Change> {
  was = all_times(before)
  now = all_times(after)
  List
    .filled_by(now.size, node => Change { node, before: was[node], after: now[node] })
    .filter(change => change.before != change.after)
}
