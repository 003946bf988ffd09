// A slow, plain model of SPEC.md, which works everything out by listing every path. It uses the
// package's data types and none of its code.

import critpath {
  Change, Edge, Edit, Effect, Path, Plan, Problem, Revision, Times, removed_edge, removed_node,
}

// A path from a start to an end.
pub data Walk { nodes: List<Int>, edges: List<Int> }

pub fn all_walks(plan: Plan) -> List<Walk> {
  var finished = List<Walk>(), open = List<Walk>()
  for node in 0..plan.nodes.size {
    if plan.nodes[node] == removed_node { continue }
    if not plan.edges.any(edge => edge.to == node) { open.push(Walk { nodes: [node], edges: [] }) }
  }

  while open.pop() is some(walk) {
    last = walk.nodes[walk.edges.size]
    if not plan.edges.any(edge => edge.from == last) { finished.push(walk) }
    for number, edge in plan.edges {
      if edge.from == last {
        open.push(Walk { nodes: walk.nodes + [edge.to], edges: walk.edges + [number] })
      }
    }
  }

  finished
}

// The times that a walk would give to its node at this step, if there were no other walks.
fn times_along(plan: Plan, walk: Walk, step: Int) -> Times {
  release = plan.nodes[walk.nodes[0]].release else panic("a start has a release time")
  deadline = plan.nodes[walk.nodes[walk.edges.size]].deadline else panic("an end has a deadline")
  Times {
    earliest: release + walk.edges[..step].sum(edge => plan.edges[edge].delay),
    latest: deadline - walk.edges[step..].sum(edge => plan.edges[edge].delay),
  }
}

pub fn all_times(plan: Plan) -> List<Times> {
  var times =
    List.filled(plan.nodes.size, Times { earliest: Int.min_value(), latest: Int.max_value() })
  for walk in all_walks(plan) {
    for step, node in walk.nodes {
      along = times_along(plan, walk, step)
      times[node].earliest = max(times[node].earliest, along.earliest)
      times[node].latest = min(times[node].latest, along.latest)
    }
  }

  times
}

pub fn all_paths(plan: Plan) -> List<Path> {
  all_walks(plan).map(walk => {
    start = times_along(plan, walk, 0)
    Path { slack: start.latest - start.earliest, nodes: walk.nodes, edges: walk.edges }
  })
}

pub fn apply(edit plan: Plan, edits: [Edit]) {
  for change in edits {
    match change {
      :delay(edge, delay) => plan.edges[edge].delay = delay
      :release(node, time) => plan.nodes[node].release = time
      :deadline(node, time) => plan.nodes[node].deadline = time
    }
  }
}

pub fn has_node(plan: Plan, node: Int) -> Bool {
  (plan.nodes.get(node) else removed_node) != removed_node
}

pub fn has_edge(plan: Plan, edge: Int) -> Bool {
  (plan.edges.get(edge) else removed_edge) != removed_edge
}

fn is_time(time: Int?) -> Bool { i128(time else 0).abs() <= 1 << 61 }

fn is_delay(plan: Plan, delay: Int) -> Bool { i128(delay).abs() * plan.nodes.size <= 1 << 62 }

// Makes revisions until one has a problem at its turn, and returns that.
pub fn revise(edit plan: Plan, revisions: [Revision]) -> Problem? {
  for revision in revisions {
    if problem_with(plan, revision) is some(problem) { return problem }
    match revision {
      :add_node(node) => plan.nodes.push(node)
      :add_edge(from, to, delay) => plan.edges.push(Edge { from, to, delay })
      :remove_node(node) => {
        plan.nodes[node] = removed_node
        for edit edge in plan.edges {
          if edge.from == node or edge.to == node { edge = removed_edge }
        }
      }
      :remove_edge(edge) => plan.edges[edge] = removed_edge
      :delay(edge, delay) => plan.edges[edge].delay = delay
      :release(node, time) => plan.nodes[node].release = time
      :deadline(node, time) => plan.nodes[node].deadline = time
      :no_release(node) => plan.nodes[node].release = none
      :no_deadline(node) => plan.nodes[node].deadline = none
    }
  }

  none
}

// The plan that taking back should leave: the earlier one, with any later numbers used up.
pub fn taken_back(earlier: Plan, now: Plan) -> Plan {
  Plan {
    nodes: List.filled_by(now.nodes.size, node => earlier.nodes.get(node) else removed_node),
    edges: List.filled_by(now.edges.size, edge => earlier.edges.get(edge) else removed_edge),
  }
}

fn problem_with(plan: Plan, revision: Revision) -> Problem? {
  match revision {
    :add_node(node) if not (is_time(node.release) and is_time(node.deadline)) =>
      :time_out_of_range(plan.nodes.size)
    :add_edge(from, _, _) if not has_node(plan, from) => :no_such_node(from)
    :add_edge(_, to, _) if not has_node(plan, to) => :no_such_node(to)
    :add_edge(_, _, delay) if not is_delay(plan, delay) => :delay_out_of_range(plan.edges.size)
    :remove_edge(edge) | :delay(edge, _) if not has_edge(plan, edge) => :no_such_edge(edge)
    :delay(edge, delay) if not is_delay(plan, delay) => :delay_out_of_range(edge)
    :remove_node(node) | :no_release(node) | :no_deadline(node) if not has_node(plan, node) =>
      :no_such_node(node)
    :release(node, _) | :deadline(node, _) if not has_node(plan, node) => :no_such_node(node)
    :release(node, time) | :deadline(node, time) if not is_time(time) => :time_out_of_range(node)
    else => none
  }
}

// All that's wrong with the plan that a batch leaves, other than its loops.
pub fn faults(plan: Plan) -> List<Problem> {
  var found = List<Problem>()
  for number, edge in plan.edges {
    if not is_delay(plan, edge.delay) { found.push(:delay_out_of_range(number)) }
  }

  for number, node in plan.nodes {
    if node == removed_node { continue }
    is_start = not plan.edges.any(edge => edge.to == number)
    is_end = not plan.edges.any(edge => edge.from == number)
    if is_start and node.release is none { found.push(:missing_release(number)) }
    if is_end and node.deadline is none { found.push(:missing_deadline(number)) }
    if not is_start and node.release is not none { found.push(:not_a_start(number)) }
    if not is_end and node.deadline is not none { found.push(:not_an_end(number)) }
  }

  found
}

// Whether each of these nodes leads to the next, and the last leads to the first.
pub fn is_loop(plan: Plan, nodes: [Int]) -> Bool {
  not nodes.is_empty() and Set.of(nodes).size == nodes.size and every at, node in nodes {
    plan.edges.any(edge => edge.from == node and edge.to == nodes[(at + 1) % nodes.size])
  }
}

pub fn has_loop(plan: Plan) -> Bool {
  // An edge can't be in a loop if no other leads to it.
  var edges = plan.edges.filter(edge => edge != removed_edge)
  while edges.find_where(edge => not edges.any(other => other.to == edge.from)) is some(at) {
    _ = edges.remove(at)
  }

  not edges.is_empty()
}

// The nodes that were added, removed or changed between two plans, in the order of their numbers.
pub fn effects(before: Plan, after: Plan) -> List<Effect> {
  (was, now) = (all_times(before), all_times(after))
  var found = List<Effect>()
  for node in 0..after.nodes.size {
    match (has_node(before, node), has_node(after, node)) {
      (false, true) => found.push(:added(node, now[node]))
      (true, false) => found.push(:removed(node, was[node]))
      (true, true) if was[node] != now[node] =>
        found.push(:changed(Change { node, before: was[node], after: now[node] }))
      else => {}
    }
  }

  found
}

// The nodes whose times differ between two plans, in the order of their numbers.
pub fn changes(before: Plan, after: Plan) -> List<Change> {
  was = all_times(before)
  now = all_times(after)
  List
    .filled_by(now.size, node => Change { node, before: was[node], after: now[node] })
    .filter(change => change.before != change.after)
}
