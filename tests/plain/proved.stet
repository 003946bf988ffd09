// The plain version's laws about several calls.

import /engine/answers { Path, is_path }
import ./paths { Paths }
import ./schedule { Schedule, same_plan_same_times }

// Whatever edits a schedule has had, its times are those of a new schedule of its plan.
pub proof fn equals_a_fresh_calculation(schedule: Schedule, node: Int) {
  require 0 <= node < schedule.plan().nodes.size
  claim if Schedule.new(schedule.plan()) returns fresh { schedule.times(node) == fresh.times(node) }

  if Schedule.new(schedule.plan()) returns fresh { same_plan_same_times(schedule, fresh, node) }
}

// A node is no earlier than its release time and its edges make it, and no later than its deadline
// and its edges allow.
pub proof fn times_respect_the_plan(schedule: Schedule, node: Int) {
  require 0 <= node < schedule.plan().nodes.size

  spec plan = schedule.plan()
  spec times = schedule.times(node)

  claim if plan.nodes[node].release is some(release) {
    times.earliest == release
  } else {
    any edge in plan.edges {
      edge.to == node and times.earliest == schedule.times(edge.from).earliest + edge.delay
    }
  }

  claim if plan.nodes[node].deadline is some(deadline) {
    times.latest == deadline
  } else {
    any edge in plan.edges {
      edge.from == node and times.latest == schedule.times(edge.to).latest - edge.delay
    }
  }

  claim every edge in plan.edges {
    if edge.to == node {
      times.earliest >= schedule.times(edge.from).earliest + edge.delay
    }
  }

  claim every edge in plan.edges {
    if edge.from == node { times.latest <= schedule.times(edge.to).latest - edge.delay }
  }
}

// The paths through a node are listed from least slack to most, each exactly once. The node's slack
// is that of the first, so it's the delay that the node can absorb before some path is late.
pub fn list_paths_through(schedule: Schedule, node: Int) -> List<Path> {
  require 0 <= node < schedule.plan().nodes.size
  claim every path: Path {
    result.has(path) == (is_path(schedule.plan(), path) and path.nodes.has(node))
  }

  claim is_in_order_once_each(result)
  claim result.first() is some(tightest) and tightest.slack == schedule.slack(node)

  list_all(schedule.paths_through(node))
}

// So are the paths of the whole plan.
pub fn list_paths(schedule: Schedule) -> List<Path> {
  claim every path: Path { result.has(path) == is_path(schedule.plan(), path) }
  claim is_in_order_once_each(result)

  list_all(schedule.paths())
}

spec fn is_in_order_once_each(paths: [Path]) -> Bool {
  every j in 0..paths.size {
    every i in 0..j { paths[i].slack <= paths[j].slack and paths[i] != paths[j] }
  }
}

fn list_all(take paths: Paths) -> List<Path> {
  proved require paths.listed == []
  spec first = old paths
  claim every path: Path { result.has(path) == first.is_wanted(path) }
  claim is_in_order_once_each(result)
  claim if first.chosen().size == 1 {
    result.size > 0 and result[0].slack == first.slack_at(first.chosen()[0])
  }

  var listed = List<Path>()
  loop {
    invariant paths.listed == listed
      and paths.plan() == first.plan()
      and paths.chosen() == first.chosen()
    invariant is_in_order_once_each(listed) and every path in listed { first.is_wanted(path) }
    invariant if listed.is_empty() {
      identical(paths, first)
    } else {
      first.chosen().size != 1 or listed[0].slack == first.slack_at(first.chosen()[0])
    }

    path = paths.next() else return listed
    listed.push(path)
  }
}
