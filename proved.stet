// The package's laws about several calls. This file is only here for its claims, and has no
// "pub module" line, so users can't import it.

import ./critpath { Path, Schedule }
import ./engine/answers { is_path }

// Whatever edits a schedule has had, its times are those of a new schedule of its plan.
pub fn equals_a_fresh_calculation(schedule: Schedule, node: Int) {
  require 0 <= node < schedule.plan().nodes.size
  tested claim if Schedule.new(schedule.plan()) returns fresh {
    schedule.times(node) == fresh.times(node)
  }
}

// A node is no earlier than its release time and its edges make it, and no later than its deadline
// and its edges allow.
pub fn times_respect_the_plan(schedule: Schedule, node: Int) {
  require 0 <= node < schedule.plan().nodes.size

  spec plan = schedule.plan()
  spec times = schedule.times(node)

  tested claim if plan.nodes[node].release is some(release) {
    times.earliest == release
  } else {
    any edge in plan.edges {
      edge.to == node and times.earliest == schedule.times(edge.from).earliest + edge.delay
    }
  }

  tested claim if plan.nodes[node].deadline is some(deadline) {
    times.latest == deadline
  } else {
    any edge in plan.edges {
      edge.from == node and times.latest == schedule.times(edge.to).latest - edge.delay
    }
  }

  tested claim every edge in plan.edges {
    if edge.to == node {
      times.earliest >= schedule.times(edge.from).earliest + edge.delay
    }
  }

  tested claim every edge in plan.edges {
    if edge.from == node { times.latest <= schedule.times(edge.to).latest - edge.delay }
  }
}

// The paths through a node are listed from least slack to most, each exactly once. The node's slack
// is that of the first, so it's the delay that the node can absorb before some path is late.
pub fn list_paths_through(schedule: Schedule, node: Int) -> List<Path> {
  require 0 <= node < schedule.plan().nodes.size
  tested claim every path: Path {
    result.has(path) == (is_path(schedule.plan(), path) and path.nodes.has(node))
  }

  tested claim is_in_order_once_each(result)
  tested claim result.first() is some(tightest) and tightest.slack == schedule.slack(node)

  schedule.paths_through(node).list()
}

// So are the paths of the whole plan.
pub fn list_paths(schedule: Schedule) -> List<Path> {
  tested claim every path: Path { result.has(path) == is_path(schedule.plan(), path) }
  tested claim is_in_order_once_each(result)

  schedule.paths().list()
}

spec fn is_in_order_once_each(paths: [Path]) -> Bool {
  every j in 0..paths.size {
    every i in 0..j { paths[i].slack <= paths[j].slack and paths[i] != paths[j] }
  }
}
