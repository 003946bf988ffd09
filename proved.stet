// The package's laws about several calls. This file is only here for its claims, and has no
// "pub module" line, so users can't import it.

import ./critpath { Path, Schedule, same_plan_same_times }
import ./engine/answers { is_path }

// Whatever edits a schedule has had, its times are those of a new schedule of its plan.
pub fn equals_a_fresh_calculation(schedule: Schedule, node: Int) {
  require 0 <= node < schedule.plan().nodes.size
  claim if Schedule.new(schedule.plan()) returns fresh { schedule.times(node) == fresh.times(node) }

  proof if Schedule.new(schedule.plan()) returns fresh {
    same_plan_same_times(schedule, fresh, node)
  }
}

// The paths through a node are listed from least slack to most, each exactly once. The node's slack
// is that of the first, so it's the delay that the node can absorb before some path is late.
pub fn list_paths_through(schedule: Schedule, node: Int) -> List<Path> {
  require 0 <= node < schedule.plan().nodes.size
  tested claim every path: Path {
    result.has(path) == (is_path(schedule.plan(), path) and path.nodes.has(node))
  }

  tested claim is_in_order_once_each(result)
  tested claim result.first() is some(tightest) and tightest.slack == schedule.slack(node)

  schedule.paths_through(node).list()
}

// So are the paths of the whole plan.
pub fn list_paths(schedule: Schedule) -> List<Path> {
  tested claim every path: Path { result.has(path) == is_path(schedule.plan(), path) }
  tested claim is_in_order_once_each(result)

  schedule.paths().list()
}

spec fn is_in_order_once_each(paths: [Path]) -> Bool {
  every j in 0..paths.size {
    every i in 0..j { paths[i].slack <= paths[j].slack and paths[i] != paths[j] }
  }
}
