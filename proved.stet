// The package's laws about several calls. This file is only here for its claims, and has no
// "pub module" line, so users can't import it.

import ./critpath {
  Edit, Path, Paths, Revision, Schedule, has_same_answers, padding_keeps_the_answers,
  same_plan_same_times,
}
import ./engine/answers { is_path }

// Whatever edits a schedule has had, its times are those of a new schedule of its plan.
pub fn equals_a_fresh_calculation(schedule: Schedule, node: Int) {
  require schedule.has_node(node)
  claim if Schedule.new(schedule.plan()) returns fresh { schedule.times(node) == fresh.times(node) }

  proof if Schedule.new(schedule.plan()) returns fresh {
    same_plan_same_times(schedule, fresh, node)
  }
}

// An edit of numbers can always be taken back, and then the plan and the answers are as they were.
pub fn apply_and_undo(edit schedule: Schedule, edits: [Edit]) {
  claim succeeds
  claim schedule.plan() == (old schedule).plan() and has_same_answers(old schedule, schedule)

  _ = schedule.apply(edits) catch _ { return }
  schedule.undo()
  proof padding_keeps_the_answers(old schedule, schedule)
}

// The answers are as they were after a batch of revisions too. Taking it back can only fail if it
// has added nodes.
pub fn revise_and_undo(edit schedule: Schedule, revisions: [Revision]) {
  claim if succeeds { has_same_answers(old schedule, schedule) }
  claim if fails { schedule.next_node() > (old schedule).next_node() }

  is_accepted = {
    schedule.revise(revisions)
    true
  } catch _ {
    false
  }

  if is_accepted { schedule.undo() }
  proof padding_keeps_the_answers(old schedule, schedule)
}

// The paths through a node are listed from least slack to most, each exactly once. The node's slack
// is that of the first, so it's the delay that the node can absorb before some path is late.
pub fn list_paths_through(schedule: Schedule, node: Int) -> List<Path> {
  require schedule.has_node(node)
  claim every path: Path {
    result.has(path) == (is_path(schedule.plan(), path) and path.nodes.has(node))
  }

  claim is_in_order_once_each(result)
  claim result.first() is some(tightest) and tightest.slack == schedule.slack(node)

  list_all(schedule.paths_through(node))
}

// So are the paths of the whole plan.
pub fn list_paths(schedule: Schedule) -> List<Path> {
  claim every path: Path { result.has(path) == is_path(schedule.plan(), path) }
  claim is_in_order_once_each(result)

  list_all(schedule.paths())
}

spec fn is_in_order_once_each(paths: [Path]) -> Bool {
  every j in 0..paths.size {
    every i in 0..j { paths[i].slack <= paths[j].slack and paths[i] != paths[j] }
  }
}

fn list_all(take paths: Paths) -> List<Path> {
  proved require paths.listed == []
  spec first = old paths
  claim every path: Path { result.has(path) == first.is_wanted(path) }
  claim is_in_order_once_each(result)
  claim if first.chosen().size == 1 {
    result.size > 0 and result[0].slack == first.slack_at(first.chosen()[0])
  }

  var listed = List<Path>()
  loop {
    invariant paths.listed == listed
      and paths.plan() == first.plan()
      and paths.chosen() == first.chosen()
    invariant is_in_order_once_each(listed) and every path in listed { first.is_wanted(path) }
    invariant if listed.is_empty() {
      identical(paths, first)
    } else {
      first.chosen().size != 1 or listed[0].slack == first.slack_at(first.chosen()[0])
    }

    path = paths.next() else return listed
    listed.push(path)
  }
}
