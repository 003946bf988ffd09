// Series of edits in plans where each of many tasks leads to each of many finishes.

import critpath { Change, Node, Plan, Schedule, Times }
import ./reshaping { confirm, tightest, timed }

// This leaves room for a busy machine. To scan each finish's edges at each edit takes 20s or more.
const time_limit = 12s

// Each start leads to each end, with a delay of 1. The starts come first.
fn all_to_all(releases: [Int], deadlines: [Int]) -> Plan {
  var plan = Plan { nodes: releases.map(release => Node { release }) }
  for deadline in deadlines { plan.add_node(deadline: deadline) }
  for start in 0..releases.size {
    for end in releases.size..plan.nodes.size { plan.add_edge(start, end, 1) }
  }

  plan
}

fn at(earliest: Int, latest: Int) -> Times { Times { earliest, latest } }

fn tied_tasks(tasks: Size, finishes: Size) {
  var schedule = Schedule.new(all_to_all(List.filled(tasks, 0), List.filled(finishes, 10)))
  timed("{tasks} tied tasks and {finishes} finishes", tasks - 1, task => {
    change = Change { node: task, before: at(0, 9), after: at(-1, 9) }
    confirm(schedule.set_release(task, -1) == [change], "the report of tied task {task}")
  }, limit: time_limit)

  path = tightest(schedule)
  confirm(path.nodes[0] == tasks - 1 and path.slack == 9, "the path of the last tied task")
}

fn tasks_without_ties() {
  var schedule =
    Schedule.new(all_to_all(List.filled_by(4000, task => task), List.filled(1000, 5000)))
  finishes = List.filled_by(1000, finish => 4000 + finish)
  confirm(tightest(schedule).slack == 1000, "the first slack")
  timed("tasks without ties", 3999, round => {
    task = 3999 - round
    nodes = schedule.set_release(task, -1).map(change => change.node)
    confirm(nodes.sorted() == [task] + finishes, "the report of task {task}")
  }, limit: time_limit)

  confirm(finishes.all(finish => schedule.times(finish) == at(1, 5000)), "the finishes' times")
}

fn the_mirror_image() {
  var schedule =
    Schedule.new(all_to_all(List.filled(1000, 0), List.filled_by(4000, end => 5000 - end)))
  starts = List.filled_by(1000, start => start)
  timed("the mirror image", 3999, round => {
    end = 1000 + 3999 - round
    nodes = schedule.set_deadline(end, 5001).map(change => change.node)
    confirm(nodes.sorted() == starts + [end], "the report of end {end}")
  }, limit: time_limit)

  confirm(starts.all(start => schedule.times(start) == at(0, 4999)), "the starts' times")
}

fn main() {
  tied_tasks(4000, 1000)
  tied_tasks(2000, 2000)
  tasks_without_ties()
  the_mirror_image()
}
