// Asks for the tightest path, shortens it and asks again, 200,000 times, where 200,000 tasks meet.

import critpath { Edit, Node, Path, Paths, Plan, Schedule }
import /tests/helpers { confirm }

const tasks = 200_000
const deadline = 400_000

// This leaves room for a busy machine. To scan the tasks for each list takes a minute or more.
const time_limit = 10s

type Case = distinct | tied | ten_paths | mirrored | after_a_batch | many_ends

// Node 0 is where the tasks meet. A task's number is that of its edge.
fn plan_for(case: Case) -> Plan {
  var plan = Plan {
    nodes: [if case is :mirrored { Node { release: 0 } } else { Node { deadline } }],
  }

  for task in 0..tasks {
    delay = if case is :tied { tasks } else { tasks + task }
    if case is :mirrored {
      plan.add_edge(0, plan.add_node(deadline: deadline), delay)
    } else {
      plan.add_edge(plan.add_node(release: 0), 0, delay)
    }
  }

  if case is :many_ends {
    plan.nodes[0].deadline = none
    for end in 0..tasks { plan.add_edge(0, plan.add_node(deadline: deadline + end), 0) }
  }

  plan
}

fn first_few(take paths: Paths, count: Size) -> List<Path> {
  List.filled_by(count, _ => paths.next() else panic("each task is a path"))
}

fn ask(schedule: Schedule, case: Case, round: Int) -> List<Path> {
  match case {
    :ten_paths => first_few(schedule.paths(), 10)
    :mirrored => first_few(schedule.paths_through(0), 1)
    :many_ends => first_few(schedule.paths_through(1 + tasks + round), 1)
    else => first_few(schedule.paths(), 1)
  }
}

fn is_right(paths: [Path], case: Case, round: Int) -> Bool {
  (task, slack) = (paths[0].edges[0], paths[0].slack)
  match case {
    :distinct | :mirrored => task == tasks - 1 - round and slack == round + 1
    :tied => slack == tasks
    :ten_paths => paths.map(path => path.slack)
      == List.filled_by(10, at => if round + at < tasks { round + at + 1 } else { deadline })
    :after_a_batch => task == round and slack == round + 1
    :many_ends => task == tasks - 1 and slack == round + 1
  }
}

fn is_quick(case: Case) -> Bool {
  start = Clock.monotonic()
  var schedule = Schedule.new(plan_for(case)), is_done = List.filled(tasks, false)
  if case is :after_a_batch {
    schedule.apply(List.filled_by(tasks, task => Edit.delay(task, deadline - 1 - task)))
  }

  for round in 0..tasks {
    if Clock.monotonic() - start > time_limit { return false }
    paths = ask(schedule, case, round)
    confirm(is_right(paths, case, round), "{case}: the paths of round {round}")
    if case is :many_ends { continue }

    task = paths[0].edges[0]
    confirm(not replace(edit is_done[task], true), "{case}: task {task} came twice")
    schedule.set_delay(task, 0)
  }

  Console.print("{case}: {Clock.monotonic() - start}")
  true
}

fn main() {
  slow = Case.all.filter(case => not is_quick(case))
  confirm(slow.is_empty(), "too slow: {slow}")
}
