// Series of edits in plans where each of many tasks leads to each of many finishes.

import critpath { Change, Edit, Node, Plan, Schedule }
import random { Rng }
import ./tools/series { tightest, timed }
import /tests/helpers { at, confirm }

// This leaves room for a busy machine. To scan each finish's edges at each edit takes 20s or more.
const time_limit = 12s

// Each start leads to each end, with a delay of 1. The starts come first.
fn all_to_all(releases: [Int], deadlines: [Int]) -> Plan {
  var plan = Plan { nodes: releases.map(release => Node { release }) }
  for deadline in deadlines { plan.add_node(deadline: deadline) }
  for start in 0..releases.size {
    for end in releases.size..plan.nodes.size { plan.add_edge(start, end, 1) }
  }

  plan
}

fn tied_tasks(tasks: Size, finishes: Size) {
  var schedule = Schedule.new(all_to_all(List.filled(tasks, 0), List.filled(finishes, 10)))
  timed("{tasks} tied tasks and {finishes} finishes", tasks - 1, task => {
    change = Change { node: task, before: at(0, 9), after: at(-1, 9) }
    confirm(schedule.set_release(task, -1) == [change], "the report of tied task {task}")
  }, limit: time_limit)

  path = tightest(schedule)
  confirm(path.nodes[0] == tasks - 1 and path.slack == 9, "the path of the last tied task")
}

fn tasks_without_ties() {
  var schedule =
    Schedule.new(all_to_all(List.filled_by(4000, task => task), List.filled(1000, 5000)))
  finishes = List.filled_by(1000, finish => 4000 + finish)
  confirm(tightest(schedule).slack == 1000, "the first slack")
  timed("tasks without ties", 3999, round => {
    task = 3999 - round
    nodes = schedule.set_release(task, -1).map(change => change.node)
    confirm(nodes.sorted() == [task] + finishes, "the report of task {task}")
  }, limit: time_limit)

  confirm(finishes.all(finish => schedule.times(finish) == at(1, 5000)), "the finishes' times")
}

fn the_mirror_image() {
  var schedule =
    Schedule.new(all_to_all(List.filled(1000, 0), List.filled_by(4000, end => 5000 - end)))
  starts = List.filled_by(1000, start => start)
  timed("the mirror image", 3999, round => {
    end = 1000 + 3999 - round
    nodes = schedule.set_deadline(end, 5001).map(change => change.node)
    confirm(nodes.sorted() == starts + [end], "the report of end {end}")
  }, limit: time_limit)

  confirm(starts.all(start => schedule.times(start) == at(0, 4999)), "the starts' times")
}

// What an edit does to a task. Each of these makes it revisit every finish.
type Trend = break_ties | shorten_the_longest | overtake

// What else happens to the schedule: nothing, or a first edit of its shape, or now and then a batch
// that moves every task, or an edit after each to a task that holds nothing up.
type Company = alone | reshaping | batches | idle_edits

// In the mirror image, the tasks are ends, and each finish is a start that leads to them all.
data Case { is_mirrored: Bool, trend: Trend, company: Company }

const rounds = 120

// This many times as long leaves room for a busy machine.
const allowance = 10

fn Case.move(self, task: Int, time: Int) -> Edit {
  if @is_mirrored { :deadline(task, -time) } else { :release(task, time) }
}

// The tasks come first.
fn Case.schedule(self, tasks: Size) -> Schedule {
  var plan = all_to_all(List.filled(tasks, 0), List.filled(200, 0))
  if @is_mirrored {
    for edit node in plan.nodes {
      node = Node { release: node.deadline, deadline: node.release }
    }

    for edit edge in plan.edges { swap(edit edge.from, edit edge.to) }
  }

  var schedule = Schedule.new(plan)
  if @company is :reshaping { schedule.add_node(release: 0, deadline: 0) }
  schedule
}

// A busy machine can upset the total, but not most of the rounds.
fn median_time<E>(
  edit schedule: Schedule,
  prepare: fn(edit Schedule, Int) -> Edit fails E,
) -> Duration {
  var times = List<Duration>()
  for round in 0..rounds {
    change = prepare(edit schedule, round)
    start = Clock.monotonic()
    schedule.apply([change])
    times.push(Clock.monotonic() - start)
  }

  times.sorted()[rounds / 2]
}

fn Case.time_an_edit(self, tasks: Size) -> Duration {
  var schedule = @schedule(tasks)
  step = if @trend is :shorten_the_longest { 1 } else { 0 }
  median_time(edit schedule, (edit edited, round) => {
    if round == 0 or (@company is :batches and round % 20 == 0) {
      edited.apply(
        List.filled_by(tasks, task => @move(task, round - (task - round).floor_mod(tasks) * step))
      )
    }

    if @company is :idle_edits { edited.apply([@move(tasks - 1, -tasks - round)]) }
    @move(round, if @trend is :overtake { round + 1 } else { -tasks })
  })
}

// Fewer tasks shouldn't make an edit much slower than it is with 4,096.
fn any_number_of_tasks(case: Case, edit rng: Rng) {
  usual = case.time_an_edit(4096)
  for tasks in [127, 128 + rng.below(900), 1024 + rng.below(3000), 4095] {
    time = case.time_an_edit(tasks)
    Console.print("{case}: {time} with {tasks} tasks, and {usual} with 4096")
    confirm(time < usual * allowance, "{case} is too slow with {tasks} tasks")
  }
}

// An edit that revisits no finish only has to read the task's edges, however many tasks there are
// and whatever edits came before.
fn idle_edits(is_mirrored: Bool) {
  case = Case { is_mirrored, trend: :overtake, company: :alone }
  var times = List<Duration>()
  for tasks in [10, 4000] {
    var schedule = case.schedule(tasks)
    for round in 0..5000 {
      schedule.apply([if round < 1000 { case.move(0, round) } else { case.move(1, -round) }])
    }

    times.push(median_time(edit schedule, (edit _, round) => case.move(1, -round)))
  }

  confirm(times[1] <= (times[0] + 1us) * 5, "edits that hold nothing up are too slow: {times}")
}

fn main() {
  tied_tasks(4000, 1000)
  tied_tasks(2000, 2000)
  tasks_without_ties()
  the_mirror_image()

  var rng = random.new(1)
  for is_mirrored in [false, true] {
    idle_edits(is_mirrored)
    for trend in Trend.all {
      for company in Company.all {
        any_number_of_tasks(Case { is_mirrored, trend, company }, edit rng)
      }
    }
  }
}
