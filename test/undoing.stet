// Long series of edits that are tried and taken back.

import critpath { Change, Effect, Node, Plan, Schedule }
import random { Rng }
import ./tools/series { add_buffer, confirm_fresh, nodes_of, tightest, timed }
import /bench/plans { circuit, pipeline }
import /tests/helpers { confirm, ladder, undo }

const tasks = 200_000

fn gives_back(effects: [Effect], changes: [Change]) -> Bool {
  effects.size == changes.size and every at, change in changes {
    effects[at] == :changed(Change { ..change, before: change.after, after: change.before })
  }
}

fn try_shorter_delays(name: Str, take plan: Plan, edit rng: Rng) {
  var schedule = Schedule.new(plan), editing = 0s, undoing = 0s, slow_rounds = 0
  first = tightest(schedule)
  for _ in 0..500 {
    path = tightest(schedule)
    confirm(path == first, "the {name}'s critical path")
    edge = path.edges[rng.below(path.edges.size)]

    start = Clock.monotonic()
    changes = schedule.set_delay(edge, schedule.plan().edges[edge].delay / 2)
    edited = Clock.monotonic()
    effects = undo(edit schedule)
    (there, back) = (edited - start, Clock.monotonic() - edited)
    (editing, undoing) = (editing + there, undoing + back)
    slow_rounds += Int(back > there * 2)
    confirm(gives_back(effects, changes), "the report of taking a delay back in the {name}")
  }

  Console.print("a delay in the {name}: {editing / 500} to set, {undoing / 500} to take back")

  // A busy machine can upset the totals, but not most of the rounds.
  confirm(slow_rounds < 250, "taking a delay back in the {name} is too slow")
}

// Node 0 is the finish. Task i is node i + 1, and has edge i.
fn try_without_a_task() {
  var plan = Plan { nodes: [Node { deadline: 400_000 }] }
  for task in 0..tasks { plan.add_edge(plan.add_node(release: 0), 0, tasks + task) }

  var schedule = Schedule.new(plan)
  timed("trying without a task", tasks, _ => {
    confirm(nodes_of(schedule.remove_node(tasks)) == [tasks, 0], "the report of removing the task")
    confirm(tightest(schedule).slack == 2, "the slack without the task")
    confirm(nodes_of(undo(edit schedule)) == [tasks, 0], "the report of bringing the task back")
    path = tightest(schedule)
    confirm(path.edges == [tasks - 1] and path.slack == 1, "the path of the task")
  })

  timed("trying without every task", 3, _ => {
    schedule.revise(List.filled_by(tasks, task => :remove_node(task + 1)) + [:release(0, 0)])
    confirm(undo(edit schedule).size == tasks + 1, "the report of bringing every task back")
  })

  confirm_fresh(schedule)
}

fn try_buffers(name: Str, take plan: Plan, edit rng: Rng) {
  edges = plan.edges.size
  var schedule = Schedule.new(plan)
  slack = tightest(schedule).slack
  timed("trying a buffer in the {name}", 100_000, _ => {
    buffer = schedule.next_node()
    add_buffer(edit schedule, rng.below(edges))
    removal = Effect.removed(buffer, schedule.times(buffer))
    confirm(undo(edit schedule) == [removal], "the report of taking a buffer back")
  })

  confirm(tightest(schedule).slack == slack, "the slack without the buffers")
  confirm_fresh(schedule)
}

// A side job leads into a long chain near its start, and is tried at the far end instead. So each
// edit and each taking back has to change the order of the nodes.
fn try_moving_a_job() {
  var plan = ladder(tasks, [0], release: 0, deadline: 0)
  (job, step) = (plan.add_node(release: 0), plan.add_node())
  plan.add_edge(job, step, 0)
  plan.add_edge(step, 1, 0)

  var schedule = Schedule.new(plan)
  timed("trying a job elsewhere", tasks, _ => {
    schedule.revise([
      :remove_node(step),
      :no_release(job),
      :add_edge(tasks - 1, job, 0),
      :deadline(job, 0),
    ])
    confirm(nodes_of(undo(edit schedule)) == [step], "the report of moving a job back")
  })

  confirm_fresh(schedule)
}

fn main() {
  var rng = random.new(1)
  for (name, plan) in [
    ("circuit", circuit(edit rng, 40, 25_000)),
    ("pipeline", pipeline(edit rng, 100, 2000)),
  ] {
    try_shorter_delays(name, plan, edit rng)
    try_buffers(name, plan, edit rng)
  }

  try_without_a_task()
  try_moving_a_job()
}
