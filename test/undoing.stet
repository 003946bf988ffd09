// Long series of edits that are tried and taken back.

import critpath { Change, Effect, Path, Plan, Schedule }
import random { Rng }
import /bench/plans { circuit, pipeline }

data Failure { what: Text }

fn confirm(holds: Bool, what: Str) {
  if not holds { fail Failure { what } }
}

fn tightest(schedule: Schedule) -> Path { schedule.paths().first() else panic("it has a path") }

fn undo(edit schedule: Schedule) -> List<Effect> {
  schedule.undo() else panic("there's an edit to take back")
}

fn gives_back(effects: [Effect], changes: [Change]) -> Bool {
  effects.size == changes.size and every at, change in changes {
    effects[at] == :changed(Change { ..change, before: change.after, after: change.before })
  }
}

fn try_shorter_delays(name: Str, take plan: Plan, edit rng: Rng) {
  var schedule = Schedule.new(plan), editing = 0s, undoing = 0s, slow_rounds = 0
  first = tightest(schedule)
  for _ in 0..500 {
    path = tightest(schedule)
    confirm(path == first, "the {name}'s critical path")
    edge = path.edges[rng.below(path.edges.size)]

    start = Clock.monotonic()
    changes = schedule.set_delay(edge, schedule.plan().edges[edge].delay / 2)
    edited = Clock.monotonic()
    effects = undo(edit schedule)
    (there, back) = (edited - start, Clock.monotonic() - edited)
    (editing, undoing) = (editing + there, undoing + back)
    slow_rounds += Int(back > there * 2)
    confirm(gives_back(effects, changes), "the report of taking a delay back in the {name}")
  }

  Console.print("a delay in the {name}: {editing / 500} to set, {undoing / 500} to take back")

  // A busy machine can upset the totals, but not most of the rounds.
  confirm(slow_rounds < 250, "taking a delay back in the {name} is too slow")
}

fn main() {
  var rng = random.new(1)
  try_shorter_delays("circuit", circuit(edit rng, 40, 25_000), edit rng)
  try_shorter_delays("pipeline", pipeline(edit rng, 100, 2000), edit rng)
}
