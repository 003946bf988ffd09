import critpath { Change, Effect, Problem, Schedule, Times }
import random
import ./model
import ./samples { Spread, crowded_plan, random_edits, random_plan, times_of }
import ./shapes { at, first_times, opening }

fn moved_back(node: Int, before: Times) -> Effect {
  :changed(Change { node, before, after: first_times[node] })
}

fn undo(edit schedule: Schedule) -> List<Effect> {
  schedule.undo() else panic("there's an edit to take back")
}

test "one step" {
  var schedule = opening()
  expect schedule.undo() is none

  schedule.set_delay(2, 52)
  expect undo(edit schedule)
    == [moved_back(0, at(0, -2)), moved_back(3, at(52, 50)), moved_back(4, at(62, 60))]
  expect schedule.plan().edges[2].delay == 35
  expect schedule.undo() is none and schedule.plan() == opening().plan()
}

test "the last accepted edit" {
  var schedule = opening()
  schedule.set_deadline(4, 70)
  plan = copy schedule.plan()
  schedule.apply([:delay(0, 1), :delay(0, 2), :release(0, 3)])
  expect schedule.add_edge(2, 1, 30) fails Problem.cycle([1, 2])
  expect schedule.apply([:delay(1, 0), :delay(5, 0)]) fails Problem.no_such_edge(5)

  before = times_of(schedule)
  after = [at(0, 15), at(20, 35), at(50, 65), at(35, 60), at(55, 70)]
  expect undo(edit schedule).sorted_by(effect => effect.node()) == List.filled_by(5, node => {
    Effect.changed(Change { node, before: before[node], after: after[node] })
  })

  expect schedule.plan() == plan
}

test "an edit that changed nothing" {
  var schedule = opening()
  schedule.set_delay(0, 21)
  if each(true, false) { schedule.set_delay(0, 21) } else { schedule.apply([]) }
  expect undo(edit schedule) == [] and schedule.plan().edges[0].delay == 21
  expect schedule.undo() is none
}

test "taking numbers back agrees with the model" (seed: u64, spread: Spread) {
  var rng = random.new(seed), plan = random_plan(edit rng, spread), schedule = Schedule.new(plan)
  for _ in 0..12 {
    (before, edits) = (plan, random_edits(edit rng, plan, spread))
    schedule.apply(edits)
    model.apply(edit plan, edits)
    if rng.below(2) == 0 { continue }

    expect undo(edit schedule).sorted_by(effect => effect.node()) == model.effects(plan, before)
    plan = copy before
    expect schedule.plan() == plan and times_of(schedule) == model.all_times(plan)
  }
}

test "taking numbers back leaves tied paths in their order" (seed: u64, spread: Spread) {
  var rng = random.new(seed), schedule = Schedule.new(crowded_plan(edit rng, spread % 3))
  before = schedule
  for _ in 0..5 {
    schedule.apply(random_edits(edit rng, schedule.plan(), spread))
    schedule.undo()
  }

  expect times_of(schedule) == times_of(before)
  var paths = schedule.paths(), wanted = before.paths()
  for _ in 0..40 { expect paths.next() == wanted.next() }
}
