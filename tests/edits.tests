import critpath { Edit, Problem, Schedule }
import random
import ./helpers { ladder }
import ./model
import ./samples { Spread, diamond, random_edits, random_plan, times_of }

test "a shorter delay hands the lead to the other route" {
  var schedule = Schedule.new(diamond())
  schedule.set_delay(2, 0)
  expect times_of(schedule).map(times => times.earliest) == [0, 3, 2, 4]
  expect times_of(schedule).map(times => times.latest) == [6, 10, 8, 10]
}

test "a release time moves the earliest times, and a deadline moves the latest" {
  var schedule = Schedule.new(diamond())
  schedule.set_release(0, 1)
  schedule.set_deadline(3, 20)
  expect times_of(schedule).map(times => times.earliest) == [1, 4, 3, 8]
  expect times_of(schedule).map(times => times.latest) == [13, 16, 18, 20]
}

test "a batch with a bad edit changes nothing" {
  cases: List<(Edit, Problem)> = [
    (:delay(4, 1), :no_such_edge(4)),
    (:delay(-1, 1), :no_such_edge(-1)),
    (:delay(1, (1 << 60) + 1), :delay_out_of_range(1)),
    (:delay(1, Int.min_value()), :delay_out_of_range(1)),
    (:release(4, 1), :no_such_node(4)),
    (:release(3, 1), :not_a_start(3)),
    (:release(0, (1 << 61) + 1), :time_out_of_range(0)),
    (:deadline(-1, 1), :no_such_node(-1)),
    (:deadline(0, 1), :not_an_end(0)),
    (:deadline(3, Int.min_value()), :time_out_of_range(3)),
  ]

  for (bad, problem) in cases {
    var schedule = Schedule.new(diamond()), refusal: Problem? = none
    _ = schedule.apply([:delay(0, 9), bad]) catch e { refusal = e }
    expect refusal == problem and schedule.plan() == diamond()
    expect times_of(schedule) == model.all_times(diamond())
  }
}

test "an edit can swing from one end of the range to the other" {
  limit = (1 << 62) / 3
  var schedule = Schedule.new(ladder(2, [limit], 1 << 61, -(1 << 61)))
  schedule.apply([
    :delay(0, -limit),
    :delay(1, -limit),
    :release(0, -(1 << 61)),
    :deadline(2, 1 << 61),
  ])
  expect schedule.slack(1) == (1 << 62) + 2 * limit
}

test "after any edits, times agree with the model" (seed: u64, spread: Spread) {
  var rng = random.new(seed), plan = random_plan(edit rng, spread), schedule = Schedule.new(plan)
  for _ in 0..12 {
    edits = random_edits(edit rng, plan, spread)
    schedule.apply(edits)
    model.apply(edit plan, edits)
    expect schedule.plan() == plan and times_of(schedule) == model.all_times(plan)
  }
}
