import critpath { Node, Plan, Schedule, Times }
import random
import ./helpers { ladder }
import ./model
import ./samples { Spread, diamond, random_plan, times_of }

test "the longer route decides the times where two meet" {
  schedule = Schedule.new(diamond())
  expect times_of(schedule).map(times => times.earliest) == [0, 3, 2, 7]
  expect times_of(schedule).map(times => times.latest) == [3, 6, 8, 10]
  expect schedule.slack(1) == 3 and schedule.slack(2) == 6
}

test "a missed deadline gives a negative slack" {
  expect Schedule.new(ladder(2, [5], 1, 8)).slack(1) == -3
}

test "a node with no edges lies between its own release time and deadline" {
  schedule = Schedule.new(Plan { nodes: [Node { release: -2, deadline: 5 }] })
  expect schedule.times(0) == Times { earliest: -2, latest: 5 }
}

test "the largest numbers that are accepted don't overflow" {
  steps = each(1, 2, 1000)
  sign = each(1, -1)
  delay = sign * ((1 << 62) / (steps + 1))
  schedule = Schedule.new(ladder(steps, [delay], sign * (1 << 61), -sign * (1 << 61)))
  for node in 0..=steps {
    expect schedule.slack(node) == -sign * (1 << 62) - steps * delay
  }
}

test "times agree with the model" (seed: u64, spread: Spread) {
  var rng = random.new(seed)
  plan = random_plan(edit rng, spread)
  expect times_of(Schedule.new(plan)) == model.all_times(plan)
}
