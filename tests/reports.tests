import critpath { Change, Schedule, Times }
import random
import ./model
import ./samples { Spread, diamond, random_edits, random_plan }

test "an edit off the longest route is reported only where it shows" {
  var schedule = Schedule.new(diamond())
  expect schedule.set_delay(1, 4) == [
    Change {
      node: 2,
      before: Times { earliest: 2, latest: 8 },
      after: Times { earliest: 4, latest: 8 },
    },
  ]
}

test "edits that cancel out report nothing" {
  var schedule = Schedule.new(diamond())
  expect schedule.set_delay(0, 3) == [] and schedule.apply([]) == []
  expect schedule.apply([:delay(0, 50), :release(0, 9), :delay(0, 3), :release(0, 0)]) == []
}

test "a node whose times both move is reported once, even if its slack stays" {
  var schedule = Schedule.new(diamond())
  expect schedule.apply([:delay(0, 4), :delay(2, 3)]) == [
    Change {
      node: 1,
      before: Times { earliest: 3, latest: 6 },
      after: Times { earliest: 4, latest: 7 },
    },
  ]
}

test "reports agree with the model, and follow the edges" (seed: u64, spread: Spread) {
  var rng = random.new(seed), plan = random_plan(edit rng, spread), schedule = Schedule.new(plan)
  for _ in 0..12 {
    edits = random_edits(edit rng, plan, spread)
    before = plan
    model.apply(edit plan, edits)
    changes = schedule.apply(edits)
    expect changes.sorted_by(change => change.node) == model.changes(before, plan)

    for walk in model.all_walks(plan) {
      expect changes.filter_map(change => walk.nodes.find(change.node)).is_sorted()
    }
  }
}
