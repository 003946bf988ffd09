import random
import ./tests/samples { Spread, random_edits, random_plan, random_revisions }

test "the laws hold after edits" (seed: u64, spread: Spread) {
  var rng = random.new(seed), schedule = Schedule.new(random_plan(edit rng, spread))
  schedule.apply(random_edits(edit rng, schedule.plan(), spread))
  apply_and_undo(edit schedule, random_edits(edit rng, schedule.plan(), spread))
  var revised = copy schedule
  revise_and_undo(edit revised, random_revisions(edit rng, schedule.plan(), spread))
  node = rng.below(schedule.plan().nodes.size)
  equals_a_fresh_calculation(schedule, node)
  proof critpath.times_respect_the_plan(schedule, node)
  expect 0 < list_paths_through(schedule, node).size <= list_paths(schedule).size
}
