import random
import ./tests/samples { Spread, random_edits, random_plan }

test "times depend on the plan alone" (seed: u64, spread: Spread) {
  var rng = random.new(seed), edited = Schedule.new(random_plan(edit rng, spread))
  for change in random_edits(edit rng, edited.plan(), spread) {
    match change {
      :delay(edge, delay) => edited.set_delay(edge, delay)
      :release(node, time) => edited.set_release(node, time)
      :deadline(node, time) => edited.set_deadline(node, time)
    }
  }

  fresh = Schedule.new(edited.plan())
  for node in 0..fresh.plan().nodes.size {
    proof same_plan_same_times(edited, fresh, node)
    expect edited.times(node) == fresh.times(node)
  }
}
