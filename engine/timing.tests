import random
import /tests/model
import /tests/samples { Spread, random_edits, random_plan }

test "reports and the tightest end agree with the model" (
  seed: u64,
  spread: Spread,
  layout: Layout,
) {
  var rng = random.new(seed), plan = random_plan(edit rng, spread)
  var timing = Timing.new(plan, layout)
  for _ in 0..6 {
    edits = random_edits(edit rng, plan, spread)
    before = plan
    model.apply(edit plan, edits)
    was = copy timing
    outcome = timing.apply(edits)
    changes = report.list_changes(timing, outcome, proof_only(was))
    expect changes.sorted_by(change => change.node) == model.changes(before, plan)
    expect timing.ends.ranking.best()?.length
      == model.all_paths(plan).map(path => -path.slack).max()
  }
}
