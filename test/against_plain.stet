// Does a tuner's work with both the package and its plain version, on plans that are large enough
// for the package to use threads.

import critpath { Edit, Plan }
import random { Rng }
import /bench/plans { circuit, pipeline }
import /tests/pair { Pair }

// Delays are drawn from 0 up to the spread.
fn tune(take plan: Plan, spread: Int, edit rng: Rng) {
  for edit edge in plan.edges { edge.delay = rng.below(spread) }

  var pair = Pair.new(plan)
  for _ in 0..10 {
    path = pair.fast.paths().first() else panic("the plan has a path")
    edge = path.edges[rng.below(path.edges.size)]
    pair.apply([:delay(edge, pair.fast.plan().edges[edge].delay * 3 / 4)])
    for _ in 0..100 {
      pair.apply([:delay(rng.below(plan.edges.size), rng.below(spread))])
    }

    var batch = List.filled_by(100, _ => Edit.delay(rng.below(plan.edges.size), rng.below(spread)))
    batch.push(:release(path.nodes[0], rng.below(spread)))
    batch.push(:deadline(path.nodes[path.edges.size], rng.below(spread)))
    pair.apply(batch)
    pair.compare_paths(rng.below(plan.nodes.size), 500)
  }

  pair.compare_times()
  pair.compare_paths(none, 20_000)
}

fn main() {
  var rng = random.new(1)
  for spread in [10, 100_000, 1 << 33] {
    for plan in [circuit(edit rng, 40, 2500), pipeline(edit rng, 15, 5000)] {
      var shuffled = plan
      rng.shuffle(edit shuffled.edges)
      tune(plan, spread, edit rng)
      tune(shuffled, spread, edit rng)
    }
  }
}
