import critpath { Node, Problem }
import random { Rng }
import /bench/plans { circuit, pipeline }
import ./samples { Spread, crowded_plan, draw, random_edits, wide_plan }

// Half of the time, this swaps a delay for one that's near the end of a 32-bit range or of its own.
fn perhaps_huge(edit rng: Rng, limit: Int, delay: Int) -> Int {
  if rng.below(2) == 0 { return delay }
  [1, -1][rng.below(2)] * ([(1 << 31) + 1, limit][rng.below(2)] - rng.below(3))
}

fn expect_dependency_order(plan: Plan, changes: [Change]) {
  var places = Map<Int, Int>()
  for place, change in changes { places[change.node] = place }
  for edge in plan.edges {
    if places.has(edge.from) and places.has(edge.to) { expect places[edge.from] < places[edge.to] }
  }
}

test "the package agrees with its plain version" (seed: u64, spread: Spread, is_huge: Bool) {
  var rng = random.new(seed), plan = crowded_plan(edit rng, spread)
  limit = plan.max_delay()
  if is_huge and rng.below(2) == 0 {
    for edit edge in plan.edges { edge.delay = perhaps_huge(edit rng, limit, edge.delay) }
  }

  var pair = Pair.new(plan)
  for _ in 0..6 {
    // A random edit seldom falls on a route that decides anything, so one is aimed at such a route.
    var edits = random_edits(edit rng, plan, spread)
    path = try pair.fast.paths_through(rng.below(plan.nodes.size)).first()
    if rng.choice(path.edges) is some(edge) {
      edits.push(:delay(edge, if is_huge { perhaps_huge(edit rng, limit, 0) } else { -spread }))
    }

    expect_dependency_order(plan, pair.apply(edits))
    pair.compare_times()
    pair.compare_paths(none, 30)
    pair.compare_paths(rng.below(plan.nodes.size), 30)
  }
}

test "a faulty plan gets the same problem from both" (seed: u64) {
  var rng = random.new(seed), plan = crowded_plan(edit rng, 5)
  for _ in 0..=rng.below(3) {
    node = rng.below(plan.nodes.size)
    times: List<Int?> = [none, 0, Int.min_value(), Int.max_value()]
    match rng.below(6) {
      0 => plan.nodes[node].release = times[rng.below(4)]
      1 => plan.nodes[node].deadline = times[rng.below(4)]
      2 => plan.add_edge(node - 1, node + 1, times[rng.below(4)] else 0)
      else => plan.add_edge(node, rng.below(plan.nodes.size), 0)
    }
  }

  var found: Problem? = none, wanted: Problem? = none
  _ = Schedule.new(plan) catch problem { found = problem }
  _ = plain.Schedule.new(plan) catch problem { wanted = problem }
  expect found == wanted
}

test "a stage's jobs are reported when a longer job makes up for a later deadline" {
  var rng = random.new(1), pair = Pair.new(pipeline(edit rng, 2, 20))
  path = try pair.fast.paths().first()
  (edge, end) = (path.edges[each(2, 3)], path.nodes[4])
  delay = pair.fast.plan().edges[edge].delay
  deadline = pair.fast.times(end).latest
  expect pair.apply([:delay(edge, 0), :delay(edge, delay)]) == []
  expect pair.apply([:delay(edge, delay + 5), :deadline(end, deadline + 5)]).size >= 20
}

test "they agree on a circuit that's wide enough to be settled in batches" {
  var rng = random.new(each(1, 2, 3)), plan = circuit(edit rng, 4, 200)
  spread = each(2, 1 << 33)
  for edit edge in plan.edges { edge.delay = rng.below(spread) }

  var pair = Pair.new(plan)
  for count in [3, 30, 600] {
    edits = List.filled_by(count, _ => Edit.delay(rng.below(plan.edges.size), rng.below(spread)))
    expect_dependency_order(plan, pair.apply(edits))
  }

  pair.compare_times()
  pair.compare_paths(none, 300)
}

// Nodes are settled in words of 64. Here word 0 has the starts, and each node of a later word is
// fed by one in some earlier word and leads to an end of its own.
test "a batch doesn't pass over nodes that it will affect" {
  var plan = Plan { nodes: List.filled(64, Node { release: 0 }) }
  for word in [0, each(0..2), each(0..3)] {
    for source in word * 64..word * 64 + 64 { plan.add_edge(source, plan.add_node(), 1) }
  }

  for node in 64..256 { plan.add_edge(node, plan.add_node(deadline: 0), 1) }

  var pair = Pair.new(plan)
  edits = [0, 128, 192, 256, 320].map(edge => Edit.delay(edge, 5))
  expect_dependency_order(plan, pair.apply(edits))
  pair.compare_times()
}

test "they agree on wide plans of any shape" (seed: u64, spread: Spread) {
  var rng = random.new(seed), plan = wide_plan(edit rng, spread), pair = Pair.new(plan)
  edits = List.filled_by(
    rng.below(40),
    _ => Edit.delay(rng.below(plan.edges.size), draw(edit rng, spread)),
  )
  expect_dependency_order(plan, pair.apply(edits))
  pair.compare_paths(none, 5)
}
