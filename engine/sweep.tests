import random
import ./plan { Node, Plan }
import /bench/plans { circuit }
import /tests/samples { Spread, crowded_plan, draw }

// Edges 0 and 1 lead through node 1 to node 3, and take 20. Edges 2 and 3 lead there through node
// 2, and take 2. Edge 4 goes on to node 4.
fn detour() -> Network {
  var plan = Plan { nodes: [Node { release: 0 }, Node {}, Node {}, Node {}, Node { deadline: 0 }] }
  for (from, to, delay) in [(0, 1, 10), (1, 3, 10), (0, 2, 1), (2, 3, 1), (3, 4, 1)] {
    plan.add_edge(from, to, delay)
  }

  Network.new(plan)
}

// Returns the nodes that an edit recalculates. Each node is watched in a run of its own, by
// spoiling its length once the edit has been noted and seeing whether it's put right.
fn revisited(edge: Int, delay: Int) -> List<Int> {
  [0, 1, 2, 3, 4].filter(node => {
    var network = detour(), sweep = Sweep.new(network, :forward)
    arc = network.set_delay(edge, delay)
    sweep.note_arc(network, arc)
    position = network.positions[node]
    spoiled = sweep.lengths[position] + 1
    sweep.lengths[position] = spoiled
    _ = sweep.settle(network, [])
    sweep.lengths[position] != spoiled
  })
}

test "an edit revisits only the nodes that it can affect" {
  expect revisited(0, 15) == [1, 3, 4]
  expect revisited(2, 5) == [2]
  expect revisited(3, 5) == []
  expect revisited(0, 10) == []
}

// Whether a route to the position has changed, and was its longest or is at least that long now.
fn is_affected(before: Network, after: Network, was: Sweep, now: Sweep, position: Int) -> Bool {
  (old_inputs, new_inputs) = (before.inputs(was.direction), after.inputs(was.direction))
  for slot in old_inputs.start(position)..old_inputs.end(position) {
    (a, b) = (was.length_via(old_inputs, slot), now.length_via(new_inputs, slot))
    if a != b and max(a, b) >= was.lengths[position] { return true }
  }

  false
}

// Watches each position that an edit doesn't affect, in the same way.
fn expect_no_needless_visit(before: Network, direction: Direction, edge: Int, delay: Int) {
  was = Sweep.new(before, direction)
  var after = copy before, noted = copy was
  arc = after.set_delay(edge, delay)
  noted.note_arc(after, arc)
  now = Sweep.new(after, direction)
  for position, length in was.lengths {
    if is_affected(before, after, was, now, position) { continue }
    var watched = copy noted
    watched.lengths[position] = length + 1
    _ = watched.settle(after, [])
    expect watched.lengths[position] == length + 1
  }
}

test "an edit leaves the other nodes alone, in both directions" (
  seed: u64,
  spread: Spread,
  direction: Direction,
) {
  var rng = random.new(seed)
  network = Network.new(crowded_plan(edit rng, spread))
  for _ in 0..min(network.plan.edges.size, 3) {
    edge = rng.below(network.plan.edges.size)
    expect_no_needless_visit(network, direction, edge, draw(edit rng, spread))
  }
}

test "so does one that's settled in batches" {
  var rng = random.new(1)
  network = Network.new(circuit(edit rng, 5, 200))
  direction = each(Direction.all)
  for _ in 0..12 {
    edge = rng.below(network.plan.edges.size)
    expect_no_needless_visit(network, direction, edge, network.plan.edges[edge].delay + 30_000)
  }
}
