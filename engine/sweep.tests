import ./plan { Node, Plan }

// Edges 0 and 1 lead through node 1 to node 3, and take 20. Edges 2 and 3 lead there through node
// 2, and take 2. Edge 4 goes on to node 4.
fn detour() -> Network {
  var plan = Plan { nodes: [Node { release: 0 }, Node {}, Node {}, Node {}, Node { deadline: 0 }] }
  for (from, to, delay) in [(0, 1, 10), (1, 3, 10), (0, 2, 1), (2, 3, 1), (3, 4, 1)] {
    plan.add_edge(from, to, delay)
  }

  Network.new(plan)
}

// Returns the nodes that an edit recalculates. Each node is watched in a run of its own, by
// spoiling its length once the edit has been noted and seeing whether it's put right.
fn revisited(edge: Int, delay: Int) -> List<Int> {
  [0, 1, 2, 3, 4].filter(node => {
    var network = detour(), sweep = Sweep.new(network, :forward)
    sweep.note_arc(network.set_delay(edge, delay))
    position = network.positions[node]
    spoiled = sweep.lengths[position] + 1
    sweep.lengths[position] = spoiled
    _ = sweep.settle(network, [])
    sweep.lengths[position] != spoiled
  })
}

test "an edit revisits only the nodes that it can affect" {
  expect revisited(0, 15) == [1, 3, 4]
  expect revisited(2, 5) == [2]
  expect revisited(3, 5) == []
  expect revisited(0, 10) == []
}
