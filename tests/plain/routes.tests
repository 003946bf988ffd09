import /engine/plan { Node }

// Edges 0 and 1 lead from node 0 to node 1, and edges 2 and 3 go on to node 2. Edge 4 leads there
// from a second start.
fn sample() -> Network {
  var plan = Plan {
    nodes: [Node { release: 100 }, Node {}, Node { deadline: 0 }, Node { release: 115 }],
  }

  for (from, to, delay) in [(0, 1, 1), (0, 1, 2), (1, 2, 20), (1, 2, 10), (3, 2, 0)] {
    plan.add_edge(from, to, delay)
  }

  Network.new(plan)
}

test "routes are ranked longest first, until there are no more" {
  network = sample()
  sweep = Sweep.new(network, :forward)
  var routes = Routes.new(network, sweep), lengths: List<Int> = [sweep.lengths[2]]
  while routes.find_after(2, lengths.size - 1) { lengths.push(routes.length(2, lengths.size)) }
  expect lengths == [122, 121, 115, 112, 111]

  wanted: List<List<Int>> = [[2, 1], [2, 0], [4], [3, 1], [3, 0]]
  for rank, edges in wanted { expect routes.edges(2, rank) == edges }

  // Asking again gives the same answers.
  expect routes.find_after(2, 1) and routes.length(2, 2) == 115 and not routes.find_after(2, 4)
}

test "a start has only the empty route" {
  network = sample()
  sweep = Sweep.new(network, :forward)
  var routes = Routes.new(network, sweep)
  expect routes.edges(0, 0) == [] and not routes.find_after(0, 0)
}

test "only the nodes on a route are ranked" {
  network = sample()
  sweep = Sweep.new(network, :backward)
  var routes = Routes.new(network, sweep)
  expect routes.edges(0, 0) == [1, 2] and routes.rankings.keys() == [0, 1]
  expect routes.rankings.all((_, ranking) => ranking.found.size == 1)
}
