import critpath { Node, Path, Plan, Schedule }
import random
import ./helpers { ladder }
import ./model
import ./samples { Spread, diamond, random_edits, random_plan }

test "paths are listed from least slack to most" {
  schedule = Schedule.new(diamond())
  upper = Path { slack: 3, nodes: [0, 1, 3], edges: [0, 2] }
  lower = Path { slack: 6, nodes: [0, 2, 3], edges: [1, 3] }
  expect schedule.paths().list() == [upper, lower]
  expect schedule.paths_through(each(0, 3)).list() == [upper, lower]
  expect schedule.paths_through(2).list() == [lower]
}

test "a node with no edges is a path, and an empty plan has none" {
  schedule = Schedule.new(Plan { nodes: [Node { release: 1, deadline: 5 }] })
  expect schedule.paths_through(0).list() == [Path { slack: 4, nodes: [0], edges: [] }]

  empty = Schedule.new(Plan {})
  expect empty.paths().first() is none
}

test "a list that has ended stays ended" {
  schedule = Schedule.new(diamond())
  var paths = schedule.paths_through(1)
  expect paths.next() is not none and paths.next() is none and paths.next() is none
}

test "the first few of 2^100 paths come at once, even if they all tie" {
  shorter = each(0, 1)
  schedule = Schedule.new(ladder(100, [1, shorter], 0, 100))
  var paths = schedule.paths_through(each(0, 50, 100)), seen = Set<List<Int>>()
  for count in 0..150 {
    path = try paths.next()
    seen.add(path.edges)

    // With unequal delays, one path takes no shorter edge, and 100 take one.
    expect path.slack == if shorter == 1 or count == 0 { 0 } else if count <= 100 { 1 } else { 2 }
  }

  expect seen.size == 150
}

test "paths with the largest numbers that are accepted don't overflow" {
  limit = (1 << 62) / 3
  sign = each(1, -1)
  schedule = Schedule.new(ladder(2, [limit, -limit], -sign * (1 << 61), sign * (1 << 61)))
  wanted = [-2 * limit, 0, 0, 2 * limit].map(slack => slack + sign * (1 << 62))
  expect schedule.paths_through(each(0, 1, 2)).map(path => path.slack) == wanted
}

fn expect_same_paths(listed: [Path], wanted: [Path]) {
  expect listed.map(path => path.slack).is_sorted()
  expect listed.sorted_by(path => (path.nodes[..], path.edges[..]))
    == wanted.sorted_by(path => (path.nodes[..], path.edges[..]))
}

test "after any edits, the model's paths are listed in order, once each" (
  seed: u64,
  spread: Spread,
) {
  var rng = random.new(seed), plan = random_plan(edit rng, spread), schedule = Schedule.new(plan)
  for _ in 0..3 {
    wanted = model.all_paths(plan)
    expect_same_paths(schedule.paths().list(), wanted)
    for node in 0..plan.nodes.size {
      listed = schedule.paths_through(node).list()
      expect_same_paths(listed, wanted.filter(path => path.nodes.has(node)))
      expect listed[0].slack == schedule.slack(node)
    }

    edits = random_edits(edit rng, plan, spread)
    schedule.apply(edits)
    model.apply(edit plan, edits)
  }
}

test "two paths' slacks can be further apart than an Int can say" {
  var plan = Plan {}
  for sign in [1, -1] {
    start = plan.add_node(release: sign * (1 << 61))
    plan.add_edge(start, plan.add_node(deadline: -sign * (1 << 61)), sign * (1 << 60))
  }

  schedule = Schedule.new(plan)
  expect schedule.paths().map(path => path.slack) == [-(5 << 60), 5 << 60]
}
