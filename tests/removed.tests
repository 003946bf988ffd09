import critpath { Node, Path, Plan, Problem, Schedule, removed_edge, removed_node }
import random
import ./helpers { at }
import ./opening { opening }
import ./samples { Spread, crowded_plan, diamond, with_gaps }

// The diamond without node 1 and its edges, which are 0 and 2.
fn half_diamond() -> Plan {
  var plan = diamond()
  plan.nodes[1] = removed_node
  plan.edges[0] = removed_edge
  plan.edges[2] = removed_edge
  plan
}

test "what's left of a plan keeps its numbers" {
  schedule = Schedule.new(half_diamond())
  expect schedule.plan() == half_diamond()
  expect [-1, 0, 1, 2, 3, 4].filter(node => schedule.has_node(node)) == [0, 2, 3]
  expect [-1, 0, 1, 2, 3, 4].filter(edge => schedule.has_edge(edge)) == [1, 3]
  expect schedule.paths().list() == [Path { slack: 6, nodes: [0, 2, 3], edges: [1, 3] }]
}

test "what's removed can't be edited" {
  var schedule = Schedule.new(half_diamond())
  expect schedule.set_delay(0, 1) fails Problem.no_such_edge(0)
  expect schedule.set_release(1, 1) fails Problem.no_such_node(1)
  expect schedule.set_deadline(1, 1) fails Problem.no_such_node(1)
}

test "an edge can't join a removed node" {
  var plan = half_diamond()
  if each(true, false) { plan.add_edge(0, 1, 1) } else { plan.add_edge(1, 3, 1) }
  expect Schedule.new(plan) fails Problem.no_such_node(1)
}

test "a loop is named by its nodes, and the limit on a delay counts the removed ones" {
  var looped = half_diamond(), slow = half_diamond()
  looped.add_edge(2, 2, 0)
  expect Schedule.new(looped) fails Problem.cycle([2])

  slow.edges[1].delay = (1 << 60) + 1
  expect Schedule.new(slow) fails Problem.delay_out_of_range(1)
}

test "a plan from which everything is removed has no paths" {
  schedule = Schedule.new(Plan { nodes: [removed_node], edges: [removed_edge] })
  expect schedule.paths().first() is none
}

test "a node with no edges and no times isn't taken for a removed one" {
  expect Schedule.new(Plan { nodes: [Node {}] }) fails Problem.missing_release(0)
}

test "nor is a start that's very early or very late" {
  most = Int.max_value()
  start = Node { release: each(-most - 1, -most, -most + 1, -(1 << 62), most) }
  var plan = Plan { nodes: [start, Node { deadline: 10 }] }
  plan.add_edge(0, 1, 1)
  expect Schedule.new(plan) fails Problem.time_out_of_range(0)
  expect Schedule.new(Plan { nodes: [start] }) fails Problem.time_out_of_range(0)
}

// Numbers beyond the limit on a time, as people write them: those near a multiple of a high power
// of 2 or 10, a fraction of the largest, or one digit repeated.
fn huge_numbers() -> List<Int> {
  var round = List<i128>()
  for unit in [1 << 54, 10_000_000_000_000_000, 0x1111_1111_1111_1111, 1_111_111_111_111_111_111] {
    for times in 1..1000 { round.push(i128(unit) * times) }
  }

  for parts in 1..=4 { round.push(Int.max_value() / parts) }

  var numbers = List<Int>()
  for near in round {
    for off in [0, 1, 2, 3, 10, 100, 1000, 1_000_000] {
      for number in [near + off, near - off, -near + off, -near - off] {
        if number.abs() > 1 << 61 and Int.of(number) is some(huge) { numbers.push(huge) }
      }
    }
  }

  numbers
}

test "no huge number that a user would write is taken for anything else" {
  for number in huge_numbers() {
    for node in [
      Node { release: number },
      Node { release: number, deadline: 0 },
      Node { release: number, deadline: number },
      Node { release: 0, deadline: number },
    ] {
      expect Schedule.new(Plan { nodes: [node] }) fails Problem.time_out_of_range(0)
    }
  }
}

test "nor is an edge between such numbers taken for a removed one" {
  for number in huge_numbers() {
    var plan = diamond()
    plan.add_edge(number, number, 0)
    expect Schedule.new(plan) fails Problem.no_such_node(number)
  }
}

test "a new schedule knows a node that another one removed" {
  var schedule = opening()
  schedule.revise([:remove_node(1), :release(2, 28)])
  var fresh = Schedule.new(schedule.plan())
  expect not fresh.has_node(1) and fresh.times(2) == at(28, 55)
  expect fresh.add_node(release: 0, deadline: 0) == [:added(5, at(0, 0))]
}

test "gaps in the numbers change no answer" (seed: u64, spread: Spread) {
  var rng = random.new(seed)
  plan = crowded_plan(edit rng, spread)
  (gapped, numbers) = with_gaps(edit rng, plan)
  (whole, schedule) = (Schedule.new(plan), Schedule.new(gapped))
  for node, number in numbers { expect schedule.times(number) == whole.times(node) }

  var paths = schedule.paths(), wanted = whole.paths()
  for _ in 0..30 { expect paths.next()?.slack == wanted.next()?.slack }
}
