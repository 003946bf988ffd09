import random
import /tests/samples { crowded_plan, diamond }

fn degrees_of(plan: Plan) -> Degrees {
  size = plan.nodes.size
  Degrees {
    inputs: List.filled_by(size, node => u32(plan.edges.count(edge => edge.to == node))),
    outputs: List.filled_by(size, node => u32(plan.edges.count(edge => edge.from == node))),
  }
}

fn expect_order(plan: Plan, order: [u32]) {
  expect order.sorted() == Set.of(plan.edges.map(edge => u32(edge.from))).keys().sorted()
  for edge in plan.edges {
    if order.find(u32(edge.to)) is some(at) { expect order[..at].has(u32(edge.from)) }
  }
}

test "each node but the ends is listed once, after those that lead to it" (seed: u64) {
  var rng = random.new(seed)
  plan = crowded_plan(edit rng, 0)
  expect_order(plan, sorted_order(plan, degrees_of(plan)))
  if given_order(plan) is some(order) { expect_order(plan, order) }
}

test "the order of the nodes is kept, or else that of the edges" {
  var plan = diamond()
  expect given_order(plan) == [0, 1, 2]
  for edit edge in plan.edges { (edge.from, edge.to) = (3 - edge.from, 3 - edge.to) }
  expect given_order(plan) == [3, 2, 1]
  plan.edges.reverse()
  expect given_order(plan) is none
}

test "an edge from a node to itself is a loop" {
  var plan = diamond()
  plan.add_edge(3, 3, 0)
  expect given_order(plan) is none
  expect sorted_order(plan, degrees_of(plan)) fails Problem.cycle([3])
}
