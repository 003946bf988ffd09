import random
import ./plan { Node, max_time }
import ./proposal { Proposal }
import ./shifts { find_shifts }
import /tests/model
import /tests/samples { Spread, random_plan, random_revisions }

// Node 2 leads to node 0, which leads to node 1.
fn chain() -> Plan {
  Plan {
    nodes: [Node {}, Node { deadline: 9 }, Node { release: 0 }],
    edges: [Edge { from: 0, to: 1, delay: 3 }, Edge { from: 2, to: 0, delay: 4 }],
  }
}

test "nodes can be numbered in any order" {
  network = Network.new(chain())
  expect network.nodes == [2, 0, 1] and network.positions == [1, 2, 0]
}

test "an empty plan is accepted" { expect Network.new(Plan {}).nodes == [] }

test "an edge has to join two nodes" {
  missing = each(-1, 3, Int.max_value())
  var plan = chain()
  if each(true, false) { plan.add_edge(0, missing, 1) } else { plan.add_edge(missing, 0, 1) }
  expect Network.new(plan) fails Problem.no_such_node(missing)
}

test "a loop is refused, and its nodes are named in the direction of its edges" {
  var plan = chain()
  plan.add_edge(1, 2, 0)
  expect Network.new(plan) fails Problem.cycle([2, 0, 1] | [0, 1, 2] | [1, 2, 0])
}

test "an edge from a node to itself is a loop" {
  var plan = chain()
  plan.add_edge(0, 0, 0)
  expect Network.new(plan) fails Problem.cycle([0])
}

fn chain_with(number: Int, node: Node) -> Plan {
  var plan = chain()
  plan.nodes[number] = node
  plan
}

test "release times are at starts and deadlines are at ends, and nowhere else" {
  expect Network.new(chain_with(2, Node {})) fails Problem.missing_release(2)
  expect Network.new(chain_with(1, Node {})) fails Problem.missing_deadline(1)
  expect Network.new(chain_with(0, Node { release: 1 })) fails Problem.not_a_start(0)
  expect Network.new(chain_with(0, Node { deadline: 1 })) fails Problem.not_an_end(0)
}

test "a node with no edges needs both" {
  expect Network.new(Plan { nodes: [Node { release: 0 }] }) fails Problem.missing_deadline(0)
  expect Network.new(Plan { nodes: [Node { deadline: 0 }] }) fails Problem.missing_release(0)
}

test "a number that could overflow a sum is refused" {
  sign = each(1, -1)
  time = sign * (max_time + 1)
  expect Network.new(chain_with(2, Node { release: time })) fails Problem.time_out_of_range(2)
  expect Network.new(chain_with(1, Node { deadline: time })) fails Problem.time_out_of_range(1)

  var plan = chain()
  plan.edges[1].delay = sign * ((1 << 62) / 3 + 1)
  expect Network.new(plan) fails Problem.delay_out_of_range(1)
}

test "a faulty edge is found in any block" {
  var plan = chain()
  plan.edges.grow_to(2 * block_size + 2, plan.edges[0])
  edge = each(0, block_size - 1, block_size, 2 * block_size - 1, 2 * block_size, 2 * block_size + 1)
  plan.edges[edge].delay = plan.max_delay() + 1
  expect Network.new(plan) fails Problem.delay_out_of_range(edge)

  plan.edges[edge] = Edge { from: 0, to: 3, delay: 0 }
  expect Network.new(plan) fails Problem.no_such_node(3)
}

test "a revised network has the model's plan, and each edge in both of its rows" (
  seed: u64,
  spread: Spread,
) {
  var rng = random.new(seed)
  var plan = random_plan(edit rng, spread)
  var network = Network.new(plan, :loose)
  for _ in 0..10 {
    revisions = random_revisions(edit rng, plan, spread)
    var after = copy plan
    if model.revise(edit after, revisions) is not none or model.faults(after) != [] { continue }
    proposal = Proposal.new(network, revisions)
    way = Direction.all[rng.below(2)]
    shifts = find_shifts(proposal, way, Int.max_value()) catch _ { continue }
    rearrangement = Rearrangement {
      direction: way,
      shifts: shifts else panic("the budget is ample"),
    }

    patch = proposal.into_patch()
    _ = network.revise(patch, rearrangement)
    plan = after

    expect network.plan == plan
    for direction in Direction.all {
      for node in 0..plan.nodes.size {
        wanted = List
          .filled_by(plan.edges.size, edge => u32(edge))
          .filter(edge => direction.target(plan.edges[edge]) == node)
        expect network.edges_at(direction, node).sorted() == wanted
      }
    }
  }
}
