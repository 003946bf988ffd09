// A plan that has been checked, sorted and indexed, so that it can be walked in either direction.

import graph
import ./groups { Groups }
import ./plan { Node, Plan, Problem, check_time }

pub type Network {
  pub readonly plan: Plan,
  incoming: Groups,
  outgoing: Groups,
  order: List<Int>,      // Each node comes after all those that lead to it.
  positions: List<Int>,  // Where each node is in that order.
}

pub fn Network.new(take plan: Plan) -> Network {
  for number, edge in plan.edges {
    plan.check_node(edge.from)
    plan.check_node(edge.to)
    plan.check_delay(number, edge.delay)
  }

  order = dependency_order(plan)
  var positions = List.filled(order.size, 0)
  for position, node in order { positions[node] = position }

  incoming = Groups.new(plan.edges.map(edge => edge.to), plan.nodes.size)
  outgoing = Groups.new(plan.edges.map(edge => edge.from), plan.nodes.size)
  for number, node in plan.nodes {
    check_limits(
      number,
      node,
      incoming.members(number).is_empty(),
      outgoing.members(number).is_empty(),
    )
  }

  Network { plan, incoming, outgoing, order, positions }
}

fn dependency_order(plan: Plan) -> List<Int> {
  // The library puts a node after those that it points to, so it's given the edges in reverse.
  reversed = plan.edges.map(edge => (edge.to, edge.from))
  dependencies = graph.Graph.from_edges(plan.nodes.size, reversed) else fail Problem.too_large
  order = dependencies.reverse_toposort() catch cycle {
    fail Problem.cycle(cycle.nodes.reversed().map(node => Int(node)))
  }

  order.map(node => Int(node))
}

fn check_limits(number: Int, node: Node, is_start: Bool, is_end: Bool) {
  if node.release is some(time) {
    if not is_start { fail Problem.not_a_start(number) }
    check_time(number, time)
  } else if is_start {
    fail Problem.missing_release(number)
  }

  if node.deadline is some(time) {
    if not is_end { fail Problem.not_an_end(number) }
    check_time(number, time)
  } else if is_end {
    fail Problem.missing_deadline(number)
  }
}
