// A plan that has been checked, sorted and indexed, so that it can be walked in either direction.

import graph
import ./groups { Groups }
import ./plan { Edit, Node, Plan, Problem, check_delay, check_node, check_time }

// Forward runs from the starts to the ends. Backward runs against the edges, from the ends.
pub type Direction = forward | backward

pub type Network {
  pub readonly plan: Plan,
  pub readonly ends: List<Int>,
  incoming: Groups,
  outgoing: Groups,
  order: List<Int>,      // Each node comes after all those that lead to it.
  positions: List<Int>,  // Where each node is in that order.
}

pub fn Network.new(take plan: Plan) -> Network {
  for number, edge in plan.edges {
    check_node(plan, edge.from)
    check_node(plan, edge.to)
    check_delay(plan, number, edge.delay)
  }

  order = dependency_order(plan)
  var positions = List.filled(order.size, 0)
  for position, node in order { positions[node] = position }

  incoming = Groups.new(plan.edges.map(edge => edge.to), plan.nodes.size)
  outgoing = Groups.new(plan.edges.map(edge => edge.from), plan.nodes.size)
  for number, node in plan.nodes {
    check_limits(
      number,
      node,
      incoming.members(number).is_empty(),
      outgoing.members(number).is_empty(),
    )
  }

  var ends = List<Int>()
  for number, node in plan.nodes {
    if node.deadline is not none { ends.push(number) }
  }

  Network { plan, ends, incoming, outgoing, order, positions }
}

fn dependency_order(plan: Plan) -> List<Int> {
  // The library puts a node after those that it points to, so it's given the edges in reverse.
  reversed = plan.edges.map(edge => (edge.to, edge.from))
  dependencies = graph.Graph.from_edges(plan.nodes.size, reversed) else fail Problem.too_large
  order = dependencies.reverse_toposort() catch cycle {
    fail Problem.cycle(cycle.nodes.reversed().map(node => Int(node)))
  }

  order.map(node => Int(node))
}

fn check_limits(number: Int, node: Node, is_start: Bool, is_end: Bool) {
  if node.release is some(time) {
    if not is_start { fail Problem.not_a_start(number) }
    check_time(number, time)
  } else if is_start {
    fail Problem.missing_release(number)
  }

  if node.deadline is some(time) {
    if not is_end { fail Problem.not_an_end(number) }
    check_time(number, time)
  } else if is_end {
    fail Problem.missing_deadline(number)
  }
}

// Makes an edit that `check_edit` has passed.
pub fn Network.apply(edit self, change: Edit) {
  match change {
    :delay(edge, delay) => @plan.edges[edge].delay = delay
    :release(node, time) => @plan.nodes[node].release = time
    :deadline(node, time) => @plan.nodes[node].deadline = time
  }
}

// The edges by which a walk in this direction can reach the node.
pub fn Network.inputs(self, direction: Direction, node: Int) -> [Int] {
  match direction {
    :forward => @incoming.members(node)
    :backward => @outgoing.members(node)
  }
}

// The edges by which it can leave the node.
pub fn Network.outputs(self, direction: Direction, node: Int) -> [Int] {
  match direction {
    :forward => @outgoing.members(node)
    :backward => @incoming.members(node)
  }
}

// The node from which a walk in this direction enters the edge.
pub fn Network.source(self, direction: Direction, edge: Int) -> Int {
  match direction {
    :forward => @plan.edges[edge].from
    :backward => @plan.edges[edge].to
  }
}

// The node at which it leaves the edge.
pub fn Network.target(self, direction: Direction, edge: Int) -> Int {
  match direction {
    :forward => @plan.edges[edge].to
    :backward => @plan.edges[edge].from
  }
}

// The length that a route has already when it begins at this node, or none if no route begins
// there. A deadline is negated, so that in both directions the longest route is the tightest.
pub fn Network.initial_length(self, direction: Direction, node: Int) -> Int? {
  match direction {
    :forward => @plan.nodes[node].release
    :backward => @plan.nodes[node].deadline.map(deadline => -deadline)
  }
}

// A node's position in an order where each edge's source comes before its target.
pub fn Network.position(self, direction: Direction, node: Int) -> Int {
  match direction {
    :forward => @positions[node]
    :backward => @order.size - 1 - @positions[node]
  }
}

pub fn Network.node_at(self, direction: Direction, position: Int) -> Int {
  match direction {
    :forward => @order[position]
    :backward => @order[@order.size - 1 - position]
  }
}
