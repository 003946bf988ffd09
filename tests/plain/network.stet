// A plan that has been checked, sorted and indexed, so that it can be walked in either direction.

import graph
import ./groups { Groups }
import /engine/plan {
  Edge, Edit, Node, Plan, Problem, check_delay, check_node, check_time, edited, is_valid_edit,
  has_limits, is_in_range, is_node, is_well_formed, delay_limit, length_limit, removed_edge,
  removed_node,
}
import /engine/walks { Direction, is_origin, source_of, target_of }

pub type Network {
  pub readonly plan: Plan,
  pub readonly ends: List<Int>,
  incoming: Groups,
  outgoing: Groups,
  order: List<Int>,      // Each node comes after all those that lead to it.
  positions: List<Int>,  // Where each node is in that order.
}
  claim is_well_formed(@plan) and is_in_range(@plan) and has_nothing_removed(@plan)
  claim @incoming.count == @plan.nodes.size and @incoming.keys.size == @plan.edges.size
  claim @outgoing.count == @plan.nodes.size and @outgoing.keys.size == @plan.edges.size
  claim every number, edge in @plan.edges {
    @incoming.keys[number] == edge.to and @outgoing.keys[number] == edge.from
  }
  claim @ends.all_distinct(end => end)
  claim every end in @ends {
    0 <= end < @plan.nodes.size and @plan.nodes[end].deadline is not none
  }
  claim every number, node in @plan.nodes { node.deadline is none or @ends.has(number) }
  claim @order.size == @plan.nodes.size and are_inverses(@order, @positions)
  claim every edge in @plan.edges { @positions[edge.from] < @positions[edge.to] }

// The plain version only sets numbers, and refuses a plan from which anything has been removed.
pub spec fn has_nothing_removed(plan: Plan) -> Bool {
  (every node in plan.nodes { node != removed_node })
    and every edge in plan.edges { edge != removed_edge }
}

spec fn are_inverses(order: [Int], positions: [Int]) -> Bool {
  order.size == positions.size
    and (every position, node in order { 0 <= node < order.size and positions[node] == position })
    and every node, position in positions { 0 <= position < order.size and order[position] == node }
}

pub fn Network.new(take plan: Plan) -> Network {
  claim if succeeds { result.plan == old plan }

  check_edges(plan)
  order = dependency_order(plan)
  positions = invert(order)

  incoming = Groups.new(plan.edges.map(edge => edge.to), plan.nodes.size)
  outgoing = Groups.new(plan.edges.map(edge => edge.from), plan.nodes.size)

  for number, node in plan.nodes {
    check_limits(
      number,
      node,
      incoming.members(number).is_empty(),
      outgoing.members(number).is_empty(),
    )
  }

  prove every node in 0..plan.nodes.size { has_limits(plan, node) }

  var ends = List<Int>()
  for number, node in plan.nodes {
    invariant ends.all_distinct(end => end) and every end in ends { end < number }

    if node.deadline is not none { ends.push(number) }
  }

  Network { plan, ends, incoming, outgoing, order, positions }
}

fn check_edges(plan: Plan) {
  claim if succeeds {
    every edge in plan.edges {
      is_node(plan, edge.from)
        and is_node(plan, edge.to)
        and edge.delay.abs() <= delay_limit(plan.nodes.size)
    }
  }

  for number, edge in plan.edges {
    check_node(plan, edge.from)
    check_node(plan, edge.to)
    check_delay(number, edge.delay, plan.nodes.size)
  }
}

fn invert(order: [Int]) -> List<Int> {
  proved require every node in order { 0 <= node < order.size }
  proved require every node in 0..order.size { order.has(node) }
  claim are_inverses(order, result)

  var positions = List.filled(order.size, 0)
  for position, node in order {
    invariant every done in order[..position] {
      0 <= positions[done] < order.size and order[positions[done]] == done
    }

    positions[node] = position
  }

  // Each node has a position of its own, so the order has no room to repeat one.
  proof pigeonhole_in_range(positions, position => position, 0, order.size)
  positions
}

fn dependency_order(plan: Plan) -> List<Int> {
  claim if succeeds { result.size == plan.nodes.size }
  claim if succeeds {
    every node in result { 0 <= node < result.size }
  }

  claim if succeeds {
    every node in 0..result.size { result.has(node) }
  }

  claim if succeeds {
    every edge in plan.edges {
      every position, node in result {
        if node == edge.to {
          any earlier in 0..position { result[earlier] == edge.from }
        }
      }
    }
  }

  // The library puts a node after those that it points to, so it's given the edges in reverse.
  reversed = plan.edges.map(edge => (edge.to, edge.from))
  dependencies = graph.Graph.from_edges(plan.nodes.size, reversed) else fail Problem.too_large
  order = dependencies.reverse_toposort() catch cycle {
    fail Problem.cycle(cycle.nodes.reversed().map(node => Int(node)))
  }

  order.map(node => Int(node))
}

fn check_limits(number: Int, node: Node, is_start: Bool, is_end: Bool) {
  if node.release is some(time) {
    if not is_start { fail Problem.not_a_start(number) }
    check_time(number, time)
  } else if is_start {
    fail Problem.missing_release(number)
  }

  if node.deadline is some(time) {
    if not is_end { fail Problem.not_an_end(number) }
    check_time(number, time)
  } else if is_end {
    fail Problem.missing_deadline(number)
  }
}

// Makes an edit that `check_edit` has passed.
pub fn Network.apply(edit self, change: Edit) {
  proved require is_valid_edit(@plan, change)
  claim self == Network { ..old self, plan: @plan } and @plan == edited(old @plan, change)

  match change {
    :delay(edge, delay) => @plan.edges[edge].delay = delay
    :release(node, time) => @plan.nodes[node].release = time
    :deadline(node, time) => @plan.nodes[node].deadline = time
  }
}

// The edges by which a walk in this direction can reach the node.
pub fn Network.inputs(self, direction: Direction, node: Int) -> [Int] {
  require 0 <= node < @plan.nodes.size
  claim every edge in result {
    0 <= edge < @plan.edges.size and target_of(@plan.edges[edge], direction) == node
  }

  claim every edge in 0..@plan.edges.size {
    if target_of(@plan.edges[edge], direction) == node { result.has(edge) }
  }

  claim result.all_distinct(edge => edge)
  claim result.is_empty() == is_origin(@plan.nodes[node], direction)

  match direction {
    :forward => @incoming.members(node)
    :backward => @outgoing.members(node)
  }
}

// The edges by which it can leave the node.
pub fn Network.outputs(self, direction: Direction, node: Int) -> [Int] {
  require 0 <= node < @plan.nodes.size
  claim every edge in result {
    0 <= edge < @plan.edges.size and source_of(@plan.edges[edge], direction) == node
  }

  claim every edge in 0..@plan.edges.size {
    if source_of(@plan.edges[edge], direction) == node { result.has(edge) }
  }

  match direction {
    :forward => @outgoing.members(node)
    :backward => @incoming.members(node)
  }
}

// The node from which a walk in this direction enters the edge.
pub fn Network.source(self, direction: Direction, edge: Int) -> Int {
  match direction {
    :forward => @plan.edges[edge].from
    :backward => @plan.edges[edge].to
  }
}

// The node at which it leaves the edge.
pub fn Network.target(self, direction: Direction, edge: Int) -> Int {
  match direction {
    :forward => @plan.edges[edge].to
    :backward => @plan.edges[edge].from
  }
}

// The length that a route has already when it begins at this node, or none if no route begins
// there. A deadline is negated, so that in both directions the longest route is the tightest.
pub fn Network.initial_length(self, direction: Direction, node: Int) -> Int? {
  match direction {
    :forward => @plan.nodes[node].release
    :backward => @plan.nodes[node].deadline.map(deadline => -deadline)
  }
}

// A node's position in an order where each edge's source comes before its target.
pub fn Network.position(self, direction: Direction, node: Int) -> Int {
  match direction {
    :forward => @positions[node]
    :backward => @order.size - 1 - @positions[node]
  }
}

pub fn Network.node_at(self, direction: Direction, position: Int) -> Int {
  match direction {
    :forward => @order[position]
    :backward => @order[@order.size - 1 - position]
  }
}

// The claims' own words for those methods.

pub spec fn Network.position_of(self, direction: Direction, node: Int) -> Int {
  position = @positions.get(node) else 0
  if direction is :forward { position } else { @order.size - 1 - position }
}

// No route to the node can be longer than this, or shorter than its negation.
pub spec fn Network.limit_of(self, direction: Direction, node: Int) -> Int {
  length_limit(@plan.nodes.size, @position_of(direction, node))
}

// A route can take any edge with any delay that's allowed, and stay within the limits.
pub proof fn limits_allow_each_edge(network: Network, direction: Direction) {
  spec size = network.plan.nodes.size
  claim every edge in network.plan.edges {
    network.limit_of(direction, source_of(edge, direction)) + delay_limit(size)
      <= network.limit_of(direction, target_of(edge, direction))
  }
}

// The limits on the two halves of a path leave room for their sum.
pub proof fn limits_add_up(network: Network, node: Int) {
  require 0 <= node < network.plan.nodes.size
  claim network.limit_of(:forward, node) + network.limit_of(:backward, node) < 1 << 63
}
