// The two directions of a walk, and what the claims mean by the longest route to a node and by a
// path's two halves. Both the engine and the plain version are proved against these definitions.

import ./answers { Path, is_path, total_delay }
import ./plan { Edge, Node, Plan }

// Forward runs from the starts to the ends. Backward runs against the edges, from the ends.
pub type Direction = forward | backward

pub inline fn Direction.opposite(self) -> Direction {
  claim result != self
  claim never panics

  if self is :forward { :backward } else { :forward }
}

// The node from which a walk in this direction takes an edge.
pub inline fn Direction.source(self, edge: Edge) -> Int {
  claim result == source_of(edge, self)
  claim never panics

  if self is :forward { edge.from } else { edge.to }
}

// The node that it reaches by the edge.
pub inline fn Direction.target(self, edge: Edge) -> Int {
  claim result == target_of(edge, self)
  claim never panics

  if self is :forward { edge.to } else { edge.from }
}

// The rest of this file is for proofs, and is never compiled.

pub spec fn source_of(edge: Edge, direction: Direction) -> Int {
  if direction is :forward { edge.from } else { edge.to }
}

pub spec fn target_of(edge: Edge, direction: Direction) -> Int {
  if direction is :forward { edge.to } else { edge.from }
}

pub spec fn is_origin(node: Node, direction: Direction) -> Bool {
  if direction is :forward { node.release is not none } else { node.deadline is not none }
}

pub spec fn initial_length_of(node: Node, direction: Direction) -> Int {
  if direction is :forward { node.release else 0 } else { -(node.deadline else 0) }
}

// Whether `length` is what the nodes just before this one give it: no input brings a longer route,
// and one brings a route that long.
pub spec fn is_longest(
  plan: Plan,
  direction: Direction,
  lengths: [Int],
  node: Int,
  length: Int,
) -> Bool {
  if not 0 <= node < plan.nodes.size { return false }
  if is_origin(plan.nodes[node], direction) {
    return length == initial_length_of(plan.nodes[node], direction)
  }

  (every edge in plan.edges {
    if target_of(edge, direction) == node { arrival(lengths, direction, edge) <= length }
  })
    and any edge in plan.edges {
      target_of(edge, direction) == node and arrival(lengths, direction, edge) == length
    }
}

pub spec fn arrival(lengths: [Int], direction: Direction, edge: Edge) -> Int {
  (lengths.get(source_of(edge, direction)) else 0) + edge.delay
}

pub spec fn is_settled(plan: Plan, direction: Direction, lengths: [Int], node: Int) -> Bool {
  0 <= node < lengths.size and is_longest(plan, direction, lengths, node, lengths[node])
}

pub spec fn enters(plan: Plan, direction: Direction, edge: Int, node: Int) -> Bool {
  0 <= edge < plan.edges.size and target_of(plan.edges[edge], direction) == node
}

// Whether the edges lead back from the node to a start, or to an end if the direction is backward.
pub spec fn is_route(plan: Plan, direction: Direction, node: Int, edges: [Int]) -> Bool {
  origin = stop_at(plan, direction, node, edges, edges.size)
  (every at, edge in edges {
    enters(plan, direction, edge, stop_at(plan, direction, node, edges, at))
  })
    and 0 <= origin < plan.nodes.size
    and is_origin(plan.nodes[origin], direction)
}

// The node that's reached by going back along the first few of the edges.
pub spec fn stop_at(plan: Plan, direction: Direction, node: Int, edges: [Int], count: Int) -> Int {
  if edges.get(count - 1) is some(last) and plan.edges.get(last) is some(edge) {
    source_of(edge, direction)
  } else {
    node
  }
}

pub spec fn route_length(plan: Plan, direction: Direction, node: Int, edges: [Int]) -> Int {
  origin = plan.nodes.get(stop_at(plan, direction, node, edges, edges.size)) else return 0
  initial_length_of(origin, direction) + total_delay(plan, edges)
}

// A route is an edge into its node, after a route to that edge's source.
pub proof fn route_splits(plan: Plan, direction: Direction, node: Int, edges: [Int]) {
  require edges.size > 0 and enters(plan, direction, edges[0], node)

  spec first = plan.edges[edges[0]]
  spec source = source_of(first, direction)
  spec rest = edges[1..]
  claim is_route(plan, direction, node, edges) == is_route(plan, direction, source, rest)
  claim if is_route(plan, direction, source, rest) {
    route_length(plan, direction, node, edges)
      == route_length(plan, direction, source, rest) + first.delay
  }
}

// Whether the path is these two routes, each of which is written from the node outward.
pub spec fn splits(path: Path, node: Int, head: [Int], tail: [Int]) -> Bool {
  path.edges == head.reversed() + tail and path.nodes.get(head.size) == node
}

pub proof fn halves_make_a_path(plan: Plan, path: Path, node: Int, head: [Int], tail: [Int]) {
  require is_route(plan, :forward, node, head) and is_route(plan, :backward, node, tail)
  require splits(path, node, head, tail) and path.nodes.size == path.edges.size + 1
  require path.slack
    == -(route_length(plan, :forward, node, head) + route_length(plan, :backward, node, tail))
  require every at in 0..=head.size {
    path.nodes[at] == stop_at(plan, :forward, node, head, head.size - at)
  }

  require every at in head.size..path.nodes.size {
    path.nodes[at] == stop_at(plan, :backward, node, tail, at - head.size)
  }

  claim is_path(plan, path)
}

// A path can be cut at any of its nodes into a route in each direction.
pub proof fn path_has_halves(plan: Plan, path: Path, cut: Int) {
  require is_path(plan, path) and 0 <= cut < path.nodes.size

  spec node = path.nodes[cut]
  spec head = path.edges[..cut].reversed()
  spec tail = path.edges[cut..]
  claim is_route(plan, :forward, node, head) and is_route(plan, :backward, node, tail)
  claim splits(path, node, head, tail)
}

pub proof fn same_edges_same_path(plan: Plan, a: Path, b: Path, cut: Int) {
  require is_path(plan, a) and is_path(plan, b) and a.edges == b.edges
  require 0 <= cut < a.nodes.size and a.nodes[cut] == b.nodes[cut]
  claim a == b
}
