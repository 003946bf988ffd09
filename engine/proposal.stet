// Tries a batch of revisions on top of a network, which it only reads. So a batch can be judged by
// the plan that it would leave, and there's nothing to undo if it's refused.

part proofs/proposal

import ./checks { is_checked }
import ./network { Network, about_plan_edge }
import ./plan {
  Edge, Node, Plan, Problem, check_delay, check_limits, check_time, delay_limit, has_limits,
  has_times_in_range, is_edge, is_in_range, is_node, is_padded, is_restored, is_well_formed,
  max_count, max_delay_for, removed_edge, removed_node,
}
import ./revision {
  Revision, are_valid_in_turn, is_valid_plan, is_valid_revision, keeps_numbers, revised,
  revised_by_all,
}
import ./walks { Direction, target_of }

// The nodes and edges that a batch adds or changes, by their numbers, and the plan that this makes.
pub data Patch {
  nodes: Map<Int, Node> = Map(),
  edges: Map<Int, Edge> = Map(),
  node_count: Int,
  edge_count: Int,
  plan: ProofOnly<Plan>,
}

// The patch that would take this one back, once it has been made on this plan. It has the same
// counts, since a number is never used again.
pub fn Patch.opposite(self, base: Plan) -> Patch {
  proved require @fits(base)
  claim result.fits(@plan) and is_restored(result.plan, base, @plan)

  spec nodes = range_list(0, @node_count).map(number => base.nodes.get(number) else removed_node)
  spec edges = range_list(0, @edge_count).map(number => base.edges.get(number) else removed_edge)
  var opposite = Patch { ..self, plan: proof_only(Plan { nodes, edges }) }
  for number, edit node in opposite.nodes { node = base.nodes.get(number) else removed_node }
  for number, edit edge in opposite.edges { edge = base.edges.get(number) else removed_edge }
  opposite
}

// The new edges that reach each node. A removed edge that's coming back counts as new.
type NewEdges = Map<(Direction, Int), List<Int>>

pub type Proposal {
  pub readonly network: read Network,
  pub readonly patch: Patch,
  new_edges: NewEdges = Map(),
}
  claim @network.layout is :loose and @patch.fits(@network.plan)
  claim joins_same_nodes(@network.plan, @patch.plan) and is_coherent(@patch.plan)
  claim lists_new_edges(@new_edges, @network.plan, @patch.plan.edges)

// Makes the revisions in order, and fails at the first that names something missing or has a value
// out of range.
pub fn Proposal.new(network: Network, revisions: [Revision]) -> Proposal {
  proved require network.layout is :loose
  claim succeeds == are_valid_in_turn(network.plan, revisions)
  claim if succeeds {
    identical(result.network, network)
      and result.patch.plan == revised_by_all(network.plan, revisions)
      and keeps_numbers(network.plan, result.patch.plan)
  }

  (node_count, edge_count) = (network.plan.nodes.size, network.plan.edges.size)
  patch = Patch { node_count, edge_count, plan: proof_only(network.plan) }
  var proposal = Proposal { network, patch }
  for at, revision in revisions {
    invariant proposal.patch.plan == revised_by_all(network.plan, revisions[..at])

    proposal.revise(revision)
  }

  proposal
}

pub fn Proposal.of_patch(network: Network, patch: Patch) -> Proposal {
  proved require network.layout is :loose and patch.fits(network.plan)
  proved require joins_same_nodes(network.plan, patch.plan) and is_coherent(patch.plan)
  claim identical(result.network, network) and identical(result.patch, patch)

  var new_edges = NewEdges()
  for number, edge in patch.edges {
    invariant every each, other in patch.plan.edges {
      _rest.has(each) or is_known(new_edges, network.plan, each, other)
    }

    if edge != removed_edge and not network.plan.has_edge(number) {
      list_new_edge(edit new_edges, number, edge)
    }
  }

  Proposal { network, patch, new_edges }
}

fn list_new_edge(edit lists: NewEdges, number: Int, edge: Edge) {
  lists.get_or_insert((:forward, edge.to), []).push(number)
  lists.get_or_insert((:backward, edge.from), []).push(number)
}

pub fn Proposal.into_patch(take self) -> Patch {
  claim identical(result, old @patch)

  take @patch
}

fn Proposal.revise(edit self, revision: Revision) {
  claim succeeds == is_valid_revision(old @patch.plan, revision)
  claim identical(@network, old @network)
  claim if succeeds { @patch.plan == revised(old @patch.plan, revision) }

  match revision {
    :add_node(node) => @add_node(node)
    :add_edge(from, to, delay) => @add_edge(Edge { from, to, delay })
    :remove_node(node) => {
      _ = @existing_node(node)
      @remove_node(node)
    }
    :remove_edge(edge) => {
      _ = @existing_edge(edge)
      @put_edge(edge, removed_edge)
    }
    :delay(edge, delay) => {
      was = @existing_edge(edge)
      check_delay(edge, delay, @patch.node_count)
      @put_edge(edge, Edge { ..was, delay })
    }
    :release(node, time) => @set_times(node, Node { ..@existing_node(node), release: time })
    :deadline(node, time) => @set_times(node, Node { ..@existing_node(node), deadline: time })
    :no_release(node) => @set_times(node, Node { ..@existing_node(node), release: none })
    :no_deadline(node) => @set_times(node, Node { ..@existing_node(node), deadline: none })
  }
}

pub fn Proposal.node(self, number: Int) -> Node {
  require 0 <= number < @patch.node_count
  claim result == @patch.plan.nodes[number]

  @patch.nodes.get(number) else @network.plan.nodes[number]
}

pub fn Proposal.edge(self, number: Int) -> Edge {
  require 0 <= number < @patch.edge_count
  claim result == @patch.plan.edges[number]

  @patch.edges.get(number) else @network.plan.edges[number]
}

fn Proposal.existing_node(self, number: Int) -> Node {
  claim succeeds == is_node(@patch.plan, number)
  claim if succeeds {
    result == @patch.plan.nodes[number] and has_times_in_range(result)
  }

  node = if 0 <= number < @patch.node_count { @node(number) } else { removed_node }
  if node == removed_node { fail Problem.no_such_node(number) }
  node
}

fn Proposal.existing_edge(self, number: Int) -> Edge {
  claim succeeds == is_edge(@patch.plan, number)
  claim if succeeds { result == @patch.plan.edges[number] }

  edge = if 0 <= number < @patch.edge_count { @edge(number) } else { removed_edge }
  if edge == removed_edge { fail Problem.no_such_edge(number) }
  edge
}

fn check_times(number: Int, node: Node) {
  claim succeeds == has_times_in_range(node)

  if node.release is some(time) { check_time(number, time) }
  if node.deadline is some(time) { check_time(number, time) }
}

fn Proposal.add_node(edit self, node: Node) {
  claim succeeds == is_valid_revision(old @patch.plan, :add_node(node))
  claim identical(@network, old @network)
  claim if succeeds { @patch.plan == revised(old @patch.plan, :add_node(node)) }

  number = @patch.node_count
  if number >= max_count { fail Problem.too_large }
  check_times(number, node)
  @patch.nodes[number] = node
  @patch.node_count += 1
  @patch.plan = proof_only(Plan { ..@patch.plan, nodes: @patch.plan.nodes + [node] })
}

fn Proposal.add_edge(edit self, edge: Edge) {
  spec revision = Revision.add_edge(edge.from, edge.to, edge.delay)
  claim succeeds == is_valid_revision(old @patch.plan, revision)
  claim identical(@network, old @network)
  claim if succeeds { @patch.plan == revised(old @patch.plan, revision) }

  number = @patch.edge_count
  if number >= max_count { fail Problem.too_large }
  _ = (@existing_node(edge.from), @existing_node(edge.to))
  check_delay(number, edge.delay, @patch.node_count)
  @patch.edges[number] = edge
  @patch.edge_count += 1
  list_new_edge(edit @new_edges, number, edge)
  @patch.plan = proof_only(Plan { ..@patch.plan, edges: @patch.plan.edges + [edge] })
}

fn Proposal.set_times(edit self, number: Int, node: Node) {
  proved require is_node(@patch.plan, number)
  claim succeeds == has_times_in_range(node)
  claim identical(@network, old @network) and @patch.plan.edges == old @patch.plan.edges
  claim if succeeds {
    @patch.plan.nodes == (old @patch.plan.nodes).with_item_at(number, node)
  }

  check_times(number, node)
  @put_node(number, node)
}

fn Proposal.put_node(edit self, number: Int, node: Node) {
  proved require is_node(@patch.plan, number)
  proved require has_times_in_range(node)
    or (node == removed_node
      and every edge in @patch.plan.edges { edge.from != number and edge.to != number })
  claim identical(@network, old @network) and @patch.plan.edges == old @patch.plan.edges
  claim @patch.plan.nodes == (old @patch.plan.nodes).with_item_at(number, node)

  @patch.nodes[number] = node
  @patch.plan =
    proof_only(Plan { ..@patch.plan, nodes: @patch.plan.nodes.with_item_at(number, node) })
}

fn Proposal.put_edge(edit self, number: Int, edge: Edge) {
  proved require 0 <= number < @patch.edge_count
  spec was = (old @patch.plan).edges[number]
  proved require edge == removed_edge
    or (was != removed_edge and edge.from == was.from and edge.to == was.to)
  claim identical(@network, old @network) and @patch.plan.nodes == old @patch.plan.nodes
  claim @patch.plan.edges == (old @patch.plan.edges).with_item_at(number, edge)

  @patch.edges[number] = edge
  @patch.plan =
    proof_only(Plan { ..@patch.plan, edges: @patch.plan.edges.with_item_at(number, edge) })
}

fn Proposal.remove_node(edit self, node: Int) {
  proved require is_node(@patch.plan, node)
  claim identical(@network, old @network)
  claim @patch.plan == revised(old @patch.plan, :remove_node(node))

  edges = @edges_at(:forward, node) + @edges_at(:backward, node)
  prove every number, edge in @patch.plan.edges {
    edges.has(number) == (edge.from == node or edge.to == node)
  }

  for at, edge in edges {
    invariant every number, was in old @patch.plan.edges {
      @patch.plan.edges[number] == if edges[..at].has(number) { removed_edge } else { was }
    }

    @put_edge(edge, removed_edge)
  }

  @put_node(node, removed_node)
}

// The edges by which a walk in this direction would reach a node.
pub fn Proposal.edges_at(self, direction: Direction, node: Int) -> List<Int> {
  require node >= 0
  claim every number in result { 0 <= number < @patch.edge_count }
  claim every number, edge in @patch.plan.edges {
    result.has(number) == (target_of(edge, direction) == node)
  }

  var edges = @network.edges_at(direction, node).map(edge => Int(edge))
  edges.extend(@new_edges_at(direction, node))
  edges.filter(edge => @reaches(direction, edge, node))
}

// Whether there would be any. It only reads past those that the batch removes.
fn Proposal.is_reached(self, direction: Direction, node: Int) -> Bool {
  require node >= 0
  claim result == any edge in @patch.plan.edges { target_of(edge, direction) == node }

  @network.edges_at(direction, node).any(edge => @reaches(direction, edge, node))
    or @new_edges_at(direction, node).any(edge => @reaches(direction, edge, node))
}

// Some of these may have been removed again.
pub fn Proposal.new_edges_at(self, direction: Direction, node: Int) -> [Int] {
  require node >= 0
  claim every number, edge in @patch.plan.edges {
    target_of(edge, direction) != node or is_edge(@network.plan, number) or result.has(number)
  }

  if @new_edges.get((direction, node)) is some(edges) { edges[..] } else { [] }
}

inline fn Proposal.reaches(self, direction: Direction, number: Int, node: Int) -> Bool {
  claim result
    == (0 <= number < @patch.edge_count and target_of(@patch.plan.edges[number], direction) == node)

  node == direction.target(@edge(number))
}

// Checks every delay against the limit that the batch leaves.
pub fn Proposal.check_delays(self) {
  claim succeeds == is_in_range(@patch.plan)

  for number, edge in @patch.edges { check_delay(number, edge.delay, @patch.node_count) }
  if @patch.node_count == @network.plan.nodes.size { return }

  limit = max_delay_for(@patch.node_count)
  if @network.delay_bounds.find_beyond(@network.plan.edges, limit, @patch.edges) is some(edge) {
    fail Problem.delay_out_of_range(edge)
  }
}

// Checks that just the starts would have release times, and just the ends deadlines.
pub fn Proposal.check_starts_and_ends(self) {
  proved require keeps_numbers(@network.plan, @patch.plan)
  claim succeeds == is_well_formed(@patch.plan)

  touched = @touched_nodes()
  for number in touched { @check_start_and_end(number) }
  prove every node in 0..@patch.node_count {
    touched.has(node) or not is_node(@patch.plan, node) or has_limits(@patch.plan, node)
  } by {
    if not touched.has(node) { untouched_node_has_limits(self, node) }
  }
}

fn Proposal.check_start_and_end(self, number: Int) {
  claim succeeds == (not is_node(@patch.plan, number) or has_limits(@patch.plan, number))

  node = @node(number)
  if node == removed_node { return }
  check_limits(number, node, not @is_reached(:forward, number), not @is_reached(:backward, number))
}

// The nodes that the batch changes, or whose edges it changes.
fn Proposal.touched_nodes(self) -> Set<Int> {
  proved require keeps_numbers(@network.plan, @patch.plan)
  claim every node in 0..@patch.node_count { result.has(node) or @is_untouched(node) }

  var touched = Set<Int>()
  for number, _ in @patch.nodes { touched.add(number) }
  for number, now in @patch.edges {
    edge = @network.plan.edges.get(number) else now
    if edge != removed_edge { touched.extend([edge.from, edge.to]) }
  }

  touched
}
