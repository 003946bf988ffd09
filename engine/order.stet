// Puts a plan's nodes in an order where each comes after all those that lead to it.
//
// Any such order would do, but an edit is faster if neighbors are close together in it. The order
// in which the user wrote the nodes or the edges usually has that virtue, so those are tried first.

import graph
import ./degrees { Degrees, lookahead }
import ./plan { Plan, Problem, removed_edge }

// Returns the nodes that aren't ends in order, if the nodes' or the edges' numbers give one.
pub fn given_order(plan: Plan) -> List<u32>? {
  if plan.edges.all(edge => edge.from < edge.to or edge == removed_edge) {
    order_by_nodes(plan)
  } else {
    order_by_edges(plan)
  }
}

fn order_by_nodes(plan: Plan) -> List<u32> {
  var has_output = List.filled(plan.nodes.size, false), order = List<u32>()
  for edge in plan.edges {
    if edge != removed_edge { has_output[edge.from] = true }
  }

  for node in 0..plan.nodes.size {
    if has_output[node] { order.push(u32(node)) }
  }

  order
}

// Lists each node when an edge first leaves it, unless a later edge leads to it.
fn order_by_edges(plan: Plan) -> List<u32>? {
  var was_left = List.filled(plan.nodes.size.ceil_div(64), u64(0))
  var order = List.filled(plan.nodes.size + 1, u32(0)), count = 0
  for number, edge in plan.edges {
    plan.edges.prefetch(number + 8 * lookahead)
    if edge == removed_edge { continue }
    order[count] = u32(edge.from)
    count += Int(was_left[edge.from >> 6] & bit(edge.from) == 0)
    was_left[edge.from >> 6] |= bit(edge.from)
    if was_left[edge.to >> 6] & bit(edge.to) != 0 { return none }
  }

  order.truncate(count)
  order
}

fn bit(node: Int) -> u64 { u64(1) << (node & 63) }

// Returns the nodes that aren't ends in order, by Kahn's algorithm, or fails if there's a loop.
pub fn sorted_order(plan: Plan, degrees: Degrees) -> List<u32> {
  (offsets, targets) = list_targets(plan, degrees.outputs)
  var waiting = copy degrees.inputs, order = List.filled(plan.nodes.size + 1, u32(0)), count = 0
  for node, inputs in waiting {
    order[count] = u32(node)
    count += Int(inputs == 0)
  }

  var at = 0
  while at < count {
    if at + lookahead < count {
      offsets.prefetch(order[at + lookahead])
      targets.prefetch(offsets[order[at + lookahead / 2]])
      soon = order[at + lookahead / 4]
      for target in targets[offsets[soon]..offsets[soon + 1]] { waiting.prefetch(target) }
    }

    node = order[at]
    for target in targets[offsets[node]..offsets[node + 1]] {
      waiting[target] -= 1
      order[count] = target
      count += Int(waiting[target] == 0)
    }

    at += 1
  }

  if count < plan.nodes.size { fail Problem.cycle(find_cycle(plan)) }
  order.truncate(count)
  order.retain(node => degrees.outputs[node] > 0)
  order
}

// A node's edges lead to `targets[offsets[node]..offsets[node + 1]]`.
fn list_targets(plan: Plan, outputs: [u32]) -> (List<u32>, List<u32>) {
  var offsets = List.filled(outputs.size + 1, u32(0))
  for node in 1..outputs.size { offsets[node + 1] = offsets[node] + outputs[node - 1] }

  var targets = List.filled(plan.edges.size, u32(0))
  for number, edge in plan.edges {
    if number + lookahead < plan.edges.size {
      offsets.prefetch(plan.edges[number + lookahead].from + 1)
      soon = plan.edges[number + lookahead / 2]
      if soon != removed_edge { targets.prefetch(offsets[soon.from + 1]) }
    }

    if edge == removed_edge { continue }
    targets[offsets[edge.from + 1]] = u32(edge.to)
    offsets[edge.from + 1] += 1
  }

  (offsets, targets)
}

fn find_cycle(plan: Plan) -> List<Int> {
  reversed = plan.edges.filter(edge => edge != removed_edge).map(edge => (edge.to, edge.from))
  dependencies = graph.Graph.from_edges(plan.nodes.size, reversed) else panic("its size is checked")
  _ = dependencies.reverse_toposort() catch cycle {
    return cycle.nodes.reversed().map(node => Int(node))
  }

  panic("a plan that has no order has a loop")
}

// Adds the ends in the preorder of a binary heap. If ends tie, the first is taken as the tightest,
// and this order makes that the one that the plain version takes.
pub fn add_ends(edit order: List<u32>, ends: [u32]) {
  var places: List<Int> = [0]
  while places.pop() is some(place) {
    order.push(ends.get(place) else continue)
    places.extend([2 * place + 2, 2 * place + 1])
  }
}
