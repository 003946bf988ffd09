// The definitions and lemmas behind the claims in proposal.stet.

part of proposal

// Whether the patch's plan is this one, with its changes.
pub spec fn Patch.fits(self, base: Plan) -> Bool {
  @fits_nodes(base.nodes) and @fits_edges(base.edges)
}

pub spec fn Patch.fits_nodes(self, base: [Node]) -> Bool {
  base.size <= @node_count <= max_count
    and @plan.nodes.size == @node_count
    and (every number, node in @nodes { @plan.nodes.get(number) == node })
    and every number, node in @plan.nodes { @nodes.has(number) or base.get(number) == node }
}

pub spec fn Patch.fits_edges(self, base: [Edge]) -> Bool {
  base.size <= @edge_count <= max_count
    and @plan.edges.size == @edge_count
    and (every number, edge in @edges { @plan.edges.get(number) == edge })
    and every number, edge in @plan.edges { @edges.has(number) or base.get(number) == edge }
}

// Whether the patch leads from a plan back to the one that it was revised from.
pub spec fn Patch.takes_back(self, later: Plan, earlier: Plan) -> Bool {
  @fits(later)
    and is_restored(@plan, earlier, later)
    and is_valid_plan(earlier)
    and keeps_numbers(earlier, later)
}

// These rules hold all the way through a batch.
pub spec fn is_coherent(plan: Plan) -> Bool {
  (every node in plan.nodes { node == removed_node or has_times_in_range(node) })
    and every edge in plan.edges {
      edge == removed_edge or (is_node(plan, edge.from) and is_node(plan, edge.to))
    }
}

// Whether each edge that's in both plans joins the same nodes in both.
pub spec fn joins_same_nodes(base: Plan, plan: Plan) -> Bool {
  every number, edge in plan.edges {
    if edge != removed_edge and is_edge(base, number) {
      edge.from == base.edges[number].from and edge.to == base.edges[number].to
    }
  }
}

spec fn lists_new_edges(lists: NewEdges, base: Plan, edges: [Edge]) -> Bool {
  every number, edge in edges { is_known(lists, base, number, edge) }
}

spec fn is_known(lists: NewEdges, base: Plan, number: Int, edge: Edge) -> Bool {
  edge == removed_edge
    or is_edge(base, number)
    or (is_listed(lists, :forward, edge.to, number)
      and is_listed(lists, :backward, edge.from, number))
}

spec fn is_listed(lists: NewEdges, direction: Direction, node: Int, edge: Int) -> Bool {
  Int.min_value() <= node <= Int.max_value()
    and lists.get((direction, node)) is some(edges)
    and edges.has(edge)
}

spec fn Proposal.is_untouched(self, node: Int) -> Bool {
  @patch.plan.nodes.get(node) == @network.plan.nodes.get(node)
    and every number, now in @patch.edges {
      edge = @network.plan.edges.get(number) else now
      edge.from != node and edge.to != node
    }
}

proof fn untouched_node_has_limits(proposal: Proposal, node: Int) {
  spec base = proposal.network.plan
  spec plan = proposal.patch.plan

  require keeps_numbers(base, plan) and 0 <= node < plan.nodes.size and proposal.is_untouched(node)

  claim not is_node(plan, node) or has_limits(plan, node)

  prove is_well_formed(base)
}
