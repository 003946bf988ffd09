// The definitions and lemmas behind the claims in reshaping.stet.

part of network

// Whether this is a loose network in which each of the other's nodes has kept its position.
pub spec fn Network.extends(self, was: Network) -> Bool {
  @layout is :loose
    and was.layout is :loose
    and was.nodes.is_prefix_of(@nodes)
    and was.positions.is_prefix_of(@positions)
}

pub spec fn are_inside(spots: [Spot], size: Int) -> Bool {
  every spot in spots { 0 <= spot.position < size }
}

pub spec fn has_position(spots: [Spot], position: Int) -> Bool {
  any spot in spots { spot.position == position }
}

// Whether the position is for a node that was there before, with the same times.
pub spec fn Network.has_node_of(self, was: Network, position: Int) -> Bool {
  node = was.nodes.get(position) else return false
  node < was.plan.nodes.size and @plan.nodes.get(node) == was.plan.nodes[node]
}

pub spec fn Network.differs_only_at(
  self,
  was: Network,
  direction: Direction,
  spots: [Spot],
) -> Bool {
  are_inside(spots, @nodes.size)
    and @inputs(direction).differs_only_at(was.inputs(direction), spots)
    and every position in 0..@nodes.size {
      has_position(spots, position) or @has_node_of(was, position)
    }
}

// Whether each node has a position, and each position has a node.
spec fn are_paired(nodes: [u32], positions: [u32]) -> Bool {
  nodes.size == positions.size
    and (every position, node in nodes {
      positions.get(node) == u32.of(position) and node < nodes.size
    })
    and every node, position in positions { position < nodes.size and nodes[position] == node }
}

spec fn link_for(edge: Edge, positions: [u32]) -> Edge {
  if edge == removed_edge { return no_link }
  Edge {
    from: positions.get(edge.from) else 0,
    to: positions.get(edge.to) else 0,
    delay: edge.delay,
  }
}

spec fn links_of(edges: [Edge], positions: [u32]) -> [Edge] {
  claim result.size == edges.size
  claim every number, link in result { link == link_for(edges[number], positions) }

  edges.map(edge => link_for(edge, positions))
}

spec fn core_of(plan: Plan, nodes: [u32], positions: [u32]) -> Plan {
  if nodes.size > max_count { return plan }
  Plan {
    nodes: nodes.map(node => limits_of(plan.nodes, node)),
    edges: links_of(plan.edges, positions),
  }
}

spec fn can_revise(links: [Edge], plan: Plan, patch: Patch, positions: [u32]) -> Bool {
  patch.fits(plan)
    and positions.size == patch.node_count
    and (every position in positions { position < positions.size })
    and links.size == plan.edges.size
    and every number, link in links {
      link == link_for(plan.edges[number], positions) and max(link.from, link.to) < plan.nodes.size
    }
}

pub proof fn about_loose(network: Network) {
  require network.layout is :loose
  claim network.bundles.is_empty() and network.nodes.size == network.plan.nodes.size
  claim are_paired(network.nodes, network.positions)
  claim every node in 0..network.plan.nodes.size {
    network.is_placed(node) and network.seat_of_node(node) is none
  }
}

proof fn about_revised_core(was: Network, patch: Patch, nodes: [u32], positions: [u32]) {
  require was.layout is :loose and patch.fits(was.plan) and is_checked(patch.plan)
  require are_paired(nodes, positions) and nodes.size == patch.node_count
  require was.positions.is_prefix_of(positions)

  spec core = core_of(patch.plan, nodes, positions)
  claim can_revise(was.core.edges, was.plan, patch, positions)
  claim are_narrow(was.plan.edges) and are_narrow(patch.plan.edges)
  claim are_inverses(nodes, positions) and are_seated(patch.plan, positions, [], [])
  claim are_current([], patch.plan) and are_limits(core.nodes, patch.plan.nodes, nodes)
  claim are_links(core.edges, patch.plan.edges, positions, [], patch.edge_count)
  claim are_stand_ins(core.edges, patch.edge_count, positions, [], 0)
}

proof fn links_stay_in_line(
  was: Network,
  patch: Patch,
  rearrangement: Rearrangement,
  positions: [u32],
  lineup: Lineup,
) {
  spec links = links_of(patch.plan.edges, positions)

  require can_revise(was.core.edges, was.plan, patch, positions)
  require lineup.keeps_order_of(was.lineup, rearrangement)
  require every _, edge in patch.edges {
    edge == removed_edge or is_in_line(link_for(edge, positions), lineup)
  }

  require every link in links {
    not is_shifted(rearrangement.shifts, source_of(link, rearrangement.direction))
      or is_in_line(link, lineup)
  }

  claim are_in_line(links, lineup)
}

proof fn spots_cover_the_nodes(was: Network, now: Network, patch: Patch, spots: [Spot]) {
  require now.extends(was) and patch.fits(was.plan) and now.plan == patch.plan
  require every number, _ in patch.nodes { has_position(spots, now.positions.get(number) else 0) }
  claim every position in 0..now.nodes.size {
    has_position(spots, position) or now.has_node_of(was, position)
  }
}
