// Changes the shape of a loose network.

part of network

// Makes a patch that has been judged, with the rearrangement that was found for it. Returns the
// spots where each position's inputs have changed, going forward and then going backward. A node
// whose times were set has a spot in both.
pub fn Network.revise(
  edit self,
  patch: Patch,
  rearrangement: Rearrangement,
) -> (List<Spot>, List<Spot>) {
  proved require @layout is :loose and patch.fits(@plan) and is_checked(patch.plan)
  claim @plan == patch.plan and @extends(old self)
  claim @differs_only_at(old self, :forward, result.0)
  claim @differs_only_at(old self, :backward, result.1)

  add_positions(edit @nodes, edit @positions, patch.node_count)
  spec core = core_of(patch.plan, @nodes, @positions)
  proof about_revised_core(old self, patch, @nodes, @positions)

  spec links = @core.edges
  inputs = revise_rows(edit @incoming, :forward, @plan, patch, @positions, proof_only(links))
  outputs = revise_rows(edit @outgoing, :backward, @plan, patch, @positions, proof_only(links))
  write_nodes(edit @plan.nodes, patch)
  write_edges(edit @plan.edges, edit @delay_bounds, patch)
  @core = proof_only(core)

  @lineup.rearrange(patch.node_count, rearrangement)
  check_new_edges(@lineup, patch, @positions)
  onward = if rearrangement.direction is :forward { @outgoing } else { @incoming }
  check_shifts(@lineup, rearrangement, onward, proof_only(core.edges))
  proof links_stay_in_line(old self, patch, rearrangement, @positions, @lineup)
  proof spots_cover_the_nodes(old self, self, patch, inputs)
  proof spots_cover_the_nodes(old self, self, patch, outputs)
  (inputs, outputs)
}

// A new node's position is its number.
fn add_positions(edit nodes: List<u32>, edit positions: List<u32>, count: Int) {
  proved require are_paired(nodes, positions) and nodes.size <= count <= max_count
  claim are_paired(nodes, positions) and nodes.size == count
  claim (old nodes).is_prefix_of(nodes) and (old positions).is_prefix_of(positions)

  for node in nodes.size..count {
    nodes.push(u32(node))
    positions.push(u32(node))
  }
}

fn revise_rows(
  edit rows: Arcs,
  direction: Direction,
  plan: Plan,
  patch: Patch,
  positions: [u32],
  links: ProofOnly<List<Edge>>,
) -> List<Spot> {
  proved require rows.holds(links, direction) and rows.has_places(links.size)
  proved require rows.rows() == plan.nodes.size and can_revise(links, plan, patch, positions)
  claim rows.holds(links_of(patch.plan.edges, positions), direction)
  claim rows.has_places(patch.edge_count) and rows.rows() == patch.node_count
  claim rows.differs_only_at(old rows, result) and are_inside(result, patch.node_count)
  claim every number, _ in patch.nodes { has_position(result, positions.get(number) else 0) }

  rows.grow_to(patch.node_count, patch.edge_count, links, direction)
  var spots = List<Spot>()
  spec var current = padded(links, patch.edge_count)
  for number, edge in patch.edges {
    invariant rows.holds(current, direction) and current.size == patch.edge_count
    invariant rows.has_places(patch.edge_count) and rows.rows() == patch.node_count
    invariant rows.differs_only_at(old rows, spots) and are_inside(spots, patch.node_count)
    invariant every each, link in current {
      link
        == if _rest.has(each) {
          links.get(each) else no_link
        } else {
          link_for(patch.plan.edges[each], positions)
        }
    }

    spec before = rows
    spec earlier = spots
    was = plan.edges.get(number) else removed_edge
    changed = replace_arc(edit rows, direction, number, was, edge, positions, proof_only(current))
    spots.extend(changed)
    proof differences_add_up(old rows, before, rows, earlier, changed, spots)
    spec current = current.with_item_at(number, link_for(edge, positions))
  }

  prove current == links_of(patch.plan.edges, positions)
  spec earlier = spots
  for number, _ in patch.nodes {
    invariant earlier.is_prefix_of(spots) and are_inside(spots, patch.node_count)
    invariant every each, _ in patch.nodes {
      _rest.has(each) or has_position(spots, positions.get(each) else 0)
    }

    spots.push(Spot { position: positions[number], place: 0 })
  }

  proof differences_add_up(old rows, rows, rows, earlier, [], spots)
  spots
}

// Takes away the arc for what an edge was, and adds one for what it is.
fn replace_arc(
  edit rows: Arcs,
  direction: Direction,
  number: Int,
  was: Edge,
  edge: Edge,
  positions: [u32],
  links: ProofOnly<List<Edge>>,
) -> List<Spot> {
  proved require rows.holds(links, direction) and rows.has_places(links.size)
  proved require links.get(number) == link_for(was, positions)
  proved require every position in positions { position < rows.rows() }
  claim rows.holds(links.with_item_at(number, link_for(edge, positions)), direction)
  claim rows.has_places(links.size) and rows.rows() == (old rows).rows()
  claim rows.differs_only_at(old rows, result) and are_inside(result, rows.rows())

  var spots = List<Spot>()
  spec unlinked = links.with_item_at(number, no_link)
  if was != removed_edge {
    spots.extend(rows.remove(positions[direction.target(was)], number, links, direction))
  }

  if edge == removed_edge { return spots }

  link = link_of(edge, positions).edge()
  spot = rows.add(number, link, proof_only(unlinked), direction)
  spots.push(spot)
  spots
}

fn write_nodes(edit nodes: List<Node>, patch: Patch) {
  proved require patch.fits_nodes(nodes)
  claim nodes == patch.plan.nodes

  nodes.grow_to(patch.node_count, removed_node)
  for number, node in patch.nodes { nodes[number] = node }
}

fn write_edges(edit edges: List<Edge>, edit bounds: DelayBounds, patch: Patch) {
  proved require patch.fits_edges(edges) and bounds.covers(edges, -1)
  proved require are_narrow(edges) and are_narrow(patch.plan.edges)
  claim edges == patch.plan.edges and bounds.covers(edges, -1)

  while edges.size < patch.edge_count {
    edges.push(removed_edge)
    bounds.update(edges, edges.size - 1, 0)
  }

  for number, edge in patch.edges {
    invariant every each, wanted in patch.plan.edges { _rest.has(each) or edges[each] == wanted }

    before = replace(edit edges[number], edge)
    bounds.update(edges, number, before.delay)
  }
}

// This and the next check the links that the shifts had to put in order, or might have spoiled.
fn check_new_edges(lineup: Lineup, patch: Patch, positions: [u32]) {
  claim every _, edge in patch.edges {
    edge == removed_edge or is_in_line(link_for(edge, positions), lineup)
  }

  for _, edge in patch.edges {
    if edge != removed_edge { check_link(lineup, positions[edge.from], positions[edge.to]) }
  }
}

fn check_shifts(
  lineup: Lineup,
  rearrangement: Rearrangement,
  outputs: Arcs,
  links: ProofOnly<List<Edge>>,
) {
  proved require outputs.holds(links, rearrangement.direction.opposite())
  claim every link in links {
    not is_shifted(rearrangement.shifts, source_of(link, rearrangement.direction))
      or is_in_line(link, lineup)
  }

  Rearrangement { direction, shifts } = rearrangement
  for shift in shifts {
    for done, position in shift.positions {
      invariant every link in links {
        not is_among(shift.positions[..done], source_of(link, direction))
          or is_in_line(link, lineup)
      }

      check_outputs(lineup, direction, position, outputs, links)
    }
  }
}

fn check_outputs(
  lineup: Lineup,
  direction: Direction,
  position: u32,
  outputs: Arcs,
  links: ProofOnly<List<Edge>>,
) {
  proved require outputs.holds(links, direction.opposite())
  claim every link in links {
    source_of(link, direction) != position or is_in_line(link, lineup)
  }

  (start, end) = (outputs.start(position), outputs.end(position))
  for slot in start..end {
    invariant every done in start..slot { is_in_line(links[outputs.edge_at(done)], lineup) }

    other = outputs.other(slot)
    if direction is :forward {
      check_link(lineup, position, other)
    } else {
      check_link(lineup, other, position)
    }
  }
}

inline fn check_link(lineup: Lineup, from: Size, to: Size) {
  require from < lineup.size and to < lineup.size

  if lineup.rank(from) >= lineup.rank(to) { panic("each edge leads to a later position") }
}
