// Makes a network from a plan: has the plan checked, gives each node a position, and fills the
// rows.

part of network

pub fn Network.new(take plan: Plan, layout: Layout = :packed) -> Network {
  claim if succeeds { result.plan == old plan and result.layout == layout }

  claim if succeeds { result.lineup.is_plain() }

  check_edges(plan)
  if max(plan.nodes.size, plan.edges.size) > max_count { fail Problem.too_large }

  (counted, given) = both(plan, () => count_degrees(plan), () => given_order(plan))
  var degrees = counted, nodes = given else sorted_order(plan, degrees)
  ends = check_nodes(plan, degrees)
  bundles = if layout is :packed { find_bundles(plan, degrees) } else { List<Bundle>() }
  add_stand_ins(bundles, edit degrees, edit nodes)
  add_ends(edit nodes, ends)
  lay_out(plan, degrees, nodes, bundles, layout)
}

fn lay_out(
  take plan: Plan,
  degrees: Degrees,
  take nodes: List<u32>,
  take bundles: List<Bundle>,
  layout: Layout,
) -> Network {
  require nodes.size <= degrees.inputs.size and (layout is :packed or nodes.size == plan.nodes.size)
  proved require is_checked(plan) and max(plan.nodes.size, plan.edges.size) <= max_count
  proved require are_current(bundles, plan) and (layout is :packed or bundles.is_empty())
  claim result.plan == old plan and result.layout == layout
  claim result.lineup.is_plain()

  var positions = place_nodes(nodes, degrees.inputs.size)
  seats = seat_strands(plan, bundles, edit positions)
  if not is_sound(plan, positions, bundles, seats) { panic("everything has its place") }

  var (incoming, outgoing) = both(
    plan,
    () => Filling.new(:forward, nodes.map(node => degrees.inputs[node])),
    () => Filling.new(:backward, nodes.map(node => degrees.outputs[node])),
  )
  add_edges(edit incoming, edit outgoing, plan.edges, positions, seats)
  link_stand_ins(edit incoming, edit outgoing, plan, positions, bundles)
  spec limits = nodes.map(node => limits_of(plan.nodes, node))
  spec core = Plan { nodes: limits, edges: incoming.links }
  var inputs = incoming.finish(), outputs = outgoing.finish()
  if layout is :loose {
    inputs.loosen(plan.edges.size, proof_only(core.edges), :forward)
    outputs.loosen(plan.edges.size, proof_only(core.edges), :backward)
  } else {
    links = plan.edges.size + 2 * bundles.size
    if inputs.needs_index(links, min_ranked) {
      inputs.index(links, proof_only(core.edges), :forward)
    }

    if outputs.needs_index(links, min_ranked) {
      outputs.index(links, proof_only(core.edges), :backward)
    }
  }

  lineup = Lineup.new(nodes.size)
  delay_bounds = DelayBounds.new(if layout is :loose { plan.edges[..] } else { [] })
  Network {
    plan,
    layout,
    nodes,
    positions,
    lineup,
    bundles,
    seats,
    incoming: inputs,
    outgoing: outputs,
    delay_bounds,
    core: proof_only(core),
  }
}

fn add_edges(
  edit incoming: Filling,
  edit outgoing: Filling,
  edges: [Edge],
  positions: [u32],
  seats: [Seat],
) {
  proved require are_in_step(incoming, outgoing) and incoming.links == []
  proved require every edge in edges { edge.delay != removed_link.delay }
  claim are_in_step(incoming, outgoing) and incoming.links.size == edges.size
  claim incoming.arcs.rows() == (old incoming).arcs.rows()
  claim are_links(incoming.links, edges, positions, seats, edges.size)
  claim every link in incoming.links {
    link == no_link or 0 <= link.from < link.to < incoming.arcs.rows()
  }

  var first = 0
  while first < edges.size {
    block = edges[first..].first_items(block_size)
    if block.size < block_size {
      links = block.map(edge => link_of(edge, positions))
      add_inputs(edit incoming, :forward, links, first, seats)
      add_inputs(edit outgoing, :backward, links, first, seats)
    } else {
      links = parallel.map(block, edge => link_of(edge, positions))
      _ = parallel.both_complete(
        () => add_inputs(edit incoming, :forward, links, first, seats),
        () => add_inputs(edit outgoing, :backward, links, first, seats),
      )
    }

    first += block.size
  }
}

// The links are for the edges from `first_edge` on.
inline fn add_inputs(
  edit rows: Filling,
  direction: Direction,
  links: [Link],
  first_edge: Int,
  seats: [Seat],
) {
  proved require rows.direction == direction and rows.links.size == first_edge
  claim rows.direction == direction and rows.arcs.rows() == (old rows).arcs.rows()
  claim adds_links(old rows.links, rows.links, links, seats)
  claim every link in rows.links[first_edge..] { target_of(link, direction) < rows.arcs.rows() }

  for at, link in links {
    if at + lookahead < links.size {
      rows.arcs.prefetch_start(direction.target(links[at + lookahead].edge()))
      rows.arcs.prefetch_room(direction.target(links[at + lookahead / 2].edge()))
    }

    if seat_in(seats, first_edge + at) is none and link != removed_link {
      if not link.from < link.to < bundled { panic("each edge leads to a later position") }
      rows.add(direction, first_edge + at, link.edge())
    } else {
      rows.skip()
    }
  }
}

// A stand-in's two links are numbered after the plan's edges.
fn link_stand_ins(
  edit incoming: Filling,
  edit outgoing: Filling,
  plan: Plan,
  positions: [u32],
  bundles: [Bundle],
) {
  proved require are_in_step(incoming, outgoing) and incoming.links.size == plan.edges.size
  proved require positions.size == plan.nodes.size + bundles.size
  claim are_in_step(incoming, outgoing)
    and incoming.links.size == plan.edges.size + 2 * bundles.size
  claim incoming.arcs.rows() == (old incoming).arcs.rows()
  claim (old incoming.links).is_prefix_of(incoming.links)
  claim are_stand_ins(incoming.links, plan.edges.size, positions, bundles, bundles.size)

  for number, bundle in bundles {
    edge = plan.edges.size + 2 * number
    stand_in = positions[plan.nodes.size + number]
    entrance = Edge { from: positions[bundle.from], to: stand_in, delay: 0 }
    exit = Edge { from: stand_in, to: positions[bundle.to], delay: bundle.longest() }
    incoming.add(:forward, edge, entrance)
    incoming.add(:forward, edge + 1, exit)
    outgoing.add(:backward, edge, entrance)
    outgoing.add(:backward, edge + 1, exit)
  }
}
