// The definitions and lemmas behind the claims in timing.stet.

part of timing

// Whether the position is ranked with the sum of its lengths if it's an end, and otherwise isn't.
spec fn is_ranked_as(
  ends: Ends,
  position: Int,
  is_end: Bool,
  forward: [Int],
  backward: [Int],
) -> Bool {
  match ends.length_at(position) {
    some(length) =>
      is_end and length == (forward.get(position) else 0) + (backward.get(position) else 0)
    none => not is_end
  }
}

spec fn ranks_ends(ends: Ends, network: Network, forward: [Int], backward: [Int]) -> Bool {
  opaque
  every position in 0..network.nodes.size {
    is_ranked_as(ends, position, network.has_deadline(position), forward, backward)
  }
}

spec fn ranks_moves(was: Ends, ends: Ends, forward: [Int], backward: [Int], moves: [Move]) -> Bool {
  every position in 0..was.room() {
    if has_move(moves, position) {
      is_ranked_as(ends, position, was.length_at(position) is not none, forward, backward)
    } else {
      ends.length_at(position) == was.length_at(position)
    }
  }
}

spec fn ranks_spots(
  was: Ends,
  ends: Ends,
  network: Network,
  forward: [Int],
  backward: [Int],
  spots: [Spot],
) -> Bool {
  every position in 0..was.room() {
    if has_position(spots, position) {
      is_ranked_as(ends, position, network.has_deadline(position), forward, backward)
    } else {
      ends.length_at(position) == was.length_at(position)
    }
  }
}

pub proof fn plan_is_valid(timing: Timing) {
  claim is_valid_plan(timing.network.plan)

  has_no_loop(timing.network)
}

proof fn has_no_loop(network: Network) {
  claim not has_loop(network.plan)

  prove every edges: List<Int> { not is_loop(network.plan, edges) } by {
    if is_loop(network.plan, edges) { loop_moves_on(network, edges, edges.size - 1) }
  }
}

proof fn loop_moves_on(network: Network, edges: [Int], at: Int) {
  require is_loop(network.plan, edges) and 0 <= at < edges.size
  decreases at

  spec all = network.plan.edges
  claim network.rank(all[edges[0]].from) < network.rank(all[edges[at]].to)

  edge_moves_on(network, edges[at])
  if at > 0 { loop_moves_on(network, edges, at - 1) }
}

// Whether a sweep only has to be settled to be current.
spec fn is_pending(sweep: Sweep, direction: Direction, network: Network) -> Bool {
  opaque
  sweep.direction == direction
    and sweep.fits(network)
    and sweep.tracks(network)
    and sweep.covers(network.core)
}

proof fn arc_is_covered(
  was: Sweep,
  now: Sweep,
  before: Network,
  after: Network,
  arc: network.EditedArc,
) {
  require is_pending(was, was.direction, before) and now.only_noted_since(was)
  require now.has_noted_links(was, before, after)
  require after.has_structure_of(before) and arc.leads(before.core, after.core)

  spec link = Edge { from: arc.from, to: arc.to, delay: max(arc.before, arc.after) }

  require every each, length in now.lengths {
    now.is_stale(each)
      == (was.is_stale(each)
        or (each == target_of(link, now.direction)
          and arc.after != arc.before
          and arrival(now.lengths, now.direction, link) >= length))
  }

  claim is_pending(now, was.direction, after)

  still_fits(was, now, before, after)
  edit_is_tracked(was, now, before, after)
}

proof fn limits_are_covered(was: Sweep, now: Sweep, before: Network, after: Network) {
  require is_pending(was, was.direction, before) and now.only_noted_since(was)
  require now.has_noted_links(was, before, after)
  require after.has_structure_of(before) and after.core.edges == before.core.edges
  require every each, node in after.core.nodes {
    now.is_stale(each)
      or (not was.is_stale(each) and match now.direction {
        :forward => node.release == before.core.nodes[each].release
        :backward => node.deadline == before.core.nodes[each].deadline
      })
  }

  claim is_pending(now, was.direction, after)

  still_fits(was, now, before, after)
  edit_is_tracked(was, now, before, after)
}

pub proof fn about_lengths(network: Network, forward: Sweep, backward: Sweep, position: Int) {
  require forward.direction is :forward and forward.is_current(network)
  require backward.direction is :backward and backward.is_current(network)
  require 0 <= position < network.nodes.size
  claim position < forward.lengths.size and position < backward.lengths.size
  claim forward.lengths[position].abs() < 3 << 61 and backward.lengths[position].abs() < 3 << 61
  claim (forward.lengths[position] + backward.lengths[position]).abs() < 1 << 63

  height_is_bounded(network, position)
}

// What follows is what the sweeps of the core say about the plan's own nodes.

pub spec fn Timing.length_at(self, direction: Direction, position: Int) -> Int {
  @sweep(direction).lengths.get(position) else 0
}

// Both sweeps' lengths, as they were at some time.
pub spec data Lengths { forward: List<Int>, backward: List<Int> }

pub spec fn Timing.lengths(self) -> Lengths {
  Lengths { forward: @forward.lengths, backward: @backward.lengths }
}

pub spec fn Lengths.at(self, direction: Direction, position: Int) -> Int {
  (if direction is :forward { @forward.get(position) } else { @backward.get(position) }) else 0
}

// The length of the longest route to a node that has a position.
pub spec fn Timing.placed_length(self, direction: Direction, node: Int) -> Int {
  @length_at(direction, @network.positions.get(node) else 0)
}

// The same for any node.
pub spec fn Timing.length(self, direction: Direction, node: Int) -> Int {
  opaque
  if not 0 <= node < @network.plan.nodes.size { return 0 }
  seat = @network.seat_of_node(node) else return @placed_length(direction, node)
  bundle = @network.bundles.get(seat.bundle) else return 0
  job = bundle.jobs.get(seat.strand) else return 0
  match direction {
    :forward => @placed_length(direction, bundle.from) + job.lead
    :backward => @placed_length(direction, bundle.to) + job.trail
  }
}

pub spec fn Timing.has_times(self, node: Int, times: Times) -> Bool {
  times.earliest == @length(:forward, node) and times.latest == -@length(:backward, node)
}

pub spec fn Timing.has_span(self, bundle: Bundle, span: Times) -> Bool {
  span.earliest == @placed_length(:forward, bundle.from)
    and span.latest == -@placed_length(:backward, bundle.to)
}

// The length of the longest route that ends with this edge of the plan.
pub spec fn Timing.length_by(self, direction: Direction, edge: Edge) -> Int {
  @length(direction, source_of(edge, direction)) + edge.delay
}

pub proof fn about_position_length(timing: Timing, direction: Direction, position: Int) {
  require 0 <= position < timing.network.nodes.size
  claim is_settled(timing.network.core, direction, timing.sweep(direction).lengths, position)
}

pub proof fn about_placed(timing: Timing, direction: Direction, node: Int) {
  require timing.network.is_placed(node)
  claim timing.length(direction, node) == timing.placed_length(direction, node)
}

pub proof fn removed_node_rests(timing: Timing, node: Int) {
  require 0 <= node < timing.network.plan.nodes.size and not is_node(timing.network.plan, node)
  claim timing.length(:forward, node) == 0 and timing.length(:backward, node) == 0
}

pub proof fn about_end(timing: Timing, end: Int) {
  require 0 <= end < timing.ends.size()

  spec position = timing.ends.position(end)
  claim 0 <= position < timing.network.nodes.size and timing.network.has_deadline(position)
  claim timing.ends.item(position) == end and end < timing.network.nodes.size
  claim timing.ends.length(end)
    == timing.length_at(:forward, position) + timing.length_at(:backward, position)
  claim timing.ends.length(end).abs() < 1 << 63
}

pub proof fn end_is_ranked(timing: Timing, node: Int) {
  require timing.network.plan.nodes.get(node) is some(limits) and limits.deadline is not none

  spec position = timing.network.positions[node]
  spec end = timing.ends.item(position)
  claim timing.network.is_placed(node)
  claim 0 <= end < timing.ends.size() and timing.ends.position(end) == position

  network.about_node(timing.network, node)
}

pub proof fn about_job(timing: Timing, number: Int, at: Int) {
  require 0 <= number < timing.network.bundles.size
    and 0 <= at < timing.network.bundles[number].jobs.size

  spec bundle = timing.network.bundles[number]
  spec job = bundle.jobs[at]
  claim 0 <= job.node < timing.network.plan.nodes.size
  claim timing.length(:forward, job.node) == timing.placed_length(:forward, bundle.from) + job.lead
  claim timing.length(:backward, job.node) == timing.placed_length(:backward, bundle.to) + job.trail
}

// A stand-in has just one link on each side.
pub proof fn about_stand_in(timing: Timing, direction: Direction, number: Int) {
  require 0 <= number < timing.network.bundles.size

  spec bundle = timing.network.bundles[number]
  spec position = timing.network.stand_in(number)
  claim timing.length_at(direction, position) == match direction {
    :forward => timing.placed_length(direction, bundle.from)
    :backward =>
      timing.placed_length(direction, bundle.to) + bundle.ranking.length(bundle.ranking.top())
  }

  net = timing.network
  only = net.plan.edges.size + 2 * number + Int(direction is :backward)
  prove every at, link in net.core.edges {
    if target_of(link, direction) == position { at == only }
  }

  prove timing.length_at(direction, position)
      == arrival(timing.sweep(direction).lengths, direction, net.core.edges[only]) by {
    about_position_length(timing, direction, position)
  }
}

pub proof fn link_is_no_longer(timing: Timing, direction: Direction, number: Int) {
  require 0 <= number < timing.network.core.edges.size

  spec link = timing.network.core.edges[number]

  require link.from >= 0

  claim timing.length_at(direction, source_of(link, direction)) + link.delay
    <= timing.length_at(direction, target_of(link, direction))

  about_link(timing.network, number)
  about_position_length(timing, direction, target_of(link, direction))
}

// No edge brings a node a longer route than its length says.
pub proof fn edge_is_no_longer(timing: Timing, direction: Direction, number: Int) {
  require is_edge(timing.network.plan, number)

  spec edge = timing.network.plan.edges[number]
  claim timing.length_by(direction, edge) <= timing.length(direction, target_of(edge, direction))

  net = timing.network
  if net.seat_of_edge(number) is some(seat) {
    about_strand_lengths(timing, direction, seat.bundle, seat.strand)
    about_stand_in(timing, direction, seat.bundle)
    top_is_best(net.bundles[seat.bundle].ranking, seat.strand)
    link_is_no_longer(
      timing,
      direction,
      net.plan.edges.size + 2 * seat.bundle + Int(direction is :forward),
    )
  } else {
    link_is_no_longer(timing, direction, number)
  }
}

// A walk enters a strand by one edge and leaves it by the other, which may be the same.
proof fn about_strand_lengths(timing: Timing, direction: Direction, number: Int, at: Int) {
  require 0 <= number < timing.network.bundles.size
    and 0 <= at < timing.network.bundles[number].strands.size

  spec edges = timing.network.plan.edges
  spec bundle = timing.network.bundles[number]
  spec strand = bundle.strands[at]
  spec ends = Edge { from: bundle.from, to: bundle.to, delay: 0 }
  spec entry = if direction is :forward { strand.first_edge } else { strand.last_edge }
  spec exit = if direction is :forward { strand.last_edge } else { strand.first_edge }
  claim entry < edges.size and exit < edges.size
  claim target_of(edges[exit], direction) == target_of(ends, direction)
  claim timing.length(direction, target_of(ends, direction))
    == timing.placed_length(direction, target_of(ends, direction))
  claim timing.length_by(direction, edges[exit])
    == timing.placed_length(direction, source_of(ends, direction)) + bundle.ranking.length(at)
  claim if bundle.jobs.is_empty() {
    entry == exit
  } else {
    target_of(edges[entry], direction) == bundle.jobs[at].node
      and timing.length_by(direction, edges[entry])
        == timing.length(direction, bundle.jobs[at].node)
  }

  about_strand(timing.network, number, at)
}

// A node's length is that of a route that begins there, or else some edge brings it one that long.
pub proof fn length_is_reached(timing: Timing, direction: Direction, node: Int) {
  spec plan = timing.network.plan

  require is_node(plan, node)

  claim if is_origin(plan.nodes[node], direction) {
    timing.length(direction, node) == walks.initial_length_of(plan.nodes[node], direction)
  } else {
    any edge in plan.edges {
      target_of(edge, direction) == node
        and timing.length_by(direction, edge) == timing.length(direction, node)
    }
  }

  net = timing.network
  if net.seat_of_node(node) is some(seat) {
    about_strand_lengths(timing, direction, seat.bundle, seat.strand)
    return
  }

  position = net.positions[node]
  if is_origin(plan.nodes[node], direction) { return }
  lengths = timing.sweep(direction).lengths
  number = net.core.edges.find_where(
    link => target_of(link, direction) == position
      and arrival(lengths, direction, link) == lengths[position]
  ) else return
  link_has_an_edge(timing, direction, node, number)
}

proof fn link_has_an_edge(timing: Timing, direction: Direction, node: Int, number: Int) {
  spec net = timing.network

  require net.is_placed(node) and 0 <= number < net.core.edges.size
  require target_of(net.core.edges[number], direction) == net.positions[node]

  claim any edge in net.plan.edges {
    target_of(edge, direction) == node
      and timing.length_by(direction, edge)
        == arrival(timing.sweep(direction).lengths, direction, net.core.edges[number])
  }

  if number >= net.plan.edges.size {
    at = (number - net.plan.edges.size) / 2
    about_stand_in(timing, direction, at)
    about_strand_lengths(timing, direction, at, net.bundles[at].ranking.top())
  }
}

// This falls along each edge that's followed back toward where routes begin.
pub spec fn Timing.depth(self, direction: Direction, node: Int) -> Int {
  max(
    if direction is :forward {
      @network.rank(node)
    } else {
      @network.lineup.span() - @network.rank(node)
    },
    0,
  )
}

// No route to the node can be longer than this, or shorter than its negation.
pub spec fn Timing.limit(self, direction: Direction, node: Int) -> Int {
  reach = @network.reach(@network.rank(node))
  (1 << 61) + if direction is :forward { reach } else { (1 << 62) - 1 - reach }
}

pub proof fn length_is_bounded(timing: Timing, direction: Direction, node: Int) {
  require is_node(timing.network.plan, node)
  decreases timing.depth(direction, node)
  claim timing.length(direction, node).abs() <= timing.limit(direction, node) < 3 << 61

  length_is_reached(timing, direction, node)
  network.reach_grows(timing.network, node, 1 << 32)
  prove every number, edge in timing.network.plan.edges {
    if target_of(edge, direction) == node {
      timing.length_by(direction, edge).abs() <= timing.limit(direction, node)
    }
  } by {
    edge_moves_on(timing.network, number)
    length_is_bounded(timing, direction, source_of(edge, direction))
  }
}

pub proof fn about_times(timing: Timing, node: Int) {
  spec net = timing.network

  require 0 <= node < net.plan.nodes.size

  claim timing.length(:forward, node).abs() < 3 << 61
    and timing.length(:backward, node).abs() < 3 << 61
  claim (timing.length(:forward, node) + timing.length(:backward, node)).abs() < 1 << 63
  claim if net.seat_of_node(node) is some(seat) {
    net.bundles.get(seat.bundle) is some(bundle)
      and seat.strand < bundle.jobs.size
      and net.is_placed(bundle.from)
      and net.is_placed(bundle.to)
  } else {
    net.is_placed(node)
  }

  if is_node(net.plan, node) {
    length_is_bounded(timing, :forward, node)
    length_is_bounded(timing, :backward, node)
  }
}

// Lengths depend on the plan alone, however it was laid out or arrived at, and whatever numbers it
// has used up since.
pub proof fn lengths_agree(a: Timing, b: Timing, direction: Direction, node: Int) {
  require is_padded(b.network.plan, a.network.plan) and is_node(a.network.plan, node)
  decreases a.depth(direction, node)
  claim a.length(direction, node) == b.length(direction, node)

  prove every number, edge in a.network.plan.edges {
    if target_of(edge, direction) == node {
      a.length_by(direction, edge) <= b.length(direction, node)
        and b.length_by(direction, edge) <= a.length(direction, node)
    }
  } by {
    edge_moves_on(a.network, number)
    lengths_agree(a, b, direction, source_of(edge, direction))
    edge_is_no_longer(b, direction, number)
  }

  length_is_reached(a, direction, node)
}
