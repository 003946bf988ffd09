// A network with both of its sweeps, which it keeps current through edits.

part proofs/timing

import ./answers { Effect, Times }
import ./arcs { Layout, Spot }
import ./bundles { Bundle }
import ./checks { is_checked }
import ./effects { add_remaining, are_exact, list_removed, list_returning }
import ./ends { Ends }
import ./lineup { Rearrangement }
import ./network {
  Network, about_link, about_plan_edge, are_inside, has_position, about_strand, edge_moves_on,
  height_is_bounded, keeps_jobs,
}
import ./plan {
  Edge, Edit, Plan, can_restore, edited, edited_by_all, has_same_nodes, is_edge, is_node, is_padded,
  is_valid_edit,
}
import ./proposal { Patch, Proposal }
import ./ranking { top_is_best }
import ./report
import ./revision {
  Revision, has_loop, is_loop, is_valid_batch, is_valid_plan, keeps_numbers,
  padding_keeps_the_shape, revised_by_all,
}
import ./shifts { find_rearrangement }
import ./sweep { Move, Sweep, edit_is_tracked, has_move, still_fits }
import ./threads { both }
import ./walks { Direction, arrival, is_origin, is_settled, source_of, target_of }

pub type Timing {
  pub readonly network: Network,
  pub readonly forward: Sweep,
  pub readonly backward: Sweep,
  pub readonly ends: Ends,
}
  claim @forward.direction is :forward and @forward.is_current(@network)
  claim @backward.direction is :backward and @backward.is_current(@network)
  claim @forward.lengths.size == @network.nodes.size
    and @backward.lengths.size == @network.nodes.size
  claim @ends.room() == @network.nodes.size
  claim ranks_ends(@ends, @network, @forward.lengths, @backward.lengths)

pub fn Timing.new(take plan: Plan, layout: Layout = :packed) -> Timing {
  claim if succeeds { result.network.plan == old plan }
  claim if succeeds { result.network.layout == layout }

  network = Network.new(plan, layout)
  (forward, backward) =
    both(network.plan, () => Sweep.new(network, :forward), () => Sweep.new(network, :backward))
  positions = network.list_ends()
  lengths = positions.map(position => forward.lengths[position] + backward.lengths[position])
  ends = Ends.new(network.nodes.size, positions, lengths)
  Timing { network, forward, backward, ends }
}

pub inline fn Timing.sweep(self, direction: Direction) -> read Sweep {
  if direction is :forward { @forward } else { @backward }
}

pub fn Timing.times(self, node: Int) -> Times {
  proved require 0 <= node < @network.plan.nodes.size
  claim @has_times(node, result)
  claim never panics

  proof about_times(self, node)

  seat = @network.seat_of_node(node) else return @times_at(@network.positions[node])
  bundle = @network.bundles[seat.bundle]
  bundle.jobs[seat.strand].times(@span(bundle))
}

pub fn Timing.span(self, bundle: Bundle) -> Times {
  proved require @network.is_placed(bundle.from) and @network.is_placed(bundle.to)
  claim @has_span(bundle, result)
  claim never panics

  Times {
    earliest: @times_at(@network.positions[bundle.from]).earliest,
    latest: @times_at(@network.positions[bundle.to]).latest,
  }
}

pub inline fn Timing.times_at(self, position: Int) -> Times {
  proved require 0 <= position < @network.nodes.size
  claim result.earliest == @forward.lengths[position]
    and result.latest == -@backward.lengths[position]
  claim never panics

  proof about_lengths(@network, @forward, @backward, position)

  Times { earliest: @forward.lengths[position], latest: -@backward.lengths[position] }
}

// Makes edits that `check_edit` has passed. `list_changes` or `list_effects` can then report them.
pub fn Timing.apply(edit self, edits: [Edit]) -> report.Outcome {
  proved require every change in edits { is_valid_edit(@network.plan, change) }
  claim @network.plan == edited_by_all(old @network.plan, edits)
  claim has_same_nodes(old @network.plan, @network.plan)
  claim @network.plan.edges.size == old @network.plan.edges.size
  claim @network.has_structure_of(old @network) and result.leads(old self, self)
  claim never panics
  claim terminates

  jobs = report.list_edited_jobs(self, edits)
  for at, change in edits {
    invariant @network.plan == edited_by_all(old @network.plan, edits[..at])
    invariant every each in edits { is_valid_edit(@network.plan, each) }
    invariant @network.has_structure_of(old @network)
    invariant has_same_nodes(old @network.plan, @network.plan)

    // Each position that the edits so far have unsettled is waiting in its sweep.
    invariant is_pending(@forward, :forward, @network)
      and is_pending(@backward, :backward, @network)
    invariant report.keeps_other_jobs(old @network, @network, jobs)

    make_edit(edit @network, edit @forward, edit @backward, change)
  }

  forward_moves = @forward.settle(@network, @backward.lengths)
  backward_moves = @backward.settle(@network, @forward.lengths)
  rank_ends(edit @ends, @network, @forward, @backward, forward_moves)
  rank_ends(edit @ends, @network, @forward, @backward, backward_moves)
  report.Outcome { forward: forward_moves, backward: backward_moves, jobs }
}

// Edits the network, and notes where each sweep has to begin.
inline fn make_edit(
  edit network: Network,
  edit forward: Sweep,
  edit backward: Sweep,
  change: Edit,
) {
  proved require is_valid_edit(network.plan, change)
  proved require is_pending(forward, :forward, network) and is_pending(backward, :backward, network)
  claim network.plan == edited(old network.plan, change) and network.has_structure_of(old network)
  claim is_pending(forward, :forward, network) and is_pending(backward, :backward, network)
  claim forward.lengths == old forward.lengths and backward.lengths == old backward.lengths
  claim keeps_jobs(old network.bundles, network.bundles, report.edited_seat(old network, change))
  claim never panics

  prove forward.fits(network) and backward.fits(network)
  match change {
    :delay(edge, delay) => {
      forward.prefetch_edge(network, edge)
      backward.prefetch_edge(network, edge)
      arc = network.set_delay(edge, delay)
      proof about_link(old network, arc.link)
      proof about_link(network, arc.link)
      forward.note_arc(network, arc)
      backward.note_arc(network, arc)
      proof arc_is_covered(old forward, forward, old network, network, arc)
      proof arc_is_covered(old backward, backward, old network, network, arc)
    }
    :release(node, time) => {
      network.set_release(node, time)
      forward.note(network, network.positions[node])
      proof limits_are_covered(old forward, forward, old network, network)
      proof limits_are_covered(old backward, backward, old network, network)
    }
    :deadline(node, time) => {
      network.set_deadline(node, time)
      backward.note(network, network.positions[node])
      proof limits_are_covered(old forward, forward, old network, network)
    }
  }
}

// Lays the plan out again, so that it can be revised. The old layout is freed first.
pub fn Timing.loosen(edit self) {
  claim @network.layout is :loose and @network.plan == old @network.plan

  empty = Timing.new(Plan {}) catch _ { panic("an empty plan is accepted") }
  plan = replace(edit self, empty).into_plan()
  self = Timing.new(plan, :loose) catch _ { panic("a schedule's own plan is accepted") }
}

fn Timing.into_plan(take self) -> Plan { (take @network).into_plan() }

// Judges a batch of revisions, and if it keeps to the rules, makes them and reports their effect.
// It also returns the patch that would take them back.
pub fn Timing.revise(edit self, revisions: [Revision]) -> (List<Effect>, Patch) {
  proved require @network.layout is :loose
  claim succeeds == is_valid_batch(old @network.plan, revisions)
  claim if succeeds {
    @network.plan == revised_by_all(old @network.plan, revisions)
      and keeps_numbers(old @network.plan, @network.plan)
      and are_exact(result.0, old self, self)
      and @network.layout is :loose
      and result.1.takes_back(@network.plan, old @network.plan)
  } else {
    identical(self, old self)
  }

  proposal = Proposal.new(@network, revisions)
  proposal.check_delays()
  rearrangement = find_rearrangement(proposal)
  proposal.check_starts_and_ends()

  patch = proposal.into_patch()
  proof has_no_loop(@network)
  opposite = patch.opposite(@network.plan)
  effects = @make_patch(patch, rearrangement)
  proof has_no_loop(@network)
  (effects, opposite)
}

// Makes the patch that takes the last batch back, and reports its effect. The plan kept to the
// rules before that batch, but any nodes that the batch added have lowered the limit on a delay for
// good.
pub fn Timing.restore(edit self, patch: Patch, earlier: ProofOnly<Plan>) -> List<Effect> {
  proved require @network.layout is :loose and patch.takes_back(@network.plan, earlier)
  claim succeeds == can_restore(earlier, old @network.plan)
  claim if succeeds {
    @network.plan == patch.plan and @network.layout is :loose and are_exact(result, old self, self)
  } else {
    identical(self, old self)
  }

  proof padding_keeps_the_shape(patch.plan, earlier)
  proposal = Proposal.of_patch(@network, patch)
  proposal.check_delays()
  rearrangement = find_rearrangement(proposal)
  @make_patch(patch, rearrangement)
}

fn Timing.make_patch(edit self, patch: Patch, rearrangement: Rearrangement) -> List<Effect> {
  proved require @network.layout is :loose and patch.fits(@network.plan) and is_checked(patch.plan)
  claim @network.plan == patch.plan
    and @network.layout is :loose
    and are_exact(result, old self, self)

  var effects = list_removed(self, patch)
  returned = list_returning(@network, patch)
  (inputs, outputs) = @network.revise(patch, rearrangement)
  @forward.note_spots(@network, inputs, returned, proof_only(old @network))
  @backward.note_spots(@network, outputs, returned, proof_only(old @network))

  spec start = Lengths { forward: @forward.lengths, backward: @backward.lengths }
  prove every length in start.backward { length > Int.min_value() }
  forward_moves = @forward.settle(@network, @backward.lengths)
  backward_moves = @backward.settle(@network, @forward.lengths)
  @ends.grow_to(@network.nodes.size)
  rank_ends(edit @ends, @network, @forward, @backward, forward_moves)
  rank_ends(edit @ends, @network, @forward, @backward, backward_moves)
  find_ends(edit @ends, @network, @forward, @backward, outputs)

  moved = report.merge_moves(self, forward_moves, backward_moves, proof_only(start))
  add_remaining(edit effects, self, moved, patch, proof_only(old self), proof_only(start))
  effects
}

// Sees which positions are ends, of those whose edges or deadlines have changed.
fn find_ends(edit ends: Ends, network: Network, forward: Sweep, backward: Sweep, spots: [Spot]) {
  proved require ends.room() == network.nodes.size and are_inside(spots, network.nodes.size)
  claim ends.room() == (old ends).room()
  claim ranks_spots(old ends, ends, network, forward.lengths, backward.lengths, spots)

  for Spot { position, .. } in spots {
    length = forward.lengths[position] + backward.lengths[position]
    ends.put(position, if network.is_end(position) { length } else { none })
  }
}

// Ranks again the ends that a sweep has moved.
inline fn rank_ends(
  edit ends: Ends,
  network: Network,
  forward: Sweep,
  backward: Sweep,
  moves: [Move],
) {
  proved require forward.direction is :forward and forward.is_current(network)
  proved require backward.direction is :backward and backward.is_current(network)
  proved require ends.room() == network.nodes.size
  claim ends.room() == (old ends).room()
  claim ranks_moves(old ends, ends, forward.lengths, backward.lengths, moves)
  claim never panics

  for at, Move { position, .. } in moves {
    invariant ends.room() == network.nodes.size
    invariant ranks_moves(old ends, ends, forward.lengths, backward.lengths, moves[..at])

    item = ends.item_at(position) else continue
    proof about_lengths(network, forward, backward, position)
    ends.rank_again(item, forward.lengths[position] + backward.lengths[position])
  }
}
