// Lists the nodes whose times an edit changed. Only the proofs use `was`, which is the timing
// before the edit.

part proofs/report

import ./answers { Change, Times }
import ./bundles { Bundle }
import ./draft { Draft, adds_jobs }
import ./lineup { Lineup }
import ./network { Network, about_bundle, about_position, about_strand, keeps_jobs }
import ./plan { Edit, is_valid_edit }
import ./ranking { top_is_best }
import ./seating { Seat }
import ./sweep { Move, lists_moves }
import ./timing { Lengths, Timing, about_job, about_lengths, about_stand_in, about_times }
import ./walks { Direction }

// A job in a bundle that's had a delay edited, and the times that it had until then.
pub data EditedJob { stand_in: u32, strand: u32, before: Times }

// A report is in the order of the lineup, and a bundle's jobs are in the order of their strands.
inline fn EditedJob.place(self) -> u64 { u64(@stand_in) * strand_limit + @strand }

const strand_limit = 1 << 32

// The bundled jobs whose delays are about to be edited, once each and in order.
pub fn list_edited_jobs(timing: Timing, edits: [Edit]) -> List<EditedJob> {
  proved require every change in edits { is_valid_edit(timing.network.plan, change) }
  claim are_jobs_of(timing, result)
  claim every change in edits { is_listed(timing.network, change, result) }
  claim never panics

  var jobs = List<EditedJob>()
  for at, change in edits {
    invariant every job in jobs { is_job_of(timing, job) }
    invariant every done in edits[..at] { is_listed(timing.network, done, jobs) }

    if job_before_edit(timing, change) is some(job) { jobs.push(job) }
  }

  sort_jobs(edit jobs)
  jobs
}

inline fn sort_jobs(edit jobs: List<EditedJob>) {
  claim are_rising(jobs) and every job in jobs { (old jobs).has(job) }
  claim every job in old jobs { has_place(jobs, job.place()) }
  claim never panics

  if jobs.size < 2 { return }
  jobs.sort_by(job => job.place())
  jobs.dedup_by(job => job.place())
}

fn job_before_edit(timing: Timing, change: Edit) -> EditedJob? {
  proved require is_valid_edit(timing.network.plan, change)
  claim if result is some(job) {
    is_job_of(timing, job) and is_listed(timing.network, change, [job])
  } else {
    is_listed(timing.network, change, [])
  }

  claim never panics

  :delay(edge, _) = change else return none
  seat = try timing.network.seat_of_edge(edge)
  bundle = timing.network.bundles[seat.bundle]
  job = try bundle.jobs.get(seat.strand)
  proof job_fits(timing, seat.bundle, seat.strand)
  before = job.times(timing.span(bundle))
  EditedJob { stand_in: u32(timing.network.stand_in(seat.bundle)), strand: seat.strand, before }
}

// What edits of numbers have done: each sweep's moves, and the bundled jobs that were edited.
pub data Outcome { forward: List<Move>, backward: List<Move>, jobs: List<EditedJob> }

pub fn list_changes(timing: Timing, outcome: Outcome, was: ProofOnly<Timing>) -> List<Change> {
  proved require outcome.leads(was, timing)
  claim is_exact(result, was, timing)
  claim never panics
  claim terminates

  draft_changes(timing, outcome.forward, outcome.backward, outcome.jobs, was).write_out()
}

pub fn draft_changes(
  timing: Timing,
  forward: [Move],
  backward: [Move],
  edited: [EditedJob],
  was: ProofOnly<Timing>,
) -> Draft {
  from timing
  proved require is_edited(was, timing, edited)
    and are_moves(was.lengths(), timing, forward, backward)
  claim is_exact(result.changes, was, timing) and result.changes.size <= 1 << 32
  claim never panics

  prove every position, length in was.backward.lengths { length > Int.min_value() } by {
    about_lengths(was.network, was.forward, was.backward, position)
  }

  moved = merge_moves(timing, forward, backward, proof_only(was.lengths()))
  network = timing.network
  if edited.is_empty()
      and (network.bundles.is_empty()
        or moved.all(change => change.node < network.plan.nodes.size)) {
    proof moved_nodes_are_all(moved, was, timing, edited)
    proof report_is_short(moved, was, timing, strand_limit * strand_limit)
    return Draft.new(moved)
  }

  // Only a packed network has bundles, so from here on the positions are in their own order. An
  // edited bundle's jobs can all move while its stand-in doesn't, so it's added in any case.
  prove network.lineup.is_plain() and not network.bundles.is_empty()
  var draft = Draft.new(), next_moved = 0, next_edited = 0
  spec var reached = 0
  while next_moved < moved.size or next_edited < edited.size {
    invariant 0 <= next_moved <= moved.size and 0 <= reached <= network.nodes.size
    invariant every at, change in moved {
      (at < next_moved) == (position_of(timing, change) < reached)
    }

    invariant splits_at(edited, next_edited, reached * strand_limit)
    invariant is_exact_until(draft.changes, was, timing, reached * strand_limit)
    decreases network.nodes.size - reached

    ahead = if next_moved < moved.size {
      Int(network.positions[moved[next_moved].node])
    } else {
      Int.max_value()
    }

    position = if next_edited < edited.size {
      min(ahead, edited[next_edited].stand_in)
    } else {
      ahead
    }

    proof skipping_positions(draft.changes, moved, was, timing, edited, reached, position)
    if network.nodes[position] < network.plan.nodes.size {
      proof adding_a_position(draft.changes, moved[next_moved], was, timing, edited)
      draft.add(moved[next_moved])
    } else {
      next_edited =
        add_bundle(edit draft, timing, position, forward, backward, edited, next_edited, was)
    }

    next_moved += Int(ahead == position)
    spec reached = position + 1
  }

  proof skipping_positions(draft.changes, moved, was, timing, edited, reached, strand_limit)
  proof report_is_short(draft.changes, was, timing, strand_limit * strand_limit)
  draft
}

// Merges what the two sweeps have just moved into one list, in the forward order. Each sweep gives
// its moves in its own order, so the backward ones are read from the end.
pub fn merge_moves(
  timing: Timing,
  forward: [Move],
  backward: [Move],
  was: ProofOnly<Lengths>,
) -> List<Change> {
  proved require are_moves(was, timing, forward, backward)
  proved require every length in was.backward { length > Int.min_value() }
  claim lists_positions(result, was, timing, timing.network.lineup.span())
  claim never panics

  lineup = timing.network.lineup
  var changes = List<Change>(), next = 0, left = backward.size
  changes.reserve_exact(forward.size + backward.size)
  spec var reached = 0
  while next < forward.size or left > 0 {
    invariant 0 <= next <= forward.size and 0 <= left <= backward.size and reached <= lineup.span()
    invariant every at, move in forward { (at < next) == (lineup.rank_at(move.position) < reached) }
    invariant every at, move in backward {
      (at >= left) == (lineup.rank_at(move.position) < reached)
    }

    invariant lists_positions(changes, was, timing, reached)
    decreases forward.size - next + left

    ahead = if next < forward.size { lineup.rank(forward[next].position) } else { Int.max_value() }
    behind = if left > 0 { lineup.rank(backward[left - 1].position) } else { Int.max_value() }
    rank = min(ahead, behind)
    position = lineup.position(:forward, rank)

    after = timing.times_at(position)
    var before = after
    if ahead == rank {
      before.earliest = forward[next].before
      next += 1
    }

    if behind == rank {
      before.latest = -backward[left - 1].before
      left -= 1
    }

    change = Change { node: timing.network.nodes[position], before, after }
    changes.push(change)
    spec reached = rank + 1
  }

  changes
}

// Adds the changes to a bundle's jobs. Its edited jobs begin at `first`, and it returns their end.
fn add_bundle(
  edit draft: Draft,
  timing: Timing,
  stand_in: Int,
  forward: [Move],
  backward: [Move],
  edited: [EditedJob],
  first: Int,
  was: ProofOnly<Timing>,
) -> Int {
  from timing
  proved require is_edited(was, timing, edited)
    and are_moves(was.lengths(), timing, forward, backward)
  proved require 0 <= stand_in < timing.network.nodes.size
    and timing.network.nodes[stand_in] >= timing.network.plan.nodes.size
  proved require splits_at(edited, first, stand_in * strand_limit)
  proved require is_exact_until(draft.changes, was, timing, stand_in * strand_limit)
  claim splits_at(edited, result, (stand_in + 1) * strand_limit)
  claim is_exact_until(draft.changes, was, timing, (stand_in + 1) * strand_limit)
  claim never panics

  network = timing.network
  number = network.nodes[stand_in] - network.plan.nodes.size
  proof about_position(network, stand_in)
  proof about_bundle(network, number)
  bundle = network.bundles[number]
  after = timing.span(bundle)
  before = span_before(timing, bundle, forward, backward, was)

  var start = 0, next = first
  while next < edited.size and edited[next].stand_in == stand_in {
    invariant 0 <= start <= bundle.jobs.size
      and splits_at(edited, next, stand_in * strand_limit + start)

    strand = Int(edited[next].strand)
    proof about_edited_job(was, timing, edited, next, number)
    add_unedited(edit draft, timing, number, start, strand, before, after, edited, was)
    job = bundle.jobs[strand]
    proof job_fits(timing, number, strand)
    change = Change { node: job.node, before: edited[next].before, after: job.times(after) }
    proof adding_a_job(draft.changes, change, was, timing, number, strand)
    if change.before != change.after { draft.add(change) }
    (start, next) = (strand + 1, next + 1)
  }

  add_unedited(edit draft, timing, number, start, bundle.jobs.size, before, after, edited, was)
  proof ending_a_bundle(draft.changes, was, timing, number)
  next
}

// Adds the changes to a range of a bundle's jobs that have only moved with its span.
inline fn add_unedited(
  edit draft: Draft,
  timing: Timing,
  number: Int,
  start: Int,
  end: Int,
  before: Times,
  after: Times,
  edited: [EditedJob],
  was: ProofOnly<Timing>,
) {
  from timing
  proved require is_edited(was, timing, edited) and 0 <= number < timing.network.bundles.size
  spec bundle = timing.network.bundles[number]
  spec base = timing.network.stand_in(number) * strand_limit
  proved require 0 <= start <= end <= bundle.jobs.size
  proved require was.has_span(bundle, before) and timing.has_span(bundle, after)
  proved require every job in edited { not base + start <= job.place() < base + end }
  proved require is_exact_until(draft.changes, was, timing, base + start)
  claim is_exact_until(draft.changes, was, timing, base + end)
  claim never panics

  jobs = timing.network.bundles[number].jobs[start..end]
  prove every at, job in jobs { moves_with_span(job, was, timing, before, after) } by {
    about_unedited_job(was, timing, edited, number, start + at, before, after)
  }

  proof report_is_short(draft.changes, was, timing, base + start)
  if before != after { draft.add_jobs(jobs, before, after) }
  proof adding_jobs(
    old draft.changes,
    draft.changes,
    was,
    timing,
    number,
    start,
    end,
    before,
    after,
  )
}

inline fn span_before(
  timing: Timing,
  bundle: Bundle,
  forward: [Move],
  backward: [Move],
  was: ProofOnly<Timing>,
) -> Times {
  proved require timing.network.positions == was.network.positions
    and are_moves(was.lengths(), timing, forward, backward)
  proved require timing.network.lineup.is_plain()
  proved require timing.network.is_placed(bundle.from) and timing.network.is_placed(bundle.to)
  claim was.has_span(bundle, result)
  claim never panics

  (from, to) = (timing.network.positions[bundle.from], timing.network.positions[bundle.to])
  proof about_lengths(was.network, was.forward, was.backward, to)
  Times {
    earliest: length_before(
      :forward,
      forward,
      timing.forward.lengths,
      from,
      proof_only(was.forward.lengths),
      proof_only(timing.network.lineup),
    ),
    latest: -length_before(
      :backward,
      backward,
      timing.backward.lengths,
      to,
      proof_only(was.backward.lengths),
      proof_only(timing.network.lineup),
    ),
  }
}

inline fn length_before(
  direction: Direction,
  moves: [Move],
  lengths: [Int],
  position: Int,
  was: ProofOnly<List<Int>>,
  lineup: ProofOnly<Lineup>,
) -> Int {
  proved require lists_moves(lineup, direction, moves, was, lengths) and lineup.is_plain()
  proved require 0 <= position < lengths.size
  claim result == was[position]

  at = match direction {
    :forward => moves.partition_point(move => move.position < position)
    :backward => moves.partition_point(move => move.position > position)
  }

  if at < moves.size and moves[at].position == position {
    moves[at].before
  } else {
    lengths[position]
  }
}
