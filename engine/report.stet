// Lists the nodes whose times an edit changed.

import parallel
import ./answers { Change, Times }
import ./bundles { Job }
import ./plan { Edit }
import ./sweep { Move }
import ./timing { Timing }

// A job in a bundle that's had a delay edited, and the times that it had until then.
pub type EditedJob { stand_in: Int, strand: Int, before: Times }

// The bundled job whose delay is about to be edited, if there is one.
pub fn job_before_edit(timing: Timing, change: Edit) -> EditedJob? {
  :delay(edge, _) = change else return none
  seat = try timing.network.seat_of_edge(edge)
  bundle = timing.network.bundles[seat.bundle]
  before = (try bundle.jobs.get(seat.strand)).times(timing.span(bundle))
  EditedJob { stand_in: timing.network.stand_in(seat.bundle), strand: seat.strand, before }
}

// The edited jobs are in any order, and may be repeated.
pub fn list_changes(
  timing: Timing,
  forward: [Move],
  backward: [Move],
  take edited: List<EditedJob>,
) -> List<Change> {
  moved = merge_moves(timing, forward, backward)
  network = timing.network
  if edited.is_empty()
      and (network.bundles.is_empty()
        or moved.all(change => change.node < network.plan.nodes.size)) {
    return moved
  }

  edited.sort_by(job => (job.stand_in, job.strand))
  edited.dedup_by(job => (job.stand_in, job.strand))

  // An edited bundle's jobs can all move while its stand-in doesn't, so it's added in any case.
  var draft = Draft { timing, forward, backward, edited }
  for change in moved {
    while draft.edited.first() is some(job) and job.stand_in < network.positions[change.node] {
      draft.add_bundle(job.stand_in)
    }

    if change.node < network.plan.nodes.size {
      draft.singles.push(change)
    } else {
      draft.add_bundle(network.positions[change.node])
    }
  }

  while draft.edited.first() is some(job) { draft.add_bundle(job.stand_in) }
  if draft.shifts.is_empty() { take draft.singles } else { write_out(draft.singles, draft.shifts) }
}

// Merges what the two sweeps have just moved into one list, in the forward order. Each sweep gives
// its moves in its own order, so the backward ones are read from the end.
fn merge_moves(timing: Timing, forward: [Move], backward: [Move]) -> List<Change> {
  var changes = List<Change>(), next = 0, left = backward.size
  changes.reserve_exact(forward.size + backward.size)
  while next < forward.size or left > 0 {
    ahead = if next < forward.size { forward[next].position } else { Int.max_value() }
    behind = if left > 0 { backward[left - 1].position } else { Int.max_value() }
    position = min(ahead, behind)

    after = timing.times_at(position)
    var before = after
    if ahead == position {
      before.earliest = forward[next].before
      next += 1
    }

    if behind == position {
      before.latest = -backward[left - 1].before
      left -= 1
    }

    changes.push(Change { node: timing.network.nodes[position], before, after })
  }

  changes
}

// A report in which the jobs that moved together haven't been written out yet.
type Draft {
  timing: read Timing,
  forward: [Move],
  backward: [Move],
  edited: [EditedJob],  // Those that are still to be added.
  singles: List<Change> = [],
  shifts: List<Shift> = [],
}

// Jobs whose span has changed, and how many of the single changes come before them.
type Shift { jobs: [Job], before: Times, after: Times, singles: Int }

// A shift has at most this many jobs, so that threads can share a large bundle.
const max_shift = 4096

// A shorter report than this is written by one thread.
const min_shared = 1 << 15

fn Draft.add_bundle(edit self, stand_in: Int) {
  network = @timing.network
  bundle = network.bundles[network.bundle_at(stand_in) else panic("it's a stand-in")]
  after = @timing.span(bundle)
  (from, to) = (network.positions[bundle.from], network.positions[bundle.to])
  var before = copy after
  if @forward.get(@forward.partition_point(each => each.position < from)) is some(move)
      and move.position == from {
    before.earliest = move.before
  }

  if @backward.get(@backward.partition_point(each => each.position > to)) is some(move)
      and move.position == to {
    before.latest = -move.before
  }

  var start = 0
  while @edited.first() is some(edited) and edited.stand_in == stand_in {
    @add_shifts(bundle.jobs[start..edited.strand], before, after)
    job = bundle.jobs[edited.strand]
    change = Change { node: job.node, before: edited.before, after: job.times(after) }
    if change.before != change.after { @singles.push(change) }
    start = edited.strand + 1
    @edited = @edited[1..]
  }

  @add_shifts(bundle.jobs[start..], before, after)
}

fn Draft.add_shifts(edit self, jobs: [Job], before: Times, after: Times) {
  from jobs

  if before == after { return }
  for part in jobs.chunks(max_shift) {
    @shifts.push(Shift { jobs: part, before, after, singles: @singles.size })
  }
}

fn write_out(singles: [Change], shifts: [Shift]) -> List<Change> {
  // Each part of the report is some single changes and then a shift.
  var bounds: List<Int> = [0], shifted = 0
  for shift in shifts {
    shifted += shift.jobs.size
    bounds.push(shift.singles + shifted)
  }

  zero = Times { earliest: 0, latest: 0 }
  var changes = List.filled(singles.size + shifted, Change { node: 0, before: zero, after: zero })
  if changes.size < min_shared {
    for at, shift in shifts {
      write_part(singles, shift, edit changes[bounds[at]..bounds[at + 1]])
    }
  } else {
    parallel.parts(
      edit changes,
      bounds,
      (at, edit part) => write_part(singles, shifts[at], edit part),
    )
  }

  written = bounds[shifts.size]
  changes[written..].copy_from(singles[written - shifted..])
  changes
}

fn write_part(singles: [Change], shift: Shift, edit part: [Change]) {
  Shift { jobs, before, after, .. } = shift
  count = part.size - jobs.size
  part[..count].copy_from(singles[shift.singles - count..shift.singles])
  for at, job in jobs {
    part[count + at] = Change { node: job.node, before: job.times(before), after: job.times(after) }
  }
}
