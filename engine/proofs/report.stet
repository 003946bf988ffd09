// The definitions and lemmas behind the claims in report.stet.

part of report

// Where a node comes in a report.
pub spec fn place_of(network: Network, node: Int) -> Int {
  opaque

  claim network.rank(node) * strand_limit <= result < (network.rank(node) + 1) * strand_limit

  strand = if 0 <= node < network.positions.size {
    network.seat_of_node(node)?.strand else 0
  } else {
    0
  }

  network.rank(node) * strand_limit + strand
}

pub spec fn differs(was: Timing, now: Timing, node: Int) -> Bool {
  was.length(:forward, node) != now.length(:forward, node)
    or was.length(:backward, node) != now.length(:backward, node)
}

pub spec fn is_true(change: Change, was: Timing, now: Timing) -> Bool {
  0 <= change.node < now.network.plan.nodes.size
    and was.has_times(change.node, change.before)
    and now.has_times(change.node, change.after)
}

// Whether these are the changes to the nodes before some place, in order.
pub spec fn is_exact_until(changes: [Change], was: Timing, now: Timing, end: Int) -> Bool {
  opaque
  (every change in changes {
    is_true(change, was, now)
      and change.before != change.after
      and place_of(now.network, change.node) < end
  })
    and (every j in 0..changes.size {
      every i in 0..j {
        place_of(now.network, changes[i].node) < place_of(now.network, changes[j].node)
      }
    })
    and every node in 0..now.network.plan.nodes.size {
      if differs(was, now, node) and place_of(now.network, node) < end {
        any change in changes { change.node == node }
      }
    }
}

pub spec fn is_exact(changes: [Change], was: Timing, now: Timing) -> Bool {
  is_exact_until(changes, was, now, strand_limit * strand_limit)
}

spec fn has_place(jobs: [EditedJob], place: Int) -> Bool {
  any job in jobs { job.place() == place }
}

spec fn are_rising(jobs: [EditedJob]) -> Bool {
  every j in 0..jobs.size {
    every i in 0..j { jobs[i].place() < jobs[j].place() }
  }
}

spec fn splits_at(jobs: [EditedJob], next: Int, place: Int) -> Bool {
  0 <= next <= jobs.size and every at, job in jobs { (at < next) == (job.place() < place) }
}

spec fn is_job_of(timing: Timing, edited: EditedJob) -> Bool {
  node = timing.network.nodes.get(edited.stand_in) else return false
  bundle = timing.network.bundles.get(node - timing.network.plan.nodes.size) else return false
  bundle.jobs.get(edited.strand) is some(job) and timing.has_times(job.node, edited.before)
}

pub spec fn are_jobs_of(timing: Timing, jobs: [EditedJob]) -> Bool {
  are_rising(jobs) and every job in jobs { is_job_of(timing, job) }
}

pub spec fn edited_seat(network: Network, change: Edit) -> Seat? {
  if change is :delay(edge, _) { network.seat_of_edge(edge) } else { none }
}

// Whether any job that this edit changes is in the list.
pub spec fn is_listed(network: Network, change: Edit, jobs: [EditedJob]) -> Bool {
  seat = edited_seat(network, change) else return true
  bundle = network.bundles.get(seat.bundle) else return true
  seat.strand >= bundle.jobs.size
    or has_place(jobs, network.stand_in(seat.bundle) * strand_limit + seat.strand)
}

pub spec fn keeps_other_jobs(was: Network, now: Network, edited: [EditedJob]) -> Bool {
  opaque
  was.bundles.size == now.bundles.size and every number, bundle in was.bundles {
    every at, job in bundle.jobs {
      has_place(edited, was.stand_in(number) * strand_limit + at)
        or now.bundles[number].jobs.get(at) == job
    }
  }
}

pub proof fn edit_keeps_other_jobs(
  start: Network,
  was: Network,
  now: Network,
  change: Edit,
  edited: [EditedJob],
) {
  require keeps_other_jobs(start, was, edited) and is_listed(start, change, edited)
  require was.has_structure_of(start)
    and keeps_jobs(was.bundles, now.bundles, edited_seat(was, change))
  claim keeps_other_jobs(start, now, edited)
}

pub spec fn is_edited(was: Timing, now: Timing, edited: [EditedJob]) -> Bool {
  now.network.has_structure_of(was.network)
    and are_jobs_of(was, edited)
    and keeps_other_jobs(was.network, now.network, edited)
}

// Whether this outcome is all that's different between two timings.
pub spec fn Outcome.leads(self, was: Timing, now: Timing) -> Bool {
  is_edited(was, now, @jobs) and are_moves(was.lengths(), now, @forward, @backward)
}

pub spec fn are_moves(was: Lengths, now: Timing, forward: [Move], backward: [Move]) -> Bool {
  lists_moves(now.network.lineup, :forward, forward, was.forward, now.forward.lengths)
    and lists_moves(now.network.lineup, :backward, backward, was.backward, now.backward.lengths)
}

pub spec fn position_of(timing: Timing, change: Change) -> Int {
  timing.network.positions.get(change.node) else 0
}

pub spec fn rank_of(timing: Timing, change: Change) -> Int {
  timing.network.lineup.rank_at(position_of(timing, change))
}

pub spec fn has_moved(was: Lengths, now: Timing, position: Int) -> Bool {
  was.at(:forward, position) != now.length_at(:forward, position)
    or was.at(:backward, position) != now.length_at(:backward, position)
}

pub spec fn is_move(change: Change, was: Lengths, now: Timing) -> Bool {
  position = position_of(now, change)
  0 <= change.node < now.network.positions.size
    and position < now.network.nodes.size
    and now.network.nodes[position] == change.node
    and change.before != change.after
    and change.before.earliest == was.at(:forward, position)
    and change.before.latest == -was.at(:backward, position)
    and change.after.earliest == now.length_at(:forward, position)
    and change.after.latest == -now.length_at(:backward, position)
}

// Whether these are the changes to the positions before a rank, in order. Some may be stand-ins.
pub spec fn lists_positions(moved: [Change], was: Lengths, now: Timing, end: Int) -> Bool {
  (every change in moved { is_move(change, was, now) and rank_of(now, change) < end })
    and (every j in 0..moved.size {
      every i in 0..j { rank_of(now, moved[i]) < rank_of(now, moved[j]) }
    })
    and every position in 0..now.network.nodes.size {
      if now.network.lineup.rank_at(position) < end and has_moved(was, now, position) {
        any change in moved { position_of(now, change) == position }
      }
    }
}

proof fn about_job_place(network: Network, number: Int, at: Int) {
  require 0 <= number < network.bundles.size and 0 <= at < network.bundles[number].jobs.size

  spec node = network.bundles[number].jobs[at].node
  claim 0 <= node < network.plan.nodes.size
  claim place_of(network, node) == network.stand_in(number) * strand_limit + at
}

proof fn job_fits(timing: Timing, number: Int, at: Int) {
  require 0 <= number < timing.network.bundles.size
    and 0 <= at < timing.network.bundles[number].jobs.size

  spec bundle = timing.network.bundles[number]
  spec job = bundle.jobs[at]
  claim timing.length(:forward, job.node) == timing.placed_length(:forward, bundle.from) + job.lead
  claim timing.length(:backward, job.node) == timing.placed_length(:backward, bundle.to) + job.trail
  claim timing.length(:forward, job.node).abs() < 3 << 61
    and timing.length(:backward, job.node).abs() < 3 << 61

  about_job(timing, number, at)
  about_times(timing, job.node)
}

spec fn moves_with_span(
  job: bundles.Job,
  was: Timing,
  now: Timing,
  before: Times,
  after: Times,
) -> Bool {
  job.fits(before)
    and job.fits(after)
    and was.length(:forward, job.node) == before.earliest + job.lead
    and was.length(:backward, job.node) == job.trail - before.latest
    and now.length(:forward, job.node) == after.earliest + job.lead
    and now.length(:backward, job.node) == job.trail - after.latest
}

proof fn about_unedited_job(
  was: Timing,
  now: Timing,
  edited: [EditedJob],
  number: Int,
  at: Int,
  before: Times,
  after: Times,
) {
  require is_edited(was, now, edited) and 0 <= number < now.network.bundles.size

  spec bundle = now.network.bundles[number]

  require 0 <= at < bundle.jobs.size
    and not has_place(edited, now.network.stand_in(number) * strand_limit + at)
  require was.has_span(bundle, before) and now.has_span(bundle, after)

  claim moves_with_span(bundle.jobs[at], was, now, before, after)

  job_fits(was, number, at)
  job_fits(now, number, at)
}

proof fn job_is_kept(was: Timing, now: Timing, edited: [EditedJob], number: Int, at: Int) {
  require is_edited(was, now, edited) and 0 <= number < now.network.bundles.size

  spec bundle = now.network.bundles[number]
  spec earlier = was.network.bundles[number]

  require 0 <= at < bundle.jobs.size
    and not has_place(edited, now.network.stand_in(number) * strand_limit + at)

  claim earlier.from == bundle.from
    and earlier.to == bundle.to
    and earlier.jobs.size == bundle.jobs.size
  claim earlier.jobs[at] == bundle.jobs[at]
    and earlier.ranking.length(at) == bundle.ranking.length(at)

  about_strand(was.network, number, at)
  about_strand(now.network, number, at)
}

proof fn about_edited_job(was: Timing, now: Timing, edited: [EditedJob], at: Int, number: Int) {
  require is_edited(was, now, edited) and 0 <= at < edited.size
  require edited[at].stand_in < now.network.nodes.size
    and number == now.network.nodes[edited[at].stand_in] - now.network.plan.nodes.size
  claim 0 <= number < now.network.bundles.size
    and edited[at].strand < now.network.bundles[number].jobs.size
  claim was.has_times(now.network.bundles[number].jobs[edited[at].strand].node, edited[at].before)
}

// A node's times can only differ if its position has moved, or if it's in an edited bundle.
proof fn unmoved_node_stays(was: Timing, now: Timing, edited: [EditedJob], node: Int) {
  require is_edited(was, now, edited) and 0 <= node < now.network.plan.nodes.size
  require not has_moved(was.lengths(), now, now.network.post(node))
  require every job in edited { job.stand_in != now.network.post(node) }
  claim not differs(was, now, node)

  if now.network.seat_of_node(node) is some(seat) {
    longest_is_kept(was, now, edited, seat.bundle)
    about_stand_in(was, :forward, seat.bundle)
    about_stand_in(now, :forward, seat.bundle)
    about_stand_in(was, :backward, seat.bundle)
    about_stand_in(now, :backward, seat.bundle)
  }
}

proof fn longest_is_kept(was: Timing, now: Timing, edited: [EditedJob], number: Int) {
  require is_edited(was, now, edited) and 0 <= number < now.network.bundles.size
  require now.network.bundles[number].jobs.size > 0
  require every job in edited { job.stand_in != now.network.stand_in(number) }

  spec before = was.network.bundles[number].ranking
  spec after = now.network.bundles[number].ranking
  claim before.length(before.top()) == after.length(after.top())

  top_is_best(after, before.top())
  top_is_best(before, after.top())
  job_is_kept(was, now, edited, number, before.top())
  job_is_kept(was, now, edited, number, after.top())
}

proof fn skipping_positions(
  changes: [Change],
  moved: [Change],
  was: Timing,
  now: Timing,
  edited: [EditedJob],
  start: Int,
  end: Int,
) {
  require is_edited(was, now, edited)
    and lists_positions(moved, was.lengths(), now, now.network.lineup.span())
  require is_exact_until(changes, was, now, start * strand_limit) and start <= end
  require now.network.lineup.is_plain()
  require every change in moved { not start <= position_of(now, change) < end }
  require every job in edited { not start <= job.stand_in < end }
  claim is_exact_until(changes, was, now, end * strand_limit)

  prove every node in 0..now.network.plan.nodes.size {
    if start * strand_limit <= place_of(now.network, node) < end * strand_limit {
      not differs(was, now, node)
    }
  } by {
    unmoved_node_stays(was, now, edited, node)
  }
}

proof fn adding_a_position(
  changes: [Change],
  change: Change,
  was: Timing,
  now: Timing,
  edited: [EditedJob],
) {
  spec start = position_of(now, change) * strand_limit

  require is_edited(was, now, edited) and is_exact_until(changes, was, now, start)
  require now.network.lineup.is_plain()
  require is_move(change, was.lengths(), now) and change.node < now.network.plan.nodes.size

  claim is_exact_until(changes + [change], was, now, start + strand_limit)
}

proof fn moved_nodes_are_all(moved: [Change], was: Timing, now: Timing, edited: [EditedJob]) {
  require is_edited(was, now, edited) and edited.is_empty()
  require lists_positions(moved, was.lengths(), now, now.network.lineup.span())
  require every change in moved { change.node < now.network.plan.nodes.size }
  claim is_exact(moved, was, now)

  prove every change in moved {
    is_true(change, was, now)
      and place_of(now.network, change.node) == rank_of(now, change) * strand_limit
  }

  prove every node in 0..now.network.plan.nodes.size {
    if differs(was, now, node) {
      any change in moved { change.node == node }
    }
  } by {
    if not has_moved(was.lengths(), now, now.network.post(node)) {
      unmoved_node_stays(was, now, edited, node)
    }
  }
}

proof fn adding_a_job(
  changes: [Change],
  change: Change,
  was: Timing,
  now: Timing,
  number: Int,
  at: Int,
) {
  require 0 <= number < now.network.bundles.size and 0 <= at < now.network.bundles[number].jobs.size
  require change.node == now.network.bundles[number].jobs[at].node
  require was.has_times(change.node, change.before) and now.has_times(change.node, change.after)

  spec place = now.network.stand_in(number) * strand_limit + at
  spec longer = if change.before == change.after { changes } else { changes + [change] }

  require is_exact_until(changes, was, now, place)

  claim is_exact_until(longer, was, now, place + 1)

  about_job_place(now.network, number, at)
}

proof fn adding_jobs(
  earlier: [Change],
  changes: [Change],
  was: Timing,
  now: Timing,
  number: Int,
  start: Int,
  end: Int,
  before: Times,
  after: Times,
) {
  require 0 <= number < now.network.bundles.size
    and 0 <= start <= end <= now.network.bundles[number].jobs.size

  spec jobs = now.network.bundles[number].jobs[start..end]
  spec base = now.network.stand_in(number) * strand_limit

  require is_exact_until(earlier, was, now, base + start)
  require every job in jobs { moves_with_span(job, was, now, before, after) }
  require if before == after {
    changes == earlier
  } else {
    adds_jobs(earlier, changes, jobs, before, after)
  }

  claim is_exact_until(changes, was, now, base + end)

  prove every at in earlier.size..changes.size {
    change = changes[at]
    is_true(change, was, now)
      and change.before != change.after
      and place_of(now.network, change.node) == base + start + at - earlier.size
  } by {
    about_job_place(now.network, number, start + at - earlier.size)
  }

  prove every node in 0..now.network.plan.nodes.size {
    at = earlier.size + place_of(now.network, node) - (base + start)
    if base + start <= place_of(now.network, node) < base + end and differs(was, now, node) {
      at < changes.size and changes[at].node == node
    }
  }
}

proof fn ending_a_bundle(changes: [Change], was: Timing, now: Timing, number: Int) {
  require 0 <= number < now.network.bundles.size

  spec base = now.network.stand_in(number) * strand_limit
  spec end = base + now.network.bundles[number].jobs.size

  require is_exact_until(changes, was, now, end)

  claim is_exact_until(changes, was, now, base + strand_limit)
}

proof fn report_is_short(changes: [Change], was: Timing, now: Timing, end: Int) {
  require is_exact_until(changes, was, now, end)
  claim changes.size <= now.network.plan.nodes.size

  pigeonhole_in_range(changes, change => change.node, 0, now.network.plan.nodes.size)
}
