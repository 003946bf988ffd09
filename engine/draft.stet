// A report in which the jobs that moved together haven't been written out yet.

import parallel
import ./answers { Change, Effect, Times }
import ./bundles { Job }

// Each part of the report is some single changes and then a group of jobs. The last singles follow
// the parts.
pub type Draft {
  singles: List<Change> = [],
  groups: List<JobGroup> = [],
  bounds: List<Int> = [0],  // Where each part begins, and then where the last one ends.
  used: Int = 0,            // How many of the singles are in parts.
  pub readonly changes: ProofOnly<List<Change>> = proof_only([]),
}
  claim @bounds.size == @groups.size + 1 and @bounds[0] == 0 and 0 <= @used <= @singles.size
  claim @used == 0 or not @groups.is_empty()
  claim every bound in @bounds { 0 <= bound <= @bounds[@groups.size] }
  claim @changes.size == @bounds[@groups.size] + @singles.size - @used
  claim @changes[@bounds[@groups.size]..] == @singles[@used..]
  claim every at, group in @groups {
    @bounds[at] <= @bounds[at + 1]
      and is_part(@changes[@bounds[at]..@bounds[at + 1]], @singles, group)
  }

// Jobs whose span has changed, and the first of the singles in their part.
type JobGroup { jobs: [Job], before: Times, after: Times, first_single: Int }

// A group has at most this many jobs, so that threads can share a large bundle.
const max_group = 4096

// A shorter report than this is written by one thread.
const min_shared = 1 << 15

pub fn Draft.new(take singles: List<Change> = []) -> Draft {
  claim result.changes == old singles

  Draft { changes: proof_only(singles), singles }
}

pub fn Draft.add(edit self, change: Change) {
  claim @changes == old @changes + [change]

  @singles.push(change)
  @changes = proof_only(@changes + [change])
}

// Adds a change for each of the jobs, whose span has gone from `before` to `after`.
pub fn Draft.add_jobs(edit self, jobs: [Job], before: Times, after: Times) {
  from jobs
  proved require @changes.size <= 1 << 62
  proved require every job in jobs { job.fits(before) and job.fits(after) }
  claim adds_jobs(old @changes, @changes, jobs, before, after)
  claim never panics

  var done = 0
  while done < jobs.size {
    end = min(done + max_group, jobs.size)
    @add_group(jobs[done..end], before, after)
    done = end
  }
}

fn Draft.add_group(edit self, jobs: [Job], before: Times, after: Times) {
  from jobs
  proved require @changes.size <= 3 << 61
  proved require every job in jobs { job.fits(before) and job.fits(after) }
  claim adds_jobs(old @changes, @changes, jobs, before, after)
  claim never panics

  @bounds.push(@bounds[@groups.size] + (@singles.size - @used) + jobs.size)
  @groups.push(JobGroup { jobs, before, after, first_single: @used })
  @used = @singles.size
  @changes = proof_only(@changes + jobs.map(job => change_of(job, before, after)))
}

pub fn Draft.write_out(take self) -> List<Change> {
  proved require @changes.size <= 1 << 32
  claim result == old @changes
  claim never panics

  if @groups.is_empty() { return take @singles }
  @write(blank, change => change)
}

// To convert a long report once it's written would take twice as long as the edit did.
pub fn Draft.write_effects(self) -> List<Effect> {
  proved require @changes.size <= 1 << 32
  claim result == @changes.map(change => Effect.changed(change))
  claim never panics

  if @groups.is_empty() { return @singles.map(change => Effect.changed(change)) }
  @write(Effect.added(0, zero), change => Effect.changed(change))
}

const zero = Times { earliest: 0, latest: 0 }
const blank = Change { node: 0, before: zero, after: zero }

// Makes an item of each change. The filler is quickest if it's all zeros.
inline fn Draft.write<T: Plain>(self, filler: T, item_for: pure fn(Change) -> T) -> List<T> {
  written = @bounds[@groups.size]
  var items = List.filled(written + @singles.size - @used, filler)
  if items.size < min_shared {
    for at in 0..@groups.size {
      @write_part(at, edit items[@bounds[at]..@bounds[at + 1]], item_for)
    }
  } else {
    parallel.parts(edit items, @bounds, (at, edit part) => @write_part(at, edit part, item_for))
  }

  for at, change in @singles[@used..] { items[written + at] = item_for(change) }
  items
}

fn Draft.write_part<T: Plain>(self, number: Int, edit part: [T], item_for: pure fn(Change) -> T) {
  proved require 0 <= number < @groups.size and part.size == @bounds[number + 1] - @bounds[number]
  spec wanted = @changes[@bounds[number]..@bounds[number + 1]]
  claim every at, change in wanted { identical(part[at], item_for(change)) }
  claim never panics

  prove is_part(wanted, @singles, @groups[number])
  JobGroup { jobs, before, after, first_single } = @groups[number]
  count = part.size - jobs.size
  for at in 0..count { part[at] = item_for(@singles[first_single + at]) }
  for at, job in jobs {
    part[count + at] =
      item_for(Change { node: job.node, before: job.times(before), after: job.times(after) })
  }
}

// The rest of this file is for proofs, and is never compiled.

spec fn change_of(job: Job, before: Times, after: Times) -> Change {
  claim if job.fits(before) and job.fits(after) { is_change_of(result, job, before, after) }

  if not (job.fits(before) and job.fits(after)) { return blank }
  Change {
    node: job.node,
    before: Times { earliest: before.earliest + job.lead, latest: before.latest - job.trail },
    after: Times { earliest: after.earliest + job.lead, latest: after.latest - job.trail },
  }
}

pub spec fn is_change_of(change: Change, job: Job, before: Times, after: Times) -> Bool {
  change.node == job.node
    and job.has_times(before, change.before)
    and job.has_times(after, change.after)
}

pub spec fn adds_jobs(
  earlier: [Change],
  changes: [Change],
  jobs: [Job],
  before: Times,
  after: Times,
) -> Bool {
  changes.size == earlier.size + jobs.size
    and earlier.is_prefix_of(changes)
    and every at in earlier.size..changes.size {
      is_change_of(changes[at], jobs[at - earlier.size], before, after)
    }
}

spec fn is_part(part: [Change], singles: [Change], group: JobGroup) -> Bool {
  opaque
  count = part.size - group.jobs.size
  0 <= group.first_single <= group.first_single + count <= singles.size
    and every at, change in part {
      if at < count {
        change == singles[group.first_single + at]
      } else {
        is_change_of(change, group.jobs[at - count], group.before, group.after)
      }
    }
}
