// The plain version of critpath.stet. It's slower and simpler, and tests compare the two.

import /engine/answers { Change, Times }
import /engine/plan as plans { Edit, Plan, Problem }
import ./grid { Grid }
import ./network { Network, limits_add_up }
import ./paths as listing { Paths }
import ./report
import ./sweep { Sweep, current_lengths_agree }

// A plan, with the times of all of its nodes.
pub type Schedule { network: Network, forward: Sweep, backward: Sweep }
  claim @forward.direction is :forward and @forward.is_current(@network.plan)
  claim @backward.direction is :backward and @backward.is_current(@network.plan)
  claim @forward.is_bounded(@network) and @backward.is_bounded(@network)

// Checks a plan and calculates its times.
pub fn Schedule.new(take plan: Plan) -> Schedule fails Problem {
  claim if succeeds { result.plan() == old plan }

  network = Network.new(plan)
  forward = Sweep.new(network, :forward)
  backward = Sweep.new(network, :backward)
  Schedule { network, forward, backward }
}

// The plan, with the edits that have been made so far.
pub fn Schedule.plan(self) -> read Plan { @network.plan }

pub fn Schedule.times(self, node: Int) -> Times {
  require 0 <= node < @plan().nodes.size
  claim never panics

  report.times_at(@forward, @backward, node)
}

pub fn Schedule.slack(self, node: Int) -> Int {
  require 0 <= node < @plan().nodes.size
  claim never panics
  claim result == @times(node).latest - @times(node).earliest

  proof limits_add_up(@network, node)
  @times(node).slack()
}

// Lists every path from a start to an end that passes through the node, from least slack to most.
pub fn Schedule.paths_through(self, node: Int) -> Paths {
  require 0 <= node < @plan().nodes.size
  claim never panics
  claim result.plan() == @plan() and result.chosen() == [node] and result.listed == []
  claim result.slack_at(node) == @slack(node)

  listing.of_grid(Grid.new(@network, @forward, @backward, [node]))
}

// Lists every path from a start to an end, from least slack to most. The first is a critical path.
pub fn Schedule.paths(self) -> Paths {
  claim never panics
  claim result.plan() == @plan() and result.listed == []
  claim every number, node in @plan().nodes { node.deadline is none or result.chosen().has(number) }

  listing.of_grid(Grid.new(@network, @forward, @backward, @network.ends))
}

// Makes the edits in order, and then updates the nodes that they affect. If any edit is refused,
// none is made.
//
// It returns a change for each node whose times differ from what they were before the call. A node
// is listed after any that lead to it.
pub fn Schedule.apply(edit self, edits: [Edit]) -> ignorable List<Change> fails Problem {
  claim succeeds == every change in edits { plans.is_valid_edit((old self).plan(), change) }
  claim if succeeds {
    is_result_of(old self, edits, self, result)
  } else {
    identical(self, old self)
  }

  claim never panics
  claim terminates

  for change in edits { plans.check_edit(@network.plan, change) }
  for at, change in edits {
    invariant every each in edits { plans.is_valid_edit(@network.plan, each) }
    invariant @network.plan == plans.edited_by_all(old @network.plan, edits[..at])

    @forward.prepare(@network, change)
    @backward.prepare(@network, change)
    @network.apply(change)
  }

  spec was = report.Lengths { forward: @forward.lengths, backward: @backward.lengths }
  forward_moves = @forward.settle(@network)
  backward_moves = @backward.settle(@network)
  report.list_changes(@network, @forward, @backward, forward_moves, backward_moves, proof_only(was))
}

pub fn Schedule.set_delay(edit self, edge: Int, delay: Int) -> ignorable List<Change>
    fails Problem {
  claim succeeds == plans.is_valid_edit((old self).plan(), :delay(edge, delay))
  claim if succeeds {
    is_result_of(old self, [:delay(edge, delay)], self, result)
  } else {
    identical(self, old self)
  }

  @apply([:delay(edge, delay)])
}

pub fn Schedule.set_release(edit self, start: Int, time: Int) -> ignorable List<Change>
    fails Problem {
  claim succeeds == plans.is_valid_edit((old self).plan(), :release(start, time))
  claim if succeeds {
    is_result_of(old self, [:release(start, time)], self, result)
  } else {
    identical(self, old self)
  }

  @apply([:release(start, time)])
}

pub fn Schedule.set_deadline(edit self, end: Int, time: Int) -> ignorable List<Change>
    fails Problem {
  claim succeeds == plans.is_valid_edit((old self).plan(), :deadline(end, time))
  claim if succeeds {
    is_result_of(old self, [:deadline(end, time)], self, result)
  } else {
    identical(self, old self)
  }

  @apply([:deadline(end, time)])
}

// Whether the plan has had these edits and no others, and the report is exact.
pub spec fn is_result_of(
  before: Schedule,
  edits: [Edit],
  after: Schedule,
  changes: [Change],
) -> Bool {
  after.plan() == plans.edited_by_all(before.plan(), edits)
    and is_exact_report(changes, before, after)
}

// Whether a report has each node whose times differ, once and with the right times, and no other.
pub spec fn is_exact_report(changes: [Change], before: Schedule, after: Schedule) -> Bool {
  size = after.plan().nodes.size
  before.plan().nodes.size == size
    and changes.all_distinct(change => change.node)
    and (every change in changes {
      0 <= change.node < size
        and change.before == before.times(change.node)
        and change.after == after.times(change.node)
        and change.before != change.after
    })
    and every node in 0..size {
      before.times(node) == after.times(node) or any change in changes { change.node == node }
    }
}

// Times depend on the plan alone, and not on the edits that led to it.
pub proof fn same_plan_same_times(a: Schedule, b: Schedule, node: Int) {
  require a.plan() == b.plan() and 0 <= node < a.plan().nodes.size
  claim a.times(node) == b.times(node)

  current_lengths_agree(a.network, a.forward, b.forward, node)
  current_lengths_agree(a.network, a.backward, b.backward, node)
}
