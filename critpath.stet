// Keeps earliest times, latest times and slack current in an acyclic graph as its delays change,
// and lists the tightest paths in order.

pub module

import ./engine/network { Network }
import ./engine/paths as listing
import ./engine/plan as plans
import ./engine/report
import ./engine/sweep { Sweep }

pub type Node = plans.Node
pub type Edge = plans.Edge
pub type Plan = plans.Plan
pub type Edit = plans.Edit
pub type Problem = plans.Problem
pub type Times = report.Times
pub type Change = report.Change
pub type Path = listing.Path
pub type Paths = listing.Paths

// A plan, with the times of all of its nodes.
pub type Schedule { network: Network, forward: Sweep, backward: Sweep }

// Checks a plan and calculates its times.
pub fn Schedule.new(take plan: Plan) -> Schedule fails Problem {
  network = Network.new(plan)
  forward = Sweep.new(network, :forward)
  backward = Sweep.new(network, :backward)
  Schedule { network, forward, backward }
}

// The plan, with the edits that have been made so far.
pub fn Schedule.plan(self) -> read Plan { @network.plan }

pub fn Schedule.times(self, node: Int) -> Times {
  require 0 <= node < @plan().nodes.size

  report.times_at(@forward, @backward, node)
}

pub fn Schedule.slack(self, node: Int) -> Int {
  require 0 <= node < @plan().nodes.size

  @times(node).slack()
}

// Lists every path from a start to an end that passes through the node, from least slack to most.
pub fn Schedule.paths_through(self, node: Int) -> Paths {
  require 0 <= node < @plan().nodes.size

  listing.through(@network, @forward, @backward, [node])
}

// Lists every path from a start to an end, from least slack to most. The first is a critical path.
pub fn Schedule.paths(self) -> Paths {
  listing.through(@network, @forward, @backward, @network.ends)
}

// Makes the edits in order, and then updates the nodes that they affect. If any edit is refused,
// none is made.
//
// It returns a change for each node whose times differ from what they were before the call. A node
// is listed after any that lead to it.
pub fn Schedule.apply(edit self, edits: [Edit]) -> ignorable List<Change> fails Problem {
  for change in edits { plans.check_edit(@network.plan, change) }
  for change in edits {
    @forward.prepare(@network, change)
    @backward.prepare(@network, change)
    @network.apply(change)
  }

  forward_moves = @forward.settle(@network)
  backward_moves = @backward.settle(@network)
  report.list_changes(@network, @forward, @backward, forward_moves, backward_moves)
}

pub fn Schedule.set_delay(edit self, edge: Int, delay: Int) -> ignorable List<Change>
    fails Problem {
  @apply([:delay(edge, delay)])
}

pub fn Schedule.set_release(edit self, start: Int, time: Int) -> ignorable List<Change>
    fails Problem {
  @apply([:release(start, time)])
}

pub fn Schedule.set_deadline(edit self, end: Int, time: Int) -> ignorable List<Change>
    fails Problem {
  @apply([:deadline(end, time)])
}
