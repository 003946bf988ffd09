// Keeps earliest times, latest times and slack current in an acyclic graph as its delays and its
// shape change, and lists the tightest paths in order.
//
// This file has the calls. The terms that their claims use are defined in guarantees.stet.

pub module

part guarantees, engine/proofs/critpath

import ./engine/answers
import ./engine/effects { are_exact, list_effects }
import ./engine/paths as listing
import ./engine/plan as plans
import ./engine/report { Outcome, is_exact, list_changes }
import ./engine/revision as revising
import ./engine/timing {
  Timing, about_times, edge_is_no_longer, length_is_reached, lengths_agree, plan_is_valid,
  removed_node_rests,
}
import ./engine/undo { Undo }
import ./engine/ways { path_moves_on }

pub type Node = plans.Node
pub type Edge = plans.Edge
pub type Plan = plans.Plan
pub type Edit = plans.Edit
pub type Revision = revising.Revision
pub type Problem = plans.Problem
pub type Times = answers.Times
pub type Change = answers.Change
pub type Effect = answers.Effect
pub type Path = answers.Path
pub type Paths = listing.Paths

// These take the places of removed nodes and edges in a plan.
pub const removed_node: Node = plans.removed_node
pub const removed_edge: Edge = plans.removed_edge

// A plan, with the times of all of its nodes.
pub type Schedule { timing: Timing, last_edit: Undo? = none }
  claim if @last_edit is some(last) { last.fits(@timing) }

  // Only an edit of the shape costs a schedule the layout in which numbers are quickest to set.
  claim every pub method except [revise, add_node, add_edge, remove_node, remove_edge] {
    @has_first_layout() == (old self).has_first_layout()
  }

// Checks a plan and calculates its times.
pub fn Schedule.new(take plan: Plan) -> Schedule fails Problem {
  claim if succeeds { result.plan() == old plan and result.earlier_plan() is none }
  claim if succeeds { result.has_first_layout() }
  claim if succeeds {
    plans.is_well_formed(old plan) and plans.is_in_range(old plan)
  }

  Schedule { timing: Timing.new(plan) }
}

// The plan, with the edits that have been made so far.
pub fn Schedule.plan(self) -> read Plan { @timing.network.plan }

pub inline fn Schedule.has_node(self, node: Int) -> Bool { @plan().has_node(node) }

pub inline fn Schedule.has_edge(self, edge: Int) -> Bool { @plan().has_edge(edge) }

// The number that the next new node will have. Any more in its batch have the numbers after that.
pub fn Schedule.next_node(self) -> Int { @plan().nodes.size }

pub fn Schedule.next_edge(self) -> Int { @plan().edges.size }

pub fn Schedule.times(self, node: Int) -> Times {
  require @has_node(node)
  claim never panics

  @timing.times(node)
}

pub fn Schedule.slack(self, node: Int) -> Int {
  require @has_node(node)
  claim never panics
  claim result == @times(node).latest - @times(node).earliest

  proof about_times(@timing, node)
  @times(node).slack()
}

// Lists every path from a start to an end that passes through the node, from least slack to most.
pub fn Schedule.paths_through(self, node: Int) -> Paths {
  require @has_node(node)
  claim never panics
  claim result.plan() == @plan() and result.chosen() == [node]
  claim result.listed == []
  claim result.slack_at(node) == @slack(node)

  listing.of_timing(@timing, node)
}

// Lists every path from a start to an end, from least slack to most. The first is a critical path.
pub fn Schedule.paths(self) -> Paths {
  claim never panics
  claim result.plan() == @plan()
  claim result.listed == []
  claim every number, node in @plan().nodes { node.deadline is none or result.chosen().has(number) }

  listing.of_timing(@timing, none)
}

// Makes the edits in order, and then updates the nodes that they affect. If any edit is refused,
// none is made.
//
// It returns a change for each node whose times differ from what they were before the call. A node
// is listed after any that lead to it.
pub fn Schedule.apply(edit self, edits: [Edit]) -> ignorable List<Change> fails Problem {
  claim succeeds == every change in edits { plans.is_valid_edit((old self).plan(), change) }
  claim if succeeds {
    is_result_of(old self, edits, self, result)
  } else {
    identical(self, old self)
  }

  claim never panics
  claim terminates

  for change in edits { plans.check_edit(@plan(), change) }
  outcome = @set_numbers(edits)
  changes = list_changes(@timing, outcome, proof_only(old @timing))
  proof report_is_exact(changes, old self, self)
  proof report_follows_paths(changes, old @timing, @timing)
  changes
}

// Makes edits that have been checked, for both `apply` and `revise`.
fn Schedule.set_numbers(edit self, edits: [Edit]) -> Outcome {
  proved require every change in edits { plans.is_valid_edit(@plan(), change) }
  claim @plan() == plans.edited_by_all((old self).plan(), edits)
  claim @earlier_plan() == (old self).plan() and plans.has_same_nodes((old self).plan(), @plan())
  claim @has_first_layout() == (old self).has_first_layout()
  claim result.leads(old @timing, @timing)
  claim never panics
  claim terminates

  @last_edit = Undo.of_edits(@plan(), edits)
  @timing.apply(edits)
}

pub fn Schedule.set_delay(edit self, edge: Int, delay: Int) -> ignorable List<Change>
    fails Problem {
  claim succeeds == plans.is_valid_edit((old self).plan(), :delay(edge, delay))
  claim if succeeds {
    is_result_of(old self, [:delay(edge, delay)], self, result)
  } else {
    identical(self, old self)
  }

  claim never panics
  claim terminates

  @apply([:delay(edge, delay)])
}

pub fn Schedule.set_release(edit self, start: Int, time: Int) -> ignorable List<Change>
    fails Problem {
  claim succeeds == plans.is_valid_edit((old self).plan(), :release(start, time))
  claim if succeeds {
    is_result_of(old self, [:release(start, time)], self, result)
  } else {
    identical(self, old self)
  }

  claim never panics
  claim terminates

  @apply([:release(start, time)])
}

pub fn Schedule.set_deadline(edit self, end: Int, time: Int) -> ignorable List<Change>
    fails Problem {
  claim succeeds == plans.is_valid_edit((old self).plan(), :deadline(end, time))
  claim if succeeds {
    is_result_of(old self, [:deadline(end, time)], self, result)
  } else {
    identical(self, old self)
  }

  claim never panics
  claim terminates

  @apply([:deadline(end, time)])
}

// Makes a batch of edits that may add and remove nodes and edges, as well as set numbers. If the
// batch is refused, none is made.
//
// It returns an effect for each node that was added or removed, or whose times differ. The removed
// ones come first, and any other is listed after those that now lead to it.
//
// The first batch that does more than set numbers lays the schedule out again, which takes about as
// long as making it did.
pub fn Schedule.revise(edit self, revisions: [Revision]) -> ignorable List<Effect> fails Problem {
  claim succeeds == revising.is_valid_batch((old self).plan(), revisions)
  claim if succeeds {
    is_revision_of(old self, revisions, self, result)
  } else {
    has_same_plans(old self, self)
  }

  // No number comes to mean another node or edge.
  claim revising.keeps_numbers((old self).plan(), @plan())

  claim if revising.only_sets_numbers(revisions) {
    @has_first_layout() == (old self).has_first_layout()
  }

  claim if fails and revising.only_sets_numbers(revisions) { identical(self, old self) }

  if revising.as_edits(revisions) is some(edits) {
    proof revising.edits_are_revisions(@plan(), edits, revisions)
    plans.check_as_revisions(@plan(), edits)
    outcome = @set_numbers(edits)
    effects = list_effects(@timing, outcome, proof_only(old @timing))
    proof plan_is_valid(@timing)
    proof effects_are_exact(effects, old self, old @timing, self)
    return effects
  }

  if @timing.network.layout is :packed { @timing.loosen() }

  spec loose = @timing
  (effects, opposite) = @timing.revise(revisions)
  @last_edit = Undo { opposite: :shape(opposite), earlier: proof_only(loose.network.plan) }
  proof effects_are_exact(effects, old self, loose, self)
  effects
}

// Adds a node with no edges, which therefore needs both a release time and a deadline.
pub fn Schedule.add_node(edit self, release: Int, deadline: Int) -> ignorable List<Effect>
    fails Problem {
  spec revisions = [Revision.add_node(Node { release, deadline })]
  claim succeeds == revising.is_valid_batch((old self).plan(), revisions)
  claim if succeeds {
    is_revision_of(old self, revisions, self, result)
  } else {
    has_same_plans(old self, self)
  }

  @revise([:add_node(Node { release, deadline })])
}

pub fn Schedule.add_edge(edit self, from: Int, to: Int, delay: Int) -> ignorable List<Effect>
    fails Problem {
  spec revisions = [Revision.add_edge(from, to, delay)]
  claim succeeds == revising.is_valid_batch((old self).plan(), revisions)
  claim if succeeds {
    is_revision_of(old self, revisions, self, result)
  } else {
    has_same_plans(old self, self)
  }

  @revise([:add_edge(from, to, delay)])
}

// Removes a node, and all of its edges with it.
pub fn Schedule.remove_node(edit self, node: Int) -> ignorable List<Effect> fails Problem {
  spec revisions = [Revision.remove_node(node)]
  claim succeeds == revising.is_valid_batch((old self).plan(), revisions)
  claim if succeeds {
    is_revision_of(old self, revisions, self, result)
  } else {
    has_same_plans(old self, self)
  }

  @revise([:remove_node(node)])
}

pub fn Schedule.remove_edge(edit self, edge: Int) -> ignorable List<Effect> fails Problem {
  spec revisions = [Revision.remove_edge(edge)]
  claim succeeds == revising.is_valid_batch((old self).plan(), revisions)
  claim if succeeds {
    is_revision_of(old self, revisions, self, result)
  } else {
    has_same_plans(old self, self)
  }

  @revise([:remove_edge(edge)])
}

// Takes back the last edit that was accepted, and returns its effects as `revise` would. It returns
// none if there's nothing to take back, as in a new schedule or right after another `undo`.
//
// The numbers of new nodes and edges stay used, so the limit on a delay stays as the edit left it.
// If a delay that would come back is beyond that limit, the call fails and changes nothing.
pub fn Schedule.undo(edit self) -> ignorable List<Effect>? fails Problem {
  spec earlier = (old self).earlier_plan()
  claim fails == (earlier is some(plan) and not plans.can_restore(plan, (old self).plan()))
  claim if succeeds {
    (result is none) == (earlier is none) and @earlier_plan() is none
  }

  claim if succeeds and result is some(effects) {
    is_undoing_of(old self, self, effects)
  } else {
    identical(self, old self)
  }

  last = try @last_edit
  effects = last.make(edit @timing)
  @last_edit = none
  proof effects_are_exact(effects, old self, old @timing, self)
  effects
}
