// Keeps earliest times, latest times and slack current in an acyclic graph as its delays and its
// shape change, and lists the tightest paths in order.

pub module

import ./engine/answers
import ./engine/effects { are_exact, list_effects }
import ./engine/paths as listing
import ./engine/plan as plans
import ./engine/report { Outcome, is_exact, list_changes }
import ./engine/revision as revising
import ./engine/timing {
  Timing, about_times, edge_is_no_longer, length_is_reached, lengths_agree, plan_is_valid,
  removed_node_rests,
}
import ./engine/undo { Undo }
import ./engine/ways { path_moves_on }

pub type Node = plans.Node
pub type Edge = plans.Edge
pub type Plan = plans.Plan
pub type Edit = plans.Edit
pub type Revision = revising.Revision
pub type Problem = plans.Problem
pub type Times = answers.Times
pub type Change = answers.Change
pub type Effect = answers.Effect
pub type Path = answers.Path
pub type Paths = listing.Paths

// These take the places of removed nodes and edges in a plan.
pub const removed_node: Node = plans.removed_node
pub const removed_edge: Edge = plans.removed_edge

// A plan, with the times of all of its nodes.
pub type Schedule { timing: Timing, last_edit: Undo? = none }
  claim if @last_edit is some(last) { last.fits(@timing) }

  // Only an edit of the shape costs a schedule the layout in which numbers are quickest to set.
  claim every pub method except [revise, add_node, add_edge, remove_node, remove_edge] {
    @has_first_layout() == (old self).has_first_layout()
  }

// Checks a plan and calculates its times.
pub fn Schedule.new(take plan: Plan) -> Schedule fails Problem {
  claim if succeeds { result.plan() == old plan and result.earlier_plan() is none }
  claim if succeeds { result.has_first_layout() }
  claim if succeeds {
    plans.is_well_formed(old plan) and plans.is_in_range(old plan)
  }

  Schedule { timing: Timing.new(plan) }
}

// The plan, with the edits that have been made so far.
pub fn Schedule.plan(self) -> read Plan { @timing.network.plan }

pub inline fn Schedule.has_node(self, node: Int) -> Bool { @plan().has_node(node) }

pub inline fn Schedule.has_edge(self, edge: Int) -> Bool { @plan().has_edge(edge) }

// The number that the next new node will have. Any more in its batch have the numbers after that.
pub fn Schedule.next_node(self) -> Int { @plan().nodes.size }

pub fn Schedule.next_edge(self) -> Int { @plan().edges.size }

pub fn Schedule.times(self, node: Int) -> Times {
  require @has_node(node)
  claim never panics

  @timing.times(node)
}

pub fn Schedule.slack(self, node: Int) -> Int {
  require @has_node(node)
  claim never panics
  claim result == @times(node).latest - @times(node).earliest

  proof about_times(@timing, node)
  @times(node).slack()
}

// Lists every path from a start to an end that passes through the node, from least slack to most.
pub fn Schedule.paths_through(self, node: Int) -> Paths {
  require @has_node(node)
  claim never panics
  claim result.plan() == @plan() and result.chosen() == [node]
  claim result.listed == []
  claim result.slack_at(node) == @slack(node)

  listing.of_timing(@timing, node)
}

// Lists every path from a start to an end, from least slack to most. The first is a critical path.
pub fn Schedule.paths(self) -> Paths {
  claim never panics
  claim result.plan() == @plan()
  claim result.listed == []
  claim every number, node in @plan().nodes { node.deadline is none or result.chosen().has(number) }

  listing.of_timing(@timing, none)
}

// Makes the edits in order, and then updates the nodes that they affect. If any edit is refused,
// none is made.
//
// It returns a change for each node whose times differ from what they were before the call. A node
// is listed after any that lead to it.
pub fn Schedule.apply(edit self, edits: [Edit]) -> ignorable List<Change> fails Problem {
  claim succeeds == every change in edits { plans.is_valid_edit((old self).plan(), change) }
  claim if succeeds {
    is_result_of(old self, edits, self, result)
  } else {
    identical(self, old self)
  }

  claim never panics
  claim terminates

  for change in edits { plans.check_edit(@plan(), change) }
  outcome = @set_numbers(edits)
  changes = list_changes(@timing, outcome, proof_only(old @timing))
  proof report_is_exact(changes, old self, self)
  proof report_follows_paths(changes, old @timing, @timing)
  changes
}

// Makes edits that have been checked, for both `apply` and `revise`.
fn Schedule.set_numbers(edit self, edits: [Edit]) -> Outcome {
  proved require every change in edits { plans.is_valid_edit(@plan(), change) }
  claim @plan() == plans.edited_by_all((old self).plan(), edits)
  claim @earlier_plan() == (old self).plan() and plans.has_same_nodes((old self).plan(), @plan())
  claim @has_first_layout() == (old self).has_first_layout()
  claim result.leads(old @timing, @timing)
  claim never panics
  claim terminates

  @last_edit = Undo.of_edits(@plan(), edits)
  @timing.apply(edits)
}

pub fn Schedule.set_delay(edit self, edge: Int, delay: Int) -> ignorable List<Change>
    fails Problem {
  claim succeeds == plans.is_valid_edit((old self).plan(), :delay(edge, delay))
  claim if succeeds {
    is_result_of(old self, [:delay(edge, delay)], self, result)
  } else {
    identical(self, old self)
  }

  claim never panics
  claim terminates

  @apply([:delay(edge, delay)])
}

pub fn Schedule.set_release(edit self, start: Int, time: Int) -> ignorable List<Change>
    fails Problem {
  claim succeeds == plans.is_valid_edit((old self).plan(), :release(start, time))
  claim if succeeds {
    is_result_of(old self, [:release(start, time)], self, result)
  } else {
    identical(self, old self)
  }

  claim never panics
  claim terminates

  @apply([:release(start, time)])
}

pub fn Schedule.set_deadline(edit self, end: Int, time: Int) -> ignorable List<Change>
    fails Problem {
  claim succeeds == plans.is_valid_edit((old self).plan(), :deadline(end, time))
  claim if succeeds {
    is_result_of(old self, [:deadline(end, time)], self, result)
  } else {
    identical(self, old self)
  }

  claim never panics
  claim terminates

  @apply([:deadline(end, time)])
}

// Makes a batch of edits that may add and remove nodes and edges, as well as set numbers. If the
// batch is refused, none is made.
//
// It returns an effect for each node that was added or removed, or whose times differ. The removed
// ones come first, and any other is listed after those that now lead to it.
//
// The first batch that does more than set numbers lays the schedule out again, which takes about as
// long as making it did.
pub fn Schedule.revise(edit self, revisions: [Revision]) -> ignorable List<Effect> fails Problem {
  claim succeeds == revising.is_valid_batch((old self).plan(), revisions)
  claim if succeeds {
    is_revision_of(old self, revisions, self, result)
  } else {
    has_same_plans(old self, self)
  }

  // No number comes to mean another node or edge.
  claim revising.keeps_numbers((old self).plan(), @plan())

  claim if revising.only_sets_numbers(revisions) {
    @has_first_layout() == (old self).has_first_layout()
  }

  if revising.as_edits(revisions) is some(edits) {
    proof revising.edits_are_revisions(@plan(), edits, revisions)
    plans.check_as_revisions(@plan(), edits)
    outcome = @set_numbers(edits)
    effects = list_effects(@timing, outcome, proof_only(old @timing))
    proof plan_is_valid(@timing)
    proof effects_are_exact(effects, old self, old @timing, self)
    return effects
  }

  if not @timing.network.is_loose() { @timing.loosen() }

  spec loose = @timing
  (effects, opposite) = @timing.revise(revisions)
  @last_edit = Undo { opposite: :shape(opposite), earlier: proof_only(loose.network.plan) }
  proof effects_are_exact(effects, old self, loose, self)
  effects
}

// Adds a node with no edges, which therefore needs both a release time and a deadline.
pub fn Schedule.add_node(edit self, release: Int, deadline: Int) -> ignorable List<Effect>
    fails Problem {
  spec revisions = [Revision.add_node(Node { release, deadline })]
  claim succeeds == revising.is_valid_batch((old self).plan(), revisions)
  claim if succeeds {
    is_revision_of(old self, revisions, self, result)
  } else {
    has_same_plans(old self, self)
  }

  @revise([:add_node(Node { release, deadline })])
}

pub fn Schedule.add_edge(edit self, from: Int, to: Int, delay: Int) -> ignorable List<Effect>
    fails Problem {
  spec revisions = [Revision.add_edge(from, to, delay)]
  claim succeeds == revising.is_valid_batch((old self).plan(), revisions)
  claim if succeeds {
    is_revision_of(old self, revisions, self, result)
  } else {
    has_same_plans(old self, self)
  }

  @revise([:add_edge(from, to, delay)])
}

// Removes a node, and all of its edges with it.
pub fn Schedule.remove_node(edit self, node: Int) -> ignorable List<Effect> fails Problem {
  spec revisions = [Revision.remove_node(node)]
  claim succeeds == revising.is_valid_batch((old self).plan(), revisions)
  claim if succeeds {
    is_revision_of(old self, revisions, self, result)
  } else {
    has_same_plans(old self, self)
  }

  @revise([:remove_node(node)])
}

pub fn Schedule.remove_edge(edit self, edge: Int) -> ignorable List<Effect> fails Problem {
  spec revisions = [Revision.remove_edge(edge)]
  claim succeeds == revising.is_valid_batch((old self).plan(), revisions)
  claim if succeeds {
    is_revision_of(old self, revisions, self, result)
  } else {
    has_same_plans(old self, self)
  }

  @revise([:remove_edge(edge)])
}

// Takes back the last edit that was accepted, and returns its effects as `revise` would. It returns
// none if there's nothing to take back, as in a new schedule or right after another `undo`.
//
// The numbers of new nodes and edges stay used, so the limit on a delay stays as the edit left it.
// If a delay that would come back is beyond that limit, the call fails and changes nothing.
pub fn Schedule.undo(edit self) -> ignorable List<Effect>? fails Problem {
  spec earlier = (old self).earlier_plan()
  claim fails == (earlier is some(plan) and not plans.can_restore(plan, (old self).plan()))
  claim if succeeds {
    (result is none) == (earlier is none) and @earlier_plan() is none
  }

  claim if succeeds and result is some(effects) {
    is_undoing_of(old self, self, effects)
  } else {
    identical(self, old self)
  }

  last = try @last_edit
  effects = last.make(edit @timing)
  @last_edit = none
  proof effects_are_exact(effects, old self, old @timing, self)
  effects
}

// The plan as it was before the last accepted edit, if that's still to be taken back.
pub spec fn Schedule.earlier_plan(self) -> Plan? {
  if @last_edit is some(last) { last.earlier } else { none }
}

// Whether it's still laid out as a new schedule is.
pub spec fn Schedule.has_first_layout(self) -> Bool { not @timing.network.is_loose() }

// Whether the plan is as it was, and so is what there is to take back.
pub spec fn has_same_plans(before: Schedule, after: Schedule) -> Bool {
  after.plan() == before.plan() and after.earlier_plan() == before.earlier_plan()
}

// Whether the earlier plan is back, no number has been freed, and the report is exact and in order.
pub spec fn is_undoing_of(before: Schedule, after: Schedule, effects: [Effect]) -> Bool {
  before.earlier_plan() is some(earlier)
    and plans.is_restored(after.plan(), earlier, before.plan())
    and are_exact_effects(effects, before, after)
    and effects_follow_paths(effects, after.plan())
}

// Whether the plan has had these edits and no others, and the report is exact and in order.
pub spec fn is_result_of(
  before: Schedule,
  edits: [Edit],
  after: Schedule,
  changes: [Change],
) -> Bool {
  after.plan() == plans.edited_by_all(before.plan(), edits)
    and after.earlier_plan() == before.plan()
    and is_exact_report(changes, before, after)
    and follows_paths(changes, after.plan())
}

// Whether a report has each node whose times differ, once and with the right times, and no other.
pub spec fn is_exact_report(changes: [Change], before: Schedule, after: Schedule) -> Bool {
  size = after.plan().nodes.size
  before.plan().nodes.size == size
    and changes.all_distinct(change => change.node)
    and (every change in changes {
      before.has_node(change.node)
        and after.has_node(change.node)
        and change.before == before.times(change.node)
        and change.after == after.times(change.node)
        and change.before != change.after
    })
    and every node in 0..size {
      if before.has_node(node) and after.has_node(node) {
        before.times(node) == after.times(node) or any change in changes { change.node == node }
      }
    }
}

// Whether the nodes that a report has from any one path are in that path's order.
pub spec fn follows_paths(changes: [Change], plan: Plan) -> Bool {
  opaque
  every path: Path {
    if answers.is_path(plan, path) { follows_path(changes, path) }
  }
}

pub spec fn follows_path(changes: [Change], path: Path) -> Bool {
  every later, to in path.nodes {
    every earlier in 0..later {
      every j, change in changes {
        every i in 0..j { changes[i].node != to or change.node != path.nodes[earlier] }
      }
    }
  }
}

proof fn report_is_exact(changes: [Change], before: Schedule, after: Schedule) {
  require is_exact(changes, before.timing, after.timing)
  require plans.has_same_nodes(before.plan(), after.plan())
  claim is_exact_report(changes, before, after)

  prove every change in changes { plans.is_node(after.plan(), change.node) } by {
    if not plans.is_node(after.plan(), change.node) {
      removed_node_rests(before.timing, change.node)
      removed_node_rests(after.timing, change.node)
    }
  }
}

proof fn report_follows_paths(changes: [Change], was: Timing, now: Timing) {
  require is_exact(changes, was, now)
  claim follows_paths(changes, now.network.plan)

  prove every path: Path {
    if answers.is_path(now.network.plan, path) { follows_path(changes, path) }
  } by {
    prove every later, to in path.nodes {
      every earlier in 0..later { now.network.rank(path.nodes[earlier]) < now.network.rank(to) }
    } by {
      path_moves_on(now, path, earlier, later)
    }
  }
}

// Whether the plan has had these revisions and no others, and the report is exact and in order.
pub spec fn is_revision_of(
  before: Schedule,
  revisions: [Revision],
  after: Schedule,
  effects: [Effect],
) -> Bool {
  after.plan() == revising.revised_by_all(before.plan(), revisions)
    and after.earlier_plan() == before.plan()
    and are_exact_effects(effects, before, after)
    and effects_follow_paths(effects, after.plan())
}

// Whether a report has each node that was added, removed or changed, once and with the right times,
// and no other.
pub spec fn are_exact_effects(effects: [Effect], before: Schedule, after: Schedule) -> Bool {
  effects.all_distinct(effect => effect.node())
    and (every effect in effects { effect_on(effect.node(), before, after) == effect })
    and every node in 0..after.plan().nodes.size {
      effect_on(node, before, after) is none or any effect in effects { effect.node() == node }
    }
}

pub spec fn effect_on(node: Int, before: Schedule, after: Schedule) -> Effect? {
  if not Int.min_value() <= node <= Int.max_value() { return none }
  match (before.has_node(node), after.has_node(node)) {
    (false, false) => none
    (false, true) => :added(node, after.times(node))
    (true, false) => :removed(node, before.times(node))
    (true, true) if before.times(node) == after.times(node) => none
    (true, true) => :changed(Change { node, before: before.times(node), after: after.times(node) })
  }
}

pub spec fn effects_follow_paths(effects: [Effect], plan: Plan) -> Bool {
  opaque
  every path: Path {
    if answers.is_path(plan, path) { effects_follow_path(effects, path) }
  }
}

pub spec fn effects_follow_path(effects: [Effect], path: Path) -> Bool {
  every later, to in path.nodes {
    every earlier in 0..later {
      every j, effect in effects {
        every i in 0..j {
          effects[i].node() != to or effect.node() != path.nodes[earlier]
        }
      }
    }
  }
}

// `loose` is the timing that the batch was made on, which may have been laid out for it.
proof fn effects_are_exact(effects: [Effect], before: Schedule, loose: Timing, after: Schedule) {
  require loose.network.plan == before.plan() and are_exact(effects, loose, after.timing)
  claim are_exact_effects(effects, before, after) and effects_follow_paths(effects, after.plan())

  prove every node in 0..before.plan().nodes.size {
    not before.has_node(node) or loose.has_times(node, before.times(node))
  } by {
    if before.has_node(node) {
      lengths_agree(before.timing, loose, :forward, node)
      lengths_agree(before.timing, loose, :backward, node)
    }
  }

  now = after.timing
  prove every path: Path {
    if answers.is_path(now.network.plan, path) { effects_follow_path(effects, path) }
  } by {
    prove every later, to in path.nodes {
      every earlier in 0..later {
        now.network.rank(path.nodes[earlier]) < now.network.rank(to) and after.has_node(to)
      }
    } by {
      path_moves_on(now, path, earlier, later)
    }
  }
}

// Times depend on the plan alone, and not on the edits that led to it.
pub proof fn same_plan_same_times(a: Schedule, b: Schedule, node: Int) {
  require a.plan() == b.plan() and a.has_node(node)
  claim a.times(node) == b.times(node)

  lengths_agree(a.timing, b.timing, :forward, node)
  lengths_agree(a.timing, b.timing, :backward, node)
}

// Nor do the nodes, the times or the paths depend on any numbers that have been used up since.
pub proof fn padding_keeps_the_answers(before: Schedule, after: Schedule) {
  require plans.is_padded(after.plan(), before.plan())
  claim has_same_answers(before, after)

  prove every node in 0..after.plan().nodes.size { effect_on(node, before, after) is none } by {
    if before.has_node(node) {
      lengths_agree(before.timing, after.timing, :forward, node)
      lengths_agree(before.timing, after.timing, :backward, node)
    }
  }

  prove every path: Path {
    answers.is_path(after.plan(), path) == answers.is_path(before.plan(), path)
  } by {
    answers.padding_keeps_the_path(after.plan(), before.plan(), path)
  }
}

// Whether two schedules have the same nodes, with the same times, and the same paths.
pub spec fn has_same_answers(before: Schedule, after: Schedule) -> Bool {
  (every node in 0..max(before.plan().nodes.size, after.plan().nodes.size) {
    effect_on(node, before, after) is none
  })
    and every path: Path {
      answers.is_path(after.plan(), path) == answers.is_path(before.plan(), path)
    }
}

// A node is no earlier than its release time and its edges make it, and no later than its deadline
// and its edges allow.
pub proof fn times_respect_the_plan(schedule: Schedule, node: Int) {
  require schedule.has_node(node)

  spec plan = schedule.plan()
  spec times = schedule.times(node)

  claim if plan.nodes[node].release is some(release) {
    times.earliest == release
  } else {
    any edge in plan.edges {
      edge.to == node and times.earliest == schedule.times(edge.from).earliest + edge.delay
    }
  }

  claim if plan.nodes[node].deadline is some(deadline) {
    times.latest == deadline
  } else {
    any edge in plan.edges {
      edge.from == node and times.latest == schedule.times(edge.to).latest - edge.delay
    }
  }

  claim every edge in plan.edges {
    if edge.to == node {
      times.earliest >= schedule.times(edge.from).earliest + edge.delay
    }
  }

  claim every edge in plan.edges {
    if edge.from == node { times.latest <= schedule.times(edge.to).latest - edge.delay }
  }

  length_is_reached(schedule.timing, :forward, node)
  prove every number, edge in plan.edges {
    if edge != removed_edge {
      plan.has_node(edge.from)
        and plan.has_node(edge.to)
        and schedule.times(edge.to).earliest >= schedule.times(edge.from).earliest + edge.delay
        and schedule.times(edge.from).latest <= schedule.times(edge.to).latest - edge.delay
    }
  } by {
    edge_is_no_longer(schedule.timing, :forward, number)
    edge_is_no_longer(schedule.timing, :backward, number)
  }
}
