// Keeps earliest times, latest times and slack current in an acyclic graph as its delays change,
// and lists the tightest paths in order.

pub module

import ./engine/answers
import ./engine/paths as listing
import ./engine/plan as plans
import ./engine/report { is_exact }
import ./engine/revision as revising
import ./engine/timing { Timing, about_times, edge_is_no_longer, length_is_reached, lengths_agree }
import ./engine/ways { path_moves_on }

pub type Node = plans.Node
pub type Edge = plans.Edge
pub type Plan = plans.Plan
pub type Edit = plans.Edit
pub type Revision = revising.Revision
pub type Problem = plans.Problem
pub type Times = answers.Times
pub type Change = answers.Change
pub type Path = answers.Path
pub type Paths = listing.Paths

// These take the places of removed nodes and edges in a plan.
pub const removed_node: Node = plans.removed_node
pub const removed_edge: Edge = plans.removed_edge

// A plan, with the times of all of its nodes.
pub type Schedule { timing: Timing }

// Checks a plan and calculates its times.
pub fn Schedule.new(take plan: Plan) -> Schedule fails Problem {
  claim if succeeds { result.plan() == old plan }
  claim if succeeds {
    plans.is_well_formed(old plan) and plans.is_in_range(old plan)
  }

  Schedule { timing: Timing.new(plan) }
}

// The plan, with the edits that have been made so far.
pub fn Schedule.plan(self) -> read Plan { @timing.network.plan }

pub inline fn Schedule.has_node(self, node: Int) -> Bool { @plan().has_node(node) }

pub inline fn Schedule.has_edge(self, edge: Int) -> Bool { @plan().has_edge(edge) }

pub fn Schedule.times(self, node: Int) -> Times {
  require @has_node(node)
  claim never panics

  @timing.times(node)
}

pub fn Schedule.slack(self, node: Int) -> Int {
  require @has_node(node)
  claim never panics
  claim result == @times(node).latest - @times(node).earliest

  proof about_times(@timing, node)
  @times(node).slack()
}

// Lists every path from a start to an end that passes through the node, from least slack to most.
pub fn Schedule.paths_through(self, node: Int) -> Paths {
  require @has_node(node)
  claim never panics
  claim result.plan() == @plan() and result.chosen() == [node]
  claim result.listed == []
  claim result.slack_at(node) == @slack(node)

  listing.of_timing(@timing, node)
}

// Lists every path from a start to an end, from least slack to most. The first is a critical path.
pub fn Schedule.paths(self) -> Paths {
  claim never panics
  claim result.plan() == @plan()
  claim result.listed == []
  claim every number, node in @plan().nodes { node.deadline is none or result.chosen().has(number) }

  listing.of_timing(@timing, none)
}

// Makes the edits in order, and then updates the nodes that they affect. If any edit is refused,
// none is made.
//
// It returns a change for each node whose times differ from what they were before the call. A node
// is listed after any that lead to it.
pub fn Schedule.apply(edit self, edits: [Edit]) -> ignorable List<Change> fails Problem {
  claim succeeds == every change in edits { plans.is_valid_edit((old self).plan(), change) }
  claim if succeeds {
    is_result_of(old self, edits, self, result)
  } else {
    identical(self, old self)
  }

  claim never panics
  claim terminates

  for change in edits { plans.check_edit(@plan(), change) }
  changes = @timing.apply(edits)
  proof report_follows_paths(changes, old @timing, @timing)
  changes
}

pub fn Schedule.set_delay(edit self, edge: Int, delay: Int) -> ignorable List<Change>
    fails Problem {
  claim succeeds == plans.is_valid_edit((old self).plan(), :delay(edge, delay))
  claim if succeeds {
    is_result_of(old self, [:delay(edge, delay)], self, result)
  } else {
    identical(self, old self)
  }

  claim never panics
  claim terminates

  @apply([:delay(edge, delay)])
}

pub fn Schedule.set_release(edit self, start: Int, time: Int) -> ignorable List<Change>
    fails Problem {
  claim succeeds == plans.is_valid_edit((old self).plan(), :release(start, time))
  claim if succeeds {
    is_result_of(old self, [:release(start, time)], self, result)
  } else {
    identical(self, old self)
  }

  claim never panics
  claim terminates

  @apply([:release(start, time)])
}

pub fn Schedule.set_deadline(edit self, end: Int, time: Int) -> ignorable List<Change>
    fails Problem {
  claim succeeds == plans.is_valid_edit((old self).plan(), :deadline(end, time))
  claim if succeeds {
    is_result_of(old self, [:deadline(end, time)], self, result)
  } else {
    identical(self, old self)
  }

  claim never panics
  claim terminates

  @apply([:deadline(end, time)])
}

// Whether the plan has had these edits and no others, and the report is exact and in order.
pub spec fn is_result_of(
  before: Schedule,
  edits: [Edit],
  after: Schedule,
  changes: [Change],
) -> Bool {
  after.plan() == plans.edited_by_all(before.plan(), edits)
    and is_exact_report(changes, before, after)
    and follows_paths(changes, after.plan())
}

// Whether a report has each node whose times differ, once and with the right times, and no other.
pub spec fn is_exact_report(changes: [Change], before: Schedule, after: Schedule) -> Bool {
  size = after.plan().nodes.size
  before.plan().nodes.size == size
    and changes.all_distinct(change => change.node)
    and (every change in changes {
      before.has_node(change.node)
        and after.has_node(change.node)
        and change.before == before.times(change.node)
        and change.after == after.times(change.node)
        and change.before != change.after
    })
    and every node in 0..size {
      if before.has_node(node) and after.has_node(node) {
        before.times(node) == after.times(node) or any change in changes { change.node == node }
      }
    }
}

// Whether the nodes that a report has from any one path are in that path's order.
pub spec fn follows_paths(changes: [Change], plan: Plan) -> Bool {
  opaque
  every path: Path {
    if answers.is_path(plan, path) { follows_path(changes, path) }
  }
}

pub spec fn follows_path(changes: [Change], path: Path) -> Bool {
  every later, to in path.nodes {
    every earlier in 0..later {
      every j, change in changes {
        every i in 0..j { changes[i].node != to or change.node != path.nodes[earlier] }
      }
    }
  }
}

proof fn report_follows_paths(changes: [Change], was: Timing, now: Timing) {
  require is_exact(changes, was, now)
  claim follows_paths(changes, now.network.plan)

  prove every path: Path {
    if answers.is_path(now.network.plan, path) { follows_path(changes, path) }
  } by {
    prove every later, to in path.nodes {
      every earlier in 0..later { now.network.rank(path.nodes[earlier]) < now.network.rank(to) }
    } by {
      path_moves_on(now, path, earlier, later)
    }
  }
}

// Times depend on the plan alone, and not on the edits that led to it.
pub proof fn same_plan_same_times(a: Schedule, b: Schedule, node: Int) {
  require a.plan() == b.plan() and a.has_node(node)
  claim a.times(node) == b.times(node)

  lengths_agree(a.timing, b.timing, :forward, node)
  lengths_agree(a.timing, b.timing, :backward, node)
}

// A node is no earlier than its release time and its edges make it, and no later than its deadline
// and its edges allow.
pub proof fn times_respect_the_plan(schedule: Schedule, node: Int) {
  require schedule.has_node(node)

  spec plan = schedule.plan()
  spec times = schedule.times(node)

  claim if plan.nodes[node].release is some(release) {
    times.earliest == release
  } else {
    any edge in plan.edges {
      edge.to == node and times.earliest == schedule.times(edge.from).earliest + edge.delay
    }
  }

  claim if plan.nodes[node].deadline is some(deadline) {
    times.latest == deadline
  } else {
    any edge in plan.edges {
      edge.from == node and times.latest == schedule.times(edge.to).latest - edge.delay
    }
  }

  claim every edge in plan.edges {
    if edge.to == node {
      times.earliest >= schedule.times(edge.from).earliest + edge.delay
    }
  }

  claim every edge in plan.edges {
    if edge.from == node { times.latest <= schedule.times(edge.to).latest - edge.delay }
  }

  length_is_reached(schedule.timing, :forward, node)
  prove every number, edge in plan.edges {
    if edge != removed_edge {
      plan.has_node(edge.from)
        and plan.has_node(edge.to)
        and schedule.times(edge.to).earliest >= schedule.times(edge.from).earliest + edge.delay
        and schedule.times(edge.from).latest <= schedule.times(edge.to).latest - edge.delay
    }
  } by {
    edge_is_no_longer(schedule.timing, :forward, number)
    edge_is_no_longer(schedule.timing, :backward, number)
  }
}
