// The package's laws about several calls. This file is only here for its proofs, and has no
// "pub module" line, so users can't import it.

import ./critpath { Schedule, same_plan_same_times }

// Whatever edits a schedule has had, its times are those of a new schedule of its plan.
pub proof fn equals_a_fresh_calculation(schedule: Schedule, node: Int) {
  require 0 <= node < schedule.plan().nodes.size
  claim if Schedule.new(schedule.plan()) returns fresh { schedule.times(node) == fresh.times(node) }

  if Schedule.new(schedule.plan()) returns fresh { same_plan_same_times(schedule, fresh, node) }
}

// A node is no earlier than its release time and its edges make it, and no later than its deadline
// and its edges allow.
pub proof fn times_respect_the_plan(schedule: Schedule, node: Int) {
  require 0 <= node < schedule.plan().nodes.size

  spec plan = schedule.plan()
  spec times = schedule.times(node)

  claim if plan.nodes[node].release is some(release) {
    times.earliest == release
  } else {
    any edge in plan.edges {
      edge.to == node and times.earliest == schedule.times(edge.from).earliest + edge.delay
    }
  }

  claim if plan.nodes[node].deadline is some(deadline) {
    times.latest == deadline
  } else {
    any edge in plan.edges {
      edge.from == node and times.latest == schedule.times(edge.to).latest - edge.delay
    }
  }

  claim every edge in plan.edges {
    if edge.to == node {
      times.earliest >= schedule.times(edge.from).earliest + edge.delay
    }
  }

  claim every edge in plan.edges {
    if edge.from == node { times.latest <= schedule.times(edge.to).latest - edge.delay }
  }
}
