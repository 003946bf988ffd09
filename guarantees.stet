// The terms that the claims in critpath.stet use, and lemmas for your own proofs. You import them
// from critpath, as you do its calls. This file is for proofs, and is never compiled.

part of critpath

// The plan as it was before the last accepted edit, if that's still to be taken back.
pub spec fn Schedule.earlier_plan(self) -> Plan? {
  if @last_edit is some(last) { last.earlier } else { none }
}

// Whether it's still laid out as a new schedule is. The engine calls that layout packed.
pub spec fn Schedule.has_first_layout(self) -> Bool { @timing.network.layout is :packed }

// Whether the plan is as it was, and so is what there is to take back.
pub spec fn has_same_plans(before: Schedule, after: Schedule) -> Bool {
  after.plan() == before.plan() and after.earlier_plan() == before.earlier_plan()
}

// Whether the earlier plan is back, no number has been freed, and the report is exact and in order.
pub spec fn is_undoing_of(before: Schedule, after: Schedule, effects: [Effect]) -> Bool {
  before.earlier_plan() is some(earlier)
    and plans.is_restored(after.plan(), earlier, before.plan())
    and are_exact_effects(effects, before, after)
    and effects_follow_paths(effects, after.plan())
}

// Whether the plan has had these edits and no others, and the report is exact and in order.
pub spec fn is_result_of(
  before: Schedule,
  edits: [Edit],
  after: Schedule,
  changes: [Change],
) -> Bool {
  after.plan() == plans.edited_by_all(before.plan(), edits)
    and after.earlier_plan() == before.plan()
    and is_exact_report(changes, before, after)
    and follows_paths(changes, after.plan())
}

// Whether a report has each node whose times differ, once and with the right times, and no other.
pub spec fn is_exact_report(changes: [Change], before: Schedule, after: Schedule) -> Bool {
  size = after.plan().nodes.size
  before.plan().nodes.size == size
    and changes.all_distinct(change => change.node)
    and (every change in changes {
      before.has_node(change.node)
        and after.has_node(change.node)
        and change.before == before.times(change.node)
        and change.after == after.times(change.node)
        and change.before != change.after
    })
    and every node in 0..size {
      if before.has_node(node) and after.has_node(node) {
        before.times(node) == after.times(node) or any change in changes { change.node == node }
      }
    }
}

// Whether the nodes that a report has from any one path are in that path's order.
pub spec fn follows_paths(changes: [Change], plan: Plan) -> Bool {
  opaque
  every path: Path {
    if answers.is_path(plan, path) { follows_path(changes, path) }
  }
}

pub spec fn follows_path(changes: [Change], path: Path) -> Bool {
  every later, to in path.nodes {
    every earlier in 0..later {
      every j, change in changes {
        every i in 0..j { changes[i].node != to or change.node != path.nodes[earlier] }
      }
    }
  }
}

// Whether the plan has had these revisions and no others, and the report is exact and in order.
pub spec fn is_revision_of(
  before: Schedule,
  revisions: [Revision],
  after: Schedule,
  effects: [Effect],
) -> Bool {
  after.plan() == revising.revised_by_all(before.plan(), revisions)
    and after.earlier_plan() == before.plan()
    and are_exact_effects(effects, before, after)
    and effects_follow_paths(effects, after.plan())
}

// Whether a report has each node that was added, removed or changed, once and with the right times,
// and no other.
pub spec fn are_exact_effects(effects: [Effect], before: Schedule, after: Schedule) -> Bool {
  effects.all_distinct(effect => effect.node())
    and (every effect in effects { effect_on(effect.node(), before, after) == effect })
    and every node in 0..after.plan().nodes.size {
      effect_on(node, before, after) is none or any effect in effects { effect.node() == node }
    }
}

pub spec fn effect_on(node: Int, before: Schedule, after: Schedule) -> Effect? {
  if not Int.min_value() <= node <= Int.max_value() { return none }
  match (before.has_node(node), after.has_node(node)) {
    (false, false) => none
    (false, true) => :added(node, after.times(node))
    (true, false) => :removed(node, before.times(node))
    (true, true) if before.times(node) == after.times(node) => none
    (true, true) => :changed(Change { node, before: before.times(node), after: after.times(node) })
  }
}

pub spec fn effects_follow_paths(effects: [Effect], plan: Plan) -> Bool {
  opaque
  every path: Path {
    if answers.is_path(plan, path) { effects_follow_path(effects, path) }
  }
}

pub spec fn effects_follow_path(effects: [Effect], path: Path) -> Bool {
  every later, to in path.nodes {
    every earlier in 0..later {
      every j, effect in effects {
        every i in 0..j {
          effects[i].node() != to or effect.node() != path.nodes[earlier]
        }
      }
    }
  }
}

// Whether two schedules have the same nodes, with the same times, and the same paths.
pub spec fn has_same_answers(before: Schedule, after: Schedule) -> Bool {
  (every node in 0..max(before.plan().nodes.size, after.plan().nodes.size) {
    effect_on(node, before, after) is none
  })
    and every path: Path {
      answers.is_path(after.plan(), path) == answers.is_path(before.plan(), path)
    }
}

// The rest of this file has the lemmas.

// Times depend on the plan alone, and not on the edits that led to it.
pub proof fn same_plan_same_times(a: Schedule, b: Schedule, node: Int) {
  require a.plan() == b.plan() and a.has_node(node)
  claim a.times(node) == b.times(node)

  lengths_agree(a.timing, b.timing, :forward, node)
  lengths_agree(a.timing, b.timing, :backward, node)
}

// Nor do the nodes, the times or the paths depend on any numbers that have been used up since.
pub proof fn padding_keeps_the_answers(before: Schedule, after: Schedule) {
  require plans.is_padded(after.plan(), before.plan())
  claim has_same_answers(before, after)

  prove every node in 0..after.plan().nodes.size { effect_on(node, before, after) is none } by {
    if before.has_node(node) {
      lengths_agree(before.timing, after.timing, :forward, node)
      lengths_agree(before.timing, after.timing, :backward, node)
    }
  }

  prove every path: Path {
    answers.is_path(after.plan(), path) == answers.is_path(before.plan(), path)
  } by {
    answers.padding_keeps_the_path(after.plan(), before.plan(), path)
  }
}

// A node is no earlier than its release time and its edges make it, and no later than its deadline
// and its edges allow.
pub proof fn times_respect_the_plan(schedule: Schedule, node: Int) {
  require schedule.has_node(node)

  spec plan = schedule.plan()
  spec times = schedule.times(node)

  claim if plan.nodes[node].release is some(release) {
    times.earliest == release
  } else {
    any edge in plan.edges {
      edge.to == node and times.earliest == schedule.times(edge.from).earliest + edge.delay
    }
  }

  claim if plan.nodes[node].deadline is some(deadline) {
    times.latest == deadline
  } else {
    any edge in plan.edges {
      edge.from == node and times.latest == schedule.times(edge.to).latest - edge.delay
    }
  }

  claim every edge in plan.edges {
    if edge.to == node {
      times.earliest >= schedule.times(edge.from).earliest + edge.delay
    }
  }

  claim every edge in plan.edges {
    if edge.from == node { times.latest <= schedule.times(edge.to).latest - edge.delay }
  }

  length_is_reached(schedule.timing, :forward, node)
  prove every number, edge in plan.edges {
    if edge != removed_edge {
      plan.has_node(edge.from)
        and plan.has_node(edge.to)
        and schedule.times(edge.to).earliest >= schedule.times(edge.from).earliest + edge.delay
        and schedule.times(edge.from).latest <= schedule.times(edge.to).latest - edge.delay
    }
  } by {
    edge_is_no_longer(schedule.timing, :forward, number)
    edge_is_no_longer(schedule.timing, :backward, number)
  }
}
