// Helpers that compare a schedule's answers with the model's, or with a new schedule's.

import critpath { Change, Effect, Plan, Revision, Schedule }
import ./model

// Makes a batch in both the schedule and the model's plan, and compares what they say of it.
// Returns whether it was accepted.
pub fn revise_both(
  edit schedule: Schedule,
  edit plan: Plan,
  revisions: [Revision],
) -> ignorable Bool {
  var after = copy plan
  at_its_turn = model.revise(edit after, revisions)
  effects = schedule.revise(revisions) catch problem {
    if at_its_turn is not none {
      expect problem == at_its_turn
    } else if problem is :cycle(nodes) {
      expect model.is_loop(after, nodes)
    } else {
      expect model.faults(after).has(problem)
    }

    return false
  }

  expect at_its_turn is none and model.faults(after) == [] and not model.has_loop(after)
  expect_report_of(plan, after, effects)
  plan = after
  true
}

pub fn expect_report_of(before: Plan, after: Plan, effects: [Effect]) {
  expect effects.sorted_by(effect => effect.node()) == model.effects(before, after)
  expect effects.map(effect => if effect is :removed(_, _) { 0 } else { 1 }).is_sorted()
  for walk in model.all_walks(after) {
    expect effects.filter_map(effect => walk.nodes.find(effect.node())).is_sorted()
  }
}

pub fn expect_answers_of(plan: Plan, schedule: Schedule) {
  expect schedule.plan() == plan
  for node, times in model.all_times(plan) {
    expect schedule.has_node(node) == model.has_node(plan, node)
    if schedule.has_node(node) { expect schedule.times(node) == times }
  }

  listed = schedule.paths().list()
  expect listed.map(path => path.slack).is_sorted()
  expect listed.sorted_by(path => (path.nodes[..], path.edges[..]))
    == model.all_paths(plan).sorted_by(path => (path.nodes[..], path.edges[..]))
}

// A plan that has too many paths for the model is compared with a new schedule instead.
pub fn expect_fresh_effects(before: Schedule, after: Schedule, effects: [Effect]) {
  fresh = Schedule.new(after.plan())
  var wanted = List<Effect>()
  for node in 0..fresh.next_node() {
    if fresh.has_node(node) { expect after.times(node) == fresh.times(node) }
    match (before.has_node(node), fresh.has_node(node)) {
      (false, true) => wanted.push(:added(node, fresh.times(node)))
      (true, false) => wanted.push(:removed(node, before.times(node)))
      (true, true) if before.times(node) != fresh.times(node) =>
        wanted.push(:changed(Change { node, before: before.times(node), after: fresh.times(node) }))
      else => {}
    }
  }

  expect effects.sorted_by(effect => effect.node()) == wanted

  var paths = after.paths(), fresh_paths = fresh.paths()
  for _ in 0..40 { expect paths.next()?.slack == fresh_paths.next()?.slack }
}
