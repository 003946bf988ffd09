import critpath { Change, Effect, Node, Path, Plan, Problem, Revision, Schedule }
import random
import ./comparisons { expect_answers_of, expect_fresh_effects, expect_report_of, revise_both }
import ./helpers { at, undo }
import ./model
import ./opening { first_times, moved_back, opening, slacks }
import ./samples {
  Spread, crowded_plan, random_edits, random_plan, random_revisions, times_of, wide_plan,
}

test "one step" {
  var schedule = opening()
  expect schedule.undo() is none

  schedule.set_delay(2, 52)
  expect undo(edit schedule)
    == [moved_back(0, at(0, -2)), moved_back(3, at(52, 50)), moved_back(4, at(62, 60))]
  expect schedule.plan().edges[2].delay == 35
  expect schedule.undo() is none and schedule.plan() == opening().plan()
}

test "the last accepted edit" {
  var schedule = opening()
  schedule.set_deadline(4, 70)
  plan = copy schedule.plan()
  schedule.apply([:delay(0, 1), :delay(0, 2), :release(0, 3)])
  expect schedule.add_edge(2, 1, 30) fails Problem.cycle([1, 2])
  expect schedule.apply([:delay(1, 0), :delay(5, 0)]) fails Problem.no_such_edge(5)

  before = times_of(schedule)
  after = [at(0, 15), at(20, 35), at(50, 65), at(35, 60), at(55, 70)]
  expect undo(edit schedule).sorted_by(effect => effect.node()) == List.filled_by(5, node => {
    Effect.changed(Change { node, before: before[node], after: after[node] })
  })

  expect schedule.plan() == plan
}

test "numbers by the call that can change the shape" {
  var schedule = opening()
  moves = [(0, at(0, -2)), (3, at(52, 50)), (4, at(62, 60))]
  expect schedule.revise([:delay(2, 52)]) == moves.map(((node, after)) => {
    Effect.changed(Change { node, before: first_times[node], after })
  })

  expect schedule.revise([:delay(0, 1), :release(1, 5)]) fails Problem.not_a_start(1)
  expect undo(edit schedule) == moves.map(((node, before)) => moved_back(node, before))
  expect schedule.plan().edges[0].delay == 20
}

test "an edit that changed nothing" {
  var schedule = opening()
  schedule.set_delay(0, 21)
  if each(true, false) { schedule.set_delay(0, 21) } else { schedule.apply([]) }
  expect undo(edit schedule) == [] and schedule.plan().edges[0].delay == 21
  expect schedule.undo() is none
}

test "the wrong task" {
  var schedule = opening()
  schedule.revise([:remove_node(1), :release(2, 28)])
  expect undo(edit schedule) == [
    moved_back(0, at(0, 15)),
    :added(1, at(20, 25)),
    moved_back(2, at(28, 55)),
    moved_back(4, at(45, 60)),
  ]

  expect schedule.plan() == opening().plan()
  expect schedule.paths().map(path => path.edges) == [[0, 1, 3], [2, 4]]
  expect slacks(schedule) == [5, 15]
  expect schedule.set_delay(0, 21).has(Change { node: 1, before: at(20, 25), after: at(21, 25) })
}

test "a buffer that doesn't help" {
  var schedule = opening()
  schedule.revise([:remove_edge(4), :add_node(Node {}), :add_edge(3, 5, 4), :add_edge(5, 4, 18)])
  expect slacks(schedule)[0] == 3
  expect undo(edit schedule) == [
    :removed(5, at(39, 42)),
    moved_back(0, at(0, 3)),
    moved_back(3, at(35, 38)),
    moved_back(4, at(57, 60)),
  ]

  expect not (schedule.has_node(5) or schedule.has_edge(5) or schedule.has_edge(6))
  expect schedule.paths_through(3).list() == [Path { slack: 15, nodes: [0, 3, 4], edges: [2, 4] }]
  expect (schedule.next_node(), schedule.next_edge()) == (6, 7)
}

test "a change of order" {
  var schedule = opening()
  schedule.revise([:add_edge(2, 1, 30), :add_edge(0, 2, 5), :add_edge(1, 4, 5), :remove_edge(1)])
  expect undo(edit schedule) == [
    moved_back(0, at(0, 15)),
    moved_back(1, at(35, 55)),
    moved_back(2, at(5, 25)),
    moved_back(4, at(45, 60)),
  ]

  expect slacks(schedule) == [5, 15]
}

// Inside the engine, those are the times of a removed node.
test "a node that comes back with times of 0 is reported" {
  var schedule = Schedule.new(Plan { nodes: [Node { release: 0, deadline: 0 }] })
  schedule.remove_node(0)
  expect undo(edit schedule) == [:added(0, at(0, 0))] and slacks(schedule) == [0]
}

test "an edit stays if a delay would come back beyond the limit that it left" {
  var schedule = opening()
  excess = each(0, 1)
  schedule.set_delay(2, each(1, -1) * ((1 << 62) / 6 + excess))
  schedule.revise([
    :add_node(Node { release: 0, deadline: 9 }),
    each(:delay(2, 1), :remove_node(3)),
  ])
  before = schedule
  if excess == 0 {
    expect undo(edit schedule).has(:removed(5, at(0, 9)))
  } else {
    for _ in 0..2 { expect schedule.undo() fails Problem.delay_out_of_range(2) }
    expect schedule.plan() == before.plan() and slacks(schedule) == slacks(before)
  }

  expect slacks(Schedule.new(schedule.plan())) == slacks(schedule)
}

test "a delay that can't come back" {
  var plan = Plan { nodes: [Node { release: 0 }, Node {}, Node { deadline: 0 }] }
  plan.add_edge(0, 1, (1 << 62) / 3)
  plan.add_edge(1, 2, 1)

  var schedule = Schedule.new(plan)
  schedule.revise([:delay(0, 1), :add_node(Node { release: 0, deadline: 0 })])
  expect schedule.undo() fails Problem.delay_out_of_range(0)
  expect schedule.plan().edges[0].delay == 1 and schedule.has_node(3)
}

// Takes back in both the schedule and the model, which keeps the plan from before the last edit.
fn undo_both(edit schedule: Schedule, edit plan: Plan, edit earlier: Plan?) {
  wanted = earlier.map(was => model.taken_back(was, plan))
  answer = schedule.undo() catch problem {
    expect problem is :delay_out_of_range(_)
    expect wanted is some(after) and model.faults(after).has(problem)
    return
  }

  expect (answer is none) == (wanted is none)
  if answer is some(effects) and wanted is some(after) {
    expect model.faults(after) == []
    expect_report_of(plan, after, effects)
    (plan, earlier) = (after, none)
  }
}

test "any series of edits, refusals and taking back agrees with the model" (
  seed: u64,
  spread: Spread,
  only_numbers: Bool,
) {
  var rng = random.new(seed), plan = random_plan(edit rng, spread), schedule = Schedule.new(plan)
  var earlier: Plan? = none
  for _ in 0..30 {
    before = plan
    match rng.below(if only_numbers { 3 } else { 6 }) {
      0 | 1 => undo_both(edit schedule, edit plan, edit earlier)
      2 => {
        edits = random_edits(edit rng, plan, spread)
        schedule.apply(edits)
        model.apply(edit plan, edits)
        earlier = copy before
      }
      else => if revise_both(edit schedule, edit plan, random_revisions(edit rng, plan, spread)) {
        earlier = copy before
      }
    }

    expect_answers_of(plan, schedule)
  }
}

test "a crowd of edges and jobs can go and come back" {
  var rng = random.new(each(0..30))
  spread = [0, 1, 20][rng.below(3)]
  var schedule = Schedule.new(
    if rng.below(2) == 0 { crowded_plan(edit rng, spread) } else { wide_plan(edit rng, spread) }
  )

  for round in 0..8 {
    plan = copy schedule.plan()
    if round % 2 == 0 {
      schedule.apply(random_edits(edit rng, plan, spread))
    } else {
      // The node with the most edges is often the last.
      node = if rng.below(2) == 0 { plan.nodes.size - 1 } else { rng.below(plan.nodes.size) }
      schedule.revise(removal_of(node, plan))
    }

    edited = schedule
    effects = undo(edit schedule)
    expect schedule.plan() == plan
    expect_fresh_effects(edited, schedule, effects)
  }
}

// Removes a node, and gives a time of 0 to each start or end that this leaves.
fn removal_of(node: Int, plan: Plan) -> List<Revision> {
  var after = copy plan, revisions: List<Revision> = [:remove_node(node)]
  _ = model.revise(edit after, revisions)
  for fault in model.faults(after) {
    if fault is :missing_release(start) { revisions.push(:release(start, 0)) }
    if fault is :missing_deadline(end) { revisions.push(:deadline(end, 0)) }
  }

  revisions
}

test "taking numbers back leaves tied paths in their order" (seed: u64, spread: Spread) {
  var rng = random.new(seed), schedule = Schedule.new(crowded_plan(edit rng, spread % 3))
  before = schedule
  for _ in 0..5 {
    schedule.apply(random_edits(edit rng, schedule.plan(), spread))
    schedule.undo()
  }

  expect times_of(schedule) == times_of(before)
  var paths = schedule.paths(), wanted = before.paths()
  for _ in 0..40 { expect paths.next() == wanted.next() }
}
