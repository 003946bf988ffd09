import critpath { Effect, Node, Plan, Problem, Revision, Schedule }
import random
import ./comparisons { expect_answers_of, expect_fresh_effects, revise_both }
import ./model
import ./samples {
  Spread, crowded_plan, diamond, draw, random_edits, random_plan, random_revisions,
}

test "refusals, reports, times and paths agree with the model" (seed: u64, spread: Spread) {
  var rng = random.new(seed), plan = random_plan(edit rng, spread), schedule = Schedule.new(plan)
  for _ in 0..15 {
    revise_both(edit schedule, edit plan, random_revisions(edit rng, plan, spread))
    expect_answers_of(plan, schedule)

    edits = random_edits(edit rng, plan, spread)
    before = plan
    model.apply(edit plan, edits)
    expect schedule.apply(edits).sorted_by(change => change.node) == model.changes(before, plan)
  }

  expect_answers_of(plan, Schedule.new(schedule.plan()))
}

test "batches that only set numbers agree with the model" (seed: u64, spread: Spread) {
  var rng = random.new(seed), plan = random_plan(edit rng, spread), schedule = Schedule.new(plan)
  for _ in 0..15 {
    revisions = List.filled_by(rng.below(4), _ => {
      number = rng.below(plan.nodes.size + 2) - 1
      value = if rng.below(8) == 0 { (1 << 61) + 1 } else { draw(edit rng, spread) }
      match rng.below(3) {
        0 => Revision.delay(number, value)
        1 => Revision.release(number, value)
        else => Revision.deadline(number, value)
      }
    })

    revise_both(edit schedule, edit plan, revisions)
    expect_answers_of(plan, schedule)
  }
}

test "plans with parallel edges and jobs can be revised, and can gain and lose a crowd" {
  var rng = random.new(each(0..30))
  spread = [0, 1, 20][rng.below(3)]
  var schedule = Schedule.new(crowded_plan(edit rng, spread))
  for _ in 0..10 {
    var plan = copy schedule.plan(), revisions = List<Revision>()
    if rng.choice(plan.edges) is some(edge) and edge != critpath.removed_edge {
      for job in plan.nodes.size..plan.nodes.size + [0, 0, 70][rng.below(3)] {
        revisions.extend([
          :add_node(Node {}),
          :add_edge(edge.from, job, 0),
          :add_edge(job, edge.to, 0),
        ])
        revisions.push(:add_edge(edge.from, edge.to, draw(edit rng, spread)))
      }
    }

    _ = model.revise(edit plan, revisions)
    revisions.append(random_revisions(edit rng, plan, spread))
    before = schedule
    effects = schedule.revise(revisions) catch _ { List<Effect>() }
    expect_fresh_effects(before, schedule, effects)
  }
}

test "a refused batch changes nothing, and uses up no numbers" {
  cases: List<(List<Revision>, Problem)> = [
    ([:add_edge(0, 5, 1), :add_node(Node {})], :no_such_node(5)),
    ([:remove_node(1), :remove_node(1)], :no_such_node(1)),
    ([:remove_node(1), :no_release(1)], :no_such_node(1)),
    ([:remove_node(1), :remove_edge(2)], :no_such_edge(2)),
    ([:remove_edge(4), :delay(4, 1)], :no_such_edge(4)),
    ([:remove_edge(Int.min_value())], :no_such_edge(Int.min_value())),
    ([:add_node(critpath.removed_node)], :time_out_of_range(5)),
    ([:release(1, (1 << 61) + 1), :no_release(1)], :time_out_of_range(1)),
    ([:add_edge(0, 3, 1 << 60), :remove_edge(5)], :delay_out_of_range(5)),
    (
      [:delay(1, (1 << 62) / 5), :add_node(Node { release: 0, deadline: 0 })],
      :delay_out_of_range(1),
    ),
    ([:add_edge(1, 1, 0)], :cycle([1])),
    ([:add_node(Node { deadline: 0 })], :missing_release(5)),
    ([:no_deadline(3)], :missing_deadline(3)),
    ([:remove_edge(2)], :missing_deadline(1)),
    ([:release(1, 0)], :not_a_start(1)),
    ([:add_edge(4, 3, 0)], :not_an_end(4)),
  ]

  good: List<Revision> = [:add_node(Node { release: 0, deadline: 0 }), :add_edge(0, 3, 9)]
  for (bad, problem) in cases {
    var schedule = Schedule.new(diamond()), refusal: Problem? = none
    _ = schedule.revise(good + bad) catch e { refusal = e }
    expect refusal == problem and (schedule.next_node(), schedule.next_edge()) == (4, 4)
    expect_answers_of(diamond(), schedule)
  }
}

test "a batch may break the rules on its way, and may take away what isn't there" {
  var schedule = Schedule.new(diamond())
  expect schedule.revise([:add_edge(3, 0, 1), :add_edge(1, 1, 1), :remove_edge(4), :remove_edge(5)])
    == []
  expect schedule.revise([:no_release(0), :release(1, 5), :no_release(1), :release(0, 0)]) == []
  expect schedule.revise([:no_release(3), :no_deadline(0)]) == [] and schedule.revise([]) == []
  expect schedule.next_edge() == 6 and not schedule.has_edge(5)
}

test "a plan can be built from nothing, and taken apart again" {
  var schedule = Schedule.new(Plan {})
  times = critpath.Times { earliest: 0, latest: 0 }
  for node in 0..3 {
    expect schedule.add_node(release: 0, deadline: 0) == [Effect.added(node, times)]
    expect schedule.remove_node(node) == [Effect.removed(node, times)]
    expect schedule.paths().first() is none
  }
}

test "the largest numbers don't overflow as a plan is turned round" {
  sign = each(1, -1)
  (time, delay) = (sign * (1 << 61), sign * (1 << 61))
  var plan = Plan { nodes: [Node { release: time }, Node { deadline: -time }] }
  plan.add_edge(0, 1, delay)

  var schedule = Schedule.new(plan)
  revise_both(edit schedule, edit plan, [
    :remove_edge(0),
    :add_edge(1, 0, delay),
    :no_release(0),
    :no_deadline(1),
    :release(1, time),
    :deadline(0, -time),
  ])
  expect schedule.slack(0) == -3 * time and plan.has_edge(1)
}
