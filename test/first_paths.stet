// The first few paths of a new list should come about as quickly where very many branches meet as
// where a few thousand do, whatever the branches are like and however the plan has been edited.

import critpath { Edit, Node, Paths, Plan, Schedule }
import random { Rng }
import /tests/helpers { confirm }

const narrow = 1000
const wide = 100_000

// To read every branch takes about a hundred times as long in the wide plan.
const allowance = 10

// The branches join at the hub, or split there, or both. In an hourglass, some branches join at
// the hub and others split from it. In a spindle, they split at the hub and then join again.
type Shape = join | split | hourglass | spindle

type Steps = one | two | three | any_number
type Delays = equal | few_values | all_different

// Each branch is edited by the third and the fourth. The fourth leaves the longest where it is, so
// the nodes at which they meet don't move.
type History = no_edit | one_edit | new_delays | shorter_delays | later_starts

data Case { shape: Shape, steps: Steps, delays: Delays }

const hub = 0
const far_hub = 1

fn add_branch(edit plan: Plan, from: Int, to: Int, case: Case, edit rng: Rng) {
  steps = if case.steps is :any_number { 1 + rng.below(4) } else { 1 + Int(case.steps) }
  var node = from
  for step in 1..=steps {
    next = if step == steps { to } else { plan.add_node() }
    plan.add_edge(node, next, draw_delay(case.delays, edit rng))
    node = next
  }
}

fn draw_delay(delays: Delays, edit rng: Rng) -> Int {
  match delays {
    :equal => 1
    :few_values => rng.below(3)
    :all_different => rng.below(1 << 30)
  }
}

fn plan_for(case: Case, width: Int, edit rng: Rng) -> Plan {
  var plan = Plan { nodes: [Node {}] }
  if case.shape is :split | :spindle { plan.nodes[hub].release = 0 }
  if case.shape is :join { plan.nodes[hub].deadline = 0 }
  if case.shape is :spindle { plan.add_node(deadline: 0) }
  for _ in 0..width {
    if case.shape is :join | :hourglass {
      add_branch(edit plan, plan.add_node(release: 0), hub, case, edit rng)
    }

    if case.shape is :split | :hourglass {
      add_branch(edit plan, hub, plan.add_node(deadline: 0), case, edit rng)
    }

    if case.shape is :spindle { add_branch(edit plan, hub, far_hub, case, edit rng) }
  }

  plan
}

fn edits_for(schedule: Schedule, history: History, delays: Delays, edit rng: Rng) -> List<Edit> {
  Plan { nodes, edges } = schedule.plan()
  var edits = List<Edit>()
  match history {
    :no_edit => {}
    :one_edit => edits.push(:delay(rng.below(edges.size), -1))
    :new_delays => for edge in 0..edges.size {
      edits.push(:delay(edge, draw_delay(delays, edit rng) + 3))
    }
    :shorter_delays => {
      longest = schedule.paths().first() else panic("each branch is on a path")
      for number, edge in edges {
        if not longest.edges.has(number) { edits.push(:delay(number, edge.delay - 1)) }
      }
    }
    :later_starts => for number, node in nodes {
      if node.release is not none { edits.push(:release(number, 1)) }
    }
  }

  edits
}

// Noise only ever adds time, so this is the least of several tries. Listing changes nothing in the
// schedule, so the later tries do all that the first does.
fn time_first_paths(schedule: Schedule, through: Int?) -> Duration {
  var least = 1h
  for _ in 0..5 {
    start = Clock.monotonic()
    var paths = if through is some(node) { schedule.paths_through(node) } else { schedule.paths() }
    for _ in 0..10 { _ = paths.next() else break }
    least = min(least, Clock.monotonic() - start)
  }

  least
}

// Times the whole plan's paths, and those through the hub and through a node of some branch.
fn time_each_history(case: Case, width: Int, edit rng: Rng) -> List<Duration> {
  var schedule = Schedule.new(plan_for(case, width, edit rng)), times = List<Duration>()
  for history in History.all {
    schedule.apply(edits_for(schedule, history, case.delays, edit rng))
    last = schedule.plan().nodes.size - 1
    times.push(
      time_first_paths(schedule, none)
        + time_first_paths(schedule, hub)
        + time_first_paths(schedule, last)
    )
  }

  times
}

fn main() {
  var rng = random.new(1), cases = List<Text>()
  for shape in Shape.all {
    for steps in Steps.all {
      for delays in Delays.all {
        case = Case { shape, steps, delays }
        usual = time_each_history(case, narrow, edit rng)
        times = time_each_history(case, wide, edit rng)
        Console.print("{case}: {usual} and then {times}")
        for at, history in History.all {
          if times[at] > usual[at] * allowance {
            cases.push("{shape}, {steps}, {delays}, {history}")
          }
        }
      }
    }
  }

  confirm(cases.is_empty(), "too slow: {cases}")
}
