// Edits each of the many branches that meet at one node, and asks for the tightest path each time.
// Each edit changes only a few nodes and each path is short, so together they should take only
// several times as long as making the schedule does.

import critpath { Edit, Plan, Schedule }
import random { Rng }
import /tests/helpers { confirm }

const width = 100_000

// This many times as long leaves room for a busy machine. To scan the branches at each edit takes
// thousands of times as long.
const allowance = 300

// Each branch has a start of its own, or an end of its own, or they all share both.
type Shape = join | split | both

// An edit is to the edge at which the branches meet, or to the branch's far side.
type Side = near | far

// What the edits do to the branches. The last takes each ahead of all the others in turn.
type Trend = break_ties | break_ties_at_random | shorten_the_longest | overtake

// A branch has three edges, whose numbers begin at three times its own. Only the middle one has a
// delay at first. Nodes 0 and 1 are where the branches split and join.
fn branches(shape: Shape, delays: [Int]) -> Plan {
  var plan = Plan {}
  split = plan.add_node(release: 0, deadline: if shape is :join { 0 } else { none })
  join = plan.add_node(release: if shape is :split { 0 } else { none }, deadline: 0)
  for delay in delays {
    start = if shape is :join { plan.add_node(release: 0) } else { split }
    (first, second) = (plan.add_node(), plan.add_node())
    end = if shape is :split { plan.add_node(deadline: 0) } else { join }
    plan.add_edge(start, first, 0)
    plan.add_edge(first, second, delay)
    plan.add_edge(second, end, 0)
  }

  plan
}

fn lengthen(plan: Plan, shape: Shape, side: Side, branch: Int, amount: Int) -> Edit {
  (first, last) = (3 * branch, 3 * branch + 2)
  match (shape, side) {
    (:join, :far) => :release(plan.edges[first].from, amount)
    (:split, :far) => :deadline(plan.edges[last].to, -amount)
    (:split, :near) | (:both, :far) => :delay(first, amount)
    (:join, :near) | (:both, :near) => :delay(last, amount)
  }
}

fn is_quick(shape: Shape, side: Side, trend: Trend, edit rng: Rng) -> Bool {
  var order = List.filled_by(width, branch => branch), delays = List.filled(width, width)
  if trend is not :break_ties { rng.shuffle(edit order) }
  if trend is :shorten_the_longest {
    for turn, branch in order { delays[branch] -= turn }
  }

  plan = branches(shape, delays)
  start = Clock.monotonic()
  var schedule = Schedule.new(plan)
  made = Clock.monotonic()
  for turn, branch in order {
    if Clock.monotonic() - made > (made - start) * allowance { return false }
    amount = if trend is :overtake { turn + 1 } else { -width }
    changes = schedule.apply([lengthen(plan, shape, side, branch, amount)])
    if changes.size > 4 {
      panic("an edit changes only its branch, and where that meets others")
    }

    tightest = schedule.paths().first() else panic("each branch is a path")
    if tightest.slack != schedule.slack(tightest.nodes[0]) { panic("the path is the tightest") }
  }

  Console.print("{shape}, {side}, {trend}: {made - start} and then {Clock.monotonic() - made}")
  true
}

fn main() {
  var rng = random.new(1), cases = List<Text>()
  for shape in Shape.all {
    for side in Side.all {
      for trend in Trend.all {
        if not is_quick(shape, side, trend, edit rng) { cases.push("{shape}, {side}, {trend}") }
      }
    }
  }

  confirm(cases.is_empty(), "too slow: {cases}")
}
