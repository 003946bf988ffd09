// The plan with which the worked examples begin, which is the café's opening from the demo.

import critpath { Change, Effect, Node, Plan, Schedule, Times }
import ./helpers { at }

// Two routes lead from node 0 to node 4: edges 0, 1 and 3 take 55, and edges 2 and 4 take 45.
pub fn opening() -> Schedule {
  var plan = Plan { nodes: [Node { release: 0 }, Node {}, Node {}, Node {}, Node { deadline: 60 }] }
  for (from, to, delay) in [(0, 1, 20), (1, 2, 30), (0, 3, 35), (2, 4, 5), (3, 4, 10)] {
    plan.add_edge(from, to, delay)
  }

  Schedule.new(plan)
}

pub const first_times: List<Times> = [at(0, 5), at(20, 25), at(50, 55), at(35, 50), at(55, 60)]

pub fn moved_to(node: Int, after: Times) -> Effect {
  :changed(Change { node, before: first_times[node], after })
}

pub fn moved_back(node: Int, before: Times) -> Effect {
  :changed(Change { node, before, after: first_times[node] })
}

pub fn slacks(schedule: Schedule) -> List<Int> { schedule.paths().map(path => path.slack) }
