// What both the tests and the scripts in test/ use. A script can't import a .tests file.

import critpath { Effect, Node, Plan, Schedule, Times }

pub data Failure { what: Text }

// This takes the place of `expect` in code that a script runs.
pub fn confirm(holds: Bool, what: Str) {
  if not holds { fail Failure { what } }
}

pub fn at(earliest: Int, latest: Int) -> Times { Times { earliest, latest } }

pub fn undo(edit schedule: Schedule) -> List<Effect> {
  schedule.undo() else panic("there's an edit to take back")
}

// A row of nodes from 0 to `steps`, with an edge of each of these delays from each to the next.
pub fn ladder(steps: Size, delays: [Int], release: Int, deadline: Int) -> Plan {
  var plan = Plan { nodes: List.filled(steps + 1, Node {}) }
  plan.nodes[0].release = release
  plan.nodes[steps].deadline = deadline
  for node in 0..steps {
    for delay in delays { plan.add_edge(node, node + 1, delay) }
  }

  plan
}
