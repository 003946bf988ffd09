// A batch that only sets numbers shouldn't slow later edits, even if it's given to `revise`.

import critpath { Node, Plan, Schedule }
import ./tools/series { tightest, timed }
import /tests/helpers { confirm }

const edges = 200_000

type Start = nothing | a_delay | a_delay_taken_back | an_empty_batch | a_refusal

fn begin(edit schedule: Schedule, start: Start) {
  match start {
    :nothing => {}
    :a_delay => schedule.revise([:delay(0, 1)])
    :a_delay_taken_back => {
      schedule.revise([:delay(0, 1)])
      schedule.undo()
    }
    :an_empty_batch => schedule.revise([])
    :a_refusal => {
      _ = schedule.revise([:delay(edges, 1)]) catch :no_such_edge(_) { return }
      confirm(false, "a missing edge was accepted")
    }
  }
}

fn main() {
  var plan = Plan { nodes: [Node { release: 0 }, Node { deadline: 1_000_000 }] }
  for edge in 0..edges { plan.add_edge(0, 1, edge) }

  for start in Start.all {
    var schedule = Schedule.new(plan)
    begin(edit schedule, start)

    // The series takes milliseconds. To read the edges at each edit takes over 10s.
    timed("a release time after {start}", 20_000, round => {
      nodes = schedule.set_release(0, round + 1).map(change => change.node)
      confirm(nodes == [0, 1], "the report of a release time")
    }, limit: 1s)

    confirm(tightest(schedule).slack == 780_001, "the last slack")
  }
}
