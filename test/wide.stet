// Edits each of the many branches that meet at one node. Each edit changes only a few nodes, so
// together they should take about as long as making the schedule does.

import critpath { Edit, Plan, Schedule }

const width = 100_000

// This many times as long leaves room for a busy machine. To scan the branches at each edit takes
// thousands of times as long.
const allowance = 300

data TooSlow { what: Text, edits_made: Int }

fn time_edits(what: Str, take plan: Plan, edits: [Edit]) {
  start = Clock.monotonic()
  var schedule = Schedule.new(plan)
  made = Clock.monotonic()
  for edits_made, change in edits {
    if Clock.monotonic() - made > (made - start) * allowance { fail TooSlow { what, edits_made } }
    schedule.apply([change])
  }

  Console.print("{what}: made in {made - start}, edited in {Clock.monotonic() - made}")
}

fn shorten_equal_tasks() {
  var plan = Plan {}
  end = plan.add_node(deadline: 100)
  for _ in 0..width { plan.add_edge(plan.add_node(release: 0), end, 10) }
  time_edits("equal tasks", plan, List.filled_by(width, edge => Edit.delay(edge, 9)))
}

fn main() { shorten_equal_tasks() }
