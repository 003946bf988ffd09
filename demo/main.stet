// Plans the opening of a café, and asks what's holding it up after each piece of news. A node is a
// milestone, an edge is the work between two milestones, and times are in days.

import critpath { Change, Plan, Schedule }

const names: List<Text> = ["lease", "permit", "fitted", "staffed", "open"]

fn print_tightest(schedule: Schedule, count: Int) {
  var paths = schedule.paths()
  for _ in 0..count {
    path = paths.next() else break
    Console.print("  slack {path.slack}: {path.nodes.map(node => names[node]).join(" > ")}")
  }
}

fn print_changes(changes: [Change]) {
  for change in changes {
    Console.print("  {names[change.node]}: slack {change.before.slack()} to {change.after.slack()}")
  }
}

fn main() {
  var plan = Plan {}
  lease = plan.add_node(release: 0)
  permit = plan.add_node()
  fitted = plan.add_node()
  staffed = plan.add_node()
  open = plan.add_node(deadline: 60)

  plan.add_edge(lease, permit, 20)
  building = plan.add_edge(permit, fitted, 30)
  hiring = plan.add_edge(lease, staffed, 35)
  plan.add_edge(fitted, open, 5)
  plan.add_edge(staffed, open, 10)

  var schedule = Schedule.new(plan)
  Console.print("The plan:")
  print_tightest(schedule, 2)

  Console.print("Hiring will take 42 days:")
  print_changes(schedule.set_delay(hiring, 42))

  Console.print("Building will take 38 days:")
  print_changes(schedule.set_delay(building, 38))

  Console.print("What's holding up the opening now?")
  print_tightest(schedule, 1)
}
