// Runs plans of a million nodes, in three shapes, through edits, path lists and revisions. It
// checks what can be checked without listing every path, and prints how long each job took.

import critpath { Node, Plan, Revision, Schedule, Times }
import random
import /tests/helpers { Failure, confirm }

const node_count = 1_000_000

// A circuit of 100 layers. Each node is fed by three of those nearby in the layer before.
fn layers(edit rng: random.Rng) -> Plan {
  width = node_count / 100
  var plan = Plan { nodes: List.filled(node_count, Node {}) }
  for node in 0..node_count {
    if node < width { plan.nodes[node].release = rng.below(100) }
    if node >= node_count - width { plan.nodes[node].deadline = 9000 }
    if node < width { continue }

    row = node - node % width - width
    for offset in [0, rng.below(50), rng.below(50)] {
      plan.add_edge(row + (node + offset) % width, node, rng.below(100))
    }
  }

  plan
}

// As deep as a plan can be, so that every edit moves every node. Some steps have a second edge.
fn chain(edit rng: random.Rng) -> Plan {
  var plan = Plan { nodes: List.filled(node_count, Node {}) }
  plan.nodes[0].release = 0
  plan.nodes[node_count - 1].deadline = 0
  for node in 1..node_count {
    plan.add_edge(node - 1, node, rng.below(100))
    if node % 1000 == 1 { plan.add_edge(node - 1, node, rng.below(100)) }
  }

  plan
}

// As wide as a plan can be. Every other node lies between one start and one end.
fn fan(edit rng: random.Rng) -> Plan {
  var plan = Plan { nodes: [Node { release: 0 }, Node { deadline: 0 }] }
  while plan.nodes.size < node_count {
    node = plan.add_node()
    plan.add_edge(0, node, rng.below(100))
    plan.add_edge(node, 1, rng.below(100))
  }

  plan
}

// A tuner's loop: it asks what's holding up the finish, and shortens an edge of that path.
fn try_tuning(edit schedule: Schedule, edit rng: random.Rng, count: Int) {
  var worst = Int.min_value()
  start = Clock.monotonic()
  for _ in 0..count {
    path = schedule.paths().first() else fail Failure { what: "a critical path" }
    confirm(path.slack >= worst and path.slack == schedule.slack(path.nodes[0]), "the worst slack")
    worst = path.slack
    edge = path.edges[rng.below(path.edges.size)]
    schedule.set_delay(edge, schedule.plan().edges[edge].delay - 10)
  }

  Console.print("  finding and editing a critical path: {(Clock.monotonic() - start) / count}")
}

fn try_edits(edit schedule: Schedule, edit rng: random.Rng, count: Int) {
  // A caller who follows the reports should always know the times.
  var known = List.filled_by(node_count, node => schedule.times(node)), reported = 0
  start = Clock.monotonic()
  for _ in 0..count {
    for change in schedule.set_delay(rng.below(schedule.plan().edges.size), rng.below(100)) {
      confirm(known[change.node] == change.before and change.before != change.after, "a report")
      known[change.node] = change.after
      reported += 1
    }
  }

  Console.print(
    "  an edit: {(Clock.monotonic() - start) / count}, changing {reported / count} nodes"
  )

  fresh = Schedule.new(schedule.plan())
  for node, times in known {
    confirm(times == fresh.times(node) and times == schedule.times(node), "times after edits")
  }
}

fn try_paths(schedule: Schedule, node: Int, count: Int) {
  plan = schedule.plan()
  var paths = schedule.paths_through(node), seen = Set<List<Int>>(), slack = schedule.slack(node)
  var spent = 0s
  for _ in 0..count {
    start = Clock.monotonic()
    path = paths.next() else fail Failure { what: "the number of paths" }
    spent += Clock.monotonic() - start

    release = plan.nodes[path.nodes[0]].release else fail Failure { what: "a path's start" }
    deadline = plan.nodes[path.nodes[path.edges.size]].deadline
      else fail Failure { what: "a path's end" }
    confirm(
      path.slack == deadline - release - path.edges.sum(edge => plan.edges[edge].delay),
      "a slack",
    )
    confirm(path.slack >= slack and path.nodes.has(node), "the order of paths")
    slack = path.slack
    seen.add(path.edges)
  }

  confirm(seen.size == count, "each path once")
  Console.print("  {count} paths: {spent}")
}

// One batch turns the whole plan round, so that the ends become the starts, and another removes it.
fn try_revisions(edit schedule: Schedule) {
  plan = copy schedule.plan()
  times = List.filled_by(node_count, node => schedule.times(node))
  var revisions = List<Revision>()
  for number, edge in plan.edges {
    revisions.extend([:remove_edge(number), :add_edge(edge.to, edge.from, edge.delay)])
  }

  for number, node in plan.nodes {
    if node.release is some(time) {
      revisions.extend([:no_release(number), :deadline(number, -time)])
    }

    if node.deadline is some(time) {
      revisions.extend([:no_deadline(number), :release(number, -time)])
    }
  }

  start = Clock.monotonic()
  schedule.revise(revisions)
  Console.print("  turning every edge round: {Clock.monotonic() - start}")
  for node, was in times {
    now = schedule.times(node)
    confirm(now.earliest == -was.latest and now.latest == -was.earliest, "times turned round")
  }

  try_undo(schedule, times)

  turned_times = List.filled_by(node_count, node => schedule.times(node))
  turned = Clock.monotonic()
  effects = schedule.revise(List.filled_by(node_count, node => Revision.remove_node(node)))
  Console.print("  removing every node: {Clock.monotonic() - turned}")
  confirm(effects.count(effect => effect is :removed(_, _)) == node_count, "each removed node")
  confirm(schedule.paths().first() is none, "no paths")
  try_undo(schedule, turned_times)
}

fn try_undo(take schedule: Schedule, times: [Times]) {
  start = Clock.monotonic()
  schedule.undo()
  Console.print("  taking that back: {Clock.monotonic() - start}")
  for node, was in times {
    confirm(schedule.times(node) == was, "the times that come back")
  }
}

fn try_plan(name: Str, take plan: Plan, edits: Int, node: Int, paths: Int) {
  Console.print("{name}, with {plan.edges.size} edges")
  start = Clock.monotonic()
  var schedule = Schedule.new(plan), rng = random.new(2)
  Console.print("  a new schedule: {Clock.monotonic() - start}")
  try_tuning(edit schedule, edit rng, 5)
  try_edits(edit schedule, edit rng, edits)
  try_paths(schedule, node, paths)
  try_revisions(edit schedule)
}

fn main() {
  var rng = random.new(1)
  try_plan("Layers", layers(edit rng), edits: 2000, node: node_count / 2, paths: 100_000)
  try_plan("A chain", chain(edit rng), edits: 10, node: node_count / 2, paths: 5)
  try_plan("A fan", fan(edit rng), edits: 100_000, node: 1, paths: 100_000)
}
