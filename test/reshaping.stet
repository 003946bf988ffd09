// Long series of edits that add and remove nodes and edges, each of which affects only a few nodes.

import critpath { Change, Effect, Node, Plan, Problem, Revision, Schedule, Times }
import random { Rng }
import ./tools/series { add_buffer, confirm_fresh, nodes_of, tightest, timed }
import /bench/plans { circuit, pipeline }
import /tests/helpers { Failure, confirm, ladder }

const tasks = 200_000

// Node 0 is the finish. Task i is node i + 1, and has edge i.
fn grow_and_shrink() {
  var plan = Plan { nodes: [Node { deadline: 400_000 }, Node { release: 0 }] }
  plan.add_edge(1, 0, tasks)

  var schedule = Schedule.new(plan)
  timed("adding a task", tasks - 1, round => {
    task = round + 1
    effects =
      schedule.revise([:add_node(Node { release: 0 }), :add_edge(task + 1, 0, tasks + task)])
    path = tightest(schedule)
    confirm(nodes_of(effects) == [task + 1, 0], "the report of adding task {task}")
    confirm(path.edges == [task] and path.slack == tasks - task, "the path of task {task}")
  })

  timed("removing a task", tasks - 1, round => {
    path = tightest(schedule)
    confirm(path.edges == [tasks - 1 - round] and path.slack == round + 1, "round {round}'s path")
    effects = schedule.remove_node(path.nodes[0])
    confirm(nodes_of(effects) == [path.nodes[0], 0], "round {round}'s report")
  })
}

fn add_buffers(name: Str, edit schedule: Schedule, edit rng: Rng) {
  slack = tightest(schedule).slack
  timed("a buffer in the {name}", 10_000, _ => {
    var edge = -1
    while not schedule.has_edge(edge) { edge = rng.below(schedule.next_edge()) }
    add_buffer(edit schedule, edge)
    confirm(tightest(schedule).slack == slack, "the slack after a buffer")
  })
}

fn changes_in(effects: [Effect]) -> List<Change> {
  effects
    .map(effect => if effect is :changed(change) { change } else { panic("no node comes or goes") })
    .sorted_by(change => change.node)
}

fn tune_the_circuit(edit rng: Rng) {
  (depth, width) = (40, 25_000)
  plan = circuit(edit rng, depth, width)

  // Each node after the first layer has three edges in, and they come in the order of the layers.
  var layers = List.filled_by((depth - 1) * width, place => plan.edges[3 * place].to)
  layers = List.filled_by(width, place => plan.edges[3 * place].from) + layers

  var schedule = Schedule.new(plan)
  add_buffers("circuit", edit schedule, edit rng)
  timed("adding an edge and removing it", 10_000, _ => {
    from = rng.below((depth - 1) * width)
    to = (from / width + 1) * width + rng.below(width)
    edge = schedule.next_edge()
    added = changes_in(schedule.add_edge(layers[from], layers[to], 0))
    undone = added.map(change => Change { ..change, before: change.after, after: change.before })
    confirm(changes_in(schedule.remove_edge(edge)) == undone, "the report of removing an edge")
  })

  confirm_fresh(schedule)
}

fn tune_the_pipeline(edit rng: Rng) {
  var schedule = Schedule.new(pipeline(edit rng, 100, 2000))
  add_buffers("pipeline", edit schedule, edit rng)
  timed("a refused loop", 100_000, _ => {
    _ = schedule.add_edge(1, 1, 0) catch _ { return }
    fail Failure { what: "a loop was accepted" }
  })

  confirm_fresh(schedule)
}

// Every new node goes to the same place in the order, and very many nodes are on each side of it.
fn grow_a_chain() {
  var plan = Plan { nodes: [Node { release: 0 }, Node { deadline: 0 }] }
  plan.add_edge(0, 1, 0)

  var schedule = Schedule.new(plan), start = 0, end = 1
  timed("a step at one place", tasks, _ => add_buffer(edit schedule, schedule.next_edge() - 1))
  timed("a new start and a new end", tasks, _ => {
    node = schedule.next_node()
    effects = schedule.revise([
      :add_node(Node { release: 0 }),
      :add_node(Node { deadline: 0 }),
      :add_edge(node, start, 0),
      :add_edge(end, node + 1, 0),
      :no_release(start),
      :no_deadline(end),
    ])
    (start, end) = (node, node + 1)
    confirm(nodes_of(effects) == [start, end], "the report of a new start and end")
  })

  confirm(tightest(schedule).nodes.size == 3 * tasks + 2, "the whole chain")
}

fn extend_a_chain(size: Size) {
  var schedule = Schedule.new(ladder(size - 1, [1], release: 0, deadline: size))
  timed("extending a chain of {size}", tasks, round => {
    node = size + round
    effects = schedule.revise([
      :add_node(Node { deadline: node + 1 }),
      :add_edge(node - 1, node, 1),
      :no_deadline(node - 1),
    ])
    times = Times { earliest: node, latest: node + 1 }
    confirm(effects == [:added(node, times)], "the report of a new end")
  }, limit: 8s)

  confirm(tightest(schedule).slack == 1, "the slack of the longer chain")
}

// Node 0 has many starts before it and many ends after it, and its edges come and go.
fn rewire_an_hourglass(edit rng: Rng) {
  var plan = Plan { nodes: [Node {}] }
  for task in 0..tasks {
    plan.add_edge(plan.add_node(release: 0), 0, -task)
    plan.add_edge(0, plan.add_node(deadline: task), 0)
  }

  var schedule = Schedule.new(plan), edges = List.filled_by(2 * tasks, edge => edge)
  timed("rewiring a hub", tasks, _ => {
    at = 2 + rng.below(edges.size - 2)
    number = replace(edit edges[at], schedule.next_edge())
    edge = schedule.plan().edges[number]
    effects = schedule.revise([:remove_edge(number), :add_edge(edge.from, edge.to, edge.delay - 1)])
    var paths = schedule.paths_through(0)
    confirm(effects.size == 1 and paths.next()?.slack == 0, "the report of rewiring a hub")
    for _ in 0..3 { _ = paths.next() }
  })

  timed("a delay that comes to the limit and goes", tasks, _ => {
    limit = schedule.plan().max_delay()
    schedule.set_delay(edges[2], -limit)
    _ = schedule.add_node(release: 0, deadline: 1) catch problem {
      confirm(problem == :delay_out_of_range(edges[2]), "the edge that's out of range")
      schedule.set_delay(edges[2], -1)
      schedule.add_node(release: 0, deadline: 1)
      return
    }

    fail Failure { what: "a delay beyond the limit was accepted" }
  })

  confirm_fresh(schedule)
}

// A step is put between a task that stood alone and a long chain, on one side of it or the other.
fn join_tasks_to_a_chain() {
  var plan = ladder(tasks, [0], release: 0, deadline: 0)
  for _ in 0..tasks { _ = plan.add_node(release: 0, deadline: 0) }

  var schedule = Schedule.new(plan)
  timed("joining a task to a chain", tasks, round => {
    (task, step) = (tasks + 1 + round, schedule.next_node())
    edits: List<Revision> = if round % 2 == 0 {
      [:no_deadline(task), :add_edge(task, step, 0), :add_edge(step, 1, 0)]
    } else {
      [:no_release(task), :add_edge(tasks - 1, step, 0), :add_edge(step, task, 0)]
    }

    effects = schedule.revise([Revision.add_node(Node {})] + edits)
    confirm(nodes_of(effects) == [step], "the report of joining a task")
  })

  confirm_fresh(schedule)
}

fn main() {
  var rng = random.new(1)
  grow_and_shrink()
  tune_the_circuit(edit rng)
  tune_the_pipeline(edit rng)
  grow_a_chain()
  for size in [262_144, 699_054, 2_796_208] { extend_a_chain(size) }
  join_tasks_to_a_chain()
  rewire_an_hourglass(edit rng)
}
