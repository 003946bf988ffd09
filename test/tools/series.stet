// What the scripts use to time a long series of edits, and to check its answers.

import critpath { Effect, Node, Path, Schedule }
import /tests/helpers { confirm }

// This leaves room for a busy machine. To read the whole plan at each edit takes minutes or more.
const time_limit = 30s

pub fn timed<E>(name: Str, rounds: Int, do_round: fn(Int) fails E, limit: Duration = time_limit) {
  start = Clock.monotonic()
  for round in 0..rounds {
    do_round(round)
    confirm(Clock.monotonic() - start < limit, "{name} is too slow")
  }

  Console.print("{name}: {(Clock.monotonic() - start) / rounds} each")
}

pub fn tightest(schedule: Schedule) -> Path { schedule.paths().first() else panic("it has a path") }

pub fn nodes_of(effects: [Effect]) -> List<Int> { effects.map(effect => effect.node()) }

pub fn confirm_fresh(schedule: Schedule) {
  fresh = Schedule.new(schedule.plan())
  for node in 0..fresh.next_node() {
    confirm(not fresh.has_node(node) or fresh.times(node) == schedule.times(node), "the times")
  }
}

// Replaces an edge by a new node and two edges, which moves no other node.
pub fn add_buffer(edit schedule: Schedule, number: Int) {
  (edge, buffer) = (schedule.plan().edges[number], schedule.next_node())
  effects = schedule.revise([
    :remove_edge(number),
    :add_node(Node {}),
    :add_edge(edge.from, buffer, edge.delay / 3),
    :add_edge(buffer, edge.to, edge.delay - edge.delay / 3),
  ])
  confirm(effects == [:added(buffer, schedule.times(buffer))], "a buffer's report")
}
