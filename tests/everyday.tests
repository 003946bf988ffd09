// Worked examples of everyday use, which all begin with the same plan. They fix the order of each
// report and the words of each refusal.

import critpath { Change, Effect, Node, Problem, Revision, Schedule }
import ./helpers { at }
import ./opening { moved_to, opening }

// Each path's edges and its slack.
fn paths_through(schedule: Schedule, node: Int) -> List<(List<Int>, Int)> {
  schedule.paths_through(node).map(path => (path.edges, path.slack))
}

// The words with which a call is refused, if it is.
fn refusal_of<T>(call: fn() -> T fails Problem) -> Text? {
  _ = call() catch problem { return "{problem}" }
  none
}

test "a deadline in the middle" {
  var schedule = opening()
  expect schedule.revise([:add_node(Node { deadline: 45 }), :add_edge(2, 5, 0)]) == [
    moved_to(0, at(0, -5)),
    moved_to(1, at(20, 15)),
    moved_to(2, at(50, 45)),
    :added(5, at(50, 45)),
  ]

  expect paths_through(schedule, 2) == [([0, 1, 5], -5), ([0, 1, 3], 5)]
}

test "work that overlaps" {
  var schedule = opening()
  expect schedule.add_edge(2, 3, -10) == [moved_to(3, at(40, 50))]
  expect paths_through(schedule, 3) == [([0, 1, 5, 4], 10), ([2, 4], 15)]

  expect schedule.set_delay(5, -16) == [Change { node: 3, before: at(40, 50), after: at(35, 50) }]
  expect paths_through(schedule, 3) == [([2, 4], 15), ([0, 1, 5, 4], 16)]
}

test "parallel edges come back with their node" {
  var schedule = opening()
  schedule.add_edge(1, 2, 33)
  schedule.revise([:remove_node(1), :release(2, 28)])
  expect not [0, 1, 5].any(edge => schedule.has_edge(edge))

  expect (try schedule.undo()) == [
    Effect.changed(Change { node: 0, before: at(0, 15), after: at(0, 2) }),
    :added(1, at(20, 22)),
    :changed(Change { node: 2, before: at(28, 55), after: at(53, 55) }),
    :changed(Change { node: 4, before: at(45, 60), after: at(58, 60) }),
  ]

  expect paths_through(schedule, 1) == [([0, 5, 3], 2), ([0, 1, 3], 5)]
}

test "a copy has its own last edit" {
  var original = opening()
  original.set_delay(2, 52)
  var copied = copy original
  copied.set_deadline(4, 70)
  expect (original.times(4), copied.times(4)) == (at(62, 60), at(62, 70))

  original.undo()
  expect (original.times(4), copied.times(4)) == (at(55, 60), at(62, 70))

  copied.undo()
  expect (original.times(4), copied.times(4)) == (at(55, 60), at(62, 60))
}

test "two lists at once" {
  schedule = opening()
  var all = schedule.paths(), through = schedule.paths_through(3)
  expect all.next()?.slack == 5 and through.next()?.slack == 15
  expect all.next()?.slack == 15 and through.next() is none
  expect all.next() is none and through.next() is none
}

test "taking away what isn't there is an edit" {
  var schedule = opening()
  schedule.set_delay(0, 21)
  expect schedule.revise([:no_deadline(1)]) == []
  expect (try schedule.undo()) == []
  expect schedule.undo() is none and schedule.plan().edges[0].delay == 21
}

test "two faults in one batch" {
  var schedule = opening()
  not_a_start = "node 1 isn't a start, so it can't have a release time"
  expect refusal_of(() => schedule.apply([:release(1, 5), :delay(9, 1)])) == not_a_start
  expect refusal_of(() => schedule.revise([:release(1, 5), :delay(9, 1)])) == "there's no edge 9"

  expect refusal_of(() => schedule.apply([:release(1, 1 << 62)])) == not_a_start
  expect refusal_of(() => schedule.revise([:release(1, 1 << 62)]))
    == "node 1 has a release time or a deadline beyond 2^61"
}

test "the words of a refusal" {
  var schedule = opening()
  expect refusal_of(() => schedule.remove_node(9)) == "there's no node 9"
  expect refusal_of(() => schedule.remove_edge(0))
    == "node 1 is a start, so it needs a release time"
  expect refusal_of(() => schedule.remove_edge(3)) == "node 2 is an end, so it needs a deadline"
  expect refusal_of(() => schedule.set_deadline(3, 50))
    == "node 3 isn't an end, so it can't have a deadline"
  expect refusal_of(() => schedule.set_delay(0, 1 << 62))
    == "edge 0 has a delay beyond 2^62 over the number of nodes"
  expect refusal_of(() => schedule.add_edge(2, 1, 0)) == "the nodes [1, 2] form a loop"
}
