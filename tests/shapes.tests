// Worked examples of adding and removing nodes and edges, which all begin with the same plan.

import critpath { Change, Effect, Node, Path, Problem, Revision, Schedule }
import ./helpers { at }
import ./opening { first_times, moved_to, opening, slacks }

test "a new dependency" {
  var schedule = opening()
  times = [at(0, -2), at(20, 18), at(50, 48), at(52, 50), at(62, 60)]
  expect schedule.next_edge() == 5
  expect schedule.add_edge(2, 3, 2) == List.filled_by(5, node => moved_to(node, times[node]))
  expect slacks(schedule) == [-2, 5, 15] and (try schedule.paths().first()).edges == [0, 1, 5, 4]

  expect schedule.remove_edge(5).sorted_by(effect => effect.node()) == List.filled_by(5, node => {
    Effect.changed(Change { node, before: times[node], after: first_times[node] })
  })

  expect schedule.next_edge() == 6 and schedule.add_edge(0, 4, 1) == []
  expect schedule.has_edge(6) and not schedule.has_edge(5)
}

test "a step in between" {
  var schedule = opening()
  expect schedule.revise([
    :remove_edge(4),
    :add_node(Node {}),
    :add_edge(3, 5, 4),
    :add_edge(5, 4, 6),
  ]) == [:added(5, at(39, 54))]
  expect schedule.paths_through(5).list()
    == [Path { slack: 15, nodes: [0, 3, 5, 4], edges: [2, 5, 6] }]
  expect schedule.revise([:add_node(Node {}), :remove_node(6)]) == []
  expect schedule.add_node(release: 0, deadline: 9) == [:added(7, at(0, 9))]
  expect slacks(schedule) == [5, 9, 15]
}

test "a task is dropped" {
  var schedule = opening()
  expect schedule.remove_node(1) fails Problem.missing_release(2)
  expect schedule.revise([:remove_node(1), :release(2, 28)]) == [
    :removed(1, at(20, 25)),
    moved_to(0, at(0, 15)),
    moved_to(2, at(28, 55)),
    moved_to(4, at(45, 60)),
  ]

  paths = schedule.paths().list()
  expect paths.map(path => path.edges) == [[2, 4], [3]] and slacks(schedule) == [15, 27]
  expect schedule.set_delay(0, 1) fails Problem.no_such_edge(0)

  fresh = Schedule.new(schedule.plan())
  expect fresh.paths().list() == paths and not fresh.has_node(1)
  for node in [0, 2, 3, 4] { expect fresh.times(node) == schedule.times(node) }
}

test "a new finish" {
  var schedule = opening()
  batch: List<Revision> = [:add_node(Node { deadline: 70 }), :add_edge(4, 5, 3)]
  expect schedule.revise(batch) fails Problem.not_an_end(4)

  times = [at(0, 12), at(20, 32), at(50, 62), at(35, 57), at(55, 67)]
  expect schedule.revise(batch + [:no_deadline(4)])
    == List.filled_by(5, node => moved_to(node, times[node])) + [:added(5, at(58, 70))]
}

test "a loop, and a change of order" {
  var schedule = opening()
  expect schedule.revise([:delay(0, 1), :add_edge(2, 1, 30)]) fails Problem.cycle([1, 2])
  expect schedule.plan().edges[0].delay == 20

  batch: List<Revision> = [
    :add_edge(2, 1, 30),
    :add_edge(0, 2, 5),
    :add_edge(1, 4, 5),
    :remove_edge(1),
  ]
  expect schedule.revise(batch) == [
    moved_to(0, at(0, 15)),
    moved_to(2, at(5, 25)),
    moved_to(1, at(35, 55)),
    moved_to(4, at(45, 60)),
  ]

  expect schedule.plan().edges[5..].map(edge => (edge.from, edge.to)) == [(2, 1), (0, 2), (1, 4)]
  expect slacks(schedule) == [15, 20, 35, 50]
}

test "the limit on a delay" {
  var schedule = opening()
  if each(true, false) { schedule.revise([:add_edge(0, 4, 0), :remove_edge(5)]) }
  schedule.set_delay(0, 922_337_203_685_477_580)

  batch: List<Revision> = [:remove_node(3), :add_node(Node { release: 0, deadline: 9 })]
  expect schedule.revise(batch) fails Problem.delay_out_of_range(0)
  expect schedule.revise(batch + [:delay(0, 20)]).has(:added(5, at(0, 9)))
  expect slacks(schedule) == [5, 9]
}
