// Works out how a lineup has to change for a batch's new nodes and edges, or finds their loop.
//
// Where new edges leave an old node, whatever they lead on to has to come after it. So a walk
// follows them as far as the nodes that do already, and those that it passes are shifted to just
// after that node. The latest such node goes first, so that nothing is passed twice. New nodes that
// no old one leads to go before all others, which disturbs nothing.
//
// The same works backward, against the edges, and may pass far fewer nodes. So the two are tried by
// turns, with a budget that grows, and the first to finish is used.
//
// When a batch is taken back, an edge that comes back counts as new, and a node as old, since it
// has kept its place in the lineup.
//
// Nothing is proved about the walk. A loop is checked here, and the shifts as they're made.

import ./lineup { Rearrangement, Shift }
import ./plan { Edge, Problem, removed_edge }
import ./proposal { Proposal }
import ./revision { has_loop, is_loop }
import ./walks { Direction }

// A node is open while the walk is following its edges.
type Mark = open | done

type Step = follow(Int) | turn_back

type Walk {
  proposal: read Proposal,
  direction: Direction,
  budget: Int,  // How many more of the old edges it may read. It has given up if this is negative.
  marks: Map<Int, Mark> = Map(),
}

pub fn find_rearrangement(proposal: Proposal) -> Rearrangement {
  claim if fails { has_loop(proposal.patch.plan) }

  var budget = 64 + 4 * (proposal.patch.nodes.size + proposal.patch.edges.size)
  loop {
    for direction in Direction.all {
      if find_shifts(proposal, direction, budget) is some(shifts) {
        return Rearrangement { direction, shifts }
      }
    }

    budget *= 4
  }
}

// There are none if it would have to read more of the old edges than the budget allows.
pub fn find_shifts(proposal: Proposal, direction: Direction, budget: Int) -> List<Shift>? {
  claim if fails { has_loop(proposal.patch.plan) }

  var walk = Walk { proposal, direction, budget }, shifts = List<Shift>()
  for (turn, source) in reverse walk.list_sources() {
    if walk.marks.has(source) { continue }
    var passed = List<u32>()
    walk.leave(source, turn, edit passed)
    if walk.budget < 0 { return none }
    if passed.is_empty() { continue }
    passed.reverse()
    shifts.push(Shift { anchor: position_of(proposal, source), positions: passed })
  }

  var unreached = List<u32>()
  for node in proposal.network.plan.nodes.size..proposal.patch.node_count {
    if walk.marks.has(node) { continue }
    walk.leave(node, -1, edit unreached)
    unreached.push(position_of(proposal, node))
  }

  if not unreached.is_empty() {
    shifts.push(Shift { anchor: none, positions: unreached.reversed() })
  }

  shifts
}

// The old nodes that new edges leave, with their turns and in that order.
fn Walk.list_sources(self) -> List<(Int, Int)> {
  var sources = List<(Int, Int)>()
  for number, _ in @proposal.patch.edges {
    if @proposal.network.plan.has_edge(number) { continue }
    edge = @edge(number)
    if edge != removed_edge and @turn_of(edge.from) is some(turn) {
      sources.push((turn, edge.from))
    }
  }

  sources.sort_by_int(((turn, _)) => turn)
  sources
}

// An edge, turned to point the way that the walk goes.
fn Walk.edge(self, number: Int) -> Edge {
  edge = @proposal.edge(number)
  Edge { ..edge, from: @direction.source(edge), to: @direction.target(edge) }
}

// A new node's position will be its number.
fn position_of(proposal: Proposal, node: Int) -> u32 {
  proposal.network.positions.get(node) else u32(node)
}

fn Walk.turn_of(self, node: Int) -> Int? {
  position = try @proposal.network.positions.get(node)
  if position >= @proposal.network.nodes.size { panic("a loose network has no bundled jobs") }
  @proposal.network.lineup.turn(@direction, position)
}

// Follows the new edges that leave a node, and then all edges, until they lead beyond a turn. It
// lists the position of each node that it passes, after those that the node leads to.
fn Walk.leave(edit self, source: Int, turn: Int, edit passed: List<u32>) {
  claim identical(@proposal, old @proposal)
  claim if fails { has_loop(@proposal.patch.plan) }

  against = @direction.opposite()
  var steps = @proposal.new_edges_at(against, source).map(edge => Step.follow(edge))
  var trail = List<Int>()  // The edges from the source to where the walk is.
  @marks[source] = :open
  while steps.pop() is some(step) {
    :follow(number) = step else {
      node = @edge(trail.pop() else panic("it turns back once for each edge")).to
      @marks[node] = :done
      passed.push(position_of(@proposal, node))
      continue
    }

    edge = @edge(number)
    if edge == removed_edge or (@turn_of(edge.to) else -1) > turn { continue }
    if @marks.get(edge.to) is some(mark) {
      if mark is :done { continue }
      fail Problem.cycle(@close_loop(trail + [number]))
    }

    @budget -= @proposal.network.edges_at(against, edge.to).size
    if @budget < 0 { return }
    @marks[edge.to] = :open
    trail.push(number)
    steps.push(:turn_back)
    for next in @proposal.edges_at(against, edge.to) { steps.push(:follow(next)) }
  }

  @marks[source] = :done
}

// The nodes of the loop at the end of a trail that has come back to one of its own.
fn Walk.close_loop(self, trail: [Int]) -> List<Int> {
  claim has_loop(@proposal.patch.plan)

  last = @edge(trail[trail.size - 1])
  first = trail.find_where(number => @edge(number).from == last.to) else panic("it came back")
  var numbers = copy trail[first..]
  if @direction is :backward { numbers.reverse() }

  edges = numbers.map(number => @proposal.edge(number))
  if edges.has(removed_edge)
      or any at, edge in edges { edge.to != (edges.get(at + 1) else edges[0]).from } {
    panic("each edge of a loop leads to the next")
  }

  prove is_loop(@proposal.patch.plan, numbers)
  edges.map(edge => edge.to)
}
