// Works out how a lineup has to change for a batch's new nodes and edges, or finds their loop.
//
// Where new edges leave an old node, whatever they lead on to has to come after it. So a walk
// follows them as far as the nodes that do already, and those that it passes are shifted to just
// after that node. The latest such node goes first, so that nothing is passed twice. New nodes that
// no old one leads to go before all others, which disturbs nothing.
//
// Nothing is proved about the walk. A loop is checked here, and the shifts as they're made.

import ./lineup { Shift }
import ./plan { Problem, removed_edge }
import ./proposal { Proposal }
import ./revision { has_loop, is_loop }

// A node is open while the walk is following its edges.
type Mark = open | done

type Step = follow(Int) | turn_back

pub fn find_shifts(proposal: Proposal) -> List<Shift> {
  claim if fails { has_loop(proposal.patch.plan) }

  var marks = Map<Int, Mark>(), shifts = List<Shift>()
  for (rank, source) in reverse list_sources(proposal) {
    if marks.has(source) { continue }
    var passed = List<u32>()
    walk(proposal, source, rank, edit marks, edit passed)
    if passed.is_empty() { continue }
    passed.reverse()
    shifts.push(Shift { after: position_of(proposal, source), positions: passed })
  }

  var unreached = List<u32>()
  for node in proposal.network.plan.nodes.size..proposal.patch.node_count {
    if marks.has(node) { continue }
    walk(proposal, node, -1, edit marks, edit unreached)
    unreached.push(position_of(proposal, node))
  }

  if not unreached.is_empty() {
    shifts.push(Shift { after: none, positions: unreached.reversed() })
  }

  shifts
}

// The old nodes that new edges leave, with their ranks and in that order.
fn list_sources(proposal: Proposal) -> List<(Int, Int)> {
  var sources = List<(Int, Int)>()
  for number in proposal.network.plan.edges.size..proposal.patch.edge_count {
    edge = proposal.edge(number)
    if edge != removed_edge and rank_of(proposal, edge.from) is some(rank) {
      sources.push((rank, edge.from))
    }
  }

  sources.sort_by_int(((rank, _)) => rank)
  sources
}

// A new node's position will be its number.
fn position_of(proposal: Proposal, node: Int) -> u32 {
  proposal.network.positions.get(node) else u32(node)
}

fn rank_of(proposal: Proposal, node: Int) -> Int? {
  position = try proposal.network.positions.get(node)
  if position >= proposal.network.nodes.size { panic("a loose network has no bundled jobs") }
  proposal.network.lineup.rank(position)
}

// Follows the new edges that leave a node, and then all edges, until they lead beyond a rank. It
// lists the position of each node that it passes, after those that the node leads to.
fn walk(
  proposal: Proposal,
  source: Int,
  rank: Int,
  edit marks: Map<Int, Mark>,
  edit passed: List<u32>,
) {
  claim if fails { has_loop(proposal.patch.plan) }

  var steps = proposal.new_edges_at(:backward, source).map(edge => Step.follow(edge))
  var trail = List<Int>()  // The edges from the source to where the walk is.
  marks[source] = :open
  while steps.pop() is some(step) {
    :follow(number) = step else {
      node = proposal.edge(trail.pop() else panic("it turns back once for each edge")).to
      marks[node] = :done
      passed.push(position_of(proposal, node))
      continue
    }

    edge = proposal.edge(number)
    if edge == removed_edge or (rank_of(proposal, edge.to) else -1) > rank { continue }
    if marks.get(edge.to) is some(mark) {
      if mark is :done { continue }
      fail Problem.cycle(close_loop(proposal, trail + [number]))
    }

    marks[edge.to] = :open
    trail.push(number)
    steps.push(:turn_back)
    for next in proposal.edges_at(:backward, edge.to) { steps.push(:follow(next)) }
  }

  marks[source] = :done
}

// The nodes of the loop at the end of a trail that has come back to one of its own.
fn close_loop(proposal: Proposal, trail: [Int]) -> List<Int> {
  claim has_loop(proposal.patch.plan)

  last = proposal.edge(trail[trail.size - 1])
  first =
    trail.find_where(number => proposal.edge(number).from == last.to) else panic("it came back")
  numbers = trail[first..]
  edges = numbers.map(number => proposal.edge(number))
  if edges.has(removed_edge) or any at in 1..edges.size { edges[at - 1].to != edges[at].from } {
    panic("each edge of a trail leads to the next")
  }

  prove is_loop(proposal.patch.plan, numbers)
  edges.map(edge => edge.to)
}
