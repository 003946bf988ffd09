import random
import ./network { Network }
import ./plan { Node }
import ./revision { Revision }
import /tests/helpers { ladder }
import /tests/model
import /tests/samples { Spread, random_plan, random_revisions }

test "the shifts put every edge in order, unless there's a loop" (seed: u64, spread: Spread) {
  var rng = random.new(seed)
  network = Network.new(random_plan(edit rng, spread), :loose)
  for _ in 0..10 {
    revisions = random_revisions(edit rng, network.plan, spread)
    var plan = copy network.plan, lineup = copy network.lineup
    if model.revise(edit plan, revisions) is not none { continue }

    proposal = Proposal.new(network, revisions)
    direction = Direction.all[rng.below(2)]
    found = find_shifts(proposal, direction, Int.max_value()) catch problem {
      expect problem is :cycle(nodes) and model.is_loop(plan, nodes)
      continue
    }

    shifts = found else panic("the budget is ample")
    lineup.rearrange(plan.nodes.size, Rearrangement { direction, shifts })
    for edge in plan.edges.filter(edge => edge != removed_edge) {
      expect lineup.rank(position_of(proposal, edge.from))
        < lineup.rank(position_of(proposal, edge.to))
    }
  }
}

test "a new node at the start, the middle or the end of a chain shifts no other" {
  network = Network.new(ladder(9, [1], 0, 0), :loose)
  edges: List<Revision> =
    each([:add_edge(10, 0, 1)], [:add_edge(4, 10, 1), :add_edge(10, 5, 1)], [:add_edge(9, 10, 1)])
  proposal = Proposal.new(network, [Revision.add_node(Node {})] + edges)
  shifts = find_rearrangement(proposal).shifts
  expect shifts.size == 1 and shifts[0].positions == [10]
}

test "a lone node is shifted past a long chain, whichever way they're joined" {
  var plan = ladder(999, [1], 0, 0)
  lone = plan.add_node(release: 0, deadline: 0)
  network = Network.new(plan, :loose)
  for (from, to) in [(lone, 0), (lone, 900), (100, lone), (999, lone)] {
    proposal = Proposal.new(network, [:add_edge(from, to, 1)])
    moved = find_rearrangement(proposal).shifts.flat_map(shift => copy shift.positions)
    expect moved == [] or moved == [position_of(proposal, lone)]
  }
}

test "a loop is named in full and in order, though it's longer than the first budgets" {
  network = Network.new(ladder(999, [1], 0, 0), :loose)
  _ = find_rearrangement(Proposal.new(network, [:add_edge(990, 1, 1)])) catch problem {
    expect problem == :cycle(List.filled_by(990, at => at + 1))
    return
  }

  panic("the loop was missed")
}
