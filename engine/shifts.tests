import random
import ./network { Network }
import ./plan { Node }
import ./revision { Revision }
import /tests/model
import /tests/samples { Spread, ladder, random_plan, random_revisions }

test "the shifts put every edge in order, unless there's a loop" (seed: u64, spread: Spread) {
  var rng = random.new(seed)
  network = Network.new(random_plan(edit rng, spread), :loose)
  for _ in 0..10 {
    revisions = random_revisions(edit rng, network.plan, spread)
    var plan = copy network.plan, lineup = copy network.lineup
    if model.revise(edit plan, revisions) is not none { continue }

    proposal = Proposal.new(network, revisions)
    shifts = find_shifts(proposal) catch problem {
      expect problem is :cycle(nodes) and model.is_loop(plan, nodes)
      continue
    }

    lineup.rearrange(plan.nodes.size, shifts)
    for edge in plan.edges.filter(edge => edge != removed_edge) {
      expect lineup.rank(position_of(proposal, edge.from))
        < lineup.rank(position_of(proposal, edge.to))
    }
  }
}

test "a new node at the start, the middle or the end of a chain shifts no other" {
  network = Network.new(ladder(9, [1], 0, 0), :loose)
  edges: List<Revision> =
    each([:add_edge(10, 0, 1)], [:add_edge(4, 10, 1), :add_edge(10, 5, 1)], [:add_edge(9, 10, 1)])
  shifts = find_shifts(Proposal.new(network, [Revision.add_node(Node {})] + edges))
  expect shifts.size == 1 and shifts[0].positions == [10]
}
