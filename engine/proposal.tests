import random
import /tests/model
import /tests/samples { Spread, random_plan, random_revisions }

test "a proposal has the model's plan, and finds the faults that it does" (
  seed: u64,
  spread: Spread,
) {
  var rng = random.new(seed)
  network = Network.new(random_plan(edit rng, spread), :loose)
  for _ in 0..10 {
    revisions = random_revisions(edit rng, network.plan, spread)
    var plan = copy network.plan
    problem = model.revise(edit plan, revisions)
    proposal = Proposal.new(network, revisions) catch found {
      expect problem == found
      continue
    }

    expect problem is none
    expect List.filled_by(proposal.patch.node_count, node => proposal.node(node)) == plan.nodes
    expect List.filled_by(proposal.patch.edge_count, edge => proposal.edge(edge)) == plan.edges

    var fault: Problem? = none
    proposal.check_delays() catch found { fault = found }
    proposal.check_starts_and_ends() catch found { fault = found }
    if fault is some(found) { expect model.faults(plan).has(found) }
    if fault is none { expect model.faults(plan) == [] }
  }
}
