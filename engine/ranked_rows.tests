import critpath { Edit, Node, Plan, Revision, Schedule }
import random { Rng }
import ./proposal { Proposal }
import ./row_policy { min_always_ranked }
import ./shifts { find_rearrangement }
import ./sweep { Sweep }
import ./trials { patience }
import /tests/helpers { ladder }
import /tests/pair { Pair }
import /tests/samples { Spread, draw }

// Branches of two steps lead from the start to node 1, and most of them lead on to node 2 as well.
// So the start, node 1 and node 2 have rows that are always ranked, or just too narrow.
fn merging_plan(edit rng: Rng, spread: Spread, scale: Int) -> Plan {
  var plan = Plan { nodes: [Node { release: 0 }, Node {}, Node { deadline: 0 }] }
  plan.add_edge(1, 2, 0)
  for _ in 0..min_always_ranked - 2 + rng.below(2 * block_size) {
    (first, second) = (plan.add_node(), plan.add_node())
    plan.add_edge(0, first, 0)
    plan.add_edge(first, second, 0)
    for _ in 0..if rng.below(100) == 0 { 3 } else { 1 } { plan.add_edge(second, 1, 0) }
    if rng.below(100) > 0 { plan.add_edge(second, 2, 0) }
  }

  for edit edge in plan.edges { edge.delay = draw(edit rng, spread) * scale }
  if rng.below(2) == 0 { rng.shuffle(edit plan.edges) }
  plan
}

test "ranked rows agree with the plain version, after few changes and after many" {
  var rng = random.new(each(1, 2, 3))
  (spread, scale) = each((0, 1), (1, 1), (20, 1 << 33))
  plan = merging_plan(edit rng, spread, scale)
  var pair = Pair.new(plan)
  for round in 0..30 {
    var edits = List.filled_by([0, 0, 1, 5, 500][rng.below(5)], _ => {
      Edit.delay(rng.below(plan.edges.size), draw(edit rng, spread) * scale)
    })

    // Random edits seldom touch a branch that matters. So some shorten the longest few, which may
    // not show until a later edit, and some take another branch past them.
    var paths = pair.fast.paths()
    for _ in 0..3 {
      edge = try rng.choice((try paths.next()).edges)
      if rng.below(2) == 0 { edits.push(:delay(edge, -(spread + 1) * scale)) }
    }

    if rng.below(4) == 0 {
      edits.push(:delay(rng.below(plan.edges.size), (6 * spread + round) * scale))
    }

    if round % 10 == 9 { edits.extend([:release(0, round), :deadline(2, round)]) }
    pair.apply(edits)
    expect pair.fast.times(1) == Schedule.new(pair.fast.plan()).times(1)
    pair.compare_paths(round % 3, 100)
  }

  pair.compare_times()
  pair.compare_paths(none, 20)
}

test "every path through a ranked row is listed, before any edit and after some" {
  var rng = random.new(1), pair = Pair.new(merging_plan(edit rng, each(0, 1, 20), 1))
  edges = pair.fast.plan().edges.size
  pair.apply(List.filled_by(each(0, 20, edges), _ => Edit.delay(rng.below(edges), -1)))
  pair.compare_paths(each(0, 1), edges)
}

fn expect_up_to_date(sweep: Sweep, network: Network) {
  inputs = network.inputs(sweep.direction)
  for position in 0..network.nodes.size {
    if policy_for(inputs, position) is not :always_ranked { continue }
    row = sweep.ranked_rows.by_position[position]
    fresh = RankedRow.new(inputs, sweep.lengths, position)
    expect row.blocks.count() == fresh.blocks.count()
    for block in 0..fresh.blocks.count() {
      expect row.blocks.entry(block) == fresh.blocks.entry(block)
    }
  }
}

test "every very wide row is ranked from the start, and after edits that don't revisit it" {
  var rng = random.new(each(1, 2, 3)), network = Network.new(merging_plan(edit rng, 20, 1))
  var sweep = Sweep.new(network, each(Direction.all))
  expect_up_to_date(sweep, network)
  for count in [1, 5, 500, 1] {
    for _ in 0..count {
      edge = rng.below(network.plan.edges.size)
      arc = network.set_delay(edge, network.plan.edges[edge].delay - 10)
      sweep.note_arc(network, arc)
    }

    _ = sweep.settle(network, [])
    expect_up_to_date(sweep, network)
  }
}

// Each of the first nodes is a start, and leads to each of three ends.
fn plan_with_three_ends(starts: Size) -> Plan {
  var plan = Plan {
    nodes: List.filled(starts, Node { release: 0 }) + List.filled(3, Node { deadline: 0 }),
  }

  for start in 0..starts {
    for end in starts..starts + 3 { plan.add_edge(start, end, 0) }
  }

  plan
}

test "wide rows agree with the plain version as their trials begin and end" {
  var rng = random.new(each(1, 2, 3))
  starts = each(min_ranked, 5 * min_ranked + 1)
  var pair = Pair.new(plan_with_three_ends(starts))
  for _ in 0..12 {
    for _ in 0..rng.below(3 * patience) {
      path = try pair.fast.paths().first()
      amount = draw(edit rng, 3)
      pair.apply([
        match rng.below(4) {
          0 => :delay(path.edges[0], amount)
          1 => :release(rng.below(starts), amount - path.slack)
          else => :release(path.nodes[0], -path.slack - 4)
        },
      ])
    }

    edits = List.filled_by([1, 20, starts][rng.below(3)], _ => {
      Edit.release(rng.below(starts), draw(edit rng, 20))
    })

    pair.apply(edits)
    expect pair.fast.times(starts) == Schedule.new(pair.fast.plan()).times(starts)
    pair.compare_paths(starts, 10)
  }

  pair.compare_times()
}

test "a trial doesn't change the order of tied paths" {
  var rng = random.new(each(1, 2, 3)), plan = plan_with_three_ends(4 * min_ranked)
  for edit edge in plan.edges { edge.delay = draw(edit rng, 1) }

  var schedule = Schedule.new(plan)
  for _ in 0..2 * patience {
    schedule.set_release(0, 9)
    schedule.undo()
  }

  expect schedule.paths().list() == Schedule.new(plan).paths().list()
}

test "a wide row is ranked while edits revisit it, and not once they've stopped" {
  var network = Network.new(plan_with_three_ends(4 * min_ranked))
  var sweep = Sweep.new(network, :forward)
  for (step, wanted) in [(1, 3), (-1, 0), (1, 3)] {
    for round in 1..=20 * patience {
      start = if step > 0 { 0 } else { 1 }
      network.set_release(start, step * round)
      sweep.note(network, network.positions[start])
      _ = sweep.settle(network, [])
    }

    expect sweep.ranked_rows.by_position.size == wanted
  }
}

test "a row is ranked while it's wide enough, as it gains and loses edges" {
  var rng = random.new(each(1, 2, 3))
  var network = Network.new(ladder(1, List.filled(each(1, min_ranked), 0), 0, 0), :loose)
  var sweep = Sweep.new(network, each(Direction.all))
  for _ in 0..60 {
    // Edge 0 always stays.
    var edges = List.filled_by(network.plan.edges.size - 1, edge => edge + 1)
    edges.retain(edge => network.plan.has_edge(edge))
    rng.shuffle(edit edges)
    var revisions =
      edges.first_items([0, 1, 2, 70][rng.below(4)]).map(edge => Revision.remove_edge(edge))
    for _ in 0..[0, 1, 2, 70][rng.below(4)] { revisions.push(:add_edge(0, 1, draw(edit rng, 20))) }

    was = copy network
    proposal = Proposal.new(network, revisions)
    (rearrangement, patch) = (find_rearrangement(proposal), proposal.into_patch())
    (inputs, outputs) = network.revise(patch, rearrangement)
    sweep.note_spots(
      network,
      if sweep.direction is :forward { inputs } else { outputs },
      [],
      proof_only(was),
    )
    _ = sweep.settle(network, [])
    expect_up_to_date(sweep, network)
    expect sweep.lengths.max()
      == network.plan.edges.filter(edge => edge.from == 0).map(edge => edge.delay).max()
  }
}
