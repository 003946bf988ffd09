import ./bundles { min_strands }
import ./plan { Node, Plan }
import ./row_policy { min_always_ranked }
import /tests/helpers { ladder }

fn all_lengths(plan: Plan, fork: Fork) -> List<Int> {
  timing = Timing.new(plan)
  var forks = Forks.new(timing), pair = best_two(timing, fork), lengths: List<Int> = [pair.0.length]
  while pair.1 != no_choice {
    pair = forks.advance(fork, pair.1.item)
    lengths.push(pair.0.length)
  }

  lengths
}

test "a fork gives each of its choices, longest first" {
  lengths = List.filled_by(
    each(1, 2, 3, 15, 16, 17, 40, min_always_ranked - 1, min_always_ranked, min_always_ranked + 33),
    at => at * 7 % 11,
  )
  wanted = lengths.sorted_by(length => -length)
  rungs: Fork = if lengths.size < min_strands {
    :inputs(:backward, 0)
  } else {
    :strands(:backward, 0)
  }

  expect all_lengths(ladder(1, lengths, 0, 0), rungs) == wanted

  var joined = Plan { nodes: lengths.map(release => Node { release }) + [Node { deadline: 0 }] }
  for start in 0..lengths.size { joined.add_edge(start, lengths.size, 0) }
  expect all_lengths(joined, :inputs(:forward, u32(lengths.size))) == wanted

  apart = Plan { nodes: lengths.map(release => Node { release, deadline: 0 }) }
  expect all_lengths(apart, :ends) == wanted
}
