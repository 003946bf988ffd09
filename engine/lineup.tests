import random

fn expect_order(lineup: Lineup, order: [u32]) {
  ranks = order.map(position => lineup.rank(position))
  expect lineup.size == order.size and ranks.is_sorted() and Set.of(ranks).size == ranks.size
  for position in order {
    for direction in Direction.all {
      expect lineup.position(direction, lineup.turn(direction, position)) == position
    }
  }
}

test "shifted positions come where they're put, and the others keep their order" (seed: u64) {
  var rng = random.new(seed), order = List.filled_by(rng.below(40), position => u32(position))
  var lineup = Lineup.new(order.size)
  expect_order(lineup, order)
  for _ in 0..20 {
    cut = rng.below(order.size + 1)
    after = order.get(cut - 1)
    var group = order[..max(cut - 1, 0)].filter(_ => rng.below(6) == 0)
    for fresh in 0..[0, 1, 1, 20][rng.below(4)] { group.push(u32(order.size + fresh)) }
    rng.shuffle(edit group)

    order = order[..cut].filter(position => not group.has(position)) + group + order[cut..]
    lineup.rearrange(order.size, [Shift { after, positions: group }])
    expect_order(lineup, order)
  }
}

test "there's always room at the same place, and the ranks stay few" {
  var lineup = Lineup.new(2), order: List<u32> = [0, 1]
  place = each(0, 1, 2)
  for position in 2..3000 {
    cut = if place == 2 { order.size } else { place }
    lineup.rearrange(position + 1, [
      Shift { after: order.get(cut - 1), positions: [u32(position)] },
    ])
    order.insert(cut, u32(position))
  }

  expect_order(lineup, order)
  expect lineup.span() <= 3 * order.size
}
