import random

fn expect_order(lineup: Lineup, order: [u32]) {
  ranks = order.map(position => lineup.rank(position))
  expect lineup.size == order.size and ranks.is_sorted() and Set.of(ranks).size == ranks.size
  for position in order {
    for direction in Direction.all {
      expect lineup.position(direction, lineup.turn(direction, position)) == position
    }
  }
}

test "shifted positions come where they're put, and the others keep their order" (seed: u64) {
  var rng = random.new(seed), order = List.filled_by(rng.below(40), position => u32(position))
  var lineup = Lineup.new(order.size)
  expect_order(lineup, order)
  for _ in 0..20 {
    direction = Direction.all[rng.below(2)]
    if direction is :backward { order.reverse() }
    cut = rng.below(order.size + 1)
    anchor = order.get(cut - 1)
    var group = order[..max(cut - 1, 0)].filter(_ => rng.below(6) == 0)
    for fresh in 0..[0, 1, 1, 20][rng.below(4)] { group.push(u32(order.size + fresh)) }
    rng.shuffle(edit group)

    order = order[..cut].filter(position => not group.has(position)) + group + order[cut..]
    if direction is :backward { order.reverse() }
    shifts = [Shift { anchor, positions: group }]
    lineup.rearrange(order.size, Rearrangement { direction, shifts })
    expect_order(lineup, order)
  }
}

test "there's always room at the same place, and the ranks stay few" {
  (direction, place) = (each(Direction.forward, Direction.backward), each(0, 1, 2))
  var lineup = Lineup.new(2)
  var order: List<u32> = if direction is :forward { [0, 1] } else { [1, 0] }
  for position in 2..3000 {
    cut = if place == 2 { order.size } else { place }
    shifts = [Shift { anchor: order.get(cut - 1), positions: [u32(position)] }]
    lineup.rearrange(position + 1, Rearrangement { direction, shifts })
    order.insert(cut, u32(position))
  }

  expect_order(lineup, if direction is :forward { order } else { order.reversed() })
  expect lineup.span() <= 3 * order.size
}

// Adds positions one at a time, each just after the one before, and the first at this place.
// Returns how many old positions get another rank, on average, leaving out the first spreading of
// them all.
fn average_disturbance(size: Size, direction: Direction, place: Int) -> Int {
  rounds = 64
  var lineup = Lineup.new(size), disturbed = 0
  var anchor = if place == 0 { none } else { u32.of(lineup.position(direction, place - 1)) }
  for position in size..=size + rounds {
    was = copy lineup.ranks
    shifts = [Shift { anchor, positions: [u32(position)] }]
    lineup.rearrange(position + 1, Rearrangement { direction, shifts })
    anchor = u32(position)
    for at, rank in was { disturbed += Int(lineup.ranks[at] != rank) }
  }

  disturbed / rounds
}

test "new positions disturb at most log² n others, whatever the size and the place" {
  (direction, halves) = (each(Direction.all), each(0, 1, 2))
  for size in 100..3000 {
    expect average_disturbance(size, direction, size * halves / 2) <= size.bit_width().pow(2)
  }
}
