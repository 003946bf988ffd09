import random

test "a delay beyond the limit is found in any block, unless it's being replaced" (seed: u64) {
  var rng = random.new(seed)
  var edges = List.filled(2 * block_size - 5, Edge { from: 0, to: 1, delay: 1 })
  edges[rng.below(edges.size)].delay = -(1 << 41)

  var bounds = DelayBounds.new(edges)
  for _ in 0..20 {
    if rng.below(2) == 0 { edges.push(Edge { from: 0, to: 1, delay: 0 }) }
    wide = edges.find_where(edge => edge.delay.abs() > 1) else 0
    for number in [wide, edges.size - 1] {
      delay = [0, 0, 0, 1 << 40, (1 << 40) + 1, -(1 << 41)][rng.below(6)]
      before = replace(edit edges[number].delay, delay)
      bounds.update(edges, number, before)
    }

    replaced = Map.of_pairs([(wide, edges[0])])
    wanted = List
      .filled_by(edges.size, number => number)
      .first_where(number => number != wide and edges[number].delay.abs() > 1 << 40)
    expect bounds.find_beyond(edges, 1 << 40, replaced) == wanted
    expect bounds.blocks.any(bound => bound > 1 << 40)
      == edges.any(edge => edge.delay.abs() > 1 << 40)
  }
}
