test "after any edits, the items can be listed best first" (
  drawn: List<i8>,
  edits: List<(u8, i8)>,
) {
  var lengths = drawn.map(length => Int(length % 8)) + [0]
  var ranking = Ranking.new(lengths)
  for (number, length) in edits {
    item = Int(number) % lengths.size
    lengths[item] = length % 8
    ranking.set(item, lengths[item])
    if number % 3 == 1 {
      lengths.push(length % 5)
      ranking.push(length % 5)
    } else if number % 3 == 2 and lengths.size > 1 {
      lengths.truncate(lengths.size - 1)
      ranking.remove_last()
    }
  }

  var open = Heap<Entry>(), listed = List<Int>()
  open.push(try ranking.best(), is_better)
  while open.pop(is_better) is some(entry) {
    expect entry.length == lengths[entry.item]
    listed.push(entry.item)
    for next in ranking.below(entry.item) { open.push(next, is_better) }
  }

  expect listed == List.filled_by(lengths.size, item => item).sorted_by(item => -lengths[item])
}
