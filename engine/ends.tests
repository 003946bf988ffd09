test "the longest end is at hand as ends come and go" (first: List<i8?>, edits: List<(u8, i8?)>) {
  var lengths = first.map(length => length.map(each => Int(each % 8)))
  positions = List.filled_by(lengths.size, at => u32(at)).filter(at => lengths[at] is not none)
  var ends = Ends.new(lengths.size, positions, lengths.filter_map(each => each))
  for (number, length) in edits {
    position = Int(number % 16)
    if position >= lengths.size {
      lengths.grow_to(position + 1, none)
      ends.grow_to(position + 1)
    }

    lengths[position] = length.map(each => Int(each % 8))
    ends.put(position, lengths[position])
    for at, wanted in lengths {
      expect ends.item_at(at).map(item => ends.ranking.entry(item).length) == wanted
    }

    expect ends.ranking.best()?.length == lengths.filter_map(each => each).max()
  }
}
