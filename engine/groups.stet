// Sorts numbered items into numbered groups, and keeps them all in one list.

// Group g is items[offsets[g]..offsets[g + 1]].
pub type Groups { offsets: List<Int>, items: List<Int> }

// Puts item i in group keys[i]. Each group keeps its items in rising order.
pub fn Groups.new(keys: [Int], group_count: Size) -> Groups {
  var items = List.filled_by(keys.size, item => item)
  items.sort_by_int(item => keys[item])

  var offsets: List<Int> = [0], end = 0
  for group in 0..group_count {
    while end < items.size and keys[items[end]] == group { end += 1 }
    offsets.push(end)
  }

  Groups { offsets, items }
}

pub fn Groups.members(self, group: Int) -> [Int] { @items[@offsets[group]..@offsets[group + 1]] }
