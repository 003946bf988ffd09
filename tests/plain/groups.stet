// Sorts numbered items into numbered groups, and keeps them all in one list.

// Group g is items[offsets[g]..offsets[g + 1]].
pub type Groups {
  pub readonly keys: ProofOnly<List<Int>>,
  pub readonly count: Size,
  offsets: List<Int>,
  items: List<Int>,
}
  claim @offsets.size == @count + 1 and @items.size == @keys.size
  claim every offset in @offsets { 0 <= offset <= @items.size }
  claim every item in @items { 0 <= item < @keys.size }
  claim every item in 0..@keys.size { @items.has(item) }
  claim @items.all_distinct(item => item)
  claim every group, offset in @offsets { is_boundary(@items, @keys, group, offset) }

// Whether the items before the offset are just those of the earlier groups.
spec fn is_boundary(items: [Int], keys: [Int], group: Int, offset: Int) -> Bool {
  every at, item in items {
    0 <= item < keys.size and (at < offset) == (keys[item] < group)
  }
}

// Puts item i in group keys[i]. Each group keeps its items in rising order.
pub fn Groups.new(keys: [Int], count: Size) -> Groups {
  proved require every key in keys { 0 <= key < count }
  claim result.keys == keys and result.count == count

  var items = List.filled_by(keys.size, item => item)
  items.sort_by_int(item => keys[item])

  var offsets: List<Int> = [0], end = 0
  for group in 0..count {
    // This says why the offsets are right: each is where the groups so far run out.
    invariant is_boundary(items, keys, group, end)

    while end < items.size and keys[items[end]] == group {
      invariant every at, item in items {
        if at < end { keys[item] <= group } else { keys[item] >= group }
      }

      end += 1
    }

    offsets.push(end)
  }

  Groups { keys: proof_only(keys), count, offsets, items }
}

pub fn Groups.members(self, group: Int) -> [Int] {
  proved require 0 <= group < @count
  claim every item in result { 0 <= item < @keys.size and @keys[item] == group }
  claim every item, key in @keys {
    if key == group { result.has(item) }
  }

  claim result.is_empty() != @keys.has(group)
  claim result.all_distinct(item => item)

  @items[@offsets[group]..@offsets[group + 1]]
}
