type Key = Int where 0 <= it < 5

test "each group has the items with its key, in order" (drawn: List<Key>) {
  keys = drawn.map(key => Int(key))
  groups = Groups.new(keys, 5)
  for group in 0..5 {
    wanted = List.filled_by(keys.size, item => item).filter(item => keys[item] == group)
    expect groups.members(group) == wanted
  }
}
