// The work for a row, in edges read, when this many of its routes change before each revisit.
fn work_for(size: u32, changes: [Int]) -> Int {
  var trials = Trials.new(), is_ranked = false, work = 0
  for count in changes {
    for _ in 0..count {
      if not is_ranked { break }
      work += cost_of_a_change
      is_ranked = not trials.count_change(0)
    }

    if not is_ranked { work += size }
    is_ranked = trials.count_revisit(0, size)
    trials.count_scans(count)
  }

  work
}

test "a steady series takes little more than the better of scanning and ranking" {
  (size, count) = (each(u32(128), 1000, 4095), each(1, 2, 7, 8, 31, 32, 33, 1000))
  better = 10_000 * min(size, count * cost_of_a_change)
  expect work_for(size, List.filled(10_000, count)) <= better * 5 / 4
}

test "no series takes much more than scanning does" (changes: List<u8>, repeats: u8) {
  series = changes.flat_map(count => List.filled(repeats, Int(count)))
  expect work_for(1000, series) <= 1000 * series.size * 5 / 4
}

test "no trial begins while edits have to read about as many edges as they scan" {
  var trials = Trials.new()
  for _ in 0..2 * patience {
    expect not trials.count_revisit(0, 1000)
    trials.count_scans(500)
  }
}

test "a row that has never been on trial keeps its ranking" {
  var trials = Trials.new()
  expect not trials.count_change(0)
}
