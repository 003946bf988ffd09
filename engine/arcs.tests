test "each row has its arcs, with delays of any size" (drawn: List<(u8, Int)>) {
  added = drawn.map(((row, delay)) => (Int(row % 5), delay)) + [(2, -(1 << 31)), (2, 1 << 31)]
  var rows =
    Filling.new(:forward, List.filled_by(5, row => u32(added.count(each => each.0 == row))))
  for edge, (row, delay) in added {
    rows.add(:forward, edge, Edge { from: edge + 7, to: row, delay })
  }

  links = rows.links
  var arcs = rows.finish()
  for edge, (row, delay) in added {
    slot = arcs.find(row, edge)
    expect arcs.start(row) <= slot < arcs.end(row)
    expect (arcs.edge(slot), arcs.other(slot), arcs.delay(slot)) == (edge, edge + 7, delay)
    arcs.set_delay(row, edge, delay / 2, links, :forward)
    expect arcs.delay(slot) == delay / 2
  }
}
