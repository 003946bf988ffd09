test "each row has its arcs, with delays of any size" (drawn: List<(u8, Int)>) {
  added = drawn.map(((row, delay)) => (Int(row % 5), delay)) + [(2, -(1 << 31)), (2, 1 << 31)]
  var rows =
    Filling.new(:forward, List.filled_by(5, row => u32(added.count(each => each.0 == row))))
  for edge, (row, delay) in added {
    rows.add(:forward, edge, Edge { from: edge + 7, to: row, delay })
  }

  links = rows.links
  var arcs = rows.finish()
  if each(false, true) { arcs.index(added.size, links, :forward) }
  for edge, (row, delay) in added {
    slot = arcs.find(row, edge)
    expect arcs.start(row) <= slot < arcs.end(row)
    expect (arcs.edge(slot), arcs.other(slot), arcs.delay(slot)) == (edge, edge + 7, delay)
    arcs.set_delay(row, edge, delay / 2, links, :forward)
    expect arcs.delay(slot) == delay / 2
  }
}

test "rows need an index if the wide ones have over a quarter of the links" {
  min_wide = 128
  (size, count) = (each(min_wide - 1, min_wide), each(2 * min_wide, 4 * min_wide))
  var rows = Filling.new(:forward, [0, u32(size)])
  for edge in 0..size { rows.add(:forward, edge, Edge { from: 0, to: 1, delay: 0 }) }
  expect rows.finish().needs_index(count, min_wide) == ((size, count) == (min_wide, 2 * min_wide))
}

fn arcs_in(arcs: Arcs, row: Int) -> List<(Int, Int, Int)> {
  List.filled_by(arcs.end(row) - arcs.start(row), place => {
    slot = arcs.start(row) + place
    (arcs.edge(slot), arcs.other(slot), arcs.delay(slot))
  })
}

test "loose rows gain and lose arcs, and say where" (steps: List<(u8, Int?)>) {
  // Each edge is from its own number. Only the proofs read the links that the calls are given.
  var links = [0, 2, 2].map(to => Edge { from: 0, to, delay: to })
  var rows = Filling.new(:forward, [1, 0, 2])
  for edge, link in links { rows.add(:forward, edge, Edge { ..link, from: edge }) }

  unread = rows.links
  var arcs = rows.finish()
  arcs.loosen(3, unread, :forward)
  arcs.grow_to(4, 3 + steps.size, unread, :forward)
  for (number, added) in steps {
    before = List.filled_by(4, row => arcs_in(arcs, row))
    var spots = List<Spot>()
    if added is some(delay) {
      links.push(Edge { from: links.size, to: number % 4, delay })
      spots.push(arcs.add(links.size - 1, links[links.size - 1], unread, :forward))
    } else if links[number % links.size] != no_link {
      edge = number % links.size
      spots.extend(arcs.remove(replace(edit links[edge], no_link).to, edge, unread, :forward))
    }

    for row in 0..4 {
      after = arcs_in(arcs, row)
      edges = List.filled_by(links.size, edge => edge).filter(edge => links[edge].to == row)
      expect after.sorted() == edges.map(edge => (edge, edge, links[edge].delay))
      for edge in edges { expect arcs.edge(arcs.find(row, edge)) == edge }
      for place in 0..links.size {
        expect after.get(place) == before[row].get(place)
          or spots.has(Spot { position: row, place })
      }
    }
  }
}
