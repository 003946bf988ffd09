// The definitions and lemmas behind the claims in grid.stet.

part of grid

spec fn place_of(cell: Cell) -> (Int, Int, Int) { (cell.node, cell.head, cell.tail) }

pub spec fn is_true_cell(heads: Routes, tails: Routes, cell: Cell) -> Bool {
  heads.knows(cell.node, cell.head)
    and tails.knows(cell.node, cell.tail)
    and cell.slack
      == -(heads.length_of(cell.node, cell.head) + tails.length_of(cell.node, cell.tail))
}

pub spec fn has_cell(cells: [Cell], node: Int, head: Int, tail: Int) -> Bool {
  any cell in cells {
    cell.node == node and cell.head == head and cell.tail == tail
  }
}

spec fn was_offered(taken: [Cell], candidates: [Cell], node: Int, head: Int, tail: Int) -> Bool {
  has_cell(taken, node, head, tail) or has_cell(candidates, node, head, tail)
}

// Whether the cell that offers this one has been taken. That's why none is offered twice.
spec fn follows_one_of(taken: [Cell], cell: Cell) -> Bool {
  if cell.tail > 0 { return has_cell(taken, cell.node, cell.head, cell.tail - 1) }
  cell.head == 0 or has_cell(taken, cell.node, cell.head - 1, 0)
}

// Whether a cell is due to be taken, and is no tighter than those that have been.
spec fn is_candidate(
  heads: Routes,
  tails: Routes,
  chosen: [Int],
  taken: [Cell],
  cell: Cell,
) -> Bool {
  opaque
  is_true_cell(heads, tails, cell)
    and chosen.has(cell.node)
    and follows_one_of(taken, cell)
    and not has_cell(taken, cell.node, cell.head, cell.tail)
    and every earlier in taken { earlier.slack <= cell.slack }
}

spec fn is_last_rank(routes: Routes, node: Int, rank: Int) -> Bool {
  routes.knows_all(node) and rank + 1 == routes.count(node)
}

// Whether a cell has offered each that it should. That's why none is left out.
spec fn has_successors(
  heads: Routes,
  tails: Routes,
  taken: [Cell],
  candidates: [Cell],
  cell: Cell,
) -> Bool {
  (is_last_rank(tails, cell.node, cell.tail)
      or was_offered(taken, candidates, cell.node, cell.head, cell.tail + 1))
    and (cell.tail > 0
      or is_last_rank(heads, cell.node, cell.head)
      or was_offered(taken, candidates, cell.node, cell.head + 1, 0))
}

pub spec fn Grid.extends(self, earlier: Grid) -> Bool {
  @heads.extends(earlier.heads) and @tails.extends(earlier.tails) and @chosen == earlier.chosen
}

pub spec fn Grid.slack_at(self, node: Int) -> Int {
  -((@heads.sweep.lengths.get(node) else 0) + (@tails.sweep.lengths.get(node) else 0))
}

pub spec fn Grid.is_exhausted(self) -> Bool { @candidates.items().is_empty() }

// Finding more routes changes nothing about the cells that a grid has.
proof fn cells_stay(grid: Grid, heads: Routes, tails: Routes) {
  require heads.extends(grid.heads) and tails.extends(grid.tails)
  claim every cell in grid.candidates.items() {
    is_candidate(heads, tails, grid.chosen, grid.taken, cell)
  }

  claim every cell in grid.taken { is_true_cell(heads, tails, cell) }
  claim every cell in grid.taken {
    has_successors(heads, tails, grid.taken, grid.candidates.items(), cell)
  }
}

// Taking the tightest candidate leaves the others as candidates.
proof fn taking_leaves_candidates(
  grid: Grid,
  heads: Routes,
  tails: Routes,
  cell: Cell,
  others: [Cell],
) {
  require heads.extends(grid.heads)
    and tails.extends(grid.tails)
    and grid.candidates.items().has(cell)
  require every other in others {
    grid.candidates.items().has(other)
      and place_of(other) != place_of(cell)
      and cell.slack <= other.slack
  }

  spec taken = grid.taken + [cell]
  claim every other in others { is_candidate(heads, tails, grid.chosen, taken, other) }
  claim every each in taken {
    is_true_cell(heads, tails, each) and grid.chosen.has(each.node) and follows_one_of(taken, each)
  }

  claim not has_cell(grid.taken, cell.node, cell.head, cell.tail)
    and every earlier in grid.taken { earlier.slack <= cell.slack }

  cells_stay(grid, heads, tails)
  prove is_candidate(heads, tails, grid.chosen, grid.taken, cell)
}

// The cells that a candidate offers haven't been offered before.
proof fn successor_is_new(grid: Grid, heads: Routes, tails: Routes, cell: Cell, next: Cell) {
  require heads.extends(grid.heads)
    and tails.extends(grid.tails)
    and grid.candidates.items().has(cell)
  require is_true_cell(heads, tails, next)
  require place_of(next) == (cell.node, cell.head, cell.tail + 1)
    or (cell.tail == 0 and place_of(next) == (cell.node, cell.head + 1, 0))
  claim every other in grid.candidates.items() { place_of(other) != place_of(next) }
  claim is_candidate(heads, tails, grid.chosen, grid.taken + [cell], next)

  cells_stay(grid, heads, tails)
  prove is_candidate(heads, tails, grid.chosen, grid.taken, cell)
  if next.tail > 0 {
    trails_differ(tails, cell.node, cell.tail, next.tail)
  } else {
    trails_differ(heads, cell.node, cell.head, next.head)
  }
}

proof fn still_offered(
  was_taken: [Cell],
  were_candidates: [Cell],
  taken: [Cell],
  candidates: [Cell],
) {
  require every cell in was_taken { taken.has(cell) }
  require every cell in were_candidates { taken.has(cell) or candidates.has(cell) }
  claim every node: Int {
    every head: Int {
      every tail: Int {
        if was_offered(was_taken, were_candidates, node, head, tail) {
          was_offered(taken, candidates, node, head, tail)
        }
      }
    }
  }
}

// When there are no candidates left, each cell that's known has been taken.
pub proof fn cell_was_taken(grid: Grid, node: Int, head: Int, tail: Int) {
  require grid.is_exhausted() and grid.chosen.has(node)
  require grid.heads.knows(node, head) and grid.tails.knows(node, tail)
  decreases head + tail
  claim has_cell(grid.taken, node, head, tail)

  if tail > 0 {
    cell_was_taken(grid, node, head, tail - 1)
  } else if head > 0 {
    cell_was_taken(grid, node, head - 1, 0)
  }
}

// And each route to a chosen node is known.
pub proof fn all_routes_are_known(grid: Grid, node: Int) {
  require grid.is_exhausted() and grid.chosen.has(node)
  claim grid.heads.knows_all(node) and grid.tails.knows_all(node)

  prove has_cell(grid.taken, node, 0, 0)

  cell_was_taken(grid, node, grid.heads.count(node) - 1, 0)
  cell_was_taken(grid, node, 0, grid.tails.count(node) - 1)
}
