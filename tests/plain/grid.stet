// Pairs the forward routes to a node with the backward ones, from the longest pair to the shortest.
//
// The pairs form a grid, by the ranks of their two routes, in which slack never falls along a row
// or down a column. So a heap only has to hold the next cell of each row that's been reached.

part proofs/grid

import ./network { Network, limits_add_up }
import ./routes { Routes, length_is_bounded, trail_stays, trails_differ }
import ./sweep { Sweep }

// A path through a node, by the ranks of its forward and backward routes.
pub data Cell { node: Int, head: Int, tail: Int, slack: Int }

// It has a grid for each of the chosen nodes, and merges them.
pub type Grid {
  pub readonly heads: Routes,
  pub readonly tails: Routes,
  candidates: Heap<Cell>,
  pub readonly chosen: ProofOnly<List<Int>>,
  pub readonly taken: ProofOnly<List<Cell>> = proof_only([]),
}
  claim identical(@heads.network, @tails.network)
  claim @heads.sweep.direction is :forward and @tails.sweep.direction is :backward
  claim is_heap(@candidates.items(), is_tighter)
    and @candidates.items().all_distinct(cell => place_of(cell))
  claim every cell in @taken {
    is_true_cell(@heads, @tails, cell) and @chosen.has(cell.node) and follows_one_of(@taken, cell)
  }
  claim every cell in @candidates.items() { is_candidate(@heads, @tails, @chosen, @taken, cell) }
  claim every node in @chosen { was_offered(@taken, @candidates.items(), node, 0, 0) }
  claim every cell in @taken {
    has_successors(@heads, @tails, @taken, @candidates.items(), cell)
  }

pub fn Grid.new(network: Network, forward: Sweep, backward: Sweep, nodes: [Int]) -> Grid {
  from network, forward, backward
  proved require forward.direction is :forward and backward.direction is :backward
  proved require forward.is_current(network.plan) and forward.is_bounded(network)
  proved require backward.is_current(network.plan) and backward.is_bounded(network)
  proved require nodes.all_distinct(node => node)
    and every node in nodes { 0 <= node < network.plan.nodes.size }
  claim never panics
  claim identical(result.heads.network, network) and result.chosen == nodes and result.taken == []
  claim identical(result.heads.sweep, forward) and identical(result.tails.sweep, backward)

  heads = Routes.new(network, forward)
  tails = Routes.new(network, backward)
  cells = nodes.map(node => cell_at(heads, tails, node, 0, 0))
  spec given = cells
  prove every at, node in nodes {
    given[at].node == node
      and given[at].head == 0
      and given[at].tail == 0
      and is_true_cell(heads, tails, given[at])
  }

  candidates = Heap.of(cells, is_tighter)
  proof permutation_distinct(candidates.items(), given, cell => place_of(cell))
  proof permutation_has_same_items(candidates.items(), given)
  prove every at in 0..nodes.size { candidates.items().has(given[at]) }
  Grid { heads, tails, candidates, chosen: proof_only(nodes) }
}

// Returns the tightest cell that hasn't been taken, or none if they all have.
pub fn Grid.take_next(edit self) -> Cell? {
  claim never panics
  claim @extends(old self)
  claim if result is some(cell) {
    @taken == old @taken + [cell]
      and not has_cell(old @taken, cell.node, cell.head, cell.tail)
      and every earlier in old @taken { earlier.slack <= cell.slack }
  } else {
    @taken == old @taken and @is_exhausted()
  }

  claim if (old @taken).is_empty() and not @chosen.is_empty() {
    result is some(cell) and cell.slack == (old self).slack_at(cell.node)
  }

  cell = try take_tightest(edit @candidates)
  Cell { node, head, tail, .. } = cell
  has_next_tail = @tails.find_after(node, tail)
  has_next_head = tail == 0 and @heads.find_after(node, head)
  @taken = proof_only(@taken + [cell])

  spec before = old self
  proof taking_leaves_candidates(before, @heads, @tails, cell, @candidates.items())

  // A cell is offered once, after the one before it in its row, or else the one above it.
  if has_next_tail {
    right = cell_at(@heads, @tails, node, head, tail + 1)
    proof successor_is_new(before, @heads, @tails, cell, right)
    offer(edit @candidates, right)
  }

  spec between = @candidates.items()
  prove every other in between { is_candidate(@heads, @tails, @chosen, @taken, other) }
  if has_next_head {
    below = cell_at(@heads, @tails, node, head + 1, 0)
    proof successor_is_new(before, @heads, @tails, cell, below)
    offer(edit @candidates, below)
  }

  prove every other in @candidates.items() { is_candidate(@heads, @tails, @chosen, @taken, other) }
  proof still_offered(before.taken, before.candidates.items(), @taken, @candidates.items())
  proof still_offered(@taken, between, @taken, @candidates.items())
  cell
}

// The edges of a cell's two routes, each from the node outward.
pub fn Grid.halves(edit self, cell: Cell) -> (List<Int>, List<Int>) {
  proved require @taken.has(cell)
  claim never panics
  claim @extends(old self) and @taken == old @taken
  claim result.0 == @heads.trail(cell.node, cell.head)
    and result.1 == @tails.trail(cell.node, cell.tail)

  halves = (@heads.edges(cell.node, cell.head), @tails.edges(cell.node, cell.tail))
  proof cells_stay(old self, @heads, @tails)
  proof trail_stays(old @heads, @heads, cell.node, cell.head)
  proof trail_stays(old @tails, @tails, cell.node, cell.tail)
  halves
}

fn cell_at(heads: Routes, tails: Routes, node: Int, head: Int, tail: Int) -> Cell {
  proved require heads.knows(node, head) and tails.knows(node, tail)
  proved require identical(heads.network, tails.network)
  proved require heads.sweep.direction is :forward and tails.sweep.direction is :backward
  claim never panics
  claim place_of(result) == (node, head, tail) and is_true_cell(heads, tails, result)

  proof length_is_bounded(heads, node, head)
  proof length_is_bounded(tails, node, tail)
  proof limits_add_up(heads.network, node)
  Cell { node, head, tail, slack: -(heads.length(node, head) + tails.length(node, tail)) }
}

fn offer(edit candidates: Heap<Cell>, cell: Cell) {
  proved require is_heap(candidates.items(), is_tighter)
    and candidates.items().all_distinct(each => place_of(each))
  proved require not has_cell(candidates.items(), cell.node, cell.head, cell.tail)
  claim is_heap(candidates.items(), is_tighter)
    and candidates.items().all_distinct(each => place_of(each))
  claim every other: Cell {
    candidates.items().has(other) == (other == cell or (old candidates).items().has(other))
  }

  claim has_cell(candidates.items(), cell.node, cell.head, cell.tail)

  candidates.push(cell, is_tighter)
  proof permutation_distinct(
    candidates.items(),
    (old candidates).items() + [cell],
    each => place_of(each),
  )
}

fn take_tightest(edit candidates: Heap<Cell>) -> Cell? {
  proved require is_heap(candidates.items(), is_tighter)
    and candidates.items().all_distinct(each => place_of(each))
  claim is_heap(candidates.items(), is_tighter)
    and candidates.items().all_distinct(each => place_of(each))
  claim every cell: Cell {
    (old candidates).items().has(cell) == (candidates.items().has(cell) or result == cell)
  }

  claim every cell in candidates.items() {
    result is some(best) and place_of(best) != place_of(cell) and best.slack <= cell.slack
  }

  candidates.pop(is_tighter)
}

fn is_tighter(a: Cell, b: Cell) -> Bool { a.slack < b.slack }
