// The definitions and lemmas behind the claims in paths.stet.

part of paths

// No path passes through two of these nodes, since there's only one or they're all ends.
pub spec fn are_apart(plan: Plan, nodes: [Int]) -> Bool {
  nodes.size == 1 or every node in nodes {
    0 <= node < plan.nodes.size and plan.nodes[node].deadline is not none
  }
}

spec fn stands_for(grid: Grid, cell: Cell, path: Path) -> Bool {
  is_path(grid.heads.network.plan, path)
    and path.slack == cell.slack
    and splits(
      path,
      cell.node,
      grid.heads.trail(cell.node, cell.head),
      grid.tails.trail(cell.node, cell.tail),
    )
}

proof fn listed_paths_stay(paths: Paths, grid: Grid) {
  require grid.extends(paths.grid)
  claim every at, path in paths.listed { stands_for(grid, paths.grid.taken[at], path) } by {
    cell = paths.grid.taken[at]
    trail_stays(paths.grid.heads, grid.heads, cell.node, cell.head)
    trail_stays(paths.grid.tails, grid.tails, cell.node, cell.tail)
  }
}

// A path follows the order of the nodes, so it has none of them twice.
proof fn path_moves_on(network: Network, path: Path, earlier: Int, later: Int) {
  require is_path(network.plan, path) and 0 <= earlier < later < path.nodes.size
  decreases later
  claim network.position_of(:forward, path.nodes[earlier])
    < network.position_of(:forward, path.nodes[later])
  claim network.plan.nodes.get(path.nodes[earlier]) is some(node) and node.deadline is none

  if earlier + 1 < later { path_moves_on(network, path, earlier, later - 1) }
}

// Different cells stand for different paths.
proof fn paths_differ(grid: Grid, a: Cell, a_path: Path, b: Cell, b_path: Path) {
  require are_apart(grid.heads.network.plan, grid.chosen)
    and grid.taken.has(a)
    and grid.taken.has(b)
  require stands_for(grid, a, a_path) and stands_for(grid, b, b_path)
  claim if a_path == b_path { a.node == b.node and a.head == b.head and a.tail == b.tail }

  if a_path != b_path { return }
  a_head = grid.heads.trail(a.node, a.head)
  b_head = grid.heads.trail(b.node, b.head)
  prove grid.chosen.has(a.node) and grid.chosen.has(b.node)
  if a_head.size != b_head.size {
    path_moves_on(
      grid.heads.network,
      a_path,
      min(a_head.size, b_head.size),
      max(a_head.size, b_head.size),
    )
  }

  if a.head != b.head {
    trails_differ(grid.heads, a.node, min(a.head, b.head), max(a.head, b.head))
  }

  if a.tail != b.tail {
    trails_differ(grid.tails, a.node, min(a.tail, b.tail), max(a.tail, b.tail))
  }
}

// When the grid has no cells left, each path that's wanted has been listed.
proof fn path_was_listed(paths: Paths, path: Path) {
  require paths.grid.is_exhausted() and paths.is_wanted(path)
  claim paths.listed.has(path)

  grid = paths.grid
  cut = path.nodes.find_where(each => grid.chosen.has(each)) else return
  node = path.nodes[cut]
  head = path.edges[..cut].reversed()
  tail = path.edges[cut..]
  path_has_halves(paths.plan(), path, cut)
  all_routes_are_known(grid, node)
  route_has_rank(grid.heads, node, head)
  route_has_rank(grid.tails, node, tail)
  prove every head_rank in 0..grid.heads.count(node) {
    every tail_rank in 0..grid.tails.count(node) {
      if grid.heads.trail(node, head_rank) == head and grid.tails.trail(node, tail_rank) == tail {
        paths.listed.has(path)
      }
    }
  } by {
    cell_was_taken(grid, node, head_rank, tail_rank)
    if grid.taken.find_where(
      cell => cell.node == node and cell.head == head_rank and cell.tail == tail_rank
    ) is some(at) {
      prove stands_for(grid, grid.taken[at], paths.listed[at])
      same_edges_same_path(paths.plan(), path, paths.listed[at], cut)
    }
  }
}
