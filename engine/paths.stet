// Lists paths from least slack to most. A path through a node is a forward route to it joined to a
// backward one, and its slack is the negated sum of their lengths.

import ./grid { Grid }

// A path from a start to an end. `edges[i]` leads from `nodes[i]` to `nodes[i + 1]`. The slack is
// the end's deadline, less the start's release time and the edges' delays.
pub data Path { slack: Int, nodes: List<Int>, edges: List<Int> }

// An iterator, which works out each path when it's asked for it. It borrows its schedule.
pub type Paths { grid: Grid }

// Lists the paths through any of the grid's nodes. No path may pass through two of them.
pub fn of_grid(take grid: Grid) -> Paths { Paths { grid } }

pub Paths is Iterator {
  // Returns the tightest path that hasn't been listed, or none if they all have.
  fn next(edit self) -> Path? {
    cell = try @grid.take_next()
    (head, tail) = @grid.halves(cell)
    plan = @grid.heads.network.plan
    head_edges = head.reversed()
    nodes = head_edges.map(edge => plan.edges[edge].from)
      + [cell.node]
      + tail.map(edge => plan.edges[edge].to)
    Path { slack: cell.slack, nodes, edges: head_edges + tail }
  }
}
