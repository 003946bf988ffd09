// Lists paths from least slack to most. A path through a node is a forward route to it joined to a
// backward one, and its slack is the negated sum of their lengths.

part proofs/paths

import /engine/answers { Path, is_path, total_delay }
import ./grid { Cell, Grid, all_routes_are_known, cell_was_taken, has_cell }
import ./network { Network }
import /engine/plan { Plan }
import ./routes { route_has_rank, trail_is_route, trail_stays, trails_differ }
import /engine/walks {
  halves_make_a_path, is_route, path_has_halves, route_length, same_edges_same_path, splits,
}

// An iterator, which works out each path when it's asked for it. It borrows its schedule.
pub type Paths { grid: Grid, pub readonly listed: ProofOnly<List<Path>> = proof_only([]) }
  claim are_apart(@plan(), @grid.chosen) and @listed.size == @grid.taken.size
  claim every at, path in @listed { stands_for(@grid, @grid.taken[at], path) }

// Lists the paths through any of the grid's nodes. No path may pass through two of them.
pub fn of_grid(take grid: Grid) -> Paths {
  proved require grid.taken == [] and are_apart(grid.heads.network.plan, grid.chosen)
  claim result.plan() == old grid.heads.network.plan
    and result.chosen() == old grid.chosen
    and result.listed == []
  claim every node: Int { result.slack_at(node) == (old grid).slack_at(node) }

  Paths { grid }
}

pub Paths is Iterator {
  // Returns the tightest path that hasn't been listed, or none if they all have.
  fn next(edit self) -> Path? {
    claim never panics
    claim terminates
    claim @plan() == (old self).plan() and @chosen() == (old self).chosen()
    claim if result is some(path) {
      @listed == old @listed + [path]
        and @is_wanted(path)
        and every earlier in old @listed { earlier != path and earlier.slack <= path.slack }
    } else {
      @listed == old @listed and every path: Path {
        if @is_wanted(path) { @listed.has(path) }
      }
    }

    claim if (old @listed).is_empty() and @chosen().size == 1 {
      result is some(path) and path.slack == (old self).slack_at(@chosen()[0])
    }

    cell = @grid.take_next() else {
      proof listed_paths_stay(old self, @grid)
      prove every path: Path {
        if @is_wanted(path) { @listed.has(path) }
      } by {
        path_was_listed(self, path)
      }

      return none
    }

    prove @grid.taken[@listed.size] == cell
    (head, tail) = @grid.halves(cell)
    proof listed_paths_stay(old self, @grid)
    proof trail_is_route(@grid.heads, cell.node, cell.head)
    proof trail_is_route(@grid.tails, cell.node, cell.tail)
    path = join(@grid.heads.network.plan, cell, head, tail)
    prove every at, earlier in @listed { earlier != path and earlier.slack <= path.slack } by {
      paths_differ(@grid, (old @grid).taken[at], earlier, cell, path)
    }

    @listed = proof_only(@listed + [path])
    path
  }
}

fn join(plan: Plan, cell: Cell, head: [Int], tail: [Int]) -> Path {
  proved require is_route(plan, :forward, cell.node, head)
    and is_route(plan, :backward, cell.node, tail)
  proved require cell.slack
    == -(
      route_length(plan, :forward, cell.node, head) + route_length(plan, :backward, cell.node, tail)
    )
  claim never panics
  claim is_path(plan, result)
    and result.slack == cell.slack
    and splits(result, cell.node, head, tail)

  head_edges = head.reversed()
  nodes = head_edges.map(edge => plan.edges[edge].from)
    + [cell.node]
    + tail.map(edge => plan.edges[edge].to)
  path = Path { slack: cell.slack, nodes, edges: head_edges + tail }

  proof halves_make_a_path(plan, path, cell.node, head, tail)
  path
}

pub spec fn Paths.plan(self) -> Plan { @grid.heads.network.plan }

pub spec fn Paths.chosen(self) -> [Int] { @grid.chosen }

pub spec fn Paths.slack_at(self, node: Int) -> Int { @grid.slack_at(node) }

// Whether this is one of the paths that are to be listed.
pub spec fn Paths.is_wanted(self, path: Path) -> Bool {
  is_path(@plan(), path) and any node in path.nodes { @chosen().has(node) }
}
