// Lists paths from least slack to most.
//
// A path through a node is a forward route to it joined to a backward one, and its slack is the
// negated sum of their lengths. So the paths form a grid, by the ranks of those two routes, in
// which slack never falls along a row or a column. A heap holds the next path of each row.

import ./network { Network }
import ./routes { Routes }
import ./sweep { Sweep }

// A path from a start to an end. `edges[i]` leads from `nodes[i]` to `nodes[i + 1]`. The slack is
// the end's deadline, less the start's release time and the edges' delays.
pub data Path { slack: Int, nodes: List<Int>, edges: List<Int> }

// A path through a node, by the ranks of its forward and backward routes.
data Cell { node: Int, head: Int, tail: Int, slack: Int }

// An iterator, which works out each path when it's asked for it. It borrows its schedule.
pub type Paths { heads: Routes, tails: Routes, candidates: Heap<Cell> }
  claim every cell in @candidates.items() {
    @heads.knows(cell.node, cell.head) and @tails.knows(cell.node, cell.tail)
  }

// Lists the paths through any of these nodes. No path may pass through two of them.
pub fn through(network: Network, forward: Sweep, backward: Sweep, nodes: [Int]) -> Paths {
  from network, forward, backward
  proved require forward.is_current(network.plan) and forward.is_bounded(network)
  proved require backward.is_current(network.plan) and backward.is_bounded(network)
  proved require every node in nodes { 0 <= node < network.plan.nodes.size }

  heads = Routes.new(network, forward)
  tails = Routes.new(network, backward)
  candidates = Heap.of(nodes.map(node => cell_at(heads, tails, node, 0, 0)), is_tighter)
  Paths { heads, tails, candidates }
}

pub Paths is Iterator {
  // Returns the tightest path that hasn't been listed, or none if they all have.
  fn next(edit self) -> Path? {
    Cell { node, head, tail, slack } = try @candidates.pop(is_tighter)

    // A cell is offered once, after the one before it in its row, or else the one above it.
    if @tails.find_after(node, tail) {
      @candidates.push(cell_at(@heads, @tails, node, head, tail + 1), is_tighter)
    }

    if tail == 0 and @heads.find_after(node, head) {
      @candidates.push(cell_at(@heads, @tails, node, head + 1, 0), is_tighter)
    }

    head_edges = @heads.edges(node, head).reversed()
    tail_edges = @tails.edges(node, tail)
    plan = @heads.network.plan
    nodes = head_edges.map(edge => plan.edges[edge].from)
      + [node]
      + tail_edges.map(edge => plan.edges[edge].to)
    Path { slack, nodes, edges: head_edges + tail_edges }
  }
}

fn cell_at(heads: Routes, tails: Routes, node: Int, head: Int, tail: Int) -> Cell {
  proved require heads.knows(node, head) and tails.knows(node, tail)

  Cell { node, head, tail, slack: -(heads.length(node, head) + tails.length(node, tail)) }
}

fn is_tighter(a: Cell, b: Cell) -> Bool { a.slack < b.slack }
