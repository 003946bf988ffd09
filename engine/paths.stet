// Lists paths from least slack to most.
//
// A path through a node is a forward route to it joined to a backward one, and its slack is the
// negated sum of their lengths. So the paths form a grid, by the ranks of those two routes, in
// which slack never falls along a row or a column. A heap holds the next path of each row.

import ./network { Network }
import ./routes { Routes }
import ./sweep { Sweep }

// A path from a start to an end. `edges[i]` leads from `nodes[i]` to `nodes[i + 1]`. The slack is
// the end's deadline, less the start's release time and the edges' delays.
pub data Path { slack: Int, nodes: List<Int>, edges: List<Int> }

data Half { rank: Int, length: Int }
data Candidate { node: Int, head: Half, tail: Half }

// An iterator, which works out each path when it's asked for it. It borrows its schedule.
pub type Paths { network: read Network, heads: Routes, tails: Routes, candidates: Heap<Candidate> }

// Lists the paths through any of these nodes. No path may pass through two of them.
pub fn through(network: Network, forward: Sweep, backward: Sweep, nodes: [Int]) -> Paths {
  from network, forward, backward

  tightest = nodes.map(node => Candidate {
    node,
    head: Half { rank: 0, length: forward.lengths[node] },
    tail: Half { rank: 0, length: backward.lengths[node] },
  })

  Paths {
    network,
    heads: Routes.new(network, forward),
    tails: Routes.new(network, backward),
    candidates: Heap.of(tightest, is_tighter),
  }
}

pub Paths is Iterator {
  // Returns the tightest path that hasn't been listed, or none if they all have.
  fn next(edit self) -> Path? {
    chosen = try @candidates.pop(is_tighter)
    Candidate { node, head, tail } = chosen

    // Each path has one predecessor: the one before it in its row, or else the first of the row
    // above.
    if @tails.length_after(node, tail.rank) is some(length) {
      @candidates.push(
        Candidate { ..chosen, tail: Half { rank: tail.rank + 1, length } },
        is_tighter,
      )
    }

    if tail.rank == 0 and @heads.length_after(node, head.rank) is some(length) {
      @candidates.push(
        Candidate { ..chosen, head: Half { rank: head.rank + 1, length } },
        is_tighter,
      )
    }

    head_edges = @heads.edges(node, head.rank).reversed()
    tail_edges = @tails.edges(node, tail.rank)
    nodes = head_edges.map(edge => @network.plan.edges[edge].from)
      + [node]
      + tail_edges.map(edge => @network.plan.edges[edge].to)
    Path { slack: slack_of(chosen), nodes, edges: head_edges + tail_edges }
  }
}

fn slack_of(candidate: Candidate) -> Int { -(candidate.head.length + candidate.tail.length) }

fn is_tighter(a: Candidate, b: Candidate) -> Bool { slack_of(a) < slack_of(b) }
