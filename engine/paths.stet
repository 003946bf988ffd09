// Lists paths from least slack to most, much as Eppstein's algorithm does.
//
// Each path but the tightest follows an earlier one, its parent, up to a detour, and then makes the
// best choices from there. The detour is no earlier than the parent's own, so a path has just one
// parent. Listing a path adds two candidates: its tightest child, and its parent's next child.

import ./answers { Path, is_path }
import ./forks { is_in_tail }
import ./plan { Plan }
import ./queue { Candidate, Queue }
import ./routes { Routes, finish }
import ./ways { Hop, Search }
import ./timing { Timing }

// A path that has been listed. It has the first `shared` hops of an earlier one, and then the route
// from `step`.
data Trail { earlier: Int, shared: u32, step: u32, node: u32, head_size: u32 }

// An iterator, which works out each path when it's asked for it. It borrows its schedule.
pub type Paths {
  timing: read Timing,
  through: Int?,
  routes: Routes,
  trails: List<Trail> = [],
  candidates: Queue,
  latest: Candidate? = none,
  pub readonly listed: ProofOnly<List<Path>> = proof_only([]),
}
  tested claim if @through is some(node) { 0 <= node < @plan().nodes.size }
  tested claim every trail in @trails { trail.node < @plan().nodes.size }
  tested claim if @trails.is_empty() { @latest is none and @candidates.is_empty() }

// Lists the paths through a node, or if there's none, all of the plan's.
pub fn of_timing(timing: Timing, through: Int?) -> Paths {
  Paths {
    timing,
    through,
    routes: Routes.new(Search.new(timing, through)),
    candidates: Queue.new(),
  }
}

pub Paths is Iterator {
  // Returns the tightest path that hasn't been listed, or none if they all have.
  fn next(edit self) -> Path? {
    tested claim never panics
    tested claim @plan() == (old self).plan() and @chosen() == (old self).chosen()
    tested claim @listed == if result is some(path) { old @listed + [path] } else { old @listed }
    tested claim if result is some(path) { @is_wanted(path) }
    tested claim if result is some(path) and old @latest is some(last) { last.slack <= path.slack }
    tested claim if (old @trails).is_empty() and @chosen().size == 1 {
      result is some(path) and path.slack == (old self).slack_at(@chosen()[0])
    }

    if @latest is some(latest) {
      @offer(@trails.size - 1, finish, latest.slack)
      if latest.step != finish { @offer(latest.parent, latest.step, latest.slack) }
    }

    @latest = if @trails.is_empty() { @take_tightest() } else { @take_candidate() }
    path = @write_out(@trails.size - 1, (try @latest).slack)
    @listed = proof_only(@listed + [path])
    path
  }
}

// Offers the parent's next child, after the one that left it at `previous` and has this slack.
fn Paths.offer(edit self, parent: Int, previous: u32, slack: Int) {
  detour = @routes.next_detour(@trails[parent].step, previous, proof_only(-1)) else return
  @candidates.push(Candidate { slack: Int(i128(slack) + detour.loss), parent, step: detour.step })
}

fn Paths.take_tightest(edit self) -> Candidate? {
  node = @through else @end_node((try @timing.ends.best()).item)
  step = @routes.trace_tightest()
  @trails.push(Trail { earlier: 0, shared: 0, step, node: u32(node), head_size: @head_depth(step) })
  Candidate { slack: @timing.times(node).slack(), parent: 0, step: finish }
}

fn Paths.take_candidate(edit self) -> Candidate? {
  candidate = try @candidates.pop()
  if @candidates.likely_next() is some(next) {
    @routes.steps.prefetch(next.step)
    @trails.prefetch(next.parent)
  }

  left = @routes.steps[candidate.step]
  var trail = @trails[candidate.parent]

  // A parent that gives this path no hops of its own is skipped, to keep the chain of trails short.
  kept = @routes.steps[trail.step].depth - left.depth
  if kept > 0 {
    (trail.earlier, trail.shared) = (candidate.parent, trail.shared + kept)
  }

  trail.step = @routes.alternative(candidate.step)
  if left.fork is :ends { trail.node = u32(@end_node(left.next_item)) }
  if not is_in_tail(left.fork) { trail.head_size = trail.shared + @head_depth(trail.step) }
  @trails.push(trail)
  if @candidates.likely_next() is some(next) {
    @routes.prefetch_alternative(next.step)
    @routes.steps.prefetch(@trails[next.parent].step)
    @trails.prefetch(@trails[next.parent].earlier)
  }

  candidate
}

fn Paths.end_node(self, end: Int) -> Int { @timing.network.nodes[@timing.network.first_end + end] }

// The number of hops from a step of a head to the start.
fn Paths.head_depth(self, step: u32) -> u32 {
  @routes.steps[step].depth - @routes.steps[@routes.tail].depth
}

simd fn Paths.write_out(self, number: Int, slack: Int) -> Path {
  var trail = @trails[number]
  var end = Int(trail.shared + @routes.steps[trail.step].depth)
  var nodes = List.filled(end + 1, 0), edges = List.filled(end, 0)
  middle = Int(trail.head_size)
  nodes[middle] = trail.node
  while end > 0 {
    var at = Int(trail.shared)
    var run = trail.step
    while at < end {
      hops = @routes.run_hops(run).first_items(end - at)
      if at < middle {
        (low, high) = (middle - at - hops.size, middle - at)
        write_backward(hops, edit nodes[low..high], edit edges[low..high])
      } else {
        write_forward(hops, edit nodes[at + 1..=at + hops.size], edit edges[at..at + hops.size])
      }

      at += hops.size
      run = @routes.steps[run].after_run
    }

    end = trail.shared
    trail = @trails[trail.earlier]
  }

  Path { slack, nodes, edges }
}

inline fn write_forward(hops: [Hop], edit nodes: [Int], edit edges: [Int]) {
  require nodes.size == hops.size, edges.size == hops.size

  for at, hop in hops { (nodes[at], edges[at]) = (hop.node, hop.edge) }
}

inline fn write_backward(hops: [Hop], edit nodes: [Int], edit edges: [Int]) {
  require nodes.size == hops.size, edges.size == hops.size

  for at in 0..hops.size {
    hop = hops[hops.size - 1 - at]
    (nodes[at], edges[at]) = (hop.node, hop.edge)
  }
}

// The rest of this file is for claims.

pub spec fn Paths.plan(self) -> Plan { @timing.network.plan }

pub spec fn Paths.chosen(self) -> List<Int> {
  if @through is some(node) { return [node] }
  nodes = @plan().nodes
  List.filled_by(nodes.size, node => node).filter(node => nodes[node].deadline is not none)
}

pub spec fn Paths.slack_at(self, node: Int) -> Int { @timing.times(node).slack() }

// Whether this is one of the paths that are to be listed.
pub spec fn Paths.is_wanted(self, path: Path) -> Bool {
  is_path(@plan(), path) and any node in path.nodes { @chosen().has(node) }
}
