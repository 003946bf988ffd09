// Finds paths from least slack to most, much as Eppstein's algorithm does.
//
// Each path but the tightest follows an earlier one, its parent, up to a detour, and then makes the
// best choices from there. The detour is no earlier than the parent's own, so a path has just one
// parent. Listing a path adds two candidates: its tightest child, and its parent's next child.

part proofs/trails

import ./answers { Path }
import ./proofs/branches {
  Branch, about_child, are_partition, child_of, detour_keeps_the_partition, is_branch, is_spent,
  root_branch, root_owns_all,
}
import ./forks { is_in_tail }
import ./queue { Candidate, Queue }
import ./routes { Routes, about_depth, about_choice, finish, is_next, is_open, loss_at }
import ./timing { about_times }
import ./ways {
  Choice, Hop, Search, about_root, about_the_tail, has_hop, hops_are_halves, hops_of_a_head,
  hops_spell_a_path, parts_add_up, route_ends_with_the_tail, route_is_a_way, way_descends,
  way_splices, whole_way_is_bounded,
}

// A path that has been listed. It has the first `shared` hops of an earlier one, and then the route
// from `step`.
data Trail { earlier: Int, shared: u32, step: u32, node: u32, head_size: u32 }

pub type Trails {
  routes: Routes,
  trails: List<Trail> = [],
  candidates: Queue,
  latest: Candidate? = none,
  pub readonly branches: ProofOnly<List<Branch>> = proof_only([]),   // One for each trail.
  offers: ProofOnly<List<Offer>> = proof_only([]),                   // Each trail's candidate.
  pub readonly slack: ProofOnly<Int> = proof_only(Int.min_value()),  // That of the last trail.
}
  claim @routes.is_linked() and @branches.size == @trails.size and @offers.size == @trails.size
  claim @trails.is_empty() or (@routes.has_tail() and are_partition(@routes.search, @branches))
  claim are_trails(@routes, @branches, @trails)
  claim are_offers(@routes, @branches, @offers, @slack) and @candidates.floor <= @slack
  claim are_queued(@offers, @candidates)

pub fn Trails.new(search: Search) -> Trails {
  claim identical(result.search(), search) and result.branches == [] and result.is_resting()

  Trails { routes: Routes.new(search), candidates: Queue.new() }
}

// Adds a trail for the tightest path that has none, if there's such a path, and returns its slack.
pub fn Trails.advance(edit self) -> Int? {
  proved require @is_resting()
  claim @is_resting() and @extends(old self)
  claim if result is some(slack) {
    @branches.size == old @branches.size + 1
      and slack == @slack
      and slack == @search().slack(@branches[old @branches.size].way())
  } else {
    @branches.size == old @branches.size and @is_exhausted()
  }

  claim never panics
  claim terminates

  if @trails.is_empty() {
    @take_tightest()
  } else {
    @offer_children()
    @take_candidate()
  }

  @latest?.slack
}

// Offers the latest path's first child, and its parent's next.
inline fn Trails.offer_children(edit self) {
  proved require @is_resting()
  claim identical(@routes, old @routes) and @branches == old @branches and @slack == old @slack
  claim every at in 0..@trails.size { @is_served(at) }
  claim never panics

  latest = @latest else return
  @offer(@trails.size - 1, finish, latest.slack)
  if latest.step != finish { @offer(latest.parent, latest.step, latest.slack) }
}

// Offers the parent's next child, after the one that left it at `previous` and has this slack.
fn Trails.offer(edit self, parent: Int, previous: u32, slack: Int) {
  proved require @is_waiting(parent, previous) and slack == @slack
  claim identical(@routes, old @routes) and @branches == old @branches and @slack == old @slack
  claim @is_served(parent)
    and every at, offer in @offers { at == parent or offer == (old @offers)[at] }
  claim never panics

  spec branch = @branches[parent]
  proof about_trail(self, parent)
  detour = @routes.next_detour(@trails[parent].step, previous, proof_only(branch.done)) else return
  proof about_child(@routes.search, branch, detour.place)
  candidate = Candidate { slack: Int(i128(slack) + detour.loss), parent, step: detour.step }
  @candidates.push(candidate)
  @offers = proof_only(@offers.with_item_at(parent, Offer { candidate, place: detour.place }))
}

fn Trails.take_tightest(edit self) {
  proved require @trails.is_empty() and @is_resting()
  claim @has_taken(old self)
  claim never panics

  (node, slack) = tightest_hub(@routes.search) else return
  step = @routes.trace_tightest()
  spec root = root_branch(@routes.search)
  proof about_root_trail(@routes, step)
  @trails.push(Trail { earlier: 0, shared: 0, step, node, head_size: head_depth(@routes, step) })
  @latest = Candidate { slack, parent: 0, step: finish }
  @branches = proof_only([root])
  @offers = proof_only([no_offer()])
  @slack = proof_only(slack)
}

// The node from which the tightest path is traced, and its slack.
inline fn tightest_hub(search: Search) -> (u32, Int)? {
  claim (result is not none) == search.has_paths()
  claim if result is some((node, slack)) {
    node == search.hub(root_branch(search).way()) and slack == search.least_slack()
  }

  claim never panics

  timing = search.timing
  if search.through is some(node) {
    proof about_times(timing, node)
    return (u32(node), timing.times(node).slack())
  }

  best = try timing.ends.ranking.best()
  proof about_root(search)
  (end_node(search, best.item), -best.length)
}

fn Trails.take_candidate(edit self) {
  proved require not @trails.is_empty() and every at in 0..@trails.size { @is_served(at) }
  claim @has_taken(old self)
  claim never panics

  @latest = @candidates.pop()
  candidate = @latest else {
    proof empty_queue_exhausts(old self)
    return
  }

  if @candidates.likely_next() is some(next) {
    @routes.steps.prefetch(next.step)
    @trails.prefetch(next.parent)
  }

  proof about_candidate(old self, candidate)
  spec place = @offers[candidate.parent].place

  step = @routes.alternative(candidate.step)
  proof about_child_trail(old self, @routes, candidate, step)
  trail = child_trail(@routes, @trails[candidate.parent], candidate, step)
  proof taking_a_candidate(old self, @routes, candidate, trail, @candidates)
  @trails.push(trail)
  @branches = proof_only(branches_after(@routes.search, @branches, candidate.parent, place))
  @offers = proof_only(offers_after(@offers, candidate.parent))
  @slack = proof_only(candidate.slack)
  proof taking_leaves_it_resting(old self, self, candidate)
  @prefetch_next()
}

// The trail that leaves its parent at the candidate's step, and takes `step` instead.
inline fn child_trail(routes: Routes, parent: Trail, candidate: Candidate, step: u32) -> Trail {
  left = routes.steps[candidate.step]
  var trail = Trail { ..parent, step }

  // A parent that gives this path no hops of its own is skipped, to keep the chain of trails short.
  kept = routes.steps[parent.step].depth - left.depth
  if kept > 0 {
    (trail.earlier, trail.shared) = (candidate.parent, trail.shared + kept)
  }

  if left.fork is :ends { trail.node = end_node(routes.search, left.next_item) }
  if not is_in_tail(left.fork) { trail.head_size = trail.shared + head_depth(routes, step) }
  trail
}

inline fn Trails.prefetch_next(self) {
  claim never panics

  next = @candidates.likely_next() else return
  @routes.prefetch_alternative(next.step)
  @routes.steps.prefetch(@trails[next.parent].step)
  @trails.prefetch(@trails[next.parent].earlier)
}

fn end_node(search: Search, end: Int) -> u32 {
  search.timing.network.nodes[search.timing.ends.positions[end]]
}

// The number of hops from a step of a head to the start.
fn head_depth(routes: Routes, step: u32) -> u32 {
  routes.steps[step].depth - routes.steps[routes.tail].depth
}

// The path of the last trail, which has this slack.
pub simd fn Trails.write_out(self, slack: Int) -> Path {
  proved require @branches.size > 0
  spec way = @branches[@branches.size - 1].way()
  proved require slack == @search().slack(way)
  claim @search().spells(way, result) and @search().is_wanted(result) and result.slack == slack
  claim never panics
  claim terminates

  var number = @trails.size - 1
  proof about_trail(self, number)
  spec hops = @routes.search.hops(way)
  last = @trails[number]
  var end = Int(last.shared) + @routes.steps[last.step].depth
  var nodes = List.filled(end + 1, 0), edges = List.filled(end, 0)
  middle = Int(last.head_size)
  nodes[middle] = last.node
  while end > 0 {
    invariant 0 <= end <= hops.size
      and nodes.size == hops.size + 1
      and edges.size == hops.size
      and nodes[middle] == last.node

    // The path is written from its last hops to its first, one trail at a time.
    invariant are_written(nodes, edges, middle, hops, end)
    invariant end == 0 or @gives(number, hops, end)
    decreases if end == 0 { 0 } else { number + 1 }

    trail = @trails[number]
    proof trail_gives_hops(self, number, hops, end)
    write_route(
      @routes,
      trail.step,
      trail.shared,
      end,
      middle,
      edit nodes,
      edit edges,
      proof_only(hops),
    )
    (number, end) = (trail.earlier, trail.shared)
  }

  path = Path { slack, nodes, edges }
  proof hops_spell_a_path(@routes.search, way, path)
  path
}

// Writes a path's hops from `start` up to `end`, which are the first of the route from a step.
inline fn write_route(
  routes: Routes,
  first: u32,
  start: Int,
  end: Int,
  middle: Int,
  edit nodes: [Int],
  edit edges: [Int],
  all: ProofOnly<List<Hop>>,
) {
  proved require routes.is_linked() and first < routes.steps.size
  proved require 0 <= start <= end <= all.size and 0 <= middle <= all.size
  proved require nodes.size == all.size + 1 and edges.size == all.size
  proved require all[start..end].is_prefix_of(routes.search.hops(routes.route(first)))
  proved require are_written(nodes, edges, middle, all, end)
  claim are_written(nodes, edges, middle, all, start) and nodes[middle] == (old nodes)[middle]
  claim never panics

  var run = first, at = start
  while at < end {
    invariant all[at..end].is_prefix_of(routes.search.hops(routes.route(run)))
    invariant every each, hop in all {
      if start <= each < at or each >= end { has_hop(nodes, edges, middle, each, hop) }
    }

    decreases run

    whole = routes.run_hops(run)
    hops = whole[..min(whole.size, end - at)]
    write_hops(hops, at, middle, edit nodes, edit edges)
    (run, at) = (routes.steps[run].after_run, at + hops.size)
  }
}

// Writes the hops from `at` on. Those before the middle are the head's, and go backward from it.
inline fn write_hops(hops: [Hop], at: Int, middle: Int, edit nodes: [Int], edit edges: [Int]) {
  proved require nodes.size == edges.size + 1 and 0 <= middle <= edges.size
  proved require 0 <= at <= edges.size - hops.size
  claim every each in at..at + hops.size { has_hop(nodes, edges, middle, each, hops[each - at]) }
  claim every each in 0..edges.size {
    (edge, node) = if each < middle {
      (middle - 1 - each, middle - 1 - each)
    } else {
      (each, each + 1)
    }

    at <= each < at + hops.size
      or (edges[edge] == (old edges)[edge] and nodes[node] == (old nodes)[node])
  }

  claim nodes[middle] == (old nodes)[middle]
  claim never panics

  end = at + hops.size
  cut = middle.clamp(at, end)
  if at < cut {
    (low, high) = (middle - cut, middle - at)
    write_backward(hops[..cut - at], edit nodes[low..high], edit edges[low..high])
  }

  if cut < end {
    write_forward(hops[cut - at..], edit nodes[cut + 1..=end], edit edges[cut..end])
  }
}

inline fn write_forward(hops: [Hop], edit nodes: [Int], edit edges: [Int]) {
  require nodes.size == hops.size, edges.size == hops.size
  claim every at, hop in hops { nodes[at] == hop.node and edges[at] == hop.edge }

  for at, hop in hops { (nodes[at], edges[at]) = (hop.node, hop.edge) }
}

inline fn write_backward(hops: [Hop], edit nodes: [Int], edit edges: [Int]) {
  require nodes.size == hops.size, edges.size == hops.size
  claim every at in 0..hops.size {
    nodes[at] == hops[hops.size - 1 - at].node and edges[at] == hops[hops.size - 1 - at].edge
  }

  for at in 0..hops.size {
    hop = hops[hops.size - 1 - at]
    (nodes[at], edges[at]) = (hop.node, hop.edge)
  }
}
