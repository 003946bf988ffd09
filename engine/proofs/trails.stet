// The definitions and lemmas behind the claims in trails.stet.

part of trails

// A trail's next child, if that's in the queue, and the place at which it leaves the trail's route.
spec data Offer { candidate: Candidate?, place: Int }

spec fn no_offer() -> Offer { Offer { candidate: none, place: -1 } }

pub spec fn Trails.search(self) -> Search { @routes.search }

pub spec fn Trails.extends(self, earlier: Trails) -> Bool {
  identical(@search(), earlier.search())
    and @slack >= earlier.slack
    and @branches.size >= earlier.branches.size
    and every at, branch in earlier.branches { @branches[at].way() == branch.way() }
}

pub spec fn Trails.is_exhausted(self) -> Bool {
  (@branches.size > 0 or not @search().has_paths())
    and every branch in @branches { is_spent(@search(), branch) }
}

// Whether a trail's next child is in the queue, or it has no more.
spec fn Trails.is_served(self, at: Int) -> Bool {
  0 <= at < @trails.size
    and (@offers[at].candidate is not none or is_spent(@search(), @branches[at]))
}

// Whether a trail's next child has yet to be offered, and the one before was the last to be taken.
spec fn Trails.is_waiting(self, at: Int, previous: Int) -> Bool {
  branch = @branches.get(at) else return false
  Branch { route, done, .. } = branch
  @offers[at].candidate is none
    and @slack == @search().slack(branch.way()) + loss_at(@search(), route, done)
    and if previous == finish {
      done == -1
    } else {
      @routes.is_at(previous, route, done) and is_open(@search(), route, -1, done)
    }
}

// Whether only the latest path and its parent have children to offer.
pub spec fn Trails.is_resting(self) -> Bool {
  opaque
  if @trails.is_empty() { return @latest is none and @slack == Int.min_value() }
  last = @trails.size - 1
  latest = @latest else return every at in 0..=last { @is_served(at) }
  latest.slack == @slack
    and @is_waiting(last, finish)
    and (latest.step == finish
      or (latest.parent < last and @is_waiting(latest.parent, latest.step)))
    and every at in 0..last {
      @is_served(at) or (latest.step != finish and at == latest.parent)
    }
}

spec fn Trails.has_taken(self, earlier: Trails) -> Bool {
  @is_resting()
    and @extends(earlier)
    and if @latest is some(latest) {
      @branches.size == earlier.branches.size + 1
        and latest.slack == @slack
        and @slack == @search().slack(@branches[earlier.branches.size].way())
    } else {
      @branches.size == earlier.branches.size and @is_exhausted()
    }
}

// Whether a trail's own fields are right for its branch.
spec fn describes(routes: Routes, branch: Branch, trail: Trail) -> Bool {
  search = routes.search
  trail.step < routes.steps.size
    and routes.route(trail.step) == branch.route
    and trail.shared == search.hops(branch.stem).size
    and trail.node == search.hub(branch.way())
    and trail.head_size == search.half(:forward, branch.way()).size
}

// Whether the earlier trail that it names has the hops of its stem.
spec fn has_stem(search: Search, branches: [Branch], trails: [Trail], at: Int) -> Bool {
  trail = trails.get(at) else return false
  trails.size == branches.size
    and (trail.shared == 0
      or (0 <= trail.earlier < at
        and trails[trail.earlier].shared < trail.shared
        and search.hops(branches[at].stem)
          .is_prefix_of(search.hops(branches[trail.earlier].way()))))
}

spec fn are_trails(routes: Routes, branches: [Branch], trails: [Trail]) -> Bool {
  opaque
  branches.size == trails.size and every at, trail in trails {
    describes(routes, branches[at], trail) and has_stem(routes.search, branches, trails, at)
  }
}

spec fn is_offer(routes: Routes, branch: Branch, offer: Offer, at: Int, least: Int) -> Bool {
  candidate = offer.candidate else return true
  search = routes.search
  candidate.parent == at
    and candidate.slack >= least
    and candidate.slack == search.slack(branch.way()) + loss_at(search, branch.route, offer.place)
    and routes.is_at(candidate.step, branch.route, offer.place)
    and is_next(search, branch.route, branch.done, offer.place)
}

spec fn are_offers(routes: Routes, branches: [Branch], offers: [Offer], least: Int) -> Bool {
  opaque
  branches.size == offers.size
    and every at, offer in offers { is_offer(routes, branches[at], offer, at, least) }
}

spec fn are_queued(offers: [Offer], queue: Queue) -> Bool {
  every each: Candidate {
    queue.has(each) == (offers.get(each.parent) is some(offer) and offer.candidate == each)
  }
}

spec fn branches_after(search: Search, branches: [Branch], parent: Int, place: Int) -> [Branch] {
  branch = branches.get(parent) else return branches
  branches.with_item_at(parent, Branch { ..branch, done: place })
    + [child_of(search, branch, place)]
}

spec fn offers_after(offers: [Offer], parent: Int) -> [Offer] {
  if 0 <= parent < offers.size {
    offers.with_item_at(parent, no_offer()) + [no_offer()]
  } else {
    offers
  }
}

proof fn about_trail(all: Trails, at: Int) {
  require 0 <= at < all.trails.size

  spec search = all.search()
  spec branch = all.branches[at]
  spec trail = all.trails[at]
  claim describes(all.routes, branch, trail) and has_stem(search, all.branches, all.trails, at)
  claim is_branch(search, branch) and search.is_whole(branch.way()) and branch.route.size < 1 << 32
  claim search.hops(branch.way()) == search.hops(branch.stem) + search.hops(branch.route)
  claim all.routes.steps[trail.step].depth == search.hops(branch.route).size
  claim trail.head_size <= search.hops(branch.way()).size

  parts_add_up(search, branch.stem, branch.route)
  about_depth(all.routes, trail.step)
  routes.about_route(all.routes, trail.step)
  whole_way_is_bounded(search, branch.way())
}

proof fn about_root_trail(routes: Routes, step: Int) {
  spec search = routes.search
  spec root = root_branch(search)

  require search.has_paths() and routes.is_linked() and routes.has_tail()
  require 0 <= step < routes.steps.size and routes.route(step) == root.route

  claim routes.steps[step].depth - routes.steps[routes.tail].depth
    == search.half(:forward, root.way()).size
  claim are_partition(search, [root]) and search.slack(root.way()) == search.least_slack()

  root_owns_all(search)
  about_depth(routes, step)
  about_depth(routes, routes.tail)
  about_the_tail(search)
  if search.has_choices(search.first_fork()) { route_ends_with_the_tail(search, root.route[0]) }
}

proof fn empty_queue_exhausts(all: Trails) {
  require every each: Candidate { not all.candidates.has(each) }
  require every at in 0..all.trails.size { all.is_served(at) }
  claim every at, branch in all.branches { is_spent(all.search(), branch) } by {
    if all.offers[at].candidate is some(candidate) { prove all.candidates.has(candidate) }
  }
}

proof fn about_candidate(all: Trails, candidate: Candidate) {
  require all.candidates.has(candidate)

  spec parent = candidate.parent
  claim 0 <= parent < all.trails.size and all.offers[parent].candidate == candidate
  claim is_offer(all.routes, all.branches[parent], all.offers[parent], parent, all.slack)
  claim all.search().next(all.routes.choices[candidate.step]).item >= 0
}

// How a child's hops and head compare with its parent's.
proof fn about_child_sizes(search: Search, branch: Branch, place: Int) {
  require is_branch(search, branch) and is_open(search, branch.route, -1, place)

  spec child = child_of(search, branch, place)
  spec choice = branch.route[place]
  spec head_size = search.half(:forward, child.way()).size
  claim head_size
    == if is_in_tail(choice.fork) {
      search.half(:forward, branch.way()).size
    } else {
      search.hops(child.stem).size + search.half(:forward, child.route).size
    }

  claim is_in_tail(choice.fork)
    or search.hops(child.route).size
      == search.half(:forward, child.route).size
        + search.hops(search.best_route(search.tail_fork())).size
  claim head_size < 1 << 32 and search.hops(child.stem).size < 1 << 32

  (way, at, rest) = (branch.way(), branch.stem.size + place, branch.route[place..])
  root = search.resolve(search.first_fork())
  about_child(search, branch, place)
  whole_way_is_bounded(search, child.way())
  parts_add_up(search, child.stem, child.route)
  prove way[..at] == child.stem
    and way[at..] == rest
    and way == child.stem + rest
    and way[at] == choice
  if is_in_tail(choice.fork) {
    parts_add_up(search, child.stem, rest)
    way_splices(search, root, way, at, rest)
    hops_are_halves(search, choice.fork, rest)
    route_is_a_way(search, search.next(choice))
    hops_are_halves(search, choice.fork, child.route)
  } else {
    way_descends(search, root, way)
    hops_of_a_head(search, way[..at])
    route_ends_with_the_tail(search, search.next(choice))
  }
}

proof fn about_child_hub(search: Search, branch: Branch, place: Int) {
  require is_branch(search, branch) and is_open(search, branch.route, -1, place)

  spec next = search.next(branch.route[place])
  spec net = search.timing.network
  spec hub = search.hub(child_of(search, branch, place).way())
  claim if next.fork is :ends {
    0 <= next.item < search.timing.ends.size()
      and hub == net.nodes[search.timing.ends.position(next.item)]
  } else {
    hub == search.hub(branch.way())
  }

  if branch.stem.size + place > 0 {
    way_descends(search, search.resolve(search.first_fork()), branch.way())
  }
}

proof fn rest_is_a_route(search: Search, first: Choice, place: Int) {
  spec route = search.route(first)

  require 0 <= place < route.size
  decreases place

  claim route[place..] == search.route(route[place])

  if place == 0 { return }
  rest_is_a_route(search, route[1], place - 1)
}

// What `child_trail` reads gives it the fields that the child's branch calls for.
proof fn about_child_trail(all: Trails, routes: Routes, candidate: Candidate, step: u32) {
  require all.candidates.has(candidate) and 0 <= candidate.parent < all.trails.size
  require routes.extends(all.routes) and routes.is_linked() and routes.has_tail()

  spec search = all.search()
  spec parent = all.trails[candidate.parent]
  spec branch = all.branches[candidate.parent]
  spec place = all.offers[candidate.parent].place
  spec child = child_of(search, branch, place)

  require step < routes.steps.size and routes.route(step) == child.route

  spec left = routes.steps[candidate.step]
  spec shared = search.hops(child.stem).size
  spec head_size = search.half(:forward, child.way()).size
  spec net = search.timing.network
  claim candidate.step < routes.steps.size and parent.step < routes.steps.size
  claim parent.shared <= shared < 1 << 32
    and shared == parent.shared + routes.steps[parent.step].depth - left.depth
  claim if left.fork is :ends {
    left.next_item < search.timing.ends.size()
      and net.nodes[search.timing.ends.position(left.next_item)] == search.hub(child.way())
  } else {
    parent.node == search.hub(child.way())
  }

  claim if is_in_tail(left.fork) {
    head_size == parent.head_size
  } else {
    shared <= head_size < 1 << 32
      and head_size == shared + routes.steps[step].depth - routes.steps[routes.tail].depth
  }

  about_candidate(all, candidate)
  about_trail(all, candidate.parent)
  prove routes.choices[candidate.step] == branch.route[place]
    and routes.route(parent.step) == branch.route
  about_choice(routes, candidate.step)
  about_child_sizes(search, branch, place)
  about_child_hub(search, branch, place)
  about_depth(routes, step)
  about_depth(routes, routes.tail)
  prove parent.shared <= shared
      and shared == parent.shared + routes.steps[parent.step].depth - left.depth by {
    about_depth(routes, parent.step)
    about_depth(routes, candidate.step)
    rest_is_a_route(search, routes.choices[parent.step], place)
    prove branch.route == branch.route[..place] + branch.route[place..]
    parts_add_up(search, branch.route[..place], branch.route[place..])
    parts_add_up(search, branch.stem, branch.route[..place])
  }
}

proof fn taking_a_candidate(
  all: Trails,
  routes: Routes,
  candidate: Candidate,
  trail: Trail,
  queue: Queue,
) {
  require all.candidates.has(candidate)
    and 0 <= candidate.parent < all.trails.size
    and routes.extends(all.routes)
  require every each: Candidate {
    queue.has(each) == (each != candidate and all.candidates.has(each))
  }

  require every each: Candidate { not queue.has(each) or candidate.slack <= each.slack }

  spec search = all.search()
  spec parent = all.trails[candidate.parent]
  spec branch = all.branches[candidate.parent]
  spec place = all.offers[candidate.parent].place
  spec branches = branches_after(search, all.branches, candidate.parent, place)
  spec offers = offers_after(all.offers, candidate.parent)
  spec trails = all.trails + [trail]

  require describes(routes, child_of(search, branch, place), trail)
  require trail.earlier
    == if trail.shared == parent.shared { parent.earlier } else { candidate.parent }

  claim are_partition(search, branches) and are_trails(routes, branches, trails)
  claim are_offers(routes, branches, offers, candidate.slack) and are_queued(offers, queue)

  detour_keeps_the_partition(search, all.branches, candidate.parent, place)
  prove has_stem(search, branches, trails, all.trails.size) by {
    about_trail(all, candidate.parent)
    stem = child_of(search, branch, place).stem
    parts_add_up(search, stem, branch.route[place..])
    parts_add_up(search, branch.stem, branch.route[..place])
  }

  prove every at, each in all.trails {
    describes(routes, branches[at], each) and has_stem(search, branches, trails, at)
  } by {
    prove describes(all.routes, all.branches[at], each)
      and has_stem(search, all.branches, all.trails, at)
  }

  prove every at, offer in offers {
    is_offer(routes, branches[at], offer, at, candidate.slack)
  } by {
    if offer.candidate is some(other) {
      prove is_offer(all.routes, all.branches[at], offer, at, all.slack) and queue.has(other)
    }
  }
}

proof fn taking_leaves_it_resting(was: Trails, now: Trails, candidate: Candidate) {
  spec parent = candidate.parent

  require was.candidates.has(candidate)
    and 0 <= parent < was.trails.size
    and now.routes.extends(was.routes)
  require every at in 0..was.trails.size { was.is_served(at) }
  require now.branches
    == branches_after(was.search(), was.branches, parent, was.offers[parent].place)
  require now.offers == offers_after(was.offers, parent)
    and now.latest == candidate
    and now.slack == candidate.slack

  claim now.has_taken(was)

  about_candidate(was, candidate)
  about_child(was.search(), was.branches[parent], was.offers[parent].place)
  prove every at in 0..was.trails.size { at == parent or now.is_served(at) }
}

// Whether a trail begins with these hops as far as `end`, and not all of those are shared.
spec fn Trails.gives(self, at: Int, hops: [Hop], end: Int) -> Bool {
  0 <= at < @trails.size
    and @trails[at].shared <= end <= hops.size
    and hops[..end].is_prefix_of(@search().hops(@branches[at].way()))
}

proof fn trail_gives_hops(all: Trails, at: Int, hops: [Hop], end: Int) {
  require all.gives(at, hops, end)

  spec trail = all.trails[at]
  claim trail.step < all.routes.steps.size
  claim hops[trail.shared..end].is_prefix_of(all.search().hops(all.routes.route(trail.step)))
  claim trail.shared == 0 or all.gives(trail.earlier, hops, trail.shared)

  about_trail(all, at)
}

// Whether a path has its hops from `start` on.
spec fn are_written(nodes: [Int], edges: [Int], middle: Int, hops: [Hop], start: Int) -> Bool {
  every at, hop in hops { at < start or has_hop(nodes, edges, middle, at, hop) }
}
