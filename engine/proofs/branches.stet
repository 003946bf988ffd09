// Why no path is repeated or missed. This file is for proofs, and is never compiled.
//
// Each listed path has a branch, which owns its way, and all the ways that leave it by detours that
// haven't been taken. Every way has just one owner. Taking a detour hands its ways to a new branch.

import ../forks { Fork, best_is_best, best_item, next_is_next, outranks }
import ../routes { is_next, is_open, loss_at }
import ../ways {
  Choice, Search, no_alternative, parts_add_up, route_is_a_way, way_splices, whole_way_is_bounded,
}

// Its way is the stem and then the route. `done` is the place of the last detour taken, or -1.
pub spec data Branch { stem: List<Choice>, route: List<Choice>, done: Int }

pub spec fn Branch.way(self) -> [Choice] { @stem + @route }

pub spec fn is_branch(search: Search, branch: Branch) -> Bool {
  opaque
  route = branch.route
  search.is_whole(branch.way())
    and every at in 1..route.size { route[at].item == best_item(search.timing, route[at].fork) }
}

// Whether a way follows the branch's up to this place in its route, and makes a worse choice there.
spec fn departs(search: Search, branch: Branch, place: Int, way: [Choice]) -> Bool {
  at = branch.stem.size + place
  0 <= place < branch.route.size
    and at < way.size
    and common_size(branch.way(), way) == at
    and outranks(search.timing, branch.route[place].fork, branch.route[place].item, way[at].item)
}

spec fn owns(search: Search, branch: Branch, way: [Choice]) -> Bool {
  opaque
  place = common_size(branch.way(), way) - branch.stem.size
  way == branch.way()
    or (is_open(search, branch.route, branch.done, place) and departs(search, branch, place, way))
}

// An `every` over these covers lists of any size.
spec data Way { choices: List<Choice> }

pub spec fn are_partition(search: Search, branches: [Branch]) -> Bool {
  opaque
  (every branch in branches { is_branch(search, branch) }) and every way: Way {
    if search.is_whole(way.choices) { has_one_owner(search, branches, way) }
  }
}

spec fn has_one_owner(search: Search, branches: [Branch], way: Way) -> Bool {
  (any branch in branches { owns(search, branch, way.choices) }) and every j in 0..branches.size {
    every i in 0..j {
      not (owns(search, branches[i], way.choices) and owns(search, branches[j], way.choices))
    }
  }
}

pub spec fn root_branch(search: Search) -> Branch {
  Branch { stem: [], route: search.best_route(search.resolve(search.first_fork())), done: -1 }
}

pub spec fn child_of(search: Search, branch: Branch, place: Int) -> Branch {
  choice = branch.route.get(place) else return branch
  Branch {
    stem: branch.stem + branch.route[..place],
    route: search.route(search.next(choice)),
    done: -1,
  }
}

pub spec fn is_spent(search: Search, branch: Branch) -> Bool {
  every place in 0..branch.route.size { not is_open(search, branch.route, branch.done, place) }
}

// How many choices two ways share before they part.
spec fn common_size(a: [Choice], b: [Choice]) -> Int {
  decreases a.size
  claim 0 <= result <= min(a.size, b.size) and every at in 0..result { a[at] == b[at] }
  claim result == min(a.size, b.size) or a[result] != b[result]

  if a.is_empty() or b.is_empty() or a[0] != b[0] { 0 } else { 1 + common_size(a[1..], b[1..]) }
}

proof fn ways_part_at_a_fork(search: Search, from: Fork?, a: [Choice], b: [Choice]) {
  require search.is_way(from, a) and search.is_way(from, b) and a != b
  decreases a.size

  spec at = common_size(a, b)
  claim at < a.size and at < b.size and a[at].fork == b[at].fork and a[at].item != b[at].item
  claim search.is_choice(a[at]) and search.is_choice(b[at])

  if a[0] == b[0] {
    ways_part_at_a_fork(search, search.after(a[0]), a[1..], b[1..])
  }
}

pub proof fn root_owns_all(search: Search) {
  require search.has_paths()

  spec root = root_branch(search)
  claim are_partition(search, [root])
    and search.is_whole(root.way())
    and search.slack(root.way()) == search.least_slack()

  from = search.resolve(search.first_fork())
  if from is some(fork) {
    route_is_a_way(search, Choice { fork, item: best_item(search.timing, fork) })
  }

  prove root.way() == root.route and is_branch(search, root)
  prove every way: Way {
    if search.is_whole(way.choices) { owns(search, root, way.choices) }
  } by {
    if way.choices != root.way() {
      ways_part_at_a_fork(search, from, root.way(), way.choices)
      parting = common_size(root.way(), way.choices)
      choice = way.choices[parting]
      best_is_best(search.timing, choice.fork, choice.item)
      next_is_next(search.timing, choice.fork, root.route[parting].item, choice.item)
      about_child(search, root, parting)
    }
  }
}

pub proof fn about_child(search: Search, branch: Branch, place: Int) {
  require is_branch(search, branch)
    and 0 <= place < branch.route.size
    and search.next(branch.route[place]).item >= 0

  spec child = child_of(search, branch, place)
  claim is_branch(search, child)
    and search.is_whole(child.way())
    and search.is_choice(branch.route[place])
  claim search.slack(child.way())
    == search.slack(branch.way()) + loss_at(search, branch.route, place)
  claim search.slack(child.way()).abs() < 1 << 63
    and 0 <= loss_at(search, branch.route, place) < no_alternative

  (way, at, rest) = (branch.way(), branch.stem.size + place, branch.route[place..])
  way_splices(search, search.resolve(search.first_fork()), way, at, child.route)
  route_is_a_way(search, search.next(rest[0]))
  prove search.slack(child.way()) == search.slack(way) + loss_at(search, branch.route, place) by {
    parts_add_up(search, child.stem, child.route)
    parts_add_up(search, child.stem, rest)
    best_choices_have_no_regrets(search, rest[1..])
  }

  whole_way_is_bounded(search, way)
  whole_way_is_bounded(search, child.way())
}

proof fn best_choices_have_no_regrets(search: Search, choices: [Choice]) {
  require every choice in choices { choice.item == best_item(search.timing, choice.fork) }
  decreases choices.size
  claim search.regrets(choices) == 0

  if choices.size > 0 { best_choices_have_no_regrets(search, choices[1..]) }
}

proof fn child_owns_departures(search: Search, branch: Branch, place: Int, way: [Choice]) {
  require is_branch(search, branch)
    and is_open(search, branch.route, -1, place)
    and search.is_whole(way)

  spec child = child_of(search, branch, place)
  claim owns(search, child, way) == departs(search, branch, place, way)

  (at, choice) = (branch.stem.size + place, branch.route[place])
  about_child(search, branch, place)
  prove child.way()[at] == search.next(choice) and branch.way()[at] == choice
  if way == child.way() { return }

  parting = common_size(child.way(), way)
  ways_part_at_a_fork(search, search.resolve(search.first_fork()), child.way(), way)
  if parting > at {
    best = child.route[parting - at]
    prove best == child.way()[parting] and best.item == best_item(search.timing, best.fork)
    next_is_next(search.timing, best.fork, best.item, way[parting].item)
    about_child(search, child, parting - at)
  } else if parting == at and outranks(search.timing, choice.fork, choice.item, way[at].item) {
    next_is_next(search.timing, choice.fork, choice.item, way[at].item)
    about_child(search, child, 0)
  }
}

proof fn detour_splits_a_branch(search: Search, branch: Branch, place: Int, way: [Choice]) {
  require is_branch(search, branch)
    and is_next(search, branch.route, branch.done, place)
    and search.is_whole(way)

  spec stays = owns(search, Branch { ..branch, done: place }, way)
  spec goes = owns(search, child_of(search, branch, place), way)
  claim owns(search, branch, way) == (stays or goes) and not (stays and goes)

  child_owns_departures(search, branch, place, way)
}

pub proof fn detour_keeps_the_partition(
  search: Search,
  branches: [Branch],
  parent: Int,
  place: Int,
) {
  require are_partition(search, branches) and 0 <= parent < branches.size

  spec branch = branches[parent]
  spec after = branches.with_item_at(parent, Branch { ..branch, done: place })
    + [child_of(search, branch, place)]

  require is_next(search, branch.route, branch.done, place)

  claim are_partition(search, after)

  about_child(search, branch, place)
  prove every way: Way {
    if search.is_whole(way.choices) { has_one_owner(search, after, way) }
  } by {
    detour_splits_a_branch(search, branch, place, way.choices)
  }
}

pub proof fn about_branch(search: Search, branches: [Branch], at: Int) {
  require are_partition(search, branches) and 0 <= at < branches.size
  claim is_branch(search, branches[at]) and search.is_whole(branches[at].way())
  claim every earlier in 0..at { branches[earlier].way() != branches[at].way() }
}

pub proof fn spent_branches_have_all(search: Search, branches: [Branch], way: [Choice]) {
  require are_partition(search, branches) and search.is_whole(way)
  require every branch in branches { is_spent(search, branch) }
  claim any branch in branches { branch.way() == way }
}
