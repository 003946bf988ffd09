// The definitions and lemmas behind the claims in routes.stet.

part of routes

spec fn route_of(search: Search, choices: [Choice], step: Int) -> [Choice] {
  if finish < step < choices.size { search.route(choices[step]) } else { [] }
}

// The choices of the route from a step.
pub spec fn Routes.route(self, step: Int) -> [Choice] { route_of(@search, @choices, step) }

pub spec fn Routes.extends(self, earlier: Routes) -> Bool {
  identical(@search, earlier.search) and earlier.choices.is_prefix_of(@choices)
}

pub spec fn Routes.has_tail(self) -> Bool {
  @tail < @steps.size and @route(@tail) == @search.best_route(@search.tail_fork())
}

// Whether no run is still being traced.
pub spec fn Routes.is_linked(self) -> Bool { are_linked(@search, @choices, @steps, @steps.size) }

spec fn is_made(search: Search, choice: Choice, step: Step, loss: u64) -> Bool {
  next = search.next(choice).item
  search.is_choice(choice)
    and step.fork == choice.fork
    and loss == search.loss(choice)
    and (next < 0 or step.next_item == next)
}

spec fn are_made(search: Search, choices: [Choice], steps: [Step], losses: [u64]) -> Bool {
  opaque
  choices.size == steps.size
    and losses.size == steps.size
    and every at in 1..steps.size { is_made(search, choices[at], steps[at], losses[at]) }
}

// Whether the steps' hops lie one after another.
spec fn are_placed(search: Search, choices: [Choice], steps: [Step], hops: [Hop]) -> Bool {
  opaque
  0 < steps.size
    and choices.size == steps.size
    and hops == search.hops(choices[1..])
    and every at in 1..steps.size { steps[at].first_hop == search.hops(choices[1..at]).size }
}

// Whether each fork's steps make worse and worse choices, and each but the last leads to the next.
spec fn are_chained(search: Search, choices: [Choice], steps: [Step]) -> Bool {
  opaque
  choices.size == steps.size
    and (every at in 1..steps.size {
      next = steps[at].alternative
      next == finish or (next < choices.size and choices[next] == search.next(choices[at]))
    })
    and every j in 1..steps.size {
      every i in 1..j {
        if choices[i].fork == choices[j].fork {
          steps[i].alternative != finish
            and outranks(search.timing, choices[i].fork, choices[i].item, choices[j].item)
        }
      }
    }
}

spec fn are_best(search: Search, choices: [Choice], best_steps: Map<Fork, u32>) -> Bool {
  opaque
  (every at in 1..choices.size { best_steps.has(choices[at].fork) }) and every fork: Fork {
    if best_steps.get(fork) is some(step) {
      finish < step < choices.size
        and choices[step] == Choice { fork, item: best_item(search.timing, fork) }
        and search.has_choices(fork)
    }
  }
}

// Whether each fork is ready to give the choice after its last step's.
spec fn are_due(
  search: Search,
  choices: [Choice],
  steps: [Step],
  forks: Forks,
  best_steps: Map<Fork, u32>,
) -> Bool {
  opaque
  choices.size == steps.size
    and (every fork: Fork { best_steps.has(fork) or forks.is_fresh(fork) })
    and every at in 1..steps.size {
      next = search.next(choices[at])
      steps[at].alternative != finish or next.item < 0 or forks.is_due(next.fork, next.item)
    }
}

spec fn is_linked(search: Search, choices: [Choice], at: Int, step: Step, count: Int) -> Bool {
  route = route_of(search, choices, at)
  step.depth == search.hops(route).size
    and (at == finish
      or (step.after_run < at < step.run_end <= count <= choices.size
        and route == choices[at..step.run_end] + route_of(search, choices, step.after_run)))
}

spec fn are_linked(search: Search, choices: [Choice], steps: [Step], count: Int) -> Bool {
  opaque
  count <= steps.size and every at in 0..count { is_linked(search, choices, at, steps[at], count) }
}

// Whether there's one more step, and the others differ at most in their alternatives.
spec fn has_one_more(before: [Step], after: [Step]) -> Bool {
  after.size == before.size + 1 and every at, step in before {
    after[at] == Step { ..step, alternative: after[at].alternative }
  }
}

spec fn Routes.has_added(self, earlier: Routes, choice: Choice) -> Bool {
  identical(@search, earlier.search)
    and @choices == earlier.choices + [choice]
    and @search.is_choice(choice)
    and @tail == earlier.tail
    and every count in 0..=earlier.steps.size {
      if are_linked(@search, earlier.choices, earlier.steps, count) {
        are_linked(@search, @choices, @steps, count)
      }
    }
}

proof fn steps_are_few(
  search: Search,
  choices: [Choice],
  steps: [Step],
  losses: [u64],
  hops: [Hop],
) {
  require are_made(search, choices, steps, losses)
    and are_placed(search, choices, steps, hops)
    and are_chained(search, choices, steps)
  claim steps.size < 1 << 32 and hops.size < 1 << 32

  choices_are_few(search, choices[1..])
}

proof fn step_is_added(routes: Routes, choice: Choice, steps: [Step], losses: [u64], hops: [Hop]) {
  spec search = routes.search
  spec last = routes.steps.size
  spec choices = routes.choices + [choice]

  require has_one_more(routes.steps, steps)
    and losses.size == steps.size
    and routes.losses.is_prefix_of(losses)
  require is_made(search, choice, steps[last], losses[last])
  require steps[last].first_hop == routes.hops.size and hops == routes.hops + search.hops_of(choice)

  claim are_made(search, choices, steps, losses) and are_placed(search, choices, steps, hops)
  claim every count in 0..=last {
    if are_linked(search, routes.choices, routes.steps, count) {
      are_linked(search, choices, steps, count)
    }
  } by {
    prove every at in 0..count { is_linked(search, choices, at, steps[at], count) } by {
      prove is_linked(search, routes.choices, at, routes.steps[at], count)
    }
  }

  prove hops == search.hops(choices[1..]) by { parts_add_up(search, routes.choices[1..], [choice]) }

  prove every at in 1..steps.size { steps[at].first_hop == search.hops(choices[1..at]).size } by {
    prove choices[1..at] == routes.choices[1..at]
  }
}

proof fn best_is_added(routes: Routes, best: Choice, steps: [Step], best_steps: Map<Fork, u32>) {
  spec search = routes.search
  spec last = routes.steps.size
  spec choices = routes.choices + [best]

  require steps.size == last + 1
    and routes.steps.is_prefix_of(steps)
    and steps[last].alternative == finish
  require best.item >= 0
    and best.item == best_item(search.timing, best.fork)
    and not routes.best_steps.has(best.fork)
  require best_steps.get(best.fork) == u32(last)
  require every fork: Fork {
    fork == best.fork or best_steps.get(fork) == routes.best_steps.get(fork)
  }

  require search.next(best).item < 0 or routes.forks.is_due(best.fork, search.next(best).item)

  claim are_chained(search, choices, steps)
  claim are_best(search, choices, best_steps)
  claim are_due(search, choices, steps, routes.forks, best_steps)
}

proof fn alternative_is_added(routes: Routes, step: Int, steps: [Step], forks: Forks) {
  spec search = routes.search
  spec last = routes.steps.size

  require finish < step < last and routes.steps[step].alternative == finish

  spec choice = search.next(routes.choices[step])
  spec choices = routes.choices + [choice]

  require choice.item >= 0 and steps.size == last + 1 and steps[last].alternative == finish
  require every at in 0..last {
    steps[at].alternative == if at == step { last } else { Int(routes.steps[at].alternative) }
  }

  require identical(forks.timing, routes.forks.timing)
    and forks.keeps_others(routes.forks, choice.fork)
  require search.next(choice).item < 0 or forks.is_due(choice.fork, search.next(choice).item)

  claim are_chained(search, choices, steps)
  claim are_best(search, choices, routes.best_steps)
  claim are_due(search, choices, steps, forks, routes.best_steps)

  prove routes.choices[step].item >= 0 and routes.best_steps.has(choice.fork)
  prove every at in 1..last {
    if routes.choices[at].fork == choice.fork {
      steps[at].alternative != finish
        and outranks(search.timing, choice.fork, routes.choices[at].item, choice.item)
    }
  }
}

// Whether the choices from `first` on lead to this fork, and those after the first are the best.
spec fn is_run_to(search: Search, choices: [Choice], first: Int, fork: Fork) -> Bool {
  0 < first and every at in first..choices.size {
    search.level(choices[at].fork) > search.level(fork)
      and search.route(choices[at]) == choices[at..] + search.best_route(search.resolve(fork))
  }
}

proof fn run_grows(search: Search, choices: [Choice], first: Int, fork: Fork) {
  require is_run_to(search, choices, first, fork)
    and first <= choices.size
    and search.has_fork(fork)
    and search.has_choices(fork)

  spec best = Choice { fork, item: best_item(search.timing, fork) }
  spec next = search.leg(best).next
  claim search.has_fork(next) and is_in_tail(next) == is_in_tail(fork)
  claim is_run_to(search, choices + [best], first, next)
  claim (choices + [best])[first..] + search.best_route(search.resolve(next))
    == choices[first..] + search.best_route(search.resolve(fork))

  about_after(search, best)
}

pub proof fn about_route(routes: Routes, step: Int) {
  require 0 <= step < routes.steps.size

  spec route = routes.route(step)
  claim route.size < 1 << 32 and routes.search.hops(route).size < 1 << 32

  if step == finish { return }
  route_is_a_way(routes.search, routes.choices[step])
  way_is_short(routes.search, routes.choices[step].fork, route)
}

proof fn about_run(routes: Routes, at: Int, end: Int, after: Int) {
  spec search = routes.search

  require finish < at < end <= routes.steps.size
    and routes.route(at) == routes.choices[at..end] + routes.route(after)

  spec first = routes.steps[at].first_hop
  spec count = search.hops(routes.choices[at..end]).size
  claim first + count <= routes.hops.size
    and (end < routes.steps.size or first + count == routes.hops.size)
  claim search.hops(routes.route(at))
    == routes.hops[first..first + count] + search.hops(routes.route(after))
  claim search.hops(routes.route(at)).size < 1 << 32

  about_route(routes, at)
  (before, run, rest) = (routes.choices[1..at], routes.choices[at..end], routes.choices[end..])
  prove routes.hops == search.hops(before) + search.hops(run) + search.hops(rest) by {
    parts_add_up(search, before, run)
    parts_add_up(search, before + run, rest)
  }

  prove first == search.hops(before).size
  parts_add_up(search, run, routes.route(after))
}

pub proof fn about_choice(routes: Routes, at: Int) {
  require finish < at < routes.steps.size

  spec choice = routes.choices[at]
  spec next = routes.search.next(choice).item
  claim routes.steps[at].fork == choice.fork and (next < 0 or routes.steps[at].next_item == next)
}

pub proof fn about_depth(routes: Routes, at: Int) {
  require routes.is_linked() and 0 <= at < routes.steps.size
  claim routes.steps[at].depth == routes.search.hops(routes.route(at)).size
}

proof fn run_is_ended(routes: Routes, steps: [Step], first: Int, after_run: u32) {
  spec search = routes.search

  require after_run < first <= steps.size
    and steps.size == routes.steps.size
    and are_linked(search, routes.choices, routes.steps, first)
  require every at, step in steps {
    if at < first {
      step == routes.steps[at]
    } else {
      step == Step { ..routes.steps[at], depth: step.depth, run_end: u32(steps.size), after_run }
        and step.depth == search.hops(routes.route(at)).size
        and routes.route(at) == routes.choices[at..] + routes.route(after_run)
    }
  }

  claim are_made(search, routes.choices, steps, routes.losses)
  claim are_placed(search, routes.choices, steps, routes.hops)
  claim are_chained(search, routes.choices, steps)
  claim are_due(search, routes.choices, steps, routes.forks, routes.best_steps)
  claim are_linked(search, routes.choices, steps, steps.size)
}

// What follows is about detours, each of which is known by its place in its route.

pub spec fn Routes.is_at(self, step: Int, route: [Choice], place: Int) -> Bool {
  finish < step < @choices.size and 0 <= place < route.size and @choices[step] == route[place]
}

pub spec fn loss_at(search: Search, route: [Choice], place: Int) -> Int {
  if route.get(place) is some(choice) { search.loss(choice) } else { 0 }
}

pub spec fn precedes(search: Search, route: [Choice], a: Int, b: Int) -> Bool {
  (x, y) = (loss_at(search, route, a), loss_at(search, route, b))
  x < y or (x == y and a < b)
}

// Whether there's a detour here that comes after the one that's done.
pub spec fn is_open(search: Search, route: [Choice], done: Int, place: Int) -> Bool {
  0 <= place < route.size
    and loss_at(search, route, place) < no_alternative
    and (done < 0 or precedes(search, route, done, place))
}

pub spec fn is_next(search: Search, route: [Choice], done: Int, place: Int) -> Bool {
  is_open(search, route, done, place) and every other in 0..route.size {
    not (is_open(search, route, done, other) and precedes(search, route, other, place))
  }
}

// A search of a run, whose steps are at their numbers plus the offset in the route.
spec data Scan { route: List<Choice>, done: Int, offset: Int }

spec fn Routes.is_best_until(self, best: Detour, route: [Choice], done: Int, end: Int) -> Bool {
  if best.step == finish {
    return best.loss == no_alternative
      and every other in 0..end { not is_open(@search, route, done, other) }
  }

  @is_at(best.step, route, best.place)
    and best.place < end
    and best.loss == loss_at(@search, route, best.place)
    and is_open(@search, route, done, best.place)
    and every other in 0..end {
      not (is_open(@search, route, done, other) and precedes(@search, route, other, best.place))
    }
}

proof fn run_is_in_route(
  routes: Routes,
  run: Int,
  first: Int,
  reached: Int,
  previous: Int,
  done: Int,
) {
  spec route = routes.route(first)

  require routes.is_linked() and finish < run < routes.steps.size
  require 0 <= reached <= route.size and routes.route(run) == route[reached..]
  require if previous == finish { done == -1 } else { routes.is_at(previous, route, done) }

  spec step = routes.steps[run]
  spec offset = reached - run
  claim step.after_run < run < step.run_end <= routes.steps.size
    and offset + step.run_end <= route.size
  claim routes.route(step.after_run) == route[offset + step.run_end..]
  claim every at in run..step.run_end {
    routes.is_at(at, route, at + offset)
      and routes.losses[at] == loss_at(routes.search, route, at + offset)
  }

  claim if run <= previous < step.run_end {
    done == previous + offset
  } else {
    not reached <= done < offset + step.run_end
  }

  prove every at in run..step.run_end { routes.is_at(at, route, at + offset) }

  if run <= previous < step.run_end {
    route_is_a_way(routes.search, routes.choices[first])
    way_descends(routes.search, routes.choices[first].fork, route)
  } else if reached <= done < offset + step.run_end {
    prove routes.choices[done - offset] == routes.choices[previous]
  }
}
