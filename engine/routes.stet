// Remembers the parts of paths that have been traced, so that other paths can share them.
//
// A path is traced from its chosen node back to a start, which is its head, and then from that node
// on to an end, which is its tail. A step is one choice at one fork. The route from a step is that
// step and then the best choice at each fork that follows.

part proofs/routes

import ./forks {
  Fork, Forks, about_best_two, about_neighbors, are_neighbors, best_item, best_two, fork_at,
  is_in_tail, outranks,
}
import ./network { about_node, about_position, about_slot }
import ./ranking { Entry, no_choice }
import ./walks { Direction }
import ./ways {
  Choice, Hop, Search, about_after, choices_are_few, no_alternative, parts_add_up, route_is_a_way,
  way_descends, way_is_short,
}

// Steps that were traced together form a run. They lie side by side, and so do their hops.
pub data Step {
  fork: Fork,
  next_item: u32,        // The next best choice at the same fork.
  alternative: u32 = 0,  // The step that makes that choice, once it has been traced.
  first_hop: u32,
  depth: u32 = 0,  // The number of hops in the route from this step.
  run_end: u32 = 0,
  after_run: u32 = 0,  // The step at which the route goes on.
}

// Every route stops at this step, which does nothing.
pub const finish: u32 = 0

pub type Routes {
  pub readonly search: Search,
  forks: Forks,
  pub readonly steps: List<Step>,
  losses: List<u64>,  // How much shorter a route gets by taking each step's alternative.
  hops: List<Hop> = [],
  best_steps: Map<Fork, u32>,                     // The step that makes each fork's best choice.
  pub readonly tail: u32 = finish,                // The step that follows each head.
  pub readonly choices: ProofOnly<List<Choice>>,  // The one that each step makes.
}
  claim identical(@forks.timing, @search.timing)
  claim 0 < @steps.size < 1 << 32 and @losses.size == @steps.size and @choices.size == @steps.size
  claim are_made(@search, @choices, @steps, @losses)
  claim are_placed(@search, @choices, @steps, @hops)
  claim are_chained(@search, @choices, @steps)
  claim are_best(@search, @choices, @best_steps)
  claim are_due(@search, @choices, @steps, @forks, @best_steps)

pub fn Routes.new(search: Search) -> Routes {
  claim identical(result.search, search) and result.is_linked()

  Routes {
    search,
    forks: Forks.new(search.timing),
    steps: [Step { fork: :ends, next_item: 0, first_hop: 0 }],
    losses: [no_alternative],
    best_steps: Map(),
    choices: proof_only([Choice { fork: :ends, item: 0 }]),
  }
}

// Traces the tightest path, and returns its first step.
pub fn Routes.trace_tightest(edit self) -> u32 {
  proved require @is_linked() and @search.has_paths()
  claim @extends(old self) and @is_linked() and @has_tail()
  claim result < @steps.size
    and @route(result) == @search.best_route(@search.resolve(@search.first_fork()))
  claim never panics

  @tail = finish  // A path that's traced from an end has no tail.
  node = @search.through else return @trace(@steps.size, :ends)
  @tail = @trace(@steps.size, fork_at(@search.timing, :backward, node))
  @trace(@steps.size, fork_at(@search.timing, :forward, node))
}

// The step that makes the next best choice at this step's fork, which has to have one.
pub fn Routes.alternative(edit self, step: u32) -> u32 {
  proved require @is_linked() and @has_tail() and finish < step < @steps.size
  spec next = (old @search).next((old @choices)[step])
  proved require next.item >= 0
  claim @extends(old self) and @is_linked() and @has_tail()
  claim result < @steps.size and @route(result) == @search.route(next)
  claim never panics

  if @steps[step].alternative != finish { return @steps[step].alternative }

  first = @steps.size
  fork = @add_alternative(step)
  proof about_after(@search, next)
  @trace(first, fork)
}

// Asks for the memory that `alternative` will read first.
pub fn Routes.prefetch_alternative(self, step: u32) {
  proved require finish < step < @steps.size
  claim never panics

  Step { fork, alternative, .. } = @steps[step]
  if alternative != finish { return @steps.prefetch(alternative) }
  if fork is :inputs(direction, position) {
    @search.timing.network.inputs(direction).prefetch_by_guess(position)
  }
}

// Goes on with the run that begins at `first`. It makes the best choices from this fork, until the
// route ends or joins one that's known. Returns the route's first step.
fn Routes.trace(edit self, first: Int, next_fork: Fork) -> u32 {
  proved require 0 < first <= @steps.size and are_linked(@search, @choices, @steps, first)
  proved require @search.has_fork(next_fork)
    and (is_in_tail(next_fork) or (@has_tail() and @tail < first))
  proved require is_run_to(@search, @choices, first, next_fork)
  claim @extends(old self) and @is_linked() and @tail == old @tail and result < @steps.size
  claim @route(result) == (old @choices)[first..] + @search.best_route(@search.resolve(next_fork))
  claim never panics

  var fork = next_fork, after_run = if is_in_tail(fork) { finish } else { @tail }
  loop {
    invariant @extends(old self)
      and @tail == old @tail
      and are_linked(@search, @choices, @steps, first)
    invariant @search.has_fork(fork) and is_in_tail(fork) == is_in_tail(next_fork)
    invariant after_run == if is_in_tail(fork) { finish } else { @tail }
    invariant is_run_to(@search, @choices, first, fork)
    invariant @choices[first..] + @search.best_route(@search.resolve(fork))
      == (old @choices)[first..] + @search.best_route(@search.resolve(next_fork))
    decreases @search.level(fork)

    if @best_steps.get(fork) is some(known) {
      after_run = known
      break
    }

    spec earlier = @choices
    next = @add_best(fork) else break
    proof run_grows(@search, earlier, first, fork)
    fork = next
  }

  prove after_run < first and @route(after_run) == @search.best_route(@search.resolve(fork))
  @end_run(first, after_run)
  if first == @steps.size { after_run } else { u32(first) }
}

// Adds a step for the best choice at a new fork, if it has any, and returns the next fork.
inline fn Routes.add_best(edit self, fork: Fork) -> Fork? {
  proved require @search.has_fork(fork) and not @best_steps.has(fork)
  spec best = Choice { fork, item: best_item(old @search.timing, fork) }
  claim (result is not none) == @search.has_choices(fork)
  claim if result is some(next) {
    @has_added(old self, best) and next == @search.leg(best).next
  } else {
    identical(self, old self)
  }

  claim never panics

  (taken, second) = best_two(@search.timing, fork)
  proof about_best_two(@forks, fork, taken, second)
  if taken == no_choice { return none }

  @best_steps[fork] = u32(@steps.size)
  proof steps_are_few(@search, @choices, @steps, @losses, @hops)
  next = add_step(@search, fork, taken, second, edit @steps, edit @losses, edit @hops)
  @choices = proof_only(@choices + [best])
  proof step_is_added(old self, best, @steps, @losses, @hops)
  proof best_is_added(old self, best, @steps, @best_steps)
  proof steps_are_few(@search, @choices, @steps, @losses, @hops)
  next
}

// Adds a step for the choice after this step's, and returns the next fork.
inline fn Routes.add_alternative(edit self, step: u32) -> Fork {
  proved require finish < step < @steps.size and @steps[step].alternative == finish
  spec choice = (old @search).next((old @choices)[step])
  proved require choice.item >= 0
  claim @has_added(old self, choice) and result == @search.leg(choice).next
  claim never panics

  Step { fork, next_item, .. } = @steps[step]
  prove is_made(@search, @choices[step], @steps[step], @losses[step])
  proof steps_are_few(@search, @choices, @steps, @losses, @hops)
  (taken, following) = @forks.advance(fork, next_item)
  proof about_neighbors(@search.timing, fork, taken, following)
  @steps[step].alternative = u32(@steps.size)
  next = add_step(@search, fork, taken, following, edit @steps, edit @losses, edit @hops)
  @choices = proof_only(@choices + [choice])
  proof step_is_added(old self, choice, @steps, @losses, @hops)
  proof alternative_is_added(old self, step, @steps, @forks)
  proof steps_are_few(@search, @choices, @steps, @losses, @hops)
  next
}

inline fn add_step(
  search: Search,
  fork: Fork,
  taken: Entry,
  next: Entry,
  edit steps: List<Step>,
  edit losses: List<u64>,
  edit hops: List<Hop>,
) -> Fork {
  proved require search.has_fork(fork)
    and are_neighbors(search.timing, fork, taken, next)
    and hops.size < 1 << 32
  spec choice = Choice { fork, item: taken.item }
  claim result == search.leg(choice).next and hops == old hops + search.hops_of(choice)
  claim steps.size == old steps.size + 1 and (old steps).is_prefix_of(steps)
  claim losses.size == old losses.size + 1 and (old losses).is_prefix_of(losses)
  claim is_made(search, choice, steps[old steps.size], losses[old losses.size])
  claim steps[old steps.size].first_hop == old hops.size
    and steps[old steps.size].alternative == finish
  claim never panics

  steps.push(Step { fork, next_item: next.item, first_hop: u32(hops.size) })
  losses.push(
    if next == no_choice { no_alternative } else { u64(i128(taken.length) - next.length) }
  )
  follow(search, fork, taken.item, edit hops)
}

// Adds the hops of a choice, and says where the trace goes on.
inline fn follow(search: Search, fork: Fork, item: Int, edit hops: List<Hop>) -> Fork {
  spec choice = Choice { fork, item }
  proved require search.is_choice(choice)
  claim result == search.leg(choice).next and hops == old hops + search.hops_of(choice)
  claim never panics

  network = search.timing.network
  match fork {
    :ends => :inputs(:forward, search.timing.ends.positions[item])
    :inputs(direction, position) => follow_input(search, direction, position, item, edit hops)
    :strands(direction, number) => follow_strand(search, direction, number, item, true, edit hops)
    :job(direction, node) => {
      proof about_node(network, node)
      seat = network.seat_of_node(node) else panic("a job has a seat")
      follow_strand(search, direction, seat.bundle, seat.strand, false, edit hops)
    }
  }
}

inline fn follow_input(
  search: Search,
  direction: Direction,
  position: u32,
  slot: Int,
  edit hops: List<Hop>,
) -> Fork {
  spec choice = Choice { fork: :inputs(direction, position), item: slot }
  proved require search.is_choice(choice)
  claim result == search.leg(choice).next and hops == old hops + search.hops_of(choice)
  claim never panics

  network = search.timing.network
  proof about_slot(network, direction, position, slot)
  inputs = network.inputs(direction)
  other = inputs.other(slot)
  proof about_position(network, other)
  if network.bundle_at(other) is some(bundle) { return :strands(direction, bundle) }

  proof ways.input_is_sound(search, direction, position, slot, 0)
  hop = Hop { edge: u32(inputs.edge(slot)), node: network.nodes[other] }
  prove search.hops_of(choice) == [hop]
  hops.push(hop)
  :inputs(direction, u32(other))
}

// A route from a job takes only the far half of its strand.
inline fn follow_strand(
  search: Search,
  direction: Direction,
  number: Int,
  at: Int,
  is_whole: Bool,
  edit hops: List<Hop>,
) -> Fork {
  proved require 0 <= number < search.timing.network.bundles.size
  proved require 0 <= at < search.timing.network.bundles[number].strands.size
  spec leg = search.strand_leg(direction, number, at, is_whole)
  claim result == leg.next and hops == old hops + leg.edges.map(edge => search.hop(direction, edge))
  claim never panics

  network = search.timing.network
  bundle = network.bundles[number]
  strand = bundle.strands[at]
  (near, far, node) = match direction {
    :forward => (strand.last_edge, strand.first_edge, bundle.from)
    :backward => (strand.first_edge, strand.last_edge, bundle.to)
  }

  if is_whole and bundle.jobs.get(at) is some(job) {
    hops.push(Hop { edge: near, node: u32(job.node) })
  }

  hops.push(Hop { edge: far, node: u32(node) })
  :inputs(direction, network.positions[node])
}

// Tells the steps from `first` on where their run ends, and where the route goes on.
inline fn Routes.end_run(edit self, first: Int, after_run: u32) {
  proved require after_run < first <= @steps.size and are_linked(@search, @choices, @steps, first)
  proved require every step in first..@steps.size {
    @route(step) == @choices[step..] + @route(after_run)
  }

  claim identical(@search, old @search)
    and @choices == old @choices
    and @tail == old @tail
    and @is_linked()
  claim never panics

  run_end = u32(@steps.size)
  last_hop = @hops.size + @steps[after_run].depth
  prove every at in first..@steps.size {
    last_hop - @steps[at].first_hop == @search.hops(@route(at)).size
      and @search.hops(@route(at)).size < 1 << 32
  } by {
    about_run(self, at, run_end, after_run)
  }

  for at in first..@steps.size {
    step = @steps[at]
    @steps[at] = Step { ..step, depth: u32(last_hop - step.first_hop), run_end, after_run }
  }

  proof run_is_ended(old self, @steps, first, after_run)
}

// The hops of the route from a step, as far as the end of its run.
pub inline fn Routes.run_hops(self, run: u32) -> [Hop] {
  proved require @is_linked() and finish < run < @steps.size
  claim @steps[run].after_run < run
    and @search.hops(@route(run)) == result + @search.hops(@route(@steps[run].after_run))
  claim never panics

  step = @steps[run]
  proof about_run(self, run, step.run_end, step.after_run)
  @hops.prefetch(step.first_hop)
  @losses.prefetch(run)  // The search for the next path reads these.
  @hops[step.first_hop..Int(step.first_hop) + (step.depth - @steps[step.after_run].depth)]
}

// A step at which a path can leave a route, and how much that adds to its slack.
pub data Detour { step: u32, loss: u64, place: ProofOnly<Int> }

// Lists the detours from a route, least loss first. Given `finish` it returns the first of them,
// and given one's step it returns the next, with the further loss that it brings. For the proofs,
// `done` is that step's place in the route, or -1.
pub fn Routes.next_detour(self, first: u32, previous: u32, done: ProofOnly<Int>) -> Detour? {
  spec route = @route(first)
  proved require @is_linked() and first < @steps.size
  proved require if previous == finish {
    done == -1
  } else {
    @is_at(previous, route, done) and is_open(@search, route, -1, done)
  }

  claim if result is some(detour) {
    @is_at(detour.step, route, detour.place)
      and is_next(@search, route, done, detour.place)
      and detour.loss == loss_at(@search, route, detour.place) - loss_at(@search, route, done)
  } else {
    every at in 0..route.size { not is_open(@search, route, done, at) }
  }

  claim never panics

  proof about_route(self, first)
  lost = if previous == finish { 0 } else { @losses[previous] }
  prove lost == loss_at(@search, route, done)

  // Equal losses are listed in the route's order, so up to the previous step they've all been used.
  var least = if previous == finish { 0 } else { lost + 1 }
  var best = Detour { step: finish, loss: no_alternative, place: proof_only(-1) }, run = first
  spec var reached = 0
  while run != finish {
    // The first `reached` choices of the route have been searched.
    invariant run < @steps.size and 0 <= reached <= route.size and @route(run) == route[reached..]
    invariant least == lost + Int(reached <= done) and @is_best_until(best, route, done, reached)
    decreases run

    Step { run_end, after_run, .. } = @steps[run]
    spec offset = reached - run
    proof run_is_in_route(self, run, first, reached, previous, done)
    if run <= previous < run_end {
      @improve(edit best, run, previous + 1, least, proof_only(Scan { route, done, offset }))
      (run, least) = (previous + 1, lost)
    }

    @improve(edit best, run, run_end, least, proof_only(Scan { route, done, offset }))
    spec reached = offset + run_end
    run = after_run
  }

  if best.step == finish { none } else { Detour { ..best, loss: best.loss - lost } }
}

inline fn Routes.improve(
  self,
  edit best: Detour,
  start: Int,
  end: Int,
  least: u64,
  scan: ProofOnly<Scan>,
) {
  proved require finish < start <= end <= @steps.size and scan.route.size < 1 << 32
  proved require every step in start..end {
    @is_at(step, scan.route, step + scan.offset)
      and @losses[step] == loss_at(@search, scan.route, step + scan.offset)
      and is_open(@search, scan.route, scan.done, step + scan.offset)
        == (least <= @losses[step] < no_alternative)
  }

  proved require @is_best_until(best, scan.route, scan.done, start + scan.offset)
  claim @is_best_until(best, scan.route, scan.done, end + scan.offset)
  claim never panics

  for at, loss in @losses[start..end] {
    if (least <= loss) & (loss < best.loss) {
      best = Detour { step: u32(start + at), loss, place: proof_only(start + at + scan.offset) }
    }
  }
}
