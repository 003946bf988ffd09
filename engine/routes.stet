// Remembers the parts of paths that have been traced, so that other paths can share them.
//
// A path is traced from its chosen node back to a start, which is its head, and then from that node
// on to an end, which is its tail. A step is one choice at one fork. The route from a step is that
// step and then the best choice at each fork that follows.

import ./forks { Fork, Forks, best_two, fork_at, is_in_tail, no_choice }
import ./ranking { Entry }
import ./timing { Timing }
import ./walks { Direction }

// An edge, and the node that the trace reaches by it.
pub data Hop { edge: u32, node: u32 }

// Steps that were traced together form a run. They lie side by side, and so do their hops.
pub data Step {
  fork: Fork,
  next_item: u32,        // The next best choice at the same fork.
  alternative: u32 = 0,  // The step that makes that choice, once it has been traced.
  first_hop: u32,
  depth: u32 = 0,  // The number of hops in the route from this step.
  run_end: u32 = 0,
  after_run: u32 = 0,  // The step at which the route goes on.
}

// Every route stops at this step, which does nothing.
pub const finish: u32 = 0

// This is the loss of a step that makes its fork's last choice. A real loss is below 3 * 2^62.
const no_alternative = u64.max_value()

pub type Routes {
  timing: read Timing,
  forks: Forks,
  pub readonly steps: List<Step>,
  losses: List<u64>,  // How much shorter a route gets by taking each step's alternative.
  hops: List<Hop> = [],
  best_steps: Map<u32, u32>,        // The step that makes the best choice, by position.
  pub readonly tail: u32 = finish,  // The step that follows each head.
}

pub fn Routes.new(timing: Timing) -> Routes {
  Routes {
    timing,
    forks: Forks.new(timing),
    steps: [Step { fork: :ends, next_item: 0, first_hop: 0 }],
    losses: [no_alternative],
    best_steps: Map(),
  }
}

// Traces the tightest path of a plan that has one, and returns its first step.
pub fn Routes.trace_from_ends(edit self) -> u32 { @trace_best(:ends) }

// Traces the tightest path through a node, and returns its first step.
pub fn Routes.trace_through(edit self, node: Int) -> u32 {
  @tail = @trace_best(fork_at(@timing, :backward, node))
  @trace_best(fork_at(@timing, :forward, node))
}

fn Routes.trace_best(edit self, fork: Fork) -> u32 { @trace(fork, best_two(@timing, fork)) }

// The step that makes the next best choice at this step's fork, which has to have one.
pub fn Routes.alternative(edit self, step: u32) -> u32 {
  Step { fork, next_item, alternative, .. } = @steps[step]
  if alternative != finish { return alternative }

  traced = @trace(fork, @forks.advance(fork, next_item))
  @steps[step].alternative = traced
  traced
}

// Asks for the memory that `alternative` will read first.
pub fn Routes.prefetch_alternative(self, step: u32) {
  Step { fork, alternative, .. } = @steps[step]
  if alternative != finish { return @steps.prefetch(alternative) }
  if fork is :inputs(direction, position) {
    @timing.network.inputs(direction).prefetch_by_guess(position)
  }
}

// Makes the first of these choices at a fork, and then the best ones, until the route ends or joins
// one that's known. Returns the route's first step. A route from a job begins halfway along its
// strand.
fn Routes.trace(edit self, first_fork: Fork, first_choices: (Entry, Entry)) -> u32 {
  first = @steps.size
  var fork = first_fork, choices = first_choices
  var after_run = if is_in_tail(fork) { finish } else { @tail }
  while choices.0 != no_choice {
    (taken, next) = choices
    @steps.push(Step { fork, next_item: next.item, first_hop: u32(@hops.size) })
    @losses.push(
      if next == no_choice { no_alternative } else { u64(i128(taken.length) - next.length) }
    )

    (direction, position) = @follow(fork, taken.item)
    best = @best_steps.get_or_insert(u32(position), u32(@steps.size))
    if best != @steps.size {
      after_run = best
      break
    }

    fork = match @timing.network.bundle_at(position) {
      some(bundle) => :strands(direction, bundle)
      none => :inputs(direction, u32(position))
    }

    choices = best_two(@timing, fork)
    if choices.0 == no_choice { @best_steps[u32(position)] = after_run }
  }

  run_end = u32(@steps.size)
  last_hop = @hops.size + @steps[after_run].depth
  for edit step in @steps[first..] {
    step = Step { ..step, depth: u32(last_hop - step.first_hop), run_end, after_run }
  }

  if first == run_end { after_run } else { u32(first) }
}

// Adds the hops of a choice, and says where the trace goes on.
inline fn Routes.follow(edit self, fork: Fork, item: Int) -> (Direction, Int) {
  network = @timing.network
  match fork {
    :ends => (:forward, network.first_end + item)
    :inputs(direction, _) => {
      inputs = network.inputs(direction)
      other = inputs.other(item)
      if network.bundle_at(other) is none {
        @hops.push(Hop { edge: u32(inputs.edge(item)), node: network.nodes[other] })
      }

      (direction, other)
    }
    :job(direction, job) => {
      seat = network.seat_of_node(job) else panic("a job has a seat")
      bundle = network.bundles[seat.bundle]
      strand = bundle.strands[seat.strand]
      (edge, node) = if direction is :forward {
        (strand.first_edge, bundle.from)
      } else {
        (strand.last_edge, bundle.to)
      }

      @hops.push(Hop { edge, node: u32(node) })
      (direction, network.positions[node])
    }
    :strands(direction, number) => {
      bundle = network.bundles[number]
      strand = bundle.strands[item]
      (near, far, node) = match direction {
        :forward => (strand.last_edge, strand.first_edge, bundle.from)
        :backward => (strand.first_edge, strand.last_edge, bundle.to)
      }

      if bundle.jobs.get(item) is some(job) { @hops.push(Hop { edge: near, node: u32(job.node) }) }

      @hops.push(Hop { edge: far, node: u32(node) })
      (direction, network.positions[node])
    }
  }
}

// Calls `visit` with the first `count` hops of the route from a step, a run at a time.
pub inline fn Routes.each_run(self, first: u32, count: Int, visit: fn([Hop])) {
  var run = first, left = count
  while left > 0 {
    step = @steps[run]
    @hops.prefetch(step.first_hop)
    @losses.prefetch(run)  // The search for the next path reads these.
    size = min(left, step.depth - @steps[step.after_run].depth)
    visit(@hops[step.first_hop..step.first_hop + size])
    (run, left) = (step.after_run, left - size)
  }
}

// A step at which a path can leave a route, and how much that adds to its slack.
pub data Detour { step: u32, loss: u64 }

// Lists the detours from a route, least loss first. Given `finish` it returns the first of them,
// and given one's step it returns the next, with the further loss that it brings.
pub fn Routes.next_detour(self, first: u32, previous: u32) -> Detour? {
  lost = if previous == finish { 0 } else { @losses[previous] }

  // Equal losses are listed in the route's order, so up to the previous step they've all been used.
  var least = if previous == finish { 0 } else { lost + 1 }
  var best = Detour { step: finish, loss: no_alternative }, run = first
  while run != finish {
    Step { run_end, after_run, .. } = @steps[run]
    if run <= previous < run_end {
      @improve(edit best, run, previous, least)
      (run, least) = (previous + 1, lost)
    }

    @improve(edit best, run, run_end, least)
    run = after_run
  }

  if best.step == finish { none } else { Detour { step: best.step, loss: best.loss - lost } }
}

inline fn Routes.improve(self, edit best: Detour, start: Int, end: Int, least: u64) {
  for at, loss in @losses[start..end] {
    if (least <= loss) & (loss < best.loss) { best = Detour { step: u32(start + at), loss } }
  }
}
