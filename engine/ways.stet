// What a list of paths searches. A way is the list of choices that a trace makes, from fork to
// fork. The lemmas in proofs/ways.stet show that whole ways and wanted paths stand for each other.

part proofs/ways, proofs/choices

import ./answers { Path, is_path, total_delay }
import ./forks { Fork, best_is_best, best_item, is_fork, is_in_tail, is_item, length_of, next_item }
import ./network {
  about_bundle, about_edge, about_node, about_plan_edge, about_position, about_row, about_slot,
  about_strand, edge_moves_on, link_has_a_slot,
}
import ./plan { Plan, is_edge, is_node }
import ./ranking { top_is_best }
import ./seating { bundled }
import ./timing {
  Timing, about_end, about_position_length, about_stand_in, end_is_ranked, length_is_reached,
  link_is_no_longer,
}
import ./walks {
  Direction, arrival, enters, halves_make_a_path, is_origin, is_route, route_length, source_of,
  splits, stop_at, target_of,
}

// The paths through a node, or if there's none, all of the plan's.
pub type Search { pub readonly timing: read Timing, pub readonly through: Int? }
  claim if @through is some(node) { is_node(@timing.network.plan, node) }

pub fn Search.new(timing: Timing, through: Int?) -> Search {
  proved require if through is some(node) { is_node(timing.network.plan, node) }
  claim identical(result.timing, timing) and result.through == through

  Search { timing, through }
}

// An edge, and the node that the trace reaches by it.
pub data Hop { edge: u32, node: u32 }

// The rest of this file is for proofs, and is never compiled.

pub spec fn Search.plan(self) -> Plan { @timing.network.plan }

// A trace goes out from a hub, which is the chosen node, or else an end.
pub spec fn Search.is_hub(self, node: Int) -> Bool {
  if @through is some(chosen) { return node == chosen }
  0 <= node < @plan().nodes.size and @plan().nodes[node].deadline is not none
}

pub spec fn Search.is_wanted(self, path: Path) -> Bool {
  is_path(@plan(), path) and any node in path.nodes { @is_hub(node) }
}

pub spec data Choice { fork: Fork, item: Int }

pub spec fn Search.is_choice(self, choice: Choice) -> Bool {
  @has_fork(choice.fork) and is_item(@timing, choice.fork, choice.item)
}

pub spec fn Search.has_fork(self, fork: Fork) -> Bool {
  is_fork(@timing, fork) and match fork {
    :ends => @through is none
    :job(_, node) => @through == Int(node)
    else => true
  }
}

pub spec fn direction_of(fork: Fork) -> Direction {
  if is_in_tail(fork) { :backward } else { :forward }
}

pub spec fn Search.fork_of(self, direction: Direction, node: Int) -> Fork {
  position = @timing.network.positions.get(node) else 0
  if position < bundled {
    :inputs(direction, position)
  } else {
    :job(direction, u32.of(node) else 0)
  }
}

// The plan's edges that a choice takes, from the hub outward, and the fork that they lead to.
pub spec data Leg { edges: List<Int>, next: Fork }

pub spec fn Search.leg(self, choice: Choice) -> Leg {
  opaque
  net = @timing.network
  nowhere = Leg { edges: [], next: :ends }
  match choice.fork {
    :ends => Leg { edges: [], next: :inputs(:forward, u32(@timing.ends.position(choice.item))) }
    :inputs(direction, _) => {
      other = net.inputs(direction).other_at(choice.item)
      node = net.nodes.get(other) else return nowhere
      if node >= net.plan.nodes.size {
        return Leg { edges: [], next: :strands(direction, u32(node - net.plan.nodes.size)) }
      }

      Leg {
        edges: [net.inputs(direction).edge_at(choice.item)],
        next: :inputs(direction, u32(other)),
      }
    }
    :strands(direction, number) => @strand_leg(direction, number, choice.item, true)
    :job(direction, node) => {
      if node >= net.positions.size { return nowhere }
      seat = net.seat_of_node(node) else return nowhere
      @strand_leg(direction, seat.bundle, seat.strand, false)
    }
  }
}

pub spec fn Search.strand_leg(
  self,
  direction: Direction,
  number: Int,
  at: Int,
  is_whole: Bool,
) -> Leg {
  bundle = @timing.network.bundles.get(number) else return Leg { edges: [], next: :ends }
  strand = bundle.strands.get(at) else return Leg { edges: [], next: :ends }
  (near, far, node) = match direction {
    :forward => (Int(strand.last_edge), Int(strand.first_edge), bundle.from)
    :backward => (Int(strand.first_edge), Int(strand.last_edge), bundle.to)
  }

  Leg {
    edges: if is_whole and near != far { [near, far] } else { [far] },
    next: @fork_of(direction, node),
  }
}

pub spec fn Search.has_choices(self, fork: Fork) -> Bool { best_item(@timing, fork) >= 0 }

// Where the tail begins, if it has any edges.
pub spec fn Search.tail_fork(self) -> Fork? {
  node = @through else return none
  fork = @fork_of(:backward, node)
  if @has_choices(fork) { fork } else { none }
}

// A trace that reaches a start goes on to the tail, and one that reaches an end is over.
pub spec fn Search.resolve(self, fork: Fork) -> Fork? {
  if @has_choices(fork) { fork } else if is_in_tail(fork) { none } else { @tail_fork() }
}

pub spec fn Search.after(self, choice: Choice) -> Fork? {
  opaque
  @resolve(@leg(choice).next)
}

pub spec fn Search.first_fork(self) -> Fork {
  if @through is some(node) { @fork_of(:forward, node) } else { :ends }
}

// Whether these choices lead from a fork to the end of the trace.
pub spec fn Search.is_way(self, from: Fork?, way: [Choice]) -> Bool {
  decreases way.size

  first = way.first() else return from is none
  from == first.fork and @is_choice(first) and @is_way(@after(first), way[1..])
}

pub spec fn Search.is_whole(self, way: [Choice]) -> Bool {
  @has_paths() and @is_way(@resolve(@first_fork()), way)
}

pub spec fn Search.has_paths(self) -> Bool { @through is not none or @timing.ends.size() > 0 }

// A way's edges in one direction. Forward they're its head, and backward its tail.
pub spec fn Search.half(self, direction: Direction, way: [Choice]) -> [Int] {
  decreases way.size

  first = way.first() else return []
  rest = @half(direction, way[1..])
  if direction_of(first.fork) == direction { @leg(first).edges + rest } else { rest }
}

pub spec fn Search.hop(self, direction: Direction, edge: Int) -> Hop {
  node = if @plan().edges.get(edge) is some(found) { source_of(found, direction) } else { 0 }
  Hop { edge: u32.of(edge) else 0, node: u32.of(node) else 0 }
}

pub spec fn Search.hops_of(self, choice: Choice) -> [Hop] {
  opaque
  @leg(choice).edges.map(edge => @hop(direction_of(choice.fork), edge))
}

pub spec fn Search.hops(self, way: [Choice]) -> [Hop] {
  decreases way.size

  first = way.first() else return []
  @hops_of(first) + @hops(way[1..])
}

// How much slack a choice adds to that of its fork's best.
pub spec fn Search.regret(self, choice: Choice) -> Int {
  length_of(@timing, choice.fork, best_item(@timing, choice.fork))
    - length_of(@timing, choice.fork, choice.item)
}

pub spec fn Search.regrets(self, way: [Choice]) -> Int {
  decreases way.size

  first = way.first() else return 0
  @regret(first) + @regrets(way[1..])
}

pub spec fn Search.least_slack(self) -> Int {
  node = @through else return -@timing.ends.length(@timing.ends.top())
  -(@timing.length(:forward, node) + @timing.length(:backward, node))
}

pub spec fn Search.slack(self, way: [Choice]) -> Int { @least_slack() + @regrets(way) }

pub spec fn Search.hub(self, way: [Choice]) -> Int {
  if @through is some(node) { return node }
  first = way.first() else return 0
  @timing.network.nodes.get(@timing.ends.position(first.item)) else 0
}

// Whether this is the path that a whole way stands for.
pub spec fn Search.spells(self, way: [Choice], path: Path) -> Bool {
  opaque
  is_path(@plan(), path) and splits(path, @hub(way), @half(:forward, way), @half(:backward, way))
}

// This falls with each choice.
pub spec fn Search.level(self, fork: Fork) -> Int {
  opaque

  claim result > 0 and (result < 1 << 33) == is_in_tail(fork) and result <= 1 << 35
  claim fork is not :ends or result == 1 << 35

  net = @timing.network
  rank = match fork {
    :ends => 0
    :inputs(_, position) => net.lineup.rank_at(position)
    :strands(_, bundle) => Int(net.positions.get(net.plan.nodes.size + bundle) else 0)
    :job(_, node) => net.rank(node)
  }

  if fork is :ends {
    1 << 35
  } else if is_in_tail(fork) {
    (1 << 32) - rank
  } else {
    (1 << 33) + rank
  }
}

pub spec fn Search.level_at(self, at: Fork?) -> Int {
  if at is some(fork) { @level(fork) } else { 0 }
}

// The way that makes this choice, and then the best ones.
pub spec fn Search.route(self, choice: Choice) -> [Choice] {
  decreases @level(choice.fork)
  claim result.size > 0 and result[0] == choice

  fork = @after(choice) else return [choice]
  if @level(fork) >= @level(choice.fork) { return [choice] }
  [choice] + @route(Choice { fork, item: best_item(@timing, fork) })
}

pub spec fn Search.best_route(self, from: Fork?) -> [Choice] {
  fork = from else return []
  @route(Choice { fork, item: best_item(@timing, fork) })
}

pub spec fn Search.next(self, choice: Choice) -> Choice {
  Choice { fork: choice.fork, item: next_item(@timing, choice.fork, choice.item) }
}

// This is the loss of a fork's last choice. A real loss is smaller.
pub const no_alternative = u64.max_value()

// How much slack it adds to make the next best choice instead.
pub spec fn Search.loss(self, choice: Choice) -> Int {
  opaque
  next = @next(choice).item
  if next < 0 { return no_alternative }
  length_of(@timing, choice.fork, choice.item) - length_of(@timing, choice.fork, next)
}
