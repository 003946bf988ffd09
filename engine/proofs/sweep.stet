// The definitions and lemmas behind the claims in sweep.stet.

part of sweep

spec fn turn_of(network: Network, direction: Direction, position: Int) -> Int {
  network.lineup.turn_at(direction, position)
}

spec fn Sweep.turn(self, position: Int) -> Int { @lineup.turn_at(@direction, position) }

spec fn Sweep.flip_of(self, position: Int) -> Int {
  if @direction is :forward { position } else { @lengths.size - 1 - position }
}

pub spec fn Sweep.follows(self, network: Network) -> Bool {
  identical(@lineup, network.lineup) and @lengths.size == network.nodes.size
}

pub spec fn Sweep.is_stale(self, position: Int) -> Bool {
  0 <= position < @lengths.size and @stale.has(@turn(position))
}

pub spec fn Sweep.has_room(self) -> Bool {
  @lineup.size == @lengths.size
    and @lineup.span() <= @stale.room()
    and every turn: Int { not @stale.has(turn) or @lineup.is_turn(@direction, turn) }
}

pub spec fn Sweep.only_noted_since(self, earlier: Sweep) -> Bool {
  @direction == earlier.direction
    and @lengths == earlier.lengths
    and identical(@lineup, earlier.lineup)
    and @last_inputs == earlier.last_inputs
    and @has_room()
}

pub spec fn is_bounded(network: Network, direction: Direction, lengths: [Int]) -> Bool {
  lengths.size == network.nodes.size
    and every position, length in lengths { length.abs() <= network.limit(direction, position) }
}

pub spec fn is_safe(network: Network, direction: Direction, lengths: [Int]) -> Bool {
  lengths.size == network.nodes.size
    and every position, length in lengths { network.allows(direction, position, length) }
}

// Whether the turns before `end` depend on none after `last`.
spec fn is_fed_by(network: Network, direction: Direction, end: Int, last: Int) -> Bool {
  every link in network.core.edges {
    if 0
        <= turn_of(network, direction, target_of(link, direction))
        < min(end, network.lineup.span()) {
      turn_of(network, direction, source_of(link, direction)) <= last
    }
  }
}

pub spec fn Sweep.fits(self, network: Network) -> Bool {
  @has_room()
    and @follows(network)
    and is_safe(network, @direction, @lengths)
    and (network.layout is :loose or are_last_inputs(network, @direction, @last_inputs))
}

spec fn are_last_inputs(network: Network, direction: Direction, last_inputs: [i32]) -> Bool {
  opaque
  network.nodes.size <= 64 * last_inputs.size
    and every word, last in last_inputs { is_fed_by(network, direction, 64 * word + 64, last) }
}

// Whether the ranked rows know of every change to a route.
pub spec fn Sweep.tracks(self, network: Network) -> Bool {
  @ranked_rows.size() == @lengths.size and @ranked_rows.tracks(network.inputs(@direction), @lengths)
}

// Whether each position that isn't settled is waiting to be recalculated.
pub spec fn Sweep.covers(self, core: Plan) -> Bool {
  every position in 0..@lengths.size {
    @is_stale(position) or is_settled(core, @direction, @lengths, position)
  }
}

pub spec fn Sweep.is_current(self, network: Network) -> Bool {
  opaque
  @fits(network)
    and is_bounded(network, @direction, @lengths)
    and @tracks(network)
    and @stale.is_empty()
    and @ranked_rows.is_caught_up()
    and every position in 0..@lengths.size {
      is_settled(network.core, @direction, @lengths, position)
    }
}

pub spec fn are_in_order(lineup: Lineup, direction: Direction, moves: [Move]) -> Bool {
  every j in 0..moves.size {
    every i in 0..j {
      lineup.turn_at(direction, moves[i].position) < lineup.turn_at(direction, moves[j].position)
    }
  }
}

pub spec fn has_move(moves: [Move], position: Int) -> Bool {
  any move in moves { move.position == position }
}

// Whether the moves are exactly the differences between two lists of lengths, in the sweep's order.
pub spec fn lists_moves(
  lineup: Lineup,
  direction: Direction,
  moves: [Move],
  before: [Int],
  after: [Int],
) -> Bool {
  before.size == after.size
    and (every move in moves {
      0 <= move.position < after.size
        and move.before == before[move.position]
        and move.before != after[move.position]
    })
    and (every position in 0..after.size {
      before[position] == after[position] or has_move(moves, position)
    })
    and are_in_order(lineup, direction, moves)
}

// Whether a route to the position has changed, and was its longest or is that long now.
spec fn is_affected(
  core: Plan,
  direction: Direction,
  before: [Int],
  after: [Int],
  position: Int,
) -> Bool {
  any link in core.edges {
    (was, now) = (walks.arrival(before, direction, link), walks.arrival(after, direction, link))
    target_of(link, direction) == position
      and was != now
      and max(was, now) >= (after.get(position) else 0)
  }
}

// Whether the stale positions before `end` have been settled, and just those that this affects
// have become stale.
spec fn Sweep.has_stepped(
  self,
  was: Sweep,
  network: Network,
  earlier: [Move],
  moves: [Move],
  end: Int,
) -> Bool {
  opaque
  @direction == was.direction
    and @fits(network)
    and earlier.is_prefix_of(moves)
    and lists_moves(network.lineup, @direction, moves[earlier.size..], was.lengths, @lengths)
    and (every position in 0..@lengths.size {
      if was.is_stale(position) and @turn(position) < end {
        is_settled(network.core, @direction, @lengths, position)
      } else {
        @lengths[position] == was.lengths[position]
      }
    })
    and (every position in 0..@lengths.size {
      @is_stale(position)
        == ((was.is_stale(position) and @turn(position) >= end)
          or is_affected(network.core, @direction, was.lengths, @lengths, position))
    })
    and every position in 0..@lengths.size { not @is_stale(position) or @turn(position) >= end }
}

spec fn Sweep.has_progressed(
  self,
  start: Sweep,
  network: Network,
  moves: [Move],
  reached: Int,
) -> Bool {
  @direction == start.direction
    and @fits(network)
    and @covers(network.core)
    and lists_moves(network.lineup, @direction, moves, start.lengths, @lengths)
    and (every move in moves { @turn(move.position) < reached })
    and every position in 0..@lengths.size { not @is_stale(position) or @turn(position) >= reached }
}

proof fn step_makes_progress(
  start: Sweep,
  was: Sweep,
  now: Sweep,
  network: Network,
  earlier: [Move],
  moves: [Move],
  reached: Int,
  end: Int,
) {
  require was.has_progressed(start, network, earlier, reached) and reached < end
  require now.has_stepped(was, network, earlier, moves, end)
  claim now.has_progressed(start, network, moves, end)

  later = moves[earlier.size..]
  prove every move in later { reached <= now.turn(move.position) < end }
}

pub spec fn length_by(lengths: [Int], inputs: Arcs, slot: Int) -> Int {
  (lengths.get(inputs.other_at(slot)) else 0) + inputs.delay_at(slot)
}

pub proof fn about_inputs(network: Network, direction: Direction, lengths: [Int], position: Int) {
  require is_safe(network, direction, lengths) and 0 <= position < lengths.size

  spec inputs = network.inputs(direction)
  spec start = inputs.start_at(position)
  spec end = inputs.end_at(position)
  claim start <= end <= inputs.slots() and 1 << 61 <= network.limit(direction, position) < 3 << 61
  claim (start == end) == is_origin(network.core.nodes[position], direction)
  claim start < end or every link in network.core.edges { target_of(link, direction) != position }
  claim every slot in start..end {
    inputs.other_at(slot) < lengths.size
      and is_int(length_by(lengths, inputs, slot))
      and (not is_bounded(network, direction, lengths)
        or length_by(lengths, inputs, slot).abs() <= network.limit(direction, position))
  } by {
    about_slot(network, direction, position, slot)
  }

  about_row(network, direction, position)
  height_is_bounded(network, position)
  if network.core.edges.find_where(link => target_of(link, direction) == position) is some(number) {
    link_has_a_slot(network, direction, number)
  }
}

pub proof fn best_slot_is_longest(
  network: Network,
  direction: Direction,
  lengths: [Int],
  position: Int,
  best: Int,
) {
  spec inputs = network.inputs(direction)

  require network.is_slot(direction, position, best)
  require every slot in inputs.start_at(position)..inputs.end_at(position) {
    length_by(lengths, inputs, slot) <= length_by(lengths, inputs, best)
  }

  claim is_longest(network.core, direction, lengths, position, length_by(lengths, inputs, best))

  about_row(network, direction, position)
  about_slot(network, direction, position, best)
  prove every number, link in network.core.edges {
    if target_of(link, direction) == position {
      walks.arrival(lengths, direction, link) <= length_by(lengths, inputs, best)
    }
  } by {
    link_has_a_slot(network, direction, number)
  }
}

proof fn inputs_bound_the_longest(
  network: Network,
  direction: Direction,
  lengths: [Int],
  position: Int,
  length: Int,
) {
  require lengths.size == network.nodes.size
    and is_longest(network.core, direction, lengths, position, length)
  require every link in network.core.edges {
    source = source_of(link, direction)
    target_of(link, direction) != position
      or (lengths.get(source) else 0).abs() <= network.limit(direction, source)
  }

  claim length.abs() <= network.limit(direction, position) < 3 << 61

  height_is_bounded(network, position)
  number = network.core.edges.find_where(
    link => target_of(link, direction) == position
      and walks.arrival(lengths, direction, link) == length
  ) else return
  about_link(network, number)
}

// Whatever lengths the later positions have, those that are settled in order are within the limits.
proof fn longest_is_bounded(
  network: Network,
  direction: Direction,
  lengths: [Int],
  position: Int,
  length: Int,
) {
  require lengths.size == network.nodes.size
    and is_longest(network.core, direction, lengths, position, length)
  require every earlier in 0..lengths.size {
    turn_of(network, direction, earlier) >= turn_of(network, direction, position)
      or is_settled(network.core, direction, lengths, earlier)
  }

  decreases max(turn_of(network, direction, position), 0)
  claim length.abs() <= network.limit(direction, position) < 3 << 61

  prove every number, link in network.core.edges {
    source = source_of(link, direction)
    if target_of(link, direction) == position {
      (lengths.get(source) else 0).abs() <= network.limit(direction, source)
    }
  } by {
    about_link(network, number)
    if target_of(link, direction) == position {
      from = source_of(link, direction)
      longest_is_bounded(network, direction, lengths, from, lengths[from])
    }
  }

  inputs_bound_the_longest(network, direction, lengths, position, length)
}

// A new length for a position settles it, and leaves the earlier ones as they were.
proof fn settling_in_order(
  network: Network,
  direction: Direction,
  lengths: [Int],
  position: Int,
  length: Int,
) {
  require lengths.size == network.nodes.size
    and is_longest(network.core, direction, lengths, position, length)

  spec after = lengths.with_item_at(position, length)
  claim is_settled(network.core, direction, after, position)
  claim every other in 0..lengths.size {
    if turn_of(network, direction, other) < turn_of(network, direction, position)
        and is_settled(network.core, direction, lengths, other) {
      is_settled(network.core, direction, after, other)
    }
  }
}

// Whether a link with at least this delay leads from the source to the target.
spec fn reaches(core: Plan, direction: Direction, source: Int, target: Int, delay: Int) -> Bool {
  any link in core.edges {
    source_of(link, direction) == source
      and target_of(link, direction) == target
      and link.delay >= delay
  }
}

spec fn can_leave(outputs: Arcs, position: Int, length: Int) -> Bool {
  0 <= position < outputs.rows()
    and outputs.start_at(position) <= outputs.end_at(position) <= outputs.slots()
    and every slot in outputs.start_at(position)..outputs.end_at(position) {
      outputs.other_at(slot) < outputs.rows() and is_int(length + outputs.delay_at(slot))
    }
}

proof fn about_outputs(network: Network, direction: Direction, position: Int, length: Int) {
  require 0 <= position < network.nodes.size and network.allows(direction, position, length)

  spec outputs = network.outputs(direction)
  spec opposite = direction.opposite()
  claim can_leave(outputs, position, length)
  claim outputs.is_exact(network.core.edges, opposite, position, outputs.start_at(position))

  prove every slot in outputs.start_at(position)..outputs.end_at(position) {
    outputs.other_at(slot) < outputs.rows() and is_int(length + outputs.delay_at(slot))
  } by {
    about_slot(network, opposite, position, slot)
  }
}

proof fn one_position_is_a_step(
  was: Sweep,
  now: Sweep,
  network: Network,
  earlier: [Move],
  moves: [Move],
  first: Int,
) {
  require was.fits(network) and was.stale.starts_at(first)
  require now.direction == was.direction and now.last_inputs == was.last_inputs and now.has_room()
  require now.follows(network)

  spec position = network.lineup.position_at(was.direction, first)
  spec before = was.lengths[position]
  spec after = now.lengths[position]

  require every each in 0..now.lengths.size {
    each == position or now.lengths[each] == was.lengths[each]
  }

  require is_longest(network.core, was.direction, was.lengths, position, after)
  require network.allows(was.direction, position, after)
  require moves == if after == before { earlier } else { earlier + [Move { position, before }] }
  require every each in 0..now.lengths.size {
    now.is_stale(each)
      == ((each != position and was.is_stale(each))
        or (after != before
          and reaches(
            network.core,
            was.direction,
            position,
            each,
            now.lengths[each] - max(before, after),
          )))
  }

  claim now.has_stepped(was, network, earlier, moves, first + 1)

  prove is_settled(network.core, was.direction, now.lengths, position)

  prove every each in 0..now.lengths.size {
    is_affected(network.core, was.direction, was.lengths, now.lengths, each)
      == (after != before
        and reaches(
          network.core,
          was.direction,
          position,
          each,
          now.lengths[each] - max(before, after),
        ))
  }

  batch_is_a_step(was, now, network, earlier, moves, first, first + 1)
}

proof fn batch_is_a_step(
  was: Sweep,
  now: Sweep,
  network: Network,
  earlier: [Move],
  moves: [Move],
  first: Int,
  end: Int,
) {
  require was.fits(network)
    and was.stale.starts_at(first)
    and is_fed_by(network, was.direction, end, first - 1)
  require now.direction == was.direction and now.last_inputs == was.last_inputs and now.has_room()
  require now.follows(network) and is_safe(network, now.direction, now.lengths)
  require earlier.is_prefix_of(moves)
    and lists_moves(network.lineup, now.direction, moves[earlier.size..], was.lengths, now.lengths)
  require every position in 0..now.lengths.size {
    if was.is_stale(position) and now.turn(position) < end {
      is_settled(network.core, now.direction, now.lengths, position)
    } else {
      now.lengths[position] == was.lengths[position]
    }
  }

  require every position in 0..now.lengths.size {
    now.is_stale(position)
      == ((was.is_stale(position) and now.turn(position) >= end)
        or is_affected(network.core, now.direction, was.lengths, now.lengths, position))
  }

  claim now.has_stepped(was, network, earlier, moves, end)

  prove every position in 0..now.lengths.size {
    now.turn(position) >= first or now.lengths[position] == was.lengths[position]
  }
}

// Whether these are the stale positions before `end`, in order and with their lengths.
spec fn Sweep.is_batch(self, batch: [Move], end: Int) -> Bool {
  are_in_order(@lineup, @direction, batch)
    and (every move in batch {
      @is_stale(move.position)
        and @turn(move.position) < end
        and move.before == @lengths[move.position]
    })
    and every position in 0..@lengths.size {
      if @is_stale(position) and @turn(position) < end { has_move(batch, position) }
    }
}

spec fn is_recalculated(
  network: Network,
  direction: Direction,
  batch: [Move],
  before: [Int],
  after: [Int],
) -> Bool {
  is_bounded(network, direction, after)
    and before.size == after.size
    and every position in 0..after.size {
      if has_move(batch, position) {
        is_settled(network.core, direction, after, position)
      } else {
        after[position] == before[position]
      }
    }
}

proof fn recalculating_in_order(
  network: Network,
  direction: Direction,
  batch: [Move],
  at: Int,
  kept: [Move],
  start: [Int],
  lengths: [Int],
  length: Int,
) {
  require 0 <= at < batch.size and are_in_order(network.lineup, direction, batch)

  spec move = batch[at]

  require is_recalculated(network, direction, batch[..at], start, lengths)
    and lists_moves(network.lineup, direction, kept, start, lengths)
  require start.get(move.position) == move.before
  require is_longest(network.core, direction, lengths, move.position, length)
  require length.abs() <= network.limit(direction, move.position)

  spec after = lengths.with_item_at(move.position, length)
  claim is_recalculated(network, direction, batch[..at + 1], start, after)
  claim lists_moves(
    network.lineup,
    direction,
    if length == move.before { kept } else { kept + [move] },
    start,
    after,
  )
}

spec fn has_arrival(arrivals: [Arrival], target: Int, length: Int) -> Bool {
  any arrival in arrivals { arrival.target == target and arrival.length >= length }
}

spec fn is_by_slot(arrival: Arrival, outputs: Arcs, slot: Int, length: Int) -> Bool {
  arrival.target == outputs.other_at(slot) and arrival.length == length + outputs.delay_at(slot)
}

spec fn adds_row(
  outputs: Arcs,
  position: Int,
  length: Int,
  earlier: [Arrival],
  arrivals: [Arrival],
) -> Bool {
  start = outputs.start_at(position)
  arrivals.size == earlier.size + outputs.end_at(position) - start
    and earlier.is_prefix_of(arrivals)
    and every at in earlier.size..arrivals.size {
      is_by_slot(arrivals[at], outputs, start + at - earlier.size, length)
    }
}

spec fn is_reached_by(
  network: Network,
  direction: Direction,
  lengths: [Int],
  move: Move,
  target: Int,
) -> Bool {
  opaque
  longer = max(move.before, lengths.get(move.position) else 0)
  reaches(network.core, direction, move.position, target, (lengths.get(target) else 0) - longer)
}

// Whether the arrivals that matter are at just the positions to which the moves do.
spec fn are_arrivals(
  network: Network,
  direction: Direction,
  lengths: [Int],
  moves: [Move],
  arrivals: [Arrival],
) -> Bool {
  (every arrival in arrivals { 0 <= arrival.target < lengths.size })
    and every target, length in lengths {
      has_arrival(arrivals, target, length)
        == any move in moves { is_reached_by(network, direction, lengths, move, target) }
    }
}

proof fn arrivals_grow(
  network: Network,
  direction: Direction,
  lengths: [Int],
  moves: [Move],
  at: Int,
  earlier: [Arrival],
  arrivals: [Arrival],
) {
  require 0 <= at < moves.size and lengths.size == network.nodes.size

  spec position = moves[at].position
  spec outputs = network.outputs(direction)

  require 0 <= position < lengths.size
    and are_arrivals(network, direction, lengths, moves[..at], earlier)
  require adds_row(outputs, position, max(moves[at].before, lengths[position]), earlier, arrivals)

  claim are_arrivals(network, direction, lengths, moves[..at + 1], arrivals)

  offset = earlier.size - outputs.start_at(position)
  prove every index in earlier.size..arrivals.size {
    Arrival { target, length } = arrivals[index]
    0 <= target < lengths.size
      and (length < lengths[target]
        or is_reached_by(network, direction, lengths, moves[at], target))
  } by {
    about_slot(network, direction.opposite(), position, index - offset)
  }

  prove every number, link in network.core.edges {
    if source_of(link, direction) == position {
      has_arrival(
        arrivals,
        target_of(link, direction),
        max(moves[at].before, lengths[position]) + link.delay,
      )
    }
  } by {
    link_has_a_slot(network, direction.opposite(), number)
  }
}

proof fn arrivals_are_effects(
  network: Network,
  direction: Direction,
  moves: [Move],
  before: [Int],
  after: [Int],
  arrivals: [Arrival],
) {
  require lists_moves(network.lineup, direction, moves, before, after)
    and are_arrivals(network, direction, after, moves, arrivals)
  claim every target, length in after {
    has_arrival(arrivals, target, length)
      == is_affected(network.core, direction, before, after, target)
  }
}

// An edit moves no link, so it leaves a sweep fit for use.
pub proof fn still_fits(was: Sweep, now: Sweep, before: Network, after: Network) {
  require was.fits(before) and now.only_noted_since(was) and after.has_structure_of(before)
  require after.core.edges.size == before.core.edges.size
  require every at, link in after.core.edges {
    link.from == before.core.edges[at].from and link.to == before.core.edges[at].to
  }

  claim now.fits(after)
}

// Whether the ranked rows have been told of each link whose delay differs between the two networks.
pub spec fn Sweep.has_noted_links(self, was: Sweep, before: Network, after: Network) -> Bool {
  @ranked_rows.only_noted_since(was.ranked_rows)
    and after.core.edges.size == before.core.edges.size
    and every number, link in after.core.edges {
      link == before.core.edges[number] or @ranked_rows.will_read(after, @direction, number)
    }
}

pub proof fn edit_is_tracked(was: Sweep, now: Sweep, before: Network, after: Network) {
  require was.fits(before) and was.tracks(before) and now.only_noted_since(was)
  require after.has_structure_of(before) and now.has_noted_links(was, before, after)
  claim now.tracks(after)

  still_tracks(
    was.ranked_rows, now.ranked_rows, now.direction, before, after, was.lengths, now.lengths,
  )
}

// Whether the position's node has been removed from the network, and is back in the plan.
pub spec fn is_returning(network: Network, plan: Plan, position: Int) -> Bool {
  network.nodes.get(position) is some(node)
    and not is_node(network.plan, node)
    and is_node(plan, node)
}

pub spec fn lists_returning(positions: [u32], network: Network, plan: Plan) -> Bool {
  (every position in positions { is_returning(network, plan, position) })
    and every position in 0..network.nodes.size {
      if is_returning(network, plan, position) { is_among(positions, position) }
    }
}

// Whether the lengths are as they were, but for the nodes that the plan adds or brings back.
pub spec fn is_grown(before: [Int], after: [Int], was: Network, plan: Plan) -> Bool {
  before.size <= after.size and every position, length in after {
    if position >= before.size or is_returning(was, plan, position) {
      length == unsettled
    } else {
      length == before[position]
    }
  }
}

proof fn linked_nodes_stay(network: Network, plan: Plan, direction: Direction) {
  require network.layout is :loose
  claim every number, link in network.core.edges {
    not is_returning(network, plan, source_of(link, direction))
  } by {
    if is_edge(network.plan, number) { about_plan_edge(network.plan, number) }
  }
}

proof fn spots_are_covered(was: Sweep, now: Sweep, before: Network, after: Network, spots: [Spot]) {
  spec direction = was.direction
  spec inputs = after.inputs(direction)

  require was.is_current(before) and after.extends(before)
  require after.differs_only_at(before, direction, spots)
  require now.direction == direction and now.follows(after) and now.has_room()
  require is_grown(was.lengths, now.lengths, before, after.plan)
  require now.ranked_rows.has_noted_since(was.ranked_rows)
    and now.ranked_rows.size() == now.lengths.size
  require every spot in spots {
    now.is_stale(spot.position) and now.ranked_rows.knows_of(inputs, spot)
  }

  claim now.fits(after) and now.tracks(after) and now.covers(after.core)

  linked_nodes_stay(before, after.plan, direction)
  prove every position in 0..now.lengths.size {
    now.is_stale(position) or is_settled(after.core, direction, now.lengths, position)
  } by {
    if not has_position(spots, position) {
      same_row_stays_settled(before, after, direction, was.lengths, now.lengths, position)
    }
  }

  prove every position in 0..was.lengths.size {
    can_read(before.inputs(direction), was.lengths, position)
  } by {
    about_inputs(before, direction, was.lengths, position)
  }

  old_inputs = before.inputs(direction)
  prove every position in 0..was.lengths.size {
    every slot in old_inputs.start_at(position)..old_inputs.end_at(position) {
      length_by(was.lengths, old_inputs, slot) == length_by(now.lengths, old_inputs, slot)
    }
  } by {
    about_slot(before, direction, position, slot)
  }

  still_tracks_rows(
    was.ranked_rows, now.ranked_rows, old_inputs, inputs, was.lengths, now.lengths, spots,
  )
}

proof fn same_row_stays_settled(
  before: Network,
  after: Network,
  direction: Direction,
  earlier: [Int],
  lengths: [Int],
  position: Int,
) {
  spec old_inputs = before.inputs(direction)
  spec inputs = after.inputs(direction)

  require after.extends(before) and after.has_node_of(before, position)
  require earlier.size == before.nodes.size and is_grown(earlier, lengths, before, after.plan)
  require is_settled(before.core, direction, earlier, position)
  require every place in 0..1 << 32 { inputs.is_same_at(old_inputs, position, place) }

  claim is_settled(after.core, direction, lengths, position)

  prove every number, link in after.core.edges {
    if target_of(link, direction) == position { before.core.edges.get(number) == link }
  } by {
    if target_of(link, direction) == position { link_is_kept(after, before, direction, number) }
  }

  prove every number, link in before.core.edges {
    if target_of(link, direction) == position {
      after.core.edges.get(number) == link and 0 <= source_of(link, direction) < earlier.size
    }
  } by {
    if target_of(link, direction) == position { link_is_kept(before, after, direction, number) }
  }
}

// If two networks have the same row for a link's target, they both have the link.
proof fn link_is_kept(network: Network, other: Network, direction: Direction, number: Int) {
  require 0 <= number < network.core.edges.size

  spec position = target_of(network.core.edges[number], direction)
  spec rows = network.inputs(direction)
  spec other_rows = other.inputs(direction)

  require 0 <= position < min(network.nodes.size, other.nodes.size)
  require every place in 0..1 << 32 {
    rows.is_same_at(other_rows, position, place) or other_rows.is_same_at(rows, position, place)
  }

  claim other.core.edges.get(number) == network.core.edges[number]

  link_has_a_slot(network, direction, number)
  place = network.slot_of(direction, number) - rows.start_at(position)
  prove rows.is_same_at(other_rows, position, place) or other_rows.is_same_at(rows, position, place)
  about_slot(other, direction, position, other_rows.start_at(position) + place)
}
