// A network with both of its sweeps, which it keeps current through edits.

import ./answers { Change, Times }
import ./bundles { Bundle }
import ./network { Network, both }
import ./plan { Edit, Plan }
import ./ranking { Ranking }
import ./report
import ./sweep { Move, Sweep }
import ./walks { Direction }

pub type Timing {
  pub readonly network: Network,
  pub readonly forward: Sweep,
  pub readonly backward: Sweep,
  pub readonly ends: Ranking,  // These are numbered from the first, and ranked by negated slack.
}
  tested claim @is_current()

pub fn Timing.new(take plan: Plan) -> Timing {
  network = Network.new(plan)
  (forward, backward) =
    both(network.plan, () => Sweep.new(network, :forward), () => Sweep.new(network, :backward))
  ends = Ranking.new(List.filled_by(network.nodes.size - network.first_end, end => {
    forward.lengths[network.first_end + end] + backward.lengths[network.first_end + end]
  }))

  Timing { network, forward, backward, ends }
}

pub inline fn Timing.sweep(self, direction: Direction) -> read Sweep {
  if direction is :forward { @forward } else { @backward }
}

pub fn Timing.times(self, node: Int) -> Times {
  seat = @network.seat_of_node(node) else return @times_at(@network.positions[node])
  bundle = @network.bundles[seat.bundle]
  bundle.jobs[seat.strand].times(@span(bundle))
}

pub fn Timing.span(self, bundle: Bundle) -> Times {
  Times {
    earliest: @times_at(@network.positions[bundle.from]).earliest,
    latest: @times_at(@network.positions[bundle.to]).latest,
  }
}

pub inline fn Timing.times_at(self, position: Int) -> Times {
  Times { earliest: @forward.lengths[position], latest: -@backward.lengths[position] }
}

// Makes edits that `check_edit` has passed, and reports their effect.
pub fn Timing.apply(edit self, edits: [Edit]) -> List<Change> {
  jobs = edits.filter_map(change => report.job_before_edit(self, change))
  for change in edits {
    match change {
      :delay(edge, delay) => {
        @forward.prefetch_edge(@network, edge)
        @backward.prefetch_edge(@network, edge)
        arc = @network.set_delay(edge, delay)
        @forward.note_arc(arc)
        @backward.note_arc(arc)
      }
      :release(node, time) => {
        @network.set_release(node, time)
        @forward.note(@network.positions[node])
      }
      :deadline(node, time) => {
        @network.set_deadline(node, time)
        @backward.note(@network.positions[node])
      }
    }
  }

  forward_moves = @forward.settle(@network, @backward.lengths)
  backward_moves = @backward.settle(@network, @forward.lengths)

  // The ends come last in the forward order, and so first in the backward one.
  first_end = @network.first_end
  arrivals = forward_moves[forward_moves.partition_point(move => move.position < first_end)..]
  deadlines = backward_moves[..backward_moves.partition_point(move => move.position >= first_end)]
  for moves in [arrivals, deadlines] {
    for Move { position, .. } in moves {
      @ends.set(position - first_end, @forward.lengths[position] + @backward.lengths[position])
    }
  }

  report.list_changes(self, forward_moves, backward_moves, jobs)
}

// Whether the order, the lengths and the tightest end are those that the plan would get afresh.
spec fn Timing.is_current(self) -> Bool {
  Timing.new(@network.plan) returns fresh
    and @network.nodes == fresh.network.nodes
    and @network.positions == fresh.network.positions
    and @network.first_end == fresh.network.first_end
    and @forward == fresh.forward
    and @backward == fresh.backward
    and @ends.best() == fresh.ends.best()
}
