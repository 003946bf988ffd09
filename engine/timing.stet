// A network with both of its sweeps, which it keeps current through edits.

import ./answers { Change, Times }
import ./network { Direction, Network, both }
import ./plan { Edit, Plan }
import ./ranking { Ranking }
import ./report
import ./sweep { Sweep }

pub type Timing {
  pub readonly network: Network,
  pub readonly forward: Sweep,
  pub readonly backward: Sweep,
  pub readonly ends: Ranking,  // These are numbered from the first, and ranked by negated slack.
}

pub fn Timing.new(take plan: Plan) -> Timing {
  network = Network.new(plan)
  (forward, backward) =
    both(network.plan, () => Sweep.new(network, :forward), () => Sweep.new(network, :backward))
  ends = Ranking.new(network.nodes.size - network.first_end, end => {
    forward.lengths[network.first_end + end] + backward.lengths[network.first_end + end]
  })

  Timing { network, forward, backward, ends }
}

pub inline fn Timing.sweep(self, direction: Direction) -> read Sweep {
  if direction is :forward { @forward } else { @backward }
}

pub fn Timing.times(self, node: Int) -> Times { @times_at(@network.positions[node]) }

pub inline fn Timing.times_at(self, position: Int) -> Times {
  Times { earliest: @forward.lengths[position], latest: -@backward.lengths[position] }
}

// Makes edits that `check_edit` has passed, and reports their effect.
pub fn Timing.apply(edit self, edits: [Edit]) -> List<Change> {
  for change in edits { @prepare(change) }
  forward_moves = @forward.settle(@network)
  backward_moves = @backward.settle(@network)

  for move in reverse forward_moves {
    if move.position < @network.first_end { break }
    @rank_end(move.position)
  }

  for move in backward_moves {
    if move.position < @network.first_end { break }
    @rank_end(move.position)
  }

  report.list_changes(self, forward_moves, backward_moves)
}

// Makes an edit in the network, and notes the positions that it may affect first.
fn Timing.prepare(edit self, change: Edit) {
  match change {
    :delay(edge, delay) => {
      arc = @network.set_delay(edge, delay)
      @forward.note_arc(arc)
      @backward.note_arc(arc)
    }
    :release(node, time) => {
      @network.set_release(node, time)
      @forward.note(@network.positions[node])
    }
    :deadline(node, time) => {
      @network.set_deadline(node, time)
      @backward.note(@network.positions[node])
    }
  }
}

fn Timing.rank_end(edit self, position: Int) {
  @ends.set(position - @network.first_end, -@times_at(position).slack())
}
