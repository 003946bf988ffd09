// Says where each node and each bundled edge is to be found, and checks that against the plan.
//
// Nothing is proved about how the nodes were ordered or the bundles were found. The proofs rest on
// the checks here instead, which panic as a schedule is made if either of those went wrong.

import ./bundles { Bundle, min_strands }
import ./plan { Plan }

// Which strand of which bundle an edge or a job belongs to.
pub data Seat { bundle: u32, strand: u32 }

const no_seat = Seat { bundle: u32.max_value(), strand: 0 }

// This is larger than any position.
pub const bundled: u32 = 1 << 31

// Returns each node's position, for `count` nodes. One that isn't in the order gets none yet.
pub fn place_nodes(order: [u32], count: Size) -> List<u32> {
  require order.size < bundled
  claim result.size == count and are_inverses(order, result)

  var positions = List.filled(count, u32.max_value())
  for position, node in order {
    if positions[node] < bundled { panic("no node is in the order twice") }
    positions[node] = u32(position)
  }

  positions
}

// Returns each edge's seat, or nothing if there are no bundles, and points each job at its seat.
pub fn seat_strands(plan: Plan, bundles: [Bundle], edit positions: [u32]) -> List<Seat> {
  claim result.is_empty() or not bundles.is_empty()
  claim every node, was in old positions {
    positions[node] == was or min(positions[node], was) >= bundled
  }

  var seats = List.filled(if bundles.is_empty() { 0 } else { plan.edges.size }, no_seat)
  for number, bundle in bundles {
    for at, strand in bundle.strands {
      seat = Seat { bundle: u32(number), strand: u32(at) }
      seats[strand.first_edge] = seat
      seats[strand.last_edge] = seat
      job = bundle.jobs.get(at) else continue
      if positions[job.node] < bundled { panic("a bundled job isn't in the order") }
      positions[job.node] = bundled + strand.last_edge
    }
  }

  seats
}

pub inline fn seat_in(seats: [Seat], edge: Int) -> Seat? {
  if seats.get(edge) is some(seat) and seat != no_seat { seat } else { none }
}

// Whether the nodes, the edges and the bundles all agree on where each of them is.
pub fn is_sound(plan: Plan, positions: [u32], bundles: [Bundle], seats: [Seat]) -> Bool {
  claim if result { are_seated(plan, positions, bundles, seats) }

  positions.size == plan.nodes.size + bundles.size
    and bundles.size <= plan.edges.size / min_strands
    and (every node in 0..plan.nodes.size { is_sound_node(positions, bundles, seats, node) })
    and (every edge in 0..seats.size { is_sound_seat(bundles, seats, edge) })
    and every number, bundle in bundles {
      is_sound_bundle(plan, positions, bundle, number) and every at in 0..bundle.strands.size {
        is_sound_strand(plan, positions, seats, bundle, number, at)
      }
    }
}

// A node with no position is the job at its seat.
pub inline fn is_sound_node(positions: [u32], bundles: [Bundle], seats: [Seat], node: Int) -> Bool {
  position = positions.get(node) else return false
  if position < bundled { return true }

  seat = seat_in(seats, position - bundled) else return false
  bundle = bundles.get(seat.bundle) else return false
  bundle.jobs.get(seat.strand) is some(job) and job.node == node
}

// An edge that has a seat is part of the strand there.
pub inline fn is_sound_seat(bundles: [Bundle], seats: [Seat], edge: Int) -> Bool {
  seat = seat_in(seats, edge) else return true
  bundle = bundles.get(seat.bundle) else return false
  bundle.strands.get(seat.strand) is some(strand)
    and (strand.first_edge == edge or strand.last_edge == edge)
}

// A stand-in comes between its bundle's two nodes.
pub inline fn is_sound_bundle(plan: Plan, positions: [u32], bundle: Bundle, number: Int) -> Bool {
  size = plan.nodes.size
  0 <= bundle.from < size
    and 0 <= bundle.to < size
    and 0 <= number < positions.size - size
    and positions[bundle.from] < positions[size + number] < positions[bundle.to] < bundled
}

// A strand leads from the one to the other, and its edges and its job point back at it.
pub inline fn is_sound_strand(
  plan: Plan,
  positions: [u32],
  seats: [Seat],
  bundle: Bundle,
  number: Int,
  at: Int,
) -> Bool {
  strand = bundle.strands.get(at) else return false
  first = plan.edges.get(strand.first_edge) else return false
  last = plan.edges.get(strand.last_edge) else return false
  seat = seat_in(seats, strand.first_edge) else return false
  seat.bundle == number
    and seat.strand == at
    and seat_in(seats, strand.last_edge) == seat
    and first.from == bundle.from
    and last.to == bundle.to
    and bundle.jobs.is_empty() == (strand.first_edge == strand.last_edge)
    and (bundle.jobs.is_empty()
      or (first.to == last.from
        and positions.get(first.to) is some(position)
        and Int(position) - bundled == strand.last_edge))
}

pub spec fn are_seated(plan: Plan, positions: [u32], bundles: [Bundle], seats: [Seat]) -> Bool {
  opaque
  positions.size == plan.nodes.size + bundles.size
    and bundles.size <= plan.edges.size / min_strands
    and (every node in 0..plan.nodes.size { is_sound_node(positions, bundles, seats, node) })
    and (every edge in 0..seats.size { is_sound_seat(bundles, seats, edge) })
    and every number, bundle in bundles {
      is_sound_bundle(plan, positions, bundle, number) and every at in 0..bundle.strands.size {
        is_sound_strand(plan, positions, seats, bundle, number, at)
      }
    }
}

pub spec fn are_inverses(order: [u32], positions: [u32]) -> Bool {
  opaque
  (every position, node in order { node < positions.size and positions[node] == position })
    and every node, position in positions {
      position >= bundled or (position < order.size and order[position] == node)
    }
}
