// Finds the delays that are beyond a limit, without reading every edge. The limit falls whenever a
// plan gains nodes.

import ./plan { Edge, is_delay_allowed, max_count }

pub type DelayBounds {
  blocks: List<Int> = [],  // No delay in a block of edges is further from 0 than its bound.
  widest: Int = 0,         // No bound is above this.
}
  claim every bound in @blocks { 0 <= bound <= @widest }

const block_size = 1024

// The limit never falls below this, so such a bound needn't be tight.
const lowest_limit = (1 << 62) / max_count

pub fn DelayBounds.new(edges: [Edge]) -> DelayBounds {
  proved require are_narrow(edges)
  claim result.covers(edges, -1)

  blocks = List.filled_by(edges.size.ceil_div(block_size), block => read_block(edges, block))
  DelayBounds { widest: blocks.max() else 0, blocks }
}

fn read_block(edges: [Edge], block: Size) -> Int {
  proved require are_narrow(edges) and block * block_size < edges.size
  claim result >= 0
    and every number, edge in edges { number / block_size != block or edge.delay.abs() <= result }

  claim never panics

  var bound = 0
  for number in block * block_size..min((block + 1) * block_size, edges.size) {
    bound = max(bound, edges[number].delay.abs())
  }

  bound
}

// Catches up with a change to one edge, or with a new last one. Its delay was `before`.
pub fn DelayBounds.update(edit self, edges: [Edge], number: Int, before: Int) {
  proved require are_narrow(edges) and 0 <= number < edges.size and @covers(edges, number)
  proved require before.abs() <= 1 << 62
  claim @covers(edges, -1)
  claim never panics
  claim terminates

  block = number / block_size
  if block >= @blocks.size { @blocks.grow_to(block + 1, 0) }
  was_widest = lowest_limit < @blocks[block] <= before.abs()
  bound = if was_widest {
    read_block(edges, block)
  } else {
    max(@blocks[block], edges[number].delay.abs())
  }

  @blocks[block] = bound
  @widest = max(@widest, bound)
}

// Finds an edge whose delay is beyond the limit, other than those that are being replaced.
pub fn DelayBounds.find_beyond(self, edges: [Edge], limit: Int, replaced: Map<Int, Edge>) -> Int? {
  proved require @covers(edges, -1)
  claim if result is some(number) {
    0 <= number < edges.size and edges[number].delay.abs() > limit and not replaced.has(number)
  } else {
    are_within(edges, limit, replaced, edges.size)
  }

  if @widest <= limit { return none }
  for block, bound in @blocks {
    invariant are_within(edges, limit, replaced, block * block_size)

    if bound <= limit { continue }
    for number in block * block_size..min((block + 1) * block_size, edges.size) {
      if not is_delay_allowed(edges[number].delay, limit) and not replaced.has(number) {
        return number
      }
    }
  }

  none
}

// The rest of this file is for proofs, and is never compiled.

// Whether every edge but one is within its block's bound.
pub spec fn DelayBounds.covers(self, edges: [Edge], except: Int) -> Bool {
  every number, edge in edges {
    number == except
      or (number / block_size < @blocks.size and edge.delay.abs() <= @blocks[number / block_size])
  }
}

pub spec fn are_narrow(edges: [Edge]) -> Bool {
  edges.size <= max_count and every edge in edges { edge.delay.abs() <= 1 << 62 }
}

pub spec fn are_within(edges: [Edge], limit: Int, replaced: Map<Int, Edge>, end: Int) -> Bool {
  every number, edge in edges {
    number >= end or edge.delay.abs() <= limit or replaced.has(number)
  }
}
