// Keeps a plan's ends ranked, as positions become ends and stop being ends.

import ./ranking { Ranking }

// An end's item is its number in the ranking, which has its negated slack as its length.
pub type Ends {
  pub readonly ranking: Ranking,
  pub readonly positions: List<u32>,  // Each item's position.
  items: List<u32>,                   // Each position's item. Only those of the ends mean anything.
  lowest: Int,                        // No end comes before this position.
}
  claim @ranking.size() == @positions.size and @positions.size <= @items.size <= 1 << 31
  claim 0 <= @lowest and every item, position in @positions {
    @lowest <= position < @items.size and @items[position] == item
  }

// Ranks the ends among this many positions. `length_of` gives none for a position that isn't one.
pub inline fn Ends.new(size: Size, length_of: pure fn(Int) -> Int?) -> Ends {
  require size <= 1 << 31
  claim result.room() == size
  claim every position in 0..size { result.length_at(position) == length_of(position) }

  var positions = List<u32>(), items = List.filled(size, u32(0)), lengths = List<Int>()
  var lowest = size
  for position in 0..size {
    invariant items.size == size and lengths.size == positions.size <= position and lowest >= 0
    invariant every item, end in positions {
      lowest <= end < position and items[end] == item and length_of(end) == lengths[item]
    }

    invariant every done in 0..position {
      length_of(done) is none or positions.get(items[done]) == u32(done)
    }

    lengths.push(length_of(position) else continue)
    items[position] = u32(positions.size)
    positions.push(u32(position))
    lowest = min(lowest, position)
  }

  Ends { ranking: Ranking.new(lengths), positions, items, lowest }
}

pub inline fn Ends.item_at(self, position: Int) -> Int? {
  claim never panics

  if position < @lowest { return none }
  item = try @items.get(position)
  if @positions.get(item) is some(end) and end == position { Int(item) } else { none }
}

// Gives an end a new length.
pub inline fn Ends.rank_again(edit self, item: Int, length: Int) {
  proved require 0 <= item < @positions.size
  claim @room() == (old self).room() and @has_changed(old self, @positions[item], length)
  claim @positions == old @positions
  claim never panics

  @ranking.set(item, length)
}

// Makes a position an end with this length, or if there's none, sees that it isn't one.
pub fn Ends.put(edit self, position: Int, length: Int?) {
  proved require 0 <= position < @room()
  claim @room() == (old self).room() and @has_changed(old self, position, length)

  match (@item_at(position), length) {
    (some(item), some(longest)) => @rank_again(item, longest)
    (some(item), none) => @remove(item)
    (none, some(longest)) => @add(position, longest)
    (none, none) => {}
  }
}

fn Ends.add(edit self, position: Int, length: Int) {
  proved require 0 <= position < @room() and @length_at(position) is none
  claim @room() == (old self).room() and @has_changed(old self, position, length)

  proof pigeonhole_in_range(@positions + [u32(position)], end => Int(end), 0, @items.size)
  @items[position] = u32(@positions.size)
  @positions.push(u32(position))
  @ranking.push(length)
  @lowest = min(@lowest, position)
}

// The last item takes the number of the one that goes.
fn Ends.remove(edit self, item: Int) {
  proved require 0 <= item < @positions.size
  claim @room() == (old self).room() and @has_changed(old self, (old @positions)[item], none)

  last = @positions.size - 1
  @items[@positions[last]] = u32(item)
  @positions[item] = @positions[last]
  @positions.truncate(last)
  @ranking.set(item, @ranking.entry(last).length)
  @ranking.remove_last()
}

// Makes room for new positions, which aren't ends yet.
pub fn Ends.grow_to(edit self, size: Size) {
  proved require @room() <= size <= 1 << 31
  claim @room() == size
  claim every position: Int { @length_at(position) == (old self).length_at(position) }

  @items.grow_to(size, 0)
}

// The rest of this file is for proofs, and is never compiled.

pub spec fn Ends.room(self) -> Int { @items.size }

pub spec fn Ends.size(self) -> Int { @ranking.size() }

pub spec fn Ends.length(self, item: Int) -> Int { @ranking.length(item) }

pub spec fn Ends.top(self) -> Int { @ranking.top() }

pub spec fn Ends.position(self, item: Int) -> Int { @positions.get(item) else 0 }

// A position's item, or -1 if it isn't an end.
pub spec fn Ends.item(self, position: Int) -> Int {
  item = @items.get(position) else return -1
  if item < @positions.size and @positions[item] == position { item } else { -1 }
}

pub spec fn Ends.length_at(self, position: Int) -> Int? {
  if @item(position) < 0 { none } else { @length(@item(position)) }
}

pub spec fn Ends.has_changed(self, was: Ends, position: Int, length: Int?) -> Bool {
  every each: Int {
    @length_at(each) == if each == position { length } else { was.length_at(each) }
  }
}
