// Keeps a plan's ends ranked, as positions become ends and stop being ends.

import ./ranking { Ranking }

// An end's item is its number in the ranking, which has its negated slack as its length.
pub type Ends {
  pub readonly ranking: Ranking,
  pub readonly positions: List<u32>,  // Each item's position.
  items: List<u32>,                   // Each position's item. Only those of the ends mean anything.
  lowest: Int,                        // No end comes before this position.
}
  claim @ranking.size() == @positions.size and @positions.size <= @items.size <= 1 << 31
  claim 0 <= @lowest and every item, position in @positions {
    @lowest <= position < @items.size and @items[position] == item
  }

// Ranks these ends by these lengths, and has room for this many positions.
pub fn Ends.new(size: Size, take positions: List<u32>, lengths: [Int]) -> Ends {
  require positions.size <= size <= 1 << 31 and lengths.size == positions.size
  proved require are_rising(positions)
  claim result.room() == size and result.positions == old positions
  claim every item, length in lengths { result.length(item) == length }

  var items = List.filled(size, u32(0))
  for item, position in positions { items[position] = u32(item) }

  lowest = positions.first() else 0
  Ends { ranking: Ranking.new(lengths), positions, items, lowest }
}

pub inline fn Ends.item_at(self, position: Int) -> Int? {
  claim never panics

  if position < @lowest { return none }
  item = try @items.get(position)
  if @positions.get(item) is some(end) and end == position { Int(item) } else { none }
}

// Gives an end a new length.
pub inline fn Ends.rank_again(edit self, item: Int, length: Int) {
  proved require 0 <= item < @positions.size
  claim @room() == (old self).room() and @has_changed(old self, @positions[item], length)
  claim @positions == old @positions
  claim never panics

  @ranking.set(item, length)
}

// Makes a position an end with this length, or if there's none, sees that it isn't one.
pub fn Ends.put(edit self, position: Int, length: Int?) {
  proved require 0 <= position < @room()
  claim @room() == (old self).room() and @has_changed(old self, position, length)

  match (@item_at(position), length) {
    (some(item), some(longest)) => @rank_again(item, longest)
    (some(item), none) => @remove(item)
    (none, some(longest)) => @add(position, longest)
    (none, none) => {}
  }
}

fn Ends.add(edit self, position: Int, length: Int) {
  proved require 0 <= position < @room() and @length_at(position) is none
  claim @room() == (old self).room() and @has_changed(old self, position, length)

  proof pigeonhole_in_range(@positions + [u32(position)], end => Int(end), 0, @items.size)
  @items[position] = u32(@positions.size)
  @positions.push(u32(position))
  @ranking.push(length)
  @lowest = min(@lowest, position)
}

// The last item takes the number of the one that goes.
fn Ends.remove(edit self, item: Int) {
  proved require 0 <= item < @positions.size
  claim @room() == (old self).room() and @has_changed(old self, (old @positions)[item], none)

  last = @positions.size - 1
  @items[@positions[last]] = u32(item)
  @positions[item] = @positions[last]
  @positions.truncate(last)
  @ranking.set(item, @ranking.entry(last).length)
  @ranking.remove_last()
}

// Makes room for new positions, which aren't ends yet.
pub fn Ends.grow_to(edit self, size: Size) {
  proved require @room() <= size <= 1 << 31
  claim @room() == size
  claim every position: Int { @length_at(position) == (old self).length_at(position) }

  @items.grow_to(size, 0)
}

// The rest of this file is for proofs, and is never compiled.

pub spec fn are_rising(positions: [u32]) -> Bool {
  every j in 0..positions.size {
    every i in 0..j { positions[i] < positions[j] }
  }
}

pub spec fn Ends.room(self) -> Int { @items.size }

pub spec fn Ends.size(self) -> Int { @ranking.size() }

pub spec fn Ends.length(self, item: Int) -> Int { @ranking.length(item) }

pub spec fn Ends.top(self) -> Int { @ranking.top() }

pub spec fn Ends.position(self, item: Int) -> Int { @positions.get(item) else 0 }

// A position's item, or -1 if it isn't an end.
pub spec fn Ends.item(self, position: Int) -> Int {
  item = @items.get(position) else return -1
  if item < @positions.size and @positions[item] == position { item } else { -1 }
}

pub spec fn Ends.length_at(self, position: Int) -> Int? {
  if @item(position) < 0 { none } else { @length(@item(position)) }
}

pub spec fn Ends.has_changed(self, was: Ends, position: Int, length: Int?) -> Bool {
  every each: Int {
    @length_at(each) == if each == position { length } else { was.length_at(each) }
  }
}
