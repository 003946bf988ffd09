// Keeps numbered items ranked by lengths that change, so that the longest is always at hand.

pub data Entry { length: Int, item: u32 }

// This is worse than any real entry.
pub const no_choice = Entry { length: Int.min_value(), item: 0 }

// A tie goes to the lower item, so that ranks don't depend on the edits that led to them.
pub inline fn is_better(a: Entry, b: Entry) -> Bool {
  (a.length > b.length) | ((a.length == b.length) & (a.item < b.item))
}

// A binary heap, which also knows each item's place in it.
pub type Ranking { entries: List<Entry>, places: List<u32> }
  claim are_indexed(@entries, @places) and is_heap_from(@entries, 0)

pub fn Ranking.new(lengths: [Int]) -> Ranking {
  require lengths.size <= 1 << 31
  claim result.size() == lengths.size
  claim every item, length in lengths { result.length(item) == length }

  var entries =
    List.filled_by(lengths.size, item => Entry { length: lengths[item], item: u32(item) })
  var places = List.filled_by(lengths.size, item => u32(item))
  for place in reverse 0..lengths.size / 2 {
    entry = entries[place]
    sink(edit entries, edit places, place, entry, proof_only(place))
  }

  Ranking { entries, places }
}

pub fn Ranking.count(self) -> Int { @entries.size }

pub fn Ranking.best(self) -> Entry? {
  claim (result is none) == (@size() == 0)
  claim if result is some(best) { @has(best) and best.item == @top() }

  @entries.first()
}

pub fn Ranking.entry(self, item: Int) -> Entry {
  proved require 0 <= item < @size()
  claim result.item == item and @has(result)
  claim never panics

  @entries[@places[item]]
}

pub fn Ranking.set(edit self, item: Int, length: Int) {
  proved require 0 <= item < @size()
  claim @size() == (old self).size() and @length(item) == length
  claim every other in 0..@size() { other == item or @length(other) == (old self).length(other) }
  claim never panics
  claim terminates

  entry = Entry { length, item: u32(item) }
  place = Int(@places[item])
  if is_better(@entries[place], entry) {
    sink(edit @entries, edit @places, place, entry, proof_only(0))
  } else {
    lift(edit @entries, edit @places, place, entry)
  }
}

// Adds an item, with the next number.
pub fn Ranking.push(edit self, length: Int) {
  proved require @size() < 1 << 31
  claim @size() == (old self).size() + 1 and @length(@size() - 1) == length
  claim every other in 0..@size() - 1 { @length(other) == (old self).length(other) }
  claim never panics
  claim terminates

  entry = Entry { length, item: u32(@entries.size) }
  @entries.push(entry)
  @places.push(entry.item)
  lift(edit @entries, edit @places, entry.item, entry)
}

// Removes the item with the highest number.
pub fn Ranking.remove_last(edit self) {
  proved require @size() > 0
  claim @size() == (old self).size() - 1
  claim every other in 0..@size() { @length(other) == (old self).length(other) }
  claim never panics
  claim terminates

  // As the worst item, it sinks to a place with none below it, which the last entry can take.
  last = @entries.size - 1
  @set(last, Int.min_value())
  (place, moved) = (Int(@places[last]), @entries[last])
  put(edit @entries, edit @places, place, moved)
  @entries.truncate(last)
  @places.truncate(last)
  if place < last { lift(edit @entries, edit @places, place, moved) }
}

// Removes the last items, or adds some with the least length that there is.
pub fn Ranking.resize(edit self, size: Size) {
  proved require size <= 1 << 31
  claim @size() == size
  claim every item in 0..min(size, (old self).size()) { @length(item) == (old self).length(item) }
  claim never panics
  claim terminates

  while @entries.size != size {
    invariant min(size, (old self).size()) <= @size()

    decreases (@size() - size).abs()

    if @entries.size < size { @push(Int.min_value()) } else { @remove_last() }
  }
}

// The entries just below an item. Each item but the best is just below one other, which is better.
pub fn Ranking.below(self, item: Int) -> [Entry] {
  proved require 0 <= item < @size()
  claim every entry in result { @has(entry) and @above(entry.item) == item }
  claim every other in 0..@size() {
    if @above(other) == item {
      any entry in result { entry.item == other }
    }
  }

  claim result.all_distinct(entry => entry.item) and result.size <= 2
  claim never panics

  @entries[min(2 * Int(@places[item]) + 1, @entries.size)..].first_items(2)
}

// Gives the item at this place a worse entry, and moves it as far down as it belongs.
fn sink(edit entries: [Entry], edit places: [u32], start: Int, entry: Entry, top: ProofOnly<Int>) {
  proved require are_indexed(entries, places) and 0 <= top <= start < entries.size
  proved require entries[start].item == entry.item and not is_better(entry, entries[start])
  proved require is_heap_from(entries, if top == start { top + 1 } else { top })
  claim is_heap_from(entries, top)
  claim entries.size == old entries.size and are_indexed(entries, places)
  claim is_update(old entries, old places, entries, places, entry)
  claim never panics
  claim terminates

  var place = start
  while 2 * place + 1 < entries.size {
    spec filled = entries.with_item_at(place, entry)

    invariant every at in 2 * top + 1..entries.size {
      (at - 1) / 2 == place or is_in_order(filled, at)
    }

    invariant every at in 2 * place + 1..min(2 * place + 3, entries.size) {
      place <= 2 * top or not is_better(entries[at], entries[(place - 1) / 2])
    }

    decreases entries.size - place

    var child = 2 * place + 1
    if child + 1 < entries.size { child += Int(is_better(entries[child + 1], entries[child])) }
    moved = entries[child]
    if is_better(entry, moved) { break }
    put(edit entries, edit places, place, moved)
    place = child
  }

  put(edit entries, edit places, place, entry)
}

// Gives it one that's no worse than those below it, and moves it up.
fn lift(edit entries: [Entry], edit places: [u32], start: Int, entry: Entry) {
  proved require are_indexed(entries, places) and 0 <= start < entries.size
  proved require entries[start].item == entry.item and can_rise(entries, start, entry)
  claim is_heap_from(entries, 0)
  claim entries.size == old entries.size and are_indexed(entries, places)
  claim is_update(old entries, old places, entries, places, entry)
  claim never panics
  claim terminates

  var place = start
  while place > 0 and is_better(entry, entries[(place - 1) / 2]) {
    invariant 0 <= place < entries.size and can_rise(entries, place, entry)
    decreases place

    moved = entries[(place - 1) / 2]
    put(edit entries, edit places, place, moved)
    place = (place - 1) / 2
  }

  put(edit entries, edit places, place, entry)
}

inline fn put(edit entries: [Entry], edit places: [u32], place: Int, entry: Entry) {
  entries[place] = entry
  places[entry.item] = u32(place)
}

// The rest of this file is for proofs, and is never compiled.

pub spec fn Ranking.size(self) -> Int { @entries.size }

pub spec fn Ranking.length(self, item: Int) -> Int {
  opaque
  length_in(@entries, @places, item)
}

pub spec fn Ranking.has(self, entry: Entry) -> Bool {
  entry.item < @size() and entry.length == @length(entry.item)
}

// The best item.
pub spec fn Ranking.top(self) -> Int {
  opaque
  @entries.first()?.item else 0
}

// The item that this one is just below, or -1 for the best.
pub spec fn Ranking.above(self, item: Int) -> Int {
  opaque
  place = @places.get(item) else return -1
  if 0 < place < @entries.size { @entries[(place - 1) / 2].item } else { -1 }
}

pub spec fn Ranking.place(self, item: Int) -> Int { @places.get(item) else 0 }

pub spec fn Ranking.outranks(self, a: Int, b: Int) -> Bool {
  @length(a) > @length(b) or (@length(a) == @length(b) and a < b)
}

pub proof fn top_is_best(ranking: Ranking, item: Int) {
  require 0 <= item < ranking.size()
  claim 0 <= ranking.top() < ranking.size()
  claim item == ranking.top() or ranking.outranks(ranking.top(), item)

  heap_root_is_minimum(ranking.entries, is_better)
}

pub proof fn above_is_better(ranking: Ranking, item: Int) {
  require 0 <= item < ranking.size()

  spec above = ranking.above(item)
  claim if item == ranking.top() {
    above == -1
  } else {
    0 <= above < ranking.size()
      and ranking.outranks(above, item)
      and ranking.place(above) < ranking.place(item)
  }
}

spec fn length_in(entries: [Entry], places: [u32], item: Int) -> Int {
  entries.get(places.get(item) else 0)?.length else 0
}

spec fn are_indexed(entries: [Entry], places: [u32]) -> Bool {
  entries.size == places.size
    and entries.size <= 1 << 31
    and (every place, entry in entries { entry.item < places.size and places[entry.item] == place })
    and every item, place in places { place < entries.size and entries[place].item == item }
}

// Whether the entry's item has its length, and the other items have kept theirs.
spec fn is_update(
  was: [Entry],
  were_at: [u32],
  entries: [Entry],
  places: [u32],
  entry: Entry,
) -> Bool {
  every item in 0..places.size {
    length_in(entries, places, item)
      == if item == entry.item { entry.length } else { length_in(was, were_at, item) }
  }
}

spec fn is_in_order(entries: [Entry], at: Int) -> Bool {
  0 < at < entries.size and not is_better(entries[at], entries[(at - 1) / 2])
}

// Whether each entry from the top on is at least as good as those just below it.
spec fn is_heap_from(entries: [Entry], top: Int) -> Bool {
  every at in 2 * top + 1..entries.size { is_in_order(entries, at) }
}

// Whether the entries would be in order with this one at the place, unless it belongs higher up.
spec fn can_rise(entries: [Entry], place: Int, entry: Entry) -> Bool {
  filled = entries.with_item_at(place, entry)
  (every at in 1..entries.size { at == place or is_in_order(filled, at) })
    and every at in 2 * place + 1..min(2 * place + 3, entries.size) {
      place == 0 or not is_better(entries[at], entries[(place - 1) / 2])
    }
}
