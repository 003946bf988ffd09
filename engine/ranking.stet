// Keeps numbered items ranked by lengths that change, so that the longest is always at hand.

pub data Entry { length: Int, item: u32 }

// A tie goes to the lower item, so that ranks don't depend on the edits that led to them.
pub inline fn is_better(a: Entry, b: Entry) -> Bool {
  (a.length > b.length) | ((a.length == b.length) & (a.item < b.item))
}

// A binary heap, which also knows each item's place in it.
pub type Ranking { entries: List<Entry>, places: List<u32> }

pub fn Ranking.new(count: Int, length_of: fn(Int) -> Int) -> Ranking {
  var ranking = Ranking {
    entries: List.filled_by(count, item => Entry { length: length_of(item), item: u32(item) }),
    places: List.filled_by(count, item => u32(item)),
  }

  for place in reverse 0..count / 2 { ranking.sink(place, ranking.entries[place]) }
  ranking
}

pub fn Ranking.best(self) -> Entry? { @entries.first() }

pub fn Ranking.entry(self, item: Int) -> Entry { @entries[@places[item]] }

pub fn Ranking.set(edit self, item: Int, length: Int) {
  entry = Entry { length, item: u32(item) }
  var place = Int(@places[item])
  if is_better(@entries[place], entry) { return @sink(place, entry) }

  while place > 0 and is_better(entry, @entries[(place - 1) / 2]) {
    @put(place, @entries[(place - 1) / 2])
    place = (place - 1) / 2
  }

  @put(place, entry)
}

// The entries just below an item. Each item but the best is just below one other, which is better.
pub fn Ranking.below(self, item: Int) -> [Entry] {
  @entries[min(2 * Int(@places[item]) + 1, @entries.size)..].first_items(2)
}

// Puts an entry at this place, or as far below it as it belongs.
fn Ranking.sink(edit self, top: Int, entry: Entry) {
  var place = top
  while 2 * place + 1 < @entries.size {
    var child = 2 * place + 1
    if child + 1 < @entries.size {
      child += Int(is_better(@entries[child + 1], @entries[child]))
    }

    if is_better(entry, @entries[child]) { break }
    @put(place, @entries[child])
    place = child
  }

  @put(place, entry)
}

fn Ranking.put(edit self, place: Int, entry: Entry) {
  @entries[place] = entry
  @places[entry.item] = u32(place)
}
