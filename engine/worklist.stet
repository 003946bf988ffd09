// A set of numbers that are taken out smallest first.

pub type Worklist {
  words: List<u64>,            // A bit for each number.
  summary: List<u64>,          // A bit for each of those words that isn't 0.
  low: Int = Int.max_value(),  // No member is below this.
  last: Int = -1,              // The largest member, or -1 if there's none.
}

// Makes an empty set, for numbers below the limit.
pub fn Worklist.new(limit: Size) -> Worklist {
  Worklist {
    words: List.filled(limit.ceil_div(64), u64(0)),
    summary: List.filled(limit.ceil_div(64 * 64), u64(0)),
  }
}

pub inline fn Worklist.add(edit self, number: Int) {
  @words[number >> 6] |= u64(1) << (number & 63)
  @summary[number >> 12] |= u64(1) << ((number >> 6) & 63)
  @low = min(@low, number)
  @last = max(@last, number)
}

// The smallest member that's at least `low`.
pub inline fn Worklist.first_from(self, low: Int) -> Int? {
  if low > @last { return none }
  near = @words[low >> 6] >> (low & 63)
  if near != 0 { return low + near.trailing_zeros() }

  next = (low >> 6) + 1
  var group = next >> 6, bits = @summary[group] & (u64.max_value() <<% (next & 63))
  while bits == 0 {
    group += 1
    bits = @summary[group]
  }

  word = group * 64 + bits.trailing_zeros()
  word * 64 + @words[word].trailing_zeros()
}

pub inline fn Worklist.take_first(edit self) -> Int? {
  first = try @first_from(@low)
  word = first >> 6
  @words[word] ^= u64(1) << (first & 63)
  @summary[word >> 6] ^= u64(Int(@words[word] == 0)) << (word & 63)
  @low = first + 1
  if first == @last { (@low, @last) = (Int.max_value(), -1) }
  first
}
