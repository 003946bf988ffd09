// A set of numbers that are taken out smallest first.

pub type Worklist {
  words: List<u64>,            // A bit for each number.
  summary: List<u64>,          // A bit for each of those words that isn't 0.
  low: Int = Int.max_value(),  // No member is below this.
  last: Int = -1,              // The largest member, or -1 if there's none.
}

// Makes an empty set, for numbers below the limit.
pub fn Worklist.new(limit: Size) -> Worklist {
  Worklist {
    words: List.filled(limit.ceil_div(64), u64(0)),
    summary: List.filled(limit.ceil_div(64 * 64), u64(0)),
  }
}

pub inline fn Worklist.add(edit self, number: Int) {
  @words[number >> 6] |= u64(1) << (number & 63)
  @summary[number >> 12] |= u64(1) << ((number >> 6) & 63)
  @low = min(@low, number)
  @last = max(@last, number)
}

pub inline fn Worklist.first(self) -> Int? {
  low = @low
  if low > @last { return none }
  near = @words[low >> 6] >> (low & 63)
  if near != 0 { return low + near.trailing_zeros() }

  next = (low >> 6) + 1
  var group = next >> 6, bits = @summary[group] & (u64.max_value() <<% (next & 63))
  while bits == 0 {
    group += 1
    bits = @summary[group]
  }

  word = group * 64 + bits.trailing_zeros()
  word * 64 + @words[word].trailing_zeros()
}

pub inline fn Worklist.remove_first(edit self, first: Int) {
  @remove_lowest(first >> 6, u64(1) << (first & 63))
}

// Removes the members that are in the same word of 64 as the first, and returns a bit for each.
pub inline fn Worklist.take_word(edit self, first: Int) -> u64 {
  bits = @words[first >> 6]
  @remove_lowest(first >> 6, bits)
  bits
}

inline fn Worklist.remove_lowest(edit self, word: Int, bits: u64) {
  @words[word] ^= bits
  @summary[word >> 6] ^= u64(Int(@words[word] == 0)) << (word & 63)
  @low = word * 64 + bits.bit_width()
  if @low > @last { (@low, @last) = (Int.max_value(), -1) }
}
