// A set of numbers that are taken out smallest first.

pub type Worklist {
  words: List<u64>,            // A bit for each number.
  summary: List<u64>,          // A bit for each of those words that isn't 0.
  low: Int = Int.max_value(),  // No member is below this.
  last: Int = -1,              // The largest member, or -1 if there's none.
}
  claim @words.size <= 1 << 26 and @words.size <= 64 * @summary.size
  claim is_summary(@summary, @words)
  claim 0 <= @low and are_between(@words, @low, @last)
  claim @last == -1 or has_number(@words, @last)

// Makes an empty set, for numbers below the limit.
pub fn Worklist.new(limit: Size) -> Worklist {
  proved require limit <= 1 << 32
  claim result.room() >= limit and result.is_empty()

  Worklist {
    words: List.filled(limit.ceil_div(64), u64(0)),
    summary: List.filled(limit.ceil_div(64 * 64), u64(0)),
  }
}

// The numbers below this can be added.
pub fn Worklist.room(self) -> Int { 64 * @words.size }

pub inline fn Worklist.add(edit self, number: Int) {
  proved require 0 <= number < @room()
  claim @room() == (old self).room()
  claim every other: Int { @has(other) == (other == number or (old self).has(other)) }
  claim never panics

  proof setting_a_bit(@words, number)

  @words[number >> 6] |= u64(1) << (number & 63)
  @summary[number >> 12] |= u64(1) << ((number >> 6) & 63)
  @low = min(@low, number)
  @last = max(@last, number)
}

pub inline fn Worklist.first(self) -> Int? {
  claim if result is some(first) { @starts_at(first) } else { @is_empty() }
  claim never panics
  claim terminates

  low = @low
  if low > @last { return none }
  near = @words[low >> 6] >> (low & 63)
  proof lowest_after_shift(@words[low >> 6], low & 63)
  if near != 0 { return low + near.trailing_zeros() }

  next = (low >> 6) + 1
  prove are_between(@words, 64 * next, @last)
  prove has_number(@summary, @last >> 6)
  proof masking_low_bits(@summary[next >> 6], next & 63)
  var group = next >> 6, bits = @summary[group] & (u64.max_value() <<% (next & 63))
  while bits == 0 {
    invariant next >> 6 <= group <= @last >> 12
    invariant every word in next..64 * group { not has_number(@summary, word) }
    invariant every k in 0..64 {
      is_set(bits, k) == (is_set(@summary[group], k) and 64 * group + k >= next)
    }

    decreases @summary.size - group

    proof lowest_bit(bits)
    group += 1
    bits = @summary[group]
  }

  word = group * 64 + bits.trailing_zeros()
  proof lowest_bit(bits)
  prove has_number(@summary, word)
  prove every earlier in next..word { not has_number(@summary, earlier) }
  prove every earlier in next..word { @words[earlier] == 0 }
  proof lowest_bit(0)
  proof lowest_bit(@words[word])
  word * 64 + @words[word].trailing_zeros()
}

pub inline fn Worklist.remove_first(edit self, first: Int) {
  proved require @starts_at(first)
  claim @room() == (old self).room()
  claim every other: Int { @has(other) == (other != first and (old self).has(other)) }
  claim never panics

  proof single_bit(first & 63)

  @remove_lowest(first >> 6, u64(1) << (first & 63))
}

// Removes the members that are in the same word of 64 as the first, and returns a bit for each.
pub inline fn Worklist.take_word(edit self, first: Int) -> u64 {
  proved require @starts_at(first)
  claim @room() == (old self).room()
  claim every other: Int {
    @has(other) == (other / 64 != first / 64 and (old self).has(other))
  }

  claim every k in 0..64 { is_set(result, k) == (old self).has(first / 64 * 64 + k) }
  claim never panics

  bits = @words[first >> 6]
  @remove_lowest(first >> 6, bits)
  bits
}

inline fn Worklist.remove_lowest(edit self, word: Int, bits: u64) {
  proved require 0 <= word < @words.size and bits != 0
  proved require are_between(@words, 64 * word, @last)
  proved require every k in 0..bits.bit_width() { is_set(bits, k) == is_set(@words[word], k) }
  claim @room() == (old self).room()
  claim every other: Int {
    @has(other) == ((old self).has(other) and not (other / 64 == word and is_set(bits, other % 64)))
  }

  claim never panics

  proof highest_bit(bits)
  proof flipping_bits(@words[word], bits)
  prove has_number(@summary, word)
  proof single_bit(word & 63)
  proof flipping_bits(@summary[word >> 6], u64(1) << (word & 63))

  @words[word] ^= bits
  @summary[word >> 6] ^= u64(Int(@words[word] == 0)) << (word & 63)
  @low = word * 64 + bits.bit_width()
  if @low > @last { (@low, @last) = (Int.max_value(), -1) }
}

// The rest of this file is for proofs, and is never compiled.

pub spec fn Worklist.has(self, number: Int) -> Bool { has_number(@words, number) }

pub spec fn Worklist.is_empty(self) -> Bool {
  every number: Int { not @has(number) }
}

pub spec fn Worklist.starts_at(self, first: Int) -> Bool {
  @has(first) and every number: Int { not @has(number) or first <= number }
}

pub spec fn is_set(word: u64, k: Int) -> Bool {
  opaque
  has_bit(word, k)
}

spec fn has_number(words: [u64], number: Int) -> Bool {
  opaque
  0 <= number < 64 * words.size and is_set(words[number / 64], number % 64)
}

spec fn is_summary(summary: [u64], words: [u64]) -> Bool {
  every word: Int {
    has_number(summary, word) == (0 <= word < words.size and words[word] != 0)
  }
}

spec fn are_between(words: [u64], low: Int, last: Int) -> Bool {
  every number: Int { not has_number(words, number) or low <= number <= last }
}

proof fn setting_a_bit(words: [u64], number: Int) {
  require 0 <= number < 64 * words.size and number < 1 << 40

  spec word = words[number >> 6] | (u64(1) <<% (number & 63))
  claim word != 0
  claim every other: Int {
    has_number(words.with_item_at(number >> 6, word), other)
      == (other == number or has_number(words, other))
  }
}

proof fn single_bit(at: Int) {
  require 0 <= at < 64
  claim every k in 0..64 { is_set(u64(1) <<% at, k) == (k == at) }
  claim (u64(1) <<% at).bit_width() == at + 1
}

proof fn flipping_bits(word: u64, bits: u64) {
  claim every k in 0..64 {
    is_set(word ^ bits, k) == (is_set(word, k) != is_set(bits, k))
  }
}

proof fn masking_low_bits(word: u64, count: Int) {
  require 0 <= count < 64
  claim every k in 0..64 {
    is_set(word & (u64.max_value() <<% count), k) == (is_set(word, k) and k >= count)
  }
}

pub proof fn lowest_bit(word: u64) {
  claim (word == 0) == (word.trailing_zeros() == 64)
  claim word == 0 or is_set(word, word.trailing_zeros())
  claim every k in 0..word.trailing_zeros() { not is_set(word, k) }
}

pub proof fn clearing_lowest_bit(word: u64) {
  require word != 0
  claim word & u64(word - 1) < word
  claim every k in 0..64 {
    is_set(word & u64(word - 1), k) == (is_set(word, k) and k != word.trailing_zeros())
  }
}

proof fn highest_bit(word: u64) {
  claim word == 0 or is_set(word, word.bit_width() - 1)
  claim every k in word.bit_width()..64 { not is_set(word, k) }
}

proof fn lowest_after_shift(word: u64, shift: Int) {
  require 0 <= shift < 64

  spec lowest = shift + (word >> shift).trailing_zeros()
  claim if word >> shift == 0 { lowest >= 64 } else { lowest < 64 and is_set(word, lowest) }
  claim every k in shift..min(lowest, 64) { not is_set(word, k) }
}
