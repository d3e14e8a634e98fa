// Rows of bits, in one word or in a list of them.

pub type Bit = Int where 0 <= it < 64

pub spec fn is_set(words: [u64], bit: Int) -> Bool {
  opaque

  bit >= 0 and words.get(bit / 64) is some(word) and has_bit(word, bit % 64)
}

pub inline fn bits_from(first: Int) -> u64 {
  proved require first >= 0
  claim every bit in 0..64 { has_bit(result, bit) == (bit >= first) }

  if first < 64 { u64.max_value() <<% first } else { 0 }
}

// Returns 64 bits of a bitmap, from bit `first` on.
pub inline fn window(words: [u64], first: Int) -> u64 {
  claim every bit in 0..64 { has_bit(result, bit) == is_set(words, first + bit) }

  straddle(words[first >> 6], words[(first >> 6) + 1], first & 63)
}

inline fn straddle(low: u64, high: u64, first: Bit) -> u64 {
  claim every bit in 0..64 {
    has_bit(result, bit)
      == if first + bit < 64 { has_bit(low, first + bit) } else { has_bit(high, first + bit - 64) }
  } by bits

  (low >> first) | (high <<% 1 <<% (~first & 63))
}

// Sets bits of a bitmap, from bit `first` on.
pub inline fn add_window(edit words: [u64], first: Int, bits: u64) {
  claim every bit in 0..64 * words.size {
    is_set(words, bit) == (is_set(old words, bit) or has_bit(bits, bit - first))
  }

  words[first >> 6] = with_low_part(words[first >> 6], bits, first & 63)
  words[(first >> 6) + 1] = with_high_part(words[(first >> 6) + 1], bits, first & 63)
}

inline fn with_low_part(word: u64, bits: u64, first: Bit) -> u64 {
  claim every bit in 0..64 {
    has_bit(result, bit) == (has_bit(word, bit) or has_bit(bits, bit - first))
  } by bits

  word | (bits <<% first)
}

inline fn with_high_part(word: u64, bits: u64, first: Bit) -> u64 {
  claim every bit in 0..64 {
    has_bit(result, bit) == (has_bit(word, bit) or has_bit(bits, bit + 64 - first))
  } by bits

  word | (bits >> 1 >> (~first & 63))
}

pub inline fn shifted_up(word: u64, places: Bit) -> u64 {
  claim every bit in 0..64 { has_bit(result, bit) == has_bit(word, bit - places) } by bits

  word <<% places
}

// Returns the lowest bit that's set, or 64 if there's none.
pub inline fn lowest(word: u64) -> Int {
  claim 0 <= result <= 64 and (result == 64) == (word == 0)
  claim word == 0 or has_bit(word, result) by bits
  claim every bit in 0..64 { bit >= result or not has_bit(word, bit) } by bits

  word.trailing_zeros()
}

pub inline fn only_lowest(word: u64) -> u64 {
  claim every bit in 0..64 { has_bit(result, bit) == (bit == lowest(word)) } by bits

  word & (0 -% word)
}

pub inline fn without_lowest(word: u64) -> u64 {
  claim every bit in 0..64 {
    has_bit(result, bit) == (has_bit(word, bit) and bit != lowest(word))
  } by bits

  word & (word -% 1)
}

// Returns the lowest bit that's set, from bit `first` on.
pub inline fn first_bit_from(word: u64, first: Bit) -> Int? {
  claim every bit in 0..64 {
    if first <= bit < (result else 64) { not has_bit(word, bit) }
  } by bits

  claim if result is some(bit) { bit >= first and has_bit(word, bit) } by bits

  rest = word >> first
  if rest == 0 { none } else { first + rest.trailing_zeros() }
}

pub proof fn share_a_bit(a: u64, b: u64) {
  claim (a & b != 0) == any bit in 0..64 { has_bit(a, bit) and has_bit(b, bit) }
}
