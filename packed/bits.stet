// Words for proofs about a list of words as one string of bits, and the addition that tests all the
// fields of a word at once.

// Bits are numbered from the lowest of the first word.
pub spec fn has(words: [u64], bit: Int) -> Bool {
  0 <= bit < 64 * words.size and has_bit(words[bit / 64], bit % 64)
}

// Whether outer has every bit that inner has.
pub spec fn is_within(inner: [u64], outer: [u64]) -> Bool {
  every bit in 0..64 * inner.size {
    if has(inner, bit) { has(outer, bit) }
  }
}

// The bits that both have.
pub spec fn common(a: [u64], b: [u64]) -> [u64] {
  claim result.size == a.size
  claim every word in 0..min(a.size, b.size) { result[word] == a[word] & b[word] }
  claim every bit in 0..64 * a.size { has(result, bit) == (has(a, bit) and has(b, bit)) }

  range_list(0, a.size).map(word => a[word] & (b.get(word) else 0))
}

// The bits that either has.
pub spec fn either(a: [u64], b: [u64]) -> [u64] {
  claim result.size == a.size
  claim every word in 0..min(a.size, b.size) { result[word] == a[word] | b[word] }
  claim every bit in 0..64 * a.size { has(result, bit) == (has(a, bit) or has(b, bit)) }

  range_list(0, a.size).map(word => a[word] | (b.get(word) else 0))
}

pub spec fn has_any(words: [u64], from: Int, to: Int) -> Bool {
  any bit in from..to { has(words, bit) }
}

// The number of bits at from..to that both have.
pub spec fn count_shared(a: [u64], b: [u64], from: Int, to: Int) -> Int {
  range_list(from, to).count(bit => has(a, bit) and has(b, bit))
}

pub proof fn count_splits(a: [u64], b: [u64], from: Int, middle: Int, to: Int) {
  require from <= middle <= to
  claim count_shared(a, b, from, to)
    == count_shared(a, b, from, middle) + count_shared(a, b, middle, to)
}

// What the counts of a's bits at from..to, and of those that b shares, say about them.
pub proof fn counts_compare(a: [u64], b: [u64], from: Int, to: Int) {
  decreases to - from
  claim 0 <= count_shared(a, b, from, to) <= count_shared(a, a, from, to)
  claim count_shared(a, b, from, to) == count_shared(b, a, from, to)
  claim (count_shared(a, b, from, to) > 0) == any bit in from..to { has(a, bit) and has(b, bit) }
  claim (count_shared(a, b, from, to) < count_shared(a, a, from, to))
    == any bit in from..to { has(a, bit) and not has(b, bit) }

  if from < to { counts_compare(a, b, from, to - 1) }
}

// One instruction counts the bits at from..to, if they're the ones that are chosen in a word.
pub proof fn counted_in_word(a: [u64], b: [u64], at: Int, chosen: u64, from: Int, to: Int) {
  require 0 <= at < a.size, at < b.size, 64 * at <= from <= to <= 64 * at + 64
  require every k in 0..64 { has_bit(chosen, k) == (from <= 64 * at + k < to) }
  claim (a[at] & b[at] & chosen).count_ones() == count_shared(a, b, from, to)

  word = a[at] & b[at] & chosen
  prove word.count_ones() == range_list(0, 64).count(k => has_bit(word, k))
  prove every k in 0..64 {
    has_bit(word, k) == (from <= 64 * at + k < to and has(a, 64 * at + k) and has(b, 64 * at + k))
  }

  counted_below(a, b, 64 * at, word, from, to, 64)
}

proof fn counted_below(a: [u64], b: [u64], start: Int, word: u64, from: Int, to: Int, size: Int) {
  require 0 <= size <= 64, start <= from <= to
  require every k in 0..64 {
    has_bit(word, k) == (from <= start + k < to and has(a, start + k) and has(b, start + k))
  }

  decreases size
  claim range_list(0, size).count(k => has_bit(word, k))
    == count_shared(a, b, from, min(to, start + size))

  if size > 0 { counted_below(a, b, start, word, from, to, size - 1) }
}

// Tests all the fields of a word at once. The highest bit of each field is set in the result if the
// field has any bit set, and the other bits mean nothing. Bit 63 always ends a field.
pub inline fn occupied(word: u64, tops: u64) -> u64 {
  lower = ~tops & (u64.max_value() >> 1)

  // Adding ones to a field's lower bits carries into its highest, unless they're all zero.
  ((word & lower) + lower) | word
}

// The trick in occupied is right for a field anywhere in a word, whatever is in the other fields.
pub proof fn occupied_is_exact(word: u64, tops: u64, lowest: u64, highest: u64) {
  require lowest.is_power_of_two(), highest.is_power_of_two(), lowest <= highest
  require lowest == 1 or (tops & (lowest >> 1)) != 0
  require (highest >> 63) == 1 or (tops & highest) != 0
  require (tops & (highest -% lowest)) == 0
  claim ((occupied(word, tops) & highest) != 0)
    == ((word & (highest | (highest -% lowest))) != 0) by bits
}

// Whether one of the bits below this one is set, since the last top.
pub spec fn is_carried(words: [u64], tops: [u64], bit: Int) -> Bool {
  decreases bit

  bit > 0 and not has(tops, bit - 1) and (has(words, bit - 1) or is_carried(words, tops, bit - 1))
}

// What's carried to a bit comes from those since the last top, and no others.
pub proof fn carried_since(words: [u64], tops: [u64], from: Int, to: Int) {
  require 0 <= from <= to, from == 0 or has(tops, from - 1), not has_any(tops, from, to)
  decreases to - from
  claim is_carried(words, tops, to) == has_any(words, from, to)

  if from < to { carried_since(words, tops, from, to - 1) }
}

// Ties occupied to a whole list of words, if each is given the carry from those before it.
pub proof fn occupied_carries(words: [u64], tops: [u64], at: Int, carry: u64) {
  require 0 <= at < words.size, tops.size == words.size
  require carry == if is_carried(words, tops, 64 * at) { 1 } else { 0 }

  spec flags = occupied(words[at] | carry, tops[at])
  claim every k in 0..64 {
    if has_bit(tops[at], k) or k == 63 {
      has_bit(flags, k) == (has(words, 64 * at + k) or is_carried(words, tops, 64 * at + k))
    }
  }

  word = words[at] | carry
  carries_step(word, tops[at])

  prove every k in 0..64 {
    (has_bit(word, k) or has_bit(carries(word, tops[at]), k))
      == (has(words, 64 * at + k) or is_carried(words, tops, 64 * at + k))
  }
}

// Has the bits that occupied's addition carries into.
spec fn carries(word: u64, tops: u64) -> u64 {
  lower = ~tops & (u64.max_value() >> 1)
  ((word & lower) +% lower) ^ (word & lower) ^ lower
}

proof fn carries_step(word: u64, tops: u64) {
  spec carried = carries(word, tops)
  claim not has_bit(carried, 0)
  claim every k in 1..64 {
    has_bit(carried, k)
      == (not has_bit(tops, k - 1) and (has_bit(word, k - 1) or has_bit(carried, k - 1)))
  } by bits

  claim every k in 0..64 {
    if has_bit(tops, k) or k == 63 {
      has_bit(occupied(word, tops), k) == (has_bit(word, k) or has_bit(carried, k))
    }
  } by bits
}

// The word whose bits are those below the end, which can be any number.
pub fn lowest(end: Int) -> u64 {
  claim every bit in 0..64 { has_bit(result, bit) == (bit < end) }

  if end <= 0 { 0 } else if end >= 64 { u64.max_value() } else { (u64(1) << end) - 1 }
}
