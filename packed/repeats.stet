// Finds the items of a long list that have the same key as another. Any number of them can.
//
// Where few do, a hash table of all the items would miss the cache on most. So one pass picks
// suspects, with a bit for each key. A second pass finds the items that have a suspect's bit, and
// only those go in a table. Keys have to be well mixed.

import cpu/simd

// With this many bits for each key, few keys find their bit set by another.
const bits_per_item = 24
const bits_per_suspect = 256

// This only holds memory, so that it can be used again.
pub type Finder { bits: List<u32> = [], found: List<Int> = [], slots: List<Int> = [] }

pub fn Finder.new() -> Finder { Finder {} }

// Returns the position of every key that came earlier too, and a few others.
pub fn Finder.suspects(edit self, keys: [u32]) -> List<Int> {
  @clear_bits(keys.size * bits_per_item)
  set_bits(keys, edit @bits)
}

// Finds the position of every key that's the same as a suspect's, and a few others.
pub fn Finder.gather(edit self, keys: [u32], suspects: [Int]) {
  @found.clear()
  if suspects.is_empty() { return }

  @clear_bits(min(suspects.size * bits_per_suspect, keys.size * bits_per_item))
  for at in suspects { @bits[word_of(keys[at], @bits.size)] |= bit_of(keys[at]) }
  add_marked(keys, @bits, edit @found)
}

// Offers each position that was gathered, in order, to the earlier ones that have its key, until
// one takes it. One that's taken isn't offered any itself.
pub fn Finder.match_up(edit self, keys: [u32], takes: fn(Int, Int) -> Bool) {
  if @found.size < 2 { return }

  last = (2 << @found.size.bit_width()) - 1
  @slots.clear()
  @slots.grow_to(last + 1, -1)
  for later in @found {
    var slot = Int(keys[later].swap_bytes()) & last
    while @slots[slot] >= 0 {
      if keys[@slots[slot]] == keys[later] and takes(@slots[slot], later) { break }
      slot = (slot + 1) & last
    }

    if @slots[slot] < 0 { @slots[slot] = later }
  }
}

// The positions of the items that are the same as an earlier one, in order. Those have to have the
// same key.
pub fn repeated(keys: [u32], are_same: fn(Int, Int) -> Bool) -> List<Int> {
  var finder = Finder.new(), repeats = List<Int>()
  suspects = finder.suspects(keys)
  finder.gather(keys, suspects)
  finder.match_up(keys, (earlier, later) => {
    is_repeat = are_same(earlier, later)
    if is_repeat { repeats.push(later) }
    is_repeat
  })

  repeats
}

// A well mixed key for some words.
pub inline fn key_of(words: [u64]) -> u32 {
  var hash: u64 = 0
  for word in words {
    mixed = hash ^ word
    hash = ((mixed ^ (mixed >> 29)) *% 0x9e37_79b9_7f4a_7c15).rotate_left(32)
  }

  u32.wrap(hash)
}

// Makes room for at least so many bits, or else for every key.
fn Finder.clear_bits(edit self, count: Size) {
  @bits.clear()
  @bits.grow_to(1 << min((count / 32).bit_width(), 27), 0)
}

// The number of words is a power of two.
inline fn word_of(key: u32, words: Size) -> u32 {
  require 0 < words <= 1 << 27

  (key >> 5) & u32(words - 1)
}

inline fn bit_of(key: u32) -> u32 { u32(1) << (key & 31) }

// Returns the positions of the keys whose bit was set already.
fn set_bits(keys: [u32], edit bits: [u32]) -> List<Int> {
  require 0 < bits.size <= 1 << 27

  var repeats = List<Int>()
  for start in 0..keys.size by 64 {
    var hits: u64 = 0
    for key in keys[start..].first_items(64) {
      edit word = bits[word_of(key, bits.size)]
      hits = (hits <<% 1) | u64((word & bit_of(key)) != 0)
      word |= bit_of(key)
    }

    add_positions(hits.reverse_bits() >> max(start + 64 - keys.size, 0), start, edit repeats)
  }

  repeats
}

// Adds the positions of the keys whose bit is set.
simd fn add_marked(keys: [u32], bits: [u32], edit found: List<Int>) {
  require 0 < bits.size <= 1 << 27

  simd.enable_gathers()
  for at in 0..keys.size / 64 {
    batch = keys[at * 64..][..64]
    var hits: u64 = 0
    for k in 0..64 {
      word = bits[word_of(batch[k], bits.size)]
      hits |= if ((word >> (batch[k] & 31)) & 1) != 0 { u64(1) << k } else { 0 }
    }

    add_positions(hits, at * 64, edit found)
  }

  for at in keys.size - keys.size % 64..keys.size {
    if (bits[word_of(keys[at], bits.size)] & bit_of(keys[at])) != 0 { found.push(at) }
  }
}

inline fn add_positions(hits: u64, start: Int, edit positions: List<Int>) {
  var left = hits
  while left != 0 {
    decreases left

    positions.push(start + left.trailing_zeros())
    left &= left - 1
  }
}
