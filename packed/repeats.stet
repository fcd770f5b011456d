// Finds the items of a long list that have the same key as another, where few of them do.
//
// A hash table of all the items would miss the cache on most. So one pass picks suspects, with a
// bit for each key. A second pass finds the items that have a suspect's bit, and only those go in a
// table. Keys have to be well mixed in their highest and lowest bits.

// With this many bits for each key, few keys find their bit set by another.
const bits_per_item = 24
const bits_per_suspect = 256

pub data Keyed { key: u64, item: Int }

// This only holds memory, so that it can be used again.
pub type Finder { bits: List<u64> = [], found: List<Keyed> = [], slots: List<Int> = [] }

pub fn Finder.new() -> Finder { Finder {} }

// Returns every item in 0..size that has an earlier one's key, and a few others.
pub inline fn Finder.suspects(edit self, size: Size, key_of: fn(Int) -> u64) -> List<Int> {
  var suspects = List<Int>()
  shift = @clear_bits(size * bits_per_item)
  edit bits = @bits[..]
  for item in 0..size {
    key = key_of(item)
    (word, bit) = (Int(key >> shift), u64(1) << (key & 63))
    if (bits[word] & bit) != 0 { suspects.push(item) }
    bits[word] |= bit
  }

  suspects
}

// Remembers every item in 0..size that has a suspect's key, and a few others, for match_up.
pub inline fn Finder.gather(edit self, size: Size, key_of: fn(Int) -> u64, suspects: [Int]) {
  @found.clear()
  if suspects.is_empty() { return }

  shift = @clear_bits(min(suspects.size * bits_per_suspect, size * bits_per_item))
  edit bits = @bits[..]
  for item in suspects {
    key = key_of(item)
    bits[Int(key >> shift)] |= u64(1) << (key & 63)
  }

  for item in 0..size {
    key = key_of(item)
    if ((bits[Int(key >> shift)] >> (key & 63)) & 1) != 0 { @found.push(Keyed { key, item }) }
  }
}

// Offers each gathered item, in order, to the earlier ones that have its key, until one takes it.
// An item that's taken isn't offered any itself.
pub fn Finder.match_up(edit self, takes: fn(Int, Int) -> Bool) {
  if @found.size < 2 { return }

  last = (2 << @found.size.bit_width()) - 1
  @slots.clear()
  @slots.grow_to(last + 1, -1)
  for at, later in @found {
    var slot = Int(later.key >> 6) & last
    while @slots[slot] >= 0 {
      earlier = @found[@slots[slot]]
      if earlier.key == later.key and takes(earlier.item, later.item) { break }
      slot = (slot + 1) & last
    }

    if @slots[slot] < 0 { @slots[slot] = at }
  }
}

// The items in 0..size that have an earlier one's key, in order.
pub inline fn repeated(size: Size, key_of: fn(Int) -> u64) -> List<Int> {
  var finder = Finder.new(), repeats = List<Int>()
  suspects = finder.suspects(size, key_of)
  finder.gather(size, key_of, suspects)
  finder.match_up((_, later) => {
    repeats.push(later)
    true
  })

  repeats
}

// A key for a number that isn't well mixed. Different numbers get different keys.
pub inline fn mixed(number: u64) -> u64 {
  product = (number ^ (number >> 29)) *% 0x9e37_79b9_7f4a_7c15
  product ^ (product >> 32)
}

// Makes room for at least so many bits, and returns the shift that turns a key into a word's index.
fn Finder.clear_bits(edit self, count: Size) -> Int {
  claim 0 <= result < 64

  width = (count / 64 + 1).bit_width()
  @bits.clear()
  @bits.grow_to(1 << width, 0)
  64 - width
}
