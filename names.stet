// Turns the names of attributes and options into positions. A long price list needs millions of
// these searches, so this is a hash table of its own, which compares a short name as two words.

// The options that a family has, for each attribute that it names.
pub type Choices = [(Text, List<Text>)]

// Most slots are vacant, so that a search seldom goes past the first.
const slots_per_name = 16

// A key has all of a name that's no longer than this.
const short = 16

const bytes_ahead = 3072

// The bytes at a name's two ends. The tag is made from its size and its scope.
data Key { head: u64, tail: u64, tag: u64 }

// Numbers names in the order they're added. Each is in a scope, and is only found in that one.
pub type Names {
  names: List<Text>,
  keys: List<Key>,
  slots: List<u32>,  // A slot is 0 if it's vacant, and otherwise one more than a name's number.
}

pub Names is Equal

pub fn Names.new(capacity: Size) -> Names {
  slots = List.filled(1 << (capacity * slots_per_name / 2).bit_width(), u32(0))
  Names { names: [], keys: [], slots }
}

// Returns false if the scope has the name already.
pub fn Names.add(edit self, scope: Size, name: Str) -> Bool {
  require @names.size + 1 < @slots.size

  slot = @slot_of(scope, name)
  if @slots[slot] != 0 { return false }
  @names.push(name)
  @keys.push(Key.of(scope, name))
  @slots[slot] = u32(@names.size)
  true
}

pub fn Names.number_of(self, scope: Size, name: Str) -> Size? {
  Size.of(Int(@slots[@slot_of(scope, name)]) - 1)
}

// The slot that has the name, or else the vacant one where it would go.
fn Names.slot_of(self, scope: Size, name: Str) -> Int {
  key = Key.of(scope, name)
  var hash = key.hash()
  if name.size > short {
    for at in 8..name.size - 8 by 8 { hash = mix(hash, name.load_le64(at)) }
  }

  var slot = Int(hash >> 1) & (@slots.size - 1)
  while @slots[slot] != 0 {
    at = Int(@slots[slot]) - 1
    if @keys[at].is_same(key) and @names[at] == name { break }
    slot = (slot + 1) & (@slots.size - 1)
  }

  slot
}

// Sets the bit of each chosen option, for the usual choices: every attribute in order, and only
// short names. For any others, including wrong ones, it returns false, and may have set some of the
// bits.
pub fn mark_usual(attributes: Names, options: Names, choices: Choices, edit mask: [u64]) -> Bool {
  if choices.size != attributes.keys.size { return false }
  for at, (name, chosen) in choices {
    if name.size > short or not attributes.keys[at].is_same(Key.of(0, name)) { return false }
    if chosen.is_empty() { return false }

    // A long list's families were usually allocated in order, so the next ones follow these.
    choices.prefetch(at + bytes_ahead / 48)
    chosen.prefetch(bytes_ahead / 24)
    name.bytes.prefetch(bytes_ahead)
  }

  for at, (_, chosen) in choices {
    for option in chosen {
      if option.size > short { return false }
      key = Key.of(at, option)
      var slot = Int(key.hash() >> 1)
      loop {
        bit = Int(options.slots[slot & (options.slots.size - 1)]) - 1
        if bit < 0 { return false }
        if options.keys[bit].is_same(key) {
          mask[bit / 64] |= u64(1) << (bit % 64)
          break
        }

        slot += 1
      }
    }
  }

  true
}

inline fn Key.of(scope: Size, name: [u8]) -> Key {
  size = name.size
  tag = (u64(scope) << 5) + u64(min(size, short + 1))
  if size >= 8 {
    return Key { head: name.load_le64(0), tail: name.load_le64(size - 8), tag }
  }

  if size >= 4 {
    return Key { head: name.load_le32(0), tail: name.load_le32(size - 4), tag }
  }

  if size == 0 { return Key { head: 0, tail: 0, tag } }
  Key { head: u64(name[0]) | (u64(name[size / 2]) << 8), tail: name[size - 1], tag }
}

inline fn Key.is_same(self, other: Key) -> Bool {
  ((@head ^ other.head) | (@tail ^ other.tail) | (@tag ^ other.tag)) == 0
}

inline fn Key.hash(self) -> u64 { mix(@head, @tail +% (@tag <<% 32)) }

inline fn mix(a: u64, b: u64) -> u64 {
  (left, right) = (a ^ 0x9e37_79b9_7f4a_7c15, b ^ 0xd6e8_feb8_6659_fd93)
  (left *% right) ^ left.mul_high(right)
}
