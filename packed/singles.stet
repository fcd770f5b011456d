// Holds a list of single parts, such as a stock list, in one word each.

import ./cover { Cover }
import ./layout { Layout }
import ./repeats

// A part's code has the position of its option in each field, as a digit of so many bits.
pub data Digit { shift: Shift, bits: u32 }
pub type Shift = Int where 0 <= it < 64

pub inline fn Digit.of(self, code: u64) -> u32 { u32.wrap(code >> @shift) & @bits }

// A span of a mask, and what to add to a bit's position in its word to get the option's.
data Source { word: Size, bits: u64, offset: Int, shift: Shift }

// Turns the masks of one layout into codes. Those are the same in every layout of the same fields.
pub type Coding { pub readonly digits: List<Digit>, sources: List<Source> }

pub Coding is Equal

// Returns none if a code wouldn't fit in 63 bits.
pub fn Coding.of(layout: Layout) -> Coding? {
  var coding = Coding { digits: [], sources: [] }, shift = 0
  for field in layout.fields {
    width = (field.size - 1).bit_width()
    if shift + width > 63 { return none }
    coding.digits.push(Digit { shift, bits: try u32.of((1 << width) - 1) })
    for word in field.first..=field.last {
      coding.sources.push(Source {
        word,
        bits: field.bits_in(word),
        offset: word * 64 - field.start,
        shift,
      })
    }

    shift += width
  }

  coding
}

// Returns none if the mask has more than one part.
pub inline fn Coding.code_of(self, mask: [u64]) -> u64? {
  var options = 0, code: u64 = 0
  for word in mask { options += word.count_ones() }
  if options != @digits.size { return none }

  for source in @sources {
    bits = mask[source.word] & source.bits
    option = u64.wrap(bits.trailing_zeros() +% source.offset)
    code |= (option & (0 -% u64(bits != 0))) <<% source.shift
  }

  code
}

pub type Singles {
  pub readonly digits: List<Digit>,
  pub readonly codes: List<u64>,
  pub readonly repeats: List<Int>,  // The positions of the codes that came earlier too, in order.
}

pub fn Singles.new(coding: Coding, take codes: List<u64>) -> Singles {
  keys = codes.map(code => repeats.key_of([code]))
  repeated = repeats.repeated(keys, (a, b) => codes[a] == codes[b])
  Singles { digits: coding.digits, codes, repeats: repeated }
}

// The number of different parts.
pub fn Singles.count(self) -> Size { @codes.size - @repeats.size }

// The same parts, each once.
pub fn Singles.different(self) -> Singles { @first_different(@count()) }

// The first so many of those, or all of them if there are fewer.
pub fn Singles.first_different(self, wanted: Size) -> Singles {
  var codes = List<u64>(), from = 0
  codes.reserve_exact(min(wanted, @count()))
  for repeat in @repeats {
    if codes.size + repeat - from >= wanted { break }
    codes.extend(@codes[from..repeat])
    from = repeat + 1
  }

  codes.extend(@codes[from..].first_items(wanted - codes.size))
  Singles { digits: @digits, codes, repeats: [] }
}

// The parts whose flags aren't set, each once.
pub fn Singles.without(self, is_removed: [Bool]) -> Singles {
  var codes = List<u64>(), skipped = 0
  for at, code in @codes {
    if @repeats.get(skipped) == at { skipped += 1 } else if not is_removed[at] { codes.push(code) }
  }

  Singles { digits: @digits, codes, repeats: [] }
}

// The part is a mask with one option in each field.
pub fn Singles.has(self, layout: Layout, part: [u64]) -> Bool {
  var code: u64 = 0
  for at, field in layout.fields { code |= u64(field.first_option(part)) << @digits[at].shift }
  @codes.has(code)
}

// A code for each different part, with only the digits of some fields. They're in order, and the
// first field's digit is the highest.
pub data Sorted { digits: List<Digit>, codes: List<u64> }

pub fn Sorted.options_of(self, code: u64) -> List<Int> { @digits.map(digit => Int(digit.of(code))) }

// The fields are given by their positions, and none can be there twice. Each option is replaced
// by its stand-in, which is of the same field. That's given the field's position in this list.
pub fn Singles.sorted_by(self, fields: [Int], stand_in: fn(Int, Int) -> Int) -> Sorted {
  different = @different().codes
  var codes = List.filled(different.size, u64(0)), digits = List<Digit>(), shift = 0
  for place, field_at in reverse fields {
    digit = @digits[field_at]
    for at, code in different { codes[at] |= u64(stand_in(place, digit.of(code))) << shift }
    digits.push(Digit { ..digit, shift })
    shift += digit.bits.bit_width()
  }

  codes.sort_by_int(code => Int(code))
  Sorted { digits: digits.reversed(), codes }
}

pub fn Singles.masks(self, layout: Layout) -> Cover {
  masks_of(layout, @digits, @codes, is_separate: @repeats.is_empty())
}

pub fn masks_of(layout: Layout, digits: [Digit], codes: [u64], is_separate: Bool) -> Cover {
  var masks = Cover(layout.width(), is_separate), mask = List.filled(layout.width(), u64(0))
  masks.reserve(codes.size)
  for code in codes {
    mask.fill(0)
    for at, field in layout.fields { field.add(edit mask, digits[at].of(code)) }
    masks.push(mask)
  }

  masks
}
