// Tests single parts against 32 masks at a time.
//
// The masks are put in trays of 32. A tray has a word for each option, with a bit for each of its
// masks that has the option. So the masks that have a part are the bits that all its options' words
// have. One field is the key, whose option says which trays to try.

import parallel
import cpu/simd
import ./cover { Listing }
import ./layout { Layout }
import ./singles { Digit, Singles }

// With more trays than this for an option, an index is quicker.
const most_trays_per_option = 128

// Filling more words than this for each part would take longer than the sieve saves.
const most_words_per_part = 16

const codes_per_job = 8192
const batch = 32

// A digit of a code, and where the words for its values start in a tray.
data Column { digit: Digit, start: Size }

pub type Sieve {
  key: Digit,

  // For each option of the key, where the first and the last of its trays start among the words.
  first_trays: List<u32>,
  last_trays: List<u32>,

  columns: List<Column>,
  tray_size: u32,
  words: List<u32>,
}

// Returns none if there are too many masks for a sieve to be worth making for these parts.
pub fn Sieve.of(layout: Layout, listing: Listing, parts: Singles) -> Sieve? {
  if listing.size() > parts.codes.size { return none }

  key_at = best_key(layout, listing)
  (key, digit) = (layout.fields[key_at], parts.digits[key_at])
  var sizes = List.filled(Int(digit.bits) + 1, 0)
  listing.each(mask => key.each_option(mask, option => sizes[option] += 1))
  if sizes.any(size => size > most_trays_per_option * 32) { return none }

  // There's a spare tray at the end, so that every value of a digit stays among the words.
  var places = first_places(sizes), tray_size = 0, columns = List<Column>()
  for at, field in layout.fields {
    columns.push(Column { digit: parts.digits[at], start: tray_size })
    tray_size += field.size
  }

  word_count = ((places[sizes.size - 1] + sizes[sizes.size - 1]) / 32 + 2) * tray_size
  if word_count > min(most_words_per_part * parts.codes.size, i32.max_value()) { return none }

  var sieve = Sieve {
    key: digit,
    first_trays: places.map(place => u32(place / 32 * tray_size)),
    last_trays: List.filled_by(
      sizes.size,
      at => u32((places[at] + max(sizes[at] - 1, 0)) / 32 * tray_size),
    ),
    columns,
    tray_size: u32(tray_size),
    words: List.filled(word_count, 0),
  }

  listing.each(mask => key.each_option(mask, option => {
    sieve.add(layout, mask, places[option])
    places[option] += 1
  }))

  sieve
}

// The position of the field that leaves the fewest masks for each of its options.
fn best_key(layout: Layout, listing: Listing) -> Size {
  var shares = List.filled(layout.fields.size, 0.0)
  listing.each(mask => {
    for at, field in layout.fields { shares[at] += F64(field.count(mask)) / F64(field.size) }
  })

  shares.find_min_by(share => share) else panic("a layout has a field")
}

// Each option's masks follow those of the last one, unless a new tray would hold them in fewer.
fn first_places(sizes: [Int]) -> List<Int> {
  var places = List<Int>(), used = 0
  for size in sizes {
    if (used % 32 + size).ceil_div(32) > size.ceil_div(32) and size > 0 { used = used.round_up(32) }
    places.push(used)
    used += size
  }

  places
}

fn Sieve.add(edit self, layout: Layout, mask: [u64], place: Size) {
  (tray, bit) = (place / 32 * Int(@tray_size), u32(1) << (place % 32))
  for at, field in layout.fields {
    edit words = @words[tray + @columns[at].start..]
    field.each_option(mask, option => words[option] |= bit)
  }
}

// For each code, whether one of the masks has its part.
pub simd fn Sieve.test(self, codes: [u64]) -> List<Bool> {
  simd.enable_gathers()
  var answers = List<Bool>(), some_codes = [u64(0); batch]
  answers.reserve_exact(codes.size + batch)
  for start in 0..codes.size by batch {
    if start + batch <= codes.size {
      for k in 0..batch { some_codes[k] = codes[start + k] }
    } else {
      some_codes[..codes.size - start].copy_from(codes[start..])
    }

    answers.extend(@test_batch(some_codes))
  }

  answers.truncate(codes.size)
  answers
}

inline fn Sieve.test_batch(self, codes: [u64; batch]) -> [Bool; batch] {
  (firsts, lasts) = (digit_table(@first_trays, @key), digit_table(@last_trays, @key))
  var trays = [u32(0); batch], ends = [u32(0); batch], found = [u32(0); batch]
  for k in 0..batch { trays[k] = firsts[@key.of(codes[k])] }
  for k in 0..batch { ends[k] = lasts[@key.of(codes[k])] }
  loop {
    common = @in_trays(codes, trays)

    // A code that has no more trays tries its last one again, until the others are done.
    var left: u32 = 0
    for k in 0..batch {
      found[k] |= common[k]
      left |= ends[k] ^ trays[k]
      trays[k] += if trays[k] < ends[k] { @tray_size } else { 0 }
    }

    if left == 0 { break }
  }

  var answers = [false; batch]
  for k in 0..batch { answers[k] = found[k] != 0 }
  answers
}

inline fn digit_table(table: [u32], digit: Digit) -> [u32] { table[..Int(digit.bits) + 1] }

// For each code, the masks of its tray that have its part.
inline fn Sieve.in_trays(self, codes: [u64; batch], trays: [u32; batch]) -> [u32; batch] {
  // Testing the highest position for each column lets vectors read the words with no more tests.
  var highest: u32 = 0
  for k in 0..batch {
    // This is why one test of the highest covers every position.
    invariant every earlier in 0..k { trays[earlier] <= highest }

    highest = max(highest, trays[k])
  }

  var common = [u32.max_value(); batch]
  for column in @columns {
    (digit, words) = (column.digit, @words[column.start..])
    if Int(highest) + Int(digit.bits) >= words.size or words.size > i32.max_value() {
      panic("there are words after the last tray")
    }

    for k in 0..batch { common[k] &= words[trays[k] + digit.of(codes[k])] }
  }

  common
}

// The number of different parts that are in none of the masks.
pub fn Sieve.count_outside(self, parts: Singles) -> Size {
  inside =
    parallel.map(parts.codes.chunks(codes_per_job).list(), codes => @count_inside(codes)).sum()
  parts.count() - (inside - @count_inside(parts.repeats.map(at => parts.codes[at])))
}

fn Sieve.count_inside(self, codes: [u64]) -> Size { @test(codes).count(is_inside => is_inside) }
