// Tests single parts against 64 masks at a time.
//
// The masks are put in trays of 64. A tray has a word for each option, with a bit for each of its
// masks that has the option. So the masks that have a part are the bits that all its options' words
// have. One field is the key, whose option says which trays to try.

import parallel
import ./cover { Listing }
import ./layout { Layout }
import ./singles { Digit, Singles }

// With more trays than this for an option, on average, an index is quicker.
const most_trays_per_option = 64

// Filling more words than this for each part would take longer than the sieve saves.
const most_words_per_part = 16

const codes_per_batch = 8192

// A digit of a code, and where the words for its values start in a tray.
data Column { digit: Digit, start: u32 }

// Where the trays that an option of the key needs are among the words.
data Run { from: u32, to: u32 }

pub type Sieve {
  key: Digit,
  runs: List<Run>,
  columns: List<Column>,
  tray_size: Size,
  words: List<u64>,
}

// Returns none if there are too many masks for a sieve to be worth making for these parts.
pub fn Sieve.of(layout: Layout, listing: Listing, parts: Singles) -> Sieve? {
  if listing.blocks.sum(block => block.size) > parts.codes.size { return none }

  // The best key leaves the fewest masks for each option.
  var entries = List.filled(layout.fields.size, 0)
  listing.each(mask => {
    for at, field in layout.fields { entries[at] += field.count(mask) }
  })

  key_at = List
      .filled_by(entries.size, at => F64(entries[at]) / F64(layout.fields[at].size))
      .find_min_by(share => share)
    else panic("a layout has a field")
  key = layout.fields[key_at]
  if entries[key_at] > 64 * most_trays_per_option * key.size { return none }

  // Each option's masks follow those of the last one, unless a new tray would hold them in fewer.
  var sizes = List.filled(key.size, 0), places = List<Int>(), used = 0, runs = List<Run>()
  listing.each(mask => key.each_option(mask, option => sizes[option] += 1))
  tray_size = layout.fields.sum(field => field.size)
  for size in sizes {
    if (used % 64 + size).ceil_div(64) > size.ceil_div(64) { used = used.round_up(64) }
    places.push(used)
    runs.push(Run {
      from: try u32.of(used / 64 * tray_size),
      to: try u32.of((used + size).ceil_div(64) * tray_size),
    })

    used += size
  }

  word_count = used.ceil_div(64) * tray_size
  if word_count > most_words_per_part * parts.codes.size { return none }

  var columns = List<Column>(), start = 0
  for at, field in layout.fields {
    columns.push(Column { digit: parts.digits[at], start: try u32.of(start) })
    start += field.size
  }

  var words = List.filled(word_count, u64(0))
  listing.each(mask => key.each_option(mask, option => {
    (tray, bit) = (places[option] / 64 * tray_size, u64(1) << (places[option] % 64))
    places[option] += 1
    for at, field in layout.fields {
      field.each_option(mask, its => words[tray + columns[at].start + its] |= bit)
    }
  }))

  Sieve { key: parts.digits[key_at], runs, columns, tray_size, words }
}

pub inline fn Sieve.has(self, code: u64) -> Bool {
  run = @runs[@key.of(code)]
  var tray = Int(run.from), found: u64 = 0
  while tray < run.to {
    var common = u64.max_value()
    for column in @columns {
      common &= @words[tray + column.start + column.digit.of(code)]
    }

    found |= common
    tray += @tray_size
  }

  found != 0
}

// The number of different parts that are in none of the masks.
pub fn Sieve.count_outside(self, parts: Singles) -> Size {
  inside = parallel
    .map(parts.codes.chunks(codes_per_batch).list(), codes => {
      var count = 0
      for code in codes { count += Int(@has(code)) }
      count
    })
    .sum()

  parts.count() - (inside - parts.repeats.count(at => @has(parts.codes[at])))
}
