// Gives each mask a key for each field, which is a hash of all its other fields. So two masks that
// differ only in one field have the same key for it.
//
// A mask's hash is a sum over its fields, which makes it quick to leave one out.

import ./cover { Cover }
import ./layout { Layout, Span }

const batch = 64

// There's a column for each field, with a key for each mask.
pub type Keys { columns: List<List<u32>> }

pub simd fn Keys.new(layout: Layout, masks: Cover) -> Keys {
  width = masks.width
  var columns = layout.fields.map(_ => List.filled(masks.size.round_up(batch), u32(0)))
  var halves = List.filled(2 * width, [u32(0); batch])
  for start in 0..masks.size by batch {
    words = masks.words[start * width..].first_items(batch * width)
    match words.size {
      128 if width == 2 => transpose<2>(words, edit halves)
      256 if width == 4 => transpose<4>(words, edit halves)
      else => {
        for k in 0..words.size / width {
          for word in 0..width {
            bits = words[k * width + word]
            (halves[2 * word][k], halves[2 * word + 1][k]) = (u32.wrap(bits), u32.wrap(bits >> 32))
          }
        }
      }
    }

    var whole = [u32(0); batch], own = [u32(0); batch], field_at = 0
    for span in layout.half_spans {
      for k in 0..batch { own[k] = own[k] +% hash_of(halves[span.word][k], span) }
      if not span.is_last { continue }
      for k in 0..batch { whole[k] = whole[k] +% own[k] }
      columns[field_at][start..][..batch].copy_from(own)
      (own, field_at) = ([0; batch], field_at + 1)
    }

    for edit column in columns {
      edit keys = column[start..][..batch]
      for k in 0..batch { keys[k] = whole[k] -% keys[k] }
    }
  }

  Keys { columns }
}

inline fn transpose<n>(words: [u64], edit halves: [[u32; batch]]) {
  require words.size == batch * n, halves.size == 2 * n

  for word in 0..n {
    for k in 0..batch { halves[2 * word][k] = u32.wrap(words[k * n + word]) }
    for k in 0..batch {
      halves[2 * word + 1][k] = u32.wrap(words[k * n + word] >> 32)
    }
  }
}

// The keys of the first so many masks, for the field at that position.
pub fn Keys.of_field(self, field_at: Size, count: Size) -> [u32] { @columns[field_at][..count] }

// Brings a mask's keys up to date, after it has changed in the field at that position. The change
// is the mask's hash_of_field now, less what it was.
pub fn Keys.update(edit self, at: Int, field_at: Size, change: u32) {
  for other, edit column in @columns {
    if other != field_at { column[at] = column[at] +% change }
  }
}

pub fn hash_of_field(layout: Layout, field_at: Size, mask: [u64]) -> u32 {
  var hash: u32 = 0
  for span in layout.half_spans_of(field_at) {
    hash = hash +% hash_of(u32.wrap(mask[span.word / 2] >> (span.word % 2 * 32)), span)
  }

  hash
}

inline fn hash_of(half: u32, span: Span) -> u32 {
  salted = (half & u32.wrap(span.bits)) +% u32.wrap(span.word + 1) *% 0x9e37_79b9
  first = (salted ^ (salted >> 16)) *% 0x7feb_352d
  second = (first ^ (first >> 15)) *% 0x846c_a68b
  second ^ (second >> 16)
}
