// Adds up the sizes of many masks, working on a batch of them side by side.

import ./layout { Layout }
import ./vectors { Vector }

const batch = 32

// A float holds every whole number up to 2^53, so it's exact for a batch of masks that each have no
// more parts than this.
const most_parts_for_floats = (1 << 53) / batch

// The number of parts in each mask, added up. The masks are stored end to end.
pub fn total(layout: Layout, words: [u64]) -> i128 {
  width = layout.width()
  var parts: i128 = 0, done = 0
  if layout.is_for_vectors() and layout.parts <= most_parts_for_floats {
    done = words.size - words.size % (batch * width)
    parts = match width {
      2 => total_of_batches<2>(layout, words[..done])
      4 => total_of_batches<4>(layout, words[..done])
      else => total_of_batches<8>(layout, words[..done])
    }
  }

  for mask in words[done..].chunks(width) { parts += layout.count(mask) }
  parts
}

simd fn total_of_batches<n>(layout: Layout, words: [u64]) -> i128 {
  // More processors can count the bits of a vector of u32s than of u64s.
  var sum: i128 = 0, halves = [[u32(0); batch]; 2 * n]
  for at in 0..words.size / (batch * n) {
    masks = words[at * batch * n..][..batch * n]
    for word in 0..n {
      for k in 0..batch { halves[2 * word][k] = u32.wrap(masks[k * n + word]) }
      for k in 0..batch {
        halves[2 * word + 1][k] = u32.wrap(masks[k * n + word] >> 32)
      }
    }

    var parts = [1.0; batch], options = [F32(0); batch]
    for span in layout.half_spans {
      (column, bits) = (halves[span.word], u32(span.bits))
      for k in 0..batch { options[k] += F32(i32((column[k] & bits).count_ones())) }
      if span.is_last {
        for k in 0..batch { parts[k] *= F64(options[k]) }
        options = [0.0; batch]
      }
    }

    var quarters = [0.0; 8], in_batch = 0.0
    for k in 0..8 {
      quarters[k] = (parts[k] + parts[k + 8]) + (parts[k + 16] + parts[k + 24])
    }

    for k in 0..8 { in_batch += quarters[k] }
    sum += in_batch.to_int() else panic("a count is a whole number")
  }

  sum
}

// A total that vectors are added to. They wait in it until there are enough to count together.
pub type Tally<n> { waiting: [u64; (4 * batch + 8) * n], size: Size, counted: i128 }

pub fn Tally.new() -> Tally<n> {
  Tally { waiting: [0; (4 * batch + 8) * n], size: 0, counted: 0 }
}

pub inline fn Tally.add<n, count>(edit self, layout: Layout, more: [Vector<n>; count]) {
  require count <= 8

  edit room = @waiting[@size * n..][..count * n]
  for at in 0..count {
    for k in 0..n { room[at * n + k] = more[at][k] }
  }

  @size += count
  if @size >= 4 * batch { @count_waiting(layout) }
}

pub fn Tally.add_parts(edit self, parts: i128) { @counted += parts }

fn Tally.count_waiting(edit self, layout: Layout) {
  @counted += total(layout, @waiting[..4 * batch * n])
  @size -= 4 * batch
  @waiting.copy_items(4 * batch * n, 0, @size * n)
}

pub fn Tally.total(self, layout: Layout) -> i128 { @counted + total(layout, @waiting[..@size * n]) }
