// What a layout's private fields hold, and the lemmas that layout.stet's claims need.

part of layout

// The fields are in order, and inside so many words.
spec fn are_placed(fields: [Field], width: Int) -> Bool {
  (every field in fields { field.is_sound() and field.last < width })
    and every later in 0..fields.size {
      every earlier in 0..later { fields[earlier].end() <= fields[later].start }
    }
}

spec fn has_fields(words: [u64], fields: [Field]) -> Bool {
  every bit in 0..64 * words.size {
    has(words, bit) == any field in fields { field.owns(bit) }
  }
}

spec fn has_tops(words: [u64], fields: [Field]) -> Bool {
  every bit in 0..64 * words.size {
    has(words, bit) == any field in fields { bit == field.end() - 1 }
  }
}

// If a field ends at this bit, it has an option.
spec fn passes(words: [u64], tops: [u64], bit: Int) -> Bool {
  not has(tops, bit) or has(words, bit) or bits.is_carried(words, tops, bit)
}

proof fn word_passes(words: [u64], tops: [u64], at: Int, carry: u64) {
  require 0 <= at < words.size, tops.size == words.size
  require carry == if bits.is_carried(words, tops, 64 * at) { 1 } else { 0 }

  spec flags = occupied(words[at] | carry, tops[at])
  claim ((flags & tops[at]) == tops[at])
    == every bit in 64 * at..64 * at + 64 { passes(words, tops, bit) }
  claim (flags & ~tops[at]) >> 63 == if bits.is_carried(words, tops, 64 * (at + 1)) { 1 } else { 0 }

  bits.occupied_carries(words, tops, at, carry)
  prove ((flags & tops[at]) == tops[at])
    == every k in 0..64 { not has_bit(tops[at], k) or has_bit(flags, k) }
  prove every k in 0..64 {
    passes(words, tops, 64 * at + k) == (not has_bit(tops[at], k) or has_bit(flags, k))
  }
}

proof fn flags_are_fields(layout: Layout, a: [u64], b: [u64]) {
  require layout.fits(a), b.size == a.size
  claim layout.share_options(a, b)
    == every bit in 0..64 * a.size { passes(common(a, b), layout.tops, bit) }

  prove every at, field in layout.fields {
    passes(common(a, b), layout.tops, field.end() - 1) == field.is_shared(a, b)
  } by {
    top_is_field(layout, a, b, at)
  }
}

proof fn top_is_field(layout: Layout, a: [u64], b: [u64], at: Int) {
  require layout.fits(a), b.size == a.size, 0 <= at < layout.fields.size

  spec field = layout.fields[at]
  claim passes(common(a, b), layout.tops, field.end() - 1) == field.is_shared(a, b)

  from = if at == 0 { 0 } else { layout.fields[at - 1].end() }
  prove every other in layout.fields { other.end() <= from or other.start >= field.start }
  prove every other in layout.fields { other.end() <= from or other.end() >= field.end() }
  prove not has_any(layout.tops, from, field.end() - 1)
  prove not has_any(a, from, field.start)
  prove has(layout.tops, field.end() - 1)
  bits.carried_since(common(a, b), layout.tops, from, field.end() - 1)
}

proof fn word_is_within(inner: [u64], outer: [u64], at: Int) {
  require 0 <= at < inner.size, at < outer.size
  claim ((inner[at] & ~outer[at]) == 0)
    == every bit in 64 * at..64 * at + 64 { not has(inner, bit) or has(outer, bit) }

  prove ((inner[at] & ~outer[at]) == 0)
    == every k in 0..64 { not has_bit(inner[at], k) or has_bit(outer[at], k) }
  prove every k in 0..64 {
    has(inner, 64 * at + k) == has_bit(inner[at], k)
      and has(outer, 64 * at + k) == has_bit(outer[at], k)
  }
}
