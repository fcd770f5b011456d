// What a layout's private fields hold, and the lemmas that layout.stet's claims need.

part of layout

// The fields are in order, and inside so many words.
spec fn are_placed(fields: [Field], width: Int) -> Bool {
  (every field in fields { field.is_sound() and field.last < width })
    and every later in 0..fields.size {
      every earlier in 0..later { fields[earlier].end() <= fields[later].start }
    }
}

spec fn has_fields(words: [u64], fields: [Field]) -> Bool {
  every bit in 0..64 * words.size {
    has(words, bit) == any field in fields { field.owns(bit) }
  }
}

spec fn has_tops(words: [u64], fields: [Field]) -> Bool {
  every bit in 0..64 * words.size {
    has(words, bit) == any field in fields { bit == field.end() - 1 }
  }
}

spec fn are_in_bytes(fields: [Field], width: Int, last_bytes: u64) -> Bool {
  width is 2 | 4 | 8
    and (every field in fields { field.start % 8 == 0 })
    and has_last_bytes(last_bytes, fields)
}

spec fn has_last_bytes(last_bytes: u64, fields: [Field]) -> Bool {
  every byte in 0..64 {
    has_bit(last_bytes, byte) == any field in fields { byte == (field.end() - 1) / 8 }
  }
}

spec fn have_own_masks(fields: [Field], width: Int, field_bits: [u64]) -> Bool {
  field_bits.size == 8 * width * width and every field in fields {
    at = (field.end() - 1) / 8 * width
    0 <= at
      and at + width <= field_bits.size
      and width > 0
      and field.is_mask(field_bits[at..][..width])
  }
}

// If a field ends at this bit, it has an option.
spec fn passes(words: [u64], tops: [u64], bit: Int) -> Bool {
  not has(tops, bit) or has(words, bit) or bits.is_carried(words, tops, bit)
}

proof fn word_passes(words: [u64], tops: [u64], at: Int, carry: u64) {
  require 0 <= at < words.size, tops.size == words.size
  require carry == if bits.is_carried(words, tops, 64 * at) { 1 } else { 0 }

  spec flags = occupied(words[at] | carry, tops[at])
  claim ((flags & tops[at]) == tops[at])
    == every bit in 64 * at..64 * at + 64 { passes(words, tops, bit) }
  claim (flags & ~tops[at]) >> 63 == if bits.is_carried(words, tops, 64 * (at + 1)) { 1 } else { 0 }

  bits.occupied_carries(words, tops, at, carry)
  prove ((flags & tops[at]) == tops[at])
    == every k in 0..64 { not has_bit(tops[at], k) or has_bit(flags, k) }
}

proof fn flags_are_fields(layout: Layout, a: [u64], b: [u64]) {
  require layout.fits(a), b.size == a.size
  claim layout.share_options(a, b)
    == every bit in 0..64 * a.size { passes(common(a, b), layout.tops, bit) }

  prove every at, field in layout.fields {
    passes(common(a, b), layout.tops, field.end() - 1) == field.is_shared(a, b)
  } by {
    top_is_field(layout, a, b, at)
  }
}

proof fn top_is_field(layout: Layout, a: [u64], b: [u64], at: Int) {
  require layout.fits(a), b.size == a.size, 0 <= at < layout.fields.size

  spec field = layout.fields[at]
  claim passes(common(a, b), layout.tops, field.end() - 1) == field.is_shared(a, b)

  from = if at == 0 { 0 } else { layout.fields[at - 1].end() }
  prove not has_any(a, from, field.start)
  bits.carried_since(common(a, b), layout.tops, from, field.end() - 1)
}

spec fn Field.is_different(self, a: [u64], b: [u64]) -> Bool {
  any bit in @start..@end() { has(a, bit) != has(b, bit) }
}

proof fn word_differs(field: Field, a: [u64], b: [u64], at: Int) {
  require field.is_sound(), field.first <= at <= field.last, at < a.size, at < b.size
  claim (((a[at] ^ b[at]) & field.bits_in(at)) == 0)
    == every bit in 64 * at..64 * at + 64 { not field.owns(bit) or has(a, bit) == has(b, bit) }
}

// A mask has every part of another just when it has all its options.
pub proof fn covering_is_exact(layout: Layout, outer: [u64], inner: [u64]) {
  require layout.is_filled(inner)
  claim is_within(inner, outer) == every part: Variant {
    if layout.holds(inner, part) { layout.holds(outer, part) }
  }

  if not is_within(inner, outer) {
    (at, bit) = extra_option(layout, inner, outer)
    first = meaning.first_shared(layout.fields, inner, inner)
    part = meaning.with_bit(layout.fields, first, at, bit)
    prove layout.holds(inner, part) and not layout.holds(outer, part)
  }
}

// The field and the bit of an option that a has and b lacks.
spec fn extra_option(layout: Layout, a: [u64], b: [u64]) -> (Int, Int) {
  require layout.fits(a), not is_within(a, b)
  claim 0 <= result.0 < layout.fields.size and layout.fields[result.0].owns(result.1)
  claim has(a, result.1) and not has(b, result.1)

  bit = extra_bit(a, b, 64 * a.size - 1)
  prove has(layout.everything, bit)
  (layout.fields.find_where(field => field.owns(bit)) else 0, bit)
}

spec fn extra_bit(a: [u64], b: [u64], last: Int) -> Int {
  decreases last + 1
  claim if any bit in 0..last + 1 { has(a, bit) and not has(b, bit) } {
    has(a, result) and not has(b, result)
  }

  if last < 0 or (has(a, last) and not has(b, last)) { last } else { extra_bit(a, b, last - 1) }
}

spec fn adds_no_part(layout: Layout, a: [u64], b: [u64]) -> Bool {
  every part: Variant {
    layout.holds(either(a, b), part) == (layout.holds(a, part) or layout.holds(b, part))
  }
}

proof fn merging_is_exact(layout: Layout, a: [u64], b: [u64]) {
  require layout.is_filled(a), layout.is_filled(b)

  spec different = layout.fields.count(field => field.is_different(a, b))
  claim adds_no_part(layout, a, b) == (is_within(a, b) or is_within(b, a) or different == 1)

  if not is_within(a, b) and not is_within(b, a) {
    (in_a, bit_of_a) = extra_option(layout, a, b)
    (in_b, bit_of_b) = extra_option(layout, b, a)
    only_one(layout.fields, in_a, field => field.is_different(a, b))
    if in_a != in_b {
      mixing_adds_a_part(layout, a, b, in_a, bit_of_a, in_b, bit_of_b)
    } else if different == 1 {
      one_field_adds_no_part(layout, a, b, in_a)
    } else {
      other = other_difference(layout.fields, a, b, in_a, layout.fields.size - 1)
      field = layout.fields[other]
      prove every bit in field.start..field.end() {
        if has(a, bit) != has(b, bit) { not adds_no_part(layout, a, b) }
      } by {
        if has(a, bit) and not has(b, bit) {
          mixing_adds_a_part(layout, a, b, other, bit, in_b, bit_of_b)
        }

        if has(b, bit) and not has(a, bit) {
          mixing_adds_a_part(layout, a, b, in_a, bit_of_a, other, bit)
        }
      }
    }
  }
}

proof fn only_one(fields: [Field], at: Int, test: fn(Field) -> Bool) {
  require 0 <= at < fields.size, test(fields[at])
  claim (fields.count(test) == 1)
    == every other in 0..fields.size { other == at or not test(fields[other]) }
}

spec fn other_difference(fields: [Field], a: [u64], b: [u64], skipped: Int, last: Int) -> Int {
  require last < fields.size
  decreases last + 1
  claim if any at in 0..last + 1 { at != skipped and fields[at].is_different(a, b) } {
    0 <= result <= last and result != skipped and fields[result].is_different(a, b)
  }

  if last < 0 or (last != skipped and fields[last].is_different(a, b)) { return last }
  other_difference(fields, a, b, skipped, last - 1)
}

proof fn one_field_adds_no_part(layout: Layout, a: [u64], b: [u64], at: Int) {
  require a.size == b.size, 0 <= at < layout.fields.size
  require every other in 0..layout.fields.size {
    other == at or not layout.fields[other].is_different(a, b)
  }

  claim adds_no_part(layout, a, b)
}

// A part with an option that only a has, and another that only b has, is in neither.
proof fn mixing_adds_a_part(
  layout: Layout,
  a: [u64],
  b: [u64],
  in_a: Int,
  bit_of_a: Int,
  in_b: Int,
  bit_of_b: Int,
) {
  require layout.is_filled(a), a.size == b.size, in_a != in_b
  require 0 <= in_a < layout.fields.size, layout.fields[in_a].owns(bit_of_a)
  require 0 <= in_b < layout.fields.size, layout.fields[in_b].owns(bit_of_b)
  require has(a, bit_of_a) and not has(b, bit_of_a), has(b, bit_of_b) and not has(a, bit_of_b)
  claim not adds_no_part(layout, a, b)

  first = meaning.first_shared(layout.fields, a, a)
  part = meaning.with_bit(
    layout.fields,
    meaning.with_bit(layout.fields, first, in_a, bit_of_a),
    in_b,
    bit_of_b,
  )
  prove layout.holds(either(a, b), part) and not layout.holds(a, part) and not layout.holds(b, part)
}

// A word's count of a field's options brings the total up to the end of that word.
proof fn counted_to_word(field: Field, a: [u64], b: [u64], at: Int) {
  require field.is_sound(), field.first <= at <= field.last, at < a.size, at < b.size
  claim bits.count_shared(a, b, field.start, min(64 * at + 64, field.end()))
    == bits.count_shared(a, b, field.start, 64 * at)
      + (a[at] & b[at] & field.bits_in(at)).count_ones()

  (from, to) = (max(field.start, 64 * at), min(64 * at + 64, field.end()))
  prove every k in 0..64 { has_bit(field.bits_in(at), k) == field.owns(64 * at + k) }
  bits.counted_in_word(a, b, at, field.bits_in(at), from, to)
}

spec fn have_spans(fields: [Field], spans: [Span]) -> Bool { spans == all_spans(fields) }

spec fn all_spans(fields: [Field]) -> [Span] {
  last = fields.last() else return []
  all_spans(fields[..fields.size - 1]) + spans_of(last, last.last)
}

// The field's spans, up to the one in that word.
spec fn spans_of(field: Field, word: Int) -> [Span] {
  decreases word + 1

  if word < field.first or word > field.last { return [] }
  spans_of(field, word - 1)
    + [Span { word, bits: field.bits_in(word), is_last: word == field.last }]
}

// The product of the fields that these spans finish, and the options of one that they don't.
spec fn tallied(spans: [Span], mask: [u64]) -> (Int, Int) {
  span = spans.last() else return (1, 0)
  (parts, options) = tallied(spans[..spans.size - 1], mask)
  more = options + ((mask.get(span.word) else 0) & span.bits).count_ones()
  if span.is_last { (parts * more, 0) } else { (parts, more) }
}

proof fn tallied_next(spans: [Span], span: Span, mask: [u64]) {
  spec parts = tallied(spans, mask).0
  spec options = tallied(spans, mask).1 + ((mask.get(span.word) else 0) & span.bits).count_ones()
  claim tallied(spans + [span], mask)
    == if span.is_last { (parts * options, 0) } else { (parts, options) }
}

proof fn tallied_is_product(fields: [Field], mask: [u64]) {
  require every field in fields { field.is_sound() }
  decreases fields.size
  claim tallied(all_spans(fields), mask) == (meaning.product(fields, mask, mask), 0)

  if fields.last() is some(last) {
    earlier = fields[..fields.size - 1]
    tallied_is_product(earlier, mask)
    tallied_in_field(all_spans(earlier), last, mask, last.last)
  }
}

proof fn tallied_in_field(earlier: [Span], field: Field, mask: [u64], word: Int) {
  require field.is_sound(), field.first - 1 <= word <= field.last, tallied(earlier, mask).1 == 0

  spec parts = tallied(earlier, mask).0
  spec options = bits.count_shared(mask, mask, field.start, min(64 * word + 64, field.end()))

  decreases word + 1

  claim tallied(earlier + spans_of(field, word), mask)
    == if word == field.last { (parts * options, 0) } else { (parts, options) }

  if word >= field.first {
    tallied_in_field(earlier, field, mask, word - 1)
    before = earlier + spans_of(field, word - 1)
    span = Span { word, bits: field.bits_in(word), is_last: word == field.last }
    prove earlier + spans_of(field, word) == before + [span]
    tallied_next(before, span, mask)
    if word < mask.size {
      counted_to_word(field, mask, mask, word)
    } else {
      bits.count_splits(
        mask,
        mask,
        field.start,
        max(field.start, 64 * word),
        min(64 * word + 64, field.end()),
      )
    }
  }
}
