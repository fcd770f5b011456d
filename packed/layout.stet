// Says where each attribute's options are in a mask, and works on one or two masks at a time.
//
// A mask has a field for each attribute, with one bit for each option. The fields are in order from
// the lowest bit of the first word, and one may cross from a word to the next, or fill several. In
// a family's words they have no gaps. In a range's masks each starts at a byte, which leaves gaps,
// if they then fit in a vector. A mask with an empty field describes no parts.

part layout_proofs

import ./bits { common, either, has, has_any, is_within, occupied }
import ./meaning { Variant, bit_of, holds }

// The most bytes that fit in a vector, and the fewest words that fill one.
const most_vector_bytes = 64
const fewest_vector_words = 2

// The bits of one attribute. They're in the words first..=last, and head and tail are the ones in
// the first and the last of those.
pub data Field { start: Size, size: Size, first: Size, last: Size, head: u64, tail: u64 }

// The bits that a field has in one word.
pub data Span { word: Size, bits: u64, is_last: Bool }

// Some of a field's options, by their positions: those at from..to, or any that are listed.
pub type Options = run(from: Int, to: Int) | listed(List<Int>)

pub type Layout {
  pub readonly fields: List<Field>,
  spans: List<Span>,
  pub readonly half_spans: List<Span>,  // These are for words of 32 bits.
  first_half_spans: List<Int>,
  pub readonly parts: i128,
  pub readonly everything: List<u64>,  // This has the bit of every option.
  tops: List<u64>,                     // This has the highest bit of each field.

  // These are only set in a layout for vectors. The first has a bit for each field's last byte, and
  // the second has a mask for each byte, with the bits of the field that ends there.
  pub readonly last_bytes: u64 = 0,
  field_bits: List<u64> = [],
}
  claim are_placed(@fields, @everything.size)
  claim has_fields(@everything, @fields)
  claim have_spans(@fields, @spans)
  claim @last_bytes == 0 or are_in_bytes(@fields, @everything.size, @last_bytes)
  claim @last_bytes == 0 or have_own_masks(@fields, @everything.size, @field_bits)
  claim @tops.size == @everything.size and has_tops(@tops, @fields)

pub Layout is Equal

// Lays out fields of the given sizes with no gaps, or returns none if they make more parts than an
// i128 holds. Every count is at most that number, so no other has to be tested.
pub fn Layout.of(sizes: [Int]) -> Layout? {
  require sizes.size > 0, sizes.all(size => size > 0)
  claim if result is some(layout) { layout.has_sizes(sizes) }

  var parts: i128 = 1
  for size in sizes { parts = try parts.checked_mul(size) }
  Layout.spaced(sizes, 1, sizes.sum().ceil_div(64))
}

// The same fields, each starting at a byte, if they then fit in a vector (see vectors.stet).
// Otherwise they stay where they are.
pub fn Layout.for_vectors(self) -> Layout {
  claim result.has_sizes(@fields.map(field => field.size))

  bytes = @fields.sum(field => field.size.ceil_div(8))
  if bytes > most_vector_bytes { return self }

  var width = fewest_vector_words
  while width * 8 < bytes { width *= 2 }

  layout = Layout.spaced(@fields.map(field => field.size), 8, width)
  Layout {
    ..layout,
    last_bytes: last_bytes_of(layout.fields),
    field_bits: field_bits_of(layout.fields, width),
  }
}

fn last_bytes_of(fields: [Field]) -> u64 {
  claim has_last_bytes(result, fields)

  var last_bytes: u64 = 0
  for field in fields { last_bytes |= u64(1) << field.last_byte() }

  last_bytes
}

fn field_bits_of(fields: [Field], width: Size) -> List<u64> {
  proved require width is 2 | 4 | 8,
    are_placed(fields, width),
    fields.all(field => field.start % 8 == 0)
  claim have_own_masks(fields, width, result)

  var all = List<u64>()
  for byte in 0..8 * width {
    invariant all.size == byte * width
    invariant every field in fields {
      if field.last_byte() < byte { field.is_mask(all[field.last_byte() * width..][..width]) }
    }

    var mask = List.filled(width, u64(0))
    if fields.first_where(field => field.last_byte() == byte) is some(field) {
      field.fill(edit mask)
    }

    all.extend(mask)
  }

  all
}

// Starts each field at a multiple of the step.
fn Layout.spaced(sizes: [Int], step: Int, width: Size) -> Layout {
  require step is 1 | 8
  claim result.has_sizes(sizes) and result.width() == width and result.last_bytes == 0
  claim every field in result.fields { step == 1 or field.start % 8 == 0 }

  var everything = List.filled(width, u64(0)), tops = List.filled(width, u64(0))
  var fields = List<Field>(), spans = List<Span>(), start = 0, parts: i128 = 1
  var half_spans = List<Span>(), first_half_spans: List<Int> = [0]
  for size in sizes {
    invariant are_placed(fields, width) and fields.all(field => field.end() <= start)
    invariant step == 1 or (start % 8 == 0 and fields.all(field => field.start % 8 == 0))

    field = Field.at(start, size)
    field.fill(edit everything)
    field.add(edit tops, size - 1)
    spec earlier = spans
    fields.push(field)
    for word in field.first..=field.last {
      invariant spans == earlier + spans_of(field, word - 1)

      spans.push(Span { word, bits: field.bits_in(word), is_last: word == field.last })
    }

    last = (start + size - 1) / 32
    for half in start / 32..=last {
      bits = (field.bits_in(half / 2) >> (half % 2 * 32)) & 0xffff_ffff
      half_spans.push(Span { word: half, bits, is_last: half == last })
    }

    first_half_spans.push(half_spans.size)
    start += size.round_up(step)
    parts *= size
  }

  Layout { fields, spans, half_spans, first_half_spans, parts, everything, tops }
}

pub fn Layout.half_spans_of(self, field_at: Size) -> [Span] {
  @half_spans[@first_half_spans[field_at]..@first_half_spans[field_at + 1]]
}

pub fn Layout.is_for_vectors(self) -> Bool { @last_bytes != 0 }

pub inline fn Layout.bits_of_field_at(self, last_byte: Int) -> [u64] {
  claim every field in @fields {
    if @is_for_vectors() and field.last_byte() == last_byte { field.is_mask(result) }
  }

  claim result.size == @width()

  @field_bits[last_byte * @width()..][..@width()]
}

// The number of words in a mask.
pub fn Layout.width(self) -> Size { @everything.size }

pub spec fn Layout.has_sizes(self, sizes: [Int]) -> Bool {
  @fields.size == sizes.size and every at in 0..sizes.size { @fields[at].size == sizes[at] }
}

// Whether the mask is of this layout's width, and has no bits but those of options.
pub spec fn Layout.fits(self, mask: [u64]) -> Bool {
  mask.size == @everything.size and is_within(mask, @everything)
}

pub spec fn Layout.is_filled(self, mask: [u64]) -> Bool {
  @fits(mask) and @share_options(mask, mask)
}

pub spec fn Layout.holds(self, mask: [u64], part: Variant) -> Bool { holds(@fields, mask, part) }

// Whether the masks have an option in common in every field.
pub spec fn Layout.share_options(self, a: [u64], b: [u64]) -> Bool {
  every field in @fields { field.is_shared(a, b) }
}

pub spec fn Field.is_shared(self, a: [u64], b: [u64]) -> Bool {
  any bit in @start..@end() { has(a, bit) and has(b, bit) }
}

// Whether the mask has an option in every field, and no other bits.
pub fn Layout.is_family(self, mask: [u64]) -> Bool {
  claim result == @is_filled(mask)

  mask.size == @width() and contains(@everything, mask) and @overlap(mask, mask)
}

// Whether some part is in both masks, which is so if they share an option in every field.
pub inline fn Layout.overlap(self, a: [u64], b: [u64]) -> Bool {
  claim if @fits(a) and b.size == a.size { result == @share_options(a, b) }

  spec both = common(a, b)
  proof if @fits(a) and b.size == a.size { flags_are_fields(self, a, b) }
  var carry: u64 = 0
  for word, tops in @tops {
    invariant if @fits(a) and b.size == a.size {
      carry == (if bits.is_carried(both, @tops, 64 * word) { 1 } else { 0 })
        and every bit in 0..64 * word { passes(both, @tops, bit) }
    }

    proof if @fits(a) and b.size == a.size { word_passes(both, @tops, word, carry) }
    flags = occupied((a[word] & b[word]) | carry, tops)
    if (flags & tops) != tops { return false }

    // If a field goes on in the next word, an option here counts as that word's lowest bit.
    carry = (flags & ~tops) >> 63
  }

  true
}

// The number of parts in a mask.
pub inline fn Layout.count(self, mask: [u64]) -> i128 {
  claim result == meaning.count_shared(@fields, mask, mask)

  if @parts <= Int.max_value() { @small_count(mask) } else { @count_common(mask, mask) }
}

// The number of parts in a mask, which has to fit in an Int.
pub inline fn Layout.small_count(self, mask: [u64]) -> Int {
  claim result == meaning.count_shared(@fields, mask, mask)

  var parts = 1, options = 0
  for at, span in @spans {
    invariant tallied(@spans[..at], mask) == (parts, options)

    options += (mask[span.word] & span.bits).count_ones()
    if span.is_last { (parts, options) = (parts * options, 0) }
  }

  proof tallied_is_product(@fields, mask)
  proof meaning.count_is_product(@fields, mask, mask)
  parts
}

// The number of parts that are in both masks.
pub fn Layout.count_common(self, a: [u64], b: [u64]) -> i128 {
  claim result == meaning.count_shared(@fields, a, b)

  proof meaning.count_is_product(@fields, a, b)
  var parts: i128 = 1
  for at, field in @fields {
    invariant parts == meaning.product(@fields[..at], a, b)

    parts *= field.count_common(a, b)
  }

  parts
}

// Whether a | b has no part but those of a and b. Neither may have an empty field.
pub fn Layout.can_merge(self, a: [u64], b: [u64]) -> Bool {
  claim if @is_filled(a) and @is_filled(b) {
    result == every part: Variant {
      @holds(either(a, b), part) == (@holds(a, part) or @holds(b, part))
    }
  }

  proof if @is_filled(a) and @is_filled(b) { merging_is_exact(self, a, b) }
  contains(a, b) or contains(b, a) or @fields.count(field => field.differs(a, b)) == 1
}

// Whether outer has every option that inner has.
pub inline fn contains(outer: [u64], inner: [u64]) -> Bool {
  claim result == is_within(inner, outer)

  for word, bits in inner {
    if (bits & ~outer[word]) != 0 { return false }
  }

  true
}

fn Field.at(start: Size, size: Size) -> Field {
  require size > 0
  claim result.start == start and result.size == size and result.is_sound()

  top = start + size - 1
  (first, last) = (start / 64, top / 64)
  head = u64.max_value() <<% (start % 64)
  tail = u64.max_value() >> (63 - top % 64)
  if first == last {
    return Field { start, size, first, last, head: head & tail, tail: head & tail }
  }

  Field { start, size, first, last, head, tail }
}

// The bit after the field's last.
pub spec fn Field.end(self) -> Int { @start + @size }

pub spec fn Field.owns(self, bit: Int) -> Bool { @start <= bit < @end() }

// Whether the cutter lacks one of the region's options in this field.
pub spec fn Field.is_narrowed(self, region: [u64], cutter: [u64]) -> Bool {
  any bit in @start..@end() { has(region, bit) and not has(cutter, bit) }
}

// Whether the mask has this field's bits, and no others.
pub spec fn Field.is_mask(self, mask: [u64]) -> Bool {
  every bit in 0..64 * mask.size { has(mask, bit) == @owns(bit) }
}

// Whether the field's words and bits are the ones that its start and size call for.
pub spec fn Field.is_sound(self) -> Bool {
  @size > 0
    and @first == @start / 64
    and @last == (@end() - 1) / 64
    and @head == @bits_in(@first)
    and every bit in 64 * @first..64 * (@last + 1) {
      has_bit(@bits_in(bit / 64), bit % 64) == @owns(bit)
    }
}

pub fn Field.last_byte(self) -> Int { (@start + @size - 1) / 8 }

// The field's bits in one of the words first..=last.
pub inline fn Field.bits_in(self, word: Int) -> u64 {
  if word == @first { @head } else if word == @last { @tail } else { u64.max_value() }
}

pub fn Field.add(self, edit mask: [u64], option: Size) {
  require option < @size
  claim mask.size == old mask.size and @start + option < 64 * mask.size
  claim every bit in 0..64 * mask.size {
    has(mask, bit) == (has(old mask, bit) or bit == @start + option)
  }

  bit = @start + option
  mask[bit / 64] |= u64(1) << (bit % 64)
}

// Gives the mask every option of this field.
pub fn Field.fill(self, edit mask: [u64]) {
  claim mask.size == old mask.size
  claim if @is_sound() {
    every bit in 0..64 * mask.size { has(mask, bit) == (has(old mask, bit) or @owns(bit)) }
  }

  for word in @first..=@last { mask[word] |= @bits_in(word) }
}

// Takes from the mask the options that the other has in this field.
pub inline fn Field.remove(self, edit mask: [u64], other: [u64]) {
  claim mask.size == old mask.size
  claim if @is_sound() {
    every bit in 0..64 * mask.size {
      has(mask, bit) == (has(old mask, bit) and not (@owns(bit) and has(other, bit)))
    }
  }

  for word in @first..=@last { mask[word] &= ~(other[word] & @bits_in(word)) }
}

pub spec fn Options.has(self, option: Int) -> Bool {
  match self {
    :run(from, to) => from <= option < to
    :listed(options) => options.has(option)
  }
}

// Takes from the mask all of this field's options but the given ones.
pub fn Field.keep(self, edit mask: [u64], options: Options) {
  claim mask.size == old mask.size
  claim if @is_sound() {
    every bit in 0..64 * mask.size {
      has(mask, bit) == (has(old mask, bit) and (not @owns(bit) or options.has(bit - @start)))
    }
  }

  match options {
    :run(from, to) => @keep_run(edit mask, from, to)
    :listed(listed) => @keep_listed(edit mask, listed)
  }
}

fn Field.keep_listed(self, edit mask: [u64], options: [Int]) {
  claim mask.size == old mask.size
  claim if @is_sound() {
    every bit in 0..64 * mask.size {
      has(mask, bit) == (has(old mask, bit) and (not @owns(bit) or options.has(bit - @start)))
    }
  }

  var kept = List.filled(mask.size, u64(0))
  for at, option in options {
    invariant every bit in 0..64 * kept.size { has(kept, bit) == options[..at].has(bit - @start) }

    @add(edit kept, option)
  }

  for word in @first..=@last { mask[word] &= kept[word] | ~@bits_in(word) }
}

fn Field.keep_run(self, edit mask: [u64], from: Int, to: Int) {
  claim mask.size == old mask.size
  claim if @is_sound() {
    every bit in 0..64 * mask.size {
      has(mask, bit) == (has(old mask, bit) and (not @owns(bit) or from <= bit - @start < to))
    }
  }

  for word in @first..=@last {
    kept = bits.lowest(@start + to - 64 * word) & ~bits.lowest(@start + from - 64 * word)
    mask[word] &= kept | ~@bits_in(word)
  }
}

// The positions of the options that a mask has in this field, in order.
pub fn Field.options(self, mask: [u64]) -> List<Int> {
  var options = List<Int>()
  @each_option(mask, option => options.push(option))
  options
}

pub inline fn Field.each_option(self, mask: [u64], visit: fn(Int)) {
  for word in @first..=@last {
    var bits = mask[word] & @bits_in(word)
    while bits != 0 {
      decreases bits

      visit(word * 64 + bits.trailing_zeros() - @start)
      bits &= bits - 1
    }
  }
}

// The position of the mask's first option in this field, which can't be empty.
pub inline fn Field.first_option(self, mask: [u64]) -> Int {
  for word in @first..=@last {
    bits = mask[word] & @bits_in(word)
    if bits != 0 { return word * 64 + bits.trailing_zeros() - @start }
  }

  panic("a family has an option of every attribute")
}

pub inline fn Field.last_option(self, mask: [u64]) -> Int {
  for word in reverse @first..=@last {
    bits = mask[word] & @bits_in(word)
    if bits != 0 { return word * 64 + bits.bit_width() - 1 - @start }
  }

  panic("a family has an option of every attribute")
}

pub inline fn Field.count(self, mask: [u64]) -> Int { @count_common(mask, mask) }

// The number of this field's options that are in both masks.
pub inline fn Field.count_common(self, a: [u64], b: [u64]) -> Int {
  claim if @is_sound() { result == bits.count_shared(a, b, @start, @end()) }

  var options = (a[@first] & b[@first] & @head).count_ones()
  proof if @is_sound() { counted_to_word(self, a, b, @first) }
  for word in @first + 1..=@last {
    invariant if @is_sound() {
      options == bits.count_shared(a, b, @start, min(64 * word, @end()))
    }

    options += (a[word] & b[word] & @bits_in(word)).count_ones()
    proof if @is_sound() { counted_to_word(self, a, b, word) }
  }

  options
}

// Whether the masks have an option in common in this field.
pub inline fn Field.shares(self, a: [u64], b: [u64]) -> Bool {
  claim if @is_sound() { result == @is_shared(a, b) }

  proof bits.counts_compare(a, b, @start, @end())
  @count_common(a, b) > 0
}

// Whether outer has every option that inner has in this field.
pub inline fn Field.contains(self, outer: [u64], inner: [u64]) -> Bool {
  claim if @is_sound() { result == not @is_narrowed(inner, outer) }

  proof bits.counts_compare(inner, outer, @start, @end())
  @count_common(outer, inner) == @count(inner)
}

fn Field.differs(self, a: [u64], b: [u64]) -> Bool {
  claim if @is_sound() { result == @is_different(a, b) }

  for word in @first..=@last {
    invariant if @is_sound() {
      every bit in @start..min(64 * word, @end()) { has(a, bit) == has(b, bit) }
    }

    proof if @is_sound() and word < a.size and word < b.size { word_differs(self, a, b, word) }
    if ((a[word] ^ b[word]) & @bits_in(word)) != 0 { return true }
  }

  false
}
