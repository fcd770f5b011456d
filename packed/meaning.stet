// Says which parts a mask stands for, in terms that only proofs use. The claims about counting,
// subtracting and merging are made in these terms, and none of the code shares them.

import ./bits { has }
import ./layout { Field }

// A part is the position of one option in each field.
pub spec data Variant { options: List<Int> }

pub spec fn is_variant(fields: [Field], part: Variant) -> Bool {
  part.options.size == fields.size
    and every at in 0..fields.size { 0 <= part.options[at] < fields[at].size }
}

// The bit of the part's option in one field.
pub spec fn bit_of(fields: [Field], part: Variant, at: Int) -> Int {
  if 0 <= at < fields.size and at < part.options.size {
    fields[at].start + part.options[at]
  } else {
    -1
  }
}

// A mask has a part if it has each of the part's options.
pub spec fn holds(fields: [Field], mask: [u64], part: Variant) -> Bool {
  is_variant(fields, part) and every at in 0..fields.size { has(mask, bit_of(fields, part, at)) }
}

// A part with the first option that both masks have, in each field where they share one.
pub spec fn first_shared(fields: [Field], a: [u64], b: [u64]) -> Variant {
  claim if every field in fields { field.is_shared(a, b) } {
    holds(fields, a, result) and holds(fields, b, result)
  }

  Variant { options: fields.map(field => shared_bit(a, b, field.start, field.end()) - field.start) }
}

spec fn shared_bit(a: [u64], b: [u64], from: Int, to: Int) -> Int {
  decreases to - from
  claim if any bit in from..to { has(a, bit) and has(b, bit) } {
    from <= result < to and has(a, result) and has(b, result)
  }

  if from >= to or (has(a, from) and has(b, from)) { from } else { shared_bit(a, b, from + 1, to) }
}

// Two masks share a part just when they share an option in every field.
pub proof fn sharing_is_overlap(fields: [Field], a: [u64], b: [u64]) {
  claim (every field in fields { field.is_shared(a, b) })
    == any part: Variant { holds(fields, a, part) and holds(fields, b, part) }

  first = first_shared(fields, a, b)
}

// The same part, but with the option that has this bit, in the field at that position.
pub spec fn with_bit(fields: [Field], part: Variant, at: Int, bit: Int) -> Variant {
  require is_variant(fields, part), 0 <= at < fields.size, fields[at].owns(bit)
  claim is_variant(fields, result) and bit_of(fields, result, at) == bit
  claim every other in 0..fields.size {
    other == at or bit_of(fields, result, other) == bit_of(fields, part, other)
  }

  Variant { options: part.options.with_item_at(at, bit - fields[at].start) }
}

// Every part that the fields can describe, once each.
pub spec fn all_parts(fields: [Field]) -> List<Variant> {
  last = fields.last() else return [Variant { options: [] }]
  all_parts(fields[..fields.size - 1]).flat_map(part => extended(part, last.size))
}

// The part, followed by each of so many options in turn.
spec fn extended(part: Variant, options: Int) -> List<Variant> {
  decreases options

  if options <= 0 { return [] }
  extended(part, options - 1) + [Variant { options: part.options + [options - 1] }]
}

// The number of parts that both masks have, found by trying every part.
pub spec fn count_shared(fields: [Field], a: [u64], b: [u64]) -> Int {
  all_parts(fields).count(part => holds(fields, a, part) and holds(fields, b, part))
}

// The numbers of options that the masks share in each field, multiplied.
pub spec fn product(fields: [Field], a: [u64], b: [u64]) -> Int {
  last = fields.last() else return 1
  product(fields[..fields.size - 1], a, b) * bits.count_shared(a, b, last.start, last.end())
}

pub proof fn parts_are_listed_once(fields: [Field], part: Variant) {
  decreases fields.size
  claim all_parts(fields).count_of(part) == Int(is_variant(fields, part))

  if fields.last() is some(last) {
    earlier = fields[..fields.size - 1]
    start = Variant { options: part.options[..max(part.options.size - 1, 0)] }
    parts_are_listed_once(earlier, start)
    listed_after(all_parts(earlier), last.size, part)
  }
}

proof fn listed_after(starts: [Variant], options: Int, part: Variant) {
  decreases starts.size
  claim starts.flat_map(start => extended(start, options)).count_of(part)
    == if part.options.last() is some(option) and 0 <= option < options {
      starts.count_of(Variant { options: part.options[..part.options.size - 1] })
    } else {
      0
    }

  if starts.last() is some(last) {
    listed_after(starts[..starts.size - 1], options, part)
    extended_once(last, options, part)
  }
}

proof fn extended_once(start: Variant, options: Int, part: Variant) {
  decreases options
  claim extended(start, options).count_of(part) == Int(
    part.options.last() is some(option)
      and 0 <= option < options
      and part.options[..part.options.size - 1] == start.options
  )

  if options > 0 { extended_once(start, options - 1, part) }
}

pub proof fn count_is_product(fields: [Field], a: [u64], b: [u64]) {
  decreases fields.size
  claim count_shared(fields, a, b) == product(fields, a, b)

  if fields.last() is some(last) {
    count_is_product(fields[..fields.size - 1], a, b)
    counted_after(fields, a, b, all_parts(fields[..fields.size - 1]))
  }
}

proof fn counted_after(fields: [Field], a: [u64], b: [u64], starts: [Variant]) {
  require fields.size > 0

  spec earlier = fields[..fields.size - 1]
  spec last = fields[fields.size - 1]

  decreases starts.size

  claim starts
      .flat_map(start => extended(start, last.size))
      .count(part => holds(fields, a, part) and holds(fields, b, part))
    == starts.count(start => holds(earlier, a, start) and holds(earlier, b, start))
      * bits.count_shared(a, b, last.start, last.end())

  if starts.last() is some(start) {
    counted_after(fields, a, b, starts[..starts.size - 1])
    extended_count(fields, a, b, start, last.size)
  }
}

proof fn extended_count(fields: [Field], a: [u64], b: [u64], start: Variant, options: Int) {
  require fields.size > 0

  spec earlier = fields[..fields.size - 1]
  spec last = fields[fields.size - 1]

  require 0 <= options <= last.size
  decreases options

  claim extended(start, options).count(part => holds(fields, a, part) and holds(fields, b, part))
    == if holds(earlier, a, start) and holds(earlier, b, start) {
      bits.count_shared(a, b, last.start, last.start + options)
    } else {
      0
    }

  if options > 0 {
    extended_count(fields, a, b, start, options - 1)
    holds_extended(fields, a, start, options - 1)
  }
}

proof fn holds_extended(fields: [Field], mask: [u64], start: Variant, option: Int) {
  require fields.size > 0, 0 <= option < fields[fields.size - 1].size

  spec earlier = fields[..fields.size - 1]
  spec part = Variant { options: start.options + [option] }
  claim holds(fields, mask, part)
    == (holds(earlier, mask, start) and has(mask, fields[fields.size - 1].start + option))
}

pub spec fn any_holds(fields: [Field], masks: [List<u64>], part: Variant) -> Bool {
  any mask in masks { holds(fields, mask, part) }
}

// Whether the part is in the region, and in none of the cutters.
pub spec fn is_left(fields: [Field], region: [u64], cutters: [List<u64>], part: Variant) -> Bool {
  holds(fields, region, part) and not any_holds(fields, cutters, part)
}

// The number of masks that have the part.
pub spec fn times(fields: [Field], masks: [List<u64>], part: Variant) -> Int {
  masks.count(mask => holds(fields, mask, part))
}
