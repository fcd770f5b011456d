// Says which parts a mask stands for, in terms that only proofs use. The claims about counting,
// subtracting and merging are made in these terms, and none of the code shares them.

import ./bits { has }
import ./layout { Field }

// A part is the position of one option in each field.
pub spec data Variant { options: List<Int> }

pub spec fn is_variant(fields: [Field], part: Variant) -> Bool {
  part.options.size == fields.size
    and every at in 0..fields.size { 0 <= part.options[at] < fields[at].size }
}

// The bit of the part's option in one field.
pub spec fn bit_of(fields: [Field], part: Variant, at: Int) -> Int {
  if 0 <= at < fields.size and at < part.options.size {
    fields[at].start + part.options[at]
  } else {
    -1
  }
}

// A mask has a part if it has each of the part's options.
pub spec fn holds(fields: [Field], mask: [u64], part: Variant) -> Bool {
  is_variant(fields, part) and every at in 0..fields.size { has(mask, bit_of(fields, part, at)) }
}

// A part with the first option that both masks have, in each field where they share one.
pub spec fn first_shared(fields: [Field], a: [u64], b: [u64]) -> Variant {
  claim if every field in fields { field.is_shared(a, b) } {
    holds(fields, a, result) and holds(fields, b, result)
  }

  Variant { options: fields.map(field => shared_bit(a, b, field.start, field.end()) - field.start) }
}

spec fn shared_bit(a: [u64], b: [u64], from: Int, to: Int) -> Int {
  decreases to - from
  claim if any bit in from..to { has(a, bit) and has(b, bit) } {
    from <= result < to and has(a, result) and has(b, result)
  }

  if from >= to or (has(a, from) and has(b, from)) { from } else { shared_bit(a, b, from + 1, to) }
}

// Two masks share a part just when they share an option in every field.
pub proof fn sharing_is_overlap(fields: [Field], a: [u64], b: [u64]) {
  claim (every field in fields { field.is_shared(a, b) })
    == any part: Variant { holds(fields, a, part) and holds(fields, b, part) }

  first = first_shared(fields, a, b)
  prove every part: Variant {
    if holds(fields, a, part) and holds(fields, b, part) {
      every at in 0..fields.size { fields[at].is_shared(a, b) }
    }
  } by {
    prove every at in 0..fields.size {
      not is_variant(fields, part) or fields[at].owns(bit_of(fields, part, at))
    }
  }
}

// The same part, but with the option that has this bit, in the field at that position.
pub spec fn with_bit(fields: [Field], part: Variant, at: Int, bit: Int) -> Variant {
  require is_variant(fields, part), 0 <= at < fields.size, fields[at].owns(bit)
  claim is_variant(fields, result) and bit_of(fields, result, at) == bit
  claim every other in 0..fields.size {
    other == at or bit_of(fields, result, other) == bit_of(fields, part, other)
  }

  Variant { options: part.options.with_item_at(at, bit - fields[at].start) }
}
