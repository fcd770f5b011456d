// The terms and lemmas that vectors.stet's claims need.

part of vectors

// Whether the set has just the fields in which the vector has an option.
spec fn are_fields_of(layout: Layout, vector: [u64], set: u64) -> Bool {
  (every byte in 0..64 { not has_bit(set, byte) or has_bit(layout.last_bytes, byte) })
    and every field in layout.fields {
      has_bit(set, (field.end() - 1) / 8) == has_any(vector, field.start, field.end())
    }
}

spec fn are_used(vector: [u64], used: u64) -> Bool {
  every byte in 0..64 {
    has_bit(used, byte) == has_any(vector, 8 * byte, 8 * byte + 8)
  }
}

proof fn occupied_bytes(layout: Layout, vector: [u64], used: u64) {
  require layout.is_for_vectors(), layout.fits(vector), are_used(vector, used)

  spec set = occupied(used, layout.last_bytes) & layout.last_bytes
  claim are_fields_of(layout, vector, set)

  prove every at, field in layout.fields {
    has_bit(set, (field.end() - 1) / 8) == has_any(vector, field.start, field.end())
  } by {
    occupied_field(layout, vector, used, at)
  }
}

proof fn occupied_field(layout: Layout, vector: [u64], used: u64, at: Int) {
  require layout.is_for_vectors(),
    layout.fits(vector),
    are_used(vector, used),
    0 <= at < layout.fields.size

  spec field = layout.fields[at]
  spec top = (field.end() - 1) / 8
  claim has_bit(layout.last_bytes, top)
  claim has_bit(occupied(used, layout.last_bytes), top) == has_any(vector, field.start, field.end())

  from = if at == 0 { 0 } else { (layout.fields[at - 1].end() - 1) / 8 + 1 }
  prove 8 * from <= field.start and top < 64
  prove every other in layout.fields {
    other == field or other.end() <= 8 * from or other.start > 8 * top + 7
  }

  bits.occupied_carries([used], [layout.last_bytes], 0, 0)
  bits.carried_since([used], [layout.last_bytes], from, top)
  used_between(vector, used, from, top + 1)
  prove every bit in 8 * from..8 * top + 8 { not has(vector, bit) or field.owns(bit) }
}

proof fn used_between(vector: [u64], used: u64, from: Int, to: Int) {
  require are_used(vector, used), 0 <= from <= to <= 64
  decreases to - from
  claim has_any([used], from, to) == has_any(vector, 8 * from, 8 * to)

  if from < to {
    used_between(vector, used, from, to - 1)
    prove has([used], to - 1) == has_any(vector, 8 * to - 8, 8 * to)
  }
}

proof fn all_fields(layout: Layout, vector: [u64], set: u64) {
  require layout.is_for_vectors(), are_fields_of(layout, vector, set)
  claim (set == layout.last_bytes)
    == every field in layout.fields { has_any(vector, field.start, field.end()) }
}

proof fn none_used(vector: [u64]) {
  require vector.size <= 8, are_used(vector, 0)
  claim not has_any(vector, 0, 64 * vector.size)

  used_between(vector, 0, 0, 8 * vector.size)
}

// Whether the set has just the fields in which the cutter lacks one of the region's options.
spec fn are_narrowed(layout: Layout, region: [u64], cutter: [u64], set: u64) -> Bool {
  (every byte in 0..64 { not has_bit(set, byte) or has_bit(layout.last_bytes, byte) })
    and every field in layout.fields {
      has_bit(set, (field.end() - 1) / 8) == field.is_narrowed(region, cutter)
    }
}

proof fn cut_in_vector(
  layout: Layout,
  byte: Int,
  bits: [u64],
  whole: [u64],
  cutter: [u64],
  set: u64,
  piece: [u64],
  rest: [u64],
) {
  require layout.is_for_vectors(), layout.fits(whole), layout.share_options(whole, cutter)
  require are_narrowed(layout, whole, cutter, set), has_bit(set, byte)
  require bits.size == whole.size, piece.size == whole.size, rest.size == whole.size
  require every field in layout.fields {
    if (field.end() - 1) / 8 == byte { field.is_mask(bits) }
  }

  require every bit in 0..64 * whole.size {
    has(piece, bit) == (has(whole, bit) and not (has(bits, bit) and has(cutter, bit)))
      and has(rest, bit) == (has(whole, bit) and (has(cutter, bit) or not has(bits, bit)))
  }

  claim pieces.is_cut_off(layout, whole, cutter, piece, rest)
  claim layout.fits(rest) and layout.share_options(rest, cutter)
  claim are_narrowed(layout, rest, cutter, set & ~(u64(1) <<% byte))

  prove has_bit(layout.last_bytes, byte)

  field =
    layout.fields[layout.fields.find_where(candidate => (candidate.end() - 1) / 8 == byte) else 0]
  pieces.cut_along(layout, field, whole, cutter, piece, rest)
  prove every other in layout.fields { ((other.end() - 1) / 8 == byte) == (other == field) }
}

proof fn clipped_next(
  layout: Layout,
  region: [u64],
  cutters: [List<u64>],
  clipped: [List<u64>],
  cutter: [u64],
  shared: [u64],
) {
  require are_clipped(layout, region, cutters, clipped), shared.size == region.size
  require every bit in 0..64 * region.size {
    has(shared, bit) == (has(region, bit) and has(cutter, bit))
  }

  claim are_clipped(
    layout,
    region,
    cutters + [cutter],
    if layout.share_options(region, cutter) { clipped + [shared] } else { clipped },
  )
}
