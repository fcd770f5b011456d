// The terms and lemmas that rows.stet's claims need.

part of rows

// Whether the set has just the fields in which the row has an option.
spec fn are_fields_of(layout: Layout, row: [u64], set: u64) -> Bool {
  (every byte in 0..64 { not has_bit(set, byte) or has_bit(layout.last_bytes, byte) })
    and every field in layout.fields {
      has_bit(set, (field.end() - 1) / 8) == has_any(row, field.start, field.end())
    }
}

spec fn are_used(row: [u64], used: u64) -> Bool {
  every byte in 0..64 { has_bit(used, byte) == has_any(row, 8 * byte, 8 * byte + 8) }
}

proof fn byte_is_used(row: [u64], byte: Int) {
  require 0 <= byte < 8 * row.size
  claim (u8.wrap(row[byte / 8] >> (8 * (byte % 8))) != 0) == has_any(row, 8 * byte, 8 * byte + 8)

  (word, low) = (row[byte / 8], 8 * (byte % 8))
  prove (u8.wrap(word >> low) != 0) == any k in 0..8 { has_bit(word, low + k) }
  prove every k in 0..8 { has(row, 8 * byte + k) == has_bit(word, low + k) }
}

proof fn occupied_bytes(layout: Layout, row: [u64], used: u64) {
  require layout.is_for_rows(), layout.fits(row), are_used(row, used)

  spec set = occupied(used, layout.last_bytes) & layout.last_bytes
  claim are_fields_of(layout, row, set)

  prove every at, field in layout.fields {
    has_bit(set, (field.end() - 1) / 8) == has_any(row, field.start, field.end())
  } by {
    occupied_field(layout, row, used, at)
  }
}

proof fn occupied_field(layout: Layout, row: [u64], used: u64, at: Int) {
  require layout.is_for_rows(), layout.fits(row), are_used(row, used), 0 <= at < layout.fields.size

  spec field = layout.fields[at]
  spec top = (field.end() - 1) / 8
  claim has_bit(layout.last_bytes, top)
  claim has_bit(occupied(used, layout.last_bytes), top) == has_any(row, field.start, field.end())

  from = if at == 0 { 0 } else { (layout.fields[at - 1].end() - 1) / 8 + 1 }
  prove 8 * from <= field.start and top < 64
  prove every other in layout.fields {
    other == field or other.end() <= 8 * from or other.start > 8 * top + 7
  }

  prove not has_any([layout.last_bytes], from, top)
  bits.occupied_carries([used], [layout.last_bytes], 0, 0)
  bits.carried_since([used], [layout.last_bytes], from, top)
  prove has_bit(occupied(used, layout.last_bytes), top) == has_any([used], from, top + 1)
  used_between(row, used, from, top + 1)
  prove every bit in 8 * from..8 * top + 8 { not has(row, bit) or field.owns(bit) }
}

proof fn used_between(row: [u64], used: u64, from: Int, to: Int) {
  require are_used(row, used), 0 <= from <= to <= 64
  decreases to - from
  claim has_any([used], from, to) == has_any(row, 8 * from, 8 * to)

  if from < to {
    used_between(row, used, from, to - 1)
    prove has([used], to - 1) == has_any(row, 8 * to - 8, 8 * to)
  }
}

proof fn all_fields(layout: Layout, row: [u64], set: u64) {
  require layout.is_for_rows(), are_fields_of(layout, row, set)
  claim (set == layout.last_bytes)
    == every field in layout.fields { has_any(row, field.start, field.end()) }

  prove (set == layout.last_bytes)
    == every byte in 0..64 { has_bit(set, byte) == has_bit(layout.last_bytes, byte) }
  prove every field in layout.fields { has_bit(layout.last_bytes, (field.end() - 1) / 8) }
}
