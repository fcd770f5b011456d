// The terms and lemmas that merging.stet's claims need.

part of merging

// Whether every part of the inner masks is in one of the outer ones.
spec fn is_inside(layout: Layout, inner: [List<u64>], outer: [List<u64>]) -> Bool {
  every part: Variant {
    if any_holds(layout.fields, inner, part) { any_holds(layout.fields, outer, part) }
  }
}

spec fn are_among(masks: [List<u64>], all: [List<u64>]) -> Bool {
  every mask in masks { all.has(mask) }
}

spec fn agree_outside(field: Field, a: [u64], b: [u64]) -> Bool {
  every bit in 0..64 * a.size { field.owns(bit) or has(a, bit) == has(b, bit) }
}

proof fn word_agrees(field: Field, a: [u64], b: [u64], at: Int, ignored: u64) {
  require field.is_sound(), 0 <= at < a.size, at < b.size
  require ignored == if field.first <= at <= field.last { field.bits_in(at) } else { 0 }
  claim (((a[at] ^ b[at]) & ~ignored) == 0)
    == every bit in 64 * at..64 * at + 64 { field.owns(bit) or has(a, bit) == has(b, bit) }

  prove (((a[at] ^ b[at]) & ~ignored) == 0) == every k in 0..64 {
    has_bit(ignored, k) or has_bit(a[at], k) == has_bit(b[at], k)
  }

  prove every k in 0..64 {
    has(a, 64 * at + k) == has_bit(a[at], k)
      and has(b, 64 * at + k) == has_bit(b[at], k)
      and field.owns(64 * at + k) == has_bit(ignored, k)
  }
}

proof fn joining_is_exact(packing: Layout, field_at: Int, a: [u64], b: [u64]) {
  require 0 <= field_at < packing.fields.size,
    a.size == b.size,
    agree_outside(packing.fields[field_at], a, b)
  claim layout.adds_no_part(packing, a, b)

  layout.one_field_adds_no_part(packing, a, b, field_at)
}
