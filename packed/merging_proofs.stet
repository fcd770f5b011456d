// The terms and lemmas that merging.stet's claims need.

part of merging

// Whether every part of the inner masks is in one of the outer ones.
spec fn is_inside(layout: Layout, inner: [List<u64>], outer: [List<u64>]) -> Bool {
  every part: Variant {
    if any_holds(layout.fields, inner, part) { any_holds(layout.fields, outer, part) }
  }
}

spec fn are_among(masks: [List<u64>], all: [List<u64>]) -> Bool {
  every mask in masks { all.has(mask) }
}

spec fn agree_outside(field: Field, a: [u64], b: [u64]) -> Bool {
  every bit in 0..64 * a.size { field.owns(bit) or has(a, bit) == has(b, bit) }
}
