// The terms and lemmas that merging.stet's claims need.

part of merging

// Whether every part of the inner masks is in one of the outer ones.
spec fn is_inside(layout: Layout, inner: [List<u64>], outer: [List<u64>]) -> Bool {
  every part: Variant {
    if any_holds(layout.fields, inner, part) { any_holds(layout.fields, outer, part) }
  }
}

spec fn are_among(masks: [List<u64>], all: [List<u64>]) -> Bool {
  every mask in masks { all.has(mask) }
}

spec fn agree_outside(field: Field, a: [u64], b: [u64]) -> Bool {
  every bit in 0..64 * a.size { field.owns(bit) or has(a, bit) == has(b, bit) }
}

// Whether a mask that isn't gone has the part.
spec fn is_kept(layout: Layout, masks: [List<u64>], is_gone: [Bool], part: Variant) -> Bool {
  any at in 0..min(masks.size, is_gone.size) { not is_gone[at] and layout.holds(masks[at], part) }
}

spec fn Joiner.holds(self, layout: Layout, part: Variant) -> Bool {
  is_kept(layout, @masks.masks(), @is_gone, part)
}

// Whether each mask that isn't gone has been collected.
spec fn are_collected(masks: [List<u64>], is_gone: [Bool], collected: [List<u64>]) -> Bool {
  every at in 0..min(masks.size, is_gone.size) { is_gone[at] or collected.has(masks[at]) }
}

spec fn all_masks(blocks: [Settled]) -> List<List<u64>> {
  blocks.flat_map(block => block.masks.masks())
}
