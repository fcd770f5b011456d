// Joins the masks of a cover wherever that adds no part. That's so just when one of two masks
// contains the other, or when they differ in only one field.

import ./cover { Cover }
import ./index { Index }
import ./layout { Field, Layout, contains }

// Marks a slot of the hash table that holds no position.
const vacant = -1

// Returns a cover of the same parts, in which no two masks can be joined.
pub fn merge(layout: Layout, take masks: Cover) -> Cover {
  loop {
    size_before = masks.size
    if not masks.is_separate { masks = without_contained(layout, masks) }
    for field in layout.fields { masks = join_along(field, masks) }
    if masks.size == size_before { return masks }
  }
}

// Of several equal masks, this keeps the first.
fn without_contained(layout: Layout, masks: Cover) -> Cover {
  index = Index(layout, masks, searches: masks.size)
  var kept = Cover(masks.width, masks.is_separate)
  for at in 0..masks.size {
    mask = masks.mask(at)
    is_needed = index.search(layout, mask, (other, other_at) => {
      not contains(other, mask) or (other_at >= at and other == mask)
    })

    if is_needed { kept.push(mask) }
  }

  kept
}

// Joins each group of masks that are the same outside one field. The groups are found by a hash
// table with open addressing, whose slots hold positions in the result, so no key is stored.
fn join_along(field: Field, masks: Cover) -> Cover {
  var ignored = List.filled(masks.width, u64(0))
  field.fill(edit ignored)

  slot_bits = u64(masks.size).bit_width() + 1
  var slots = List.filled(1 << slot_bits, vacant), joined = Cover(masks.width, masks.is_separate)
  for at in 0..masks.size {
    mask = masks.mask(at)
    var slot = Int(hash_outside(ignored, mask) >> (64 - slot_bits))
    while slots[slot] != vacant and not are_equal_outside(ignored, mask, joined.mask(slots[slot])) {
      slot = (slot + 1) & (slots.size - 1)
    }

    if slots[slot] == vacant {
      slots[slot] = joined.size
      joined.push(mask)
    } else {
      joined.widen(slots[slot], mask)
    }
  }

  joined
}

// Only the highest bits of this are well mixed.
fn hash_outside(ignored: [u64], mask: [u64]) -> u64 {
  golden: u64 = 0x9e37_79b9_7f4a_7c15
  var hash: u64 = 0
  for word, bits in mask {
    hash = (hash ^ (bits & ~ignored[word])) *% golden
    hash ^= hash >> 32
  }

  hash *% golden
}

fn are_equal_outside(ignored: [u64], a: [u64], b: [u64]) -> Bool {
  for word, bits in ignored {
    if ((a[word] ^ b[word]) & ~bits) != 0 { return false }
  }

  true
}
