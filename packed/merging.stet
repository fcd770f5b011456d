// Joins the masks of a cover wherever that adds no part. That's so just when one of two masks
// contains the other, or when they differ in only one field.

import ./cover { Cover }
import ./index { Index }
import ./layout { Field, Layout, contains }

// How many masks ahead a slot of the hash table is fetched from memory.
const lookahead = 16

// Returns a cover of the same parts, in which no two masks can be joined.
pub fn merge(layout: Layout, take masks: Cover) -> Cover {
  var slots = List<u64>()
  loop {
    size_before = masks.size
    if not masks.is_separate { masks = without_contained(layout, masks) }
    for field in layout.fields { join_along(field, edit masks, edit slots) }
    if masks.size == size_before { return masks }
  }
}

// Of several equal masks, this keeps the first.
fn without_contained(layout: Layout, masks: Cover) -> Cover {
  index = Index(layout, masks, searches: masks.size)
  var kept = Cover(masks.width, masks.is_separate)
  for at in 0..masks.size {
    mask = masks.mask(at)
    is_needed = index.search(layout, mask, (other, other_at) => {
      not contains(other, mask) or (other_at >= at and other == mask)
    })

    if is_needed { kept.push(mask) }
  }

  kept
}

// Joins each group of masks that are the same outside one field, into the first of them. The groups
// are found by a hash table with open addressing, which is kept in slots.
fn join_along(field: Field, edit masks: Cover, edit slots: List<u64>) {
  var ignored = List.filled(masks.width, u64(0))
  field.fill(edit ignored)

  // A slot is 0 if it's vacant. Otherwise its low bits are one more than a mask's position, and the
  // rest are from that mask's hash, so that a mask is seldom read only to find that it differs.
  low_bits = (u64(2) << u64(masks.size).bit_width()) - 1
  slots.clear()
  slots.grow_to(Int(low_bits) + 1, 0)

  var kept = 0
  for at in 0..masks.size {
    if at + lookahead < masks.size {
      slots.prefetch(Int(hash_outside(ignored, masks.mask(at + lookahead)) & low_bits))
    }

    hash = hash_outside(ignored, masks.mask(at))
    var slot = Int(hash & low_bits)
    while slots[slot] != 0 {
      is_likely = (slots[slot] ^ hash) <= low_bits
      other = Int(slots[slot] & low_bits) - 1
      if is_likely and are_equal_outside(ignored, masks.mask(at), masks.mask(other)) { break }
      slot = (slot + 1) & Int(low_bits)
    }

    if slots[slot] == 0 {
      masks.copy_mask(from: at, to: kept)
      kept += 1
      slots[slot] = (hash & ~low_bits) | u64(kept)
    } else {
      masks.add_options(from: at, to: Int(slots[slot] & low_bits) - 1)
    }
  }

  masks.truncate(kept)
}

fn hash_outside(ignored: [u64], mask: [u64]) -> u64 {
  golden: u64 = 0x9e37_79b9_7f4a_7c15
  var hash: u64 = 0
  for word, bits in mask {
    mixed = hash ^ (bits & ~ignored[word])
    hash = (mixed *% golden) ^ mixed.mul_high(golden)
  }

  (hash *% golden) ^ hash.mul_high(golden)
}

fn are_equal_outside(ignored: [u64], a: [u64], b: [u64]) -> Bool {
  for word, bits in ignored {
    if ((a[word] ^ b[word]) & ~bits) != 0 { return false }
  }

  true
}
