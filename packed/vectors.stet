// Treats a mask as one vector, in a layout whose fields each start at a byte.
//
// One instruction finds a vector's bytes that aren't zero, and one addition turns those into the
// fields that have an option. A set of fields is a u64, with a bit at the position of each one's
// last byte.

part vectors_proofs

import ./bits { has, has_any, is_within, occupied }
import ./cover { Cover }
import ./layout { Layout }
import ./meaning { Variant, is_left }
import ./pieces { are_clipped }

pub type Vector<n> = [u64; n]

// What's left of a region is worked out in vectors once no more than this many cutters overlap it.
// With more it would be slow, since each level of that work copies its cutters.
const most_cutters = 256

// A byte can hold three votes from each of this many cutters, and still be under 255.
const most_voters = 84

// Whether a region of so many parts, and so many cutters, can be worked on in vectors.
pub fn can_hold(layout: Layout, parts: i128, cutters: Size) -> Bool {
  layout.is_for_vectors() and parts <= Int.max_value() and cutters <= most_cutters
}

pub inline fn vector_of<n>(mask: [u64]) -> Vector<n> {
  require mask.size == n
  claim result == mask

  var vector = [u64(0); n]
  for k in 0..n { vector[k] = mask[k] }
  vector
}

pub inline fn both<n>(a: Vector<n>, b: Vector<n>) -> Vector<n> {
  claim result == bits.common(a, b)

  var vector = a
  for k in 0..n { vector[k] &= b[k] }
  vector
}

pub inline fn without<n>(a: Vector<n>, b: Vector<n>) -> Vector<n> {
  claim every bit in 0..64 * n { has(result, bit) == (has(a, bit) and not has(b, bit)) }

  var vector = a
  for k in 0..n { vector[k] &= ~b[k] }
  vector
}

// Has a bit for each of the vector's bytes that isn't zero.
inline fn used_bytes<n>(vector: Vector<n>) -> u64 {
  claim are_used(vector, result)

  var used: u64 = 0
  for k in 0..8 * n {
    invariant every byte in 0..64 {
      has_bit(used, byte) == (byte < k and has_any(vector, 8 * byte, 8 * byte + 8))
    }

    used |= if u8.wrap(vector[k / 8] >> (8 * (k % 8))) != 0 { u64(1) << k } else { 0 }
  }

  used
}

// The fields in which the vector has an option.
pub inline fn fields_of<n>(layout: Layout, vector: Vector<n>) -> u64 {
  claim if layout.is_for_vectors() and layout.fits(vector) { are_fields_of(layout, vector, result) }

  proof if layout.is_for_vectors() and layout.fits(vector) {
    occupied_bytes(layout, vector, used_bytes(vector))
  }

  occupied(used_bytes(vector), layout.last_bytes) & layout.last_bytes
}

// Whether some part is in both vectors.
inline fn overlap<n>(layout: Layout, a: Vector<n>, b: Vector<n>) -> Bool {
  claim if layout.is_for_vectors() and layout.fits(a) { result == layout.share_options(a, b) }

  shared = both(a, b)
  fields = fields_of(layout, shared)
  proof if layout.is_for_vectors() and layout.fits(a) { all_fields(layout, shared, fields) }
  fields == layout.last_bytes
}

// Has a bit for each of the masks that overlaps the wanted one. There can be up to 64, end to end.
pub inline fn overlapping<n>(layout: Layout, wanted: [u64], words: [u64]) -> u64 {
  spec count = words.size / n
  claim if layout.is_for_vectors() and layout.fits(wanted) {
    every at in 0..64 {
      has_bit(result, at) == (at < count and layout.share_options(wanted, words[at * n..][..n]))
    }
  }

  vector = vector_of<n>(wanted)
  var found: u64 = 0
  for at in reverse 0..words.size / n {
    invariant if layout.is_for_vectors() and layout.fits(wanted) {
      every k in 0..64 {
        has_bit(found, k)
          == (at + k < count and layout.share_options(wanted, words[(at + k) * n..][..n]))
      }
    }

    found = (found << 1) | u64(overlap(layout, vector, vector_of<n>(words[at * n..][..n])))
  }

  found
}

// Writes what each cutter has of the region to the start of clipped, apart from those that have
// none of it, and counts them. Returns -1 if one has all of it.
pub inline fn clip<n>(
  layout: Layout,
  region: Vector<n>,
  cutters: [Vector<n>],
  edit clipped: [Vector<n>],
) -> Int {
  spec is_usable = layout.is_for_vectors() and layout.fits(region)
  claim -1 <= result <= clipped.size
  claim if result == -1 {
    every part: Variant { not is_left(layout.fields, region, cutters, part) }
  }

  claim if is_usable and result >= 0 { are_clipped(layout, region, cutters, clipped[..result]) }

  var kept = 0, fewest_missed = u64.max_value()
  for at, cutter in cutters {
    invariant 0 <= kept <= clipped.size
    invariant if fewest_missed == 0 {
      any earlier in cutters[..at] { is_within(region, earlier) }
    }

    // So far, the clipped masks leave just what the cutters do.
    invariant if is_usable { are_clipped(layout, region, cutters[..at], clipped[..kept]) }

    spec before = clipped[..kept]
    shared = both(region, cutter)
    clipped[kept] = shared
    kept += Int(overlap(layout, region, cutter))
    proof if is_usable {
      clipped_next(layout, region, cutters[..at], before, cutter, shared)
    }

    missed = used_bytes(without(region, cutter))
    proof if missed == 0 { none_used(without(region, cutter)) }
    fewest_missed = min(fewest_missed, missed)
  }

  if fewest_missed == 0 { -1 } else { kept }
}

// A stack starts with a region's cutters, and the levels below use the rest. It's seldom used up if
// it's this many times their number.
const stack_room = 4

// Whether the stack has room for one more level.
pub inline fn has_room<n>(stack: [Vector<n>], count: Size) -> Bool { stack.size >= 2 * count }

// A new stack, for when one has no room.
pub fn with_room<n>(cutters: [Vector<n>]) -> List<Vector<n>> {
  claim cutters.is_prefix_of(result)

  var stack = List.filled(stack_room * cutters.size, [u64(0); n])
  stack[..cutters.size].copy_from(cutters)
  stack
}

// A stack of what each cutter has of the region.
pub inline fn stack_of<n>(
  masks: Cover,
  region: Vector<n>,
  count: Size,
  position: fn(Int) -> Int,
) -> List<Vector<n>> {
  claim count <= result.size
  claim every at in 0..count {
    if masks.masks().get(position(at)) is some(mask) { result[at] == bits.common(region, mask) }
  }

  var stack = List.filled(stack_room * count, [u64(0); n])
  for at in 0..count {
    stack[at] = both(region, vector_of<n>(masks.mask(position(at))))
  }

  stack
}

// The fields in which the cutter lacks one of the region's options.
pub inline fn narrowed<n>(layout: Layout, region: Vector<n>, cutter: Vector<n>) -> u64 {
  claim if layout.is_for_vectors() and layout.fits(region) {
    are_narrowed(layout, region, cutter, result)
  }

  fields_of(layout, without(region, cutter))
}

// Moves the cutter that's best taken out first to the end. A larger one leaves less for the others
// to cut, and one that narrows fewer fields leaves fewer pieces. Returns the sum of their sizes.
pub inline fn choose_cutter<n>(
  layout: Layout,
  region: Vector<n>,
  edit cutters: [Vector<n>],
) -> F64 {
  claim is_permutation(cutters, old cutters)

  var best = 0, best_worth = 0.0, total = 0.0
  for at, cutter in cutters {
    size = F64(layout.small_count(cutter))
    worth = size * worth_by_pieces[narrowed(layout, region, cutter).count_ones()]
    best = if worth > best_worth { at } else { best }
    best_worth = max(worth, best_worth)
    total += size
  }

  cutters.swap(best, cutters.size - 1)
  total
}

const worth_by_pieces: List<F64> = List.filled_by(65, pieces => (2.0 / 3.0).powi(pieces))

// Takes a cutter out of a region, a piece at a time. A piece is outside the cutter in its own field
// and inside it in those of the earlier pieces, so no two overlap.
pub type Cutting<n> {
  pub readonly cutter: Vector<n>,
  pub readonly rest: Vector<n>,
  pub readonly fields: u64,  // These are the ones that still have a piece to give.
}

pub spec fn Cutting.is_sound(self, layout: Layout) -> Bool {
  layout.is_for_vectors()
    and layout.fits(@rest)
    and layout.share_options(@rest, @cutter)
    and are_narrowed(layout, @rest, @cutter, @fields)
}

pub inline fn Cutting.new(layout: Layout, region: Vector<n>, cutter: Vector<n>) -> Cutting<n> {
  claim result.rest == region and result.cutter == cutter
  claim if layout.is_for_vectors()
      and layout.fits(region)
      and layout.share_options(region, cutter) {
    result.is_sound(layout)
  }

  Cutting { cutter, rest: region, fields: narrowed(layout, region, cutter) }
}

pub inline fn Cutting.is_done(self, layout: Layout) -> Bool {
  claim if not result and @is_sound(layout) {
    any byte in 0..8 * n { has_bit(@fields, byte) }
  }

  claim if result and @is_sound(layout) { pieces.is_rest(layout, @cutter, @rest) }

  @fields == 0
}

// Returns the piece of one of the fields, and takes it from the rest.
pub inline fn Cutting.cut_along(edit self, layout: Layout, field: Int) -> Vector<n> {
  claim @cutter == old @cutter
  claim if (old self).is_sound(layout) and has_bit(old @fields, field) {
    @is_sound(layout) and pieces.is_cut_off(layout, old @rest, @cutter, result, @rest)
  }

  spec before = self
  bits = vector_of<n>(layout.bits_of_field_at(field))
  piece = without(@rest, both(@cutter, bits))
  @rest = without(@rest, without(bits, @cutter))
  @fields &= ~(u64(1) << field)
  proof if before.is_sound(layout) and has_bit(before.fields, field) {
    cut_in_vector(layout, field, bits, before.rest, @cutter, before.fields, piece, @rest)
  }

  piece
}

// A field goes early if few of the other cutters are on each side of the cut there. Those on the
// inside count double, since they can meet all the later pieces.
pub inline fn Cutting.votes(self, layout: Layout, others: [Vector<n>]) -> [u8; 8 * n] {
  claim every count in result { count < 255 }

  outside = without(@rest, @cutter)
  var votes = [u8(0); 8 * n]
  for voters, other in others.first_items(most_voters) {
    invariant every count in votes { count <= 3 * voters }

    (out, within) =
      (fields_of(layout, both(other, outside)), fields_of(layout, both(other, @cutter)))
    for k in 0..8 * n {
      votes[k] = votes[k] +% (if (out >> k) & 1 != 0 { u8(1) } else { 0 })
      votes[k] = votes[k] +% (if (within >> k) & 1 != 0 { u8(2) } else { 0 })
    }
  }

  votes
}

// The first of the fields that have the fewest votes.
pub inline fn fewest_votes<lanes>(votes: [u8; lanes], fields: u64) -> Int {
  claim if votes.all(count => count < 255) and any k in 0..lanes { has_bit(fields, k) } {
    has_bit(fields, result)
  }

  var open = votes
  for k in 0..lanes {
    open[k] = if (fields >> k) & 1 != 0 { votes[k] } else { 255 }
  }

  var fewest: u8 = 255
  for k in 0..lanes {
    invariant every earlier in 0..k { fewest <= open[earlier] }
    invariant fewest == 255 or any earlier in 0..k { fewest == open[earlier] }

    fewest = min(fewest, open[k])
  }

  var tied: u64 = 0
  for k in 0..lanes {
    invariant every at in 0..64 { has_bit(tied, at) == (at < k and open[at] == fewest) }

    tied |= if open[k] == fewest { u64(1) << k } else { 0 }
  }

  tied.trailing_zeros()
}
