// Joins masks wherever that adds no part. That's so just when one of two masks contains the other,
// or when they differ in only one field.
//
// Masks of different shards differ in the field that divides them. So each shard is finished alone,
// along all the other fields, while it's in the cache, and only that one field needs all the masks.

import parallel
import ./blocks { Block, Blocks }
import ./cover { Cover, Listing }
import ./index { Index }
import ./layout { Field, Layout, contains }
import ./repeats { Finder }
import ./shards { Shards }

// Each shard's keys are dealt into this many heaps, so that all the cores can look for repeats.
const heap_bits = 4

// A shard whose masks can't be joined, unless along the field that divides the shards. The heaps
// have their keys for that field.
data Settled { masks: Cover, heaps: List<List<u64>> }

// Returns the same parts, as masks of which no two can be joined.
pub fn merge(layout: Layout, range: Blocks) -> Blocks {
  var shards = List<Settled>(), field_at = 0
  if range.split_by is some(at) {
    skipped = dividing(at, range.blocks.size)
    field_at = at
    shards =
      parallel.map(range.blocks, block => settle(layout, block.masks(layout).into_owned(), skipped))
  } else {
    (field_at, shards) = settle_by_shards(layout, range.listing(layout))
  }

  while shards.size > 1 and has_repeated_key(shards) {
    var covers = List<Cover>()
    for shard in take shards { covers.push(take shard.masks) }

    var joiner = Joiner(layout, Cover.joined(covers))
    is_joined = joiner.join_along(layout, field_at)
    masks = joiner.finish().masks
    if not is_joined { return Blocks.of(masks) }
    (field_at, shards) = settle_by_shards(layout, Listing {
      blocks: [Frozen.of(masks)],
      is_separate: range.is_separate,
    })
  }

  var blocks = List<Block>()
  for shard in take shards {
    if Block.of(take shard.masks) is some(block) { blocks.push(block) }
  }

  Blocks { blocks, is_separate: range.is_separate, split_by: field_at }
}

fn settle_by_shards(layout: Layout, listing: Listing) -> (Size, List<Settled>) {
  shards = Shards(layout, [listing])
  var settled = List<Settled>()
  for masks in take shards.split(layout, listing) { settled.push(Settled { masks, heaps: [] }) }
  settled.parallel_each((_, edit shard) => {
    masks = replace(edit shard.masks, Cover(layout.width(), listing.is_separate))
    shard = settle(layout, masks, dividing(shards.field_at, shards.count))
  })

  (shards.field_at, settled)
}

// A shard that's alone can be finished along every field.
fn dividing(field_at: Size, shards: Size) -> Size? {
  if shards > 1 { field_at } else { none }
}

fn has_repeated_key(shards: [Settled]) -> Bool {
  parallel
      .filled_by(1 << heap_bits, heap => {
        var keys = List<u64>()
        keys.reserve_exact(shards.sum(shard => shard.heaps[heap].size))
        for shard in shards { keys.extend(shard.heaps[heap]) }
        repeats.repeated(keys.size, at => keys[at]).size
      })
      .sum()
    > 0
}

// Joins the masks along every field but the skipped one.
fn settle(layout: Layout, take masks: Cover, skipped: Size?) -> Settled {
  loop {
    if not masks.is_separate { masks = without_contained(layout, masks) }

    var joiner = Joiner(layout, masks), is_joined = false, quiet = 0, at = 0
    while quiet < layout.fields.size {
      quiet += 1
      if at != skipped and joiner.join_along(layout, at) { (quiet, is_joined) = (1, true) }
      at = (at + 1) % layout.fields.size
    }

    finished = joiner.finish()

    // A mask that has grown may contain another, unless they're separate.
    if finished.masks.is_separate or not is_joined {
      heaps = skipped.map(field_at => finished.heaps_outside(layout.fields[field_at])) else []
      return Settled { masks: take finished.masks, heaps }
    }

    masks = take finished.masks
  }
}

// Of several equal masks, this keeps the first.
fn without_contained(layout: Layout, masks: Cover) -> Cover {
  index = Index(layout, masks, searches: masks.size)
  var kept = Cover(masks.width, masks.is_separate)
  for at in 0..masks.size {
    mask = masks.mask(at)
    is_needed = index.search(layout, mask, (other, other_at) => {
      not contains(other, mask) or (other_at >= at and other == mask)
    })

    if is_needed { kept.push(mask) }
  }

  kept
}

// Masks, with a hash of each. That's a sum over its fields, so it's quick to leave one field out.
data Hashed { masks: Cover, hashes: List<u64> }

// A mask's key for a field is the same as that of every mask that only differs from it there.
inline fn Hashed.key_outside(self, field: Field, at: Int) -> u64 {
  @hashes[at] -% hash_of_field(field, @masks.mask(at))
}

fn Hashed.heaps_outside(self, field: Field) -> List<List<u64>> {
  var heaps = List.filled(1 << heap_bits, List<u64>())
  for edit heap in heaps { heap.reserve_exact((@masks.size * 9 / 8) >> heap_bits) }
  for at in 0..@masks.size {
    key = @key_outside(field, at)
    heaps[Int(key >> 32) & ((1 << heap_bits) - 1)].push(key)
  }

  heaps
}

// Masks that are being joined. One that's joined to an earlier one stays in its place until the
// end.
type Joiner {
  all: Hashed,
  is_gone: List<Bool>,
  finder: Finder,

  // The masks that have grown, in the order they did, and how many of those each field's last pass
  // had seen. Only a mask that has grown since can have anything new to join there.
  grown: List<Int>,
  seen: List<Size?>,
}

fn Joiner.new(layout: Layout, take masks: Cover) -> Joiner {
  var hashes = List.filled(masks.size, u64(0))
  for at, edit hash in hashes { hash = hash_of_mask(layout, masks.mask(at)) }
  Joiner {
    is_gone: List.filled(masks.size, false),
    all: Hashed { masks, hashes },
    finder: Finder.new(),
    grown: [],
    seen: List.filled(layout.fields.size, none),
  }
}

// Joins each group of masks that are the same outside one field, into the first of them. Returns
// whether there was any.
fn Joiner.join_along(edit self, layout: Layout, field_at: Size) -> Bool {
  field = layout.fields[field_at]
  if field.first == field.last {
    (words, hashes, width) = (@all.masks.words[..], @all.hashes[..], layout.width())
    gather(edit @finder, hashes.size, @grown, @seen[field_at], at => {
      hashes[at] -% hash_of_span(words[at * width + field.first] & field.head, field.first)
    })
  } else {
    gather(
      edit @finder,
      @all.hashes.size,
      @grown,
      @seen[field_at],
      at => @all.key_outside(field, at),
    )
  }

  before = @grown.size
  @finder.match_up((earlier, later) => {
    if @is_gone[later] { return true }
    if @is_gone[earlier] { return false }
    if not are_equal_outside(field, @all.masks.mask(earlier), @all.masks.mask(later)) {
      return false
    }

    @all.masks.add_options(from: later, to: earlier)
    @all.hashes[earlier] = hash_of_mask(layout, @all.masks.mask(earlier))
    @is_gone[later] = true

    // Otherwise it would keep turning up beside the mask that it joined.
    @all.hashes[later] = hash_of_span(u64(later), -1)
    @grown.push(earlier)
    true
  })

  @seen[field_at] = @grown.size
  @grown.size > before
}

inline fn gather(
  edit finder: Finder,
  size: Size,
  grown: [Int],
  seen: Size?,
  key_of: fn(Int) -> u64,
) {
  if seen is some(count) { return finder.gather(size, key_of, grown[count..]) }
  suspects = finder.suspects(size, key_of)
  finder.gather(size, key_of, suspects)
}

// The masks that are left, in their order.
fn Joiner.finish(take self) -> Hashed {
  var all = take @all, kept = 0
  for at, is_gone in @is_gone {
    all.masks.copy_mask(from: at, to: kept)
    all.hashes[kept] = all.hashes[at]
    kept += Int(not is_gone)
  }

  all.masks.truncate(kept)
  all.masks.shrink_to_fit()
  all.hashes.truncate(kept)
  all
}

inline fn hash_of_mask(layout: Layout, mask: [u64]) -> u64 {
  var hash: u64 = 0
  for span in layout.spans {
    hash = hash +% hash_of_span(mask[span.word] & span.bits, span.word)
  }

  hash
}

inline fn hash_of_field(field: Field, mask: [u64]) -> u64 {
  var hash: u64 = 0
  for word in field.first..=field.last {
    hash = hash +% hash_of_span(mask[word] & field.bits_in(word), word)
  }

  hash
}

inline fn hash_of_span(bits: u64, word: Int) -> u64 {
  golden: u64 = 0x9e37_79b9_7f4a_7c15
  salted = bits ^ (u64.wrap(word + 2) *% 0xd6e8_feb8_6659_fd93)
  (salted *% golden) ^ salted.mul_high(golden)
}

fn are_equal_outside(field: Field, a: [u64], b: [u64]) -> Bool {
  for word, bits in a {
    ignored = if field.first <= word <= field.last { field.bits_in(word) } else { 0 }
    if ((bits ^ b[word]) & ~ignored) != 0 { return false }
  }

  true
}
