// Joins masks wherever that adds no part. That's so just when one of two masks contains the other,
// or when they differ in only one field.
//
// Masks of different shards differ in the field that divides them. So each shard is finished alone,
// along all the other fields, while it's in the cache, and only that one field needs all the masks.

part merging_proofs

import parallel
import ./bits { has }
import ./blocks { Block, Blocks }
import ./cover { Cover, Listing, repeats_across }
import ./index { Index }
import ./keys { Keys }
import ./layout { Field, Layout, contains }
import ./meaning { Variant, any_holds }
import ./repeats { Finder }
import ./shards { Shards }

// The result is made of blocks of about this many words. Blocks of one modest size use freed memory
// again far better than large ones of many sizes do.
const words_per_block = 4096

// Some masks that can't be joined, unless along the field that divides the shards, and their keys
// for that field.
data Settled { masks: Cover, keys: List<u32> }

// Returns the same parts, as masks of which no two can be joined.
pub fn merge(layout: Layout, range: Blocks) -> Blocks {
  var (skipped, settled) = if range.split_by is some(at) {
    settle_blocks(layout, range.blocks, at)
  } else {
    settle_listing(layout, range.expanded(layout).listing(layout))
  }

  while skipped is some(field_at) and can_join_along(layout.fields[field_at], settled) {
    var joiner = Joiner(layout, Cover.joined(masks_of(settled)))
    _ = joiner.join_along(layout, field_at)

    var joined = Listing { blocks: [], is_separate: range.is_separate }
    for masks in take masks_of(joiner.finish(none)) { joined.blocks.push(Frozen.of(masks)) }
    (skipped, settled) = settle_listing(layout, joined)
  }

  var blocks = List<Block>()
  for masks in take masks_of(settled) { blocks.push(:listed(Frozen.of(masks))) }
  Blocks { blocks, is_separate: range.is_separate }
}

// Settles shards that the field at that position divides. Returns it if it's still to be done.
fn settle_blocks(layout: Layout, shards: [Block], field_at: Size) -> (Size?, List<Settled>) {
  skipped: Size? = if shards.size > 1 { field_at } else { none }
  var all = List<Settled>()
  for settled in take parallel.map(
    shards,
    shard => settle(layout, shard.masks(layout).into_owned(), skipped),
  ) {
    all.append(settled)
  }

  (skipped, all)
}

fn settle_listing(layout: Layout, listing: Listing) -> (Size?, List<Settled>) {
  shards = Shards(layout, [listing])
  var blocks = List<Block>()
  for masks in take shards.split(layout, listing) {
    if Block.of(masks) is some(block) { blocks.push(block) }
  }

  settle_blocks(layout, blocks, shards.field_at)
}

fn masks_of(take settled: List<Settled>) -> List<Cover> {
  claim result == (old settled).map(block => block.masks)

  var covers = List<Cover>()
  for some_masks in take settled { covers.push(take some_masks.masks) }
  covers
}

fn can_join_along(field: Field, blocks: [Settled]) -> Bool {
  joinable = repeats_across(
    blocks,
    block => block.masks,
    (block, edit all) => all.extend(block.keys),
    (a, b) => are_equal_outside(field, a, b),
  )
  not joinable.is_empty()
}

// Joins the masks along every field but the skipped one.
fn settle(layout: Layout, take masks: Cover, skipped: Size?) -> List<Settled> {
  // Merging adds no part.
  claim every block in result { is_inside(layout, block.masks.masks(), (old masks).masks()) }

  // Nor does it lose one of separate masks. For others, that rests on the index.
  claim if (old masks).is_separate { is_inside(layout, (old masks).masks(), all_masks(result)) }

  loop {
    invariant is_inside(layout, masks.masks(), (old masks).masks())
    invariant if (old masks).is_separate { identical(masks, old masks) }

    if not masks.is_separate { masks = without_contained(layout, masks) }

    var joiner = Joiner(layout, masks), is_joined = false, quiet = 0, at = 0
    while quiet < layout.fields.size {
      invariant is_inside(layout, joiner.masks.masks(), (old masks).masks())
      invariant if (old masks).is_separate {
        joiner.masks.is_separate and every part: Variant {
          if any_holds(layout.fields, (old masks).masks(), part) { joiner.holds(layout, part) }
        }
      }

      quiet += 1
      if at != skipped and joiner.join_along(layout, at) { (quiet, is_joined) = (1, true) }
      at = (at + 1) % layout.fields.size
    }

    // A mask that has grown may contain another, unless they're separate.
    if joiner.masks.is_separate or not is_joined { return joiner.finish(skipped) }
    masks = Cover.joined(masks_of(joiner.finish(none)))
  }
}

// Of several equal masks, this keeps the first.
fn without_contained(layout: Layout, masks: Cover) -> Cover {
  claim are_among(result.masks(), masks.masks())

  index = Index(layout, masks, searches: masks.size)
  var kept = Cover(masks.width, masks.is_separate)
  for at in 0..masks.size {
    mask = masks.mask(at)
    is_needed = index.search(layout, mask, (other, other_at) => {
      not contains(other, mask) or (other_at >= at and other == mask)
    })

    if is_needed { kept.push(mask) }
  }

  kept
}

// Masks that are being joined. One that's joined to an earlier one stays in its place until the
// end.
type Joiner {
  masks: Cover,
  keys: Keys,
  is_gone: List<Bool>,
  finder: Finder,

  // The masks that have grown, in the order they did, and how many of those each field's last pass
  // had seen. Only a mask that has grown since can have anything new to join there.
  grown: List<Int>,
  seen: List<Size?>,
}

fn Joiner.new(layout: Layout, take masks: Cover) -> Joiner {
  claim every part: Variant {
    result.holds(layout, part) == any_holds(layout.fields, (old masks).masks(), part)
  }

  Joiner {
    is_gone: List.filled(masks.size, false),
    keys: Keys(layout, masks),
    masks,
    finder: Finder.new(),
    grown: [],
    seen: List.filled(layout.fields.size, none),
  }
}

// Joins any masks that are the same outside one field, into the first of them. Returns whether
// there were any.
fn Joiner.join_along(edit self, layout: Layout, field_at: Size) -> Bool {
  // Merging adds no part.
  claim is_inside(layout, @masks.masks(), (old @masks).masks())

  // Nor does it lose one.
  claim every part: Variant {
    if (old self).holds(layout, part) { @holds(layout, part) }
  }

  column = @keys.of_field(field_at, @masks.size)
  suspects = if @seen[field_at] is some(count) {
    copy @grown[count..]
  } else {
    @finder.suspects(column)
  }

  @finder.gather(column, suspects)

  var changes = List<(Int, u32)>()
  @finder.match_up(column, (earlier, later) => {
    // Each join keeps both claims true.
    invariant is_inside(layout, @masks.masks(), (old @masks).masks())
    invariant every part: Variant {
      if (old self).holds(layout, part) { is_kept(layout, @masks.masks(), @is_gone, part) }
    }

    if earlier >= later { panic("a mask is only joined to an earlier one") }
    if @is_gone[later] { return true }
    if @is_gone[earlier] { return false }
    if not are_equal_outside(layout.fields[field_at], @masks.mask(earlier), @masks.mask(later)) {
      return false
    }

    before = keys.hash_of_field(layout, field_at, @masks.mask(earlier))
    join(layout, field_at, edit @masks, from: later, to: earlier)
    @is_gone[later] = true
    changes.push((earlier, keys.hash_of_field(layout, field_at, @masks.mask(earlier)) -% before))
    true
  })

  for (at, change) in changes {
    @keys.update(at, field_at, change)
    @grown.push(at)
  }

  @seen[field_at] = @grown.size
  not changes.is_empty()
}

// Gives one mask the parts of another too.
inline fn join(layout: Layout, field_at: Size, edit masks: Cover, from: Int, to: Int) {
  require 0 <= from < masks.size, 0 <= to < masks.size, field_at < layout.fields.size
  spec before = (old masks).masks()
  proved require agree_outside(layout.fields[field_at], before[to], before[from])

  // It adds no part and loses none, and no other mask changes.
  claim masks.size == old masks.size and every part: Variant {
    layout.holds(masks.masks()[to], part)
      == (layout.holds(before[to], part) or layout.holds(before[from], part))
  }

  claim every at in 0..masks.size { at == to or masks.masks()[at] == before[at] }

  masks.add_options(from, to)
}

// The masks that are left, in their order, with their keys for a field.
fn Joiner.finish(self, field_at: Size?) -> List<Settled> {
  claim every block in result { are_among(block.masks.masks(), @masks.masks()) }
  claim are_collected(@masks.masks(), @is_gone, all_masks(result))

  per_block = words_per_block.ceil_div(@masks.width)
  var settled = List<Settled>(), left = @is_gone.count(is_gone => not is_gone), from = 0
  while left > 0 {
    invariant 0 <= from <= @is_gone.size and left == @is_gone[from..].count(is_gone => not is_gone)
    invariant are_collected(@masks.masks(), @is_gone[..from], all_masks(settled))

    size = min(left, per_block)
    var block = Settled { masks: Cover(@masks.width, @masks.is_separate), keys: [] }
    block.masks.reserve(size)
    if field_at is not none { block.keys.reserve_exact(size) }
    while block.masks.size < size {
      invariant are_among(block.masks.masks(), @masks.masks())
      invariant 0 <= from <= @is_gone.size and block.masks.size <= size
      invariant left - block.masks.size == @is_gone[from..].count(is_gone => not is_gone)
      invariant are_collected(
        @masks.masks(),
        @is_gone[..from],
        all_masks(settled) + block.masks.masks(),
      )

      while @is_gone[from] { from += 1 }
      room = @is_gone[from..].first_items(size - block.masks.size)
      to = from + (room.find(true) else room.size)
      block.masks.extend_from(@masks, from, to)
      if field_at is some(at) { block.keys.extend(@keys.of_field(at, to)[from..]) }
      from = to
    }

    settled.push(block)
    left -= size
  }

  settled
}

fn are_equal_outside(field: Field, a: [u64], b: [u64]) -> Bool {
  claim if field.is_sound() { result == agree_outside(field, a, b) }

  for word, bits in a {
    invariant if field.is_sound() {
      every bit in 0..64 * word { field.owns(bit) or has(a, bit) == has(b, bit) }
    }

    ignored = if field.first <= word <= field.last { field.bits_in(word) } else { 0 }
    if ((bits ^ b[word]) & ~ignored) != 0 { return false }
  }

  true
}
