// Joins masks wherever that adds no part. That's so just when one of two masks contains the other,
// or when they differ in only one field.
//
// Masks of different shards differ in the field that divides them. So each shard is finished alone,
// along all the other fields, while it's in the cache, and only that one field needs all the masks.

import parallel
import ./blocks { Block, Blocks }
import ./cover { Cover, Listing }
import ./index { Index }
import ./keys { Keys }
import ./layout { Field, Layout, contains }
import ./repeats { Finder }
import ./shards { Shards }

// A shard whose masks can't be joined, unless along the field that divides the shards, and their
// keys for that field.
data Settled { masks: Cover, keys: List<u32> }

// Returns the same parts, as masks of which no two can be joined.
pub fn merge(layout: Layout, range: Blocks) -> Blocks {
  var shards = List<Settled>(), field_at = 0
  if range.split_by is some(at) {
    skipped = dividing(at, range.blocks.size)
    field_at = at
    shards =
      parallel.map(range.blocks, block => settle(layout, block.masks(layout).into_owned(), skipped))
  } else {
    (field_at, shards) = settle_by_shards(layout, range.listing(layout))
  }

  while shards.size > 1 and can_join_along(layout.fields[field_at], shards) {
    var covers = List<Cover>()
    for shard in take shards { covers.push(take shard.masks) }

    var joiner = Joiner(layout, Cover.joined(covers))
    _ = joiner.join_along(layout, field_at)
    masks = joiner.finish(none).masks
    (field_at, shards) = settle_by_shards(layout, Listing {
      blocks: [Frozen.of(masks)],
      is_separate: range.is_separate,
    })
  }

  var blocks = List<Block>()
  for shard in take shards {
    if Block.of(take shard.masks) is some(block) { blocks.push(block) }
  }

  Blocks { blocks, is_separate: range.is_separate, split_by: field_at }
}

fn settle_by_shards(layout: Layout, listing: Listing) -> (Size, List<Settled>) {
  shards = Shards(layout, [listing])
  var settled = List<Settled>()
  for masks in take shards.split(layout, listing) { settled.push(Settled { masks, keys: [] }) }
  settled.parallel_each((_, edit shard) => {
    masks = replace(edit shard.masks, Cover(layout.width(), listing.is_separate))
    shard = settle(layout, masks, dividing(shards.field_at, shards.count))
  })

  (shards.field_at, settled)
}

// A shard that's alone can be finished along every field.
fn dividing(field_at: Size, shards: Size) -> Size? {
  if shards > 1 { field_at } else { none }
}

fn can_join_along(field: Field, shards: [Settled]) -> Bool {
  var all = List<u32>(), starts = List<Int>()
  all.reserve_exact(shards.sum(shard => shard.keys.size))
  for shard in shards {
    starts.push(all.size)
    all.extend(shard.keys)
  }

  not repeats
    .repeated(all, (a, b) => {
      are_equal_outside(field, mask_at(shards, starts, a), mask_at(shards, starts, b))
    })
    .is_empty()
}

fn mask_at(shards: [Settled], starts: [Int], at: Int) -> [u64] {
  shard = starts.partition_point(start => start <= at) - 1
  shards[shard].masks.mask(at - starts[shard])
}

// Joins the masks along every field but the skipped one.
fn settle(layout: Layout, take masks: Cover, skipped: Size?) -> Settled {
  loop {
    if not masks.is_separate { masks = without_contained(layout, masks) }

    var joiner = Joiner(layout, masks), is_joined = false, quiet = 0, at = 0
    while quiet < layout.fields.size {
      quiet += 1
      if at != skipped and joiner.join_along(layout, at) { (quiet, is_joined) = (1, true) }
      at = (at + 1) % layout.fields.size
    }

    var finished = joiner.finish(skipped)

    // A mask that has grown may contain another, unless they're separate.
    if finished.masks.is_separate or not is_joined { return finished }
    masks = take finished.masks
  }
}

// Of several equal masks, this keeps the first.
fn without_contained(layout: Layout, masks: Cover) -> Cover {
  index = Index(layout, masks, searches: masks.size)
  var kept = Cover(masks.width, masks.is_separate)
  for at in 0..masks.size {
    mask = masks.mask(at)
    is_needed = index.search(layout, mask, (other, other_at) => {
      not contains(other, mask) or (other_at >= at and other == mask)
    })

    if is_needed { kept.push(mask) }
  }

  kept
}

// Masks that are being joined. One that's joined to an earlier one stays in its place until the
// end.
type Joiner {
  masks: Cover,
  keys: Keys,
  is_gone: List<Bool>,
  finder: Finder,

  // The masks that have grown, in the order they did, and how many of those each field's last pass
  // had seen. Only a mask that has grown since can have anything new to join there.
  grown: List<Int>,
  seen: List<Size?>,
}

fn Joiner.new(layout: Layout, take masks: Cover) -> Joiner {
  Joiner {
    is_gone: List.filled(masks.size, false),
    keys: Keys(layout, masks),
    masks,
    finder: Finder.new(),
    grown: [],
    seen: List.filled(layout.fields.size, none),
  }
}

// Joins each group of masks that are the same outside one field, into the first of them. Returns
// whether there was any.
fn Joiner.join_along(edit self, layout: Layout, field_at: Size) -> Bool {
  column = @keys.of_field(field_at, @masks.size)
  suspects = if @seen[field_at] is some(count) {
    copy @grown[count..]
  } else {
    @finder.suspects(column)
  }

  @finder.gather(column, suspects)

  var changes = List<(Int, u32)>()
  @finder.match_up(column, (earlier, later) => {
    if @is_gone[later] { return true }
    if @is_gone[earlier] { return false }
    if not are_equal_outside(layout.fields[field_at], @masks.mask(earlier), @masks.mask(later)) {
      return false
    }

    before = keys.hash_of_field(layout, field_at, @masks.mask(earlier))
    @masks.add_options(from: later, to: earlier)
    @is_gone[later] = true
    changes.push((earlier, keys.hash_of_field(layout, field_at, @masks.mask(earlier)) -% before))
    true
  })

  for (at, change) in changes {
    @keys.update(layout, at, field_at, change)
    @grown.push(at)
  }

  @seen[field_at] = @grown.size
  not changes.is_empty()
}

// The masks that are left, in their order, with their keys for a field.
fn Joiner.finish(take self, field_at: Size?) -> Settled {
  var masks = take @masks, column = List<u32>()
  if field_at is some(at) { column.extend(@keys.of_field(at, masks.size)) }

  var kept = 0, from = 0
  while from < masks.size {
    decreases masks.size - from

    run = @is_gone[from..].find(true) else masks.size - from
    masks.copy_masks(from, to: kept, count: run)
    if field_at is not none { column.copy_items(from, kept, run) }
    (kept, from) = (kept + run, from + run + 1)
  }

  masks.truncate(kept)
  masks.shrink_to_fit()
  column.truncate(kept)
  Settled { masks, keys: column }
}

fn are_equal_outside(field: Field, a: [u64], b: [u64]) -> Bool {
  for word, bits in a {
    ignored = if field.first <= word <= field.last { field.bits_in(word) } else { 0 }
    if ((bits ^ b[word]) & ~ignored) != 0 { return false }
  }

  true
}
