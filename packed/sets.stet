// Set operations on whole ranges, a shard at a time.

import parallel
import ./blocks { Block, Blocks }
import ./cover { Cover, Listing }
import ./hulls { Hull }
import ./index { Index }
import ./layout { Layout }
import ./remainder { Remainder }
import ./shards { Shards }
import ./sieve { Sieve }
import ./tally
import ./terms { Term }

// What's left of a subtraction is listed at once if it takes little more room than what was given:
// this many masks for each that was kept, and this many more in all.
const listed_per_kept = 2
const listed_besides = 1024

// How many pairs of a shard's masks overlap, and the block for them if there are any.
data Paired { size: Size, block: Block? }

// Has one mask for each pair that overlaps. Returns none if there are more than the limit.
pub fn intersect(layout: Layout, a: Blocks, b: Blocks, limit: Size) -> Blocks? {
  (first, second) = (a.listing(layout), b.listing(layout))
  shards = Shards(layout, [first, second])
  (in_a, in_b) = (shards.split(layout, first), shards.split(layout, second))

  // Each shard gets a share of the limit. Any that need more then take turns with what's left.
  shared = parallel.filled_by(shards.count, at => {
    paired(layout, in_a[at], in_b[at], limit / shards.count)
  })

  var left = limit - shared.sum(pairs => pairs?.size else 0), common = List<Block?>()
  for at, within_share in shared {
    pairs = within_share else try paired(layout, in_a[at], in_b[at], left)
    if within_share is none { left -= pairs.size }
    common.push(pairs.block)
  }

  of_shards(common, shards.field_at, is_separate: first.is_separate and second.is_separate)
}

fn paired(layout: Layout, a: Cover, b: Cover, limit: Size) -> Paired? {
  smaller = if a.size < b.size { a } else { b }
  larger = if a.size < b.size { b } else { a }
  index = Index(layout, smaller, searches: larger.size)
  var common = Cover(a.width, is_separate: a.is_separate and b.is_separate)
  var smaller_met = List.filled(smaller.size, false), larger_met = List.filled(larger.size, false)
  for at in 0..larger.size {
    mask = larger.mask(at)
    _ = index.search(layout, mask, (other, other_at) => {
      common.push_common(mask, other)
      (smaller_met[other_at], larger_met[at]) = (true, true)
      true
    })

    if common.size > limit { return none }
  }

  met = smaller_met.count(is_met => is_met) + larger_met.count(is_met => is_met)
  size = common.size
  if common.is_separate or size <= met { return Paired { size, block: Block.of(common) } }

  (first, second) = (Frozen.of(smaller.only(smaller_met)), Frozen.of(larger.only(larger_met)))
  Paired { size, block: Block.common(Frozen.of(common), first, second) }
}

// Separate masks, with the parts that are in kept and not in removed.
pub fn subtract(layout: Layout, kept: Blocks, removed: Blocks) -> Blocks {
  others = removed.listing(layout)
  if kept.blocks is [:singles(parts)] and Sieve.of(layout, others, parts.value) is some(sieve) {
    return Blocks.of_singles(parts.without(sieve.test(parts.codes)))
  }

  (field, left) = by_shards(layout, kept.listing(layout), others, (ours, theirs, count) => {
    Block.left(layout, Remainder(layout, ours, theirs), most_listed(ours, count))
  })

  of_shards(left, field, is_separate: true)
}

// For each range, separate masks with its parts that are in none of the others.
pub fn exclusive(layout: Layout, ranges: [Blocks]) -> List<Blocks> {
  listings = ranges.map(range => range.listing(layout))
  shards = Shards(layout, listings)
  covers = parallel.map(listings, listing => shards.split(layout, listing))
  left = parallel.filled_by(shards.count, shard => {
    var all = Cover(layout.width(), is_separate: false), starts = List<Int>()
    for owned in covers {
      starts.push(all.size)
      all.extend(owned[shard])
    }

    index = Frozen.of(Index(layout, all, searches: all.size))
    parallel.filled_by(covers.size, owner => {
      kept = covers[owner][shard]
      sole = Remainder.among(layout, kept, index, starts[owner], starts[owner] + kept.size)
      Block.left(layout, sole, most_listed(kept, shards.count))
    })
  })

  List.filled_by(ranges.size, owner => {
    of_shards(left.map(in_shard => in_shard[owner]), shards.field_at, is_separate: true)
  })
}

fn most_listed(kept: Cover, shards: Size) -> Size {
  listed_per_kept * kept.size + listed_besides / shards
}

// The number of parts.
pub fn count(layout: Layout, range: Blocks) -> i128 {
  nothing = Listing { blocks: [], is_separate: true }
  if not range.are_apart() {
    return count_listings(layout, range.listing(layout), nothing)
  }

  parallel
    .map(range.blocks, block => match block {
      :listed(masks) if masks.is_separate => tally.total(layout, masks.words)
      :listed(_) =>
        count_listings(layout, Blocks { ..range, blocks: [block] }.listing(layout), nothing)
      :unlisted(left) => left.count(layout)
      :selected(parts) => parts.count(layout)
      :common(_, a, b) => count_common(layout, a.value, b.value)
      :singles(parts) => parts.count()
    })
    .sum()
}

// The number of parts that are in kept and not in removed.
pub fn count_outside(layout: Layout, kept: Blocks, removed: Blocks) -> i128 {
  if removed.blocks.is_empty() { return count(layout, kept) }

  // A union has the very blocks of its ranges.
  if kept.blocks.all(block => removed.blocks.has(block)) { return 0 }

  others = removed.listing(layout)
  if kept.blocks is [:singles(parts)] and Sieve.of(layout, others, parts.value) is some(sieve) {
    return sieve.count_outside(parts.value)
  }

  count_listings(layout, kept.listing(layout), others)
}

// The number of parts in a sum of terms. The total fits, but a sum on the way to it may not, so
// this wraps.
pub fn count_terms(layout: Layout, sources: [Frozen<Blocks>], sum: [Term]) -> i128 {
  var parts: i128 = 0
  for term in sum {
    removed = Blocks.joined(term.removed.map(at => sources[at].value))
    parts = parts +% i128(term.times) *% count_outside(layout, sources[term.kept].value, removed)
  }

  if not (0 <= parts <= layout.parts) { panic("a count is between none and all of the parts") }
  parts
}

fn count_listings(layout: Layout, kept: Listing, removed: Listing) -> i128 {
  (_, counts) = by_shards(
    layout,
    kept,
    removed,
    (ours, theirs, _) => Remainder(layout, ours, theirs).count(layout),
  )
  counts.sum()
}

fn count_common(layout: Layout, a: Cover, b: Cover) -> i128 {
  // The side with fewer parts is counted twice, and the other only where it meets that one.
  is_a_smaller = a.parts_with_repeats(layout) < b.parts_with_repeats(layout)
  kept = if is_a_smaller { a } else { b }
  removed = if is_a_smaller { b } else { a }
  Remainder(layout, kept, Cover(a.width, is_separate: true)).count(layout)
    - Remainder(layout, kept, removed).count(layout)
}

// The average number of listed masks that have a part, within their hull.
pub fn layers(layout: Layout, range: Blocks) -> F64 {
  var hull = Hull(layout.width()), with_repeats = 0.0
  for block in range.blocks {
    :listed(masks) = block else continue
    with_repeats += masks.parts_with_repeats(layout)
    hull.add_all(masks.value)
  }

  if with_repeats == 0.0 { 0.0 } else { with_repeats / F64(layout.count(hull.mask)) }
}

// The sizes of its stored masks, added up.
pub fn breadth(layout: Layout, range: Blocks) -> F64 {
  range.blocks.sum(block => match block {
    :listed(masks) | :common(masks, _, _) => masks.parts_with_repeats(layout)
    :singles(parts) => F64(parts.codes.size)
    :unlisted(_) | :selected(_) => 0.0
  })
}

// Gives the work each shard's masks from the two listings, and the number of shards. Returns the
// position of the field that divided them, and the results.
inline fn by_shards<T: Owned>(
  layout: Layout,
  a: Listing,
  b: Listing,
  work: pure fn(Cover, Cover, Size) -> T,
) -> (Size, List<T>) {
  shards = Shards(layout, [a, b])
  (in_a, in_b) = (shards.split(layout, a), shards.split(layout, b))
  (shards.field_at, parallel.filled_by(shards.count, at => work(in_a[at], in_b[at], shards.count)))
}

fn of_shards(results: [Block?], field_at: Size, is_separate: Bool) -> Blocks {
  Blocks { blocks: results.filter_map(block => block), is_separate, split_by: field_at }
}
