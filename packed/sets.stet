// Set operations on whole listings, a shard at a time.

import parallel
import ./cover { Cover, Listing }
import ./index { Index }
import ./layout { Layout }
import ./remainder { Remainder }
import ./shards { Shards }

// Has one mask for each pair that overlaps.
pub fn intersect(layout: Layout, a: Listing, b: Listing) -> Listing {
  common = by_shards(layout, a, b, (in_a, in_b) => intersect_covers(layout, in_a, in_b))
  Listing.of(common, is_separate: a.is_separate and b.is_separate)
}

fn intersect_covers(layout: Layout, a: Cover, b: Cover) -> Cover {
  smaller = if a.size < b.size { a } else { b }
  larger = if a.size < b.size { b } else { a }
  index = Index(layout, smaller, searches: larger.size)
  var common = Cover(a.width, is_separate: a.is_separate and b.is_separate)
  for at in 0..larger.size {
    mask = larger.mask(at)
    _ = index.search(layout, mask, (other, _) => {
      common.push_common(mask, other)
      true
    })
  }

  common
}

// Separate masks, with the parts that are in kept and not in removed.
pub fn subtract(layout: Layout, kept: Listing, removed: Listing) -> Listing {
  left =
    by_shards(layout, kept, removed, (ours, theirs) => Remainder(layout, ours, theirs).list(layout))
  Listing.of(left, is_separate: true)
}

// The number of parts that are in kept and not in removed.
pub fn count_outside(layout: Layout, kept: Listing, removed: Listing) -> i128 {
  if kept.is_separate and removed.blocks.is_empty() {
    return parallel
      .map(kept.blocks, block => {
        var parts: i128 = 0
        for at in 0..block.size { parts += layout.count(block.mask(at)) }
        parts
      })
      .sum()
  }

  by_shards(layout, kept, removed, (ours, theirs) => Remainder(layout, ours, theirs).count(layout))
    .sum()
}

// For each listing, separate masks with its parts that are in none of the others.
pub fn exclusive(layout: Layout, listings: [Listing]) -> List<Listing> {
  shards = Shards(layout, listings)
  covers = parallel.map(listings, listing => shards.split(layout, listing))
  var by_shard = parallel.filled_by(shards.count, shard => {
    var all = Cover(layout.width(), is_separate: false), starts = List<Int>()
    for owned in covers {
      starts.push(all.size)
      all.extend(owned[shard])
    }

    index = Frozen.of(Index(layout, all, searches: all.size))
    parallel.filled_by(covers.size, owner => {
      kept = covers[owner][shard]
      Remainder.among(layout, kept, index, starts[owner], starts[owner] + kept.size).list(layout)
    })
  })

  var by_owner = List.filled_by(listings.size, _ => List<Cover>())
  for results in take by_shard {
    for owner, result in take results { by_owner[owner].push(result) }
  }

  var results = List<Listing>()
  for blocks in take by_owner { results.push(Listing.of(blocks, is_separate: true)) }
  results
}

inline fn by_shards<T: Owned>(
  layout: Layout,
  a: Listing,
  b: Listing,
  work: pure fn(Cover, Cover) -> T,
) -> List<T> {
  shards = Shards(layout, [a, b])
  (in_a, in_b) = (shards.split(layout, a), shards.split(layout, b))
  parallel.filled_by(shards.count, shard => work(in_a[shard], in_b[shard]))
}
