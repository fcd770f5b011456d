// Set operations on whole covers.

import ./counting
import ./cover { Cover }
import ./cutting { Cutter }
import ./index { Index }
import ./layout { Layout, contains }

// Has one mask for each pair that overlaps.
pub fn intersect(layout: Layout, a: Cover, b: Cover) -> Cover {
  smaller = if a.size < b.size { a } else { b }
  larger = if a.size < b.size { b } else { a }
  index = Index(layout, smaller, searches: larger.size)
  var common = Cover(a.width, is_separate: a.is_separate and b.is_separate)
  for at in 0..larger.size {
    mask = larger.mask(at)
    _ = index.search(layout, mask, (other, _) => {
      common.push_common(mask, other)
      true
    })
  }

  common
}

// Separate masks, with the parts that are in kept and not in removed.
pub fn subtract(layout: Layout, kept: Cover, removed: Cover) -> Cover {
  uncovered(layout, kept, Index(layout, removed, searches: kept.size), _ => true)
}

// The number of parts that are in kept and not in removed.
pub fn count_outside(layout: Layout, kept: Cover, removed: Cover) -> i128 {
  var hull = List.filled(kept.width, u64(0)), with_repeats = 0.0
  for at in 0..kept.size {
    for word, bits in kept.mask(at) { hull[word] |= bits }
    with_repeats += F64(layout.count(kept.mask(at)))
  }

  if with_repeats <= counting.most_layers_to_subtract * F64(layout.count(hull)) {
    return count_by_regions(layout, kept, removed)
  }

  // The masks lie in many layers, so taking each in turn would go over the same parts many times.
  // It's quicker to count what they leave of the one mask that has all their options.
  var whole = Cover(kept.width, is_separate: true), both = Cover(kept.width, is_separate: false)
  whole.push(hull)
  both.extend(removed)
  both.extend(kept)
  count_by_regions(layout, whole, removed) - count_by_regions(layout, whole, both)
}

fn count_by_regions(layout: Layout, kept: Cover, removed: Cover) -> i128 {
  index = Index(layout, removed, searches: kept.size)
  var parts: i128 = 0
  each_region(
    layout,
    kept,
    index,
    _ => true,
    (masks, region, edit cutters) => {
      parts += counting.count_uncovered(layout, masks, region, edit cutters)
    },
  )

  parts
}

// For each cover, separate masks with its parts that are in none of the others.
pub fn exclusive(layout: Layout, covers: [Cover]) -> List<Cover> {
  var all = Cover(layout.width(), is_separate: false)
  for masks in covers { all.extend(masks) }

  index = Index(layout, all, searches: all.size)
  var results = List<Cover>(), start = 0
  for masks in covers {
    results.push(uncovered(layout, masks, index, at => not (start <= at < start + masks.size)))
    start += masks.size
  }

  results
}

fn uncovered(layout: Layout, kept: Cover, others: Index, is_removed: fn(Int) -> Bool) -> Cover {
  var out = Cover(kept.width, is_separate: true)
  each_region(layout, kept, others, is_removed, (masks, region, edit cutters) => {
    cutting.add_uncovered(layout, masks, region, edit cutters, edit out)
  })

  out
}

// Calls visit with each mask of kept, and the cutters to take out of it. Those are the removed
// masks that overlap it, and the earlier masks of kept that do, so that a part is only left in one.
// It skips a mask that's all inside one cutter.
fn each_region(
  layout: Layout,
  kept: Cover,
  others: Index,
  is_removed: fn(Int) -> Bool,
  visit: fn(Cover, [u64], edit [Cutter]),
) {
  // The largest masks go first, so that they stay whole. Separate ones needn't be compared at all.
  ranked = if kept.is_separate {
    Cover(kept.width, is_separate: true)
  } else {
    largest_first(layout, kept)
  }

  own = Index(layout, ranked, searches: ranked.size)

  var masks = Cover(kept.width, is_separate: false), cutters = List<Cutter>()
  for rank in 0..kept.size {
    region = if kept.is_separate { kept.mask(rank) } else { ranked.mask(rank) }
    masks.truncate(0)
    if not gather(layout, own, region, at => at < rank, edit masks) { continue }
    if not gather(layout, others, region, is_removed, edit masks) { continue }

    cutters.clear()
    for at in 0..masks.size { cutters.push(Cutter { at }) }
    visit(masks, region, edit cutters)
  }
}

// Adds the wanted masks that overlap the region to found. Stops and returns false if one has all of
// the region.
fn gather(
  layout: Layout,
  index: Index,
  region: [u64],
  is_wanted: fn(Int) -> Bool,
  edit found: Cover,
) -> Bool {
  index.search(layout, region, (mask, at) => {
    if not is_wanted(at) { return true }
    found.push(mask)
    not contains(mask, region)
  })
}

fn largest_first(layout: Layout, masks: Cover) -> Cover {
  counts = List.filled_by(masks.size, at => layout.count(masks.mask(at)))
  var sorted = Cover(masks.width, masks.is_separate)
  for at in List.filled_by(masks.size, at => at).sorted_by(at => -counts[at]) {
    sorted.push(masks.mask(at))
  }

  sorted
}
