// What's left of some masks when others are taken out of them. It can be counted or listed.

import parallel
import ./counting
import ./cover { Cover }
import ./cutting { Cutter }
import ./hulls { Hull }
import ./index { Index }
import ./layout { Layout, contains }
import ./vector_counting
import ./vectors

// The kept masks are dealt to the cores in batches, of at least this many.
const smallest_batch = 32
const most_batches = 64

// The removed masks are those of the index, apart from the ones at spared_from..spared_to. That
// lets every supplier's remainder share one index.
pub type Remainder {
  kept: Cover,  // If they can overlap, the largest are first, so that they stay whole.
  others: Frozen<Index>,
  spared_from: Size,
  spared_to: Size,
}

pub fn Remainder.new(layout: Layout, kept: Cover, removed: Cover) -> Remainder {
  Remainder.among(layout, kept, Frozen.of(Index(layout, removed, searches: kept.size)), 0, 0)
}

pub fn Remainder.among(
  layout: Layout,
  kept: Cover,
  take others: Frozen<Index>,
  spared_from: Size,
  spared_to: Size,
) -> Remainder {
  Remainder {
    kept: if kept.is_separate { kept } else { largest_first(layout, kept) },
    others,
    spared_from,
    spared_to,
  }
}

pub fn Remainder.count(self, layout: Layout) -> i128 {
  if @kept.size == 0 { return 0 }

  var hull = Hull(@kept.width)
  hull.add_all(@kept)
  in_hull = layout.count(hull.mask)
  is_layered = not @kept.is_separate
    and @kept.parts_with_repeats(layout) > counting.most_layers_to_subtract * F64(in_hull)
  if not is_layered and not vectors.can_hold(layout, in_hull, @kept.size + @others.size()) {
    return @count_by_regions(layout)
  }

  var removed = Cover(@kept.width, is_separate: false)
  if not gather(layout, @others.value, hull.mask, at => @is_removed(at), edit removed) { return 0 }
  if not is_layered { return vector_counting.count_outside(layout, @kept, removed) }

  // The masks lie in many layers, so taking each in turn would go over the same parts many times.
  // It's quicker to count what they leave of their hull.
  var whole = Cover(@kept.width, is_separate: true), both = copy removed
  whole.push(hull.mask)
  both.extend(@kept)
  Remainder(layout, whole, removed).count_by_regions(layout)
    - Remainder(layout, whole, both).count_by_regions(layout)
}

fn Remainder.count_by_regions(self, layout: Layout) -> i128 {
  own = @own_index(layout)
  @in_batches((from, to) => {
    var parts: i128 = 0
    @each_region(layout, own, from, to, (masks, region, edit cutters) => {
      parts += counting.count_uncovered(layout, masks, region, edit cutters)
      true
    })

    parts
  }).sum()
}

// Separate masks, with the parts that are left.
pub fn Remainder.list(self, layout: Layout) -> Cover {
  own = @own_index(layout)
  Cover.joined(@in_batches((from, to) => @list_regions(layout, own, from, to, Int.max_value())))
}

// The start of that list, or all of it if it has no more than the limit.
pub fn Remainder.first_masks(self, layout: Layout, limit: Size) -> Cover {
  var masks = @list_regions(layout, @own_index(layout), 0, @kept.size, limit)
  masks.truncate(min(limit, masks.size))
  masks
}

// The size of that list.
pub fn Remainder.mask_count(self, layout: Layout) -> Size {
  own = @own_index(layout)
  @in_batches((from, to) => @list_regions(layout, own, from, to, Int.max_value()).size).sum()
}

// The part is a mask with one option in each field.
pub fn Remainder.has(self, layout: Layout, part: [u64]) -> Bool {
  @kept.any(mask => contains(mask, part))
    and @others.search(layout, part, (_, at) => not @is_removed(at))
}

fn Remainder.list_regions(
  self,
  layout: Layout,
  own: Index,
  from: Int,
  to: Int,
  limit: Int,
) -> Cover {
  var out = Cover(@kept.width, is_separate: true)
  @each_region(layout, own, from, to, (masks, region, edit cutters) => {
    cutting.add_uncovered(layout, masks, region, edit cutters, limit, edit out)
    out.size < limit
  })

  out
}

// Gives the work the bounds of each batch of kept masks. There's always at least one batch.
inline fn Remainder.in_batches<T>(self, work: pure fn(Int, Int) -> T) -> List<T> {
  batches = (@kept.size / smallest_batch).clamp(1, most_batches)
  parallel.filled_by(
    batches,
    at => work(at * @kept.size / batches, (at + 1) * @kept.size / batches),
  )
}

fn Remainder.is_removed(self, at: Int) -> Bool { not (@spared_from <= at < @spared_to) }

// Separate masks needn't be compared with each other.
fn Remainder.own_index(self, layout: Layout) -> Index {
  if @kept.is_separate {
    return Index(layout, Cover(@kept.width, is_separate: true), searches: 0)
  }

  Index(layout, @kept, searches: @kept.size)
}

// Calls visit with each kept mask at from..to, and the cutters to take out of it. Those are the
// removed masks that overlap it, and the earlier kept masks that do, so that a part is only left in
// one. It skips a mask that's all inside one cutter, and stops if visit returns false.
fn Remainder.each_region(
  self,
  layout: Layout,
  own: Index,
  from: Int,
  to: Int,
  visit: fn(Cover, [u64], edit [Cutter]) -> Bool,
) {
  var masks = Cover(@kept.width, is_separate: false), cutters = List<Cutter>()
  for rank in from..to {
    region = @kept.mask(rank)
    masks.truncate(0)
    if not gather(layout, own, region, at => at < rank, edit masks) { continue }
    if not gather(layout, @others.value, region, at => @is_removed(at), edit masks) { continue }

    cutters.clear()
    for at in 0..masks.size { cutters.push(Cutter { at }) }
    if not visit(masks, region, edit cutters) { return }
  }
}

// Adds the wanted masks that overlap the region to found. Stops and returns false if one has all of
// the region.
fn gather(
  layout: Layout,
  index: Index,
  region: [u64],
  is_wanted: fn(Int) -> Bool,
  edit found: Cover,
) -> Bool {
  index.search(layout, region, (mask, at) => {
    if not is_wanted(at) { return true }
    found.push(mask)
    not contains(mask, region)
  })
}

fn largest_first(layout: Layout, masks: Cover) -> Cover {
  counts = List.filled_by(masks.size, at => layout.count(masks.mask(at)))
  var sorted = Cover(masks.width, masks.is_separate)
  sorted.reserve(masks.size)
  for at in List.filled_by(masks.size, at => at).sorted_by(at => -counts[at]) {
    sorted.push(masks.mask(at))
  }

  sorted
}
