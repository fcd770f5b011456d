// Does counting.stet's job in rows, in the same three ways.
//
// Each function gets a stack, which starts with a count of cutters. They lie inside the region, and
// none is all of it. The rest of the stack is for the levels below.

import ./counting { most_layers_to_subtract }
import ./cover { Cover }
import ./cutting { Cutter }
import ./layout { Layout }
import ./rows { Row, clip, narrowed }

// With no more than this many cutters, choosing a way takes longer than it saves.
const few_cutters = 8

// The layout has to be one for rows, and the region's parts have to fit in an Int. Every cutter has
// to overlap the region, and none can have all of it.
pub fn count_uncovered(layout: Layout, masks: Cover, region: [u64], cutters: [Cutter]) -> Int {
  match layout.width() {
    2 => count_in_rows<2>(layout, masks, region, cutters)
    4 => count_in_rows<4>(layout, masks, region, cutters)
    else => count_in_rows<8>(layout, masks, region, cutters)
  }
}

simd fn count_in_rows<n>(layout: Layout, masks: Cover, mask: [u64], cutters: [Cutter]) -> Int {
  region = rows.row_of<n>(mask)
  var stack = rows.stack_of(masks, region, cutters.size, at => cutters[at].at)
  uncovered(layout, region, edit stack, cutters.size)
}

// The parts of kept that aren't in removed. There are so few masks that trying every pair is
// quicker than an index. rows.can_hold has to allow their number, and the parts of kept's hull.
pub fn count_outside(layout: Layout, kept: Cover, removed: Cover) -> Int {
  match layout.width() {
    2 => outside_in_rows<2>(layout, kept, removed)
    4 => outside_in_rows<4>(layout, kept, removed)
    else => outside_in_rows<8>(layout, kept, removed)
  }
}

simd fn outside_in_rows<n>(layout: Layout, kept: Cover, removed: Cover) -> Int {
  var all = List.filled(removed.size + kept.size, [u64(0); n]), parts = 0
  var stack = List.filled(2 * all.size, [u64(0); n])
  for at in 0..removed.size { all[at] = rows.row_of<n>(removed.mask(at)) }
  for at in 0..kept.size {
    region = rows.row_of<n>(kept.mask(at))
    earlier = if kept.is_separate { 0 } else { at }
    parts += left_by(layout, region, all[..removed.size + earlier], edit stack)
    all[removed.size + at] = region
  }

  parts
}

// allow(may-not-terminate): each level has fewer cutters.
simd fn uncovered<n>(layout: Layout, region: Row<n>, edit stack: [Row<n>], count: Size) -> Int {
  if not rows.has_room(stack, count) {
    var larger = rows.with_room(stack[..count])
    return uncovered(layout, region, edit larger, count)
  }

  var parts = layout.small_count(region)
  if count > few_cutters {
    if by_groups(layout, region, edit stack, count) is some(missed) { return missed }
    with_repeats = rows.choose_cutter(layout, region, edit stack[..count])
    if with_repeats > most_layers_to_subtract * F64(parts) {
      return by_cutting(layout, region, edit stack, count)
    }

    stack.swap(0, count - 1)
  }

  // Take away the parts that each cutter has and no earlier one does.
  parts -= layout.small_count(stack[0])
  for at in 1..count {
    parts -= left_by(layout, stack[at], stack[..count][..at], edit stack[count..])
  }

  parts
}

// The parts of the region that are in none of the cutters, which can lie anywhere.
inline fn left_by<n>(
  layout: Layout,
  region: Row<n>,
  cutters: [Row<n>],
  edit stack: [Row<n>],
) -> Int {
  count = clip(layout, region, cutters, edit stack)
  if count > 0 { return uncovered(layout, region, edit stack, count) }
  if count == 0 { layout.small_count(region) } else { 0 }
}

// Takes out the last cutter, and counts in each piece that's left.
simd fn by_cutting<n>(layout: Layout, region: Row<n>, edit stack: [Row<n>], count: Size) -> Int {
  var parts = 0
  cutter = stack[count - 1]
  stack.edit_split(count - 1, (edit others, edit below) => {
    rows.cut_out(layout, region, cutter, others, piece => {
      parts += left_by(layout, piece, others, edit below)
    })
  })

  parts
}

// If the cutters fall into two groups that narrow different fields, then a part is uncovered just
// when each group misses it in its own fields, so the counts multiply. Otherwise this returns none.
simd fn by_groups<n>(layout: Layout, region: Row<n>, edit stack: [Row<n>], count: Size) -> Int? {
  // The first cutter's group grows up from the start.
  var linked = narrowed(layout, region, stack[0]), grouped = 1, before = 0
  while before < grouped < count {
    before = grouped
    for at in before..count {
      fields = narrowed(layout, region, stack[at])
      if (fields & linked) == 0 { continue }
      linked |= fields
      stack.swap(at, grouped)
      grouped += 1
    }
  }

  if grouped == count { return none }

  // Each group's count has every combination of the other's fields as a factor.
  var in_linked = 1, in_others = 1
  for field in layout.fields {
    if ((linked >> field.last_byte()) & 1) != 0 {
      in_linked *= field.count(region)
    } else {
      in_others *= field.count(region)
    }
  }

  missed = left_by(layout, region, stack[..count][..grouped], edit stack[count..]) / in_others
  if missed == 0 { return 0 }
  missed * (left_by(layout, region, stack[..count][grouped..], edit stack[count..]) / in_linked)
}
