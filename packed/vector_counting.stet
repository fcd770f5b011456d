// Does counting.stet's job in vectors, in the same ways but for halving.
//
// Subtracting overlaps comes down to adding the sizes of some vectors and taking away those of
// others. So these functions don't return counts. They put the vectors in two tallies, plus and
// minus.
//
// A stack starts with a count of cutters, which lie inside the region. The rest of it is for the
// levels below.

import ./counting { most_layers_to_subtract }
import ./cover { Cover }
import ./cutting { Cutter }
import ./layout { Layout }
import ./vectors { Cutting, Vector, both, clip, narrowed }
import ./tally { Tally }

// With no more than this many cutters, choosing a way takes longer than it saves.
const few_cutters = 12

// vectors.can_hold has to allow it.
pub fn count_uncovered(layout: Layout, masks: Cover, region: [u64], cutters: [Cutter]) -> i128 {
  match layout.width() {
    2 => count_in_vectors<2>(layout, masks, region, cutters)
    4 => count_in_vectors<4>(layout, masks, region, cutters)
    else => count_in_vectors<8>(layout, masks, region, cutters)
  }
}

simd fn count_in_vectors<n>(layout: Layout, masks: Cover, mask: [u64], cutters: [Cutter]) -> i128 {
  region = vectors.vector_of<n>(mask)
  var stack = vectors.stack_of(masks, region, cutters.size, at => cutters[at].at)
  count_left(layout, region, stack[..cutters.size], edit stack[cutters.size..])
}

// The parts of kept that aren't in removed. There are so few masks that trying every pair is
// quicker than an index. vectors.can_hold has to allow their number, and the parts of kept's hull.
pub fn count_outside(layout: Layout, kept: Cover, removed: Cover) -> i128 {
  match layout.width() {
    2 => outside_in_vectors<2>(layout, kept, removed)
    4 => outside_in_vectors<4>(layout, kept, removed)
    else => outside_in_vectors<8>(layout, kept, removed)
  }
}

simd fn outside_in_vectors<n>(layout: Layout, kept: Cover, removed: Cover) -> i128 {
  var all = List.filled(removed.size + kept.size, [u64(0); n])
  var stack = List.filled(2 * all.size, [u64(0); n])
  var plus = Tally<n>.new(), minus = Tally<n>.new()
  for at in 0..removed.size { all[at] = vectors.vector_of<n>(removed.mask(at)) }
  for at in 0..kept.size {
    region = vectors.vector_of<n>(kept.mask(at))
    earlier = if kept.is_separate { 0 } else { at }
    add_left(layout, region, all[..removed.size + earlier], edit stack, edit plus, edit minus)
    all[removed.size + at] = region
  }

  plus.total(layout) - minus.total(layout)
}

// Adds the parts of the region that are in none of the cutters, which can lie anywhere.
inline fn add_left<n>(
  layout: Layout,
  region: Vector<n>,
  cutters: [Vector<n>],
  edit stack: [Vector<n>],
  edit plus: Tally<n>,
  edit minus: Tally<n>,
) {
  // With three cutters or fewer, it's quickest to tally every overlap, even one that's empty.
  match clip(layout, region, cutters, edit stack) {
    -1 => {}
    0 => plus.add(layout, [region])
    1 => {
      plus.add(layout, [region])
      minus.add(layout, [stack[0]])
    }
    2 => {
      plus.add(layout, [region, both(stack[0], stack[1])])
      minus.add(layout, [stack[0], stack[1]])
    }
    3 => add_left_by_three(layout, region, stack[0], stack[1], stack[2], edit plus, edit minus)
    count => add_uncovered(layout, region, edit stack, count, edit plus, edit minus)
  }
}

inline fn add_left_by_three<n>(
  layout: Layout,
  region: Vector<n>,
  a: Vector<n>,
  b: Vector<n>,
  c: Vector<n>,
  edit plus: Tally<n>,
  edit minus: Tally<n>,
) {
  plus.add(layout, [region, both(a, b), both(a, c), both(b, c)])
  minus.add(layout, [a, b, c, both(a, both(b, c))])
}

// Adds the parts of the region that are in none of the stack's cutters, which are three or more.
// allow(may-not-terminate): each level has fewer cutters.
simd fn add_uncovered<n>(
  layout: Layout,
  region: Vector<n>,
  edit stack: [Vector<n>],
  count: Size,
  edit plus: Tally<n>,
  edit minus: Tally<n>,
) {
  if not vectors.has_room(stack, count) {
    var larger = vectors.with_room(stack[..count])
    return add_uncovered(layout, region, edit larger, count, edit plus, edit minus)
  }

  if count > few_cutters {
    if by_clusters(layout, region, edit stack, count) is some(missed) {
      return plus.add_parts(missed)
    }

    with_repeats = vectors.choose_cutter(layout, region, edit stack[..count])
    if with_repeats > most_layers_to_subtract * F64(layout.small_count(region)) {
      return add_by_cutting(layout, region, edit stack, count, edit plus, edit minus)
    }

    stack.swap(0, count - 1)
  }

  // Each further cutter takes away the parts that it has and no earlier one does.
  add_left_by_three(layout, region, stack[0], stack[1], stack[2], edit plus, edit minus)
  for at in 3..count {
    add_left(layout, stack[at], stack[..count][..at], edit stack[count..], edit minus, edit plus)
  }
}

// Takes out the last cutter, and adds what's left of each piece.
simd fn add_by_cutting<n>(
  layout: Layout,
  region: Vector<n>,
  edit stack: [Vector<n>],
  count: Size,
  edit plus: Tally<n>,
  edit minus: Tally<n>,
) {
  cutter = stack[count - 1]
  stack.edit_split(count - 1, (edit others, edit below) => {
    var cuts = Cutting<n>.new(layout, region, cutter)
    votes = cuts.votes(layout, others)
    while not cuts.is_done(layout) {
      piece = cuts.cut_along(layout, vectors.fewest_votes(votes, cuts.fields))
      add_left(layout, piece, others, edit below, edit plus, edit minus)
    }
  })
}

simd fn count_left<n>(
  layout: Layout,
  region: Vector<n>,
  cutters: [Vector<n>],
  edit stack: [Vector<n>],
) -> i128 {
  var plus = Tally<n>.new(), minus = Tally<n>.new()
  add_left(layout, region, cutters, edit stack, edit plus, edit minus)
  plus.total(layout) - minus.total(layout)
}

// If the cutters fall into two clusters that narrow different fields, then a part is uncovered just
// when each cluster misses it in its own fields, so the counts multiply. Otherwise this returns
// none.
simd fn by_clusters<n>(
  layout: Layout,
  region: Vector<n>,
  edit stack: [Vector<n>],
  count: Size,
) -> i128? {
  // The first cutter's cluster grows up from the start.
  var linked = narrowed(layout, region, stack[0]), in_cluster = 1, before = 0
  while before < in_cluster < count {
    before = in_cluster
    for at in before..count {
      fields = narrowed(layout, region, stack[at])
      if (fields & linked) == 0 { continue }
      linked |= fields
      stack.swap(at, in_cluster)
      in_cluster += 1
    }
  }

  if in_cluster == count { return none }

  // Each cluster's count has every combination of the other's fields as a factor.
  var in_linked = 1, in_others = 1
  for field in layout.fields {
    if ((linked >> field.last_byte()) & 1) != 0 {
      in_linked *= field.count(region)
    } else {
      in_others *= field.count(region)
    }
  }

  missed = count_left(layout, region, stack[..count][..in_cluster], edit stack[count..]) / in_others
  if missed == 0 { return 0 }
  missed
    * (count_left(layout, region, stack[..count][in_cluster..], edit stack[count..]) / in_linked)
}
