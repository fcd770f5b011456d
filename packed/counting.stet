// Counts the parts of a region that are in no cutter, without keeping the masks that hold them.
//
// There are four ways to turn that into smaller problems of the same kind. Each is exact, so the
// choice between them only affects the time.

import ./cover { Cover }
import ./cutting { Cutter }
import ./halving { Halving }
import ./layout { Layout }
import ./vector_counting
import ./vectors

// Subtracting overlaps beats cutting until the average part is in about this many cutters.
pub const most_layers_to_subtract = 2.0

// It also compares every pair of cutters, so more than this many are divided by cutting first.
const most_cutters_to_subtract = 1000

// With no more than this many cutters, choosing a way takes longer than it saves.
const few_cutters = 5

// Every cutter has to overlap the region.
// allow(may-not-terminate): each level has fewer cutters.
pub fn count_uncovered(
  layout: Layout,
  masks: Cover,
  region: [u64],
  edit cutters: [Cutter],
) -> i128 {
  if cutters.is_empty() { return layout.count(region) }
  if cutting.is_inside_one(masks, region, cutters) { return 0 }
  parts = layout.count(region)
  if cutters is [only] {
    return parts - layout.count_common(region, masks.mask(only.at))
  }

  if vectors.can_hold(layout, parts, cutters.size) {
    return vector_counting.count_uncovered(layout, masks, region, cutters)
  }

  if cutters.size <= few_cutters {
    return parts - count_covered(layout, masks, region, edit cutters)
  }

  cuts = cutting.plan_cuts(layout, masks, region, edit cutters)
  if count_by_clusters(layout, masks, region, edit cutters) is some(uncovered) { return uncovered }
  if Halving.of(layout, masks, region, cutters) is some(half) {
    return count_halves(layout, masks, region, half, edit cutters)
  }

  layers = cutters.sum(cutter => cutter.share)
  if layers <= most_layers_to_subtract and cutters.size <= most_cutters_to_subtract {
    cutters.sort_by(cutter => -cutter.share)
    return parts - count_covered(layout, masks, region, edit cutters)
  }

  var uncovered: i128 = 0, remaining = cutters.size - 1, rest = copy region, piece = copy region
  cutter = masks.mask(cutters[remaining].at)
  for cut in cuts {
    cutting.cut_along(layout, cut.field, cutter, edit rest, edit piece)
    overlapping = cutting.move_sharing(layout, masks, cut.field, piece, edit cutters[..remaining])
    uncovered += count_uncovered(layout, masks, piece, edit cutters[..overlapping])
    remaining = cutting.move_sharing(layout, masks, cut.field, rest, edit cutters[..remaining])
  }

  uncovered
}

// allow(may-not-terminate): each half has fewer options than the region.
fn count_halves(
  layout: Layout,
  masks: Cover,
  region: [u64],
  half: Halving,
  edit cutters: [Cutter],
) -> i128 {
  var uncovered: i128 = 0, lower = copy region, upper = copy region
  cutting.cut_along(layout, half.field, half.lower, edit lower, edit upper)
  for piece in [lower, upper] {
    overlapping = cutting.move_sharing(layout, masks, half.field, piece, edit cutters)
    uncovered += count_uncovered(layout, masks, piece, edit cutters[..overlapping])
  }

  uncovered
}

// Adds up the parts that each cutter has and no earlier one does. This doesn't break the region
// into pieces, and only looks at the combinations of cutters that really share a part.
fn count_covered(layout: Layout, masks: Cover, region: [u64], edit cutters: [Cutter]) -> i128 {
  var covered: i128 = 0, common = copy region, useful = 0
  for rank in 0..cutters.size {
    for word, bits in masks.mask(cutters[rank].at) { common[word] = bits & region[word] }
    overlapping =
      cutting.move_to_front(masks, edit cutters[..useful], mask => layout.overlap(mask, common))
    added = count_uncovered(layout, masks, common, edit cutters[..overlapping])
    covered += added

    // A cutter that added nothing can't take anything more from the later ones.
    if added > 0 {
      cutters.swap(useful, rank)
      useful += 1
    }
  }

  covered
}

// If the cutters fall into two clusters that narrow different fields, then a part is uncovered just
// when each cluster misses it in its own fields, so the counts multiply. Otherwise this returns
// none. The last cutter stays last.
fn count_by_clusters(layout: Layout, masks: Cover, region: [u64], edit cutters: [Cutter]) -> i128? {
  // The last cutter's cluster grows down from the end. Of its members, those at done.. have had the
  // fields that they narrow added to linked.
  var linked = List.filled(region.size, u64(0)), start = cutters.size - 1, done = cutters.size
  while done > start {
    done -= 1
    mask = masks.mask(cutters[done].at)
    for field in layout.fields {
      if not field.contains(mask, region) { field.fill(edit linked) }
    }

    for at in reverse 0..start {
      if narrows(masks.mask(cutters[at].at), region, linked) {
        start -= 1
        cutters.swap(at, start)
      }
    }

    if start == 0 { return none }
  }

  // Each cluster's count has every combination of the other's fields as a factor.
  var in_linked: i128 = 1, in_others: i128 = 1
  for field in layout.fields {
    if field.count(linked) > 0 {
      in_linked *= field.count(region)
    } else {
      in_others *= field.count(region)
    }
  }

  missed_by_cluster = count_uncovered(layout, masks, region, edit cutters[start..]) / in_others
  if missed_by_cluster == 0 { return 0 }
  missed_by_cluster * (count_uncovered(layout, masks, region, edit cutters[..start]) / in_linked)
}

// Whether the mask lacks one of the region's options, among the given bits.
fn narrows(mask: [u64], region: [u64], among: [u64]) -> Bool {
  for word, bits in among {
    if (region[word] & ~mask[word] & bits) != 0 { return true }
  }

  false
}
