// Finds what's left of one mask, the region, when other masks, the cutters, are taken out of it.
//
// The cutters' masks stay where they are, in a cover. Each step only reorders a slice of Cutters so
// that the ones it needs come first, and passes those on.

import ./cover { Cover }
import ./layout { Field, Layout, contains }
import ./row_cutting
import ./rows

// So few cutters leave a list that a person may read. It's worth planning those cuts by their
// shares, which puts the largest pieces first.
const few_cutters = 4

// The position of a mask that overlaps the region, and the share of the region that it has. That
// number only guides the order of the work, so its rounding can't change which parts are left.
pub data Cutter { at: Int, share: F64 = 0.0 }

// The cutters' masks.
pub spec fn masks_of(masks: Cover, cutters: [Cutter]) -> List<List<u64>> {
  cutters.map(cutter => masks.masks().get(cutter.at) else [])
}

// Whether the region is a family's mask, and each cutter is one of the masks, and overlaps it.
pub spec fn can_cut(layout: Layout, masks: Cover, region: [u64], cutters: [Cutter]) -> Bool {
  layout.is_filled(region) and masks.width == region.size and every cutter in cutters {
    0 <= cutter.at < masks.size and layout.share_options(region, masks.masks()[cutter.at])
  }
}

// Adds separate masks to out, which have just the parts of the region that are in no cutter. It
// may stop early once out has as many as the limit.
// allow(may-not-terminate): each level has fewer cutters, and a region with fewer options.
pub fn add_uncovered(
  layout: Layout,
  masks: Cover,
  region: [u64],
  edit cutters: [Cutter],
  limit: Int,
  edit out: Cover,
) {
  if out.size >= limit { return }
  if cutters.is_empty() { return out.push(region) }
  if is_inside_one(masks, region, cutters) { return }
  if cutters.size > few_cutters and rows.can_hold(layout, layout.count(region), cutters.size) {
    return row_cutting.add_uncovered(layout, masks, region, cutters, limit, edit out)
  }

  cuts = plan_cuts(layout, masks, region, edit cutters)
  cut_out_last(layout, masks, region, edit cutters, cuts, (piece, edit remaining) => {
    add_uncovered(layout, masks, piece, edit remaining, limit, edit out)
  })
}

pub fn is_inside_one(masks: Cover, region: [u64], cutters: [Cutter]) -> Bool {
  cutters.any(cutter => contains(masks.mask(cutter.at), region))
}

// A field to cut along, and the sum of the cutters' shares of the region's options in it.
pub data Cut { field: Int, shares: F64 }

// Sets each cutter's share, moves the largest to the end, and returns the cuts that take that one
// out. The fields where the cutters are narrowest come first, since a cut there passes through the
// fewest of them.
pub fn plan_cuts(layout: Layout, masks: Cover, region: [u64], edit cutters: [Cutter]) -> List<Cut> {
  require cutters.size > 0

  var cuts = List<Cut>()
  for edit cutter in cutters { cutter.share = 1.0 }
  for at, field in layout.fields {
    available = field.count(region)
    if available == 1 { continue }  // Every cutter has that option.
    per_option = 1.0 / F64(available)
    var shares = 0.0
    for edit cutter in cutters {
      share = F64(field.count_common(region, masks.mask(cutter.at))) * per_option
      cutter.share *= share
      shares += share
    }

    cuts.push(Cut { field: at, shares })
  }

  largest = cutters.find_max_by(cutter => cutter.share) else panic("there's a cutter")
  mask = masks.mask(cutters[largest].at)
  cutters.swap(largest, cutters.size - 1)
  cuts.retain(cut => not layout.fields[cut.field].contains(mask, region))
  cuts.sort_by(cut => cut.shares)
  cuts
}

// Takes the last cutter out of the region, which leaves a piece for each cut. Calls visit with each
// piece and the other cutters that overlap it. A piece is outside the cutter in its own field and
// inside it in those of the earlier cuts, so no two pieces overlap.
pub fn cut_out_last(
  layout: Layout,
  masks: Cover,
  region: [u64],
  edit cutters: [Cutter],
  cuts: [Cut],
  visit: fn([u64], edit [Cutter]),
) {
  var remaining = cutters.size - 1, inside = copy region, piece = copy region
  mask = masks.mask(cutters[remaining].at)
  for cut in cuts {
    field = layout.fields[cut.field]
    piece.copy_from(inside)
    field.remove(edit piece, mask)
    overlapping =
      move_to_front(masks, edit cutters[..remaining], other => field.count_common(other, piece) > 0)
    visit(piece, edit cutters[..overlapping])

    field.remove(edit inside, piece)
    remaining = move_to_front(
      masks,
      edit cutters[..remaining],
      other => field.count_common(other, inside) > 0,
    )
  }
}

// Puts first the cutters whose masks pass the test, and counts them.
pub inline fn move_to_front(
  masks: Cover,
  edit cutters: [Cutter],
  passes: fn([u64]) -> Bool,
) -> Int {
  var kept = 0
  for at in 0..cutters.size {
    is_kept = passes(masks.mask(cutters[at].at))

    // Swapping every time saves a branch that can't be predicted.
    cutters.swap(kept, at)
    kept += Int(is_kept)
  }

  kept
}
