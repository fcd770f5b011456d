// Finds what's left of one mask, the region, when other masks, the cutters, are taken out of it.
//
// The cutters' masks stay where they are, in a cover. Each step only reorders a slice of Cutters so
// that the ones it needs come first, and passes those on.

part cutting_proofs

import ./bits { has, is_within }
import ./cover { Cover }
import ./halving { Halving }
import ./layout { Field, Layout, contains }
import ./meaning { Variant, is_left }
import ./pieces { Job, are_added, are_clipped }
import ./vector_cutting
import ./vectors

// So few cutters leave a list that a person may read. It's worth planning those cuts by their
// shares, which puts the largest pieces first.
const few_cutters = 4

// The position of a mask that overlaps the region, and the share of the region that it has. That
// number only guides the order of the work, so its rounding can't change which parts are left.
pub data Cutter { at: Int, share: F64 = 0.0 }

// The cutters' masks.
pub spec fn masks_of(masks: Cover, cutters: [Cutter]) -> List<List<u64>> {
  cutters.map(cutter => masks.masks().get(cutter.at) else [])
}

// Whether the region is a family's mask, and each cutter is one of the masks, and overlaps it.
pub spec fn can_cut(layout: Layout, masks: Cover, region: [u64], cutters: [Cutter]) -> Bool {
  layout.is_filled(region) and masks.width == region.size and every cutter in cutters {
    0 <= cutter.at < masks.size and layout.share_options(region, masks.masks()[cutter.at])
  }
}

// Separate masks, with the parts of one mask that aren't in another.
pub fn subtract(layout: Layout, region: [u64], cutter: [u64]) -> Cover {
  require cutter.size == region.size
  claim if layout.is_filled(region) {
    result.masks().all(mask => layout.is_filled(mask)) and every part: Variant {
      meaning.times(layout.fields, result.masks(), part)
        == Int(layout.holds(region, part) and not layout.holds(cutter, part))
    }
  }

  var masks = Cover(region.size, is_separate: true), out = Cover(region.size, is_separate: true)
  masks.push(cutter)
  var cutters: List<Cutter> = if layout.overlap(region, cutter) { [Cutter { at: 0 }] } else { [] }
  add_uncovered(layout, masks, region, edit cutters, Int.max_value(), edit out)
  out
}

// Adds separate masks to out, which have just the parts of the region that are in no cutter. It
// may stop early once out has as many as the limit.
// allow(may-not-terminate): each level has fewer cutters, and a region with fewer options.
pub fn add_uncovered(
  layout: Layout,
  masks: Cover,
  region: [u64],
  edit cutters: [Cutter],
  limit: Int,
  edit out: Cover,
) {
  spec is_usable = can_cut(layout, masks, region, old cutters)
  spec all = masks_of(masks, old cutters)
  claim if is_usable { are_added(layout, region, all, limit, old out, out) }
  claim is_reordering(cutters, old cutters)

  if out.size >= limit { return }
  if cutters.is_empty() {
    out.push(region)
    return
  }

  // A cutter that has all of the region leaves no part of it.
  proof if is_usable { inside_one(layout, masks, region, cutters) }
  if is_inside_one(masks, region, cutters) { return }
  if cutters.size > few_cutters and vectors.can_hold(layout, layout.count(region), cutters.size) {
    return vector_cutting.add_uncovered(layout, masks, region, cutters, limit, edit out)
  }

  cuts = plan_cuts(layout, masks, region, edit cutters)
  if Halving.of(layout, masks, region, cutters) is some(half) {
    proof same_masks(layout, masks, cutters, old cutters)
    return add_halves(layout, masks, region, half, edit cutters, limit, edit out)
  }

  var remaining = cutters.size - 1, rest = copy region, piece = copy region
  cutter = masks.mask(cutters[remaining].at)
  spec others = masks_of(masks, cutters[..remaining])
  spec job = Job { layout, region, cutters: all, cutter, others, limit, start: out }
  proof if is_usable {
    last_is_split_off(layout, masks, region, old cutters, cutters)
  }

  for done, cut in cuts {
    invariant if is_usable {
      job.is_down_to(rest, out)
        and are_planned(layout, rest, cutter, cuts[done..])
        and layout.share_options(rest, cutter)
        and are_all_for(job, masks, rest, cutters[..remaining])
    }

    spec (whole, before, earlier) = (rest, out, cutters)
    cut_along(layout, cut.field, cutter, edit rest, edit piece)
    proof if is_usable {
      plan_goes_on(layout, whole, cutter, rest, cuts[done..])
      cutters_still_do(job, masks, cut.field, whole, piece, cutters[..remaining])
      cutters_still_do(job, masks, cut.field, whole, rest, cutters[..remaining])
    }

    add_piece(layout, masks, cut.field, piece, edit cutters[..remaining], limit, edit out)
    proof if is_usable { pieces.piece_is_added(job, whole, piece, rest, before, out) }

    spec (later, count) = (cutters, remaining)
    remaining = move_sharing(layout, masks, cut.field, rest, edit cutters[..remaining])
    proof {
      start_is_reordered(earlier, later, count)
      start_is_reordered(later, cutters, count)
      same_masks(layout, masks, earlier[..count], later[..count])
    }
  }

  // The rest is now inside the cutter, so the pieces have had every uncovered part.
  proof if is_usable {
    pieces.nothing_is_left(layout, rest, cutter)
    pieces.job_is_done(job, rest, out)
  }
}

// Adds what's left of each half of the region.
// allow(may-not-terminate): each half has fewer options than the region.
fn add_halves(
  layout: Layout,
  masks: Cover,
  region: [u64],
  half: Halving,
  edit cutters: [Cutter],
  limit: Int,
  edit out: Cover,
) {
  spec is_usable = can_cut(layout, masks, region, old cutters) and half.divides(layout, region)
  claim if is_usable {
    are_added(layout, region, masks_of(masks, old cutters), limit, old out, out)
  }

  claim is_reordering(cutters, old cutters)

  var lower = copy region, upper = copy region
  cut_along(layout, half.field, half.lower, edit lower, edit upper)
  add_piece(layout, masks, half.field, lower, edit cutters, limit, edit out)
  proof same_masks(layout, masks, cutters, old cutters)
  add_piece(layout, masks, half.field, upper, edit cutters, limit, edit out)
}

// Adds what's left of a piece, which the cutters can only miss in the field at that position.
// allow(may-not-terminate): it has fewer cutters than its caller.
inline fn add_piece(
  layout: Layout,
  masks: Cover,
  field_at: Int,
  piece: [u64],
  edit cutters: [Cutter],
  limit: Int,
  edit out: Cover,
) {
  spec is_usable = can_cut_besides(layout, masks, field_at, piece, old cutters)
  claim if is_usable {
    are_added(layout, piece, masks_of(masks, old cutters), limit, old out, out)
  }

  claim is_reordering(cutters, old cutters)

  overlapping = move_sharing(layout, masks, field_at, piece, edit cutters)
  add_uncovered(layout, masks, piece, edit cutters[..overlapping], limit, edit out)
}

pub fn is_inside_one(masks: Cover, region: [u64], cutters: [Cutter]) -> Bool {
  cutters.any(cutter => contains(masks.mask(cutter.at), region))
}

// A field to cut along, and the sum of the cutters' shares of the region's options in it.
pub data Cut { field: Int, shares: F64 }

// Sets each cutter's share, moves the largest to the end, and returns the cuts that take that one
// out. The fields where the cutters are narrowest come first, since a cut there passes through the
// fewest of them.
pub fn plan_cuts(layout: Layout, masks: Cover, region: [u64], edit cutters: [Cutter]) -> List<Cut> {
  require cutters.size > 0
  claim is_reordering(cutters, old cutters)
  claim if can_cut(layout, masks, region, old cutters) {
    masks.masks().get(cutters[cutters.size - 1].at) is some(last)
      and are_planned(layout, region, last, result)
  }

  var cuts = List<Cut>()
  for edit cutter in cutters { cutter.share = 1.0 }
  for at, field in layout.fields {
    invariant are_choices(layout, region, cuts, at)

    available = field.count(region)
    if available == 1 { continue }  // Every cutter has that option.
    per_option = 1.0 / F64(available)
    var shares = 0.0
    for edit cutter in cutters {
      share = F64(field.count_common(region, masks.mask(cutter.at))) * per_option
      cutter.share *= share
      shares += share
    }

    cuts.push(Cut { field: at, shares })
  }

  largest = cutters.find_max_by(cutter => cutter.share) else panic("there's a cutter")
  mask = masks.mask(cutters[largest].at)
  cutters.swap(largest, cutters.size - 1)
  needed_cuts(layout, region, mask, cuts)
}

// The cuts along the fields that the cutter narrows, with the narrowest first.
fn needed_cuts(layout: Layout, region: [u64], cutter: [u64], take cuts: List<Cut>) -> List<Cut> {
  spec is_usable = layout.share_options(region, cutter)
    and are_choices(layout, region, old cuts, layout.fields.size)
  claim if is_usable { are_planned(layout, region, cutter, result) }

  prove every field in layout.fields {
    if field.is_shared(region, cutter) and field.is_narrowed(region, cutter) {
      has_choice(field, region)
    }
  } by {
    bits.counts_compare(region, cutter, field.start, field.end())
  }

  cuts.retain(cut => not layout.fields[cut.field].contains(cutter, region))
  prove if is_usable { are_planned(layout, region, cutter, cuts) }
  cuts.sort_by(cut => cut.shares)
  cuts
}

// Moves the options that the cutter lacks in one field from the rest to the piece. So a piece is
// outside the cutter in its own field and inside it in those of the earlier cuts, and no two
// overlap.
pub inline fn cut_along(
  layout: Layout,
  field_at: Int,
  cutter: [u64],
  edit rest: [u64],
  edit piece: [u64],
) {
  spec is_usable = layout.fits(old rest)
    and layout.share_options(old rest, cutter)
    and 0 <= field_at < layout.fields.size
    and layout.fields[field_at].is_narrowed(old rest, cutter)
  claim if is_usable {
    pieces.is_cut_along(layout, layout.fields[field_at], old rest, cutter, piece, rest)
  }

  field = layout.fields[field_at]
  piece.copy_from(rest)
  field.remove(edit piece, cutter)
  field.remove(edit rest, piece)
  proof if is_usable {
    pieces.cut_along(layout, field, old rest, cutter, piece, rest)
  }
}

// Puts first the cutters that overlap the piece, and counts them. They can only miss it in the
// field at that position.
pub inline fn move_sharing(
  layout: Layout,
  masks: Cover,
  field_at: Int,
  piece: [u64],
  edit cutters: [Cutter],
) -> Int {
  spec is_usable = can_cut_besides(layout, masks, field_at, piece, old cutters)
  claim is_reordering(cutters, old cutters) and 0 <= result <= cutters.size
  claim if is_usable {
    can_cut(layout, masks, piece, cutters[..result])
      and are_clipped(
        layout,
        piece,
        masks_of(masks, old cutters),
        masks_of(masks, cutters[..result]),
      )
  }

  field = layout.fields[field_at]
  count = move_to_front(masks, edit cutters, other => field.shares(piece, other))
  proof if is_usable {
    sharing_is_clipping(layout, masks, field_at, piece, old cutters, cutters, count)
  }

  count
}

// Puts first the cutters whose masks pass the test, and counts them.
pub inline fn move_to_front(
  masks: Cover,
  edit cutters: [Cutter],
  passes: fn([u64]) -> Bool,
) -> Int {
  claim is_permutation(cutters, old cutters) and 0 <= result <= cutters.size
  claim every at, cutter in cutters {
    if masks.masks().get(cutter.at) is some(mask) { passes(mask) == (at < result) }
  }

  var kept = 0
  for at in 0..cutters.size {
    // Those that failed the test are between kept and at, so swapping one of them does no harm.
    invariant every done in 0..at {
      if masks.masks().get(cutters[done].at) is some(mask) { passes(mask) == (done < kept) }
    }

    is_kept = passes(masks.mask(cutters[at].at))

    // Swapping every time saves a branch that can't be predicted.
    cutters.swap(kept, at)
    kept += Int(is_kept)
  }

  kept
}
