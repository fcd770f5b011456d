// Says what it means to add the pieces that are left of a region to a cover. Only proofs use this.

import ./bits { has }
import ./cover { Cover }
import ./layout { Field, Layout }
import ./meaning { Variant, is_left, times }

// Whether the cover has kept its masks, and gained separate ones with just the parts of the region
// that are in no cutter. If it has reached the limit, some of those parts may be missing.
pub spec fn are_added(
  layout: Layout,
  region: [u64],
  cutters: [List<u64>],
  limit: Int,
  before: Cover,
  after: Cover,
) -> Bool {
  has_grown(layout, before, after) and every part: Variant {
    is_gained(layout, part, is_left(layout.fields, region, cutters, part), limit, before, after)
  }
}

// None of the new masks has an empty field.
pub spec fn has_grown(layout: Layout, before: Cover, after: Cover) -> Bool {
  before.masks().is_prefix_of(after.masks())
    and every at in before.size..after.size { layout.is_filled(after.masks()[at]) }
}

pub spec fn is_gained(
  layout: Layout,
  part: Variant,
  is_due: Bool,
  limit: Int,
  before: Cover,
  after: Cover,
) -> Bool {
  gained = times(layout.fields, after.masks(), part) - times(layout.fields, before.masks(), part)
  gained == Int(is_due) or (gained == 0 and after.size >= limit)
}

// Whether the clipped masks all overlap the region, and leave just what the cutters do of it.
pub spec fn are_clipped(
  layout: Layout,
  region: [u64],
  cutters: [List<u64>],
  clipped: [List<u64>],
) -> Bool {
  (every mask in clipped { layout.share_options(region, mask) }) and every part: Variant {
    is_left(layout.fields, region, clipped, part) == is_left(layout.fields, region, cutters, part)
  }
}

// Whether the piece and the rest divide the whole between them, and the piece is outside the
// cutter.
pub spec fn is_cut_off(
  layout: Layout,
  whole: [u64],
  cutter: [u64],
  piece: [u64],
  rest: [u64],
) -> Bool {
  layout.is_filled(piece) and every part: Variant {
    Int(layout.holds(piece, part)) + Int(layout.holds(rest, part)) == Int(layout.holds(whole, part))
      and not (layout.holds(piece, part) and layout.holds(cutter, part))
  }
}

// Whether two masks have the same options in every field but one.
pub spec fn agree_besides(layout: Layout, field: Field, a: [u64], b: [u64]) -> Bool {
  every other in layout.fields {
    other == field or every bit in other.start..other.end() { has(a, bit) == has(b, bit) }
  }
}

// Whether the piece is cut off in this field, which leaves the cutter one fewer to narrow.
pub spec fn is_cut_along(
  layout: Layout,
  field: Field,
  whole: [u64],
  cutter: [u64],
  piece: [u64],
  rest: [u64],
) -> Bool {
  is_cut_off(layout, whole, cutter, piece, rest)
    and layout.fits(rest)
    and layout.share_options(rest, cutter)
    and agree_besides(layout, field, whole, piece)
    and agree_besides(layout, field, whole, rest)
    and every other in layout.fields {
      other.is_narrowed(rest, cutter) == (other != field and other.is_narrowed(whole, cutter))
    }
}

// In one field, the piece gets the options that the cutter lacks, and the rest gets the others.
pub proof fn cut_along(
  layout: Layout,
  field: Field,
  whole: [u64],
  cutter: [u64],
  piece: [u64],
  rest: [u64],
) {
  require layout.fields.has(field), layout.fits(whole), layout.share_options(whole, cutter)
  require field.is_narrowed(whole, cutter), piece.size == whole.size, rest.size == whole.size
  require every bit in 0..64 * whole.size {
    has(piece, bit) == (has(whole, bit) and not (field.owns(bit) and has(cutter, bit)))
      and has(rest, bit) == (has(whole, bit) and (has(cutter, bit) or not field.owns(bit)))
  }

  claim is_cut_along(layout, field, whole, cutter, piece, rest)

  at = layout.fields.find(field) else 0
  prove every other in 0..layout.fields.size {
    other == at
      or layout.fields[other].end() <= field.start
      or field.end() <= layout.fields[other].start
  }

  prove every other in layout.fields { other.is_shared(piece, piece) }
  prove every part: Variant {
    Int(layout.holds(piece, part)) + Int(layout.holds(rest, part)) == Int(layout.holds(whole, part))
      and not (layout.holds(piece, part) and layout.holds(cutter, part))
  }
}

// Once a cutter narrows no field, it has all of the region.
pub proof fn nothing_is_left(layout: Layout, region: [u64], cutter: [u64]) {
  require every field in layout.fields { not field.is_narrowed(region, cutter) }
  claim every part: Variant {
    if layout.holds(region, part) { layout.holds(cutter, part) }
  }
}

pub proof fn region_is_added(
  layout: Layout,
  region: [u64],
  limit: Int,
  before: Cover,
  after: Cover,
) {
  require layout.is_filled(region), after.masks() == before.masks() + [region]
  claim are_added(layout, region, [], limit, before, after)
}

// Whether every part of the rest is in the region.
pub spec fn is_rest(layout: Layout, region: [u64], rest: [u64]) -> Bool {
  every part: Variant {
    if layout.holds(rest, part) { layout.holds(region, part) }
  }
}

// Whether the cutters have just the parts that the one and the others do.
pub spec fn are_split(
  layout: Layout,
  cutters: [List<u64>],
  one: [u64],
  others: [List<u64>],
) -> Bool {
  every part: Variant {
    meaning.any_holds(layout.fields, cutters, part)
      == (layout.holds(one, part) or meaning.any_holds(layout.fields, others, part))
  }
}

// Taking one of a region's cutters out of it, and the others out of each piece that's left.
pub spec data Job {
  layout: Layout,
  region: List<u64>,
  cutters: List<List<u64>>,
  cutter: List<u64>,
  others: List<List<u64>>,
  limit: Int,
  start: Cover,
}

// Whether all that's left of the region has been added, apart from what's in the rest.
pub spec fn Job.is_down_to(self, rest: [u64], out: Cover) -> Bool {
  are_split(@layout, @cutters, @cutter, @others)
    and is_rest(@layout, @region, rest)
    and has_grown(@layout, @start, out)
    and every part: Variant {
      is_due = is_left(@layout.fields, @region, @cutters, part) and not @layout.holds(rest, part)
      is_gained(@layout, part, is_due, @limit, @start, out)
    }
}

pub proof fn piece_is_added(
  job: Job,
  whole: [u64],
  piece: [u64],
  rest: [u64],
  before: Cover,
  after: Cover,
) {
  require job.is_down_to(whole, before), is_cut_off(job.layout, whole, job.cutter, piece, rest)
  require are_added(job.layout, piece, job.others, job.limit, before, after)
  claim job.is_down_to(rest, after)
}

pub proof fn job_is_done(job: Job, rest: [u64], out: Cover) {
  require job.is_down_to(rest, out), is_rest(job.layout, job.cutter, rest)
  claim are_added(job.layout, job.region, job.cutters, job.limit, job.start, out)
}

pub proof fn last_is_split_off(layout: Layout, cutters: [List<u64>], reordered: [List<u64>]) {
  require is_permutation(reordered, cutters), reordered.size > 0
  claim cutters.has(reordered[reordered.size - 1])
  claim are_split(layout, cutters, reordered[reordered.size - 1], reordered[..reordered.size - 1])
}

pub proof fn all_are_clipped(
  layout: Layout,
  region: [u64],
  cutters: [List<u64>],
  clipped: [List<u64>],
) {
  require clipped.size == cutters.size,
    every cutter in cutters { layout.share_options(region, cutter) }
  require every at in 0..cutters.size { clipped[at] == bits.common(region, cutters[at]) }
  claim are_clipped(layout, region, cutters, clipped)

  prove every part: Variant {
    every at in 0..cutters.size {
      layout.holds(clipped[at], part)
        == (layout.holds(region, part) and layout.holds(cutters[at], part))
    }
  }
}
