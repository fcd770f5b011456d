// The terms and lemmas that cutting.stet's proofs need.

part of cutting

// Whether both have the same masks, in any order.
spec fn is_reordering(a: [Cutter], b: [Cutter]) -> Bool {
  a.size == b.size and are_among(a, b) and are_among(b, a)
}

spec fn are_among(some_cutters: [Cutter], all: [Cutter]) -> Bool {
  every cutter in some_cutters {
    any other in all { other.at == cutter.at }
  }
}

proof fn start_is_reordered(before: [Cutter], after: [Cutter], count: Int) {
  require 0 <= count <= before.size, after.size == before.size
  require is_reordering(after[..count], before[..count])
  require every at in count..before.size { after[at].at == before[at].at }
  claim is_reordering(after, before)
}

spec fn has_choice(field: Field, region: [u64]) -> Bool {
  bits.count_shared(region, region, field.start, field.end()) != 1
}

spec fn are_distinct(cuts: [Cut]) -> Bool { cuts.all_distinct(cut => cut.field) }

// Whether there's one cut for each of the first so many fields where the region has a choice.
spec fn are_choices(layout: Layout, region: [u64], cuts: [Cut], count: Int) -> Bool {
  are_distinct(cuts)
    and (every cut in cuts { 0 <= cut.field < count })
    and every at, field in layout.fields {
      if at < count and has_choice(field, region) {
        any cut in cuts { cut.field == at }
      }
    }
}

// Whether there's one cut for each field that the cutter narrows, and no other.
spec fn are_planned(layout: Layout, region: [u64], cutter: [u64], cuts: [Cut]) -> Bool {
  are_distinct(cuts)
    and (every cut in cuts { 0 <= cut.field < layout.fields.size })
    and every at, field in layout.fields {
      field.is_narrowed(region, cutter) == any cut in cuts { cut.field == at }
    }
}

proof fn plan_goes_on(layout: Layout, whole: [u64], cutter: [u64], rest: [u64], cuts: [Cut]) {
  require cuts.size > 0, are_planned(layout, whole, cutter, cuts)
  require every other in layout.fields {
    other.is_narrowed(rest, cutter)
      == (other != layout.fields[cuts[0].field] and other.is_narrowed(whole, cutter))
  }

  claim are_planned(layout, rest, cutter, cuts[1..])
}

// Whether these are all the cutters that the job needs for the rest.
spec fn are_all_for(job: Job, masks: Cover, rest: [u64], cutters: [Cutter]) -> Bool {
  can_cut(job.layout, masks, rest, cutters)
    and are_clipped(job.layout, rest, job.others, masks_of(masks, cutters))
}

// Like can_cut, but a cutter may miss the region in the field at that position.
spec fn can_cut_besides(
  layout: Layout,
  masks: Cover,
  field_at: Int,
  region: [u64],
  cutters: [Cutter],
) -> Bool {
  layout.is_filled(region)
    and masks.width == region.size
    and 0 <= field_at < layout.fields.size
    and every cutter in cutters {
      0 <= cutter.at < masks.size and every field in layout.fields {
        field == layout.fields[field_at] or field.is_shared(region, masks.masks()[cutter.at])
      }
    }
}

proof fn inside_one(layout: Layout, masks: Cover, region: [u64], cutters: [Cutter]) {
  require can_cut(layout, masks, region, cutters)
  claim if any cutter in cutters { is_within(region, masks.masks()[cutter.at]) } {
    every part: Variant {
      not is_left(layout.fields, region, masks_of(masks, cutters), part)
    }
  }
}

proof fn same_masks(layout: Layout, masks: Cover, a: [Cutter], b: [Cutter]) {
  require is_reordering(a, b)
  claim every part: Variant {
    meaning.any_holds(layout.fields, masks_of(masks, a), part)
      == meaning.any_holds(layout.fields, masks_of(masks, b), part)
  }
}

proof fn last_is_split_off(
  layout: Layout,
  masks: Cover,
  region: [u64],
  before: [Cutter],
  after: [Cutter],
) {
  require can_cut(layout, masks, region, before), is_reordering(after, before), after.size > 0

  spec others = masks_of(masks, after[..after.size - 1])
  claim can_cut(layout, masks, region, after)
  claim pieces.are_split(
    layout,
    masks_of(masks, before),
    masks_of(masks, after)[after.size - 1],
    others,
  )

  same_masks(layout, masks, after, before)
}

proof fn sharing_is_clipping(
  layout: Layout,
  masks: Cover,
  field_at: Int,
  piece: [u64],
  before: [Cutter],
  after: [Cutter],
  count: Int,
) {
  require can_cut_besides(layout, masks, field_at, piece, before)
  require is_reordering(after, before), 0 <= count <= after.size
  require every at, cutter in after {
    if masks.masks().get(cutter.at) is some(mask) {
      layout.fields[field_at].is_shared(piece, mask) == (at < count)
    }
  }

  claim can_cut(layout, masks, piece, after[..count])
  claim are_clipped(layout, piece, masks_of(masks, before), masks_of(masks, after[..count]))

  same_masks(layout, masks, after, before)
  all = masks_of(masks, after)
  prove every at in count..after.size {
    every part: Variant {
      not (layout.holds(piece, part) and layout.holds(all[at], part))
    }
  }

  prove masks_of(masks, after[..count]) == all[..count]
}

// The cutters of a whole are enough for some of it that only differs in one field.
proof fn cutters_still_do(
  job: Job,
  masks: Cover,
  field_at: Int,
  whole: [u64],
  piece: [u64],
  cutters: [Cutter],
) {
  spec layout = job.layout

  require are_all_for(job, masks, whole, cutters), 0 <= field_at < layout.fields.size
  require layout.is_filled(piece), pieces.is_rest(layout, whole, piece)
  require pieces.agree_besides(layout, layout.fields[field_at], whole, piece)

  claim can_cut_besides(layout, masks, field_at, piece, cutters)
  claim every part: Variant {
    is_left(layout.fields, piece, masks_of(masks, cutters), part)
      == is_left(layout.fields, piece, job.others, part)
  }
}
