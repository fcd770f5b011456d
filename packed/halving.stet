// Chooses where to divide a region that has a great many narrow cutters, such as a stock list.
//
// Taking out one of those only gets rid of the few that share its options, so doing that for each
// would go over all the others again and again. Each half of the region has about half of them.

import ./cover { Cover }
import ./cutting { Cutter }
import ./layout { Layout }

// Halving leaves a few more pieces, which isn't worth it for this many cutters or fewer.
const most_without_halving = 256

// How many cutters are looked at, and how many of those have to be wholly in each half.
const sample_size = 32
const fewest_in_half = 12

// The lower half has the region's earlier options in the field at that position.
pub data Halving { field: Int, lower: List<u64> }

// Whether neither half is empty.
pub spec fn Halving.divides(self, layout: Layout, region: [u64]) -> Bool {
  0 <= @field < layout.fields.size
    and layout.share_options(region, @lower)
    and layout.fields[@field].is_narrowed(region, @lower)
}

// Returns none if it's better to take out the last cutter, which has to be the largest. Every
// cutter has to overlap the region.
pub fn Halving.of(layout: Layout, masks: Cover, region: [u64], cutters: [Cutter]) -> Halving? {
  claim if result is some(half) and layout.fits(region) { half.divides(layout, region) }

  if cutters.size <= most_without_halving { return none }

  (field_at, middle) = try best_middle(layout, masks, cutters)
  field = layout.fields[field_at]
  var lower = copy region, later = List.filled(region.size, u64(0))
  field.each_option(region, option => if option >= middle { field.add(edit later, option) })
  field.remove(edit lower, later)
  Halving.at(layout, region, field_at, lower)
}

// The lower mask has to overlap the region, and lack one of its options in that field.
pub fn Halving.at(layout: Layout, region: [u64], field_at: Int, take lower: List<u64>) -> Halving {
  require lower.size == region.size
  claim if layout.fits(region) { result.divides(layout, region) }

  if not layout.overlap(region, lower) or layout.fields[field_at].contains(lower, region) {
    panic("neither half is empty")
  }

  Halving { field: field_at, lower }
}

// The position of the field that divides the cutters most evenly, and the upper half's first
// option. That never divides the largest cutter, since a broad one is better taken out whole.
fn best_middle(layout: Layout, masks: Cover, cutters: [Cutter]) -> (Int, Int)? {
  sample = List.filled_by(sample_size, step => cutters[step * cutters.size / sample_size].at)
  largest = masks.mask(cutters[cutters.size - 1].at)
  var best: (Int, Int)? = none, needed = fewest_in_half
  for field_at, field in layout.fields {
    firsts = sample.map(at => field.first_option(masks.mask(at))).sorted()
    middle = firsts[sample_size / 2]
    if field.first_option(largest) < middle <= field.last_option(largest) { continue }

    in_lower = sample.count(at => field.last_option(masks.mask(at)) < middle)
    in_each = min(in_lower, firsts.count(first => first >= middle))
    if in_each >= needed { (best, needed) = ((field_at, middle), in_each + 1) }
  }

  best
}
