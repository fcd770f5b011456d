// Counts the parts of a region that are in no cutter, without keeping the masks that hold them.

import ./cover { Cover }
import ./cutting { Cutter }
import ./layout { Layout }

pub fn count_uncovered(
  layout: Layout,
  masks: Cover,
  region: [u64],
  edit cutters: [Cutter],
) -> i128 {
  if cutters.is_empty() { return layout.count(region) }
  if cutting.is_inside_one(masks, region, cutters) { return 0 }

  cuts = cutting.plan_cuts(layout, masks, region, edit cutters)
  var uncovered: i128 = 0
  cutting.cut_out_last(layout, masks, region, edit cutters, cuts, (piece, edit remaining) => {
    uncovered += count_uncovered(layout, masks, piece, edit remaining)
  })

  uncovered
}
