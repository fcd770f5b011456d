// Does cutting.stet's job in rows.

import ./cover { Cover }
import ./cutting { Cutter }
import ./layout { Layout }
import ./rows { Cutting, Row }

// rows.can_hold has to allow it. Every cutter has to overlap the region, and none can have all of
// it.
pub fn add_uncovered(
  layout: Layout,
  masks: Cover,
  region: [u64],
  cutters: [Cutter],
  limit: Int,
  edit out: Cover,
) {
  match layout.width() {
    2 => add_in_rows<2>(layout, masks, region, cutters, limit, edit out)
    4 => add_in_rows<4>(layout, masks, region, cutters, limit, edit out)
    else => add_in_rows<8>(layout, masks, region, cutters, limit, edit out)
  }
}

simd fn add_in_rows<n>(
  layout: Layout,
  masks: Cover,
  mask: [u64],
  cutters: [Cutter],
  limit: Int,
  edit out: Cover,
) {
  region = rows.row_of<n>(mask)
  var stack = rows.stack_of(masks, region, cutters.size, at => cutters[at].at)
  add_pieces(layout, region, edit stack, cutters.size, limit, edit out)
}

// The stack starts with a count of cutters, which lie inside the region. The rest of it is for the
// levels below.
// allow(may-not-terminate): each level has fewer cutters.
simd fn add_pieces<n>(
  layout: Layout,
  region: Row<n>,
  edit stack: [Row<n>],
  count: Size,
  limit: Int,
  edit out: Cover,
) {
  if out.size >= limit { return }
  if not rows.has_room(stack, count) {
    var larger = rows.with_room(stack[..count])
    return add_pieces(layout, region, edit larger, count, limit, edit out)
  }

  _ = rows.choose_cutter(layout, region, edit stack[..count])
  cutter = stack[count - 1]
  stack.edit_split(count - 1, (edit others, edit below) => {
    var cuts = Cutting<n>.new(layout, region, cutter)
    votes = cuts.votes(layout, others)
    while not cuts.is_done(layout) {
      piece = cuts.cut_along(layout, rows.fewest_votes(votes, cuts.fields))
      match rows.clip(layout, piece, others, edit below) {
        -1 => {}
        0 => out.push(piece)
        1 => add_around(layout, piece, below[0], edit out)
        remaining => add_pieces(layout, piece, edit below, remaining, limit, edit out)
      }
    }
  })
}

// With one cutter, every order of the fields leaves as many pieces.
inline fn add_around<n>(layout: Layout, region: Row<n>, cutter: Row<n>, edit out: Cover) {
  var cuts = Cutting<n>.new(layout, region, cutter)
  while not cuts.is_done(layout) {
    out.push(cuts.cut_along(layout, cuts.fields.trailing_zeros()))
  }
}
