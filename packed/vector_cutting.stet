// Does cutting.stet's job in vectors.

import ./cover { Cover }
import ./cutting { Cutter, can_cut, masks_of }
import ./layout { Layout }
import ./pieces { Job, are_added }
import ./vectors { Cutting, Vector }

// vectors.can_hold has to allow it. Every cutter has to overlap the region, and none can have all
// of it.
pub fn add_uncovered(
  layout: Layout,
  masks: Cover,
  region: [u64],
  cutters: [Cutter],
  limit: Int,
  edit out: Cover,
) {
  claim if layout.is_for_vectors() and can_cut(layout, masks, region, cutters) {
    are_added(layout, region, masks_of(masks, cutters), limit, old out, out)
  }

  match layout.width() {
    2 => add_in_vectors<2>(layout, masks, region, cutters, limit, edit out)
    4 => add_in_vectors<4>(layout, masks, region, cutters, limit, edit out)
    else => add_in_vectors<8>(layout, masks, region, cutters, limit, edit out)
  }
}

simd fn add_in_vectors<n>(
  layout: Layout,
  masks: Cover,
  mask: [u64],
  cutters: [Cutter],
  limit: Int,
  edit out: Cover,
) {
  spec is_usable = layout.is_for_vectors() and can_cut(layout, masks, mask, cutters)
  claim if is_usable {
    are_added(layout, mask, masks_of(masks, cutters), limit, old out, out)
  }

  region = vectors.vector_of<n>(mask)
  var stack = vectors.stack_of(masks, region, cutters.size, at => cutters[at].at)
  proof if is_usable {
    pieces.all_are_clipped(layout, mask, masks_of(masks, cutters), stack[..cutters.size])
  }

  add_pieces(layout, region, edit stack, cutters.size, limit, edit out)
}

// The stack starts with a count of cutters, which lie inside the region. The rest of it is for the
// levels below.
// allow(may-not-terminate): each level has fewer cutters.
simd fn add_pieces<n>(
  layout: Layout,
  region: Vector<n>,
  edit stack: [Vector<n>],
  count: Size,
  limit: Int,
  edit out: Cover,
) {
  spec cutters = (old stack).first_items(count)
  spec is_usable = layout.is_for_vectors()
    and layout.is_filled(region)
    and count <= old stack.size
    and every cutter in cutters { layout.share_options(region, cutter) }
  claim if is_usable { are_added(layout, region, cutters, limit, old out, out) }

  if out.size >= limit { return }
  if not vectors.has_room(stack, count) {
    var larger = vectors.with_room(stack[..count])
    return add_pieces(layout, region, edit larger, count, limit, edit out)
  }

  _ = vectors.choose_cutter(layout, region, edit stack[..count])
  cutter = stack[count - 1]
  proof pieces.last_is_split_off(layout, cutters, stack[..count])
  stack.edit_split(count - 1, (edit others, edit below) => {
    spec job = Job { layout, region, cutters, cutter, others, limit, start: old out }
    var cuts = Cutting<n>.new(layout, region, cutter)
    votes = cuts.votes(layout, others)
    while not cuts.is_done(layout) {
      invariant if is_usable { cuts.is_sound(layout) and job.is_down_to(cuts.rest, out) }

      spec (whole, before) = (cuts.rest, out)
      piece = cuts.cut_along(layout, vectors.fewest_votes(votes, cuts.fields))
      add_left(layout, piece, others, edit below, limit, edit out)
      proof if is_usable {
        pieces.piece_is_added(job, whole, piece, cuts.rest, before, out)
      }
    }
  })
}

// Adds the parts of the piece that are in none of the cutters, which can lie anywhere.
inline fn add_left<n>(
  layout: Layout,
  piece: Vector<n>,
  cutters: [Vector<n>],
  edit stack: [Vector<n>],
  limit: Int,
  edit out: Cover,
) {
  spec is_usable = layout.is_for_vectors() and layout.is_filled(piece)
  claim if is_usable { are_added(layout, piece, cutters, limit, old out, out) }

  count = vectors.clip(layout, piece, cutters, edit stack)
  match count {
    -1 => return
    0 => out.push(piece)
    1 => add_around(layout, piece, stack[0], edit out)
    else => add_pieces(layout, piece, edit stack, count, limit, edit out)
  }
}

// With one cutter, every order of the fields leaves as many pieces.
inline fn add_around<n>(layout: Layout, region: Vector<n>, cutter: Vector<n>, edit out: Cover) {
  spec is_usable =
    layout.is_for_vectors() and layout.fits(region) and layout.share_options(region, cutter)
  spec limit = Int.max_value()
  claim if is_usable { are_added(layout, region, [cutter], limit, old out, out) }

  spec job = Job { layout, region, cutters: [cutter], cutter, others: [], limit, start: out }
  var cuts = Cutting<n>.new(layout, region, cutter)
  while not cuts.is_done(layout) {
    invariant if is_usable { cuts.is_sound(layout) and job.is_down_to(cuts.rest, out) }

    spec (whole, before) = (cuts.rest, out)
    piece = cuts.cut_along(layout, cuts.fields.trailing_zeros())
    out.push(piece)
    proof if is_usable {
      pieces.region_is_added(layout, piece, limit, before, out)
      pieces.piece_is_added(job, whole, piece, cuts.rest, before, out)
    }
  }
}
