// Finds the masks of a cover that overlap a given one, without trying them all.
//
// It's a binary tree. Each node has the hull of all the masks below it, so a search can skip every
// node whose hull it doesn't overlap.

import ./cover { Cover }
import ./hulls { Hull }
import ./layout { Field, Layout }
import ./vectors

// Putting a mask in one more level of the tree takes about as long as this many overlap tests.
const tests_per_level = 48

// How many of a node's masks are looked at to choose the field that divides it.
const sample_size = 16

// No more than this many masks are just tried in turn.
const most_without_tree = 128

// A node's masks are at from..to. Its first child follows it, and next is the node after all those
// below it.
type Node { from: Size, to: Size, next: Size }

pub type Index {
  nodes: List<Node>,
  hulls: Cover,          // One for each node.
  masks: Cover,          // The cover's masks, in the order of the leaves.
  positions: List<Int>,  // Where each of those is in the cover.
}

// The tree is only made as deep as the expected number of searches will pay for.
pub fn Index.new(layout: Layout, masks: Cover, searches: Size) -> Index {
  empty = Cover(masks.width, is_separate: false)
  if masks.size <= most_without_tree {
    return Index { nodes: [], hulls: empty, masks, positions: [] }
  }

  var index = Index { nodes: [], hulls: empty, masks: empty, positions: [] }
  var positions = List.filled_by(masks.size, at => at)
  leaf_size = tests_per_level * (masks.size / (searches + 1) + 1)
  index.add_tree(layout, masks, edit positions, leaf_size)
  index.positions = positions
  index
}

pub fn Index.size(self) -> Size { @masks.size }

// Calls visit with each mask that overlaps the wanted one and its position in the cover, until
// visit returns false. Returns whether it got to the end.
pub fn Index.search(self, layout: Layout, wanted: [u64], visit: fn([u64], Int) -> Bool) -> Bool {
  if @nodes.is_empty() { return @try_each(layout, wanted, 0, @masks.size, visit) }

  var at = 0
  while at < @nodes.size {
    node = @nodes[at]
    if not layout.overlap(wanted, @hulls.mask(at)) {
      at = node.next
      continue
    }

    at += 1
    is_leaf = node.next == at
    if is_leaf
        and not @try_each(
          layout,
          wanted,
          node.from,
          node.to,
          (mask, place) => visit(mask, @positions[place]),
        ) {
      return false
    }
  }

  true
}

// Searches the masks at from..to, and gives visit their positions here.
inline fn Index.try_each(
  self,
  layout: Layout,
  wanted: [u64],
  from: Int,
  to: Int,
  visit: fn([u64], Int) -> Bool,
) -> Bool {
  for start in from..to by 64 {
    var found = overlapping(
      layout,
      wanted,
      @masks.words[start * @masks.width..min(start + 64, to) * @masks.width],
    )
    while found != 0 {
      decreases found

      place = start + found.trailing_zeros()
      if not visit(@masks.mask(place), place) { return false }
      found &= found - 1
    }
  }

  true
}

// Has a bit for each of the masks that overlaps the wanted one. There can be up to 64, end to end.
simd fn overlapping(layout: Layout, wanted: [u64], words: [u64]) -> u64 {
  if layout.is_for_vectors() {
    return match wanted.size {
      2 => vectors.overlapping<2>(layout, wanted, words)
      4 => vectors.overlapping<4>(layout, wanted, words)
      else => vectors.overlapping<8>(layout, wanted, words)
    }
  }

  var found: u64 = 0
  for at, mask in words.chunks(wanted.size) { found |= u64(layout.overlap(wanted, mask)) << at }
  found
}

// allow(may-not-terminate): each level has half as many masks.
fn Index.add_tree(edit self, layout: Layout, masks: Cover, edit positions: [Int], leaf_size: Int) {
  var hull = Hull(masks.width)
  for position in positions { hull.add(masks.mask(position)) }

  at = @nodes.size
  @nodes.push(Node { from: @masks.size, to: @masks.size + positions.size, next: at + 1 })
  @hulls.push(hull.mask)
  if positions.size <= leaf_size {
    for position in positions { @masks.push(masks.mask(position)) }
    return
  }

  field = most_selective(layout, masks, positions, hull.mask)
  positions.sort_by_int(position => field.first_option(masks.mask(position)))
  half = positions.size / 2
  @add_tree(layout, masks, edit positions[..half], leaf_size)
  @add_tree(layout, masks, edit positions[half..], leaf_size)
  @nodes[at].next = @nodes.size
}

// The field where the masks have the smallest share of their hull's options. Sorting them by that
// one is likeliest to give the halves different hulls.
fn most_selective(layout: Layout, masks: Cover, positions: [Int], hull: [u64]) -> Field {
  step = positions.size.ceil_div(sample_size)
  layout.fields.min_by(field => {
    var options = 0
    for at in 0..positions.size by step {
      options += field.count_common(masks.mask(positions[at]), hull)
    }

    F64(options) / F64(field.count(hull))
  }) else panic("a layout has a field")
}
