// Masks of two fields, each with one option of the first and all of the second.
fn of_kinds(layout: Layout, kinds: [Int]) -> Blocks {
  var masks = Cover(layout.width(), is_separate: false)
  for kind in kinds {
    var mask = copy layout.everything
    layout.fields[0].keep(edit mask, :run(kind, kind + 1))
    masks.push(mask)
  }

  Blocks.of(masks)
}

test "an intersection is given up just if it has too many pairs, however the shards share them" {
  layout = Layout.of([4, 2]) else panic("too many parts")
  sizes = each([20, 20, 20, 20], [90, 7, 7, 7], [7, 60, 7, 50])
  masks = of_kinds(layout, [0, 1, 2, 3].flat_map(kind => List.filled(sizes[kind], kind)))
  pairs = sizes.sum(size => size * size)
  expect intersect(layout, masks, masks, pairs)?.stored_size() == pairs
  expect intersect(layout, masks, masks, pairs - 1) is none
}
