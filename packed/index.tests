import random

test "a tree of any depth finds what trying every mask does" {
  (size, searches) = (each(0, 1, 17, 129, 600), each(0, 50, 1000))
  layout = Layout.of([5, 70, 9]) else panic("too many parts")
  var rng = random.new(size), masks = Cover(layout.width(), is_separate: false)
  for _ in 0..size { masks.push(random_mask(layout, edit rng)) }

  tree = Index(layout, masks, searches)
  for _ in 0..50 {
    wanted = random_mask(layout, edit rng)
    var found = List<Int>()
    is_finished = tree.search(layout, wanted, (mask, at) => {
      found.push(at)
      mask == masks.mask(at)
    })

    expected = List.filled_by(size, at => at).filter(at => layout.overlap(wanted, masks.mask(at)))
    expect is_finished and found.sorted() == expected
    expect tree.search(layout, wanted, (_, _) => false) == expected.is_empty()
  }
}

fn random_mask(layout: Layout, edit rng: random.Rng) -> List<u64> {
  var mask = List.filled(layout.width(), u64(0))
  for field in layout.fields {
    length = rng.between(1, field.size / 2)
    from = rng.between(0, field.size - length)
    for option in from..from + length { field.add(edit mask, option) }
  }

  mask
}
