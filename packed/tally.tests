import random

// The last two layouts are just too large for floats, and far too large.
test "masks that are counted together have the parts that they do alone" {
  sizes: List<Int> = each(
    [5, 70, 9],
    [40, 30, 80, 12, 8],
    [300, 65, 3],
    List.filled(16, 8),
    List.filled(16, 9),
    List.filled(22, 7),
  )
  layout = (Layout.of(sizes) else panic("too many parts")).for_vectors()
  var rng = random.new(1), words = List<u64>(), expected: i128 = 0
  for _ in 0..100 {
    expect total(layout, words) == expected

    mask = layout.everything.map(bits => if rng.chance(0.8) { bits } else { bits & rng.next() })
    words.extend(mask)
    expected += layout.count_common(mask, mask)
  }
}

// A float that's too large to be exact is even, so every mask here but one has an odd number of
// parts. The layouts have 2^47.7 and 2^48.3 parts.
test "a batch of the largest masks is exact on both sides of the limit for floats" {
  sizes: List<Int> = each(List.filled(17, 7), List.filled(16, 7) + [11])
  layout = (Layout.of(sizes) else panic("too many parts")).for_vectors()
  var words = copy layout.everything
  words[0] &= ~u64(1)
  for _ in 1..batch { words.extend(layout.everything) }
  expect total(layout, words) == batch * layout.parts - layout.parts / 7
}
