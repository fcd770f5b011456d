// Picks in a run or at even steps would be fair to each rank, but not to each set of them.
test "each set of three ranks in six is drawn as often" {
  var draws = Map<Text, Int>()
  for seed in -10_000..10_000 { draws.increment("{sample(6, 3, seed)}") }
  expect draws.size == 20 and draws.all((_, times) => 850 <= times <= 1150)
}

test "the highest and the lowest bits of a rank are both random" {
  count = each(i128(1) << 64, (i128(1) << 64) + 1, 3 * (i128(1) << 125), i128.max_value())
  chosen = sample(count, 3000, 1)
  expect 900 <= chosen.count(rank => rank < count / 3) <= 1100
  expect 1400 <= chosen.count(rank => rank % 2 == 0) <= 1600
}
