import random

// With few different keys, items that differ often have the same one.
test "the repeats are those that a search of the earlier items finds" (seed: u64) {
  var rng = random.new(seed)
  (items, different_keys) = (List.filled_by(rng.below(300), _ => rng.below(200)), each(3, 200))
  keys = items.map(item => u32(item % different_keys) *% 0x9e37_79b9)
  expected = List.filled_by(items.size, at => at).filter(at => items[..at].has(items[at]))
  expect repeated(keys, (a, b) => items[a] == items[b]) == expected
}
