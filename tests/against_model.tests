// Compares each call with the same job done on lists of parts.
import ./model { World, is_one_family, listed, parts_of }

test "two families intersect, cover and merge as their parts do" (seed: u64) {
  var world = World(seed)
  for breadth in [0.0, 0.5, 0.8] {
    (a, in_a) = world.family(breadth)
    (b, in_b) = world.family(breadth)
    (in_both, in_either) = (in_a.intersection(in_b), in_a.union(in_b))
    expect a.count() == in_a.size
    expect a.covers(b) == in_a.has_all(in_b)
    expect (a.intersect(b) is none) == in_both.is_empty()
    if a.intersect(b) is some(both) { expect parts_of(both.to_range()) == in_both }
    expect (a.merge(b) is not none) == is_one_family(in_either)
    if a.merge(b) is some(either) { expect parts_of(either.to_range()) == in_either }
  }
}

test "a union has the parts of either range" (seed: u64) {
  var world = World(seed)
  (a, in_a) = world.range()
  (b, in_b) = world.range()
  expect parts_of(a.union(b)) == in_a.union(in_b)
  expect a.is_empty() == in_a.is_empty()
  for part in world.family(1.0).1 { expect a.has(part) == in_a.has(part) }
}

test "examples are different parts of the range, and there are enough" (seed: u64, limit: u8) {
  var world = World(seed)
  (range, parts) = world.range()
  examples = range.examples(limit)
  expect examples.size == min(Int(limit), parts.size)
  expect Set.of(examples).size == examples.size
  expect examples.all(part => parts.has(part))
}

test "an intersection has just the parts that both ranges have" (seed: u64) {
  var world = World(seed)
  (a, in_a) = world.range()
  (b, in_b) = world.range()
  both = a.intersect(b)
  expect parts_of(both) == in_a.intersection(in_b)
  expect both.families().all(family => family.count() > 0)
}
