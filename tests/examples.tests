// Asks for most of a range's parts, or more than it has. These tests would run past their limit on
// steps if every family's parts were gone through, so don't raise that.
import partmask { Range }
import random
import ../bench/draws { Draws }
import ../bench/numbering { numbered }
import ./model { listed }

test "asking for more examples than there are parts gives each part once, quickly" {
  var catalog = numbered([40, 30, 80, 8]), drawn = Draws {}
  examples = drawn.lines(catalog, 6000).examples(each(768_001, 1_000_000))
  expect examples.size == 768_000 and Set.of(examples).size == 768_000
}

// How a range comes to have thousands of families that add no part.
type Excess = overlapping | repeated | one_by_one | before_a_new_part

// The first attribute's last option is only in the family that has a new part.
fn with_excess(excess: Excess, sizes: [Int], edit drawn: Draws) -> Range {
  catalog = numbered([sizes[0] + 1] + sizes[1..])
  lines = drawn.lines(numbered(sizes), if excess is :repeated { 10 } else { 30_000 }).families()
  range = catalog.range_of(lines.map(line => line.choices()))
  match excess {
    :overlapping => range
    :repeated => catalog.union(List.filled(3000, range))
    :one_by_one => catalog.union(range.families().map(line => line.to_range()))
    :before_a_new_part => range.union(catalog.family([("a0", ["{sizes[0]}"])]).to_range())
  }
}

test "families that add no part don't slow the examples, however many are asked for" {
  var drawn = Draws {}
  sizes = each<List<Int>>([20, 15, 30, 8], [7, 7, 7, 7, 6, 5], [600, 15, 8])
  range = with_excess(each(Excess.all), sizes, edit drawn)
  count = Int(range.count())
  all = range.examples(count + 1)
  expect all.size == count and Set.of(all) == Set.of(range.page(0, count))
  for limit in [count, count - 1] { expect range.examples(limit) == all[..limit] }
}

test "examples are each family's first part, and then each family's others" (seed: u64) {
  var rng = random.new(seed), drawn = Draws { x: rng.between(1, 1_000_000) }
  catalog = numbered(List.filled_by(3, _ => rng.between(3, 12)))
  range = drawn.lines(catalog, rng.between(1, 300), fixed: rng.below(2))
  by_family = range.families().map(family => listed(family.choices()))
  in_order = Set.of(by_family.map(parts => parts[0]) + by_family.flat_map(parts => parts)).keys()
  limit = in_order.size + rng.between(-1, 1)
  expect range.examples(limit) == in_order.first_items(limit)
}
