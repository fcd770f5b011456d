// Compares each call with the same job done on lists of parts.
import partmask { Group, Part, Range }
import random
import ../bench/numbering { numbered, numbers }
import ./helpers { stock_of }
import ./model { World, has_once_each, in_catalog_order, is_one_family, listed, parts_of }
import ./painting { any_groups }

test "two families intersect, cover and merge as their parts do" (seed: u64) {
  var world = World(seed)
  for breadth in [0.0, 0.5, 0.8] {
    (a, in_a) = world.family(breadth)
    (b, in_b) = world.family(breadth)
    (in_both, in_either) = (in_a.intersection(in_b), in_a.union(in_b))
    expect a.count() == in_a.size
    expect a.covers(b) == in_a.has_all(in_b)
    expect (a.intersect(b) is none) == in_both.is_empty()
    if a.intersect(b) is some(both) { expect parts_of(both.to_range()) == in_both }
    expect (a.merge(b) is not none) == is_one_family(in_either)
    if a.merge(b) is some(either) { expect parts_of(either.to_range()) == in_either }
  }
}

test "a union has the parts of either range" (seed: u64) {
  var world = World(seed)
  (a, in_a) = world.range()
  (b, in_b) = world.range()
  expect parts_of(a.union(b)) == in_a.union(in_b)
  expect a.is_empty() == in_a.is_empty()
  for part in world.family(1.0).1 { expect a.has(part) == in_a.has(part) }
}

test "examples are different parts of the range, and there are enough" (seed: u64, limit: u8) {
  var world = World(seed)
  (range, parts) = world.range()
  examples = range.examples(limit)
  expect examples.size == min(Int(limit), parts.size)
  expect Set.of(examples).size == examples.size
  expect examples.all(part => parts.has(part))
}

test "an intersection has just the parts that both ranges have" (seed: u64) {
  var world = World(seed)
  (a, in_a) = world.range()
  (b, in_b) = world.range()
  both = a.intersect(b)
  expect parts_of(both) == in_a.intersection(in_b)
  expect both.families().all(family => family.count() > 0)
}

test "subtracting a family leaves at most a family for each attribute" (seed: u64) {
  var world = World(seed)
  (a, in_a) = world.family(0.7)
  (b, in_b) = world.family(0.3)
  expect has_once_each(a.subtract(b), in_a.difference(in_b))
  expect a.subtract(b).family_count() <= world.in_use.size
  expect a.subtract(b).families() == a.to_range().subtract(b.to_range()).families()
  if not in_a.has_any(in_b) { expect a.subtract(b).families() == [a] }
}

test "subtraction leaves separate families of precisely the uncovered parts" (seed: u64) {
  var world = World(seed)
  (a, in_a) = world.range()
  (b, in_b) = world.range()
  (all, in_all) = world.family(1.0)
  expect has_once_each(a.subtract(b), in_a.difference(in_b))
  expect has_once_each(all.to_range().subtract(b), in_all.difference(in_b))
  expect has_once_each(a.separated(), in_a)
  expect has_once_each(a.separated().intersect(b.separated()), in_a.intersection(in_b))
}

test "a sole source has the parts that nobody else has" (seed: u64) {
  var world = World(seed)
  count = world.rng.between(0, 4)
  suppliers = List.filled_by(count, _ => world.range())
  sole = world.catalog.sole_sources(suppliers.map(((range, _)) => range))
  expect sole.size == count
  for at, (_, parts) in suppliers {
    expected = parts.filter(part => suppliers.count(((_, others)) => others.has(part)) == 1)
    expect has_once_each(sole[at], expected)
  }
}

test "a part is counted once, however many families have it" (seed: u64) {
  var world = World(seed)
  (a, in_a) = world.range()
  (b, in_b) = world.range()
  (all, in_all) = world.family(1.0)
  expect a.count() == in_a.size
  expect a.count_outside(b) == in_a.difference(in_b).size
  expect all.to_range().count_outside(b) == in_all.difference(in_b).size

  // These would be wrong if a result were wrongly taken to be separate.
  (apart_a, apart_b) = (a.separated(), b.separated())
  expect apart_a.union(apart_b).count() == in_a.union(in_b).size
  for (left, right) in [(a, b), (a, apart_b), (apart_a, b), (apart_a, apart_b)] {
    expect left.intersect(right).count() == in_a.intersection(in_b).size
  }
}

test "merging adds no part and loses none, and leaves nothing to merge" (seed: u64) {
  var world = World(seed)
  (range, parts) = world.range()
  merged = range.merged()
  expect parts_of(merged) == parts and merged.count() == parts.size
  expect merged.family_count() <= range.family_count()
  expect not has_pair_to_merge(merged)

  separate = range.separated().merged()
  expect has_once_each(separate, parts)
  expect not has_pair_to_merge(separate)
}

// Family.merge is compared with the model above.
fn has_pair_to_merge(range: Range) -> Bool {
  families = range.families()
  for at, family in families {
    if families[..at].any(earlier => earlier.merge(family) is not none) { return true }
  }

  false
}

// Families that narrow only a few attributes fall into independent clusters, and overlap in many
// layers, so between them they need each way of counting.
test "broad families of many attributes are counted exactly" (seed: u64) {
  var rng = random.new(seed)
  sizes: List<Int> = [2, 2, 3, 2, 2, 2, 2, 3, 2]

  // One more attribute, which no family narrows, gives the masks each width.
  spare = each(1, 100, 300, 600)
  catalog = numbered(sizes + [spare])
  (attributes, size) = (List.filled_by(9, at => at), rng.between(6, 30))
  rules = List.filled_by(size, _ => {
    narrowed = rng.between(2, 3)
    rng.sample(attributes, narrowed).map(at => (at, "{rng.below(2)}"))
  })

  range = catalog.range(
    rules.map(rule => catalog.family(rule.map(((at, option)) => ("a{at}", List.filled(1, option)))))
  )
  all = listed(numbered(sizes).everything().choices())
  expected = all.count(part => rules.any(rule => rule.all(((at, option)) => part[at] == option)))
  expect range.count() == expected * spare
  expect catalog.everything().to_range().count_outside(range) == (all.size - expected) * spare
}

test "what a supplier lacks of a stock list is counted and listed exactly" (seed: u64) {
  var world = World(seed)
  (stock, in_stock) = world.stock()
  (supplier, sold) = world.range()
  lacking = in_stock.difference(sold)
  expect stock.count() == in_stock.size
  expect stock.count_outside(supplier) == lacking.size
  expect has_once_each(stock.subtract(supplier), lacking)
  expect stock.subtract(supplier).is_empty() == lacking.is_empty()
  expect Set.of(stock.examples(in_stock.size)) == in_stock
  for part in world.family(1.0).1 { expect stock.has(part) == in_stock.has(part) }
}

test "hundreds of narrow families and a few broad ones leave just the uncovered parts" (seed: u64) {
  var rng = random.new(seed)

  // Only 40 options of each attribute are used. The others make the masks too wide for a vector.
  catalog = numbered([40, if rng.chance(0.5) { 40 } else { 600 }])
  (size, broad) = (rng.between(250, 700), rng.below(3))
  sold = catalog.range_of(List.filled_by(size, at => ["a0", "a1"].map(name => {
    length = if at < broad { rng.between(5, 35) } else { rng.between(1, 2) }
    from = rng.between(0, 40 - length)
    ("{name}", numbers(from, from + length))
  })))

  wanted = catalog.family([("a1", numbers(0, 40))]).to_range()
  lacking = parts_of(wanted).difference(parts_of(sold))
  expect wanted.count_outside(sold) == lacking.size
  expect has_once_each(wanted.subtract(sold), lacking)
}

test "a breakdown counts each part in the row for its options" (seed: u64) {
  var world = World(seed)
  for (range, parts) in world.results() {
    count = world.rng.between(0, world.in_use.size)
    named = world.rng.sample(List.filled_by(world.in_use.size, at => at), count)
    expect range.breakdown(named.map(at => "a{at}")) == model.breakdown(parts, named)
    expect range.breakdown_by_groups(named.map(at => ("a{at}", List<Group>())))
      == model.breakdown(parts, named)
  }
}

test "a breakdown by groups counts each part in the one row that it fits" (seed: u64) {
  var world = World(seed)
  for (range, parts) in world.results() {
    count = world.rng.between(1, world.in_use.size)
    named = world.rng.sample(List.filled_by(world.in_use.size, at => at), count).map(at => {
      groups = any_groups(world.catalog.attributes()[at].options.size, edit world.rng)
      (at, groups.map(group => Group { name: "g{group[0]}", options: group.map(n => "{n}") }))
    })

    rows = range.breakdown_by_groups(named.map(((at, groups)) => ("a{at}", groups)))
    expect rows == model.breakdown_by_groups(parts.keys(), named)
    expect rows.sum(row => row.count) == parts.size
  }
}

test "page after page gives every part once, in order, and no other" (seed: u64) {
  var world = World(seed)
  for (range, parts) in world.results() {
    limit = world.rng.between(1 + parts.size / 8, parts.size + 1)
    var pages = List<Part>()
    for position in 0..parts.size by limit { pages.append(range.page(position, limit)) }
    expect pages == in_catalog_order(parts.keys())
    expect range.page(parts.size, limit).is_empty()
  }
}

test "a sample has enough different parts, in order, and only depends on the parts" (
  seed: u64,
  limit: u8,
) {
  var world = World(seed)
  for (range, parts) in world.results() {
    picked = range.sample(limit, 7)
    expect picked.size == min(Int(limit), parts.size) and picked.all(part => parts.has(part))
    expect picked == in_catalog_order(Set.of(picked).keys())
    expect picked == stock_of(world.catalog, parts.keys()).sample(limit, 7)
  }
}
