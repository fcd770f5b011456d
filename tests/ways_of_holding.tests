// Checks the answers of ranges that are large enough to be held in other ways than as a list of
// their families: unlisted subtractions, stock lists, and merges of many blocks.
import partmask { Catalog, Part, Range }
import random
import ../bench/numbering { numbered, numbers }
import ./helpers { family_of }

// Product lines of a few kinds, which have a random half or more of each other attribute.
fn lines(catalog: Catalog, count: Size, edit rng: random.Rng) -> Range {
  catalog.range(List.filled_by(count, _ => {
    catalog.family(catalog.attributes().map(attribute => {
      size = if attribute.name == "a0" { 1 } else { rng.between(2, 3) }
      (attribute.name, rng.sample(numbers(0, 4), size))
    }))
  }))
}

fn any_part(catalog: Catalog, edit rng: random.Rng) -> Part {
  catalog.attributes().map(_ => "{rng.below(4)}")
}

// The last attribute makes the masks fit in a vector, or not.
fn catalog_of_fours() -> Catalog { numbered([4, 4, 4, 4, 4, 4, 4, each(4, 600)]) }

test "a subtraction whose families aren't kept answers as their list does" {
  catalog = catalog_of_fours()
  var rng = random.new(1)
  (a, b, c) =
    (lines(catalog, 50, edit rng), lines(catalog, 150, edit rng), lines(catalog, 20, edit rng))
  gaps = a.subtract(b)
  families = gaps.families()
  expect families.size > 2000 and gaps.family_count() == families.size
  expect gaps.count() == families.sum(family => family.count())
  expect gaps.count() == a.union(b).count() - b.count()
  expect gaps.count_outside(c) == a.count_outside(b.union(c))
  expect catalog.sole_sources([b, a])[1].count() == gaps.count()

  listed = catalog.range(families)
  for limit in [1, 700, families.size + 50] {
    expect gaps.examples(limit) == listed.examples(limit)
  }

  expect c.union(gaps).examples(100) == c.union(listed).examples(100)

  sole = catalog.sole_sources([c, a, b])[1]
  for _ in 0..300 {
    part = any_part(catalog, edit rng)
    expect gaps.has(part) == (a.has(part) and not b.has(part))
    expect sole.has(part) == (gaps.has(part) and not c.has(part))
  }
}

test "a stock list is sifted through a supplier that has many lines of each kind" {
  catalog = numbered([4, 4, 4, 4, 4, 4, 4, 4])
  var rng = random.new(2)
  supplier = lines(catalog, each(1, 130, 400), edit rng)
  parts = List.filled_by(1000, _ => any_part(catalog, edit rng))
  stock = catalog.range(parts.map(part => family_of(catalog, part)))

  lacking = Set.of(parts.filter(part => not supplier.has(part)))
  expect stock.count_outside(supplier) == lacking.size
  expect stock.subtract(supplier).examples(1000) == lacking.keys()
}

test "thousands of families are merged without gaining or losing a part" {
  catalog = catalog_of_fours()
  var rng = random.new(3)
  gaps = lines(catalog, 50, edit rng).subtract(lines(catalog, 150, edit rng))
  merged = gaps.merged()
  families = merged.families()
  expect 1500 < families.size < gaps.family_count()
  expect families.sum(family => family.count()) == gaps.count()
  expect merged.count_outside(gaps) == 0 and gaps.count_outside(merged) == 0
  expect catalog.range(families).merged().family_count() == families.size
}

test "a large result's sole sources are the same among any number of suppliers" {
  catalog = catalog_of_fours()
  var rng = random.new(4)
  (a, b) = (lines(catalog, 50, edit rng), lines(catalog, 150, edit rng))
  others = List.filled_by(each(63, 64), _ => lines(catalog, 1, edit rng))
  sole = catalog.sole_sources(others + [a.subtract(b)])
  expect sole[others.size].count() == a.count_outside(catalog.union(others + [b]))
}

// Lines with from one option of each attribute to the most.
fn scattered(catalog: Catalog, most: Int, edit rng: random.Rng) -> Range {
  catalog.range_of(List.filled_by(1500, _ => catalog.attributes().map(attribute => {
    size = rng.between(1, most)
    (attribute.name, rng.sample(attribute.options, size))
  })))
}

// This would run past the limit on a test's steps if it separated all the pairs of lines.
test "results are combined quickly even if their sources share a great many families" {
  catalog = numbered(List.filled(14, 2))
  var rng = random.new(5)
  stock = scattered(catalog, 1, edit rng)
  a = scattered(catalog, 2, edit rng).subtract(stock)
  b = scattered(catalog, 2, edit rng).subtract(stock)
  not_b = catalog.everything().to_range().subtract(b)
  both = match each(0..3) {
    0 => a.intersect(b)
    1 => a.subtract(not_b)
    else => catalog.sole_sources([a, not_b])[0]
  }

  expect both.families().sum(family => family.count()) == a.count() - a.count_outside(b)
}
