import sim
import ../bench/numbering { numbered, numbers }
import ./helpers { acme, family_of, panics, readme_bolts, spec_bolts, zinc }

test "the first examples come from different families" {
  catalog = spec_bolts()
  range =
    catalog.range([catalog.family([("thread", ["M6"])]), catalog.family([("finish", ["black"])])])
  expect range.examples(3) == [["M6", "8", "plain"], ["M3", "8", "black"], ["M6", "8", "zinc"]]
  expect range.examples(0).is_empty()
  expect range.examples(1 << 56).size == 72
}

test "a union keeps every range's families in order, even those that it has already" {
  all = acme().catalog.union([acme(), zinc(), acme()])
  expect all.count() == 28 and all.family_count() == 5
  expect all.families() == acme().families() + zinc().families() + acme().families()
}

test "a union of no ranges is empty" {
  empty = readme_bolts().union([])
  expect empty.is_empty() and empty.count() == 0 and empty.families().is_empty()
}

test "a supplier that lists a part twice is one source of it, but two equal suppliers are two" {
  catalog = readme_bolts()
  sole = catalog.sole_sources([acme().union(acme()), zinc()])
  expect sole.map(range => range.count()) == [16, 2]
  expect sole[1].page(0, 5).map(part => part.join(" ")) == ["M8 30 zinc", "M8 40 zinc"]
  expect catalog.sole_sources([acme(), acme(), zinc()]).map(range => range.count()) == [0, 0, 2]
}

test "examples of a trillion parts don't wait for the rest" {
  examples = numbered([1000, 1000, 1000, 1000]).everything().to_range().examples(2)
  expect examples == [["0", "0", "0", "0"], ["0", "0", "0", "1"]]
}

test "counts are exact to the last part in the largest catalog" {
  catalog = numbered(List.filled(126, 2))
  any_one = catalog.range(List.filled_by(126, at => catalog.family([("a{at}", ["1"])])))
  expect any_one.count() == (i128(1) << 126) - 1

  missing = catalog.everything().to_range().subtract(any_one)
  expect missing.count() == 1
  expect missing.examples(5).map(part => part.join("")) == ["0".repeat(126)]
}

test "ranges of billions of parts are compared without listing them" {
  catalog = numbered([1000, 1000, 1000, 1000])
  low = catalog.family(List.filled_by(4, at => ("a{at}", numbers(0, 600)))).to_range()
  high = catalog.family(List.filled_by(4, at => ("a{at}", numbers(300, 1000)))).to_range()
  expect low.intersect(high).count() == 8_100_000_000
  expect low.union(high).count() == 361_600_000_000
  expect low.subtract(high).count() == 121_500_000_000
  expect catalog.sole_sources([low, high])[1].count() == 232_000_000_000
}

test "ranges of different catalogs can't be combined" {
  sim.allow_panics(7)
  (ours, theirs) =
    (spec_bolts().everything().to_range(), numbered([6, 9, 3]).everything().to_range())
  expect panics(() => { _ = ours.union(theirs) })
  expect panics(() => { _ = ours.intersect(theirs) })
  expect panics(() => { _ = ours.subtract(theirs) })
  expect panics(() => { _ = ours.count_outside(theirs) })
  expect panics(() => { _ = ours.catalog.sole_sources([theirs]) })
  expect panics(() => { _ = ours.catalog.range(theirs.families()) })

  stock = List.filled(100, spec_bolts()
    .family([("thread", ["M6"]), ("length", ["8"]), ("finish", ["zinc"])]))
  stray = theirs.catalog.family([("a0", ["0"]), ("a1", ["0"]), ("a2", ["0"])])
  expect panics(() => { _ = ours.catalog.range(stock + [stray]) })
}

test "a price list of single parts merges into one family, unless a part is missing" {
  catalog = spec_bolts()
  singles = catalog.everything().to_range().examples(162).map(part => family_of(catalog, part))
  expect catalog.range(singles + singles).merged().families() == [catalog.everything()]

  all_but_one = catalog.range(singles[1..]).merged()
  expect all_but_one.family_count() == 3 and all_but_one.count() == 161
  expect not all_but_one.has(["M3", "8", "plain"])
}

// As separate families, these would be over a billion.
test "families that narrow different attributes are counted without separating them" {
  catalog = numbered(List.filled(62, 3))
  range = catalog.range(List.filled_by(31, at => {
    catalog.family([("a{at}", ["0"]), ("a{at + 31}", ["1", "2"])])
  }))

  // Each family misses 7 of the 9 combinations of its two attributes.
  var missed: i128 = 1
  for _ in 0..31 { missed *= 7 }
  expect catalog.everything().to_range().count_outside(range) == missed
  expect range.count() == catalog.everything().count() - missed
}

test "the README's gaps are listed as it shows them" {
  catalog = numbered([3, 4, 3])
  acme = catalog.range([
    catalog.family([("a0", ["0", "1"])]),
    catalog.family([("a1", ["0", "1"]), ("a2", ["1"])]),
  ])
  gaps = catalog.everything().to_range().subtract(acme).merged()
  expect gaps.families().map(family => "{family}") == ["a0=2, a2=0|2", "a0=2, a1=2|3, a2=1"]
}
