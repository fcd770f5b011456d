// Questions about a dozen suppliers or more, at a distributor's size. Each test would run past its
// limit, or out of memory, if a large result were listed.
import ../bench/markets { Market, in_all }
import ./helpers { readme_bolts }

test "the README's bolts have the right sole sources and gaps once some are withdrawn" {
  bolts = readme_bolts()
  suppliers = [
    bolts.family([("thread", ["M4", "M6"])]).subtract(bolts.family([("finish", ["black"])])),
    bolts.family([("length", ["10", "20"])]).subtract(bolts.family([("thread", ["M4"])])),
    bolts.family([("finish", ["zinc"])]).to_range(),
  ]

  (everything, sole) = (bolts.everything().to_range(), bolts.sole_sources(suppliers))
  expect sole.map(range => range.count()) == [6, 6, 2]

  left = everything.subtract(bolts.union(sole))
  expect left.count() == 22 and left.families().sum(family => family.count()) == 22

  any_gap = bolts.union(suppliers.map(supplier => everything.subtract(supplier)))
  expect any_gap.count() == 34
  expect not any_gap.has(["M6", "10", "zinc"]) and not any_gap.has(["M6", "20", "zinc"])
}

test "sole sources are counted once withdrawn lines are taken out" {
  set_time_limit(120s)
  (suppliers, outside) = each((10, 3_901_268_336), (6, 4_368_142_889))
  market = Market(suppliers, lines: 600, withdrawn: 200)
  single_sourced = market.single_sourced()
  expect market.wanted.count() == 6_330_617_014
  expect market.wanted.count_outside(single_sourced) == outside
  expect market.wanted.subtract(single_sourced).count() == outside
}

// test/many_suppliers.sh counts these.
test "the sole sources of dozens of suppliers are taken from what's wanted" {
  (suppliers, lines) = each((24, 600), (40, 200))
  market = Market(suppliers, lines)
  left = market.wanted.subtract(market.single_sourced())
  expect not left.is_empty()

  examples = left.examples(1000)
  expect Set.of(examples).size == 1000
  expect examples.all(part => left.has(part) and market.wanted.has(part))
  expect examples.all(part => market.sellers(part) != 1)
}

test "what at least one of twelve suppliers lacks is counted" {
  market = Market(12, lines: 2000)
  any_gap = market.any_gap()
  expect any_gap.count() == 6_330_615_106 and not any_gap.is_empty()
  expect market.wanted.count_outside(any_gap) == 1908

  examples = any_gap.examples(1000)
  expect Set.of(examples).size == 1000
  expect examples.all(part => any_gap.has(part) and market.wanted.has(part))
  expect examples.all(part => market.sellers(part) < 12)
}

test "merging each supplier's gaps doesn't make their union slow" {
  Market { catalog, wanted, listed, .. } = Market(12, lines: 2000)
  any_gap = catalog.union(listed.map(supplier => wanted.subtract(supplier).merged()))
  if each(true, false) {
    expect any_gap.count() == 6_330_615_106
  } else {
    expect wanted.subtract(any_gap).count() == 1908
  }
}

// These have few enough terms for a sum, but far too many to count one by one.
test "the gaps of fewer suppliers are no slower to count" {
  market = Market(each(9, 11), lines: 2000)
  sold_by_all = in_all(List.filled(1, market.wanted) + market.listed)
  expect market.any_gap().count() == market.wanted.count_outside(sold_by_all)
}

// Hardly any part has just one source here, and finding one means searching most of the catalog.
test "sole sources in a crowded market are only looked for where they're asked about" {
  market = Market(40, lines: 3000)
  family = market.wanted.families()[0]
  parts = family.to_range().examples(1000)
  single_sourced = market.single_sourced()
  expect parts.all(part => single_sourced.has(part) == (market.sellers(part) == 1))
  expect family.to_range().intersect(single_sourced).is_empty()
}
