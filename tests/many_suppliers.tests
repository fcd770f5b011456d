// Questions about a dozen suppliers or more, at a distributor's size. Each test would run past the
// limit on a test's steps, or out of memory, if a large result were listed.
import ../bench/fasteners { Market }

test "sole sources are counted once withdrawn lines are taken out" {
  (suppliers, outside) = each((10, 3_901_268_336), (6, 4_368_142_889))
  market = Market(suppliers, lines: 600, withdrawn: 200)
  single_sourced = market.single_sourced()
  expect market.wanted.count() == 6_330_617_014
  expect market.wanted.count_outside(single_sourced) == outside
  expect market.wanted.subtract(single_sourced).count() == outside
}
