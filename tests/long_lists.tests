// Takes long lists of narrow families out of broad ones. These tests would run past the limit on a
// test's steps if the work grew with the square of a list's length, so don't raise that limit.
import ./samples { numbered }

test "what isn't in stock is counted and sampled quickly" {
  catalog = numbered([4000, 4000, 4000])
  stock = catalog.range(List.filled_by(12_000, at => {
    catalog.family([("a0", ["{at / 3}"]), ("a1", ["{at % 4000}"]), ("a2", ["{at * 7 % 4000}"])])
  }))

  everything = catalog.everything().to_range()
  expect everything.count_outside(stock) == 64_000_000_000 - 12_000
  expect everything.subtract(stock).examples(10).count(part => not stock.has(part)) == 10
}
