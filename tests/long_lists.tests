// Takes long lists of narrow families out of broad ones. These tests would run past their limits
// if the work grew with the square of a list's length, so don't raise those.
import partmask { Family }
import random
import ../bench/numbering { numbered, numbers }

test "what isn't in stock is counted and sampled quickly" {
  catalog = numbered([4000, 4000, 4000])
  stock = catalog.range(List.filled_by(12_000, at => {
    catalog.family([("a0", ["{at / 3}"]), ("a1", ["{at % 4000}"]), ("a2", ["{at * 7 % 4000}"])])
  }))

  everything = catalog.everything().to_range()
  expect everything.count_outside(stock) == 64_000_000_000 - 12_000
  expect everything.subtract(stock).examples(10).count(part => not stock.has(part)) == 10
}

// No two families share an option of the long attribute, so their sizes add up.
test "a long list is taken out quickly, whatever its families are like" {
  set_time_limit(120s)
  (long, other) = each(("a0", "a1"), ("a2", "a1"))
  (most_in_run, fewest_others) = each((1, 5), (3, 1))
  catalog = numbered(if long == "a0" { [24_000, 5, 3] } else { [3, 5, 24_000] })

  var rng = random.new(1), families = List<Family>(), from = 0
  while from < 23_990 {
    run = numbers(from, from + rng.between(1, most_in_run))
    count = rng.between(fewest_others, 5)
    families.push(catalog.family([(long, run), (other, rng.sample(numbers(0, 5), count))]))
    from += run.size
  }

  rng.shuffle(edit families)
  (everything, list) = (catalog.everything().to_range(), catalog.range(families))
  left = everything.count() - families.sum(family => family.count())
  expect everything.count_outside(list) == left

  gaps = everything.subtract(list)
  expect gaps.families().sum(family => family.count()) == left
  expect gaps.examples(5).count(part => not list.has(part)) == 5
}
