import partmask { Part }
import sim
import ./helpers { acme, names_of, panics, readme_bolts, stock_of, three_quarters }

test "each bolt is picked as often, whether it's in one family or both" {
  range = acme()
  var picks = Map<Part, Int>()
  for seed in 0..26_000 {
    [part] = range.sample(1, seed) else panic("a sample of one has one part")
    picks.increment(part)
  }

  expect picks.size == 26
  for part, times in picks { expect range.has(part) and 850 <= times <= 1150 }
}

test "a sample has no more parts than its limit or the range" {
  all = acme().page(0, 26)
  expect all.size == 26 and acme().sample(each(100, i128.max_value()), 1) == all
  expect acme().sample(0, 1).is_empty() and readme_bolts().range([]).sample(5, 1).is_empty()
}

test "a negative limit is the caller's bug" {
  sim.allow_panics(1)
  (range, limit) = (acme(), each(-1, i128.min_value()))
  expect panics(() => { _ = range.sample(limit, 1) })
}

// These are from a separate program.
test "a seed picks the same parts on every machine" {
  expect acme().sample(3, 1).map(part => part.join(" ")).join(", ")
    == "M6 30 plain, M6 40 zinc, M8 20 zinc"
}

test "a seed can be negative or zero" {
  (seed, parts) =
    each((-1, "M6 20 zinc, M6 20 black, M6 30 plain"), (0, "M4 20 plain, M6 30 zinc, M6 40 black"))
  expect acme().sample(3, seed).map(part => part.join(" ")).join(", ") == parts
}

test "a sample is spread over all of a huge range" {
  parts = three_quarters().sample(1000, 1)
  expect Set.of(parts).size == 1000 and parts.all(part => part[0] == "0" or part[1] == "1")
  expect 260 <= parts.count(part => part[0] == "1") <= 410
  expect 420 <= parts.count(part => part[125] == "1") <= 580
}

test "ranges with the same parts give the same breakdowns, pages and samples" {
  (catalog, given) = (readme_bolts(), acme())
  other = each(
    catalog.range(given.families().reversed()),
    given.separated(),
    given.merged(),
    stock_of(catalog, given.examples(26) + given.examples(26)),
  )

  names = names_of(catalog)
  for order in [names, names.reversed(), names[1..] + names[..1]] {
    for size in 0..=3 {
      expect other.breakdown(order[..size]) == given.breakdown(order[..size])
    }
  }

  for position in 0..=26 { expect other.page(position, 5) == given.page(position, 5) }
  for seed in 0..100 { expect other.sample(5, seed) == given.sample(5, seed) }
}
