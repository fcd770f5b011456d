// Reads the four billion parts that five suppliers leave uncovered. test/reading.stet does the same
// for a result of 24 suppliers.
import partmask { Part, Row }
import ../bench/fasteners { group_of, halves, lengths }
import ../bench/markets { Market }

fn shown(row: Row) -> Text { "{row.options.join(" ")}: {row.count}" }

fn ends(page: [Part]) -> Text { "{page[0].join(" ")} to {page[page.size - 1].join(" ")}" }

test "five suppliers' gaps are broken down" {
  gaps = Market(5, lines: 600).gaps()
  (kinds, finishes, sizes) =
    (gaps.breakdown(["a0"]), gaps.breakdown(["a7"]), gaps.breakdown(["a1", "a2"]))
  expect kinds.size == 39 and kinds.all(row => row.options != ["27"])
  expect [0, 11, 38].map(at => shown(kinds[at])) == ["0: 3822836", "11: 575976079", "39: 21356798"]
  expect finishes.size == 15
  expect shown(finishes[0]) == "0: 363187323" and shown(finishes[14]) == "14: 255719700"
  expect sizes.size == 2400
  expect shown(sizes[0]) == "0 0: 2134783" and shown(sizes[2399]) == "29 79: 1976882"

  expect gaps.count() == 4_116_524_851
  for rows in [kinds, finishes, sizes] { expect rows.sum(row => row.count) == 4_116_524_851 }
}

test "five suppliers' gaps are broken down by groups" {
  gaps = Market(5, lines: 600).gaps()
  expect gaps.breakdown_by_groups([("a2", lengths())]).map(row => shown(row))
    == ["short: 840225383", "medium: 1584792251", "long: 1691507217"]

  (odd, even) = (group_of("odd", 1, 8, step: 2), group_of("even", 0, 8, step: 2))
  expect gaps.breakdown_by_groups([("a8", [odd, even]), ("a2", lengths())]).map(row => shown(row))
    == [
      "odd short: 419841380",
      "odd medium: 784260228",
      "odd long: 854956351",
      "even short: 420384003",
      "even medium: 800532023",
      "even long: 836550866",
    ]
}

// Adding up a plain breakdown's rows would need four billion of them.
test "five suppliers' gaps are broken down by groups of every attribute" {
  (gaps, attributes) = (Market(5, lines: 600).gaps(), halves())
  rows = gaps.breakdown_by_groups(attributes)
  expect rows.size == 512 and rows.sum(row => row.count) == 4_116_524_851

  lowest = gaps.catalog.family(attributes.map(((name, groups)) => (name, groups[0].options)))
  expect rows[0].count == gaps.intersect(lowest.to_range()).count()
}

test "five suppliers' gaps are read from any position" {
  gaps = Market(5, lines: 600).gaps()
  expect gaps.page(0, 1).map(part => part.join(" ")) == ["0 1 0 0 5 9 0 0 5"]

  late = gaps.page(3_000_000_000, 100)
  expect late.size == 100 and ends(late) == "33 0 42 9 2 11 1 0 0 to 33 0 42 9 2 11 2 11 5"
  expect gaps.page(4_116_524_850, 100).map(part => part.join(" ")) == ["39 25 79 11 7 4 9 10 7"]
}

test "a sample of five suppliers' gaps has its share of the largest kind" {
  market = Market(5, lines: 600)
  parts = market.gaps().sample(1000, seed: 1)
  expect parts.size == 1000 and Set.of(parts).size == 1000
  expect parts.all(part => market.wanted.has(part) and market.sellers(part) == 0)
  expect 85 <= parts.count(part => part[0] == "11") <= 195
}
