import partmask { Range, Row }
import ../bench/loads { Load }
import ../bench/numbering { numbered, numbers }
import ./helpers { acme, acme_gaps, names_of, readme_bolts, stock_of, three_quarters }

fn shown(range: Range, attributes: [Text]) -> Text {
  range.breakdown(attributes).map(row => "{row.options.join(" ")} {row.count}").join(", ")
}

test "rows go by the attributes as they're named, and by options as the catalog lists them" {
  expect shown(acme(), ["thread"]) == "M4 12, M6 12, M8 2"
  expect shown(acme(), ["finish", "thread"])
    == "plain M4 4, plain M6 4, zinc M4 4, zinc M6 4, zinc M8 2, black M4 4, black M6 4"
  expect shown(acme_gaps(), ["thread"]) == "M8 10"
}

test "no attribute gives one row, and an empty range gives none" {
  expect acme().breakdown([]) == [Row { options: [], count: 26 }]
  for empty in [readme_bolts().range([]), acme().intersect(acme_gaps())] {
    expect empty.breakdown([]).is_empty() and empty.breakdown(["thread"]).is_empty()
  }
}

test "an unknown or repeated attribute fails, even for an empty range" {
  range = each(acme(), readme_bolts().range([]))
  expect range.breakdown(["Thread"]) fails :unknown_attribute("Thread")
  expect range.breakdown(["thread", "thread"]) fails :repeated_attribute("thread")
  expect range.breakdown(["finish", "thread", "finish", "head"]) fails :repeated_attribute("finish")
}

// This stops compiling if a breakdown gets another failure, and so would callers' programs.
test "a caller can match on all of a plain breakdown's failures" {
  range = acme()
  _ = range.breakdown(["head"]) catch problem {
    match problem {
      :unknown_attribute(name) => expect name == "head"
      :unknown_option(_, _) | :repeated_attribute(_) | :no_options(_) | :wrong_size(_, _) =>
        panic("only the attribute is wrong")
    }
  }
}

test "a row can have 2^125 parts" {
  expect shown(three_quarters(), ["a0"]) == "0 {i128(1) << 125}, 1 {i128(1) << 124}"
}

test "a stock list is broken down by all of 126 attributes" {
  catalog = numbered(List.filled(126, 2))
  (zeros, ones) = (List<Text>.filled(126, "0"), List<Text>.filled(126, "1"))
  expect stock_of(catalog, [ones, zeros, ones]).breakdown(names_of(catalog))
    == [Row { options: zeros, count: 1 }, Row { options: ones, count: 1 }]
}

// Counting the hundreds of families that these share would run past the limit on a test's steps.
test "an intersection is broken down by way of its two sides" {
  (a, b) =
    Load { name: "rules", sizes: List.filled(50, 4), shape: :rule(2), families: 20 }.suppliers()
  rows = a.intersect(b).breakdown(["a0"])
  expect rows.size == 4
  for row in rows {
    in_row = a.intersect(a.catalog.family([("a0", row.options)]).to_range())
    expect row.count == in_row.count() - in_row.count_outside(b)
  }
}

// A formula would go through nearly all of the 20^8 combinations of these suppliers' lines.
test "the sole sources of suppliers who each narrow their own attributes are broken down" {
  catalog = numbered(List.filled(16, 20))
  suppliers = List.filled_by(8, owner => catalog.range_of(numbers(0, 20)
    .map(option => { [("a{2 * owner}", [option]), ("a{2 * owner + 1}", [option])] })))

  // Each supplier has 20 of the 400 combinations of its two attributes.
  var parts: i128 = 8 * 20
  for _ in 0..7 { parts *= 380 }
  rows = catalog.union(catalog.sole_sources(suppliers)).breakdown(["a3"])
  expect rows.map(row => row.count) == List.filled(20, parts / 20)
}
