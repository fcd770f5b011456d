// Changes a range day after day. These tests would run past their limit on steps if its families
// piled up, or if each day went over all the earlier ones many times, so don't raise that.
import partmask { Range }
import ../bench/draws { Draws }
import ../bench/histories { History }
import ../bench/markets { Market }
import ../bench/numbering { numbered }
import ./helpers { acme, in_megabytes, readme_bolts }

test "a later line brings back withdrawn parts" {
  bolts = readme_bolts()
  [zinc, m8, short] = [("finish", "zinc"), ("thread", "M8"), ("length", "10")].map(
    ((name, option)) => {
      bolts.family([("{name}", List.filled(1, "{option}"))]).to_range()
    }
  ) else panic("there are three")

  var sold = acme().subtract(zinc)
  expect sold.count() == 16
  sold = sold.union(m8)
  expect sold.count() == 28
  sold = sold.subtract(short)
  expect sold.count() == 21
  sold = sold.union(zinc)
  expect sold.count() == 30
  expect sold.has(["M4", "10", "zinc"]) and not sold.has(["M4", "10", "plain"])
}

test "a range that's kept up to date for years is counted and read quickly" {
  (days, parts) = each((365, 15_393_743_777), (730, 24_035_633_199))
  in_megabytes(100, () => {
    sold = History(days).kept_up_to_date()
    expect sold.count() == parts
    expect Set.of(sold.examples(1000)).size == 1000
    expect (sold.page(0, 100) + sold.sample(100, seed: 1)).count(part => sold.has(part)) == 200
    if days == 730 {
      expect sold.breakdown(["a8"]).map(row => row.count) == [
        2_761_071_145, 2_767_483_992, 3_171_778_965, 3_075_300_322, 3_206_009_012, 3_304_817_872,
        3_034_196_639, 2_714_975_252,
      ]
    }
  })
}

// The ways to make a day's two changes.
type Routine =
  | add_first
  | withdraw_first
  | line_by_line
  | only_what_differs
  | by_intersecting
  | by_sole_source

fn Routine.apply(self, sold: Range, added: Range, withdrawn: Range) -> Range {
  match self {
    :add_first => sold.union(added).subtract(withdrawn)
    :withdraw_first => added.subtract(withdrawn).union(sold.subtract(withdrawn))
    :line_by_line => {
      var grown = copy sold
      for line in added.families() { grown = grown.union(line.to_range()) }
      grown.subtract(withdrawn)
    }
    :only_what_differs => {
      grown = sold.union(added)
      grown.subtract(withdrawn.intersect(grown))
    }
    :by_intersecting =>
      sold.union(added).intersect(sold.catalog.everything().to_range().subtract(withdrawn))
    :by_sole_source => sold.catalog.sole_sources([sold.union(added), withdrawn])[0]
  }
}

test "however changes are made, a range has what was added and not withdrawn since" {
  (routine, start) = (each(Routine.all), each(0..3))
  History { first, added, withdrawn } = History(300, if routine is :line_by_line { 4 } else { 1 })
  catalog = first.catalog

  // It starts as plain lines, as a large result, or as one whose families are all listed.
  recalled = Market(1, lines: 600 * Int(start > 0)).listed[0]
  in_megabytes(100, () => {
    var sold = if start == 0 { first } else { first.subtract(recalled) }
    if start == 2 { sold = sold.merged() }
    for day, lines in added { sold = routine.apply(sold, lines, withdrawn[day]) }

    left = List.filled_by(added.size, day => added[day].subtract(catalog.union(withdrawn[day..])))
    expected = catalog.union(left).union(first.subtract(catalog.union(withdrawn).union(recalled)))
    expect sold.count() == expected.count()
    expect sold.sample(5, seed: 1) == expected.sample(5, seed: 1)
    expect sold.examples(100).count(part => expected.has(part)) == 100
  })
}

// The stock list's families never grow, and the lines of 30 attributes have none in which they
// differ much, so a formula would be slow to count.
test "a long list, or a range of many attributes, is kept up to date quickly" {
  (attributes, options, fixed, size) = each((6, 20, 6, 30_000), (30, 5, 0, 200))
  var catalog = numbered(List.filled(attributes, options)), drawn = Draws {}
  first = drawn.lines(catalog, size, fixed)
  added = List.filled_by(500, _ => drawn.lines(catalog, 1, fixed))
  withdrawn = first.families()[..100].flat_map(line => {
    [line.to_range()] + List.filled_by(4, _ => drawn.lines(catalog, 1, fixed))
  })

  var sold = copy first
  for day, line in added { sold = sold.union(line).subtract(withdrawn[day]) }

  // Each part is counted on the last day that it was added.
  kept = List.filled_by(added.size, day => {
    added[day].count_outside(catalog.union(added[day + 1..] + withdrawn[day..]))
  })

  expect sold.count() == first.count_outside(catalog.union(added + withdrawn)) + kept.sum()
}
