// Times the questions that a buyer may go on to ask about a review's results.
import partmask { Catalog, Range }
import ./buyer { Paperwork }
import ./timing { Filter }

pub fn run(filter: Filter) {
  paperwork = Paperwork.new(lines: 600, wanted: 200, stocked: 300_000)
  catalog = Catalog(paperwork.attributes)
  suppliers = paperwork.suppliers.map(lines => catalog.range_of(lines))
  (wanted, stock) = (catalog.range_of(paperwork.wanted), catalog.range_of(paperwork.stock))
  gaps = wanted.subtract(catalog.union(suppliers))
  merged = gaps.merged()
  sole = catalog.sole_sources(suppliers)

  ask(filter, "one-source", () => catalog.union(sole).count())
  ask(
    filter,
    "wanted-with-one-source",
    () => wanted.count() - wanted.count_outside(catalog.union(sole)),
  )
  ask(filter, "not-a-gap", () => wanted.count_outside(gaps))
  ask(filter, "not-a-merged-gap", () => wanted.count_outside(merged))
  ask(filter, "gaps-not-stocked", () => gaps.count_outside(stock))
  ask(filter, "stock-not-a-gap", () => stock.count_outside(gaps))
  ask(filter, "gaps-or-sold", () => gaps.union(suppliers[0]).count())
  ask(filter, "filled", () => wanted.subtract(gaps).count())
  ask(filter, "filled-examples", () => wanted.subtract(gaps).examples(1000).size)
  ask(filter, "wanted-of-a-sole-source", () => wanted.intersect(sole[0]).count())
  ask(filter, "wanted-of-sole-sources", () => wanted.intersect(catalog.union(sole)).count())
  ask(filter, "wanted-less-sole-sources", () => wanted.subtract(catalog.union(sole)).count())
  ask(filter, "sole-source-examples", () => catalog.union(sole).examples(1000).size)
  ask(
    filter,
    "lacked-by-any",
    () => catalog.union(suppliers.map(lines => wanted.subtract(lines))).count(),
  )
  ask(filter, "two-sources", () => catalog.union(shared(suppliers)).count())
  ask(filter, "one-by-one", () => {
    var left = copy wanted
    for supplier in suppliers { left = left.subtract(supplier) }
    left.count()
  })
}

// What each pair of suppliers both have.
fn shared(suppliers: [Range]) -> List<Range> {
  var pairs = List<Range>()
  for at, supplier in suppliers {
    for earlier in suppliers[..at] { pairs.push(earlier.intersect(supplier)) }
  }

  pairs
}

fn ask(filter: Filter, name: Str, question: fn() -> i128) {
  filter.run(name, timer => timer.time("count", question))
}
