// Times the questions that a buyer may go on to ask about a review's results. With an argument, it
// only asks the one of that name.
import partmask { Catalog, Range }
import ./buyer { Paperwork }

fn main() {
  paperwork = Paperwork.new(lines: 600, wanted: 200, stocked: 300_000)
  catalog = Catalog(paperwork.attributes)
  suppliers = paperwork.suppliers.map(lines => catalog.range_of(lines))
  (wanted, stock) = (catalog.range_of(paperwork.wanted), catalog.range_of(paperwork.stock))
  gaps = wanted.subtract(catalog.union(suppliers))
  merged = gaps.merged()
  sole = catalog.sole_sources(suppliers)

  ask("one-source", () => catalog.union(sole).count())
  ask("wanted-with-one-source", () => wanted.count() - wanted.count_outside(catalog.union(sole)))
  ask("not-a-gap", () => wanted.count_outside(gaps))
  ask("not-a-merged-gap", () => wanted.count_outside(merged))
  ask("gaps-not-stocked", () => gaps.count_outside(stock))
  ask("stock-not-a-gap", () => stock.count_outside(gaps))
  ask("gaps-or-sold", () => gaps.union(suppliers[0]).count())
  ask("filled", () => wanted.subtract(gaps).count())
  ask("filled-examples", () => wanted.subtract(gaps).examples(1000).size)
  ask("wanted-of-a-sole-source", () => wanted.intersect(sole[0]).count())
  ask("wanted-of-sole-sources", () => wanted.intersect(catalog.union(sole)).count())
  ask("wanted-less-sole-sources", () => wanted.subtract(catalog.union(sole)).count())
  ask("sole-source-examples", () => catalog.union(sole).examples(1000).size)
  ask("lacked-by-any", () => catalog.union(suppliers.map(lines => wanted.subtract(lines))).count())
  ask("two-sources", () => catalog.union(shared(suppliers)).count())
  ask("one-by-one", () => {
    var left = copy wanted
    for supplier in suppliers { left = left.subtract(supplier) }
    left.count()
  })
}

// What each pair of suppliers both have.
fn shared(suppliers: [Range]) -> List<Range> {
  var pairs = List<Range>()
  for at, supplier in suppliers {
    for earlier in suppliers[..at] { pairs.push(earlier.intersect(supplier)) }
  }

  pairs
}

fn ask(name: Str, question: fn() -> i128) {
  if not Env.args().all(arg => arg == name) { return }

  start = Clock.monotonic()
  answer = question()
  ms = (Clock.monotonic() - start).float_seconds() * 1000.0
  Console.print("{name.pad_end(26)} {ms.to_fixed(1).pad_start(9)} ms  {answer}")
  _ = Stdout.flush()
}
