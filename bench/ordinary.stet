// Times ordinary questions whose answers have far fewer parts, or far more families, than what they
// were asked of. With an argument, it only asks those of that name.
import partmask { Part, Range }
import ./draws { Draws }
import ./fasteners
import ./histories { History }
import ./markets { Market, in_all }
import ./numbering { numbered }

fn main() {
  bolts = numbered([6, 9, 3])
  read("sold_by_all", () => {
    var drawn = Draws {}
    in_all(List.filled_by(40, _ => drawn.lines(bolts, 20)))
  })

  read("same_lines", () => in_all(List.filled(10, Market(1, lines: 600).listed[0])))
  read("both_lists", () => in_all(orders((_, _) => true)))
  read("shorter_lists", () => in_all(orders((list, row) => row[2 * list] != "0")))
  read("same_stock", () => {
    var catalog = fasteners.catalog(), drawn = Draws {}
    catalog.union(List.filled(8, drawn.single_parts(catalog, 300_000)))
  })

  read("up_to_date", () => History(730).kept_up_to_date())
  long_suppliers("long_suppliers")
  two_sources("two_of_10", 10)
  two_sources("two_of_24", 24)
  all_examples("all_examples")
}

// Two lists of 300,000 bolts, less the rows that aren't to be kept.
fn orders(is_kept: fn(Int, Part) -> Bool) -> List<Range> {
  var bolts = numbered([6, 9, 3]), drawn = Draws {}
  List.filled_by(2, list => {
    rows = List.filled_by(300_000, _ => drawn.line(bolts, fixed: 3))
    bolts.range(rows.filter(row => is_kept(list, row.choices().map(((_, options)) => options[0]))))
  })
}

fn read<E>(name: Str, make: fn() -> Range fails E) {
  if not is_asked(name) { return }

  start = Clock.monotonic()
  range = make()
  show("{name} count", range.count(), start)
  timed("{name} examples", () => range.examples(1000).size)
  timed("{name} page", () => range.page(0, 100).size)
  timed("{name} sample", () => range.sample(100, seed: 1).size)
  timed("{name} breakdown", () => range.breakdown(["a2"]).sum(row => row.count))
}

fn long_suppliers(name: Str) {
  if not is_asked(name) { return }

  suppliers = Market(5, lines: 3000).listed
  for count in [3, 5] {
    timed("{name} first_{count}", () => in_all(suppliers[..count]).count())
  }
}

fn two_sources(name: Str, suppliers: Size) {
  if not is_asked(name) { return }

  market = Market(suppliers, lines: 600)
  (sold, sole) = (market.catalog.union(market.listed), market.single_sourced())
  timed("{name} two_counts", () => sold.count() - sole.count())
  timed("{name} outside", () => sold.count_outside(sole))
  timed("{name} subtracted", () => sold.subtract(sole).count())
}

fn all_examples(name: Str) {
  if not is_asked(name) { return }

  var drawn = Draws {}
  range = drawn.lines(numbered([40, 30, 80, 8]), 6000)
  for limit in [768_000, 768_001, 1_000_000] {
    timed("{name} {limit}", () => Set.of(range.examples(limit)).size)
  }
}

fn is_asked(name: Str) -> Bool { Env.args().all(arg => arg == name) }

fn timed<E>(name: Str, question: fn() -> i128 fails E) fails E {
  start = Clock.monotonic()
  show(name, question(), start)
}

fn show(name: Str, answer: i128, start: MonotonicTime) {
  Console.print("{name} {answer} in {(Clock.monotonic() - start).ms()} ms")
  _ = Stdout.flush()
}
