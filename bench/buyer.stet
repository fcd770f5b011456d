// A buyer's review of five made-up suppliers, written as an ordinary caller would write it.
import partmask { Attribute, Catalog, Range }
import random
import ./fasteners

pub type Choices = List<(Text, List<Text>)>

// What the buyer starts from, all by name. It's the same on every run.
pub data Paperwork {
  attributes: List<Attribute>,
  suppliers: List<List<Choices>>,
  wanted: List<Choices>,
  stock: List<Choices>,
}

pub fn Paperwork.new(lines: Size, wanted: Size, stocked: Size) -> Paperwork {
  attributes = fasteners.attributes.map(((name, size)) => {
    Attribute { name, options: List.filled_by(size, at => "{name}-{at}") }
  })

  var rng = random.new(1)
  Paperwork {
    attributes,
    suppliers: List.filled_by(5, _ => List.filled_by(lines, _ => line(attributes, edit rng))),
    wanted: List.filled_by(wanted, _ => line(attributes, edit rng)),
    stock: List.filled_by(stocked, _ => single_part(attributes, edit rng)),
  }
}

// One kind, a run of threads and of lengths, and a scattered choice of everything else.
fn line(attributes: [Attribute], edit rng: random.Rng) -> Choices {
  List.filled_by(attributes.size, at => {
    options = attributes[at].options
    size = if at == 0 { 1 } else { rng.between(1, options.size) }
    if at > 2 { return (attributes[at].name, rng.sample(options, size)) }
    from = rng.between(0, options.size - size)
    (attributes[at].name, copy options[from..from + size])
  })
}

fn single_part(attributes: [Attribute], edit rng: random.Rng) -> Choices {
  attributes.map(attribute => {
    (attribute.name, List.filled(1, attribute.options[rng.below(attribute.options.size)]))
  })
}

// Notes the time that each step takes in each round.
pub data Stopwatch { spent: Map<Text, List<Duration>> = Map() }

fn Stopwatch.time<T: Owned, E>(edit self, step: Str, work: fn() -> T fails E) -> T fails E {
  start = Clock.monotonic()
  result = work()
  @note(step, start)
  result
}

pub fn Stopwatch.note(edit self, step: Str, start: MonotonicTime) {
  @spent.get_or_insert(step, []).push(Clock.monotonic() - start)
}

// Returns a report of every count.
pub fn review(paperwork: Paperwork, naming: Naming, edit watch: Stopwatch) -> Text {
  catalog = watch.time("catalog", () => Catalog(paperwork.attributes))
  suppliers = watch.time(
    "name_suppliers",
    () => paperwork.suppliers.map(lines => named(catalog, lines, naming)),
  )
  wanted = watch.time("name_wanted", () => named(catalog, paperwork.wanted, naming))
  stock = watch.time("name_stock", () => named(catalog, paperwork.stock, naming))
  sold = watch.time("union", () => catalog.union(suppliers))

  var report = List<Text>()
  watch.time("count_lines", () => {
    report.push("sold by each: {suppliers.map(supplier => supplier.count())}")
    report.push("wanted: {wanted.count()}")
  })

  watch.time("count_stock", () => report.push("stocked: {stock.count()}"))
  watch.time("count_union", () => report.push("sold by any: {sold.count()}"))
  watch.time("lacks_of_wanted", () => {
    report.push("wanted and lacking: {suppliers.map(supplier => wanted.count_outside(supplier))}")
  })

  watch.time("lacks_of_stock", () => {
    report.push("stocked and lacking: {suppliers.map(supplier => stock.count_outside(supplier))}")
  })

  watch.time("intersect_count", () => {
    for at, supplier in suppliers {
      shared = suppliers[..at].map(earlier => earlier.intersect(supplier).count())
      report.push("shared by {at} and those before: {shared}")
    }
  })

  unmerged = watch.time("subtract", () => wanted.subtract(sold))
  gaps = watch.time("merge", () => unmerged.merged())
  sole = watch.time("sole_sources", () => catalog.sole_sources(suppliers))
  watch.time("count_results", () => {
    report.push("gaps: {gaps.count()}")
    report.push("sole sources: {sole.map(range => range.count())}")
  })

  watch.time("examples", () => {
    report.push(
      "examples: {gaps.examples(1000).size} {sole.map(range => range.examples(1000).size)}"
    )
  })

  report.join("\n")
}

pub type Naming = by_family | by_list

fn named(catalog: Catalog, lines: [Choices], naming: Naming) -> Range {
  match naming {
    :by_family => catalog.range(lines.map(choices => catalog.family(choices)))
    :by_list => catalog.range_of(lines)
  }
}
