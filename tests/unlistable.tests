// Gives each call a result that has billions of families, so a call that listed them would never
// finish. Each supplier narrows attributes of its own, which makes the right counts easy to find.
import partmask { Catalog, Group, Range }
import ../bench/numbering { numbered }

// A line sells one of the 9 combinations of two attributes, and doubles the families of the gaps.
const lines_of_suppliers = [32, 2, 2, 1]

// A range, and whether it should have the parts of each set of suppliers. Those are a number's
// bits.
data Known { range: Range, has: List<Bool> }

data Market { catalog: Catalog, everything: Known, suppliers: List<Known> }

test "a range is made from a large result without listing it" {
  market = Market.new()
  (gaps, other) = (market.any_gaps(), market.suppliers[2])
  market.check(match each(0..6) {
    0 => gaps.subtract(other)
    1 => other.subtract(gaps)
    2 => gaps.intersect(other)
    3 => other.intersect(gaps)
    4 => gaps.subtract(gaps.subtract(other))
    else => Known { ..gaps, range: gaps.range.separated() }
  })
}

test "sole sources are found among large results without listing them" {
  market = Market.new()
  (gaps, other) = (market.any_gaps(), market.suppliers[2])
  sole = market.sole_sources([other, gaps, market.suppliers[3].subtract(market.suppliers[0])])
  for known in sole { market.check(known) }
  market.check(sole[0].union(sole[1]).union(sole[2]))
}

fn Market.new() -> Market {
  catalog = numbered(List.filled(2 * lines_of_suppliers.sum(), 3))
  suppliers = List.filled_by(lines_of_suppliers.size, owner => {
    families = List.filled_by(lines_of_suppliers[owner], line => {
      at = 2 * (lines_of_suppliers[..owner].sum() + line)
      catalog.family([("a{at}", ["0"]), ("a{at + 1}", ["0"])])
    })

    Known.of(catalog.range(families), owners => (owners >> owner) & 1 == 1)
  })

  Market { everything: Known.of(catalog.everything().to_range(), _ => true), catalog, suppliers }
}

// Chooses each way of holding some of what the first supplier lacks.
fn Market.any_gaps(self) -> Known {
  [first, second, _, last] = @suppliers else panic("there are four suppliers")
  match each(0..4) {
    0 => @everything.subtract(first)
    1 => @everything.subtract(first).subtract(second)
    2 => @sole_sources([first, second])[1]
    else => second.subtract(first).union(last)
  }
}

fn Market.sole_sources(self, all: [Known]) -> List<Known> {
  ranges = @catalog.sole_sources(all.map(known => known.range))
  List.filled_by(all.size, at => Known.of(ranges[at], owners => {
    all[at].has[owners] and all.count(known => known.has[owners]) == 1
  }))
}

fn Market.check(self, known: Known) {
  var parts: i128 = 0
  for owners, has in known.has {
    if has { parts += sold_by_just(owners) }
  }

  expect known.range.count() == parts
  expect @everything.range.count_outside(known.range) == @everything.range.count() - parts

  // The last supplier's one line is option 0 of these two.
  rows = known.range.breakdown(["a73", "a72"])
  for options in ["0 0", "0 1", "2 2"] {
    is_sold = options == "0 0"
    var in_rows: i128 = 0
    for owners, has in known.has {
      if has and (owners >> 3 == 1) == is_sold { in_rows += sold_by_just(owners) }
    }

    found = rows.first_where(row => row.options.join(" ") == options)?.count else 0
    expect found == if is_sold { in_rows } else { in_rows / 8 }
  }

  expect rows.sum(row => row.count) == parts

  by_ends =
    known.range.breakdown_by_groups([("a72", [Group { name: "ends", options: ["2", "0"] }])])
  expect by_ends.sum(row => row.count) == parts
  expect by_ends.filter(row => row.options[0] == "ends").sum(row => row.count)
    == rows.filter(row => row.options[1] != "1").sum(row => row.count)

  examples = known.range.examples(10)
  expect Set.of(examples).size == min(parts, 10)
  (page, sample) = (known.range.page(parts / 2, 10), known.range.sample(3, 1))
  expect Set.of(page).size == min(parts, 10) and Set.of(sample).size == min(parts, 3)
  for part in examples + page + sample {
    var owners = 0
    for owner, supplier in @suppliers { owners += Int(supplier.range.has(part)) << owner }
    expect known.has[owners] and known.range.has(part)
  }
}

fn sold_by_just(owners: Int) -> i128 {
  var parts: i128 = 1
  for owner, lines in lines_of_suppliers {
    var all: i128 = 1, unsold: i128 = 1
    for _ in 0..lines { (all, unsold) = (all * 9, unsold * 8) }
    parts *= if (owners >> owner) & 1 == 1 { all - unsold } else { unsold }
  }

  parts
}

fn Known.of(take range: Range, has: fn(Int) -> Bool) -> Known {
  Known { range, has: List.filled_by(1 << lines_of_suppliers.size, owners => has(owners)) }
}

fn Known.subtract(self, other: Known) -> Known {
  Known.of(@range.subtract(other.range), owners => @has[owners] and not other.has[owners])
}

fn Known.intersect(self, other: Known) -> Known {
  Known.of(@range.intersect(other.range), owners => @has[owners] and other.has[owners])
}

fn Known.union(self, other: Known) -> Known {
  Known.of(@range.union(other.range), owners => @has[owners] or other.has[owners])
}
