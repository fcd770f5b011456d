// Runs the built package on ranges that are far too large to list. Counting and subtracting work in
// different ways, so their answers are checked against each other.
import partmask { Range }
import ../bench/loads

data WrongCount { load: Text, what: Text, found: i128, expected: i128 }

fn main() {
  // A script isn't optimized, so it has fewer families than the benchmark, in the same catalogs.
  sizes = [("lines-1000", 500), ("sparse", 400), ("rules", 25), ("single-parts", 20_000)]
  for (name, families) in sizes {
    load =
      loads.all().first_where(each_load => each_load.name == name) else panic("there's such a load")
    (a, b) = loads.Load { ..load, families }.suppliers()
    compare(name, a, b)
  }
}

fn compare(load: Str, a: Range, b: Range) {
  everything = a.catalog.everything().to_range()
  (in_a, in_b, in_either) = (a.count(), b.count(), a.union(b).count())
  gaps = a.subtract(b)
  sole = a.catalog.sole_sources([a, b])
  for (what, found, expected) in [
    ("subtract", gaps.count(), in_either - in_b),
    ("merged", gaps.merged().count(), in_either - in_b),
    ("count_outside", a.count_outside(b), in_either - in_b),
    ("the rest", everything.count_outside(a), everything.count() - in_a),
    ("intersect", a.intersect(b).count(), in_a + in_b - in_either),
    ("covered gaps", gaps.intersect(b).count(), 0),
    ("first sole source", sole[0].count(), in_either - in_b),
    ("second sole source", sole[1].count(), in_either - in_a),
    ("examples", gaps.examples(100).count(part => a.has(part) and not b.has(part)), 100),
  ] {
    if found != expected { fail WrongCount { load, what, found, expected } }
  }
}
