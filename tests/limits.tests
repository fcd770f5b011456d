// Tries each shortcut for single parts on both sides of the limit where it stops being used.
import partmask { Group, Row }
import random
import ../bench/numbering { numbered }
import ./helpers { family_of, names_of }
import ./model

// An attribute of one option takes no bits, even after the last that a code has.
test "a stock list is exact whether or not its parts fit in 63 bits" {
  last_sizes: List<Int> = each([4], [5], [8], [8, 1], [9], [8, 2], [8, 2, 1], [17])
  sizes = List.filled(20, 7) + last_sizes
  catalog = numbered(sizes)

  // These differ in just one of the lowest or the highest digits, or not at all.
  var rng = random.new(1)
  parts = List.filled_by(300, _ => List.filled_by(sizes.size, at => {
    "{if at == 0 or at >= 19 { rng.below(sizes[at]) } else { 6 }}"
  }))

  families = parts.map(part => family_of(catalog, part))
  stock = catalog.range(families)
  expect stock.families() == families and stock.count() == Set.of(parts).size

  ordered = model.in_catalog_order(Set.of(parts).keys())
  expect stock.page(0, 300) == ordered
  expect stock.breakdown(["a20", "a0"]) == model.breakdown(Set.of(parts), [20, 0])
  expect stock.breakdown(names_of(catalog)) == ordered.map(options => Row { options, count: 1 })

  highest = "{sizes[20] - 1}"
  ends: List<Group> = [Group { name: "ends", options: [highest, "0"] }]
  grouped = List.filled_by(sizes.size, at => (at, if at == 20 { ends } else { List<Group>() }))
  expect stock.breakdown_by_groups(grouped.map(((at, groups)) => ("a{at}", groups)))
    == model.breakdown_by_groups(ordered, grouped)

  supplier = catalog.family([("a20", [highest])]).to_range()
  lacking = Set.of(parts.filter(part => part[20] != highest))
  gaps = stock.subtract(supplier)
  expect stock.count_outside(supplier) == lacking.size
  expect Set.of(gaps.examples(300)) == lacking and gaps.family_count() == lacking.size
  expect parts.all(part => gaps.has(part) == lacking.has(part))
}

// A tray holds 32 lines, and a sieve up to 4,096 for one option.
test "the last of a supplier's lines counts, however many trays they fill" {
  size = each(31, 32, 33, 64, 65, 4096, 4097)
  catalog = numbered([2, 3])
  filler = catalog.family([("a0", ["0"]), ("a1", ["0", "1"])])
  supplier = catalog.range(List.filled(size - 1, filler) + [catalog.family([("a0", ["0"])])])
  stock = catalog.range(List.filled_by(4200, at => family_of(catalog, ["{at % 2}", "{at % 3}"])))
  expect stock.count_outside(supplier) == 3
  expect Set.of(stock.subtract(supplier).examples(6))
    == Set.of(catalog.family([("a0", ["1"])]).to_range().examples(6))
}
