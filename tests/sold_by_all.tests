// Asks what several suppliers, or several lists, all have.
import partmask { Range }
import random
import ../bench/draws { Draws }
import ../bench/markets { Market, in_all }
import ../bench/numbering { numbered, numbers }
import ./helpers { acme, in_megabytes }
import ./model { expect_parts, parts_of }

fn bolt_suppliers(count: Size) -> List<Range> {
  var bolts = numbered([6, 9, 3]), drawn = Draws {}
  List.filled_by(count, _ => drawn.lines(bolts, 20))
}

test "the bolts that every supplier sells are counted and read in megabytes" {
  (suppliers, parts) = each((10, 156), (11, 155), (40, 121))
  in_megabytes(200, () => {
    all = bolt_suppliers(suppliers)
    common = in_all(all)
    expect common.count() == parts

    (examples, page) = (common.examples(1000), common.page(0, 1000))
    expect examples.size == parts and Set.of(examples) == Set.of(page)
    expect page.all(part => all.all(supplier => supplier.has(part)))
    expect common.sample(100, seed: 1).count(part => page.has(part)) == 100
    if suppliers == 40 {
      expect common.breakdown(["a2"]).map(row => row.count) == [39, 46, 36]
    }
  })
}

test "suppliers who all have the same lines share all their parts" {
  in_megabytes(200, () => {
    expect in_all(List.filled(40, acme())).count() == 26
    expect in_all(List.filled(10, Market(1, lines: 600).listed[0])).count() == 16_113_635_764
  })
}

test "two lists that repeat their parts are intersected in megabytes" {
  in_megabytes(200, () => {
    var bolts = numbered([6, 9, 3]), drawn = Draws {}
    lists = List.filled_by(2, _ => drawn.single_parts(bolts, 100_000))
    expect in_all(lists).count() == 162
  })
}

// A supplier has some lines that others have too, and some of its own. Options that no line has can
// make the masks too wide for a vector.
test "any number of suppliers share just the parts that all have, in megabytes" {
  (seed, spare) = (each(0..8), each(0, 600))
  var rng = random.new(u64(seed)), drawn = Draws { x: seed + 1 }
  sizes = List.filled_by(rng.between(3, 4), _ => rng.between(5, 8))
  (in_use, catalog) = (numbered(sizes), numbered([sizes[0] + spare] + sizes[1..]))
  (usual, own) = (drawn.lines(in_use, rng.between(0, 60)).families(), rng.between(5, 60))
  suppliers = List.filled_by(40, _ => {
    lines = usual.filter(_ => rng.chance(0.9)) + drawn.lines(in_use, own).families()
    catalog.range_of(lines.map(line => line.choices()))
  })

  in_megabytes(200, () => {
    var common = catalog.everything().to_range(), parts = parts_of(in_use.everything().to_range())
    for at, supplier in suppliers {
      common = if at % 3 == 0 { supplier.intersect(common) } else { common.intersect(supplier) }
      parts.retain(part => supplier.has(part))
      if at is 0..=5 | 19 | 39 { expect_parts(common, parts) }
    }
  })
}

// Each of one range's families meets each of the other's.
test "separate ranges share separate families, however many pairs they have" {
  size = each(10, 200, 700)
  catalog = numbered([size + 1, size + 1])
  [a, b] = ["a0", "a1"].map(name => {
    catalog.range_of(numbers(0, size).map(option => [("{name}", List.filled(1, option))]))
  }) else panic("there are two")

  in_megabytes(50, () => {
    both = a.separated().intersect(b.separated())
    expect both.count() == size * size and Set.of(both.examples(100)).size == 100
    if size <= 200 {
      expect both.families().sum(family => family.count()) == size * size
    }
  })
}
