// Asks what several suppliers, or several lists, all have.
import partmask { Range }
import ../bench/draws { Draws, catalog_of }
import ../bench/fasteners { Market, in_all }
import ./readme
import ./samples { in_megabytes }

fn bolt_suppliers(count: Size) -> List<Range> {
  var bolts = catalog_of([6, 9, 3]), drawn = Draws {}
  List.filled_by(count, _ => drawn.lines(bolts, 20))
}

test "the bolts that every supplier sells are counted and read in megabytes" {
  (suppliers, parts) = each((10, 156), (11, 155), (40, 121))
  in_megabytes(200, () => {
    all = bolt_suppliers(suppliers)
    common = in_all(all)
    expect common.count() == parts

    (examples, page) = (common.examples(1000), common.page(0, 1000))
    expect examples.size == parts and Set.of(examples) == Set.of(page)
    expect page.all(part => all.all(supplier => supplier.has(part)))
    expect common.sample(100, seed: 1).count(part => page.has(part)) == 100
    if suppliers == 40 {
      expect common.breakdown(["a2"]).map(row => row.count) == [39, 46, 36]
    }
  })
}

test "suppliers who all have the same lines share all their parts" {
  in_megabytes(200, () => {
    expect in_all(List.filled(40, readme.acme())).count() == 26
    expect in_all(List.filled(10, Market(1, lines: 600).listed[0])).count() == 16_113_635_764
  })
}

test "two lists that repeat their parts are intersected in megabytes" {
  in_megabytes(200, () => {
    var bolts = catalog_of([6, 9, 3]), drawn = Draws {}
    lists = List.filled_by(2, _ => drawn.rows(bolts, 100_000))
    expect in_all(lists).count() == 162
  })
}
