// Counts mustn't wait for a large result to be listed. These questions are about the results of the
// buyer's review, at its full size, and about what several large suppliers all sell. Each test
// takes about a second, and would run past the limit on a test's steps if it compared those
// results' millions of families. So don't raise that limit.
//
// The numbers are from before there were recipes, when the families were listed.
import partmask { Catalog, Range }
import ../bench/buyer { Paperwork }
import ../bench/markets { in_all }

data Review { catalog: Catalog, suppliers: List<Range>, wanted: Range, stock: Range }

fn review() -> Review {
  paperwork = Paperwork.new(lines: 600, wanted: 200, stocked: 3000)
  catalog = Catalog(paperwork.attributes)
  Review {
    suppliers: paperwork.suppliers.map(lines => catalog.range_of(lines)),
    wanted: catalog.range_of(paperwork.wanted),
    stock: catalog.range_of(paperwork.stock),
    catalog,
  }
}

test "all the parts that have one source are counted without listing them" {
  Review { catalog, suppliers, wanted, .. } = review()
  one_source = catalog.union(catalog.sole_sources(suppliers))

  // This is the sum of the five counts in test/review.stet.
  expect one_source.count() == 50_086_639_775
  expect wanted.count_outside(one_source) == 2_679_687_662
  expect one_source.examples(1000).size == 1000
}

test "a range is compared with its gaps without listing them" {
  Review { catalog, suppliers, wanted, stock } = review()
  gaps = wanted.subtract(catalog.union(suppliers))
  expect wanted.count_outside(gaps) == 1_882_593_234
  expect gaps.union(suppliers[0]).count() == 18_778_302_251
  expect gaps.count_outside(wanted) == 0 and gaps.count_outside(gaps) == 0
  expect stock.count_outside(gaps) == stock.examples(3000).count(part => not gaps.has(part))
}

test "merged gaps are still counted from what they were made from" {
  Review { catalog, suppliers, wanted, .. } = review()
  gaps = wanted.subtract(catalog.union(suppliers)).merged()
  expect wanted.count_outside(gaps) == 1_882_593_234
  expect gaps.union(suppliers[0]).count() == 18_778_302_251
}

test "the gaps of several suppliers are counted together" {
  Review { catalog, suppliers, wanted, .. } = review()
  expect catalog.union(suppliers.map(lines => wanted.subtract(lines))).count() == 4_073_118_686
}

test "suppliers can be taken from the whole catalog one at a time" {
  Review { catalog, suppliers, .. } = review()
  var unsold = catalog.everything().to_range()
  for supplier in suppliers { unsold = unsold.subtract(supplier) }

  // The second number is "sold by any" in test/review.stet.
  expect unsold.count() == 176_947_200_000 - 64_753_836_377
}

test "sole sources are counted together even if the suppliers are large results" {
  Review { catalog, suppliers, wanted, .. } = review()
  sole = catalog.sole_sources(suppliers.map(lines => lines.subtract(wanted)))

  // These are the parts with one source, less those of them that are wanted.
  expect catalog.union(sole).count() == 50_086_639_775 - (4_073_438_958 - 2_679_687_662)
}

// Ten suppliers, of a thousand lines each.
fn large_suppliers() -> List<Range> {
  paperwork = Paperwork.new(lines: 2000, wanted: 0, stocked: 0)
  catalog = Catalog(paperwork.attributes)
  paperwork.suppliers.flat_map(lines => lines.chunks(1000).map(half => catalog.range_of(half)))
}

// The same families, with no memory of what they were made from.
fn relisted(range: Range) -> Range { range.catalog.range(range.families()) }

test "what eight suppliers all sell is counted quickly" {
  common = in_all(large_suppliers()[..8])
  expect common.count() == relisted(common).count()
}

test "a result of many ranges is as quick to count with as its own families are" {
  suppliers = large_suppliers()
  (common, other) = (in_all(suppliers[..8]), suppliers[9])
  question = each(0..4)
  answers = [common, relisted(common)].map(range => match question {
    0 => range.count_outside(other)
    1 => other.count_outside(range)
    2 => range.union(other).count()
    else => range.subtract(other).count()
  })

  expect answers[0] == answers[1]
}

test "thousands of parts can be taken away one at a time" {
  Review { catalog, suppliers, stock, .. } = review()
  one_kind = catalog.family([("kind", ["kind-0"])]).to_range()
  var gaps = one_kind.subtract(suppliers[0])
  for part in stock.families() { gaps = gaps.subtract(part.to_range()) }
  expect gaps.count() == one_kind.count_outside(suppliers[0].union(stock))
}
