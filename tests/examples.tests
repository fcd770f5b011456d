// Asks for most of a range's parts, or more than it has. These tests would run past their limit on
// steps if every family's parts were gone through, so don't raise that.
import ../bench/draws { Draws, catalog_of }

test "asking for more examples than there are parts gives each part once, quickly" {
  var catalog = catalog_of([40, 30, 80, 8]), drawn = Draws {}
  examples = drawn.lines(catalog, 6000).examples(each(768_001, 1_000_000))
  expect examples.size == 768_000 and Set.of(examples).size == 768_000
}
