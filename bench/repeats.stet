// Times ranges that list the same parts again and again.
import ./draws { Draws }
import ./fasteners
import ./numbering { numbered }
import ./timing { Filter }

pub fn run(filter: Filter) {
  filter.run("same_stock", timer => timer.count_and_read(() => {
    var catalog = fasteners.catalog(), drawn = Draws {}
    catalog.union(List.filled(8, drawn.single_parts(catalog, 300_000)))
  }))

  // These lines have all 768,000 parts, many times over.
  filter.run("all_examples", timer => {
    var drawn = Draws {}
    range = drawn.lines(numbered([40, 30, 80, 8]), 6000)
    for limit in [768_000, 768_001, 1_000_000] {
      timer.time("{limit}", () => Set.of(range.examples(limit)).size)
    }
  })
}
