// Lists the same families again and again. That mustn't change an answer, or multiply the work. The
// test would run past its limit on steps if it did, so don't raise that.
import partmask { Range }
import ../bench/draws { Draws }
import ../bench/numbering { numbered }
import ./helpers { in_megabytes }

// How a range comes to have its families many times.
type Repeating = in_one_list | by_union

fn repeated(range: Range, how: Repeating, edit drawn: Draws) -> Range {
  families = range.families()
  times = 40_000 / families.size
  match how {
    :in_one_list => {
      again = List.filled_by(times * families.size, _ => families[drawn.below(families.size)])
      range.catalog.range(again + families)
    }
    :by_union => range.catalog.union(List.filled(times, range))
  }
}

fn results(a: Range, b: Range) -> List<Range> {
  catalog = a.catalog
  [a.intersect(b), a.subtract(b), a.union(b), catalog.union(catalog.sole_sources([a, b]))]
}

// The last catalog's parts don't fit in a word, nor its masks in a vector.
test "listing the same parts again changes no answer, and takes only megabytes" {
  (sizes, fixed, size) = each<(List<Int>, Size, Size)>(
    ([6, 9, 3], 3, 100),
    ([40, 30, 80, 8], 0, 20),
    ([40, 30, 80, 12, 8, 16], 1, 200),
    (List.filled(33, 9), 33, 100),
  )

  var drawn = Draws {}
  (catalog, how) = (numbered(sizes), each(Repeating.all))
  lines = drawn.lines(catalog, size + size / 2, fixed).families()
  (a, b) = (catalog.range(lines[..size]), catalog.range(lines[size / 2..]))
  (long_a, long_b) = (repeated(a, how, edit drawn), repeated(b, how, edit drawn))
  in_megabytes(100, () => {
    expect long_a.count_outside(long_b) == a.count_outside(b)

    expected = results(a, b)
    for at, range in results(long_a, long_b) {
      expect range.count() == expected[at].count()
      expect range.sample(10, seed: 1) == expected[at].sample(10, seed: 1)
      expect range.examples(10).count(part => expected[at].has(part)) == 10
    }
  })
}
