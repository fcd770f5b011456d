# Reviews

## 2027-01-08, at e959407

One bug, in memory use. I saw no wrong answer. Times are on four cores.

### Bug: asking what every supplier sells takes gigabytes, even of 162 parts

**Input.** Intersect the suppliers in turn, and count the result. The catalog is SPEC.md's six threads, nine lengths and three finishes. Each supplier has 20 lines, and a line is a run of each attribute's options.

```stet
import partmask { Attribute, Catalog, Range }

const sizes: List<Int> = [6, 9, 3]
const supplier_count = 10

fn draw(edit x: Int, limit: Int) -> Int {
  x = x * 48_271 % 2_147_483_647
  x % limit
}

fn main() {
  bolts = Catalog(List.filled_by(3, at => {
    Attribute { name: "a{at}", options: List.filled_by(sizes[at], option => "{option}") }
  }))

  var x = 1, suppliers = List<Range>()
  for _ in 0..supplier_count {
    suppliers.push(bolts.range_of(List.filled_by(20, _ => List.filled_by(3, at => {
      start = draw(edit x, sizes[at])
      length = draw(edit x, sizes[at]) + 1
      ("a{at}", List.filled_by(length, step => "{(start + step) % sizes[at]}"))
    }))))
  }

  var sold_by_all = copy suppliers[0]
  for supplier in suppliers[1..] { sold_by_all = sold_by_all.intersect(supplier) }
  Console.print("{sold_by_all.count()}")
}
```

**The right answer** is the count below, in megabytes. I found the counts by asking each supplier's `has` about all 162 parts. NOTES.md's rule 8 says that with up to 40 suppliers, one more never turns the megabytes that a count needs into gigabytes. The program never calls `families`, `family_count` or `merged`, and README.md gives no such limit for `intersect`. The question isn't a hard one: if each supplier is `separated()` first, the same loop takes 20 ms and 13 MB at most, even for 40 suppliers.

| Suppliers | Right count | What the program did |
|-:|-:|-|
| 7 | 156 | 156, in 38 MB |
| 8 | 156 | 156, in 194 MB |
| 9 | 156 | 156, in 1,031 MB |
| 10 | 156 | 156, in 5,440 MB |
| 11 | 155 | It had no answer when I stopped it, at 7,600 MB |

Other inputs show it too:
- README.md's Acme, of 26 bolts in two families, as each of 26 suppliers takes 2,851 MB, where 24 take 715 MB. I stopped 28 at 7,600 MB.
- Ten suppliers who all sell the lines of `Market(1, lines: 600).listed[0]`, from bench/fasteners.stet, take 4,382 MB, where eight take 316 MB.
- The eight different suppliers of `Market(8, lines: 3000)` take 1,045 MB and 31 s to give 142,732,206. Separated first, they take 22 MB and 8 s.

### For the owner to decide

README.md or NOTES.md names each of these limits, so I don't count them as bugs. Each could hurt a user.
- **"What has two or more sources?" takes over a minute,** for `Market(40, lines: 600)`. The suppliers' union, with `count_outside` of their sole sources, takes 90 s. The union of what each shares with those before it takes 76 s to count. Taking one count from the other gives the same 164,797,207,286 in 5 s. README.md warns of counts in the whole catalog, but its figure for this market is 7 s.
- **The 65th supplier is a cliff.** With 2,000 lines each and 600 withdrawn, finding the sole sources of 64 and counting the first takes 17 s and 60 MB. I stopped 65 after 45 s, at 2,700 MB. README.md's example of this limit takes only 0.2 s.
- **A page with no real limit ends the program.** `page(0, i128.max_value())` of 4 billion parts stops at once, out of memory. NOTES.md allows a limit as large as any count.
- **`merged` has no limit either,** and README.md's first example calls it on everything less a supplier. With the union of 24 suppliers of 600 lines, that takes 23 s and 5,654 MB, where the count takes 1 s.
- **Finding that nothing is left** takes 35 s with 20 broad families, in README.md's case of 40 narrow ones.
- **Groups that share an option are refused,** such as "coated" and "bright" with zinc in both. The message is clear. This is NOTES.md's open question.

### What I tried
- About 2,200 random runs of 22 chained calls, against a model of my own, with no difference and no panic. They mixed `subtract`, `intersect`, `union`, `merged`, `separated` and `sole_sources`, on narrow and wide catalogs, with stock lists, repeated lines and the same supplier given twice. I checked counts, `has`, examples, pages, samples, families, and breakdowns with scattered groups and without. Another 1,900 runs passed on a copy whose thresholds I lowered, to leave more results unlisted.
- Catalogs of one part and of 2^126, the largest positions, limits and seeds, empty, accented and nearly equal names, 2,500 groups of one attribute, and each way for a group to fail, on an empty range and a full one.
- The time and memory to count and read unions, intersections and gaps of up to 40 suppliers, a stock list of 300,000 parts among broad lines, and a result made again from its own families.
