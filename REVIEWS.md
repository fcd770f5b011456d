# Reviews

## 2027-01-08, at e959407

One bug, in memory use. I saw no wrong answer. Times are on four cores.

### Bug: asking what every supplier sells takes gigabytes, even of 162 parts

**Input.** Intersect the suppliers in turn, and count the result. The catalog is SPEC.md's six threads, nine lengths and three finishes. Each supplier has 20 lines, and a line is a run of each attribute's options.

```stet
import partmask { Attribute, Catalog, Range }

const sizes: List<Int> = [6, 9, 3]
const supplier_count = 10

fn draw(edit x: Int, limit: Int) -> Int {
  x = x * 48_271 % 2_147_483_647
  x % limit
}

fn main() {
  bolts = Catalog(List.filled_by(3, at => {
    Attribute { name: "a{at}", options: List.filled_by(sizes[at], option => "{option}") }
  }))

  var x = 1, suppliers = List<Range>()
  for _ in 0..supplier_count {
    suppliers.push(bolts.range_of(List.filled_by(20, _ => List.filled_by(3, at => {
      start = draw(edit x, sizes[at])
      length = draw(edit x, sizes[at]) + 1
      ("a{at}", List.filled_by(length, step => "{(start + step) % sizes[at]}"))
    }))))
  }

  var sold_by_all = copy suppliers[0]
  for supplier in suppliers[1..] { sold_by_all = sold_by_all.intersect(supplier) }
  Console.print("{sold_by_all.count()}")
}
```

**The right answer** is the count below, in megabytes. I found the counts by asking each supplier's `has` about all 162 parts. NOTES.md's rule 8 says that with up to 40 suppliers, one more never turns the megabytes that a count needs into gigabytes. The program never calls `families`, `family_count` or `merged`, and README.md gives no such limit for `intersect`. The question isn't a hard one: if each supplier is `separated()` first, the same loop takes 20 ms and 13 MB at most, even for 40 suppliers.

| Suppliers | Right count | What the program did |
|-:|-:|-|
| 7 | 156 | 156, in 38 MB |
| 8 | 156 | 156, in 194 MB |
| 9 | 156 | 156, in 1,031 MB |
| 10 | 156 | 156, in 5,440 MB |
| 11 | 155 | It had no answer when I stopped it, at 7,600 MB |

Other inputs show it too:
- README.md's Acme, of 26 bolts in two families, as each of 26 suppliers takes 2,851 MB, where 24 take 715 MB. I stopped 28 at 7,600 MB.
- Ten suppliers who all sell the lines of `Market(1, lines: 600).listed[0]`, from bench/fasteners.stet, take 4,382 MB, where eight take 316 MB.
- The eight different suppliers of `Market(8, lines: 3000)` take 1,045 MB and 31 s to give 142,732,206. Separated first, they take 22 MB and 8 s.

### For the owner to decide

README.md or NOTES.md names each of these limits, so I don't count them as bugs. Each could hurt a user.
- **"What has two or more sources?" takes over a minute,** for `Market(40, lines: 600)`. The suppliers' union, with `count_outside` of their sole sources, takes 90 s. The union of what each shares with those before it takes 76 s to count. Taking one count from the other gives the same 164,797,207,286 in 5 s. README.md warns of counts in the whole catalog, but its figure for this market is 7 s.
- **The 65th supplier is a cliff.** With 2,000 lines each and 600 withdrawn, finding the sole sources of 64 and counting the first takes 17 s and 60 MB. I stopped 65 after 45 s, at 2,700 MB. README.md's example of this limit takes only 0.2 s.
- **A page with no real limit ends the program.** `page(0, i128.max_value())` of 4 billion parts stops at once, out of memory. NOTES.md allows a limit as large as any count.
- **`merged` has no limit either,** and README.md's first example calls it on everything less a supplier. With the union of 24 suppliers of 600 lines, that takes 23 s and 5,654 MB, where the count takes 1 s.
- **Finding that nothing is left** takes 35 s with 20 broad families, in README.md's case of 40 narrow ones.
- **Groups that share an option are refused,** such as "coated" and "bright" with zinc in both. The message is clear. This is NOTES.md's open question.

### What I tried
- About 2,200 random runs of 22 chained calls, against a model of my own, with no difference and no panic. They mixed `subtract`, `intersect`, `union`, `merged`, `separated` and `sole_sources`, on narrow and wide catalogs, with stock lists, repeated lines and the same supplier given twice. I checked counts, `has`, examples, pages, samples, families, and breakdowns with scattered groups and without. Another 1,900 runs passed on a copy whose thresholds I lowered, to leave more results unlisted.
- Catalogs of one part and of 2^126, the largest positions, limits and seeds, empty, accented and nearly equal names, 2,500 groups of one attribute, and each way for a group to fail, on an empty range and a full one.
- The time and memory to count and read unions, intersections and gaps of up to 40 suppliers, a stock list of 300,000 parts among broad lines, and a result made again from its own families.

## 2027-01-08, a second review, at 0586ca2

Two bugs, in time and memory. I saw no wrong answer and no panic. The code hasn't changed since the first review, so its bug is still open. Times are on four cores.

### Bug 1: applying a few hundred changes to a range, in order, takes minutes

**Input.** A supplier starts with 200 lines. Each day it adds one line and withdraws another. The order matters, since a later line can bring back parts that were withdrawn. Save this in bench/:

```stet
import ./fasteners { Market }

const days = 365

fn main() {
  market = Market(days, lines: 1, withdrawn: 1)
  var sold = copy market.wanted
  for day in 0..days { sold = sold.union(market.listed[day]).subtract(market.withdrawn[day]) }
  Console.print("{sold.count()}")
}
```

**The right answer** is the count below, in seconds at most. SPEC.md says that counts must come quickly, and the largest input here has just 1,660 lines. The program never asks for families. README.md warns of subtracting in a loop, but its figure is 2 s for 6,000 lines, and subtracting one union of all the withdrawn lines would give other parts. I found the counts by taking from each line all that's withdrawn after it was added, and counting the union of those. That takes 0.13 s for 730 days.

| Days | Right count | What the program did |
|-:|-:|-|
| 100 | 8,076,085,273 | The same, in 0.3 s and 13 MB |
| 200 | 11,103,099,926 | The same, in 4 s and 71 MB |
| 365 | 15,393,743,777 | The same, in 49 s and 395 MB |
| 500 | 18,942,059,351 | The same, in 186 s and 915 MB |
| 730 | 24,035,633,199 | It had no answer when I stopped it, at 8 minutes and 1,617 MB |

### Bug 2: counting what two lists of single parts share takes gigabytes, if they repeat parts

This is close to the first review's bug, but needs only two ranges and one `intersect`.

**Input.** Two lists name one bolt on each row, as a list of orders or of stock by branch would. With `bolts`, `sizes` and `draw` from the first review's program:

```stet
  rows = 300_000
  var x = 1
  lists = List.filled_by(2, _ => bolts.range_of(List.filled_by(rows, _ => {
    List.filled_by(3, at => ("a{at}", List.filled(1, "{draw(edit x, sizes[at])}")))
  })))
  Console.print("{lists[0].intersect(lists[1]).count()}")
```

**The right answer** is 162, since each list has every bolt, and it should take megabytes. NOTES.md's rule 7 says that a count doesn't wait for families to be listed. Each list is in a range of its own, as README.md advises, and its table gives 0.2 s to intersect two lists of a million. With each list `separated()` first, the whole program takes 0.2 s and 141 MB.

**What the program did.** It gave 162 in 978 MB for 100,000 rows, and in 3,821 MB for 200,000. For 300,000 it had no answer when I stopped it, at 7,600 MB.

### For the owner to decide

I don't count these as bugs, since a documented limit covers them or they took under a minute. Each could hurt a user.
- **README.md's times for many suppliers need each line to have just one option of the first attribute,** which it doesn't say. Take what's wanted less the sole sources of `Market(10, lines: 100)`, which is counted in 2 ms. If the first attribute is drawn as a run, like the others, the count takes 16 s and a page of 100 takes 21 s. I stopped a sample of 100 after 90 s. NOTES.md lets families that all overlap stay slow, but SPEC.md's own example of a family has several options of every attribute.
- **`has` is slow on the gaps in a stock list.** For everything less 300,000 of the fasteners, 10,000 calls take 16 s, where asking the list itself takes 0.9 s. With two attributes of 1,000 options, 1,000 calls take 17 s, against 0.07 s. README.md gives no time for this.
- **Asking for more examples than there are is slow.** With attributes of 40, 30, 80 and 8 options, and 3,000 lines that cover all 768,000 parts, `examples(768_000)` takes 1.4 s and `examples(768_001)` takes 24 s. A page of them all takes 0.3 s.
- **Attributes that no line names can slow a count.** Counting the sole sources of `Market(40, lines: 600)` takes 12 s, and 84 s if the catalog has 16 more attributes of ten options.

### What I tried
- 264 random runs of 40 chained calls, against a model of my own, with no difference. Ranges started with up to 20,000 single parts or 1,100 lines, with the real thresholds. Catalogs had an attribute of up to 20,000 options, dozens of attributes of one option, masks of 64 and 65 bytes, or over 2^100 parts. Besides counts and the ways to read a range, I checked that separate families are separate, and that `merged` leaves nothing to merge.
- Ten of those runs on one core and on four, which gave the same families, examples and samples.
- Installing the package in another project with `stet add`, and from there README.md's families, examples, page and sample, some failures' messages, catalogs made apart, and empty lists of suppliers.
- That `range_of` reports the first of 50,000 bad lines, in each of 500 tries, and that a sample of one is fair over negative and evenly spaced seeds.
- The time and memory of long loops of calls, ten stock lists as suppliers, single parts withdrawn from lines, lines that narrow only two attributes, and catalogs of 100 attributes.
