# partmask

A Stet package that describes billions of part variants as packed sets of options. It intersects, subtracts and merges suppliers' ranges, to show what a supplier can't provide or what has only one source, without listing the parts.

A **catalog** names the attributes and their options. A **family** has some options of each attribute, and stands for every combination of them. It's stored as a few 64-bit words, with one bit per option and one field per attribute. A **range** is any number of families, which may overlap.

## Using it

Add this folder to your project with `stet add DIR parts/partmask`.

```stet
import parts/partmask { Attribute, Catalog, Group }

fn main() {
  bolts = Catalog([
    Attribute { name: "thread", options: ["M4", "M6", "M8"] },
    Attribute { name: "length", options: ["10", "20", "30", "40"] },
    Attribute { name: "finish", options: ["plain", "zinc", "black"] },
  ])

  // An attribute that isn't named keeps all its options.
  acme = bolts.range([
    bolts.family([("thread", ["M4", "M6"])]),
    bolts.family([("length", ["10", "20"]), ("finish", ["zinc"])]),
  ])

  gaps = bolts.everything().to_range().subtract(acme).merged()
  Console.print("Acme sells {acme.count()} bolts and lacks {gaps.count()}:")
  for family in gaps.families() { Console.print("  {family}") }
  for part in gaps.examples(2) { Console.print("such as {part.join(" ")}") }
}
```
```text
Acme sells 26 bolts and lacks 10:
  thread=M8, finish=plain|black
  thread=M8, length=30|40, finish=zinc
such as M8 10 plain
such as M8 30 zinc
```

To read a range that's too large to list, break it down, or take a page or a sample:

```stet
  for row in acme.breakdown(["thread"]) { Console.print("{row.options.join(" ")}: {row.count}") }
  for part in gaps.page(position: 3, limit: 2) { Console.print("next is {part.join(" ")}") }
  for part in acme.sample(limit: 3, seed: 1) { Console.print("check {part.join(" ")}") }
```
```text
M4: 12
M6: 12
M8: 2
next is M8 20 black
next is M8 30 plain
check M6 30 plain
check M6 40 zinc
check M8 20 zinc
```

Pages and samples are in **catalog order**: by the first attribute, then the second, with options as the catalog lists them. All three answers depend only on which parts a range has, and not on its families.

To get one row for several options, give each attribute a list of named **groups**, which may be empty:

```stet
  coated = Group { name: "coated", options: ["zinc", "black"] }
  long = Group { name: "long", options: ["40", "30"] }
  short = Group { name: "short", options: ["10", "20"] }
  rows = gaps.breakdown_by_groups([("finish", [coated]), ("length", [long, short]), ("thread", [])])
  for row in rows { Console.print("{row.options.join(" ")}: {row.count}") }
```
```text
coated long M8: 4
coated short M8: 2
plain long M8: 2
plain short M8: 2
```

An attribute's groups come first, in the order you give them. An option that's in no group keeps its own rows, which follow in the catalog's order, so an attribute with no groups gives the same rows as in a plain breakdown. An option can't be in two groups, since every part is counted in exactly one row.

demo/main.stet compares three suppliers. To run it: `stet build demo/main.stet -o tmp/demo && tmp/demo`.

| Call | What it gives |
|-|-|
| `catalog.family(choices)`, `catalog.everything()` | A family |
| `catalog.range(families)`, `family.to_range()` | A range |
| `catalog.range_of(lines)` | A range straight from each line's choices. For a long list, that's two or three times as quick as making the families |
| `range.count()` | The exact number of parts, each counted once, as an i128 |
| `range.examples(limit)` | That many different parts, or all of them if there are fewer |
| `range.breakdown(attributes)` | A `Row` of `options` and an exact `count`, for each combination of those attributes' options that has a part. They're sorted by the attributes in the order you name them |
| `range.breakdown_by_groups(attributes)` | The same, where each attribute comes with a list of `Group`s. A row shows a group's name in place of an option, and counts the parts that have any of its options |
| `range.page(position, limit)` | That many parts from that position on, numbered from 0, or fewer at the end. Both numbers are i128s, and a negative one panics |
| `range.sample(limit, seed)` | That many different parts, or all of them if there are fewer. Unlike with `examples`, every part is equally likely. The same seed gives the same ones |
| `range.has(part)` | Whether it has a part, such as `["M6", "20", "zinc"]` |
| `a.intersect(b)` | The parts in both. Its families are separate if those of `a` and `b` are, and otherwise may overlap |
| `a.union(b)`, `catalog.union(ranges)` | The parts in any, with the families kept as they are |
| `a.subtract(b)` | The parts of `a` that `b` lacks, as separate families: no part is in two |
| `a.count_outside(b)` | The number of those parts, without making the families |
| `catalog.sole_sources(ranges)` | For each supplier, the parts that no other has, as separate families |
| `range.separated()` | The same parts, as separate families |
| `range.merged()` | The same parts, with families merged until no two can be without adding a part |
| `range.families()`, `family_count()`, `is_empty()` | What's in a range |
| `family.choices()`, `family.words` | A family's options, by name or as bits |

**`families`, `family_count` and `merged` can take minutes, or all the memory.** They work out every family of a range, and a result of `subtract`, `intersect` or `sole_sources` can have billions. There's no limit, and no failure to catch. `count`, `count_outside`, `is_empty`, `has`, `examples`, `breakdown`, `breakdown_by_groups`, `page` and `sample` don't need that list.

A family has `count`, `has`, `covers` and `subtract` too. Its `intersect` gives none if two families share no part, and its `merge` gives none if merging would add one.

A name that the catalog doesn't have is a failure, `BadChoice`. So is a catalog with repeated names, an empty attribute or 2^127 parts or more, as `BadCatalog`. Combining families of catalogs that differ is a bug in the caller, and panics. `catalog.matches(other)` tests for that.

A group with an unknown option, or with none, is a `BadChoice` too. It's a `BadGroup` if two of an attribute's groups have the same name or share an option, or if one is named after an option of that attribute that it doesn't have. These fail even for an empty range.

## Speed

The work depends on the number of families and how they overlap. Large jobs use all the cores, and the answers are the same on any number of them. These times are on four cores with AVX-512, for a catalog of 9 attributes and 177 billion parts, where a family is four words.

A buyer's whole review takes about 75 ms, or 50 ms with `range_of`, and 135 ms on one core. It names five suppliers of 600 product lines, 200 wanted lines and 300,000 stock parts, counts what each supplier has, lacks and shares, merges 600,000 families of gaps, and counts and samples the sole sources. It needs 60 to 75 MB besides the caller's 331 MB of names. To time it: `tmp/bench review 100 by_family`, or `by_list`.

To time single calls: `stet build bench/main.stet -o tmp/bench && tmp/bench calls`. Here, subtract and sole_sources include working out every family.

| Families of each of two suppliers | Parts of one | count | 1,000 examples | intersect | subtract | sole_sources |
|-|-:|-:|-:|-:|-:|-:|
| 100 product lines | 3 billion | 0.2 ms | 0.4 ms | 0.1 ms | 0.1 ms | 0.1 ms |
| 1,000 product lines | 27 billion | 0.2 ms | 0.3 ms | 0.2 ms | 3 ms | 5 ms |
| 3,000 product lines | 62 billion | 2 ms | 0.4 ms | 0.9 ms | 45 ms | 85 ms |
| 1,000,000 single parts | 1 million | 0 ms | 0.4 ms | 0.2 s | 0.4 s | 0.7 s |

- **A subtraction can need far more families than it was given:** 3.1 million in the third row. So a large result of `subtract` or `sole_sources` keeps only what it was made from, and so does a large intersection. `count` and `has` need none of its families, and `is_empty` and `examples` only the first few. `families`, `family_count` and `merged` work them out each time, so keep their answers if you need them often. A union leaves them unlisted.
- **Further calls work from the ranges that a large result was made from,** which it keeps in memory. This goes for `count`, `count_outside`, `subtract`, `intersect`, `separated` and `sole_sources`, through any mix of those, `union` and `merged`. In the buyer's review, the union of the sole sources takes under 10 ms to count, or to subtract from what's wanted. bench/follow_up.stet times more such questions.
- **Subtract a union, and not one range at a time,** unless the order matters. Each call goes over all that the result was made from, so taking away 2,000 lines in a loop takes 0.3 s, and 6,000 take 2 s.
- **Keep a stock list in a range of its own.** A range of nothing but single parts takes one word for each, if a part's options fit in 63 bits. It's counted as it's made, and is compared with a supplier's lines in a nanosecond or two for each part. Counting what's left of a broad family without it takes about a microsecond for each, or more in a wide catalog.
- **A catalog is quickest if its attributes fit in 64 bytes,** at a byte for each 8 options or fewer. A range then stores and handles a family as one vector of 16, 32 or 64 bytes. Wider catalogs can take several times as long.
- **Counting a union exactly is #P-hard,** so families that all overlap each other in unrelated ways are slow. With ten attributes of ten options, 200 families that each have a random half of the options take 10 ms to count, and 1,000 take 2 s.
- **`subtract` can be slow to find that nothing is left,** in a catalog of dozens of attributes. If 40 narrow families cover everything, and 16 broad ones each limit two attributes of their own, it takes 2 s, and twice as long for each further broad one. `count_outside` answers at once.

### Many suppliers

These markets are drawn by bench/markets.stet, with 200 wanted lines. Each line has one option of the first attribute, and lines that have several are far slower. Each figure is the time to make the range, count it, and take 1,000 examples and ask `has` of each, with the whole program's peak memory. To time one: `tmp/bench many_suppliers not_single_sourced 10 600 200`, or `any_gap`, or `single_sourced`.

| Suppliers | Lines of each | Withdrawn from each | Wanted, less the union of the sole sources | The union of their gaps in what's wanted |
|-:|-:|-:|-:|-:|
| 10 | 600 | 200 | 0.2 s, 13 MB | 0.1 s, 13 MB |
| 24 | 600 | 0 | 0.8 s, 11 MB | 0.1 s, 13 MB |
| 12 | 2,000 | 0 | 1.1 s, 16 MB | 0.2 s, 22 MB |
| 40 | 600 | 200 | 2.7 s, 24 MB | 0.2 s, 19 MB |
| 40 | 2,000 | 0 | 2.8 s, 25 MB | 0.5 s, 29 MB |
| 40 | 2,000 | 600 | 6 s, 40 MB | 0.7 s, 38 MB |
| 40 | 2,000 | 2,000 | 26 s, 57 MB | 0.8 s, 50 MB |

The memory grows in step with the number of lines. These limits remain:

| What's slow | As measured |
|-|-|
| Sole sources where thousands of lines are withdrawn from each supplier | The last row above. Twelve such suppliers take 12 s |
| Counting dozens of suppliers' parts in the whole catalog, and not just in what's wanted | The union of the sole sources of 40 suppliers of 600 lines takes 7 s, or 50 s and 27 MB with 200 withdrawn from each. Ten of those take 1.5 s |
| `is_empty` and `examples` of a range that has hardly any parts, since each call searches for them again | The 75 parts that only one of 40 suppliers of 3,000 lines has take 5 s to find |
| Listing a result of many suppliers | About 2 million families a second, where a plain subtraction gives 60 million |
| Comparing a long stock list with each supplier in turn, since each result keeps its own copy | For 300,000 parts, 13 to 22 MB for each supplier |
| A union of over a thousand large sole sources | 1,500 suppliers of five lines take 2.3 s and 77 MB |
| `sole_sources` of more than 64 suppliers lists any that are large results, however many families that takes. Find the sole sources first, and subtract afterward, if they all lack the same range | 70 suppliers of 300 lines, with 100 withdrawn, take 0.2 s and 51 MB |

### Shared parts, repeats and daily changes

Each time includes making the ranges, and the memory is the whole program's peak. To time them: `tmp/bench shared_parts`, `repeats` and `daily_changes`.

| Question | Its count | The slowest of 1,000 examples, a page or a sample of 100, and a breakdown | Memory |
|-|-:|-:|-:|
| What 40 suppliers of 20 lines all sell, of 162 bolts | 20 ms | 1 ms | 13 MB |
| What ten suppliers of the same 600 lines all sell | 5 ms | 4 ms | 13 MB |
| What two lists of 300,000 of those bolts share | 0.2 s | 1 ms | 47 MB |
| 200 lines, with one added and one withdrawn on each of 730 days | 0.1 s | 0.1 s | 28 MB |

- **What has two or more sources** is the suppliers' union, less the union of their sole sources. That takes as long as counting both does, by `count_outside` or by `subtract`: 2.5 s for 24 suppliers of 600 lines, and 7 s for 40.
- **Asking for more examples than there are parts** takes about as long as asking for all of them: 0.7 s for 6,000 lines of 768,000 parts.
- **A repeated family is only looked at to be passed over.** The range still keeps it, and `families` gives it.

These limits remain:

| What's slow | As measured |
|-|-|
| What many suppliers all sell, once they each have thousands of lines | Eight suppliers of 2,000 lines take 0.5 s and 100 MB. Eight of 3,000 take 14 s and 27 MB, and 40 take 21 s and 49 MB. A page takes as long again |
| Listing a large intersection | It has a family for each pair that overlaps, until those take 8 to 32 MB. Past that it has separate families, which can be far more, and come at about 2 million a second |
| Counting an intersection where every family meets every other | 5,000 by 5,000 take 1.7 s and 24 MB. With four attributes of 2,000 options, 2,000 by 2,000 take 17 s |
| Thousands of days of changes, since a range keeps them all | 2,000 days take 0.5 s and 134 MB, and 1 s for a sample of 100. 3,650 days take 2 s, and 5 s for the sample |
| Reading a range that had many changes each day | With 20 lines added and 20 withdrawn on each of 365 days, the count takes 0.5 s, a page 5 s and a sample of 100 takes 18 s |
| Merging after each day's changes, since that lists the families | 365 days take 5 s |
| A union that has the same stock list many times | 40 times 300,000 parts take 1.5 s and 143 MB for each question |
| More examples than there are, of a few parts in a great many families, since it has to look at each family | For 100,000 lines of 162 bolts, 163 examples take 9 ms, and 162 take 2 ms |

### Breakdowns, pages and samples

These are two results of the same markets, with 600 lines for each supplier. To time them: `tmp/bench reading`.

| Question | Wanted, less five suppliers | Wanted, less 24 suppliers' sole sources |
|-|-:|-:|
| `count` | 0.3 ms | 0.6 s |
| By the first, the eighth or the ninth attribute (8 to 39 rows) | 1 ms | 0.4 to 0.6 s |
| By the third (80 rows) | 5 ms | 2.5 s |
| By the second and the third (2,400 rows) | 50 ms | 8 s |
| By three groups of the third | 1 ms | 0.5 s |
| By ten groups each of the second and the third, with no neighbors in a group (100 rows) | 13 ms | 7 s |
| By two groups of each of the nine attributes (512 rows) | 17 ms | 5.5 s |
| A page of 100 from 0 | 1 ms | 0.5 s |
| A page of 100 from 3 billion | 2 ms | 1 s |
| A sample of 100 | 5 ms | 2 s |
| A sample of 1,000 | 20 ms | 4 s |
| The whole program's peak memory | 13 MB | 37 MB |

All three work by counting parts of the range, so whatever is slow to count is slow to read. A group is counted as a whole, so it needs no rows for its options. These limits remain too:

| What's slow or large | As measured |
|-|-|
| Many small pages, since nothing is kept between calls. Ask for a long page, and show it a screen at a time | Each page counts the range again, as above. A stock list of 300,000 parts is sorted again, in 8 ms |
| Many rows or picks, with dozens of suppliers | With 40 suppliers and 200 lines withdrawn from each, the second result takes 9 s by the third attribute, 4 s for a page and 19 s for a sample of 1,000, in 39 MB. By two groups of each attribute it takes 24 s |
| A long answer, which is all in memory | Of the first result, 600,000 rows take 0.5 s and 164 MB. A million parts take about 550 MB, and 1 s as a page or 4 s as a sample |
| A stock list that isn't in a range of its own | By every attribute, 300,000 parts take 0.1 s, or 0.6 s as a union of two lists. Less 24 suppliers' sole sources they take 9 s, and a page takes 2 s. Each needs under 170 MB |
| A large sample, where families each narrow attributes of their own | With 16 attributes, the sole sources of eight suppliers who each narrow two are counted in 3 ms, but a sample of 1,000 takes 23 s |

## What's proved and what's tested

Counting, comparing, intersecting, subtracting and merging single families are proved. **For a range, only some steps of the work are proved, so its final answers are only tested.** That includes its count, even with just two families.

The proofs hold for every catalog, of each call that returns. They start from options as bits, and packed/meaning.stet says what it means for a family to have a part.

**Proved of families:**
- `count` is the number of parts that the family has.
- `covers` is true just when it has every part of the other.
- `intersect` has just the parts that both have.
- `merge` adds no part and loses none. It only refuses if the family with the options of both would add a part.
- `subtract` puts each uncovered part in exactly one family, and no other part in any. Its result is a range, so reading that, as with `families` or `count`, is only tested.

The last four assume that catalogs which match have the same attributes and options. That rests on a SHA-256 hash of their names.

**Partly proved of ranges.** In every row, giving the proved steps the right input and putting their results together are only tested.

| Rule | The steps that are proved | Also only tested |
|-|-|-|
| `subtract` and `sole_sources` leave just the uncovered parts, as separate families. | Cutting any number of overlapping families out of one family does that, and leaves no empty family. If it stops after the first few, those are still separate and uncovered. | Finding which families to cut out, though the test of whether two overlap is proved. The shortcut for stock lists. |
| `merged` adds no part and loses none. | Joining two families gives just the parts of both. Merging a batch of families adds no part, and loses none if they're marked as separate, as a subtraction's are. | That it loses no part of other families, keeps separate families separate, and leaves nothing to merge. |
| A count has each part once. | A large result can be counted by adding and taking away counts of the ranges that it came from. The sums for an intersection, a subtraction and a union count each of their parts once, and no other. So does the sum for a range that ranges were added to and taken from in turn. | Each of those counts, and every other way of counting a range. |
| Further calls on a large result give the right parts. | The result keeps a formula, such as "in A, but not in B". Combining formulas is right for an intersection, a subtraction, a union and a sole source. So is a formula's answer for a part, given which ranges have it. Each time the result is divided to make its families, each of its parts goes in just one piece, and no other part in any. | Finding which ranges have a part, and turning the pieces into families. |
| Page after page gives every part once. | Given the count, a page takes just the positions from its own up to its limit or the end. The next page skips none and repeats none. | Finding the part at each position. |
| A sample is fair, and repeats no part. | Given the count, it takes as many different positions as its limit, or all of them, in order. | That it's fair, and finding the part at each position. |
| A breakdown counts each part in exactly one row. | Dividing neighboring options into shorter runs leaves no gap or overlap. Narrowing a range's formula to a run, or to a group's options, keeps just the parts that have one of them. | Each row's count, and that the rows add up to the range's. |
| A group's options share its rows, which come first and show its name. | Each option gets a number, and two get the same one just if a group has both. Groups are numbered first, in the order given. A number leads back to the group's name, or else to the option's. | Making and sorting the rows by those numbers, and that an empty list of groups gives a plain breakdown. |
| No option is in two groups. | A group is refused for sharing an option just when an earlier group has one of its options. | The other ways that a group can fail. |
| Examples are different parts of the range, as many as you ask for. | There are never more than you asked for. | The rest of the rule. |

**Only tested:** everything else, including turning names into bits and back, that ranges with the same parts give the same breakdowns, pages and samples, and that any call ends or is quick.
- tests/against_model.tests compares the calls with a model that lists every part, on random catalogs whose fields cross words, both narrow enough for a vector and wider.
- tests/chains.tests feeds results into further calls, on catalogs of up to 2^126 parts, and with results large enough to stay unlisted. It also checks what counts rely on: that families marked as separate are, that shards share no option, and that no field or stored block is empty.
- Where a catalog has at most 2^48 parts, families' sizes are added as floats, which is exact at that size. packed/tally.tests tries both sides of that limit, and tests/limits.tests does so for single parts in 63 bits and for the sieve.
- tests/counts_without_listing.tests puts a limit on the work of counting the buyer's review's large results together, and tests/long_lists.tests on that of taking long lists away. tests/unlistable.tests gives the calls results that have billions of families.
- tests/selections.tests compares random formulas' families and counts with a plain version. tests/crowds.tests asks about each number of suppliers from 2 to 40, with results too large to list. tests/many_suppliers.tests and test/many_suppliers.sh do so at a distributor's size. Their memory is only measured by hand.
- tests/sold_by_all.tests intersects up to 40 drawn suppliers, tests/repeats.tests gives the calls the same families thousands of times, and tests/changes.tests changes a range daily in six ways, mostly under a limit on memory. tests/examples.tests checks the examples' order, and limits the work of passing over families. packed/part_sets.tests limits how many parts a comparison with sole sources looks at, and test/overlaps_and_changes.sh asks such questions at full size.
- Breakdowns, with groups and without, pages and samples are compared with the model too, and are asked of the results that are too large to list. tests/groups.tests checks each way that a group can fail. tests/sampling.tests and packed/ranks.tests count how often each part, and each set of positions, is picked. tests/reading.tests and test/reading.stet check the answers for the two results that are timed above.
- test/real_size.stet checks the calls against each other on catalogs of billions of parts, and test/review.stet checks the buyer's review against the counts from before the package was tuned.

**Checked at run time,** by a panic: that families come from matching catalogs, that each `Family` has an option of every attribute and no other bits, that no stored block of a range is empty, that each unlisted result keeps what it was made from, that each family that's dealt to a shard lies wholly in it, that neither half of a halved family is empty, that no family is merged with itself, that each case's parts are counted once, that each position of a page or a sample leads to one part, and that no count overflows. A count from other ranges may wrap on the way, and is only checked to be between zero and the size of the catalog.
