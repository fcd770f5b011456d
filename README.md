# partmask

partmask is a Stet package for buyers who compare suppliers' ranges of parts. It finds the **gaps**, which are the parts that a supplier can't provide, and the **sole sources**, which are the parts that only one supplier has. It counts them exactly and gives examples, even when there are billions, because it doesn't list the parts.

A **catalog** names the attributes and their options, and a **part** has one option of each attribute. A **family** has some options of each attribute, and stands for every combination of them. It's stored as a few 64-bit words, with one bit for each option. A **range** is any number of families, which may overlap, such as all that a supplier sells. A family in a supplier's list is also called a line.

## Finding gaps and sole sources

Make a project and add the package to it, where `$PARTMASK` is the path of this folder:

```sh
stet new buyer tool empty
cd buyer
stet add "$PARTMASK" parts/partmask
```

Put this in src/main.stet, and then run `stet run`:

```stet
import parts/partmask { Attribute, Catalog, Range }

fn show(title: Str, range: Range) {
  Console.print("{title} {range.count()} bolts")
  for part in range.examples(2) { Console.print("  such as {part.join(" ")}") }
}

fn main() {
  bolts = Catalog([
    Attribute { name: "thread", options: ["M4", "M6", "M8"] },
    Attribute { name: "length", options: ["10", "20", "30", "40"] },
    Attribute { name: "finish", options: ["plain", "zinc", "black"] },
  ])

  // An attribute that isn't named keeps all its options.
  acme = bolts.range([
    bolts.family([("thread", ["M4", "M6"])]),
    bolts.family([("length", ["10", "20"]), ("finish", ["zinc"])]),
  ])

  borel = bolts.range([bolts.family([("finish", ["zinc"])])])

  wanted = bolts.everything().to_range()
  gaps = wanted.subtract(acme)
  show("Acme lacks", gaps)
  show("Both lack", wanted.subtract(bolts.union([acme, borel])))

  sole = bolts.sole_sources([acme, borel])
  show("Only Acme sells", sole[0])
  show("Only Borel sells", sole[1])
}
```
```text
Acme lacks 10 bolts
  such as M8 10 plain
  such as M8 30 zinc
Both lack 8 bolts
  such as M8 10 plain
  such as M8 10 black
Only Acme sells 16 bolts
  such as M4 10 plain
  such as M4 10 black
Only Borel sells 2 bolts
  such as M8 30 zinc
  such as M8 40 zinc
```

demo/main.stet compares three suppliers. To try it, run `stet run demo/main.stet` in this folder.

## Reading a result

The examples in this section go at the end of that `main`. A small result can be listed as families:

```stet
  for family in gaps.merged().families() { Console.print("{family}") }
```
```text
thread=M8, finish=plain|black
thread=M8, length=30|40, finish=zinc
```

**`families`, `family_count` and `merged` can take minutes, or all the memory.** They work out every family of a range, and a result of `subtract`, `intersect` or `sole_sources` can have billions. There's no limit, and no failure to catch. `count`, `count_outside`, `is_empty`, `has`, `examples`, `breakdown`, `breakdown_by_groups`, `page` and `sample` don't need that list.

To read a range that's too large to list, break it down, or take a page or a sample:

```stet
  for row in acme.breakdown(["thread"]) { Console.print("{row.options.join(" ")}: {row.count}") }
  for part in gaps.page(position: 3, limit: 2) { Console.print("next is {part.join(" ")}") }
  for part in acme.sample(limit: 3, seed: 1) { Console.print("check {part.join(" ")}") }
```
```text
M4: 12
M6: 12
M8: 2
next is M8 20 black
next is M8 30 plain
check M6 30 plain
check M6 40 zinc
check M8 20 zinc
```

Pages and samples are in **catalog order**: by the first attribute, then the second, with options as the catalog lists them. All three answers depend only on which parts a range has, and not on its families.

To get one row for several options, give each attribute a list of named **groups**, which may be empty:

```stet
  coated = partmask.Group { name: "coated", options: ["zinc", "black"] }
  long = partmask.Group { name: "long", options: ["40", "30"] }
  short = partmask.Group { name: "short", options: ["10", "20"] }
  rows = gaps.breakdown_by_groups([("finish", [coated]), ("length", [long, short]), ("thread", [])])
  for row in rows { Console.print("{row.options.join(" ")}: {row.count}") }
```
```text
coated long M8: 4
coated short M8: 2
plain long M8: 2
plain short M8: 2
```

An attribute's groups come first, in the order you give them. An option that's in no group keeps its own rows, which follow in the catalog's order, so an attribute with no groups gives the same rows as in a plain breakdown. An option can't be in two groups, since every part is counted in exactly one row.

## The calls

These make families and ranges:
- `catalog.family(choices)` and `catalog.everything()` make a family. `catalog.range(families)` and `family.to_range()` make a range.
- `catalog.range_of(lines)` makes a range straight from each line's choices, which is two or three times as quick for a long list.

These combine ranges. Families are **separate** if no part is in two of them.
- `a.subtract(b)` has the parts of `a` that `b` lacks, as separate families. `a.count_outside(b)` only counts them.
- `catalog.sole_sources(ranges)` gives each supplier's parts that no other has, as separate families.
- `a.intersect(b)` has the parts that are in both. Its families are separate if those of `a` and `b` are, and otherwise may overlap.
- `a.union(b)` and `catalog.union(ranges)` have the parts that are in any, and keep the families as they are, in order.
- `range.separated()` has the same parts as separate families. `range.merged()` merges families until no two can be without adding a part.

These read a range:
- `count()` is the exact number of parts, as an i128. `is_empty()` says whether there are none, and `has(part)` asks about one, such as `["M6", "20", "zinc"]`.
- `examples(limit)` gives that many different parts, or all of them if there are fewer. So does `sample(limit, seed)`, but there every part is equally likely, and the same seed gives the same ones.
- `page(position, limit)` gives that many parts from that position on, numbered from 0, or fewer at the end. Both numbers are i128s, and a negative one panics.
- `breakdown(attributes)` gives a `Row` of `options` and an exact `count` for each combination of those attributes' options that has a part. The rows are sorted by the attributes in the order you name them. In `breakdown_by_groups`, a row shows a group's name, and counts the parts that have any of its options.
- `families()` lists the families, and `family_count()` counts them.

A family has `count`, `has`, `covers` and `subtract` too. Its `intersect` gives none if two families share no part, and its `merge` gives none if merging would add one. `choices()` gives its options by name, and `words` has them as bits.

A name that the catalog doesn't have is a failure, `BadChoice`. So is a catalog with repeated names, an empty attribute or 2^127 parts or more, as `BadCatalog`. Combining families of catalogs that differ is a bug in the caller, and panics. `catalog.matches(other)` tests for that.

A group with an unknown option, or with none, is a `BadChoice` too. It's a `BadGroup` if two of an attribute's groups have the same name or share an option, or if one is named after an option of that attribute that it doesn't have. These fail even for an empty range.

## What's proved and what's tested

The compiler proves these of **single families**, for every catalog and each call that returns:
- `count` is the number of parts that the family has.
- `covers` is true just when it has every part of the other.
- `intersect` has just the parts that both have.
- `merge` adds no part and loses none. It only refuses if the family with the options of both would add a part.
- `subtract` puts each uncovered part in exactly one family, and no other part in any. Its result is a range, so reading that, as with `families` or `count`, is only tested.

The last four assume that catalogs which match have the same attributes and options. That rests on a SHA-256 hash of their names.

**For a range, the final answers are only tested.** That includes its gaps, its sole sources and its count, even with just two families. Some steps of that work are proved, such as that cutting families out of another leaves just the uncovered parts, and that merging a batch of families adds no part. Giving those steps the right input and putting their results together are only tested.

It's also only tested that names are turned into the right bits and back, and that any call ends or is quick. The tests compare the calls with a plain model that lists every part, feed results into further calls, and ask questions about billions of parts. Some run under a limit on memory, but the figures for memory below were measured by hand.

[docs/PROOFS.md](docs/PROOFS.md) names each proved step, the tests, and what's checked at run time. To check it all, run `stet prove --thorough` and then `stet test --thorough --scripts`.

## Limits

A review of five suppliers of 600 lines and a stock list of 300,000 parts takes about 75 ms, and most questions about 40 suppliers take seconds. [docs/SPEED.md](docs/SPEED.md) has those timings. This section says what's slow or large.

The times are on four cores. Most are for a catalog of 9 attributes and 177 billion parts, with 200 wanted lines, where each line has one option of the first attribute.

### Listing
- As the warning above says, listing a large result has no limit. The families are worked out again for each call, so keep the answer if you need it often.
- A result of many suppliers is listed at about 2 million families a second, where a plain subtraction gives 60 million.
- A large intersection has a family for each pair that overlaps, until those take 8 to 32 MB. Past that it has separate families, which can be far more, and come at about 2 million a second.

### The shape of the catalog and its lines
- Lines that have several options of every attribute are far slower. With a run of every attribute in each line, what's wanted less the sole sources of ten suppliers of 100 lines takes 12 s to count, and 58 s for a sample of 100.
- Families that all overlap in unrelated ways are slow, since counting a union exactly is #P-hard. With ten attributes of ten options, 200 families that each have a random half of the options take 10 ms to count, and 1,000 take 2 s.
- Attributes cost time even if no line names them. Sixteen of those slow the count of 40 suppliers' sole sources from 6 s to 44 s.
- A catalog can take several times as long if its attributes don't fit in 64 bytes, at a byte for each 8 options or fewer.
- `subtract` can be slow to find that nothing is left, in a catalog of dozens of attributes. If 40 narrow families cover everything, and 16 broad ones each limit two attributes of their own, it takes 2 s, and twice as long for each further broad one. `count_outside` answers at once.

### Many suppliers
- With more than 64 suppliers, `sole_sources` lists any that are large results, however many families that takes. With 2,000 lines and 600 withdrawn from each, finding the sole sources of 64 suppliers and counting the first takes 23 s and 119 MB, but 65 were stopped at 100 s and 2.8 GB. Seventy suppliers of 300 lines, with 100 withdrawn, take 0.2 s and 51 MB. If they all lack the same range, find the sole sources first, and subtract it afterward.
- Sole sources are slow where thousands of lines are withdrawn from each supplier. With 2,000 lines and 2,000 withdrawn, what's wanted less the sole sources takes 12 s for twelve suppliers, and 26 s for 40.
- Counting in the whole catalog is slower than in what's wanted. The union of the sole sources of 40 suppliers of 600 lines takes 7 s, or 50 s and 27 MB with 200 withdrawn from each. Ten of those take 1.5 s.
- `is_empty` and `examples` search again on each call, which is slow if a range has hardly any parts. The 75 parts that only one of 40 suppliers of 3,000 lines has take 5 s to find.
- Subtract a union, and not one range at a time, unless the order matters. Each call goes over all that the result was made from, so taking away 2,000 lines in a loop takes 0.3 s, and 6,000 take 2 s.
- A union of over a thousand large sole sources is slow. For 1,500 suppliers of five lines, it takes 2.3 s and 77 MB.

### Stock lists
- Keep a stock list in a range of its own. A breakdown of 300,000 parts by every attribute takes 0.1 s, or 0.6 s as a union of two lists. Less 24 suppliers' sole sources it takes 9 s, and a page takes 2 s. Each needs under 170 MB.
- `has` is slow on a stock list's gaps. Ten thousand calls take 4.5 s on everything less a list of 300,000 parts, and 0.2 s on the list.
- Counting what's left of a broad family without a stock list takes about a microsecond for each listed part, or more in a wide catalog.
- Each result of comparing a stock list with a supplier keeps its own copy. For 300,000 parts, that's 13 to 22 MB for each supplier.

### Shared parts, repeats and daily changes
- Finding what many suppliers all sell is slow once they each have thousands of lines. Eight suppliers of 2,000 lines take 0.5 s and 100 MB. Eight of 3,000 take 14 s and 27 MB, and 40 take 21 s and 49 MB. A page takes as long again.
- An intersection is slow to count if every family meets every other. With 5,000 on each side, it takes 1.7 s and 24 MB. With four attributes of 2,000 options, 2,000 on each side take 17 s.
- A union that has the same stock list 40 times, with 300,000 parts in it, takes 1.5 s and 143 MB for each question.
- Asking for more examples than there are parts has to look at each family. For 100,000 lines of 162 bolts, 163 examples take 9 ms, and 162 take 2 ms.
- A range keeps all its changes. With a line added and one withdrawn each day, 2,000 days take 0.5 s and 134 MB, and 1 s for a sample of 100. For 3,650 days, those take 2 s and 5 s.
- With 20 lines added and 20 withdrawn on each of 365 days, the count takes 0.5 s, a page takes 5 s and a sample of 100 takes 18 s.
- Merging after each day's changes lists the families, so 365 days take 5 s.

### Breakdowns, pages and samples
- All three work by counting parts of the range, so whatever is slow to count is slow to read.
- Nothing is kept between calls, so each page counts the range again, or sorts a stock list again, in 8 ms for 300,000 parts. Ask for a long page, and show it a screen at a time.
- Groups of scattered options are slower than groups of neighbors. What's wanted less 24 suppliers' sole sources takes 5.5 s by two groups of neighboring options of each attribute, and 29 s by odd and even ones.
- With 40 suppliers and 200 lines withdrawn from each, that range takes 9 s by an attribute of 80 options, 4 s for a page and 19 s for a sample of 1,000, in 39 MB. By two groups of each attribute it takes 24 s.
- A long answer is all in memory. Of what's wanted less five suppliers, 600,000 rows take 0.5 s and 164 MB. A million parts take about 550 MB, and 1 s as a page or 4 s as a sample.
- A large sample is slow where families each narrow attributes of their own. With 16 attributes, the sole sources of eight suppliers who each narrow two are counted in 3 ms, but a sample of 1,000 takes 23 s.
