# partmask

A Stet package that describes billions of part variants as packed sets of options. It intersects, subtracts and merges suppliers' ranges, to show what a supplier can't provide or what has only one source, without listing the parts.

A **catalog** names the attributes and their options. A **family** has some options of each attribute, and stands for every combination of them. It's stored as a few 64-bit words, with one bit per option and one field per attribute. A **range** is any number of families, which may overlap.

## Using it

Add this folder to your project with `stet add DIR parts/partmask`.

```stet
import parts/partmask { Attribute, Catalog }

fn main() {
  bolts = Catalog([
    Attribute { name: "thread", options: ["M4", "M6", "M8"] },
    Attribute { name: "length", options: ["10", "20", "30", "40"] },
    Attribute { name: "finish", options: ["plain", "zinc", "black"] },
  ])

  // An attribute that isn't named keeps all its options.
  acme = bolts.range([
    bolts.family([("thread", ["M4", "M6"])]),
    bolts.family([("length", ["10", "20"]), ("finish", ["zinc"])]),
  ])

  gaps = bolts.everything().to_range().subtract(acme).merged()
  Console.print("Acme sells {acme.count()} bolts and lacks {gaps.count()}:")
  for family in gaps.families() { Console.print("  {family}") }
  for part in gaps.examples(2) { Console.print("such as {part.join(" ")}") }
}
```
```text
Acme sells 26 bolts and lacks 10:
  thread=M8, finish=plain|black
  thread=M8, length=30|40, finish=zinc
such as M8 10 plain
such as M8 30 zinc
```

demo/main.stet compares three suppliers. To run it: `stet build demo/main.stet -o tmp/demo && tmp/demo`.

| Call | What it gives |
|-|-|
| `catalog.family(choices)`, `catalog.everything()` | A family |
| `catalog.range(families)`, `family.to_range()` | A range |
| `catalog.range_of(lines)` | A range straight from each line's choices. For a long list, that's two or three times as quick as making the families |
| `range.count()` | The exact number of parts, each counted once, as an i128 |
| `range.examples(limit)` | That many different parts, or all of them if there are fewer |
| `range.has(part)` | Whether it has a part, such as `["M6", "20", "zinc"]` |
| `a.intersect(b)` | The parts in both. Its families can overlap if those of `a` or `b` do |
| `a.union(b)`, `catalog.union(ranges)` | The parts in any, with the families kept as they are |
| `a.subtract(b)` | The parts of `a` that `b` lacks, as separate families: no part is in two |
| `a.count_outside(b)` | The number of those parts, without making the families |
| `catalog.sole_sources(ranges)` | For each supplier, the parts that no other has, as separate families |
| `range.separated()` | The same parts, as separate families |
| `range.merged()` | The same parts, with families merged until no two can be without adding a part |
| `range.families()`, `family_count()`, `is_empty()` | What's in a range |
| `family.choices()`, `family.words` | A family's options, by name or as bits |

A family has `count`, `has`, `covers` and `subtract` too. Its `intersect` gives none if two families share no part, and its `merge` gives none if merging would add one.

A name that the catalog doesn't have is a failure, `BadChoice`. So is a catalog with repeated names, an empty attribute or 2^127 parts or more, as `BadCatalog`. Combining families of catalogs that differ is a bug in the caller, and panics. `catalog.matches(other)` tests for that.

## Speed

The work depends on the number of families and how they overlap. Large jobs use all the cores, and the answers are the same on any number of them. These times are on four cores with AVX-512, for a catalog of 9 attributes and 177 billion parts, where a family is four words.

A buyer's whole review takes about 75 ms, or 50 ms with `range_of`, and 135 ms on one core. It names five suppliers of 600 product lines, 200 wanted lines and 300,000 stock parts, counts what each supplier has, lacks and shares, merges 600,000 families of gaps, and counts and samples the sole sources. It needs 60 to 75 MB besides the caller's 331 MB of names. To time it: `stet build bench/review.stet -o tmp/review && tmp/review 100 by_family`, or `by_list`.

To time single calls: `stet build bench/main.stet -o tmp/bench && tmp/bench`. Here, subtract and sole_sources include working out every family.

| Families of each of two suppliers | Parts of one | count | 1,000 examples | intersect | subtract | sole_sources |
|-|-:|-:|-:|-:|-:|-:|
| 100 product lines | 3 billion | 0.2 ms | 0.4 ms | 0.1 ms | 0.1 ms | 0.1 ms |
| 1,000 product lines | 27 billion | 0.2 ms | 0.3 ms | 0.2 ms | 3 ms | 5 ms |
| 3,000 product lines | 62 billion | 2 ms | 0.4 ms | 0.9 ms | 45 ms | 85 ms |
| 1,000,000 single parts | 1 million | 0 ms | 0.4 ms | 0.2 s | 0.4 s | 0.7 s |

- **A subtraction can need far more families than it was given:** 3.1 million in the third row. So a large result of `subtract` or `sole_sources` keeps only what it was made from. `count`, `has` and `is_empty` need none of its families, and `examples` only the first few. Every other call works them out again, even `family_count`, so keep that number, or the `merged()` range, if you need it often. A union leaves them unlisted, but counting the union lists them.
- **Keep a stock list in a range of its own.** A range of nothing but single parts takes one word for each, if a part's options fit in 63 bits. It's counted as it's made, and is compared with a supplier's lines in a nanosecond or two for each part.
- **A catalog is quickest if its attributes fit in 64 bytes,** at a byte for each 8 options or fewer. A range then stores and handles a family as one vector of 16, 32 or 64 bytes. Wider catalogs can take several times as long.
- **Counting a union exactly is #P-hard,** so families that all overlap each other in unrelated ways are slow. With ten attributes of ten options, 200 families that each have a random half of the options take 10 ms to count, and 1,000 take 2 s.

## What's proved and what's tested

**Proved:** the addition that tests all the fields of one word at once says correctly whether each has an option (carrying that from word to word, and using it on a vector's bytes, are only tested). The search for examples never finds more than were asked for.

**Only tested:** everything else, including that counts are exact, that subtraction leaves separate families of precisely the uncovered parts, and that merging adds no part. tests/ compares those calls with a model that lists every part, on random catalogs whose fields cross words, both narrow enough for a vector and wider. test/real_size.stet checks them against each other on catalogs of billions of parts, and test/review.stet checks the buyer's review against the counts from before the package was tuned.

**Checked at run time:** that families come from matching catalogs, and that no count overflows. Where a catalog has at most 2^48 parts, families' sizes are also added as floats, 32 at a time, which is exact at that size. That's only tested.
