# Speed

The work depends on the number of families and how they overlap. Large jobs use all the cores, and the answers are the same on any number of them. [README.md](../README.md#limits) lists what's slow.

These times are on four cores with AVX-512. Unless they say otherwise, they're for a catalog of fasteners with 9 attributes and 177 billion parts, where a family is four words and each product line has one option of the first attribute. A figure for memory is the whole program's peak.

To measure them again, run `stet build bench/main.stet -o tmp/bench`, and then the command that a section gives.

## How large results are kept

A subtraction can need far more families than it was given, such as 3.1 million for two suppliers of 3,000 lines. So a large result of `subtract` or `sole_sources` keeps only what it was made from, and so does a large intersection. `count` and `has` need none of its families, and `is_empty` and `examples` only the first few. `families`, `family_count` and `merged` work them out each time. A union leaves them unlisted.

Further calls work from the ranges that a large result was made from, which it keeps in memory. This goes for `count`, `count_outside`, `subtract`, `intersect`, `separated` and `sole_sources`, through any mix of those, `union` and `merged`.

A range of nothing but single parts, such as a stock list, takes one word for each, if a part's options fit in 63 bits. It's counted as it's made, and is compared with a supplier's lines in a nanosecond or two for each part.

Where a catalog's attributes fit in 64 bytes, a range stores and handles a family as one vector of 16, 32 or 64 bytes.

## Single calls

Run `tmp/bench calls`. Here, subtract and sole_sources include working out every family.

| Families of each of two suppliers | Parts of one | count | 1,000 examples | intersect | subtract | sole_sources |
|-|-:|-:|-:|-:|-:|-:|
| 100 product lines | 3 billion | 0.2 ms | 0.4 ms | 0.1 ms | 0.1 ms | 0.1 ms |
| 1,000 product lines | 27 billion | 0.2 ms | 0.3 ms | 0.2 ms | 3 ms | 5 ms |
| 3,000 product lines | 62 billion | 2 ms | 0.4 ms | 0.9 ms | 45 ms | 85 ms |
| 1,000,000 single parts | 1 million | 0 ms | 0.4 ms | 0.2 s | 0.4 s | 0.7 s |

## A buyer's review

Run `tmp/bench review 100 by_family`, or `by_list`.

A buyer's whole review takes about 75 ms, or 50 ms with `range_of`, and 135 ms on one core. It names five suppliers of 600 product lines, 200 wanted lines and 300,000 stock parts, counts what each supplier has, lacks and shares, merges 600,000 families of gaps, and counts and samples the sole sources. It needs 60 to 75 MB besides the caller's 331 MB of names.

The union of its sole sources takes under 10 ms to count, or to subtract from what's wanted. `tmp/bench follow_up` times more such questions.

## Many suppliers

Run `tmp/bench many_suppliers not_single_sourced 10 600 200`, or `any_gap`, or `single_sourced`. The numbers are those of the table's first three columns.

These markets are drawn by bench/markets.stet, with 200 wanted lines. Each figure is the time to make the range, count it, and take 1,000 examples and ask `has` of each. The memory grows in step with the number of lines.

| Suppliers | Lines of each | Withdrawn from each | Wanted, less the union of the sole sources | The union of their gaps in what's wanted |
|-:|-:|-:|-:|-:|
| 10 | 600 | 200 | 0.2 s, 13 MB | 0.1 s, 13 MB |
| 24 | 600 | 0 | 0.8 s, 11 MB | 0.1 s, 13 MB |
| 12 | 2,000 | 0 | 1.1 s, 16 MB | 0.2 s, 22 MB |
| 40 | 600 | 200 | 2.7 s, 24 MB | 0.2 s, 19 MB |
| 40 | 2,000 | 0 | 2.8 s, 25 MB | 0.5 s, 29 MB |
| 40 | 2,000 | 600 | 6 s, 40 MB | 0.7 s, 38 MB |
| 40 | 2,000 | 2,000 | 26 s, 57 MB | 0.8 s, 50 MB |

## Breakdowns, pages and samples

Run `tmp/bench reading`. These are two results of the same markets, with 600 lines for each supplier. A group is counted as a whole, so it needs no rows for its options.

| Question | Wanted, less five suppliers | Wanted, less 24 suppliers' sole sources |
|-|-:|-:|
| `count` | 0.3 ms | 0.6 s |
| By the first, the eighth or the ninth attribute (8 to 39 rows) | 1 ms | 0.4 to 0.6 s |
| By the third (80 rows) | 5 ms | 2.5 s |
| By the second and the third (2,400 rows) | 50 ms | 8 s |
| By three groups of the third | 1 ms | 0.5 s |
| By ten groups each of the second and the third, with no neighbors in a group (100 rows) | 13 ms | 7 s |
| By two groups of neighboring options of each of the nine attributes (512 rows) | 17 ms | 5.5 s |
| A page of 100 from 0 | 1 ms | 0.5 s |
| A page of 100 from 3 billion | 2 ms | 1 s |
| A sample of 100 | 5 ms | 2 s |
| A sample of 1,000 | 20 ms | 4 s |
| The whole program's peak memory | 13 MB | 37 MB |

## Shared parts, repeats and daily changes

Run `tmp/bench shared_parts`, `tmp/bench repeats` or `tmp/bench daily_changes`. Each count's time includes making the ranges.

| Question | Its count | The slowest of 1,000 examples, a page or a sample of 100, and a breakdown | Memory |
|-|-:|-:|-:|
| What 40 suppliers of 20 lines all sell, of 162 bolts | 20 ms | 1 ms | 13 MB |
| What ten suppliers of the same 600 lines all sell | 5 ms | 4 ms | 13 MB |
| What two lists of 300,000 of those bolts share | 0.2 s | 1 ms | 47 MB |
| 200 lines, with one added and one withdrawn on each of 730 days | 0.1 s | 0.1 s | 28 MB |

- **What has two or more sources** is the suppliers' union, less the union of their sole sources. That takes as long as counting both does, by `count_outside` or by `subtract`: 2.5 s for 24 suppliers of 600 lines, and 7 s for 40.
- **Asking for more examples than there are parts** takes about as long as asking for all of them: 0.7 s for 6,000 lines of 768,000 parts.
- **A repeated family is only looked at to be passed over.** The range still keeps it, and `families` gives it.
