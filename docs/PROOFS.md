# The proofs and tests in detail

[README.md](../README.md#whats-proved-and-whats-tested) says what's proved of families, and that a range's answers are only tested. This page says which steps of a range's work are proved, and where each test is.

The proofs hold for every catalog, of each call that returns. They start from options as bits, and packed/meaning.stet says what it means for a family to have a part.

## Partly proved of ranges

In every row, giving the proved steps the right input and putting their results together are only tested.

| Rule | The steps that are proved | Also only tested |
|-|-|-|
| `subtract` and `sole_sources` leave just the uncovered parts, as separate families. | Cutting any number of overlapping families out of one family does that, and leaves no empty family. If it stops after the first few, those are still separate and uncovered. | Finding which families to cut out, though the test of whether two overlap is proved. The shortcut for stock lists. |
| `merged` adds no part and loses none. | Joining two families gives just the parts of both. Merging a batch of families adds no part, and loses none if they're marked as separate, as a subtraction's are. | That it loses no part of other families, keeps separate families separate, and leaves nothing to merge. |
| A count has each part once. | A large result can be counted by adding and taking away counts of the ranges that it came from. The sums for an intersection, a subtraction and a union count each of their parts once, and no other. So does the sum for a range that ranges were added to and taken from in turn. | Each of those counts, and every other way of counting a range. |
| Further calls on a large result give the right parts. | The result keeps a formula, such as "in A, but not in B". Combining formulas is right for an intersection, a subtraction, a union and a sole source. So is a formula's answer for a part, given which ranges have it. Each time the result is divided to make its families, each of its parts goes in just one piece, and no other part in any. | Finding which ranges have a part, and turning the pieces into families. |
| Page after page gives every part once. | Given the count, a page takes just the positions from its own up to its limit or the end. The next page skips none and repeats none. | Finding the part at each position. |
| A sample is fair, and repeats no part. | Given the count, it takes as many different positions as its limit, or all of them, in order. | That it's fair, and finding the part at each position. |
| A breakdown counts each part in exactly one row. | Dividing neighboring options into shorter runs leaves no gap or overlap. Narrowing a range's formula to a run, or to a group's options, keeps just the parts that have one of them. | Each row's count, and that the rows add up to the range's. |
| A group's options share its rows, which come first and show its name. | Each option gets a number, and two get the same one just if a group has both. Groups are numbered first, in the order given. A number leads back to the group's name, or else to the option's. | Making and sorting the rows by those numbers, and that an empty list of groups gives a plain breakdown. |
| No option is in two groups. | A group is refused for sharing an option just when an earlier group has one of its options. | The other ways that a group can fail. |
| Examples are different parts of the range, as many as you ask for. | There are never more than you asked for. | The rest of the rule. |

## Only tested

Everything else is only tested, including turning names into bits and back, that ranges with the same parts give the same breakdowns, pages and samples, and that any call ends or is quick.

- tests/against_model.tests compares the calls with a model that lists every part, on random catalogs whose fields cross words, both narrow enough for a vector and wider.
- tests/chains.tests feeds results into further calls, on catalogs of up to 2^126 parts, and with results large enough to stay unlisted. It also checks what counts rely on: that families marked as separate are, that shards share no option, and that no field or stored block is empty.
- Where a catalog has at most 2^48 parts, families' sizes are added as floats, which is exact at that size. packed/tally.tests tries both sides of that limit, and tests/limits.tests does so for single parts in 63 bits and for the sieve.
- tests/counts_without_listing.tests puts a limit on the work of counting the buyer's review's large results together, and tests/long_lists.tests on that of taking long lists away. tests/unlistable.tests gives the calls results that have billions of families.
- tests/selections.tests compares random formulas' families and counts with a plain version. tests/crowds.tests asks about each number of suppliers from 2 to 40, with results too large to list. tests/many_suppliers.tests and test/many_suppliers.sh do so at a distributor's size. Their memory is only measured by hand.
- tests/sold_by_all.tests intersects up to 40 drawn suppliers, tests/repeats.tests gives the calls the same families thousands of times, and tests/changes.tests changes a range daily in six ways, mostly under a limit on memory. tests/examples.tests checks the examples' order, and limits the work of passing over families. packed/part_sets.tests limits how many parts a comparison with sole sources looks at, and test/overlaps_and_changes.sh asks such questions at full size.
- Breakdowns, with groups and without, pages and samples are compared with the model too, and are asked of the results that are too large to list. tests/groups.tests checks each way that a group can fail. tests/sampling.tests and packed/ranks.tests count how often each part, and each set of positions, is picked. tests/reading.tests and test/reading.stet check the answers for the two results that are timed above.
- tests/ways_of_holding.tests compares unlisted subtractions, stock lists and large merges with their listed families.
- test/readme.sh follows README.md's steps in a new project, and compares what its examples print.
- test/real_size.stet checks the calls against each other on catalogs of billions of parts, and test/review.stet checks the buyer's review against the counts from before the package was tuned.

## Checked at run time

A panic checks that families come from matching catalogs, that each `Family` has an option of every attribute and no other bits, that no stored block of a range is empty, that each unlisted result keeps what it was made from, that each family that's dealt to a shard lies wholly in it, that neither half of a halved family is empty, that no family is merged with itself, that each case's parts are counted once, that each position of a page or a sample leads to one part, and that no count overflows. A count from other ranges may wrap on the way, and is only checked to be between zero and the size of the catalog.
