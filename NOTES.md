# Notes

## Open questions
None.

## Rules that always hold
1. Every count is exact, and a part that's in several families is counted once, whichever way I ask for it. In a breakdown, each part is counted in the one row that it fits, so the rows add up to the range's count.
2. Subtraction leaves every part that isn't covered and no other, and none of them is in two families.
3. An intersection has just the parts that both sides have.
4. Merging never adds a part, and never loses one.
5. A part is listed under a sole source exactly when that supplier has it, however often, and nobody else does.
6. Every example is a part of the range, none is repeated, and I get as many as I asked for if there are that many.
7. I get counts, examples, breakdowns, pages and samples of billions of parts without waiting for the parts, or a large result's families, to be listed. Combinations with no part cost a breakdown no memory.
8. With up to 40 suppliers, one more never turns the megabytes that a count or examples need into gigabytes. Nor does listing the same parts again.
9. Ranges with the same parts give the same breakdowns, pages and samples, however their families overlap or were made.
10. Reading page after page gives every part of the range once, and no other part.
11. Over the seeds, every part is equally likely to be in a sample, and a seed gives the same sample on every run and machine.

## Other rules
The owner has decided these:
- Separate families needn't be the fewest possible.
- These may stay slow: a union of over a thousand sole sources, more than 64 suppliers, finding that nothing is left in a catalog of dozens of attributes, and families that all overlap in unrelated ways. So may the limits that README.md gives for listing a large intersection, and for shared parts, repeats and daily changes, including that asking for too many examples has to look at each family.
- A breakdown may take the time and memory that its rows need. By no attribute it's one row, and of an empty range it's none. An unknown or repeated attribute fails even then.
- A group's options can be in any order, and the group belongs to that one breakdown.
- A page that starts at or past the end is empty.

The package also keeps to these:
- Names are compared exactly, so "m6" isn't "M6".
- A family always has a part. Choosing no options for an attribute is refused, as is naming an attribute twice. Naming an option twice, in a family or in one group, is harmless.
- `has` fails for a part that the catalog doesn't have, so that a misspelling isn't taken for a gap.
- `range_of` fails for the first bad line, and a breakdown for the first bad attribute or group, as `family` would. A group's options are checked first, then its name, and then whether it shares an option.
- Groups of different attributes may have the same name.
- Two catalogs match if they have the same attributes and options in the same order, even if they were made apart.
- Which families a subtraction, a merge or an intersection divides its parts into, and their order, isn't promised. It's the same on every run and machine, but can change between versions, and so can the examples.
- Examples start with the first part of each family, and the same range always gives the same ones.
- A family's text leaves out the attributes that can have any option. It's for people, and can't be read back.
- A page's or a sample's limit can be as large as any count. A negative one is the caller's bug, and panics.
- A seed is any Int. A larger sample needn't have the parts of a smaller one with the same seed.
