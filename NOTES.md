# Notes

## Open questions
None.

## Rules that always hold
1. A count is exact, and a part that's in several families is counted once, whichever way I ask for it.
2. Subtraction leaves every part that isn't covered and no other, and none of them is in two families.
3. An intersection has just the parts that both sides have.
4. Merging never adds a part, and never loses one.
5. A part is listed under a sole source exactly when that supplier has it and nobody else does.
6. Every example is a part of the range, none is repeated, and I get as many as I asked for if there are that many.
7. I get counts and examples of billions of parts without waiting for them or their families to be listed.
8. With up to 40 suppliers, one more never turns the megabytes that a count or examples need into gigabytes. Nor does listing the same parts again.
9. Ranges with the same parts give the same breakdowns, pages and samples, however their families overlap or were made.
10. Every part is counted in exactly one row, so a breakdown's rows add up to the range's count.
11. Reading page after page gives every part of the range once, and no other part.
12. Over the seeds, every part is equally likely to be in a sample, and a seed gives the same sample on every run and machine.
13. A breakdown, a page or a sample never lists a large result's families, and combinations with no part cost a breakdown no memory.
14. A row's count is the exact number of the range's parts that fit it. A part fits a group if it has any of the group's options.
15. An attribute with an empty list of groups gives the same rows as it does in a plain breakdown.

## Other rules
The owner has decided these:
- Separate means that no part is in two families. They needn't be the fewest possible.
- An intersection of two ranges of separate families has separate families.
- A catalog of 2^127 parts or more is refused.
- One source is one supplier, however often it lists the part.
- There's no limit on listing, and no failure for it. `families`, `family_count` and `merged` ask for the families, so they may take the time and memory that those need.
- These may stay slow: a union of over a thousand sole sources, more than 64 suppliers, finding that nothing is left in a catalog of dozens of attributes, and families that all overlap in unrelated ways.
- Catalog order sorts parts by the first attribute, then the second, and so on, with options as the catalog lists them. Pages and samples are in that order. A breakdown's rows go by the attributes in the order they were named.
- A breakdown may take the time and memory that its rows need. By no attribute it's one row, and of an empty range it's none. An unknown or repeated attribute fails even then.
- A group has a name and any of one attribute's options, in any order, and belongs to that one breakdown. A row shows its name in place of an option, and an option in no group keeps its own rows. An attribute's groups come first, in the order given, and then its other options in the catalog's order.
- A group with an unknown option, or with none, fails as a family would. It's also a failure to give two of an attribute's groups one name, or to name a group after an option of that attribute that it doesn't have. These fail even for an empty range.
- Two groups of one attribute may not share an option, since every part is counted in exactly one row. That fails as `shared_option`, whatever parts the range has.
- A page that starts at or past the end is empty, and a negative position is the caller's bug.

The package also keeps to these:
- Names are compared exactly, so "m6" isn't "M6".
- A family always has a part. Choosing no options for an attribute is refused, as is naming an attribute twice. Naming an option twice is harmless.
- `has` fails for a part that the catalog doesn't have, so that a misspelling isn't taken for a gap.
- Two catalogs match if they have the same attributes and options in the same order, even if they were made apart.
- Which families a subtraction, a merge or an intersection divides its parts into, and their order, isn't promised. It's the same on every run and machine, but can change between versions, and so can the examples.
- `range_of` fails for the first bad line, as `family` would.
- Examples start with the first part of each family, and the same range always gives the same ones.
- A family's text leaves out the attributes that can have any option. It's for people, and can't be read back.
- A breakdown fails for the first bad attribute or group, as `family` would. A group's options are checked before its name.
- Naming an option twice in one group is harmless. Groups of different attributes may have the same name.
- A page's or a sample's limit can be as large as any count. A negative one is the caller's bug, and panics, as a negative position does.
- A seed is any Int. A larger sample needn't have the parts of a smaller one with the same seed.
