# Notes

## Open questions
- SPEC.md says that subtraction leaves "separate" families. That's read as "no part is in two of them", and not as "the fewest possible", which is NP-hard to find. Is that enough?
- SPEC.md doesn't say how large a count can be. Counts are 128-bit numbers, so a catalog of 2^127 (about 10^38) parts or more is refused when it's made. Does anyone need more?
- SPEC.md says that counts must come quickly, but counting overlapping families exactly is #P-hard, so rule 7 can't hold for every input. README.md lists the cases that are known to be slow, with a quick way to ask most of them. Does a buyer need one as it stands? The likeliest is a union of a dozen suppliers' gaps.
- Should a call refuse to list a result that has billions of families? Today it tries, and can run out of memory. The alternative is a limit that the caller sets, and a new failure.
- "Only one source" is read as one supplier. A part that a supplier lists twice still has one source.

## Rules that always hold
1. A count is exact, and a part that's in several families is counted once.
2. Subtraction leaves every part that isn't covered and no other, and none of them is in two families.
3. An intersection has just the parts that both sides have.
4. Merging never adds a part, and never loses one.
5. A part is listed under a sole source exactly when that supplier has it and nobody else does.
6. Every example is a part of the range, none is repeated, and I get as many as I asked for if there are that many.
7. I get counts and examples of billions of parts without waiting for them to be listed.

## Other rules
- Names are compared exactly, so "m6" isn't "M6".
- A family always has a part. Choosing no options for an attribute is refused, as is naming an attribute twice. Naming an option twice is harmless.
- `has` fails for a part that the catalog doesn't have, so that a misspelling isn't taken for a gap.
- Two catalogs match if they have the same attributes and options in the same order, even if they were made apart.
- Which families a subtraction, a merge or an intersection with a large result divides its parts into, and the order of those or of any intersection's, isn't promised. It's the same on every run and machine, but can change between versions, and so can the examples.
- `range_of` fails for the first bad line, as `family` would.
- Examples start with the first part of each family, and the same range always gives the same ones.
- A family's text leaves out the attributes that can have any option. It's for people, and can't be read back.
