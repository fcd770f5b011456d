# Notes

## Open questions
- SPEC.md says that subtraction leaves "separate" families. That's read as "no part is in two of them", and not as "the fewest possible", which is NP-hard to find. Is that enough?
- SPEC.md doesn't say how large a count can be. Counts are 128-bit numbers, so a catalog of 2^127 (about 10^38) parts or more is refused when it's made. Does anyone need more?
- "Only one source" is read as one supplier. A part that a supplier lists twice still has one source.

## Rules that always hold
1. A count is exact, and a part that's in several families is counted once.
2. Subtraction leaves every part that isn't covered and no other, and none of them is in two families.
3. An intersection has just the parts that both sides have.
4. Merging never adds a part, and never loses one.
5. A part is listed under a sole source exactly when that supplier has it and nobody else does.
6. Every example is a part of the range, none is repeated, and I get as many as I asked for if there are that many.
7. I don't wait for parts to be listed: the work depends on the families, and not on how many parts they describe.

## Other rules
