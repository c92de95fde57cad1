# Notes

## Open questions about the spec
None.

## Rules that must always hold
1. Every answer is the one that plain lists of bits would give after the same edits, combinations and removals of marked bits, however each string was built. So a count equals the ones in the range that it describes, and removing marked bits loses exactly the bits, and the ones, that were marked.
2. There are exactly n ones before the nth one, numbered from zero, and likewise for zeros.
3. Counting, finding and editing a bit take logarithmic time, whatever edits or combinations came before.
4. Each promise about memory in README.md holds for every string and call that its words cover. Above all, the storage is never mostly empty, whatever is deleted or combined: all of a string's memory, with the tree of counts but without the allocator, is at most 1.65 bits for each bit, plus 1 KB. And a few dense bits cost room only near themselves, however many sparse flags or long runs are inserted beside them later.
5. A leaf whose bits are all the same takes no more room than its length.
6. Combining never spells out a long run, and nor does removing marked bits. Spelling out a run means taking time or memory for its length.

## Other rules
- A call that's given a bad position or size panics before it changes anything.
- An empty second string may be combined, or counted, at any position up to the first string's size.
- Edits shrink nearly uniform bits as far as README.md's figures need. Only combining has to pack them as tightly as converting does.
- Giving room back mustn't slow a spot that's edited back and forth. The one exception is pasting and cutting 60 to 200 random bits in a long run, which may take the time that README.md gives.
- A combination's working memory follows the storage of the range and the second string, plus a logarithm of the sizes.
- `combined` on freshly converted random bits, a million or more, is no slower than going through words by hand.
