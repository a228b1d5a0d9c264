# Notes

## Open questions about the spec
None.

## Rules that must always hold
1. A score is the exact dot product of the stored values, rounded just once. With a mean, it's the exact sum of the query's dot products with the vector and with the mean, rounded just once.
2. Each block gets the exponent with the least squared error among those tried.
3. Repacking decoded values never changes them.
4. Each value is stored as the nearest one that its block can hold.
5. A number that can't be stored, or a vector of the wrong size, is refused, and never scored as something else.
6. A catalog's past never shows. After any puts, removals, saves and loads, its answers and its saved bytes are those of a new catalog given just the surviving vectors, in any order.
7. Every score, in either of a catalog's searches, is that of the vector now under that id.
8. Whatever is saved loads, and whatever loads saves to the very same bytes.
9. With a mean of zeros, a search gives just what it gives with none.
10. For one query and one mean, an id has the same score in both searches.
11. A caller can be released whichever calls it makes, and under `must not panic` too if it leaves out `push`. So code that runs has no `proved require`, which each caller would have to prove again.
12. Each example in README.md can be released as a new project, and prints what it shows.
13. A vector's score never depends on which vectors are kept beside it, and nor does whether it needs the wide accumulator. A search takes at most about twice as long when those that need it are spread out as when they're together.

## Other rules
- A value halfway between two elements is stored as the one whose last bit is 0.
- If two exponents give the same squared error, the block gets the smaller. So repacking what `pack` made gives the same bytes too.
- Zero has no sign: -0.0 decodes as 0.0, and no score is -0.0. A block of zeros has the exponent -127.
- Magnitudes of 2^-133 or less are stored as zero in every format, and aren't refused.
- `from_bytes` refuses any bit that's set in the padding, even the sign of a zero.
- The largest F32s round up to 2^128, which a double holds but an F32 doesn't.
- `==` compares vectors' sizes, formats and bytes. So one from `from_bytes` may have the same values as another and not equal it.
- A vector may be empty, and then its dot product is 0.
- A score is rounded to the nearest double, and a tie to the even one.
- Hits are ranked by their rounded scores. So if a large mean makes two scores round to the same double, the lower id comes first, even if it was behind without the mean.
- Of equal scores, a Collection's `best` puts the vector that was pushed first ahead.
- A vector whose size and format are both wrong is refused for its size.
- A saved catalog whose ids don't rise is refused, even if none is repeated, since saving never writes one.
