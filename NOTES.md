# Notes

## Open questions about the spec
None.

## Rules that must always hold
1. A score is the query's exact dot product with the stored values of the vector now at that index or under that id, plus its exact dot product with any mean. That total is rounded just once, to the nearest double, and a tie to the even one. So a score is the same in either search, whatever vectors are kept beside it, and a mean of zeros gives just what no mean does.
2. Each block gets the exponent with the least squared error among those tried, and each value is stored as the nearest one that its block can hold.
3. Repacking decoded values, in their own format or a wider one, never changes them.
4. A number that can't be stored, or a vector of the wrong size, is refused, and never scored as something else.
5. A catalog's past never shows. After any puts, removals, saves and loads, its answers and its saved bytes are those of a new catalog given just the surviving vectors, in any order.
6. Whatever is saved loads, and whatever loads saves to the very same bytes.
7. A caller can be released whichever calls it makes, and under `must not panic` too if it leaves out `push`. That includes each example in README.md, which prints what it shows. So code that runs has no `proved require`, which each caller would have to prove again.
8. Whether a vector needs the wide accumulator never depends on the vectors kept beside it. A search takes at most about twice as long when those that need it are spread out as when they're together.

## Other rules
- If two exponents give the same squared error, the block gets the smaller. A block of zeros gets -127.
- Magnitudes of 2^-133 or less are stored as zero in every format, and aren't refused.
- The largest F32s round up to 2^128, which a double holds but an F32 doesn't.
- `==` compares vectors' sizes, formats and bytes. So one from `from_bytes` may have the same values as another and not equal it.
- A vector may be empty, and then its dot product is 0.
- Hits are ranked by their rounded scores. So if a large mean makes two scores round to the same double, the lower id comes first, even if it was behind without the mean.
- A vector whose size and format are both wrong is refused for its size.
