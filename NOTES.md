# Notes

## Open questions about the spec
- **Which formats?** The spec only says that they're invented. All three have a sign and two exponent bits, and differ in their fraction bits. The shared exponent supplies the range, so the extra bits go to precision.
- **How small is a block?** It has 32 values, and its exponent takes a byte.
- **Rounded to what?** A dot product is rounded to the nearest double, and a tie to the even one.

## Rules that must always hold
1. A score is the exact dot product of the stored values, rounded just once.
2. Each block gets the exponent with the least squared error among those tried.
3. Repacking decoded values never changes them.
4. Each value is stored as the nearest one that its block can hold.
5. A number that can't be stored, or a vector of the wrong size, is refused, and never scored as something else.
6. A catalog's past never shows. After any puts, removals, saves and loads, its answers and its saved bytes are those of a new catalog given just the surviving vectors, in any order.
7. Every score, in either of a catalog's searches, is that of the vector now under that id.
8. Whatever is saved loads, and whatever loads saves to the very same bytes.

## Other rules
- A value halfway between two elements is stored as the one whose last bit is 0.
- If two exponents give the same squared error, the block gets the smaller. So repacking what `pack` made gives the same bytes too.
- Zero has no sign: -0.0 decodes as 0.0, and no score is -0.0. A block of zeros has the exponent -127.
- Magnitudes of 2^-133 or less are stored as zero in every format, and aren't refused.
- `from_bytes` refuses any bit that's set in the padding, even the sign of a zero.
- The largest F32s round up to 2^128, which a double holds but an F32 doesn't.
- `==` compares vectors' sizes, formats and bytes. So one from `from_bytes` may have the same values as another and not equal it.
- A vector may be empty, and then its dot product is 0.
- Of equal scores, a Collection's `best` puts the vector that was pushed first ahead.
- A vector whose size and format are both wrong is refused for its size.
- A saved catalog whose ids don't rise is refused, even if none is repeated, since saving never writes one.
