# Notes

## Open questions about the spec
- **Which formats?** The spec only says that they're invented. All three have a sign and two exponent bits, and differ in their fraction bits. The shared exponent supplies the range, so the extra bits go to precision.
- **How small is a block?** It has 32 values, and its exponent takes a byte.
- **Rounded to what?** A dot product is rounded to the nearest double, and a tie to the even one.

## Rules that must always hold
1. A score is the exact dot product of the stored values, rounded just once.
2. Each block gets the exponent with the least squared error among those tried.
3. Repacking decoded values never changes them.
4. Each value is stored as the nearest one that its block can hold.
5. A number that can't be stored, or a vector of the wrong size, is refused, and never scored as something else.
