# tinyfloat
Stores numeric vectors as four-, six- or eight-bit floats, and scores them without expanding them. Each block of 32 values shares one power of two. Packing is the only step that loses anything: a dot product is exact until it's rounded, once, to a double.

Add it to a Stet project with `stet add path/to/tinyfloat search/tinyfloat`.

```stet
import search/tinyfloat { Collection, pack }

fn main() {
  vector = pack([0.3, -1.3, 5.2], :fp4)
  query = pack([1.0, 2.0, 0.25], :fp8)
  Console.print("{vector.decode()}")  // [0.5, -1.5, 6]
  Console.print("{query.dot(vector)}")  // -1

  var collection = Collection.new(3, :fp4)
  collection.push(vector)
  collection.push(pack([2.0, 1.0, -4.0], :fp4))
  for hit in collection.best(query, 10) {
    Console.print("{hit.index}: {hit.score}")  // 1: 3, and then 0: -1
  }
}
```

demo/main.stet compares a search in each format with one in doubles. Build it with `stet build demo/main.stet -o tmp/demo`.

| Call | What it does |
|-|-|
| `pack(values, format)` | Makes a Vector from doubles. It fails on NaN, an infinity, or a magnitude over 2^128 times the format's largest element, so every finite F32 fits. |
| `vector.decode()` | Returns the stored values, exactly. |
| `vector.exponents()` | Returns each block's shared exponent, from -127 to 128. |
| `vector.dot(other)` | Returns the dot product. The formats may differ, but the sizes may not. |
| `vector.bytes()`, `Vector.from_bytes(bytes, size, format)` | Save a vector and read it back. It takes `byte_size(size, format)` bytes, with no header or checksum. |
| `Collection.new(dimensions, format)`, `push(vector)`, `get(index)` | Hold many vectors of one size and format. Memory is taken 32 vectors at a time. |
| `collection.scores(query)` | Returns what `dot` would for each vector, but several times faster. Speed, below, says when it uses every core. |
| `collection.best(query, count)` | Returns the highest scores, with their indexes. |

Pack a query as `:fp8` whatever the collection's format, since that takes no longer to score.

## The formats
Each has a sign, two exponent bits and a fraction, and no infinity or NaN. core/element.stet defines them, and core/block.stet has the layout of the bytes, which is this package's own.

| Format | Fraction bits | Nonzero magnitudes | Bytes for 32 values |
|-|-:|-|-:|
| `:fp4` | 1 | 0.5 to 6 | 17 |
| `:fp6` | 3 | 0.125 to 7.5 | 25 |
| `:fp8` | 5 | 0.03125 to 7.875 | 33 |

Two exponents are tried for a block: the smallest that clips nothing, and the one below it, which clips the largest values and loses less of the small ones. Their squared errors are compared exactly. A value that's too small for its block becomes zero.

A dot product looks up integer products in a table, and adds each block's sum to a fixed-point accumulator of over 512 bits. A Collection does the lookups for 32 vectors at once, and only uses the wide accumulator when a double might not hold a total exactly.

## A saved catalog
This is version 1 of the layout. Every number is unsigned and little-endian, and there are no gaps.

| Offset | Bytes | What |
|-:|-:|-|
| 0 | 4 | `TFCT`, in ASCII |
| 4 | 2 | The version, 1 |
| 6 | 2 | The format's bits: 4, 6 or 8 |
| 8 | 8 | The dimensions, which are the values in each vector: at most 2^56 |
| 16 | 8 | The count of vectors |
| 24 | | For each vector, its id in 8 bytes and then its blocks. Each id is higher than the one before. |
| | 4 | The CRC-32 of all the bytes before it, as zlib's `crc32` gives it |

A vector's blocks are what `vector.bytes()` returns. There's one for each 32 values, and the last is padded with elements whose bits are all zero. An element's bits, from the highest, are a sign, an exponent `ee` and a fraction `f`. Its magnitude is 0.f if `ee` is 0, and otherwise 1.f × 2^(ee − 1), and it's multiplied by 2 to its block's shared exponent. A block has:

| Bytes | What |
|-:|-|
| 1 | The shared exponent plus 127 |
| 16 | Each element's top four bits. Byte i has those of elements i and i + 16, starting from its low end. |
| 8 | In fp6 and fp8, the next two bits. Byte i has those of elements i, i + 8, i + 16 and i + 24, starting from its low end. |
| 8 | In fp8, the last two bits, in the same way |

## Speed
These are nanoseconds a vector, for two million vectors of 768 values on a Xeon with AVX-512. AVX2 alone is not much slower. To time your own machine, run what `stet build bench/main.stet -o tmp/bench` makes, which needs 1.6 GB.

| | fp4 | fp6 | fp8 |
|-|-:|-:|-:|
| `pack` and `push` | 2,300 | 2,600 | 2,600 |
| `dot` | 500 | 500 | 500 |
| `scores`, on one core | 60 | 110 | 165 |
| `scores`, on four | 23 | 38 | 53 |
| `scores`, on four, if every total needs the wide accumulator | 66 | 100 | 135 |

`scores` and `best` use every idle core, but **only one in a server's request,** a worker or `tasks.isolated`, where Stet runs a parallel loop in order. To use more there, divide the vectors among several Collections, call `cores.map(parts, part => part.best(query, count))` and merge the hits.

## What's proved, and where each proof stops
`stet prove --list-claims` prints the claims. Their lemmas are in proofs/ and core/proofs/.

Given enough memory, no input makes `pack`, `decode`, `exponents`, `dot`, `from_bytes`, `get`, `scores` or `best` panic. That's only tested for `push`, which checks its indexes and its count at run time.

**Packing**
- `pack` accepts exactly the values that its format can store, and a failure names the first that it can't, and why.
- Each value is stored as the nearest that its block can hold, and a tie as the even one.
- Each block gets one of the two exponents that are tried, and the other doesn't have less squared error. The proof stops at errors that differ by under 1e-8 × 4^e, where e is the lower exponent. Closer calls and exact ties are only tested.
- Packing a vector's decoded values, in its own format or a wider one, succeeds and changes none of them. That includes a vector that was read from bytes.

**Bytes**
- Blocks are written and read as the layout in core/block.stet says, and `decode` and `exponents` return what the bytes hold.
- `from_bytes` accepts exactly the bytes that have the right length and only zeros in their padding, and keeps them as they are. Every vector's own bytes are like that.

**Scoring**
- `dot` adds up the exact products of the stored values, and converts that total to a double once. It first shortens the total, which never changes the double that's nearest. The proof stops at the last two operations: that converting an i128 gives the nearest double, and that scaling it by a power of two is exact, are only tested.
- A Collection starts empty, with the dimensions and format that it was given. It keeps each vector that was pushed at its own index, and `get` returns it.
- Each of a Collection's scores is either just what `dot` returns, or a sum in doubles of the same terms, one for each block. It's only the second if the terms' magnitudes add up to under 2^53 times the smallest power of two that scales a nonzero term. The proof stops there. That a double holds each term exactly, and that no such sum rounds, are facts of IEEE 754. They're only tested, by a `tested claim` and by vectors that cancel at that limit.
- `best` returns as many hits as were asked for, or every vector if there are fewer, in order, with ties going to the earlier one. It repeats none, and leaves out none that's better. The proof supposes that no score is NaN, which is only tested.
- `dot`, `scores` and `best` fail exactly when the sizes differ. `push` fails exactly when the size or the format is wrong, and then changes nothing. Each failure holds what was expected and what was found.

The claims about doubles share `power_of_two` and `unit_value` with the code. Those are tested for every exponent, as is the value of every code under every scale, and a product under every pair of scales.

## What else is only tested
Most of these are compared with a slow model that uses integers of any size (core/model.tests).
- No exponent that wasn't tried would give a block less squared error.
- Repacking what `pack` made gives the same bytes, and not just the same values.
- No decoded value or score is -0.0.
- The failures' messages say what was wrong.
- The optimized build passes the same tests. With AVX-512 and without, it packs as a development build does, scores as `dot` does, and copes with a million vectors, ten million values and several queries at once (test/optimized.sh).

The wrapping sums in core/digits.stet and core/products.stet aren't checked at run time, and are proved to give the exact totals.
