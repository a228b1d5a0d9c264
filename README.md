# tinyfloat
Stores numeric vectors as four-, six- or eight-bit floats, and scores them without expanding them. Each block of 32 values shares one power of two. Packing is the only step that loses anything: a dot product is exact until it's rounded, once, to a double.

Add it to a Stet project with `stet add path/to/tinyfloat search/tinyfloat`.

```stet
import search/tinyfloat { Collection, pack }

fn main() {
  vector = pack([0.3, -1.3, 5.2], :fp4)
  query = pack([1.0, 2.0, 0.25], :fp8)
  Console.print("{vector.decode()}")  // [0.5, -1.5, 6]
  Console.print("{query.dot(vector)}")  // -1

  var collection = Collection.new(3, :fp4)
  collection.push(vector)
  collection.push(pack([2.0, 1.0, -4.0], :fp4))
  for hit in collection.best(query, 10) {
    Console.print("{hit.index}: {hit.score}")  // 1: 3, and then 0: -1
  }
}
```

demo/main.stet compares a search in each format with one in doubles. Build it with `stet build demo/main.stet -o tmp/demo`.

| Call | What it does |
|-|-|
| `pack(values, format)` | Makes a Vector from doubles. It fails on NaN, an infinity, or a magnitude over 2^128 times the format's largest element, so every finite F32 fits. |
| `vector.decode()` | Returns the stored values, exactly. |
| `vector.exponents()` | Returns each block's shared exponent, from -127 to 128. |
| `vector.dot(other)` | Returns the dot product. The formats may differ, but the sizes may not. |
| `vector.bytes()`, `Vector.from_bytes(bytes, size, format)` | Save a vector and read it back. It takes `byte_size(size, format)` bytes, with no header or checksum. |
| `Collection.new(dimensions, format)`, `push(vector)`, `get(index)` | Hold many vectors of one size and format. Memory is taken 32 vectors at a time. |
| `collection.scores(query)` | Returns what `dot` would for each vector, but several times faster, and on every core. |
| `collection.best(query, count)` | Returns the highest scores, with their indexes. |

Pack a query as `:fp8` whatever the collection's format, since that takes no longer to score.

## The formats
Each has a sign, two exponent bits and a fraction, and no infinity or NaN. core/element.stet defines them, and core/block.stet has the layout of the bytes, which is this package's own.

| Format | Fraction bits | Nonzero magnitudes | Bytes for 32 values |
|-|-:|-|-:|
| `:fp4` | 1 | 0.5 to 6 | 17 |
| `:fp6` | 3 | 0.125 to 7.5 | 25 |
| `:fp8` | 5 | 0.03125 to 7.875 | 33 |

Two exponents are tried for a block: the smallest that clips nothing, and the one below it, which clips the largest values and loses less of the small ones. Their squared errors are compared exactly. A value that's too small for its block becomes zero.

A dot product looks up integer products in a table, and adds each block's sum to a fixed-point accumulator of over 512 bits. A Collection does the lookups for 32 vectors at once, and only uses the wide accumulator when a double might not hold a total exactly.

## Speed
These are nanoseconds a vector, for two million vectors of 768 values on a Xeon with AVX-512. AVX2 alone is not much slower. To time your own machine, run what `stet build bench/main.stet -o tmp/bench` makes, which needs 1.6 GB.

| | fp4 | fp6 | fp8 |
|-|-:|-:|-:|
| `pack` and `push` | 2,300 | 2,600 | 2,600 |
| `dot` | 500 | 500 | 500 |
| `scores`, on one core | 60 | 110 | 165 |
| `scores`, on four | 23 | 38 | 53 |
| `scores`, on four, if every total needs the wide accumulator | 66 | 100 | 135 |

## What's proved
- The total that `dot` rounds is the exact sum of the products of the blocks' elements, under their exponents. That covers the table of products and adding to the accumulator. Reading the elements from their bytes, and the rounding itself, are only tested.
- `dot`, `scores` and `best` fail exactly when the sizes differ. `push` fails exactly when the size or the format is wrong, and then changes nothing.
- `from_bytes` refuses bytes of the wrong length, and keeps those that it accepts as they are.

## What's only tested
Most of these are compared with a slow model that uses integers of any size (core/model.tests).
- `dot` returns the double that's nearest to the exact total.
- A Collection gives back the vectors that were pushed, scores them as `dot` does, bit for bit, and ranks them in order.
- No exponent, tried or not, would give a block less squared error, and each value is stored as the nearest that its block can hold.
- Repacking decoded values, in the same format or a wider one, changes none of them.
- Values that can't be stored are refused, and so are bytes whose padding isn't zero.

Indexes and sums that aren't proved to be in range are checked at run time, except for the sums in core/digits.stet, which are tested at their extremes.
