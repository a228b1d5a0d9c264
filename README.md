# tinyfloat
tinyfloat is a Stet package for searching millions of numeric vectors in little memory. It stores their values as four-, six- or eight-bit floats, and finds the vectors that have the highest dot products with a query, without expanding them. That dot product is a vector's *score*.

Each block of 32 values shares one power of two. Packing is the only step that loses anything: a score is exact until it's rounded, once, to a double. The last two sections say how much of that is proved, and how much is only tested.

## A first search
Make a project, and add the package to it:

```sh
stet new finder tool empty
cd finder
stet add path/to/tinyfloat search/tinyfloat
```

Save this as src/main.stet, and run it with `stet run src/main.stet`. It packs two vectors in four bits, and ranks them against a query. In each example, the comment after a `Console.print` shows what it prints.

```stet
import search/tinyfloat { Collection, pack }

fn main() {
  vector = pack([0.3, -1.3, 5.2], :fp4)
  query = pack([1.0, 2.0, 0.25], :fp8)
  Console.print("{vector.decode()}")  // [0.5, -1.5, 6]
  Console.print("{query.dot(vector)}")  // -1

  var collection = Collection.new(3, :fp4)
  collection.push(vector)
  collection.push(pack([2.0, 1.0, -4.0], :fp4))
  for hit in collection.best(query, 10) {
    Console.print("{hit.index}: {hit.score}")  // 1: 3, and then 0: -1
  }
}
```

Pack a query as `:fp8` whatever the format of the vectors that you search, since that takes no longer to score. To help you choose their format, demo/main.stet compares a search in each with one in doubles. In the package's folder, build it with `stet build demo/main.stet -o tmp/demo`.

## Vectors
| Call | What it does |
|-|-|
| `pack(values, format)` | Makes a Vector from doubles. It fails on NaN, an infinity, or a magnitude over 2^128 times the format's largest element, so every finite F32 fits. |
| `vector.decode()` | Returns the stored values, exactly. |
| `vector.exponents()` | Returns each block's shared exponent, from -127 to 128. |
| `vector.dot(other)` | Returns the dot product. The formats may differ, but the sizes may not. |
| `vector.bytes()`, `Vector.from_bytes(bytes, size, format)` | Save a vector and read it back. It takes `byte_size(size, format)` bytes, with no header or checksum. Reading fails on any other length, or if any bit is set in the padding, even the sign of a zero. |

## A Collection or a Catalog
Both hold many vectors of one size and format, and search them about equally fast.
- A **Collection** numbers its vectors from 0, in the order that you push them, and only grows. Choose it if you build it once and always search all of it, since it spends no memory on ids.
- A **Catalog** holds each vector under an id that you choose, which is any `u64`. Choose it if you need to replace or remove vectors, search just some of them, save them all together, or have a search add back a mean.

Both take memory 32 vectors at a time, so one that holds a single vector needs about 32 times that vector's bytes.

A program under `must not panic` can make every call but a Collection's `push`, which checks its count at run time, so it should choose a Catalog. Its release proves the claims that it relies on again, which can take a few minutes the first time. A caller that relies on none has none to prove.

### A Collection
| Call | What it does |
|-|-|
| `Collection.new(dimensions, format)` | Makes an empty one. |
| `collection.push(vector)` | Adds a vector at the next index. It fails, and changes nothing, if the size or the format is wrong. |
| `collection.get(index)` | Returns the vector, or none. |
| `collection.scores(query)` | Returns what `dot` would for each vector, but several times faster. |
| `collection.best(query, count)` | Returns the highest scores, each with its index in a `Hit`. Of equal scores, the lower index comes first. |

### A Catalog
This example changes a catalog and searches it. Then it saves it, loads it, and searches among two ids.

```stet
import search/tinyfloat { Catalog, pack }

fn main() {
  var catalog = Catalog.new(3, :fp4)
  catalog.put(70, pack([0.5, -1.5, 6.0], :fp4))
  catalog.put(5, pack([2.0, 1.0, -4.0], :fp4))
  catalog.put(9, pack([1.0, 1.0, 0.0], :fp4))
  catalog.remove(9)

  query = pack([1.0, 2.0, 0.25], :fp8)
  for hit in catalog.best(query, 10) {
    Console.print("{hit.id}: {hit.score}")  // 5: 3, and then 70: -1
  }

  loaded = Catalog.from_bytes(catalog.to_bytes())
  for hit in loaded.best_among(query, [70, 9], 10) {
    Console.print("{hit.id}: {hit.score}")  // 70: -1
  }
}
```

| Call | What it does |
|-|-|
| `Catalog.new(dimensions, format)` | Makes an empty one. `dimensions()` and `format()` return those. |
| `catalog.put(id, vector)` | Keeps a vector, and returns whether it replaced one. It fails, and changes nothing, if the size or the format is wrong. |
| `catalog.remove(id)` | Returns whether the id was held. The room is kept for later vectors. |
| `catalog.get(id)` | Returns the vector, byte for byte, or none. |
| `catalog.size()`, `catalog.ids()` | Count the vectors, and list their ids in rising order. |
| `catalog.best(query, count)` | Returns the highest scores, each with its id in a `CatalogHit`. Of equal scores, the lower id comes first. |
| `catalog.best_among(query, ids, count)` | Does the same for a list of ids, in any order. A repeated id counts once, and one that isn't held is ignored. |
| `catalog.best(query, count, mean)`, `catalog.best_among(query, ids, count, mean)` | Do the same, with the query's dot product with the mean added to each score. They fail if the query's size is wrong, or else if the mean's is. |
| `catalog.to_bytes()` | Returns the packed vectors, with 8 more bytes for each and 28 for the whole. The layout is under "A saved catalog", below. |
| `Catalog.from_bytes(bytes)` | Loads what `to_bytes` could have written. Other bytes fail with a `BadCatalog` that says what's wrong, before any of the catalog is built. |

Take care with bytes from strangers. The checksum finds damage, but doesn't show who wrote them, and loading one long vector takes about 32 times its saved bytes.

## If your vectors share a large offset
A large value sets its block's exponent, and the small ones beside it are lost. So if some dimensions are far from zero in all of your vectors, subtract the vectors' mean before you pack them. That shifts all of a query's true scores by the same amount, its dot product with the mean, so their order is kept.

1. Work out the mean, and then the *deviation*, which is the root mean square of your vectors' values once the mean is subtracted.
2. Pack the mean as `:fp8`, and decode it. If no value has moved by more than half a deviation, use those decoded values, the *packed mean*. Otherwise use the *unpacked mean* from step 1.
3. Subtract the mean that you chose from each vector before you pack it, including any that you add later. Don't subtract it from queries. Save it yourself, since a catalog doesn't keep it.
4. Add the shift back before you use a fixed cutoff, or merge the hits of catalogs that have different means. You don't need it to rank one catalog's hits, or to merge catalogs that have the same mean.
   - With the packed mean, pass its Vector to each of a Catalog's searches. They add the shift exactly, and round the total once.
   - With the unpacked mean, or in a Collection, search with no mean and add the shift to each score yourself. That sum is in plain doubles, so it may be rounded more than once. Never pass a packed mean that isn't what you subtracted.

In this example packing barely moves the mean, so the search adds it back.

```stet
import search/tinyfloat { Catalog, pack }

fn main() {
  mean = pack([8.1, 7.95, 0.0], :fp8)
  decoded = mean.decode()  // [8, 8, 0]

  document = [9.0, 9.0, 0.0]
  var catalog = Catalog.new(3, :fp4)
  catalog.put(1, pack(List.filled_by(3, i => document[i] - decoded[i]), :fp4))

  query = pack([1.0, 2.0, 0.25], :fp8)
  for hit in catalog.best(query, 10, mean) {  // Without the mean, the score would be 3.
    Console.print("{hit.id}: {hit.score}")  // 1: 27
  }
}
```

In this one it moves the mean too far, so the program adds the shift itself.

```stet
import search/tinyfloat { Catalog, pack }

fn main() {
  mean = [4150.0, 0.0]
  Console.print("{pack(mean, :fp8).decode()}")  // [4096, 0]

  // That's off by 54, and the deviation is under 1, so the mean is subtracted as it is.
  var catalog = Catalog.new(2, :fp4)
  for (id, document) in [(1, [4150.0, 0.5]), (2, [4150.0, 1.0])] {
    catalog.put(u64(id), pack(List.filled_by(2, i => document[i] - mean[i]), :fp4))
  }

  query = [2.0, 1.0]
  shift = List.filled_by(2, i => query[i] * mean[i]).sum()
  for hit in catalog.best(pack(query, :fp8), 10) {
    Console.print("{hit.id}: {hit.score + shift}")  // 2: 8301, and then 1: 8300.5
  }
}
```

Step 2 is needed because whatever packing loses of the mean stays in every vector, as an offset of its own. That's also why it uses fp8, though a search takes a mean in any format. These trials had fp4 vectors with 4 of their 768 dimensions offset, and counted how many of the true best ten were found.
- At 20 deviations, subtracting the mean took that from 5% to 75%.
- With the queries offset too, an fp4 mean found 55%, and an fp8 one 79%.
- At 300 deviations those two found 0% and 28%, while the unpacked mean found 74%.

## Sharing a catalog in a server
**Don't keep a Catalog or a Collection in `shared_state`,** though Stet's guides advise that for a server's state. Each change there copies the whole of it, which takes about 80 ms for a million fp4 vectors of 768 values. Make it a `locked port`, which changes it in place. Replacing one of those vectors then takes about 3 microseconds, as bench/sharing.stet measures.

```stet
import cores
import search/tinyfloat { Catalog, pack }

locked port Vectors = Catalog { put, remove, best }

fn main() {
  with Vectors = Catalog.new(3, :fp4) {
    // A server would start here, and its requests would call `Vectors` just as these cores do.
    cores.each(2, core => {
      _ = Vectors.put(u64(core), pack([F64(core), 1.0, 0.0], :fp4))
    })

    // A port's calls have no defaults, so pass `none` if there's no mean.
    for hit in Vectors.best(pack([1.0, 2.0, 0.25], :fp8), 10, none) {
      Console.print("{hit.id}: {hit.score}")  // 1: 3, and then 0: 2
    }
  }
}
```

- **Put the `with` around `cores.each`,** or each core gets its own catalog.
- **Searches run side by side, but a `put` or a `remove` waits for those that have begun,** and later searches wait behind it. In a request, a search of that million takes about 100 ms. A core that's waiting serves none of its other requests, and no deadline ends the wait.
- Now and then a new id makes the catalog grow, which can hold up the other calls for tens of milliseconds.
- **A panic in a search ends just that request,** as when it passes its limit on time or memory. The lock is freed, and the catalog is unharmed. **A panic in a `put` or a `remove` ends the whole process.** No input causes one, but running out of memory does. A vector of the wrong size or format is an ordinary failure.

## The formats
Each format has a sign, two exponent bits and a fraction, and no infinity or NaN. core/element.stet defines them, and core/block.stet has the layout of the bytes, which is this package's own.

| Format | Fraction bits | Nonzero magnitudes | Bytes for 32 values |
|-|-:|-|-:|
| `:fp4` | 1 | 0.5 to 6 | 17 |
| `:fp6` | 3 | 0.125 to 7.5 | 25 |
| `:fp8` | 5 | 0.03125 to 7.875 | 33 |

Two exponents are tried for a block: the smallest that clips nothing, and the one below it, which clips the largest values and loses less of the small ones. Their squared errors are compared exactly. A value that's too small for its block becomes zero.

`dot` looks up integer products in a table, and adds each block's sum to the *wide accumulator*, a fixed-point total of over 512 bits. A search does the lookups for 32 vectors at once, and takes a shortcut: it adds the sums in doubles, and only uses the wide accumulator for a vector whose total a double might not hold exactly. A mean's dot product is worked out once for a search, and added in a pair of doubles, or in the wide accumulator if those can't say how a total rounds.

## A saved catalog
This is version 1 of the layout. Every number is unsigned and little-endian, and there are no gaps.

| Offset | Bytes | What |
|-:|-:|-|
| 0 | 4 | `TFCT`, in ASCII |
| 4 | 2 | The version, 1 |
| 6 | 2 | The format's bits: 4, 6 or 8 |
| 8 | 8 | The dimensions, which are the values in each vector: at most 2^56 |
| 16 | 8 | The count of vectors |
| 24 | | For each vector, its id in 8 bytes and then its blocks. Each id is higher than the one before. |
| | 4 | The CRC-32 of all the bytes before it, as zlib's `crc32` gives it |

A vector's blocks are what `vector.bytes()` returns. There's one for each 32 values, and the last is padded with elements whose bits are all zero. An element's bits, from the highest, are a sign, an exponent `ee` and a fraction `f`. Its magnitude is 0.f if `ee` is 0, and otherwise 1.f × 2^(ee − 1), and it's multiplied by 2 to its block's shared exponent. A block has:

| Bytes | What |
|-:|-|
| 1 | The shared exponent plus 127 |
| 16 | Each element's top four bits. Byte i has those of elements i and i + 16, starting from its low end. |
| 8 | In fp6 and fp8, the next two bits. Byte i has those of elements i, i + 8, i + 16 and i + 24, starting from its low end. |
| 8 | In fp8, the last two bits, in the same way |

## Speed
Both tables are from one machine, a Xeon with four cores and AVX-512, where runs often differ by a fifth. AVX2 alone is not much slower.

These are nanoseconds a vector, for two million vectors of 768 values, with a Catalog's ids in random order. To time your own machine, run what `stet build bench/main.stet -o tmp/bench` makes, which needs 5 GB.

| | fp4 | fp6 | fp8 |
|-|-:|-:|-:|
| `pack` and `push` | 3,500 | 3,700 | 4,200 |
| `dot` | 900 | 900 | 1,100 |
| `scores` | 23 | 61 | 80 |
| `scores`, if every total needs the wide accumulator | 95 | 160 | 190 |
| `best`, in a Collection or a Catalog | 26 | 60 | 73 |
| `best`, on just one core | 85 | 210 | 290 |
| `best_among` a million ids, for each | 150 | 210 | 250 |
| `best_among` 100 ids, for each | 4,500 | 7,900 | 10,000 |
| `put`, a new id | 470 | 670 | 960 |
| `put`, replacing | 2,300 | 3,400 | 4,300 |
| `remove` | 3,200 | 4,600 | 6,100 |
| A Catalog's `get`, and `dot` | 3,200 | 3,900 | 4,800 |
| `to_bytes` | 1,000 | 1,300 | 1,600 |
| `Catalog.from_bytes` | 590 | 880 | 1,200 |

A vector is *odd* if it needs the wide accumulator, as when one of its blocks is noise near 1e-16. These are milliseconds for the best ten of a million fp4 vectors, and are about the same with a mean. slow/odd_vectors.sh measures them.

| Odd vectors | None | 1 in 32, together | 1 in 32, spread evenly | All |
|-|-:|-:|-:|-:|
| 64 values | 3.8 | 4.9 | 6.7 | 36 |
| 768 values | 23 | 26 | 46 | 96 |

A mean adds under 1 ns a vector, and up to a microsecond to each search. One that's made to put the totals right beside a tie in rounding sends them to the wide accumulator, at that speed.

Picking the hits adds about 30 ns a vector at worst for the best 100, as when every score ties and the ids were put in falling order.

`scores`, `best` and `best_among` use every idle core, but **only one in a server's request,** a worker or `tasks.isolated`, where Stet runs a parallel loop in order. To use more there, divide the vectors among several Collections, call `cores.map(parts, part => part.best(query, count))` and merge the hits.

## What's proved
`stet prove --list-claims` prints the claims. Their lemmas are in proofs/ and core/proofs/.

Given enough memory, no input makes `pack`, `decode`, `exponents`, `dot`, `get`, `ids`, `put`, `remove`, `scores`, `best`, `best_among`, `to_bytes` or either `from_bytes` panic.

**Packing**
- `pack` accepts exactly the values that its format can store, and a failure names the first that it can't, and why.
- Each value is stored as the nearest that its block can hold, and a tie as the even one.
- Each block gets whichever of its two exponents gives less squared error, unless the errors differ by under 1e-8 × 4^e, where e is the lower exponent.
- Packing a vector's decoded values, in its own format or a wider one, succeeds and changes none of them. That includes a vector that was read from bytes.

**Bytes**
- Blocks are written and read as the layout above says, and `decode` and `exponents` return what the bytes hold.
- `Vector.from_bytes` accepts exactly the bytes that have the right length and only zeros in their padding, and keeps them as they are. It accepts every vector's own bytes.
- `to_bytes` follows the layout, and `Catalog.from_bytes` accepts exactly the bytes that do. Saved bytes that are cut short, run on or have one byte changed are refused.
- A saved catalog loads with the same vectors, and whatever loads saves to the same bytes. Catalogs that hold the same vectors under the same ids save to the same bytes, whatever their pasts.

**Keeping vectors**
- A Collection starts empty, with the dimensions and format that it was given. It keeps each vector that was pushed at its own index, and `get` returns it.
- A Catalog starts empty too. `put` and `remove` change only their own id, and say whether it was held. `get` returns what was put, and `ids` and `size` give just what's held.
- `push` and `put` fail exactly when the size or the format is wrong, and then change nothing.

**Scores**
- `dot` adds up the exact products of the stored values, and converts that total to a double once.
- `scores` and the searches work out the same exact sum for each block, of the vector now at that index or under that id. Those sums, in core/digits.stet and core/products.stet, never overflow, though they have no checks at run time.
- Unless a vector takes the shortcut in doubles, its sums and any mean's dot product are added exactly, and converted once.
- Without a mean, the shortcut is taken exactly when the sums are small enough for a double's 53 bits.
- Whether a vector takes the shortcut, and so its score, never depends on the vectors that are kept beside it.

**Searches**

The first three rules suppose that no score is NaN.
- `best` and `best_among` return as many hits as were asked for, or all if there are fewer. Each has its own vector's score. None is repeated, and none that's better is left out. `best_among` only returns ids from its list.
- The highest score comes first, and of equal scores, the lower index or id.
- For one query and one mean, an id has the same score in both of a catalog's searches, to the last bit.
- `dot`, `scores` and the searches fail exactly when a size is wrong, and say what was expected and what was found. If the query's and the mean's are both wrong, the failure is for the query.

## What's only tested
Most of these are compared with a slow model that uses integers of any size (core/model.tests).

**Scores**
- The shortcut in doubles gives the exact total, rounded once. **Nearly all ordinary vectors take it,** with a mean or without. No proof checks the arithmetic that adds a mean there, in core/estimate.stet.
- The last step, which converts an exact total, gives the nearest double.
- No score is NaN or -0.0.
- With a mean of zeros, a search gives just what it gives with none.
- Catalogs that hold the same vectors give the same scores to the last bit, whatever their pasts.

**Packing**
- A block gets the better of its two exponents in the ties and very close calls that the proof leaves out. No exponent that wasn't tried would give it less squared error.
- Repacking what `pack` made gives the same bytes, and not just the same values.
- Zero has no sign, so -0.0 decodes as 0.0.
- `power_of_two` and `unit_value` are right for every exponent. The claims about packing and scores share those two with the code.

**The rest**
- Saved bytes that are refused are refused for the right reason.
- The failures' messages say what was wrong.
- A removed vector leaves nothing for a search to scan, and its room is used again.
- The optimized build passes the same tests. With AVX-512 and without, it packs as a development build does, scores as `dot` does, and copes with a million vectors in a collection or a catalog, ten million values, several queries at once and cores that share a catalog (test/optimized.sh).
- Callers can be released. test/callers.sh makes a new project of each example above, and of a program that makes every call, and checks what they print. test/no_panics.sh does that for `pack` and `dot` under `must not panic`. slow/callers.sh, which the gate doesn't run, tries each call by itself, and under `must not panic` also each pair and all together.
