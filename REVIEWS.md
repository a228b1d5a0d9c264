# Reviews

## 2027-01-08, at 206662e
One bug was found. No score, hit or saved byte was wrong.

### Bug: a program that calls a Collection's `best` can't be released
**Input.** In a new project, add this package with `stet add path/to/tinyfloat search/tinyfloat`. Make the README's first example its main.stet, and run `stet release`. This is enough too:

```stet
import search/tinyfloat { Collection, pack }

fn main() {
  vector = pack([1.0], :fp4)
  var collection = Collection.new(1, :fp4)
  collection.push(vector)
  Console.print("{collection.best(vector, 1)}")
}
```

**Right answer.** A release. SPEC.md asks for a package that other programs import, and the ticket says that programs that call collections need no change. With the same toolchain, that example is released against e7b022f, from before the catalog.

**What it did.** `stet build` works, and the program prints the right hits. But the caller's `stet prove` and `stet release` both fail, and no release is built:

```
deps/search.tinyfloat/core/ranking.stet:57: not proved: its proof doesn't get past `Collection.scores`, and Stet can't say why.
release: FAILED: the claim at deps/search.tinyfloat/core/ranking.stet:57 isn't proved.
```

The release also fails with `--thorough`, with `--fresh`, and against 7683101, from before the mean. A program that calls both a Collection's `best` and a Catalog's fails at the same line, with another reason: "it needs a `proved require` to give an answer here, and that leads to `Catalog.id_at`". Programs that only call `dot`, `scores` or a Catalog's searches are released. The package's own `stet prove` and `stet release` pass, so they don't show this.

### For the owner to decide
- **Packing the mean can undo the gain from subtracting it.** The README advises that, as the ticket asks, and says that any format will do. But what packing loses of the mean stays in every vector. The table has the recall of the best ten, for 100 fp8 queries among 5,000 fp4 vectors of 768 normal values. Four dimensions are offset, in the queries too. With queries that have no offset, the loss is much smaller: 84% fell to 79% in fp8 at 1,000. Should the README advise fp8, and warn of large offsets?

  | Offset, in deviations | No mean | Unpacked mean | fp8 mean | fp6 mean | fp4 mean |
  |-:|-:|-:|-:|-:|-:|
  | 20 | 24% | 81% | 81% | 81% | 60% |
  | 110 | 13% | 84% | 82% | 87% | 24% |
  | 300 | 0% | 87% | 46% | 16% | 0% |
  | 1,000 | 0% | 90% | 14% | 0% | 0% |

- **Loading can take 32 times the file's size,** as the README says, and a caller can't set a limit. A valid file of 102 MB, with one vector of 192 million values, took 3.4 GB. That matters if files come from strangers.
- **A huge mean changes which vector is best,** as NOTES.md says. With 1 = [1], 2 = [2] and the query [1], the best is 2. With the mean [2^60] it's 1, since the scores round alike. That takes a mean some 2^53 times the gap between two scores.

### What was tried
- An outside caller, against an exact model in Python: about a million calls, in each of the AVX-512, AVX2 and development builds, with no difference in any bit. They covered ties and their neighbors in packing, both ends of the range, repacking, sizes around a block's edge, scores that tie or cancel, means that are opposite, zero or widely spread, ids up to 2^64 − 1, and puts and removals between saves and loads. Saved bytes matched the README's layout, and those that were cut short or doubled were refused.
- A catalog of 5.6 million vectors, saved as 4.5 GB. It loaded with the same hits, and a changed bit was refused, even past 4 GiB. An empty one of 2^56 dimensions loaded too.
- Times for a million vectors, with patterned ids, all scores tied, every hit asked for, and means from 2^-100 to 2^120. Nothing blew up. An ordinary mean cost nothing measurable in `best`, and one that made the scores tie took under three times as long.
- The README's three examples, which print what it says.
- A slip in a copy of core/estimate.stet, which subtracted each term. All 203 claims were still proved, and 17 tests failed. README.md now says plainly that an ordinary score with a mean is only tested.

## 2027-01-08, a second look, at 6519e81
No new bug was found. The one above is still there, and also with the archive that `stet publish` writes.

### For the owner to decide
- **A program under `must not panic` can't use the package.** The README says that no input makes `pack`, `dot`, `get`, `remove`, `scores` or `best` panic, and none did. But such a caller's release is refused at each of them, as in "`pack` may panic … It reaches a call of `panic` at deps/search.tinyfloat/tinyfloat.stet:192". `must only panic explicitly` is no obstacle. Should the stricter callers be supported, or the README say so?
- **`stet publish` passes, but reports `malformed-claim` errors,** at core/digits.stet:104, core/proofs/elements.stet:55 and 186, and core/proofs/repacking.stet:48. It says that, because of them, even a program that trusts the package has to prove the claims that it relies on. The package's own `stet release` passes. A small caller's fresh, thorough release took 75 s.
- **In `shared_state`, each `put` takes about 90 ms,** with a million fp4 vectors of 768 values. Stet's guides send a server's changing state there, and say that each change copies any field that isn't a table or a queue. Changes through a plain `locked port` were quick. Should the README say how to keep a Catalog in a server?
- **A few odd vectors slow the whole search.** Of a million vectors, one in 32 was given a block of noise near 1e-16, in place of normal values. `best` took 59 ms if those were spread evenly, and 17 ms if they were put together. With 64 values in place of 768, it was 22 ms and 3 ms. Loading puts them in order of id, so the fast catalog became the slow one after a save and a load, with the same hits. The README gives the slow speed, but only for when every total needs the wide accumulator.

The first review says that a caller can't limit the memory for loading. It can, by `tasks.isolated`. With a `memory` limit of four times the file's size, a 10 MB file of one long vector was stopped before it took its 326 MB, and an ordinary one of 416 MB loaded.

### What was tried
- Releasing nine small callers that between them use the vector, collection and catalog calls, including saving and loading. Only the caller of a Collection's `best` failed. A catalog's caller was also released under `must be proved` and `must terminate`. Another proved its own claims, such as that `best_among` only gives allowed ids, and false ones were refused.
- Vectors from bytes that `pack` would never write, with signed zeros, unused range, all-ones codes and any exponents. 140,000 scores and their order matched exact integers in Python, with a mean and without, and repacking changed no value. A plain build, a release, `--min`, JavaScript and Wasm all gave the same bits. ARM wasn't tried, since this toolchain lacks its runtime.
- 200,000 saved catalogs written in Python. Most were damaged or forged, with zeroed tails, two files spliced, one inside another or a false header, and often a mended checksum. Loading accepted just the 61,834 that follow the README's layout, and each saved to the same bytes.
- Four cores that put, removed, searched and saved at once through a `locked port`, a search past its task's deadline, and a search after another was stopped by a CPU limit. No score was wrong.
- The README's advice to use `cores.map`, which in `tasks.isolated` took a search from 61 ms to 16 ms.
- Times for sparse, binary, softmax and unevenly scaled vectors, with their own mean subtracted. Adding it back cost at most a fifth more. After 15 million puts and as many removals, neither those nor a search were slower.
