# Reviews

## 2027-01-08, at 206662e
One bug was found. No score, hit or saved byte was wrong.

### Bug: a program that calls a Collection's `best` can't be released
**Input.** In a new project, add this package with `stet add path/to/tinyfloat search/tinyfloat`. Make the README's first example its main.stet, and run `stet release`. This is enough too:

```stet
import search/tinyfloat { Collection, pack }

fn main() {
  vector = pack([1.0], :fp4)
  var collection = Collection.new(1, :fp4)
  collection.push(vector)
  Console.print("{collection.best(vector, 1)}")
}
```

**Right answer.** A release. SPEC.md asks for a package that other programs import, and the ticket says that programs that call collections need no change. With the same toolchain, that example is released against e7b022f, from before the catalog.

**What it did.** `stet build` works, and the program prints the right hits. But the caller's `stet prove` and `stet release` both fail, and no release is built:

```
deps/search.tinyfloat/core/ranking.stet:57: not proved: its proof doesn't get past `Collection.scores`, and Stet can't say why.
release: FAILED: the claim at deps/search.tinyfloat/core/ranking.stet:57 isn't proved.
```

The release also fails with `--thorough`, with `--fresh`, and against 7683101, from before the mean. A program that calls both a Collection's `best` and a Catalog's fails at the same line, with another reason: "it needs a `proved require` to give an answer here, and that leads to `Catalog.id_at`". Programs that only call `dot`, `scores` or a Catalog's searches are released. The package's own `stet prove` and `stet release` pass, so they don't show this.

### For the owner to decide
- **Packing the mean can undo the gain from subtracting it.** The README advises that, as the ticket asks, and says that any format will do. But what packing loses of the mean stays in every vector. The table has the recall of the best ten, for 100 fp8 queries among 5,000 fp4 vectors of 768 normal values. Four dimensions are offset, in the queries too. With queries that have no offset, the loss is much smaller: 84% fell to 79% in fp8 at 1,000. Should the README advise fp8, and warn of large offsets?

  | Offset, in deviations | No mean | Unpacked mean | fp8 mean | fp6 mean | fp4 mean |
  |-:|-:|-:|-:|-:|-:|
  | 20 | 24% | 81% | 81% | 81% | 60% |
  | 110 | 13% | 84% | 82% | 87% | 24% |
  | 300 | 0% | 87% | 46% | 16% | 0% |
  | 1,000 | 0% | 90% | 14% | 0% | 0% |

- **Loading can take 32 times the file's size,** as the README says, and a caller can't set a limit. A valid file of 102 MB, with one vector of 192 million values, took 3.4 GB. That matters if files come from strangers.
- **A huge mean changes which vector is best,** as NOTES.md says. With 1 = [1], 2 = [2] and the query [1], the best is 2. With the mean [2^60] it's 1, since the scores round alike. That takes a mean some 2^53 times the gap between two scores.

### What was tried
- An outside caller, against an exact model in Python: about a million calls, in each of the AVX-512, AVX2 and development builds, with no difference in any bit. They covered ties and their neighbors in packing, both ends of the range, repacking, sizes around a block's edge, scores that tie or cancel, means that are opposite, zero or widely spread, ids up to 2^64 − 1, and puts and removals between saves and loads. Saved bytes matched the README's layout, and those that were cut short or doubled were refused.
- A catalog of 5.6 million vectors, saved as 4.5 GB. It loaded with the same hits, and a changed bit was refused, even past 4 GiB. An empty one of 2^56 dimensions loaded too.
- Times for a million vectors, with patterned ids, all scores tied, every hit asked for, and means from 2^-100 to 2^120. Nothing blew up. An ordinary mean cost nothing measurable in `best`, and one that made the scores tie took under three times as long.
- The README's three examples, which print what it says.
- A slip in a copy of core/estimate.stet, which subtracted each term. All 203 claims were still proved, and 17 tests failed. README.md now says plainly that an ordinary score with a mean is only tested.
