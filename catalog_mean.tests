// A catalog's searches with a mean.

import random
import ./core/model
import ./sample_catalogs {
  catalog_of, expect_small_answers, max_id, pairs, ranked, reloaded, small_catalog, small_entries,
  small_query, some_ids, with_a_past,
}
import ./samples { all_ones, awkward_vector, odd_across_batches, spaced_out }
import ./tinyfloat { Catalog, CatalogHit, Format, Vector, WrongSize, pack }

fn small_mean() -> Vector { pack([10.0, -2.0, 4.0], :fp8) }

// Two documents that share a large first value, with a mean taken from each.
fn centered(offset: F64, mean: [F64]) -> Catalog {
  entries = [(u64(1), 0.5), (u64(2), 1.0)].map(((id, value)) => {
    (id, pack([offset - mean[0], value - mean[1]], :fp4))
  })

  catalog_of(entries, 2, :fp4)
}

// Checks both searches of a catalog that has these vectors under the ids from 1.
fn expect_hits(vectors: [Vector], query: Vector, mean: Vector, expected: [(u64, F64)]) {
  entries = List.filled_by(vectors.size, i => (u64(i + 1), vectors[i]))
  catalog = catalog_of(entries, query.size, vectors[0].format)
  count = expected.size
  expect pairs(catalog.best(query, count, mean)) == expected
  expect pairs(catalog.best_among(query, catalog.ids(), count, mean)) == expected
}

// Four terms, each at one of `levels` heights from the `lowest` up.
fn tying_terms(edit rng: random.Rng, lowest: Int, levels: Int) -> List<F64> {
  List.filled_by(4, _ => {
    F64(rng.between(-3, 3)).ldexp(53 * (lowest + rng.below(levels)) + rng.below(3) - 120)
  })
}

fn bits(hits: [CatalogHit]) -> List<(u64, u64)> { hits.map(hit => (hit.id, hit.score.bits())) }

test "a mean is added to every score, for just that search" {
  (catalog, query, mean) = (small_catalog(), small_query(), small_mean())
  expect pairs(catalog.best(query, 10, mean)) == [(0, 10.0), (5, 10.0), (max_id, 10.0), (70, 6.0)]
  expect pairs(catalog.best(query, 2, mean)) == [(0, 10.0), (5, 10.0)]
  expect catalog.best(query, 0, mean) == []
  expect catalog.to_bytes() == small_catalog().to_bytes()
  expect_small_answers(catalog)
}

test "a search among ids adds the mean too" {
  (catalog, query, mean) = (small_catalog(), small_query(), small_mean())
  ids: List<u64> = [70, max_id, 9, 70, 5]
  expect pairs(catalog.best_among(query, ids, 10, mean)) == [(5, 10.0), (max_id, 10.0), (70, 6.0)]
  expect pairs(catalog.best_among(query, ids, 1, mean)) == [(5, 10.0)]
  expect catalog.best_among(query, [9], 10, mean) == []
  expect catalog.best_among(query, [], 10, mean) == []
}

test "a mean can be in any format, and a score that it cancels has no sign" {
  hits = small_catalog().best(small_query(), 10, pack([-4.0, 0.5, 0.0], each(Format.all)))
  expect pairs(hits) == [(0, 0.0), (5, 0.0), (max_id, 0.0), (70, -4.0)]
  expect hits[0].score.bits() == 0
}

test "a mean of zeros adds nothing" {
  hits = small_catalog().best(small_query(), 10, pack([0.0, 0.0, 0.0], :fp8))
  expect pairs(hits) == [(0, 3.0), (5, 3.0), (max_id, 3.0), (70, -1.0)]
}

test "a mean of the wrong size is refused, even with nothing to score, but after the query" {
  catalog = catalog_of(small_entries().first_items(each(0, 4)), 3, :fp4)
  (mean, count) = (pack([1.0, 2.0], :fp8), each(0, 10))
  for (query, found) in [(small_query(), 2), (pack([1.0, 2.0, 3.0, 4.0], :fp8), 4)] {
    refusal = WrongSize { expected: 3, found }
    expect "{refusal}" == "expected a vector of size 3, but its size is {found}"
    expect catalog.best(query, count, mean) fails refusal
    expect catalog.best_among(query, [], count, mean) fails refusal
    expect catalog.best_among(query, [5], count, mean) fails refusal
  }
}

test "catalogs with different means give scores that can be compared" {
  first = catalog_of([(1, pack([1.0, 1.0, 0.0], :fp4))], 3, :fp4)
  second = catalog_of([(2, pack([-1.0, -1.0, 0.0], :fp4))], 3, :fp4)
  query = small_query()
  expect pairs(first.best(query, 10) + second.best(query, 10)) == [(1, 3.0), (2, -3.0)]
  expect pairs(first.best(query, 10, pack([8.0, 8.0, 0.0], :fp8))) == [(1, 27.0)]
  expect pairs(second.best(query, 10, pack([16.0, 8.0, 0.0], :fp8))) == [(2, 29.0)]
}

test "what packing loses of a mean stays in the vectors, and can drown their small values" {
  (offset, format) = (each(300.0, 4150.0), each(Format.fp4, Format.fp8))
  mean = pack([offset, 0.0], format)
  hits = centered(offset, mean.decode()).best(pack([0.0, 1.0], :fp8), 2, mean)
  if offset == 300.0 and format == :fp8 {
    expect pairs(hits) == [(2, 1.0), (1, 0.5)]
  } else {
    expect pairs(hits) == [(1, 0.0), (2, 0.0)]
  }
}

test "subtracting the unpacked mean keeps the small values" {
  offset = each(300.0, 4150.0)
  hits = centered(offset, [offset, 0.0]).best(pack([0.0, 1.0], :fp8), 2)
  expect pairs(hits) == [(2, 1.0), (1, 0.5)]
}

test "a mean of several blocks is added after changes, and after saving and loading" {
  ones = List.filled(70, 1.0)
  var changed = catalog_of(List.filled_by(40, i => (u64(i + 1), pack(ones, :fp4))), 70, :fp4)
  changed.put(33, pack(List.filled(70, 2.0), :fp4))
  changed.remove(1)

  var values = List.filled(70, 0.0)
  (values[0], values[32], values[69]) = (2.0, 64.0, -0.5)
  (query, mean) = (pack(ones, :fp8), pack(values, :fp6))
  for catalog in [changed, reloaded(changed)] {
    expect pairs(catalog.best(query, 3, mean)) == [(33, 205.5), (2, 135.5), (3, 135.5)]
    expect pairs(catalog.best_among(query, [40, 1, 33], 3, mean)) == [(33, 205.5), (40, 135.5)]
  }
}

test "a mean works with empty vectors, and with an empty catalog" {
  catalog = catalog_of([(8, pack([], :fp4)), (3, pack([], :fp4))], 0, :fp4)
  expect pairs(catalog.best(pack([], :fp8), 10, pack([], :fp8))) == [(3, 0.0), (8, 0.0)]
  expect Catalog.new(3, :fp4).best(small_query(), 10, small_mean()) == []
}

test "neither dot product is rounded before they're added" {
  huge = F64(1).ldexp(each(53, 60, 120))
  (long, short) = (spaced_out([huge, 1.0, 0.0]), spaced_out([0.0, 0.0, -huge]))
  expect_hits([long], all_ones(), short, [(1, 1.0)])
  expect_hits([short], all_ones(), long, [(1, 1.0)])
}

test "the smallest part of a mean can break a tie in rounding" {
  (large, tiny) = (F64(1 << 53), F64(1).ldexp(each(-1, -52, -53, -120)))
  one = spaced_out([1.0, 0.0, 0.0])
  expect_hits([one], all_ones(), spaced_out([large, 0.0, 0.0]), [(1, large)])
  expect_hits([one], all_ones(), spaced_out([large, 0.0, tiny]), [(1, large + 2.0)])
  expect_hits([one], all_ones(), spaced_out([large, 2.0, 0.0]), [(1, large + 4.0)])
  expect_hits([one], all_ones(), spaced_out([large, 2.0, -tiny]), [(1, large + 2.0)])
}

test "the smallest part of a mean is left when all else cancels" {
  (huge, tiny) = (F64(1 << 60), F64(1).ldexp(-60))
  (vector, mean) = (spaced_out([-huge, 0.0, 0.0, 0.0]), spaced_out([huge, 1.0, tiny, -1.0]))
  expect_hits([vector], spaced_out([1.0; 4]), mean, [(1, tiny)])
}

test "scores that a mean makes equal go to the lower id" {
  huge = F64(1 << 60)
  vectors = [1.0, 2.0, 3.0].map(value => spaced_out([value, 0.0, 0.0]))
  expect_hits(vectors, all_ones(), spaced_out([huge, 0.0, 0.0]), [(1, huge), (2, huge)])
}

test "scores that tie without a mean can differ with one" {
  huge = F64(1 << 60)
  vectors = [1.0, 2.0].map(value => spaced_out([huge, value, 0.0]))
  expect_hits(vectors, all_ones(), spaced_out([-huge, 0.0, 0.0]), [(2, 2.0)])
}

test "a few odd vectors among ordinary ones have the same scores in any order" {
  (large, huge) = (F64(1 << 53), F64(1 << 60))
  var entries = List.filled_by(40, i => {
    terms = match i + 1 {
      7 => [huge, 1.0, -huge]
      8 => [large, 1.0, 1.0 / huge]
      35 => [large, 1.0, -1.0 / huge]
      else => [0.5, 0.0, 0.0]
    }

    (u64(i + 1), spaced_out(terms))
  })

  var rng = random.new(1)
  for _ in 0..each(0..4) { rng.shuffle(edit entries) }
  (first, query) = (catalog_of(entries, 96, :fp4), all_ones())
  for catalog in [first, reloaded(first)] {
    expect pairs(catalog.best(query, 5))
      == [(8, large + 2.0), (35, large), (7, 1.0), (1, 0.5), (2, 0.5)]
    expect pairs(catalog.best_among(query, [40, 35, 7, 6], 5))
      == [(35, large), (7, 1.0), (6, 0.5), (40, 0.5)]
    expect pairs(catalog.best(query, 5, spaced_out([0.0, 2.0, 0.0], :fp8)))
      == [(8, large + 4.0), (35, large + 2.0), (7, 3.0), (1, 2.5), (2, 2.5)]
    expect pairs(catalog.best(query, 3, spaced_out([-large, 0.0, 0.0], :fp8)))
      == [(8, 1.0), (35, 1.0), (7, 1.0 - large)]
  }
}

test "a mean is added to odd vectors on both sides of a batch's end" {
  vectors = odd_across_batches()
  catalog = catalog_of(List.filled_by(vectors.size, i => (u64(5000 - i), vectors[i])), 96, :fp6)
  (large, mean) = (F64(1 << 53), spaced_out([0.0, 2.0, 0.0], :fp8))
  hits = catalog.best(all_ones(), 5, mean)
  expect pairs(hits) == [(904, large + 4.0), (901, large + 2.0), (905, 3.0), (902, 2.5), (903, 2.5)]
  expect catalog.best_among(all_ones(), List.filled_by(5000, id => u64(id)), 5, mean) == hits
}

// Random values seldom come near a tie. These terms are small multiples of powers of two that are
// about a double's width apart, and some of the mean's cancel the vector's.
test "with a mean, totals that tie or cancel are rounded as the model does" (seed: u32) {
  var rng = random.new(seed)
  query = spaced_out([1.0; 4])
  for _ in 0..10 {
    own = tying_terms(edit rng, rng.below(4), rng.between(1, 2))
    var added = tying_terms(edit rng, 0, 4)
    for i in 0..rng.below(3) { added[i] = -own[i] }
    (vector, mean) = (spaced_out(own), spaced_out(added))
    score = model.dot_with_mean(query.decode(), vector.decode(), mean.decode())
    expect_hits([vector], query, mean, [(1, score)])
  }
}

// Some of these fit in doubles, some don't, and some only until the mean is added.
test "a vector has its own score, whatever mix is kept beside it" (seed: u32) {
  var rng = random.new(seed)
  (query, mean) = (spaced_out([1.0; 4]), spaced_out(tying_terms(edit rng, 0, 4)))
  entries = List.filled_by(35, id => {
    (u64(id), spaced_out(tying_terms(edit rng, rng.below(4), rng.between(1, 2))))
  })

  catalog = catalog_of(entries, query.size, :fp4)
  expect pairs(catalog.best(query, entries.size)) == ranked(entries, query)
  for hit in catalog.best(query, entries.size, mean) {
    both = Vector.from_bytes(entries[Int(hit.id)].1.bytes() + mean.bytes(), 2 * query.size, :fp4)
    expect hit.score.bits() == spaced_out([1.0; 8]).dot(both).bits()
  }
}

test "with a mean, each search ranks the survivors as the model does" (
  seed: u32,
  changes: u8,
  spreads: (u8, u8),
  formats: (Format, Format, Format),
  count: Size,
) {
  (catalog, entries) = with_a_past(seed, changes, spreads.0, formats.0)
  var rng = random.new(~seed)
  query = awkward_vector(edit rng, catalog.dimensions(), spreads.0, formats.1)
  mean = awkward_vector(edit rng, catalog.dimensions(), spreads.1, formats.2)
  expected = entries
    .map(
      ((id, vector)) => (id, model.dot_with_mean(query.decode(), vector.decode(), mean.decode()))
    )
    .sorted_by(((id, score)) => (-score, id))
  expect pairs(catalog.best(query, count, mean)) == expected.first_items(count)

  ids = List.filled_by(rng.below(100), _ => some_ids[rng.below(some_ids.size)])
  listed = expected.filter(hit => ids.has(hit.0))
  expect pairs(catalog.best_among(query, ids, count, mean)) == listed.first_items(count)
}

test "any search with a mean of zeros gives just what it gives with none" (
  seed: u32,
  changes: u8,
  spread: u8,
  formats: (Format, Format, Format),
  count: Size,
) {
  (catalog, _) = with_a_past(seed, changes, spread, formats.0)
  var rng = random.new(~seed)
  query = awkward_vector(edit rng, catalog.dimensions(), spread, formats.1)
  zeros = pack(List.filled(catalog.dimensions(), 0.0), formats.2)
  ids = some_ids[..rng.below(some_ids.size)]
  expect bits(catalog.best(query, count, zeros)) == bits(catalog.best(query, count))
  expect bits(catalog.best_among(query, ids, count, zeros))
    == bits(catalog.best_among(query, ids, count))
}
