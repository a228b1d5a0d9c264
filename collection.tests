import random
import ./core/model
import ./core/sample_blocks { fp8_bytes, one_unit }
import ./sample_catalogs { catalog_of }
import ./samples { all_ones, awkward_vector, odd_across_batches, spaced_out }

fn collection_of(vectors: [Vector], dimensions: Size, format: Format) -> Collection {
  var collection = Collection.new(dimensions, format)
  for vector in vectors { collection.push(vector) }
  collection
}

test "a collection gives back each vector that was pushed" {
  format = each(Format.all)
  dimensions = each(0, 1, 70)
  count = each(0, 1, 32, 65)
  var rng = random.new(1)
  vectors = List.filled_by(count, _ => awkward_vector(edit rng, dimensions, 9, format))
  collection = collection_of(vectors, dimensions, format)
  expect collection.size == count
  for index in -1..=count { expect collection.get(index) == vectors.get(index) }
}

test "a vector of another size or format isn't added" {
  var collection = Collection.new(2, :fp4)
  expect collection.push(pack([1.0], :fp4)) fails WrongSize { expected: 2, found: 1 }
  expect collection.push(pack([1.0], :fp8)) fails WrongSize { expected: 2, found: 1 }
  expect collection.push(pack([1.0, 2.0], :fp8)) fails WrongFormat { expected: :fp4, found: :fp8 }
  expect collection.size == 0
}

type Count = Int where 0 <= it <= 40
type Dimensions = Int where 0 <= it <= 130

test "each score is the exact dot product" (
  seed: u32,
  count: Count,
  dimensions: Dimensions,
  spread: u8,
  formats: (Format, Format),
) {
  var rng = random.new(seed)
  query = awkward_vector(edit rng, dimensions, spread, formats.0)
  vectors = List.filled_by(count, _ => awkward_vector(edit rng, dimensions, spread, formats.1))
  scores = collection_of(vectors, dimensions, formats.1).scores(query)
  expect scores.map(score => score.bits()) == vectors.map(vector => query.dot(vector).bits())
  expect scores == vectors.map(vector => model.dot(query.decode(), vector.decode()))
}

fn score_among_zeros(query: Vector, vector: Vector, index: Size) -> F64 {
  zeros = pack(List.filled(vector.size, 0.0), vector.format)
  vectors = List.filled(index, zeros) + [vector]
  collection_of(vectors, vector.size, vector.format).scores(query)[index]
}

test "a small term of either sign survives between huge ones that cancel" {
  (huge, small) = (F64(each(1, -1) << 60), each(1.0, -1.0))
  (terms, ones) = (spaced_out([huge, small, -huge]), spaced_out([1.0, 1.0, 1.0]))
  index = each(0, 31, 32)
  expect score_among_zeros(ones, terms, index) == small
  expect score_among_zeros(terms, ones, index) == small
}

test "a score of zero has no sign" {
  query = spaced_out([-1.0, -1.0, -1.0, -1.0])
  size = each(0.0, 1.0, F64(1 << 60))
  vector = spaced_out([size, -size, size.sign(), -size.sign()])
  expect score_among_zeros(query, vector, 0).bits() == 0
}

// Each block is one unit, given by its sign and its exponent. `pack` would use a finer scale.
fn single_units(units: [(Int, Int)]) -> Vector {
  blocks = units.map(((sign, exponent)) => one_unit(sign, exponent))
  Vector.from_bytes(fp8_bytes(blocks), blocks.size * block_size, :fp8)
}

// The claims scale a term just as the code does, so they'd share a mistake at either end.
test "a product is exact under every pair of scales" {
  exponents = List.filled_by(256, scale => scale - 132)
  vectors = exponents.map(exponent => single_units([(1, exponent)]))
  collection = collection_of(vectors, block_size, :fp8)
  for query_exponent in exponents {
    query = single_units([(-1, query_exponent)])
    expected = exponents.map(exponent => F64(-1).ldexp(query_exponent + exponent))
    expect collection.scores(query) == expected
    expect vectors.map(vector => query.dot(vector)) == expected
  }
}

test "terms that each fit in a double, but don't together, are added exactly" {
  doublings = each(0..=5)
  (count, exponent) = (1 << doublings, 53 - doublings)
  terms = List.filled(count, (1, exponent)) + [(1, 0)] + List.filled(count, (-1, exponent))
  ones = single_units(List.filled(terms.size, (1, 0)))
  expect score_among_zeros(ones, single_units(terms), 0) == 1.0
}

// In a total of random terms, the last rounding nearly always hides an earlier one.
test "terms that cancel at about a double's limit leave just the small ones" (seed: u32) {
  var rng = random.new(seed)
  for peak in 48..=55 {
    sign = [1, -1][rng.below(2)]
    large = List.filled_by(rng.between(1, 8), _ => (sign, peak - rng.below(2)))
    small = List.filled_by(rng.between(1, 3), _ => ([1, -1][rng.below(2)], rng.below(3)))
    var terms = large + small + large.map(term => (-sign, term.1))
    if rng.chance(0.3) { rng.shuffle(edit terms) }

    // Each term's exponent is split at random between the query and the vector.
    shares = terms.map(_ => rng.between(-60, 60))
    query = single_units(shares.map(share => (1, share)))
    vector = single_units(List.filled_by(terms.size, i => (terms[i].0, terms[i].1 - shares[i])))
    expected = small.sum(term => term.0 << term.1)
    expect score_among_zeros(query, vector, rng.below(group_size)).bits() == F64(expected).bits()
  }
}

// Vector i is [i % 61 - 30], which fp8 holds exactly.
fn several_batches() -> Collection {
  cycle = List.filled_by(61, i => pack([F64(i - 30)], :fp8))
  var collection = Collection.new(1, :fp8)
  for i in 0..2 * batch_size + 5 { collection.push(cycle[i % 61]) }
  collection
}

test "scores stay in order across batches" {
  collection = several_batches()
  expected = List.filled_by(collection.size, i => F64(3 * (i % 61 - 30)))
  expect collection.scores(pack([3.0], :fp4)) == expected
}

// Only a catalog asks for the scores at listed indexes.
test "a search among ids keeps each score with its id across batches" {
  cycle = List.filled_by(61, i => pack([F64(i - 30)], :fp8))
  catalog = catalog_of(List.filled_by(batch_size + 70, i => (u64(i), cycle[i % 61])), 1, :fp8)

  // Leaving out the first few makes the second batch start inside a group.
  ids = catalog.ids()[5..].reversed()
  hits = catalog.best_among(pack([3.0], :fp4), ids, catalog.size())
  expect hits.size == ids.size
  for hit in hits {
    expect hit.id >= 5 and hit.score == F64(3 * (Int(hit.id % 61) - 30))
  }
}

test "odd vectors on both sides of a batch's end are scored exactly" {
  hits = collection_of(odd_across_batches(), 96, :fp6).best(all_ones(), 5)
  large = F64(1 << 53)
  expect hits.map(hit => (hit.index, hit.score))
    == [(4096, large + 2.0), (4099, large), (4095, 1.0), (0, 0.5), (1, 0.5)]
}

expect Collection.new(2, :fp4).scores(pack([1.0], :fp4)) fails WrongSize { expected: 2, found: 1 }
expect Collection.new(2, :fp4).best(pack([1.0], :fp4), 0) fails WrongSize { expected: 2, found: 1 }

test "the best vectors are the first of those that score highest" {
  hits = several_batches().best(pack([2.0], :fp6), 2)
  expect hits == [Hit { index: 60, score: 60.0 }, Hit { index: 121, score: 60.0 }]
}

test "an empty collection has no scores and no hits" {
  dimensions = each(0, 1, 33)
  (collection, query) = (Collection.new(dimensions, :fp6), pack(List.filled(dimensions, 1.0), :fp8))
  expect collection.scores(query) == [] and collection.best(query, each(0, 1)) == []
}

test "an unused lane is never a hit, though its zeros would beat a negative score" {
  collection = collection_of([pack([-1.0], :fp4)], 1, :fp4)
  expect collection.best(pack([1.0], :fp4), 1 << 50) == [Hit { index: 0, score: -1.0 }]
}
