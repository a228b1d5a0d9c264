import random { Rng }
import ./core/model

fn collection_of(vectors: [Vector], dimensions: Size, format: Format) -> Collection {
  var collection = Collection.new(dimensions, format)
  for vector in vectors { collection.push(vector) }
  collection
}

fn awkward_vector(edit rng: Rng, size: Size, spread: u8, format: Format) -> Vector {
  pack(model.awkward_values(edit rng, size, spread), format)
}

test "a collection gives back each vector that was pushed" {
  format = each(Format.all)
  dimensions = each(0, 1, 70)
  count = each(0, 1, 32, 65)
  var rng = random.new(1)
  vectors = List.filled_by(count, _ => awkward_vector(edit rng, dimensions, 9, format))
  collection = collection_of(vectors, dimensions, format)
  expect collection.size == count
  for index in -1..=count { expect collection.get(index) == vectors.get(index) }
}

test "a vector of another size or format isn't added" {
  var collection = Collection.new(2, :fp4)
  expect collection.push(pack([1.0], :fp4)) fails WrongSize { expected: 2, found: 1 }
  expect collection.push(pack([1.0, 2.0], :fp8)) fails WrongFormat { expected: :fp4, found: :fp8 }
  expect collection.size == 0
}

type Count = Int where 0 <= it <= 40
type Dimensions = Int where 0 <= it <= 130

test "each score is the exact dot product" (
  seed: u32,
  count: Count,
  dimensions: Dimensions,
  spread: u8,
  formats: (Format, Format),
) {
  var rng = random.new(seed)
  query = awkward_vector(edit rng, dimensions, spread, formats.0)
  vectors = List.filled_by(count, _ => awkward_vector(edit rng, dimensions, spread, formats.1))
  scores = collection_of(vectors, dimensions, formats.1).scores(query)
  expect scores.map(score => score.bits()) == vectors.map(vector => query.dot(vector).bits())
  expect scores == vectors.map(vector => model.dot(query.decode(), vector.decode()))
}

// Vector i is [i % 61 - 30], which fp8 holds exactly.
fn several_batches() -> Collection {
  cycle = List.filled_by(61, i => pack([F64(i - 30)], :fp8))
  var collection = Collection.new(1, :fp8)
  for i in 0..2 * batch_size + 5 { collection.push(cycle[i % 61]) }
  collection
}

test "scores stay in order across batches" {
  collection = several_batches()
  expected = List.filled_by(collection.size, i => F64(3 * (i % 61 - 30)))
  expect collection.scores(pack([3.0], :fp4)) == expected
}

expect Collection.new(2, :fp4).scores(pack([1.0], :fp4)) fails WrongSize { expected: 2, found: 1 }

test "the best vectors are the first of those that score highest" {
  hits = several_batches().best(pack([2.0], :fp6), 2)
  expect hits == [Hit { index: 60, score: 60.0 }, Hit { index: 121, score: 60.0 }]
}

test "an unused lane is never a hit, though its zeros would beat a negative score" {
  collection = collection_of([pack([-1.0], :fp4)], 1, :fp4)
  expect collection.best(pack([1.0], :fp4), 1 << 50) == [Hit { index: 0, score: -1.0 }]
}
