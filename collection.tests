import random { Rng }
import ./core/model

fn collection_of(vectors: [Vector], dimensions: Size, format: Format) -> Collection {
  var collection = Collection.new(dimensions, format)
  for vector in vectors { collection.push(vector) }
  collection
}

fn awkward_vector(edit rng: Rng, size: Size, spread: u8, format: Format) -> Vector {
  pack(model.awkward_values(edit rng, size, spread), format)
}

test "a collection gives back each vector that was pushed" {
  format = each(Format.all)
  dimensions = each(0, 1, 70)
  count = each(0, 1, 32, 65)
  var rng = random.new(1)
  vectors = List.filled_by(count, _ => awkward_vector(edit rng, dimensions, 9, format))
  collection = collection_of(vectors, dimensions, format)
  expect collection.size == count
  for index in -1..=count { expect collection.get(index) == vectors.get(index) }
}

test "a vector of another size or format isn't added" {
  var collection = Collection.new(2, :fp4)
  expect collection.push(pack([1.0], :fp4)) fails WrongSize { expected: 2, found: 1 }
  expect collection.push(pack([1.0, 2.0], :fp8)) fails WrongFormat { expected: :fp4, found: :fp8 }
  expect collection.size == 0
}
