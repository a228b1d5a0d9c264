import random
import ./core/model

const max_id = u64.max_value()

fn small_entries() -> List<(u64, Vector)> {
  [
    (70, pack([0.5, -1.5, 6.0], :fp4)),
    (max_id, pack([2.0, 1.0, -4.0], :fp4)),
    (5, pack([2.0, 1.0, -4.0], :fp4)),
    (0, pack([1.0, 1.0, 0.0], :fp4)),
  ]
}

fn catalog_of(entries: [(u64, Vector)], dimensions: Size, format: Format) -> Catalog {
  var catalog = Catalog.new(dimensions, format)
  for (id, vector) in entries { catalog.put(id, vector) }
  catalog
}

fn small_catalog() -> Catalog { catalog_of(small_entries(), 3, :fp4) }

test "a catalog counts its vectors, and lists their ids in rising order" {
  catalog = small_catalog()
  expect catalog.size() == 4 and catalog.ids() == [0, 5, 70, max_id]
  expect catalog.dimensions() == 3 and catalog.format() == :fp4
}

test "putting and removing say whether the id was held" {
  var catalog = small_catalog()
  expect catalog.put(70, pack([4.0, 0.0, 0.0], :fp4))
  expect catalog.size() == 4
  expect catalog.remove(5)
  expect not catalog.remove(5)
  expect catalog.get(5) is none
  expect not catalog.put(5, pack([2.0, 1.0, -4.0], :fp4))
}

test "a vector of another size or format leaves a catalog as it was" {
  var catalog = small_catalog()
  id: u64 = each(70, 9)
  expect catalog.put(id, pack([1.0, 2.0], each(:fp4, :fp8))) fails WrongSize {
    expected: 3,
    found: 2,
  }

  expect catalog.put(id, pack([1.0, 2.0, 3.0], :fp8)) fails WrongFormat {
    expected: :fp4,
    found: :fp8,
  }

  expect catalog.get(70)?.decode() == [0.5, -1.5, 6.0]
  expect catalog.get(9) is none and catalog.ids() == [0, 5, 70, max_id]
}

test "a removed vector leaves nothing behind to be scored" {
  vector = pack([6.0], :fp6)
  entries = List.filled_by(65, id => (u64(id), vector))
  var catalog = catalog_of(entries, 1, :fp6)
  for id in 0..entries.size {
    catalog.remove(u64(id))
    expect catalog.vectors.groups == catalog_of(entries[id + 1..], 1, :fp6).vectors.groups
  }
}

// Few enough that changes often meet, and spread over the whole range in no order.
const some_ids: List<u64> = List.filled_by(80, i => u64(i) *% 0x9e37_79b9_7f4a_7c15) + [max_id]

// Makes the same random changes to a catalog and to a plain list, and returns both.
fn with_a_past(
  seed: u32,
  changes: u8,
  spread: u8,
  format: Format,
) -> (Catalog, List<(u64, Vector)>) {
  var rng = random.new(seed)
  dimensions = [0, 1, 32, 70][rng.below(4)]
  vectors =
    List.filled_by(12, _ => pack(model.awkward_values(edit rng, dimensions, spread), format))
  var catalog = Catalog.new(dimensions, format), entries = List<(u64, Vector)>()
  for _ in 0..changes {
    id = some_ids[rng.below(some_ids.size)]
    was_held = entries.any(entry => entry.0 == id)
    entries.retain(entry => entry.0 != id)
    if rng.chance(0.3) {
      expect catalog.remove(id) == was_held
    } else {
      vector = vectors[rng.below(vectors.size)]
      expect catalog.put(id, vector) == was_held
      entries.push((id, vector))
    }
  }

  (catalog, entries)
}

test "a catalog holds what a plain list would" (
  seed: u32,
  changes: u8,
  spread: u8,
  format: Format,
) {
  (catalog, entries) = with_a_past(seed, changes, spread, format)
  expect catalog.size() == entries.size
  expect catalog.ids() == entries.map(entry => entry.0).sorted()
  for id in some_ids {
    expect catalog.get(id) == entries.first_where(entry => entry.0 == id).map(entry => entry.1)
  }
}

fn small_query() -> Vector { pack([1.0, 2.0, 0.25], :fp8) }

// Each hit's id and score.
fn pairs(hits: [CatalogHit]) -> List<(u64, F64)> { hits.map(hit => (hit.id, hit.score)) }

fn expect_small_answers(catalog: Catalog) {
  query = small_query()
  expect pairs(catalog.best(query, 10)) == [(0, 3.0), (5, 3.0), (max_id, 3.0), (70, -1.0)]
  expect pairs(catalog.best(query, 2)) == [(0, 3.0), (5, 3.0)]
  expect catalog.best(query, 0) == []
}

test "the highest score comes first, and then the lowest id" {
  expect_small_answers(small_catalog())
}

test "a search sees each change" {
  var catalog = small_catalog()
  catalog.put(70, pack([4.0, 0.0, 0.0], :fp4))
  catalog.remove(5)
  expect pairs(catalog.best(small_query(), 10)) == [(70, 4.0), (0, 3.0), (max_id, 3.0)]
  catalog.put(5, pack([2.0, 1.0, -4.0], :fp4))
  expect pairs(catalog.best(small_query(), 3)) == [(70, 4.0), (0, 3.0), (5, 3.0)]
}

test "a query of the wrong size is refused, even with nothing to score" {
  catalog = catalog_of(small_entries().first_items(each(0, 4)), 3, :fp4)
  (query, count) = (pack([1.0, 2.0], :fp8), each(0, 10))
  expect catalog.best(query, count) fails WrongSize { expected: 3, found: 2 }
}

// Every entry's id and score, from the best.
fn ranked(entries: [(u64, Vector)], query: Vector) -> List<(u64, F64)> {
  entries.map(((id, vector)) => (id, query.dot(vector))).sorted_by(((id, score)) => (-score, id))
}

test "a search ranks the survivors by dot" (
  seed: u32,
  changes: u8,
  spread: u8,
  formats: (Format, Format),
  count: Size,
) {
  (catalog, entries) = with_a_past(seed, changes, spread, formats.0)
  var rng = random.new(~seed)
  query = pack(model.awkward_values(edit rng, catalog.dimensions(), spread), formats.1)
  expect pairs(catalog.best(query, count)) == ranked(entries, query).first_items(count)
}
