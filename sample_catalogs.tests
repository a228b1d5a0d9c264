// Catalogs that several test files use, and ways to check their answers.

import random
import ./samples { all_ones, awkward_vector }
import ./tinyfloat { Catalog, CatalogHit, Format, Vector, pack }

pub const max_id = u64.max_value()

// Few enough that changes often meet, and spread over the whole range in no order.
pub const some_ids: List<u64> = List.filled_by(80, i => u64(i) *% 0x9e37_79b9_7f4a_7c15) + [max_id]

pub fn catalog_of(entries: [(u64, Vector)], dimensions: Size, format: Format) -> Catalog {
  var catalog = Catalog.new(dimensions, format)
  for (id, vector) in entries { catalog.put(id, vector) }
  catalog
}

pub fn reloaded(catalog: Catalog) -> Catalog {
  bytes = catalog.to_bytes()
  loaded = Catalog.from_bytes(bytes)
  expect loaded.to_bytes() == bytes
  loaded
}

// Each hit's id and score.
pub fn pairs(hits: [CatalogHit]) -> List<(u64, F64)> { hits.map(hit => (hit.id, hit.score)) }

// Every entry's id and score, from the best.
pub fn ranked(entries: [(u64, Vector)], query: Vector) -> List<(u64, F64)> {
  entries.map(((id, vector)) => (id, query.dot(vector))).sorted_by(((id, score)) => (-score, id))
}

pub fn small_entries() -> List<(u64, Vector)> {
  [
    (70, pack([0.5, -1.5, 6.0], :fp4)),
    (max_id, pack([2.0, 1.0, -4.0], :fp4)),
    (5, pack([2.0, 1.0, -4.0], :fp4)),
    (0, pack([1.0, 1.0, 0.0], :fp4)),
  ]
}

pub fn small_catalog() -> Catalog { catalog_of(small_entries(), 3, :fp4) }

pub fn small_query() -> Vector { pack([1.0, 2.0, 0.25], :fp8) }

pub fn expect_small_answers(catalog: Catalog) {
  query = small_query()
  expect pairs(catalog.best(query, 10)) == [(0, 3.0), (5, 3.0), (max_id, 3.0), (70, -1.0)]
  expect pairs(catalog.best(query, 2)) == [(0, 3.0), (5, 3.0)]
  expect catalog.best(query, 0) == []
}

// Id 33 needs the wide accumulator, and the removals move it to another group.
pub fn with_cancelling_terms() -> Catalog {
  ones = pack(all_ones().decode(), :fp4)
  var catalog = catalog_of(List.filled_by(40, i => (u64(i + 1), ones)), 96, :fp4)
  var values = List.filled(96, 0.0)
  (values[0], values[32], values[64]) = (F64(1).ldexp(100), 1.0, F64(-1).ldexp(100))
  catalog.put(33, pack(values, :fp4))
  for id in 1..=32 { catalog.remove(u64(id)) }
  for id in 35..=39 { catalog.remove(u64(id)) }
  catalog
}

pub fn expect_terms_cancel(catalog: Catalog) {
  expect pairs(catalog.best(all_ones(), 10)) == [(34, 96.0), (40, 96.0), (33, 1.0)]
  expect pairs(catalog.best_among(all_ones(), [33], 10)) == [(33, 1.0)]
}

// Makes the same random changes to a catalog and to a plain list, and returns both.
pub fn with_a_past(
  seed: u32,
  changes: u8,
  spread: u8,
  format: Format,
) -> (Catalog, List<(u64, Vector)>) {
  var rng = random.new(seed)
  dimensions = [0, 1, 32, 70][rng.below(4)]
  vectors = List.filled_by(12, _ => awkward_vector(edit rng, dimensions, spread, format))
  var catalog = Catalog.new(dimensions, format), entries = List<(u64, Vector)>()
  for _ in 0..changes {
    id = some_ids[rng.below(some_ids.size)]
    was_held = entries.any(entry => entry.0 == id)
    entries.retain(entry => entry.0 != id)
    if rng.chance(0.3) {
      expect catalog.remove(id) == was_held
    } else {
      vector = vectors[rng.below(vectors.size)]
      expect catalog.put(id, vector) == was_held
      entries.push((id, vector))
    }

    if rng.chance(0.01) { catalog = reloaded(catalog) }
  }

  (catalog, entries)
}
