import random
import ./sample_catalogs {
  catalog_of, expect_small_answers, expect_terms_cancel, max_id, pairs, ranked, small_catalog,
  small_entries, small_query, some_ids, with_a_past, with_cancelling_terms,
}
import ./samples { awkward_vector }

test "a catalog counts its vectors, and lists their ids in rising order" {
  catalog = small_catalog()
  expect catalog.size() == 4 and catalog.ids() == [0, 5, 70, max_id]
  expect catalog.dimensions() == 3 and catalog.format() == :fp4
}

test "putting and removing say whether the id was held" {
  var catalog = small_catalog()
  expect catalog.put(70, pack([4.0, 0.0, 0.0], :fp4))
  expect catalog.size() == 4
  expect catalog.remove(5)
  expect not catalog.remove(5)
  expect catalog.get(5) is none
  expect not catalog.put(5, pack([2.0, 1.0, -4.0], :fp4))
}

test "a vector of another size or format leaves a catalog as it was" {
  var catalog = small_catalog()
  id: u64 = each(70, 9)
  expect catalog.put(id, pack([1.0, 2.0], each(:fp4, :fp8))) fails WrongSize {
    expected: 3,
    found: 2,
  }

  expect catalog.put(id, pack([1.0, 2.0, 3.0], :fp8)) fails WrongFormat {
    expected: :fp4,
    found: :fp8,
  }

  expect catalog.get(70)?.decode() == [0.5, -1.5, 6.0]
  expect catalog.get(9) is none and catalog.ids() == [0, 5, 70, max_id]
  expect catalog.to_bytes() == small_catalog().to_bytes()
}

test "a removed vector leaves nothing behind to be scored" {
  vector = pack([6.0], :fp6)
  entries = List.filled_by(65, id => (u64(id), vector))
  var catalog = catalog_of(entries, 1, :fp6)
  for id in 0..entries.size {
    catalog.remove(u64(id))
    expect catalog.vectors.groups == catalog_of(entries[id + 1..], 1, :fp6).vectors.groups
  }
}

test "a catalog holds what a plain list would" (
  seed: u32,
  changes: u8,
  spread: u8,
  format: Format,
) {
  (catalog, entries) = with_a_past(seed, changes, spread, format)
  expect catalog.size() == entries.size
  expect catalog.ids() == entries.map(entry => entry.0).sorted()
  for id in some_ids {
    expect catalog.get(id) == entries.first_where(entry => entry.0 == id).map(entry => entry.1)
  }
}

test "the highest score comes first, and then the lowest id" {
  expect_small_answers(small_catalog())
}

test "a search sees each change" {
  var catalog = small_catalog()
  catalog.put(70, pack([4.0, 0.0, 0.0], :fp4))
  catalog.remove(5)
  expect pairs(catalog.best(small_query(), 10)) == [(70, 4.0), (0, 3.0), (max_id, 3.0)]
  catalog.put(5, pack([2.0, 1.0, -4.0], :fp4))
  expect pairs(catalog.best(small_query(), 3)) == [(70, 4.0), (0, 3.0), (5, 3.0)]
}

test "a query of the wrong size is refused, even with nothing to score" {
  catalog = catalog_of(small_entries().first_items(each(0, 4)), 3, :fp4)
  (query, count) = (pack([1.0, 2.0], :fp8), each(0, 10))
  expect catalog.best(query, count) fails WrongSize { expected: 3, found: 2 }
  expect catalog.best_among(query, [], count) fails WrongSize { expected: 3, found: 2 }
  expect catalog.best_among(query, [5], count) fails WrongSize { expected: 3, found: 2 }
}

test "each search ranks the survivors by dot" (
  seed: u32,
  changes: u8,
  spread: u8,
  formats: (Format, Format),
  count: Size,
) {
  (catalog, entries) = with_a_past(seed, changes, spread, formats.0)
  var rng = random.new(~seed)
  query = awkward_vector(edit rng, catalog.dimensions(), spread, formats.1)
  expect pairs(catalog.best(query, count)) == ranked(entries, query).first_items(count)

  ids = List.filled_by(rng.below(100), _ => some_ids[rng.below(some_ids.size)])
  listed = entries.filter(entry => ids.has(entry.0))
  expect pairs(catalog.best_among(query, ids, count)) == ranked(listed, query).first_items(count)
}

test "a search among ids counts a repeat once, and ignores one that isn't held" {
  (catalog, query) = (small_catalog(), small_query())
  ids: List<u64> = [70, max_id, 9, 70, 5]
  expect pairs(catalog.best_among(query, ids, 10)) == [(5, 3.0), (max_id, 3.0), (70, -1.0)]
  expect pairs(catalog.best_among(query, ids, 1)) == [(5, 3.0)]
  expect catalog.best_among(query, [9], 10) == [] and catalog.best_among(query, [], 10) == []
}

test "a vector that was replaced and then moved is scored exactly" {
  expect_terms_cancel(with_cancelling_terms())
}

test "a search among ids keeps each score with its id across batches" {
  cycle = List.filled_by(61, i => pack([F64(i - 30)], :fp8))
  catalog = catalog_of(List.filled_by(batch_size + 70, i => (u64(i), cycle[i % 61])), 1, :fp8)

  // Leaving out the first few makes the second batch start inside a group.
  ids = catalog.ids()[5..].reversed()
  hits = catalog.best_among(pack([3.0], :fp4), ids, catalog.size())
  expect hits.size == ids.size
  for hit in hits {
    expect hit.id >= 5 and hit.score == F64(3 * (Int(hit.id % 61) - 30))
  }
}
