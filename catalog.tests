// Keeping vectors under ids. Searches are tested in catalog_search.tests and catalog_mean.tests.

import ./sample_catalogs { catalog_of, max_id, small_catalog, some_ids, with_a_past }

test "a catalog counts its vectors, and lists their ids in rising order" {
  catalog = small_catalog()
  expect catalog.size() == 4 and catalog.ids() == [0, 5, 70, max_id]
  expect catalog.dimensions() == 3 and catalog.format() == :fp4
}

test "putting and removing say whether the id was held" {
  var catalog = small_catalog()
  expect catalog.put(70, pack([4.0, 0.0, 0.0], :fp4))
  expect catalog.size() == 4
  expect catalog.remove(5)
  expect not catalog.remove(5)
  expect catalog.get(5) is none
  expect not catalog.put(5, pack([2.0, 1.0, -4.0], :fp4))
}

test "a vector of another size or format leaves a catalog as it was" {
  var catalog = small_catalog()
  id: u64 = each(70, 9)
  expect catalog.put(id, pack([1.0, 2.0], each(:fp4, :fp8))) fails WrongSize {
    expected: 3,
    found: 2,
  }

  expect catalog.put(id, pack([1.0, 2.0, 3.0], :fp8)) fails WrongFormat {
    expected: :fp4,
    found: :fp8,
  }

  expect catalog.get(70)?.decode() == [0.5, -1.5, 6.0]
  expect catalog.get(9) is none and catalog.ids() == [0, 5, 70, max_id]
  expect catalog.to_bytes() == small_catalog().to_bytes()
}

test "a removed vector leaves nothing behind to be scored" {
  vector = pack([6.0], :fp6)
  entries = List.filled_by(65, id => (u64(id), vector))
  var catalog = catalog_of(entries, 1, :fp6)
  for id in 0..entries.size {
    catalog.remove(u64(id))
    expect catalog.vectors.groups == catalog_of(entries[id + 1..], 1, :fp6).vectors.groups
  }
}

test "a catalog holds what a plain list would" (
  seed: u32,
  changes: u8,
  spread: u8,
  format: Format,
) {
  (catalog, entries) = with_a_past(seed, changes, spread, format)
  expect catalog.size() == entries.size
  expect catalog.ids() == entries.map(entry => entry.0).sorted()
  for id in some_ids {
    expect catalog.get(id) == entries.first_where(entry => entry.0 == id).map(entry => entry.1)
  }
}
