// A catalog's searches without a mean.

import random
import ./sample_catalogs {
  catalog_of, expect_small_answers, expect_terms_cancel, max_id, pairs, ranked, small_catalog,
  small_entries, small_query, some_ids, with_a_past, with_cancelling_terms,
}
import ./samples { awkward_vector }
import ./tinyfloat { Format, WrongSize, pack }

test "the highest score comes first, and then the lowest id" {
  expect_small_answers(small_catalog())
}

test "a search sees each change" {
  var catalog = small_catalog()
  catalog.put(70, pack([4.0, 0.0, 0.0], :fp4))
  catalog.remove(5)
  expect pairs(catalog.best(small_query(), 10)) == [(70, 4.0), (0, 3.0), (max_id, 3.0)]
  catalog.put(5, pack([2.0, 1.0, -4.0], :fp4))
  expect pairs(catalog.best(small_query(), 3)) == [(70, 4.0), (0, 3.0), (5, 3.0)]
}

test "a query of the wrong size is refused, even with nothing to score" {
  catalog = catalog_of(small_entries().first_items(each(0, 4)), 3, :fp4)
  (query, count) = (pack([1.0, 2.0], :fp8), each(0, 10))
  expect catalog.best(query, count) fails WrongSize { expected: 3, found: 2 }
  expect catalog.best_among(query, [], count) fails WrongSize { expected: 3, found: 2 }
  expect catalog.best_among(query, [5], count) fails WrongSize { expected: 3, found: 2 }
}

test "each search ranks the survivors by dot" (
  seed: u32,
  changes: u8,
  spread: u8,
  formats: (Format, Format),
  count: Size,
) {
  (catalog, entries) = with_a_past(seed, changes, spread, formats.0)
  var rng = random.new(~seed)
  query = awkward_vector(edit rng, catalog.dimensions(), spread, formats.1)
  expect pairs(catalog.best(query, count)) == ranked(entries, query).first_items(count)

  ids = List.filled_by(rng.below(100), _ => some_ids[rng.below(some_ids.size)])
  listed = entries.filter(entry => ids.has(entry.0))
  expect pairs(catalog.best_among(query, ids, count)) == ranked(listed, query).first_items(count)
}

test "a search among ids counts a repeat once, and ignores one that isn't held" {
  (catalog, query) = (small_catalog(), small_query())
  ids: List<u64> = [70, max_id, 9, 70, 5]
  expect pairs(catalog.best_among(query, ids, 10)) == [(5, 3.0), (max_id, 3.0), (70, -1.0)]
  expect pairs(catalog.best_among(query, ids, 1)) == [(5, 3.0)]
  expect catalog.best_among(query, [9], 10) == [] and catalog.best_among(query, [], 10) == []
}

test "a vector that was replaced and then moved is scored exactly" {
  expect_terms_cancel(with_cancelling_terms())
}
