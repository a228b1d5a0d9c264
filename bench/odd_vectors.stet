// Times searches of a million vectors, of which some need the wide accumulator. It fails if a few
// of those slow a search much more when they're spread out than when they're together.

import random
import tinyfloat { Catalog, Vector, pack }

const vector_count = 1_000_000
const sample_count = 1001

// An odd vector's first block is noise near 1e-16.
fn catalog_of(rows: [List<F64>], is_odd: fn(Int) -> Bool) -> Catalog {
  ordinary = rows.map(row => pack(row, :fp4))
  odd = rows.map(row => pack(row[..32].map(value => value * 1e-16) + row[32..], :fp4))
  var catalog = Catalog.new(rows[0].size, :fp4)
  for i in 0..vector_count {
    catalog.put(u64(i), if is_odd(i) { odd[i % rows.size] } else { ordinary[i % rows.size] })
  }

  catalog
}

// The quickest of many searches of each catalog, in milliseconds. They take turns, so that a busy
// machine slows them alike.
fn search_times(catalogs: [Catalog], query: Vector, mean: Vector?) -> List<F64> {
  var times = List.filled(catalogs.size, F64.infinity())
  for _ in 0..20 {
    for i, catalog in catalogs {
      start = Clock.monotonic()
      if catalog.best(query, 10, mean).size != 10 { panic("a search lost some hits") }
      times[i] = min(times[i], (Clock.monotonic() - start).float_seconds() * 1000.0)
    }
  }

  times
}

fn main() -> u8 {
  var rng = random.new(1), is_too_slow = false
  Console.print("ms for the best 10, with no odd vectors, 1 in 32 together, those spread, and all")
  for dimensions in [64, 768] {
    rows = List.filled_by(sample_count, _ => List.filled_by(dimensions, _ => rng.normal()))
    catalogs = [
      catalog_of(rows, _ => false),
      catalog_of(rows, i => i < vector_count / 32),
      catalog_of(rows, i => i % 32 == 0),
      catalog_of(rows, _ => true),
    ]

    for (label, mean) in [("no mean", none), ("a mean", some(pack(rows[1], :fp8)))] {
      times = search_times(catalogs, pack(rows[0], :fp8), mean)
      Console.print("{dimensions} values, {label}: {times.map(ms => ms.to_fixed(1)).join(", ")}")
      if times[2] > 2.0 * times[1] { is_too_slow = true }
    }
  }

  if is_too_slow {
    Log.line("spread out, the odd vectors took over twice as long")
  }

  u8(is_too_slow)
}
