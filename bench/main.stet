// Times the package on millions of vectors, and checks each of their scores against `dot`.

import random
import tinyfloat { Catalog, CatalogHit, Collection, Format, Vector, pack }

const dimensions = 768
const vector_count = 2_000_000

// The vectors repeat after this many. It's odd, so each of them comes to every lane of a group.
const sample_count = 1001

// Runs the work, and prints how long it took for each of `count` vectors.
fn timed<T: Owned, E>(label: Str, work: fn() -> T fails E, count: Size = vector_count) -> T
    fails E {
  start = Clock.monotonic()
  answer = work()
  nanoseconds = (Clock.monotonic() - start).micros() * 1000 / count
  Console.print("  {label.pad_end(30)} {"{nanoseconds}".pad_start(5)} ns a vector")
  answer
}

fn time_scores(label: Str, collection: Collection, samples: [Vector], query: Vector) {
  scores = timed(label, () => collection.scores(query))
  expected = samples.map(sample => query.dot(sample))
  if scores != List.filled_by(vector_count, index => expected[index % sample_count]) {
    panic("a collection's score differs from dot's")
  }
}

fn time_search_among(catalog: Catalog, ids: [u64], query: Vector) {
  hits = timed(
    "best 10 among {ids.size.with_commas()}",
    () => catalog.best_among(query, ids, 10),
    ids.size,
  )
  each = timed("get and dot of those", () => {
    ids.filter_map(id => CatalogHit { id, score: query.dot(try catalog.get(id)) })
  }, ids.size)

  if hits != each.sorted_by(hit => (-hit.score, hit.id))[..10] {
    panic("a catalog's hits differ from dot's")
  }
}

// One mean is like the vectors. The other has four large values and is otherwise almost zero, so no
// double holds its dot product with the query.
fn time_means(catalog: Catalog, ids: [u64], query: Vector) {
  var rng = random.new(3)
  even = List.filled_by(dimensions, _ => rng.normal())
  uneven = List.filled_by(dimensions, i => if i % 200 == 0 { 20.0 } else { even[i] * 1e-17 })
  for (label, values) in [("a mean", even), ("an uneven mean", uneven)] {
    mean = pack(values, :fp8)
    hits = timed("best 10 with {label}", () => catalog.best(query, 10, mean))
    _ = timed(
      "and among {ids.size.with_commas()}",
      () => catalog.best_among(query, ids, 10, mean),
      ids.size,
    )
    if hits.map(hit => hit.id) != catalog.best(query, 10).map(hit => hit.id) {
      panic("a mean changed the order of the hits")
    }
  }
}

// Each step takes the ids in another random order.
fn time_catalog(samples: [Vector], query: Vector, format: Format) {
  var rng = random.new(2), catalog = Catalog.new(dimensions, format)
  var ids = List.filled_by(vector_count, i => u64(i) << 40)
  for label in ["put, a new id", "put, replacing"] {
    rng.shuffle(edit ids)
    timed(label, () => {
      for i, id in ids { catalog.put(id, samples[i % sample_count]) }
    })
  }

  _ = timed("best 10 in a catalog", () => catalog.best(query, 10))
  rng.shuffle(edit ids)
  for count in [100, vector_count / 2] { time_search_among(catalog, ids[..count], query) }
  time_means(catalog, ids[..vector_count / 2], query)

  bytes = timed("to_bytes", () => catalog.to_bytes())
  catalog = timed("from_bytes", () => Catalog.from_bytes(bytes))
  timed("remove", () => {
    for id in ids { catalog.remove(id) }
  })

  if catalog.size() > 0 { panic("a vector wasn't removed") }
}

fn main() {
  var rng = random.new(1)
  rows = List.filled_by(sample_count, _ => List.filled_by(dimensions, _ => rng.normal()))
  query = pack(rows[0], :fp8)

  // Its blocks' exponents are over 90 apart, so no score fits in a double until it's rounded.
  spread_query = pack(List.filled_by(dimensions, i => rows[0][i].ldexp(i / 8)), :fp8)

  for format in Format.all {
    Console.print("{vector_count.with_commas()} vectors of {dimensions} values in {format.name}")
    samples = rows.map(row => pack(row, format))
    var collection = Collection.new(dimensions, format)
    timed("pack and push", () => {
      for index in 0..vector_count { collection.push(pack(rows[index % sample_count], format)) }
    })

    _ = timed("dot", () => List.filled_by(vector_count, i => query.dot(samples[i % sample_count])))
    time_scores("scores", collection, samples, query)
    time_scores("scores, exponents far apart", collection, samples, spread_query)
    hits = timed("best 10", () => collection.best(query, 10))
    if hits.map(hit => hit.index) != List.filled_by(10, i => i * sample_count) {
      panic("the best vectors aren't the query's own copies")
    }

    time_catalog(samples, query, format)
  }
}
