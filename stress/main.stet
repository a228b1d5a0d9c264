// Tries the built package on a million vectors, and on a vector of ten million values.
// test/optimized.sh builds and runs it.

import codec
import cores
import parallel
import random
import sha256 { sha256 }
import tinyfloat { Catalog, CatalogHit, Collection, Format, Hit, Vector, pack }

fn many_vectors(format: Format) {
  hay = pack(List.filled(40, -1.0), format)
  needle = pack(List.filled(40, 3.0), format)
  var collection = Collection.new(40, format)
  for _ in 0..1_000_000 { collection.push(hay) }
  collection.push(needle)

  expected = [Hit { index: 1_000_000, score: 360.0 }, Hit { index: 0, score: -120.0 }]
  if collection.best(needle, 2) != expected { panic("wrong hits among a million vectors") }
}

fn long_vector() {
  // The first product is 2^60. Each later block adds 32, which a double would round away.
  var values = List.filled(32 + 10_000_000, 1.0)
  values[..32].fill(0.0)
  values[0] = F64(1 << 30)
  vector = pack(values, :fp4)
  if vector.decode() != values { panic("a long vector changed") }
  expected = F64((1 << 60) + 10_000_000)
  if vector.dot(vector) != expected { panic("a long dot product is wrong") }

  var collection = Collection.new(values.size, :fp4)
  collection.push(vector)
  if collection.scores(vector) != [expected] { panic("a long vector's score is wrong") }

  var catalog = Catalog.new(values.size, :fp4)
  catalog.put(1, vector)
  if catalog.best(vector, 1, vector) != [CatalogHit { id: 1, score: 2.0 * expected }] {
    panic("a long mean's score is wrong")
  }
}

// As the blocks' exponents spread out, the totals move from doubles to the wide accumulator.
// Returns the bytes of all that was packed.
fn varied_vectors(format: Format) -> List<u8> {
  var rng = random.new(1), packed = List<u8>()
  for spread in 0..40 {
    vectors = List.filled_by(100, _ => {
      pack(List.filled_by(100, i => rng.normal().ldexp(i / 32 * spread)), format)
    })

    var collection = Collection.new(100, format)
    for vector in vectors {
      collection.push(vector)
      packed.extend(vector.bytes())
    }

    query = pack(List.filled_by(100, _ => rng.normal()), :fp8)
    if collection.scores(query) != vectors.map(vector => query.dot(vector)) {
      panic("a collection's score differs from dot's")
    }
  }

  packed
}

// The mean's blocks spread out until its estimate drops bits. Vectors of whole blocks can be
// joined, and then one `dot` gives the score of a vector and a mean together.
fn varied_means(format: Format) {
  var rng = random.new(4), catalog = Catalog.new(96, format)
  vectors = List.filled_by(5000, _ => pack(List.filled_by(96, _ => rng.normal()), format))
  for i, vector in vectors { catalog.put(u64(i), vector) }

  for spread in 0..=60 by 5 {
    query = pack(List.filled_by(96, _ => rng.normal()), :fp8)
    mean = pack(List.filled_by(96, i => rng.normal().ldexp(30 - i / 32 * spread)), format)
    twice = joined(query, query)
    var hits = List.filled_by(vectors.size, i => {
      CatalogHit { id: u64(i), score: twice.dot(joined(vectors[i], mean)) }
    })

    hits.sort_by(hit => (-hit.score, hit.id))
    if catalog.best(query, hits.size, mean) != hits
        or catalog.best_among(query, catalog.ids(), hits.size, mean) != hits {
      panic("a score with a mean differs from dot's")
    }
  }
}

fn joined(first: Vector, second: Vector) -> Vector {
  Vector.from_bytes(first.bytes() + second.bytes(), first.size + second.size, first.format)
}

// A test runs a parallel loop in order, so this is where several cores share a collection.
fn simultaneous_queries(format: Format) {
  var rng = random.new(2)
  vectors = List.filled_by(20_001, _ => pack(List.filled_by(40, _ => rng.normal()), format))
  var collection = Collection.new(40, format)
  for vector in vectors { collection.push(vector) }

  queries = vectors[..3]
  expected = queries.map(query => vectors.map(vector => query.dot(vector)))
  if parallel.map(queries, query => collection.scores(query)) != expected {
    panic("queries that ran together got wrong scores")
  }
}

// Puts a million vectors under ids in no order, and removes every other one. Returns the saved
// bytes.
fn changing_catalog(format: Format) -> List<u8> {
  var rng = random.new(3)
  vectors = List.filled_by(1001, _ => pack(List.filled_by(20, _ => rng.normal()), format))
  ids = List.filled_by(1_000_000, i => u64(i) *% 0x9e37_79b9_7f4a_7c15)
  var catalog = Catalog.new(20, format), survivors = Catalog.new(20, format)
  for i, id in ids { catalog.put(id, vectors[i % vectors.size]) }
  for i, id in ids {
    if i % 2 == 0 { catalog.remove(id) } else { survivors.put(id, vectors[i % vectors.size]) }
  }

  bytes = catalog.to_bytes()
  if bytes != survivors.to_bytes() { panic("a catalog's past shows in its bytes") }
  loaded = Catalog.from_bytes(bytes)
  if loaded.to_bytes() != bytes { panic("a loaded catalog saves other bytes") }

  // The queries run together, and each one's list has every id that was ever put.
  verdicts = parallel.map(vectors[..3], query => {
    scores = vectors.map(vector => query.dot(vector))
    var hits = List<CatalogHit>()
    for i in 1..ids.size by 2 {
      hits.push(CatalogHit { id: ids[i], score: scores[i % scores.size] })
    }

    hits.sort_by(hit => (-hit.score, hit.id))

    // Each has a mean of its own, which is itself. These sums are too short to round.
    shift = query.dot(query)
    shifted = hits.map(hit => CatalogHit { ..hit, score: hit.score + shift })
    catalog.best(query, 2000) == hits[..2000]
      and loaded.best(query, 2000) == hits[..2000]
      and catalog.best_among(query, ids, ids.size) == hits
      and catalog.best(query, 2000, query) == shifted[..2000]
      and loaded.best_among(query, ids, 2000, query) == shifted[..2000]
  })

  if verdicts.has(false) { panic("wrong hits in a large catalog") }
  bytes
}

locked port Vectors = Catalog { put, remove, best_among }

// The cores share a catalog as README.md shows. Each changes its own id, and searches for it.
fn shared_catalog() {
  query = pack([1.0], :fp8)
  with Vectors = Catalog.new(1, :fp8) {
    cores.each(4, core => {
      id = u64(core)
      for round in 0..1000 {
        score = F64(10 * core + round % 10)
        if round % 3 == 0 { _ = Vectors.remove(id) }
        _ = Vectors.put(id, pack([score], :fp8))
        if Vectors.best_among(query, [id], 1, none) != [CatalogHit { id, score }] {
          panic("cores that share a catalog got a wrong hit")
        }
      }
    })
  }
}

fn main() {
  for format in Format.all {
    many_vectors(format)
    varied_means(format)
    simultaneous_queries(format)
    Console.print(codec.hex(sha256(varied_vectors(format))))
    Console.print(codec.hex(sha256(changing_catalog(format))))
  }

  long_vector()
  shared_catalog()
}
