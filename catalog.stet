// Vectors under ids that the caller chooses, which can be replaced and removed.

part of tinyfloat

// Holds vectors of one size and format, each under its own id.
//
// An id's position in the set is its vector's index. A removal fills its gap with the last of each,
// so a search never passes over a dead vector. That order depends on the catalog's past, and so no
// answer may depend on it.
pub type Catalog { held: Set<u64>, vectors: Collection }
  claim @held.size == @vectors.size

// The bytes of the vector under an id.
spec fn Catalog.packed_under(self, id: u64) -> [u8]? { @vectors.packed_at(try @held.position(id)) }

// Both are for vectors of the same size and format.
spec fn Catalog.is_like(self, other: Catalog) -> Bool {
  @dimensions() == other.dimensions() and @format() == other.format()
}

pub data CatalogHit { id: u64, score: F64 }

pub fn Catalog.new(dimensions: Size, format: Format) -> Catalog {
  claim result.size() == 0 and result.dimensions() == dimensions and result.format() == format
  claim every id: u64 { result.packed_under(id) is none }

  Catalog { held: Set(), vectors: Collection.new(dimensions, format) }
}

// How many vectors it holds.
pub fn Catalog.size(self) -> Size { @vectors.size }

// How many values each vector has.
pub fn Catalog.dimensions(self) -> Size { @vectors.dimensions }

pub fn Catalog.format(self) -> Format { @vectors.format }

// The ids that it holds, from the lowest. Each call sorts them.
pub fn Catalog.ids(self) -> List<u64> {
  claim never panics
  claim result.size == @size() and result.strictly_sorted((a, b) => a < b)
  claim every id: u64 { result.has(id) == (@packed_under(id) is not none) }

  var ids = @held.keys()
  ids.sort()
  ids
}

// A copy of the vector under an id.
pub fn Catalog.get(self, id: u64) -> Vector? {
  claim never panics
  claim (result is none) == (@packed_under(id) is none)
  claim if result is some(vector) {
    @packed_under(id) == vector.packed
      and vector.size == @dimensions()
      and vector.format == @format()
  }

  @vectors.get(try @held.position(id))
}

// Keeps a copy of a vector under an id. Returns true if that replaced another.
pub fn Catalog.put(edit self, id: u64, vector: Vector) -> ignorable Bool
    fails WrongSize | WrongFormat {
  claim fails == (vector.size != @dimensions() or vector.format != @format())
  claim if fails { identical(self, old self) }
  claim if succeeds { result == ((old self).packed_under(id) is not none) }
  claim if succeeds {
    @packed_under(id) == vector.packed and @size() == (old self).size() + Int(not result)
  }

  claim every other: u64 {
    other == id or @packed_under(other) == (old self).packed_under(other)
  }

  claim @is_like(old self)

  if @held.position(id) is some(index) {
    @vectors.overwrite(index, vector)
    return true
  }

  @vectors.push(vector)  // This comes first, so that a refused vector leaves no id behind.
  @held.add(id)
  false
}

// Returns true if the id was held. The vector's room is kept for a later one.
pub fn Catalog.remove(edit self, id: u64) -> ignorable Bool {
  claim never panics
  claim result == ((old self).packed_under(id) is not none)
  claim @packed_under(id) is none and @size() == (old self).size() - Int(result)
  claim every other: u64 {
    other == id or @packed_under(other) == (old self).packed_under(other)
  }

  claim @is_like(old self)

  index = @held.position(id) else return false
  @vectors.swap_remove(index)
  @held.swap_remove(id)
  true
}

// The `count` vectors that score highest, or all if there are fewer. The best comes first, and of
// equal scores, the one with the lower id. A score is what `query.dot` gives, and the query can be
// in any format. It uses the cores that `Collection.scores` would.
pub fn Catalog.best(self, query: Vector, count: Size) -> List<CatalogHit> fails WrongSize {
  best_hits(@vectors.scores(query), count, index => @held.key_at(index))
}

// Like `best`, but of just the vectors under these ids, which can be in any order. A repeated id
// counts once, and one that isn't held is ignored.
pub fn Catalog.best_among(self, query: Vector, ids: [u64], count: Size) -> List<CatalogHit>
    fails WrongSize {
  query.check_size(@dimensions())
  indexes = @indexes_of(ids)
  best_hits(@vectors.scores_at(query, indexes), count, i => @held.key_at(indexes[i]))
}

// The index of each id that's held, from the lowest index and with no repeats.
fn Catalog.indexes_of(self, ids: [u64]) -> List<Size> {
  var indexes = ids.filter_map(id => Size(try @held.position(id)))
  indexes.sort()
  indexes.dedup()
  indexes
}

fn best_hits(scores: [F64], count: Size, id_at: pure fn(Size) -> u64) -> List<CatalogHit> {
  hits = ranking.highest(scores, count, id_at)
  hits.map(hit => CatalogHit { id: id_at(hit.index), score: hit.score })
}
