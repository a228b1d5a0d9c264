// Vectors under ids that the caller chooses, which can be replaced and removed.

part of tinyfloat

// Holds vectors of one size and format, each under its own id.
//
// An id's position in the set is its vector's index. A removal fills its gap with the last of each,
// so a search never passes over a dead vector. That order depends on the catalog's past, and so no
// answer may depend on it.
pub type Catalog { held: Set<u64>, vectors: Collection }
  claim @held.size == @vectors.size

pub data CatalogHit { id: u64, score: F64 }

pub fn Catalog.new(dimensions: Size, format: Format) -> Catalog {
  Catalog { held: Set(), vectors: Collection.new(dimensions, format) }
}

// How many vectors it holds.
pub fn Catalog.size(self) -> Size { @vectors.size }

// How many values each vector has.
pub fn Catalog.dimensions(self) -> Size { @vectors.dimensions }

pub fn Catalog.format(self) -> Format { @vectors.format }

// The ids that it holds, from the lowest. Each call sorts them.
pub fn Catalog.ids(self) -> List<u64> {
  var ids = @held.keys()
  ids.sort()
  ids
}

// A copy of the vector under an id.
pub fn Catalog.get(self, id: u64) -> Vector? { @vectors.get(try @held.position(id)) }

// Keeps a copy of a vector under an id. Returns true if that replaced another.
pub fn Catalog.put(edit self, id: u64, vector: Vector) -> ignorable Bool
    fails WrongSize | WrongFormat {
  if @held.position(id) is some(index) {
    @vectors.overwrite(index, vector)
    return true
  }

  @vectors.push(vector)  // This comes first, so that a refused vector leaves no id behind.
  @held.add(id)
  false
}

// Returns true if the id was held. The vector's room is kept for a later one.
pub fn Catalog.remove(edit self, id: u64) -> ignorable Bool {
  index = @held.position(id) else return false
  @vectors.swap_remove(index)
  @held.swap_remove(id)
  true
}

// The `count` vectors that score highest, or all if there are fewer. The best comes first, and of
// equal scores, the one with the lower id. A score is what `query.dot` gives, and the query can be
// in any format. It uses the cores that `Collection.scores` would.
pub fn Catalog.best(self, query: Vector, count: Size) -> List<CatalogHit> fails WrongSize {
  best_hits(@vectors.scores(query), count, index => @held.key_at(index))
}

// Like `best`, but of just the vectors under these ids, which can be in any order. A repeated id
// counts once, and one that isn't held is ignored.
pub fn Catalog.best_among(self, query: Vector, ids: [u64], count: Size) -> List<CatalogHit>
    fails WrongSize {
  query.check_size(@dimensions())
  indexes = @indexes_of(ids)
  best_hits(@vectors.scores_at(query, indexes), count, i => @held.key_at(indexes[i]))
}

// The index of each id that's held, from the lowest index and with no repeats.
fn Catalog.indexes_of(self, ids: [u64]) -> List<Size> {
  var indexes = ids.filter_map(id => Size(try @held.position(id)))
  indexes.sort()
  indexes.dedup()
  indexes
}

fn best_hits(scores: [F64], count: Size, id_at: pure fn(Size) -> u64) -> List<CatalogHit> {
  hits = ranking.highest(scores, count, id_at)
  hits.map(hit => CatalogHit { id: id_at(hit.index), score: hit.score })
}
