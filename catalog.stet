// Vectors under ids that the caller chooses, which can be replaced and removed.

part of tinyfloat

// Holds vectors of one size and format, each under its own id.
//
// An id's position in the set is its vector's index. A removal fills its gap with the last of each,
// so a search never passes over a dead vector. That order depends on the catalog's past, and so no
// answer may depend on it.
pub type Catalog { held: Set<u64>, vectors: Collection }
  claim @held.size == @vectors.size

// The bytes of the vector under an id.
spec fn Catalog.packed_under(self, id: u64) -> [u8]? { @vectors.packed_at(try @held.position(id)) }

// Both are for vectors of the same size and format.
spec fn Catalog.is_like(self, other: Catalog) -> Bool {
  @dimensions() == other.dimensions() and @format() == other.format()
}

pub data CatalogHit { id: u64, score: F64 }

spec fn is_ahead(hit: CatalogHit, id: u64, score: F64) -> Bool {
  hit.score > score or (hit.score == score and hit.id < id)
}

// The best comes first, and no id is repeated.
spec fn are_in_order(hits: [CatalogHit]) -> Bool {
  hits.all_distinct(hit => hit.id)
    and every i in 1..hits.size { is_ahead(hits[i - 1], hits[i].id, hits[i].score) }
}

spec fn Catalog.has_score(self, id: u64, score: F64, query: Vector, mean_dot: MeanDot?) -> Bool {
  require query.size == @dimensions()

  @packed_under(id) is some(packed)
    and is_score(score, terms_of(query.blocks(), packed, @format()), mean_dot)
    and @held.position(id) is some(index)
    and @vectors.has_score(index, score, query.blocks(), mean_dot)
}

// Each hit is one of the ids, with its vector's score. An id that's held is only left out if there
// are `count` hits ahead of it.
spec fn Catalog.are_best(
  self,
  hits: [CatalogHit],
  query: Vector,
  mean_dot: MeanDot?,
  ids: [u64],
  count: Int,
) -> Bool {
  require query.size == @dimensions()

  hits.size <= count
    and are_in_order(hits)
    and (every hit in hits {
      ids.has(hit.id) and @has_score(hit.id, hit.score, query, mean_dot)
    })
    and every id in ids {
      @packed_under(id) is none or any score: F64 {
        @has_score(id, score, query, mean_dot) and is_placed(id, score, hits, count)
      }
    }
}

spec fn is_placed(id: u64, score: F64, hits: [CatalogHit], count: Int) -> Bool {
  (any hit in hits { hit.id == id })
    or (hits.size == count and every hit in hits { is_ahead(hit, id, score) })
}

pub fn Catalog.new(dimensions: Size, format: Format) -> Catalog {
  claim result.size() == 0 and result.dimensions() == dimensions and result.format() == format
  claim every id: u64 { result.packed_under(id) is none }

  Catalog { held: Set(), vectors: Collection.new(dimensions, format) }
}

// How many vectors it holds.
pub fn Catalog.size(self) -> Size { @vectors.size }

// How many values each vector has.
pub fn Catalog.dimensions(self) -> Size { @vectors.dimensions }

pub fn Catalog.format(self) -> Format { @vectors.format }

// The ids that it holds, from the lowest. Each call sorts them.
pub fn Catalog.ids(self) -> List<u64> {
  claim never panics
  claim result.size == @size() and result.strictly_sorted((a, b) => a < b)
  claim every id: u64 { result.has(id) == (@packed_under(id) is not none) }

  var ids = @held.keys()
  ids.sort()
  ids
}

// A copy of the vector under an id.
pub fn Catalog.get(self, id: u64) -> Vector? {
  claim never panics
  claim (result is none) == (@packed_under(id) is none)
  claim if result is some(vector) {
    @packed_under(id) == vector.packed
      and vector.size == @dimensions()
      and vector.format == @format()
  }

  @vectors.get(try @held.position(id))
}

// Keeps a copy of a vector under an id. Returns true if that replaced another.
pub fn Catalog.put(edit self, id: u64, vector: Vector) -> ignorable Bool
    fails WrongSize | WrongFormat {
  claim never panics
  claim fails == (vector.size != @dimensions() or vector.format != @format())
  claim if fails { identical(self, old self) }
  claim if succeeds { result == ((old self).packed_under(id) is not none) }
  claim if succeeds {
    @packed_under(id) == vector.packed and @size() == (old self).size() + Int(not result)
  }

  claim every other: u64 {
    other == id or @packed_under(other) == (old self).packed_under(other)
  }

  claim @is_like(old self)

  @vectors.check_fits(vector)
  if @held.position(id) is some(index) {
    @vectors.overwrite(index, vector)
    return true
  }

  @vectors.append(vector)
  @held.add(id)
  false
}

// Returns true if the id was held. The vector's room is kept for a later one.
pub fn Catalog.remove(edit self, id: u64) -> ignorable Bool {
  claim never panics
  claim result == ((old self).packed_under(id) is not none)
  claim @packed_under(id) is none and @size() == (old self).size() - Int(result)
  claim every other: u64 {
    other == id or @packed_under(other) == (old self).packed_under(other)
  }

  claim @is_like(old self)

  index = @held.position(id) else return false
  @vectors.swap_remove(index)
  @held.swap_remove(id)
  true
}

// The `count` vectors that score highest, or all if there are fewer. The best comes first, and of
// equal scores, the one with the lower id. A score is what `query.dot` gives, and the query can be
// in any format. It uses the cores that `Collection.scores` would.
//
// If a mean was subtracted from the vectors, pass it to add it back. Each score then includes the
// query's dot product with the mean, and is still exact until it's rounded, once. Any format is
// accepted, but use fp8. README.md says when even that loses too much of a mean.
pub fn Catalog.best(self, query: Vector, count: Size, mean: Vector? = none) -> List<CatalogHit>
    fails WrongSize {
  claim never panics
  claim fails == (@wrong_size(query, mean) is not none)
  claim if fails WrongSize { expected, found } {
    expected == @dimensions() and found == @wrong_size(query, mean)
  }

  claim if succeeds and ranking.has_no_nan(@vectors.scores_of(:all, query, query.mean_dot(mean))) {
    @are_best(result, query, query.mean_dot(mean), @held.keys(), count)
  }

  @check_sizes(query, mean)
  best_hits(@vectors.scores_of(:all, query, query.mean_dot(mean)), count, index => @id_at(index))
}

// Like `best`, but of just the vectors under these ids, which can be in any order. A repeated id
// counts once, and one that isn't held is ignored.
pub fn Catalog.best_among(
  self,
  query: Vector,
  ids: [u64],
  count: Size,
  mean: Vector? = none,
) -> List<CatalogHit> fails WrongSize {
  claim never panics
  claim fails == (@wrong_size(query, mean) is not none)
  claim if fails WrongSize { expected, found } {
    expected == @dimensions() and found == @wrong_size(query, mean)
  }

  claim if succeeds
      and ranking.has_no_nan(
        @vectors.scores_of(:listed(@indexes_of(ids)), query, query.mean_dot(mean))
      ) {
    @are_best(result, query, query.mean_dot(mean), ids, count)
  }

  @check_sizes(query, mean)
  indexes = @indexes_of(ids)
  scores = @vectors.scores_of(:listed(indexes), query, query.mean_dot(mean))
  best_hits(scores, count, i => @id_at(try indexes.get(i)))
}

// For one query and one mean, an id has the same score in both searches.
pub proof fn both_searches_agree(
  catalog: Catalog,
  query: Vector,
  mean: Vector?,
  ids: [u64],
  counts: (Size, Size),
) {
  require catalog.wrong_size(query, mean) is none

  spec mean_dot = query.mean_dot(mean)

  claim if ranking.has_no_nan(catalog.vectors.scores_of(:all, query, mean_dot))
      and ranking.has_no_nan(
        catalog.vectors.scores_of(:listed(catalog.indexes_of(ids)), query, mean_dot)
      )
      and catalog.best(query, counts.0, mean) returns of_all
      and catalog.best_among(query, ids, counts.1, mean) returns of_some {
    every first in of_all {
      every second in of_some {
        first.id != second.id or identical(first.score, second.score)
      }
    }
  }
}

// The size that a search is refused for: the query's if that's wrong, and otherwise the mean's.
spec fn Catalog.wrong_size(self, query: Vector, mean: Vector?) -> Size? {
  if query.size != @dimensions() { return query.size }
  if mean is some(vector) and vector.size != @dimensions() { vector.size } else { none }
}

fn Catalog.check_sizes(self, query: Vector, mean: Vector?) fails WrongSize {
  query.check_size(@dimensions())
  if mean is some(vector) { vector.check_size(@dimensions()) }
}

// The index of each id that's held, from the lowest index and with no repeats.
fn Catalog.indexes_of(self, ids: [u64]) -> List<Size> {
  claim never panics
  claim result.strictly_sorted((a, b) => a < b)
  claim every index in result { index < @size() and ids.has(@held.key_at(index)) }
  claim every id in ids {
    if @held.position(id) is some(index) { result.has(index) }
  }

  var indexes = ids.filter_map(id => Size(try @held.position(id)))
  indexes.sort()
  indexes.dedup()
  indexes
}

fn Catalog.id_at(self, index: Size) -> u64? {
  if index < @held.size { @held.key_at(index) } else { none }
}

// Each score needs an id of its own. As in `ranking.highest`, that's a condition of the claims,
// because a `require` would be slow, and a `proved require` can stop a calling program's release.
fn best_hits(scores: [F64], count: Size, id_at: pure fn(Size) -> u64?) -> List<CatalogHit> {
  spec is_rankable = ranking.can_be_ranked(scores, id_at) and every i in 0..scores.size {
    every j in 0..i { id_at(i) != id_at(j) }
  }

  claim if is_rankable { result.size <= count and are_in_order(result) }
  claim if is_rankable {
    every hit in result {
      any i, score in scores { hit.id == id_at(i) and identical(hit.score, score) }
    }
  }

  claim if is_rankable {
    every i, score in scores { id_at(i) is some(id) and is_placed(id, score, result, count) }
  }

  hits = ranking.highest(scores, count, id_at)
  hits.map(hit => {
    id = id_at(hit.index) else panic("each score has an id")
    CatalogHit { id, score: hit.score }
  })
}
