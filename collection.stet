// Many vectors, laid out to be scored together.

part of tinyfloat

// How many vectors a core scores at a time.
const batch_size = 128 * group_size

// `size` vectors of one format, each of which has `dimensions` values.
pub type Collection {
  pub readonly format: Format,
  pub readonly dimensions: Size,
  pub readonly size: Size,
  groups: List<u8>,  // The last group's unused lanes hold zeros.
}
  claim @groups.size == @size.ceil_div(group_size) * (group_size * byte_size(@dimensions, @format))
  claim every index in 0..@size {
    packed = vector_in(@groups, index, byte_size(@dimensions, @format))
    has_zero_padding(packed, @dimensions, @format)
  }

spec fn Collection.packed_at(self, index: Int) -> [u8] {
  require 0 <= index < @size

  vector_in(@groups, index, byte_size(@dimensions, @format))
}

pub data WrongFormat { expected: Format, found: Format }

WrongFormat is Shown {
  fn text(self) -> Text {
    "expected a vector in {@expected.name}, but it's in {@found.name}"
  }
}

pub fn Collection.new(dimensions: Size, format: Format) -> Collection {
  claim result.size == 0 and result.dimensions == dimensions and result.format == format

  Collection { format, dimensions, size: 0, groups: [] }
}

// Adds a copy of a vector, whose index is the number of vectors that came before it.
pub fn Collection.push(edit self, vector: Vector) fails WrongSize | WrongFormat {
  claim fails == (vector.size != @dimensions or vector.format != @format)
  claim if fails WrongSize { expected, found } {
    expected == @dimensions and found == vector.size and found != expected
  }

  claim if fails WrongFormat { expected, found } {
    expected == @format and found == vector.format and found != expected
  }

  claim if succeeds { @size == old @size + 1 } else { identical(self, old self) }
  claim @format == old @format and @dimensions == old @dimensions
  claim if succeeds { @packed_at(old @size) == vector.packed }
  claim every index in 0..old @size { @packed_at(index) == (old self).packed_at(index) }

  @check_fits(vector)
  @append(vector)
}

// Empty vectors take no memory, so `push` can't prove that its count fits. A Catalog can, and calls
// this instead so that a program that forbids panics never reaches that guard.
fn Collection.append(edit self, vector: Vector) {
  require @size < Size.largest(), vector.size == @dimensions, vector.format == @format

  claim never panics
  claim @size == old @size + 1 and @format == old @format and @dimensions == old @dimensions
  claim @packed_at(old @size) == vector.packed
  claim every index in 0..old @size { @packed_at(index) == (old self).packed_at(index) }

  if @size % group_size == 0 { @groups.grow_by(@bytes_per_group(), 0) }
  write_vector(edit @groups, @size, vector.packed)
  @size += 1
}

fn Collection.check_fits(self, vector: Vector) fails WrongSize | WrongFormat {
  vector.check_size(@dimensions)
  if vector.format != @format { fail WrongFormat { expected: @format, found: vector.format } }
}

// Replaces the vector at an index.
fn Collection.overwrite(edit self, index: Size, vector: Vector) {
  require index < @size, vector.size == @dimensions, vector.format == @format

  claim @packed_at(index) == vector.packed
  claim @size == old @size and @format == old @format and @dimensions == old @dimensions
  claim every other in 0..@size {
    other == index or @packed_at(other) == (old self).packed_at(other)
  }

  write_vector(edit @groups, index, vector.packed)
}

// Removes the vector at an index, and moves the last one into its place.
fn Collection.swap_remove(edit self, index: Size) {
  require index < @size

  claim @size == old @size - 1 and @format == old @format and @dimensions == old @dimensions
  claim every other in 0..@size {
    @packed_at(other) == (old self).packed_at(if other == index { @size } else { other })
  }

  last = @size - 1
  moved = @read_packed(last)
  write_vector(edit @groups, index, moved)

  // An unused lane is still scored, and what it held could call for the wide accumulator.
  write_vector(edit @groups, last, List.filled(moved.size, 0))
  @groups.truncate(last.ceil_div(group_size) * (group_size * moved.size))
  @size = last
}

// A copy of the vector at an index.
pub fn Collection.get(self, index: Int) -> Vector? {
  claim never panics
  claim (result is not none) == (0 <= index < @size)
  claim if result is some(vector) {
    vector.packed == @packed_at(index) and vector.size == @dimensions and vector.format == @format
  }

  if not (0 <= index < @size) { return none }
  Vector { format: @format, size: @dimensions, packed: @read_packed(index) }
}

fn Collection.read_packed(self, index: Size) -> List<u8> {
  require index < @size

  claim result == @packed_at(index)

  read_lane(@group(index / group_size), index % group_size)
}

spec fn Collection.terms_at(self, query: [Block], index: Int) -> [Term] {
  require 0 <= index < @size, query.size == block_count(@dimensions)

  terms_of(query, @packed_at(index), @format)
}

// The score is right, and it's the very one that the vector's group gives, whoever asks.
spec fn Collection.has_score(
  self,
  index: Int,
  score: F64,
  query: [Block],
  mean_dot: MeanDot?,
) -> Bool {
  require 0 <= index < @size, query.size == block_count(@dimensions)

  is_score(score, @terms_at(query, index), mean_dot)
    and identical(score, @group_scores(query, mean_dot, index / group_size)[index % group_size])
}

spec fn Collection.are_scores(
  self,
  scores: [F64],
  selection: Selection,
  query: Vector,
  mean_dot: MeanDot?,
) -> Bool {
  require query.size == @dimensions, selection.is_within(@size)

  match selection {
    :all => scores.size == @size
      and every index, score in scores { @has_score(index, score, query.blocks(), mean_dot) }
    :listed(indexes) => scores.size == indexes.size
      and every i, score in scores { @has_score(indexes[i], score, query.blocks(), mean_dot) }
  }
}

// What `query.dot` gives for each vector, in order. The query can be in any format, and an fp8 one
// takes no longer than an fp4 one. A large collection is scored on every idle core, but on only
// one in a server's request, a worker or `tasks.isolated`.
pub fn Collection.scores(self, query: Vector) -> List<F64> fails WrongSize {
  claim never panics
  claim fails == (query.size != @dimensions)
  claim if fails problem {
    problem == WrongSize { expected: @dimensions, found: query.size }
  }

  claim if succeeds { @are_scores(result, :all, query, none) }

  query.check_size(@dimensions)
  @scores_of(:all, query, none)
}

// A score is what `dot` returns, or else the total of `dot`'s own terms in doubles that hold it.
pub proof fn a_score_is_the_dot_product(
  collection: Collection,
  index: Int,
  vector: Vector,
  query: Vector,
) {
  require 0 <= index < collection.size, collection.packed_at(index) == vector.packed
  require vector.format == collection.format, query.size == vector.size

  claim if collection.scores(query) returns scores and query.dot(vector) returns dot {
    identical(scores[index], dot) or is_double_total(scores[index], query.terms_with(vector))
  }

  terms_make_the_dot(query, vector)
}

// The `count` vectors that score highest, or all if there are fewer. The best comes first, and of
// equal scores, the one that was pushed first.
pub fn Collection.best(self, query: Vector, count: Size) -> List<Hit> fails WrongSize {
  claim never panics
  claim fails == (query.size != @dimensions)
  claim if fails problem {
    problem == WrongSize { expected: @dimensions, found: query.size }
  }

  claim if succeeds and ranking.has_no_nan(@scores(query)) {
    ranking.is_ranking(result, @scores(query), count, index => u64(index))
  }

  ranking.highest(@scores(query), count, index => u64(index))
}

// Which vectors to score: all of them, or those at a list of indexes.
type Selection = all | listed([Size])

fn Selection.count(self, collection_size: Size) -> Size {
  match self {
    :all => collection_size
    :listed(indexes) => indexes.size
  }
}

fn Selection.is_within(self, collection_size: Size) -> Bool {
  match self {
    :all => true
    :listed(indexes) => indexes.all(index => index < collection_size)
  }
}

// The score of each selected vector, in order. The cores share the work in batches.
fn Collection.scores_of(
  self,
  selection: Selection,
  query: Vector,
  mean_dot: MeanDot?,
) -> List<F64> {
  require query.size == @dimensions, selection.is_within(@size)

  claim never panics
  claim @are_scores(result, selection, query, mean_dot)

  blocks = query.blocks()
  var scores = List.filled(selection.count(@size), 0.0)
  scores.parallel_chunks(batch_size, (start, edit batch) => {
    match selection {
      :all => @score_consecutive(blocks, mean_dot, start, edit batch)
      :listed(indexes) =>
        @score_listed(blocks, mean_dot, indexes[start..start + batch.size], edit batch)
    }
  })

  scores
}

// Scores the vectors from index `start` on, until `scores` is full, a whole group at a time.
// Picking out each score, as `score_listed` does, would slow a search of short vectors by a third.
fn Collection.score_consecutive(
  self,
  query: [Block],
  mean_dot: MeanDot?,
  start: Size,
  edit scores: [F64],
) {
  require start % group_size == 0
  require start + scores.size <= @size, query.size == block_count(@dimensions)

  claim never panics
  claim every i, score in scores { @has_score(start + i, score, query, mean_dot) }

  for at in 0..scores.size by group_size {
    lanes = @group_scores(query, mean_dot, (start + at) / group_size)
    used = min(group_size, scores.size - at)
    scores[at..at + used].copy_from(lanes[..used])
  }
}

// Scores the vectors at some indexes. Scoring a whole group costs about as much as reading one
// vector out of it, so this scores each group that they touch, and just once if they're sorted.
fn Collection.score_listed(
  self,
  query: [Block],
  mean_dot: MeanDot?,
  indexes: [Size],
  edit scores: [F64],
) {
  require scores.size == indexes.size, query.size == block_count(@dimensions)
  require every index in indexes { index < @size }

  claim never panics
  claim every i, score in scores { @has_score(indexes[i], score, query, mean_dot) }

  var lanes = [0.0; group_size]
  for i, index in indexes {
    // The scores so far are right, and `lanes` has those of the previous index's group.
    invariant every done in 0..i { @has_score(indexes[done], scores[done], query, mean_dot) }

    invariant i == 0 or every other in 0..@size {
      other / group_size != indexes[i - 1] / group_size
        or @has_score(other, lanes[other % group_size], query, mean_dot)
    }

    if i == 0 or index / group_size != indexes[i - 1] / group_size {
      lanes = @group_scores(query, mean_dot, index / group_size)
    }

    scores[i] = lanes[index % group_size]
  }
}

fn Collection.group_scores(self, query: [Block], mean_dot: MeanDot?, number: Size) -> Scores {
  require number * group_size < @size, query.size == block_count(@dimensions)

  claim never panics
  claim every index in 0..@size {
    index / group_size != number
      or is_score(result[index % group_size], @terms_at(query, index), mean_dot)
  }

  score_group(query, @group(number), @format, mean_dot)
}

fn Collection.group(self, number: Size) -> [u8] { @groups.chunk(number, @bytes_per_group()) }

fn Collection.bytes_per_group(self) -> Size { group_size * byte_size(@dimensions, @format) }
