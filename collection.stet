// Many vectors, laid out to be scored together.

part of tinyfloat

// `size` vectors of one format, each of which has `dimensions` values.
pub type Collection {
  pub readonly format: Format,
  pub readonly dimensions: Size,
  pub readonly size: Size,
  groups: List<u8>,  // The last group's unused lanes hold zeros.
}

pub data WrongFormat { expected: Format, found: Format }

WrongFormat is Shown {
  fn text(self) -> Text {
    "expected a vector in {@expected.name}, but it's in {@found.name}"
  }
}

pub fn Collection.new(dimensions: Size, format: Format) -> Collection {
  Collection { format, dimensions, size: 0, groups: [] }
}

// Adds a copy of a vector, whose index is the number of vectors that came before it.
pub fn Collection.push(edit self, vector: Vector) fails WrongSize | WrongFormat {
  claim fails == (vector.size != @dimensions or vector.format != @format)
  claim if succeeds { @size == old @size + 1 } else { identical(self, old self) }

  vector.check_size(@dimensions)
  if vector.format != @format { fail WrongFormat { expected: @format, found: vector.format } }

  bytes_per_group = @bytes_per_group()
  lane = @size % group_size
  if lane == 0 { @groups.grow_by(bytes_per_group, 0) }
  write_lane(edit @groups.chunk(@size / group_size, bytes_per_group), lane, vector.packed)
  @size += 1
}

// A copy of the vector at an index.
pub fn Collection.get(self, index: Int) -> Vector? {
  claim (result is not none) == (0 <= index < @size)

  if not (0 <= index < @size) { return none }
  packed = read_lane(@group(index / group_size), index % group_size)
  Vector { format: @format, size: @dimensions, packed }
}

fn Collection.group(self, number: Size) -> [u8] { @groups.chunk(number, @bytes_per_group()) }

fn Collection.bytes_per_group(self) -> Size { group_size * byte_size(@dimensions, @format) }
