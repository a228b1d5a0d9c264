// A group is 32 packed vectors with their bytes interleaved: the first byte of each, then the
// second of each, and so on. One vector instruction can then work on the same byte of them all.
// A vector's place in its group is its lane.

pub const group_size = 32

pub type Lane = Int where 0 <= it < group_size

// The bytes of the vector in a lane.
pub spec fn lane_of(group: [u8], lane: Lane) -> [u8] {
  opaque

  claim result.size == group.size / group_size
  claim every i in 0..result.size { result[i] == group[i * group_size + lane] }

  range_list(0, group.size / group_size).map(i => group[i * group_size + lane])
}

// One of several groups that follow each other, whose vectors each take `size` bytes.
pub spec fn group_in(groups: [u8], number: Int, size: Int) -> [u8] {
  require number >= 0, size >= 0, (number + 1) * (group_size * size) <= groups.size

  claim result.size == group_size * size

  groups[number * (group_size * size)..(number + 1) * (group_size * size)]
}

// The bytes of the vector at an index in those groups.
pub spec fn vector_in(groups: [u8], index: Int, size: Int) -> [u8] {
  require index >= 0, size >= 0, (index / group_size + 1) * (group_size * size) <= groups.size

  claim result.size == size

  lane_of(group_in(groups, index / group_size, size), index % group_size)
}

pub fn write_lane(edit group: [u8], lane: Lane, bytes: [u8]) {
  require group.size == bytes.size * group_size

  claim every i, byte in bytes { group[i * group_size + lane] == byte }
  claim every at, byte in group { at % group_size == lane or byte == (old group)[at] }
  claim every other: Lane {
    lane_of(group, other) == if other == lane { bytes } else { lane_of(old group, other) }
  }

  for i, byte in bytes { group[i * group_size + lane] = byte }
}

// Writes the vector at an index in several groups.
pub fn write_vector(edit groups: [u8], index: Size, bytes: [u8]) {
  require (index / group_size + 1) * (group_size * bytes.size) <= groups.size

  claim every other: Size {
    if (other / group_size + 1) * (group_size * bytes.size) <= groups.size {
      vector_in(groups, other, bytes.size)
        == if other == index { bytes } else { vector_in(old groups, other, bytes.size) }
    }
  }

  edit group = groups.chunk(index / group_size, group_size * bytes.size)
  write_lane(edit group, index % group_size, bytes)
}

pub fn read_lane(group: [u8], lane: Lane) -> List<u8> {
  claim result == lane_of(group, lane)

  List.filled_by(group.size / group_size, i => group[i * group_size + lane])
}
