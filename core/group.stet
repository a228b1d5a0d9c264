// A group is 32 packed vectors with their bytes interleaved: the first byte of each, then the
// second of each, and so on. One vector instruction can then work on the same byte of them all.
// A vector's place in its group is its lane.

pub const group_size = 32

pub type Lane = Int where 0 <= it < group_size

// The bytes of the vector in a lane.
pub spec fn lane_of(group: [u8], lane: Lane) -> [u8] {
  opaque

  claim result.size == group.size / group_size
  claim every i in 0..result.size { result[i] == group[i * group_size + lane] }

  range_list(0, group.size / group_size).map(i => group[i * group_size + lane])
}

pub fn write_lane(edit group: [u8], lane: Lane, bytes: [u8]) {
  require group.size == bytes.size * group_size

  claim every i, byte in bytes { group[i * group_size + lane] == byte }
  claim every at, byte in group { at % group_size == lane or byte == (old group)[at] }

  for i, byte in bytes { group[i * group_size + lane] = byte }
}

pub fn read_lane(group: [u8], lane: Lane) -> List<u8> {
  List.filled_by(group.size / group_size, i => group[i * group_size + lane])
}
