import random
import ./core/model
import ./samples { awkward_vector, spaced_out }

test "a wider format keeps more of each value" {
  values = [0.3, -1.3, 5.2]
  expect pack(values, :fp4).decode() == [0.5, -1.5, 6.0]
  expect pack(values, :fp6).decode() == [0.25, -1.25, 5.0]
  expect pack(values, :fp8).decode() == [0.3125, -1.3125, 5.25]
}

test "each block has its own exponent" {
  values = List.filled(32, 6144.0) + List.filled(32, 0.0) + [-0.375]
  vector = pack(values, each(Format.all))
  expect vector.exponents() == [10, -127, -4]
  expect vector.size == 65 and vector.decode() == values
}

expect pack([], :fp6).decode() == []
expect pack([F64(F32.max_value())], :fp4).decode() == [F64(1).ldexp(128)]

test "a failure names the first value that can't be stored" {
  good = List.filled(40, 1.0)
  expect pack(good + [F64.nan(), 1e300], :fp8) fails :not_finite(40)
  expect pack(good + [2.0, -3e39, F64.infinity()], :fp8) fails :too_large(41)
}

test "a value at the limit isn't blamed for a later one" {
  format = each(Format.all)
  edge = format.largest.ldexp(128) * each(1.0, -1.0)
  expect pack([edge, F64.nan()], format) fails :not_finite(1)
  expect pack([edge, edge * F64.infinity()], format) fails :not_finite(1)
  expect pack([edge, edge.nextafter(2.0 * edge), F64.nan()], format) fails :too_large(1)
}

fn expect_stable(vector: Vector) {
  values = vector.decode()
  expect pack(values, vector.format) == vector
  for format in Format.all {
    if format.bits >= vector.format.bits { expect pack(values, format).decode() == values }
  }
}

test "repacking awkward values changes nothing" (seed: u32, size: u8, spread: u8) {
  var rng = random.new(seed)
  values = model.awkward_values(edit rng, size, spread)
  for format in Format.all { expect_stable(pack(values, format)) }
}

test "any doubles in range are packed, and repack unchanged" (values: List<F64>, format: Format) {
  in_range = values.filter(value => value.abs() <= format.largest.ldexp(128))
  expect_stable(pack(in_range, format))
  if in_range.size < values.size { expect pack(values, format) fails _ }
}

test "a vector that's read from bytes may have the values of a packed one, and not equal it" {
  loaded = Vector.from_bytes([127, 2] + List.filled(15, u8(0)), 1, :fp4)
  packed = pack([1.0], :fp4)
  expect loaded.decode() == [1.0] and loaded.exponents() == [0]
  expect packed.exponents() == [-2] and packed != loaded
  expect pack(loaded.decode(), :fp4) == packed
}

test "repacking in a narrower format rounds again, and the first rounding can make ties" {
  values = [0.3, -1.3, 5.2]
  expect pack(pack(values, :fp6).decode(), :fp4).decode() == [0.0, -1.0, 4.0]
  expect pack(pack(values, :fp8).decode(), :fp4).decode() == [0.5, -1.5, 6.0]
}

expect pack([1.5, -2.0], :fp4).dot(pack([0.40625, 3.0], :fp8)) == -5.390625
expect pack([], :fp4).dot(pack([], :fp4)) == 0.0
expect pack([1.0], :fp4).dot(pack([1.0, 2.0], :fp4)) fails WrongSize { expected: 1, found: 2 }

// A sum of doubles would give 0 for the first, and 1 for the second.
test "nothing is rounded before the end" {
  ones = spaced_out([1.0, 1.0, 1.0])
  (huge, tiny) = (F64(1).ldexp(130), F64(1).ldexp(-128))
  expect spaced_out([huge, tiny, -huge]).dot(ones) == tiny
  expect spaced_out([1.0, F64.epsilon() / 2.0, tiny]).dot(ones) == 1.0 + F64.epsilon()
}

test "a dot product is the model's" (seed: u32, size: u8, spread: u8, formats: (Format, Format)) {
  var rng = random.new(seed)
  left = awkward_vector(edit rng, size, spread, formats.0)
  right = awkward_vector(edit rng, size, spread, formats.1)
  expect left.dot(right) == model.dot(left.decode(), right.decode())
}

test "the bytes of a vector, worked by hand" {
  // -6.75 is 1 11 10110, and 0.03125 is 0 00 00001.
  var expected = List.filled(33, u8(0))
  (expected[0], expected[1], expected[17]) = (127, 0b1111, 0b01)
  (expected[25], expected[26]) = (0b10, 0b01)
  expect pack([-6.75, 0.03125], :fp8).bytes() == expected
  expect Vector.from_bytes(expected, 2, :fp8).decode() == [-6.75, 0.03125]
}

test "a vector is read back from its bytes" (seed: u32, size: u8, spread: u8, format: Format) {
  var rng = random.new(seed)
  vector = awkward_vector(edit rng, size, spread, format)
  expect Vector.from_bytes(vector.bytes(), size, format) == vector
}

test "bytes that don't fit the size and format are refused" {
  vector = pack(List.filled(40, 1.0), :fp6)
  expect Vector.from_bytes(vector.bytes()[..49], 40, :fp6) fails :wrong_length(50)
  expect Vector.from_bytes(vector.bytes(), 40, :fp4) fails :wrong_length(34)
  expect Vector.from_bytes(vector.bytes(), 1 << 55, :fp6) fails :wrong_length(_)
  expect Vector.from_bytes(vector.bytes(), 39, :fp6) fails :nonzero_padding
}

test "any one bit is refused in the padding, and accepted before it" {
  format = each(Format.all)
  full_blocks = each(0, 1)
  var bytes = List.filled((full_blocks + 1) * packed_size(format), u8(0))
  for place in 0..block_size {
    for bit in 8 - format.bits..8 {
      var codes = [u8(0); block_size]
      codes[place] = u8(1) << bit
      Block { scale: 127, codes }.pack(format, edit bytes.chunk(full_blocks, packed_size(format)))
      for used in 1..=block_size {
        size = full_blocks * block_size + used
        if place < used {
          expect Vector.from_bytes(bytes, size, format).bytes() == bytes
        } else {
          expect Vector.from_bytes(bytes, size, format) fails :nonzero_padding
        }
      }
    }
  }
}

// These include blocks that `pack` never writes, such as those with a negative zero.
test "any bytes repack and score exactly" (bytes: [u8; 66], format: Format) {
  vector = Vector.from_bytes(bytes[..byte_size(64, format)], 64, format)
  values = vector.decode()
  expect pack(values, format).decode() == values
  expect vector.dot(vector) == model.dot(values, values)
}

test "each failure's message says what was wrong" {
  wrong_size = WrongSize { expected: 2, found: 1 }
  wrong_format = WrongFormat { expected: :fp4, found: :fp8 }
  expect "{wrong_size}" == "expected a vector of size 2, but its size is 1"
  expect "{wrong_format}" == "expected a vector in fp4, but it's in fp8"
  expect "{BadValue.not_finite(3)}" == "value 3 isn't a finite number"
  expect "{BadValue.too_large(4)}" == "value 4 is too large for any shared exponent"
  expect "{BadBytes.wrong_length(17)}" == "a vector of this size and format takes 17 bytes"
  expect "{BadBytes.nonzero_padding}" == "the last block has values past the end of the vector"
}
