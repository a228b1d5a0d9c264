// Stores vectors as four-, six- or eight-bit floats, and scores them without expanding them.
//
// Each block of 32 values shares one power of two. Packing is the only step that loses anything: a
// dot product is exact until it's rounded, once, to a double.

pub module

part catalog, collection, saving, proofs/dot, proofs/entries, proofs/repacking, proofs/saved_layout

import crc { crc32 }
import ./core/accumulator { Accumulator, to_double }
import ./core/block {
  Block, block_size, bytes_of_block, code_at, code_in, codes_of, packed_size, scale_bias, value_of,
}
import ./core/element
import ./core/group { group_size, read_lane, vector_in, write_vector }
import ./core/nearest { is_held, nearest_code, zero_stays_zero }
import ./core/mean_dot { MeanDot }
import ./core/products { defined_sum, sum_of_products }
import ./core/quantize {
  best_scale_holds_them, decoded_value_is_held, held_value_is_kept, is_best_tried, is_storable,
  limit, quantize,
}
import ./core/ranking
import ./core/scan { Scores, is_score, score_group }
import ./core/terms { Term, estimate_of, exact_total, is_double_total, terms_of }

// `:fp4`, `:fp6` or `:fp8`. Each can hold every value of the narrower ones.
pub type Format = element.Format

// A vector's `index` in a Collection, and its `score`.
pub type Hit = ranking.Hit

// Each case has the position of the first value that can't be stored.
pub type BadValue = not_finite(Size) | too_large(Size)

BadValue is Shown {
  fn text(self) -> Text {
    match self {
      :not_finite(index) => "value {index} isn't a finite number"
      :too_large(index) => "value {index} is too large for any shared exponent"
    }
  }
}

pub data WrongSize { expected: Size, found: Size }

WrongSize is Shown {
  fn text(self) -> Text {
    "expected a vector of size {@expected}, but its size is {@found}"
  }
}

// `wrong_length` has the number of bytes that were expected.
pub type BadBytes = wrong_length(Int) | nonzero_padding

BadBytes is Shown {
  fn text(self) -> Text {
    match self {
      :wrong_length(expected) => "a vector of this size and format takes {expected} bytes"
      :nonzero_padding => "the last block has values past the end of the vector"
    }
  }
}

// `size` values in packed blocks. The last block is padded with zeros.
pub type Vector { pub readonly format: Format, pub readonly size: Size, packed: List<u8> }
  where packed.size == byte_size(size, format)
  claim has_zero_padding(@packed, @size, @format)

pub Vector is Equal

spec fn Vector.block_bytes(self, number: Int) -> [u8] {
  require 0 <= number < block_count(@size)

  bytes_of_block(@packed, number, @format)
}

// The size, with the padding.
spec fn Vector.padded_size(self) -> Int { block_count(@size) * block_size }

// The code that the bytes hold for the value at an index.
spec fn Vector.code(self, index: Int) -> u8 {
  require 0 <= index < @padded_size()

  code_in(@packed, index, @format)
}

// The scale that the bytes hold for the value at an index.
spec fn Vector.scale(self, index: Int) -> u8 {
  require 0 <= index < @padded_size()

  @block_bytes(index / block_size)[0]
}

spec fn has_zero_padding(packed: [u8], size: Size, format: Format) -> Bool {
  require packed.size == byte_size(size, format)

  every index in size..block_count(size) * block_size { code_in(packed, index, format) == 0 }
}

// How many bytes a vector of `size` values takes.
pub fn byte_size(size: Size, format: Format) -> Int { block_count(size) * packed_size(format) }

fn block_count(size: Size) -> Size {
  claim size <= result * block_size < size + block_size

  size.ceil_div(block_size)
}

// Gives each block the exponent with the least squared error, and stores each value as the nearest
// that its block can hold. Magnitudes of up to 2e39 are accepted, so every finite F32 is.
pub fn pack(values: [F64], format: Format) -> Vector fails BadValue {
  claim never panics
  claim succeeds == every value in values { is_storable(value, format) }
  claim if fails problem { is_first_bad_value(problem, values, format) }
  claim if succeeds { result.size == values.size and result.format == format }
  claim if succeeds {
    every number in 0..block_count(values.size) {
      is_quantized(result.block_bytes(number), padded_block(values, number), format)
    }
  }

  claim if succeeds {
    every index, value in values {
      result.code(index) == nearest_code(value, result.scale(index), format)
    }
  }

  var packed = List.filled(byte_size(values.size, format), u8(0))
  for number in 0..block_count(values.size) {
    invariant every done in 0..number {
      is_quantized(bytes_of_block(packed, done, format), padded_block(values, done), format)
    }

    block = quantize(padded_block(values, number), format) else {
      problem = first_bad_value(values, format) else panic("only a bad value is refused")
      fail problem
    }

    block.pack(format, edit packed.chunk(number, packed_size(format)))
  }

  // The padding is zeros, and the nearest code to those is 0.
  prove every index in 0..block_count(values.size) * block_size {
    bytes = bytes_of_block(packed, index / block_size, format)
    code_at(bytes, index % block_size)
      == if index < values.size { nearest_code(values[index], bytes[0], format) } else { 0 }
  } by {
    bytes = bytes_of_block(packed, index / block_size, format)
    zero_stays_zero(bytes[0], format)
  }

  Vector { format, size: values.size, packed }
}

// The bytes hold the better scale for these values, and the nearest code to each under that scale.
spec fn is_quantized(bytes: [u8], values: [F64; block_size], format: Format) -> Bool {
  bytes.first() is some(scale)
    and is_best_tried(scale, values, format)
    and every i in 0..block_size { code_at(bytes, i) == nearest_code(values[i], scale, format) }
}

fn padded_block(values: [F64], number: Size) -> [F64; block_size] {
  require number < block_count(values.size)

  claim every i in 0..block_size {
    identical(result[i], values.get(number * block_size + i) else 0.0)
  }

  part = values.chunk_up_to(number, block_size)
  var padded = [0.0; block_size]
  padded[..part.size].copy_from(part)
  padded
}

spec fn is_first_bad_value(problem: BadValue, values: [F64], format: Format) -> Bool {
  first = values.find_where(value => not is_storable(value, format)) else return false
  match problem {
    :not_finite(index) => index == first and not values[first].is_finite()
    :too_large(index) => index == first and values[first].is_finite()
  }
}

fn first_bad_value(values: [F64], format: Format) -> BadValue? {
  claim never panics
  claim (result is none) == every value in values { is_storable(value, format) }
  claim if result is some(problem) { is_first_bad_value(problem, values, format) }

  for index, value in values {
    if not value.is_finite() { return :not_finite(index) }
    if value.abs() > limit(format) { return :too_large(index) }
  }

  none
}

spec fn Vector.decodes_to(self, values: [F64]) -> Bool {
  values.size == @size and every index in 0..@size {
    identical(values[index], value_of(@code(index), @scale(index)))
  }
}

// The stored values, exactly. Packing them again in this format, or a wider one, changes none.
pub fn Vector.decode(self) -> List<F64> {
  claim never panics
  claim @decodes_to(result)

  var values = List<F64>()
  values.reserve(block_count(@size) * block_size)
  for number in 0..block_count(@size) { values.extend(@block(number).values()) }
  values.truncate(@size)
  values
}

pub proof fn repacking_changes_nothing(vector: Vector, format: Format) {
  require format.bits >= vector.format.bits

  claim pack(vector.decode(), format).decode() == vector.decode()

  values = vector.decode()
  prove every index in 0..values.size { is_storable(values[index], format) } by {
    decoded_is_held(vector, values, index, format)
  }

  repacked = pack(values, format)
  prove every index in 0..values.size { repacked.decode()[index] == values[index] } by {
    repacked_is_same(vector, values, repacked, index)
  }
}

// The shared exponent of each block, from -127 to 128.
pub fn Vector.exponents(self) -> List<Int> {
  claim never panics
  claim result.size == block_count(@size)
  claim every number, exponent in result { exponent == @scale(number * block_size) - 127 }

  @blocks().map(block => Int(block.scale) - scale_bias)
}

// The value at an index, as a multiple of 2^-132.
spec fn Vector.exact_value(self, index: Int) -> Int {
  if not (0 <= index < @padded_size()) { return 0 }
  element.defined_units(@code(index)) * (1 << @scale(index))
}

// The dot product of the first `count` values, in integers of any size, as a multiple of 2^-264.
spec fn exact_dot(left: Vector, right: Vector, count: Int) -> Int {
  if count <= 0 { return 0 }
  exact_dot(left, right, count - 1) + left.exact_value(count - 1) * right.exact_value(count - 1)
}

// The exact dot product of the stored values, rounded to the nearest double, or of two, the even
// one. The formats may differ.
pub fn Vector.dot(self, other: Vector) -> F64 fails WrongSize {
  claim never panics
  claim fails == (other.size != @size)
  claim if fails problem { problem == WrongSize { expected: @size, found: other.size } }
  claim if succeeds { identical(result, to_double(exact_dot(self, other, @size))) }

  other.check_size(@size)
  @unrounded_dot(other).rounded()
}

simd fn Vector.unrounded_dot(self, other: Vector) -> Accumulator {
  require other.size == @size

  claim result.value() == exact_dot(self, other, @size) by { terms_make_the_dot(self, other) }
  claim result.is_within(block_count(@size))

  var total = Accumulator.new()
  for number in 0..block_count(@size) {
    invariant total.value() == exact_total(@terms_with(other), number)
    invariant total.is_within(number)

    left = @block(number)
    right = other.block(number)
    prove right.codes == codes_of(other.block_bytes(number))
    total.add(sum_of_products(left.codes, right.codes), left.scale, right.scale)
  }

  total
}

spec fn Vector.terms_with(self, other: Vector) -> [Term] {
  require other.size == @size

  terms_of(@blocks(), other.packed, other.format)
}

// What a mean adds to each of this query's scores.
fn Vector.mean_dot(self, mean: Vector?) -> MeanDot? {
  require if mean is some(vector) { vector.size == @size }

  claim never panics
  claim (result is none) == (mean is none)
  claim if mean is some(vector) and result is some(dot) {
    dot.exact.value() == exact_dot(self, vector, @size)
      and identical(dot.estimate, estimate_of(@terms_with(vector), block_count(@size)))
  }

  vector = try mean
  proof terms_make_the_dot(self, vector)
  MeanDot.new(@blocks(), vector.packed, vector.format)
}

// The packed blocks, which core/block.stet describes. They don't include the size or the format.
pub fn Vector.bytes(self) -> [u8] { @packed }

// Reads what `bytes` returned. There's no checksum, so a flipped bit usually gives other values.
pub fn Vector.from_bytes(bytes: [u8], size: Size, format: Format) -> Vector fails BadBytes {
  claim never panics
  claim if bytes.size != byte_size(size, format) {
    fails :wrong_length(byte_size(size, format))
  } else if has_zero_padding(bytes, size, format) {
    succeeds
  } else {
    fails :nonzero_padding
  }

  claim if succeeds {
    result.bytes() == bytes and result.size == size and result.format == format
  }

  if bytes.size != byte_size(size, format) { fail :wrong_length(byte_size(size, format)) }
  check_padding(bytes, size, format)
  Vector { format, size, packed: bytes }
}

// A dot product takes whole blocks, so it would count a value in the padding.
fn check_padding(bytes: [u8], size: Size, format: Format) fails BadBytes {
  require bytes.size == byte_size(size, format)

  claim if has_zero_padding(bytes, size, format) { succeeds } else { fails :nonzero_padding }

  used = size % block_size
  if used > 0 {
    last = Block.unpack(format, bytes.chunk(size / block_size, packed_size(format)))
    prove if has_zero_padding(bytes, size, format) {
      every i in used..block_size { last.codes[i] == 0 }
    } by {
      prove every i in used..block_size { last.codes[i] == 0 } by {
        prove code_in(bytes, size - used + i, format) == 0
      }
    }

    if last.codes[used..] != [u8(0); block_size][used..] { fail :nonzero_padding }
  }
}

fn Vector.check_size(self, expected: Size) fails WrongSize {
  if @size != expected { fail WrongSize { expected, found: @size } }
}

fn Vector.blocks(self) -> List<Block> {
  claim never panics
  claim result.size == block_count(@size)
  claim every number, block in result { block == @block(number) }

  List.filled_by(block_count(@size), number => @block(number))
}

inline fn Vector.block(self, number: Size) -> Block {
  require number < block_count(@size)

  claim result.scale == @scale(number * block_size)
  claim every i in 0..block_size { result.codes[i] == @code(number * block_size + i) }

  Block.unpack(@format, @packed.chunk(number, packed_size(@format)))
}
