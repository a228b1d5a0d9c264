// A block is 32 elements under one shared power of two. Packed, it takes 17, 25 or 33 bytes:
//
//   1 byte    the scale, which is the shared exponent plus 127
//   16 bytes  the heads, which are the top four bits of each code. Byte i has those of elements i
//             and i + 16, lowest first
//   8 bytes   in fp6 and fp8, a tail, which has the next two bits of each code. Byte i has those of
//             elements i, i + 8, i + 16 and i + 24, lowest first
//   8 bytes   in fp8, a second tail, with the last two bits
//
// No field crosses a byte, so vector instructions can take a block apart with shifts and masks.

import ./element { Format, defined_units, is_in_format, unit_exponent, units }

pub const block_size = 32
pub const scale_bias = 127
pub const heads_start = 1
pub const heads_size = 16
pub const tail_size = 8

pub type Codes = [u8; block_size]
pub data Block { scale: u8, codes: Codes }
pub type TailCount = Int where 0 <= it <= 2

pub fn tail_count(format: Format) -> TailCount { (format.bits - 4) / 2 }
pub fn tail_start(tail: TailCount) -> Size { heads_start + heads_size + tail * tail_size }

pub fn packed_size(format: Format) -> Size {
  claim result == 1 + block_size * format.bits / 8

  tail_start(tail_count(format))
}

// One of several packed blocks that follow each other.
pub spec fn bytes_of_block(packed: [u8], number: Int, format: Format) -> [u8] {
  require number >= 0, (number + 1) * packed_size(format) <= packed.size

  claim result.size == packed_size(format)

  packed[number * packed_size(format)..(number + 1) * packed_size(format)]
}

// The layout at the top of this file. A tail that a format doesn't have counts as zeros.
pub spec fn code_at(bytes: [u8], i: Int) -> u8 {
  require 0 <= i < block_size

  head = ((bytes.get(1 + i % 16) else 0) >> (i / 16 * 4)) & 15
  first_tail = ((bytes.get(17 + i % 8) else 0) >> (i / 8 * 2)) & 3
  second_tail = ((bytes.get(25 + i % 8) else 0) >> (i / 8 * 2)) & 3
  u8(16 * head + 4 * first_tail + second_tail)
}

pub spec fn codes_of(bytes: [u8]) -> [u8] {
  opaque

  claim result.size == block_size
  claim every i in 0..block_size { result[i] == code_at(bytes, i) }

  range_list(0, block_size).map(i => code_at(bytes, i))
}

// The code at an index in several packed blocks.
pub spec fn code_in(packed: [u8], index: Int, format: Format) -> u8 {
  require index >= 0, (index / block_size + 1) * packed_size(format) <= packed.size

  code_at(bytes_of_block(packed, index / block_size, format), index % block_size)
}

pub fn power_of_two(exponent: Int) -> F64 {
  require -1022 <= exponent <= 1023

  F64.from_bits(u64(exponent + 1023) << 52)
}

// What one unit of an element is worth under a scale.
pub fn unit_value(scale: u8) -> F64 { power_of_two(Int(scale) - scale_bias + unit_exponent) }

// What a code is worth under a scale. It has at most eight bits, so a double holds it exactly.
pub spec fn value_of(code: u8, scale: u8) -> F64 {
  F64(defined_units(code)) * power_of_two(scale - 132)
}

pub fn Block.values(self) -> [F64; block_size] {
  claim every i in 0..block_size { identical(result[i], value_of(@codes[i], @scale)) }

  unit = unit_value(@scale)
  var values = [0.0; block_size]
  for i in 0..block_size { values[i] = F64(units(@codes[i])) * unit }
  values
}

pub inline fn Block.pack(self, format: Format, edit out: [u8]) {
  require out.size == packed_size(format)

  claim out[0] == @scale
  claim every i in 0..block_size {
    if is_in_format(@codes[i], format) { code_at(out, i) == @codes[i] }
  }

  out[0] = @scale
  for i in 0..heads_size {
    out[heads_start + i] = (@codes[i] >> 4) | (@codes[i + 16] & 0xf0)
  }

  for tail in 0..tail_count(format) {
    var bytes = [u8(0); tail_size]
    for quarter in 0..4 {
      for i in 0..tail_size {
        bytes[i] |= ((@codes[8 * quarter + i] >> (2 - 2 * tail)) & 3) << (2 * quarter)
      }
    }

    out[tail_start(tail)..tail_start(tail + 1)].copy_from(bytes)
  }
}

pub inline fn Block.unpack(format: Format, bytes: [u8]) -> Block {
  require bytes.size == packed_size(format)

  claim never panics
  claim result.scale == bytes[0]
  claim every i in 0..block_size { result.codes[i] == code_at(bytes, i) }

  // Each word has eight codes.
  (first, second) = (bytes.load_le64(heads_start), bytes.load_le64(heads_start + 8))
  var words = [first <<% 4, second <<% 4, first, second]
  for quarter in 0..4 { words[quarter] &= 0xf0f0_f0f0_f0f0_f0f0 }
  for tail in 0..tail_count(format) {
    pairs = bytes.load_le64(tail_start(tail))
    for quarter in 0..4 {
      words[quarter] |= ((pairs >> (2 * quarter)) & 0x0303_0303_0303_0303) << (2 - 2 * tail)
    }
  }

  var codes = [u8(0); block_size]
  for quarter in 0..4 { codes.store_le64(8 * quarter, words[quarter]) }
  Block { scale: bytes[0], codes }
}
