// Blocks that are made by hand, for tests that need to choose each scale.

import ./block { Block, block_size }

// A unit is worth 1 under this scale.
pub const whole: u8 = 132

// A block whose first element is one unit of fp8, which is worth sign × 2^exponent.
pub fn one_unit(sign: Int, exponent: Int) -> Block {
  var codes = [u8(0); block_size]
  codes[0] = if sign < 0 { 0x81 } else { 0x01 }
  Block { scale: u8(whole + exponent), codes }
}

pub fn fp8_bytes(blocks: [Block]) -> List<u8> {
  var bytes = List.filled(33 * blocks.size, u8(0))
  for number, block in blocks { block.pack(:fp8, edit bytes.chunk(number, 33)) }
  bytes
}
