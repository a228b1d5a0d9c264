import ./model

fn packed(block: Block, format: Format) -> List<u8> {
  var bytes = List.filled(packed_size(format), u8(0))
  block.pack(format, edit bytes)
  bytes
}

test packed_size {
  :fp4 => 17
  :fp6 => 25
  :fp8 => 33
}

// A round trip would still pass if pack and unpack shared a mistake.
test "each bit of each code goes where the layout says" {
  for index in 0..32 {
    for bit in 0..8 {
      var codes = [u8(0); 32], expected = List.filled(33, u8(0))
      codes[index] = u8(1) << bit
      expected[0] = 200
      match bit {
        0..=1 => expected[25 + index % 8] = u8(1) << (index / 8 * 2 + bit)
        2..=3 => expected[17 + index % 8] = u8(1) << (index / 8 * 2 + bit - 2)
        else => expected[1 + index % 16] = u8(1) << (index / 16 * 4 + bit - 4)
      }

      expect packed(Block { scale: 200, codes }, :fp8) == expected
    }
  }
}

test "unpacking undoes packing" (format: Format, scale: u8, any_codes: Codes) {
  unused_bits = 8 - format.bits
  var block = Block { scale, codes: any_codes }
  for edit code in block.codes { code = (code >> unused_bits) << unused_bits }
  expect Block.unpack(format, packed(block, format)) == block
}

test "a scale multiplies each element by its power of two" {
  minus_three = [u8(0b1_10_10000); block_size]
  expect Block { scale: 127, codes: minus_three }.values() == [-3.0; block_size]
  expect Block { scale: 0, codes: minus_three }.values()[0] == F64(-3).ldexp(-127)
  expect Block { scale: 255, codes: minus_three }.values()[31] == F64(-3).ldexp(128)
}

// The claims call this too, so they'd share a mistake in it.
test "each power of two is twice the one before" {
  expect power_of_two(0) == 1.0
  for exponent in -1022..1023 {
    expect power_of_two(exponent + 1) == 2.0 * power_of_two(exponent)
  }
}

test "every code has the model's value under every scale, and a zero has no sign" {
  for scale in 0..256 {
    for code, magnitude in model.magnitudes(8, scale - 127) {
      var codes = [u8(code); block_size]
      codes[1] += 128
      values = Block { scale: u8(scale), codes }.values()
      expect values[0].bits() == magnitude.bits() and values[1].bits() == (0.0 - magnitude).bits()
    }
  }
}
