import random
import ./block { Block }
import ./group { read_lane, write_lane }

// Full blocks also give the largest sums, which would show anything that wrapped.
test "a block that's full of any code, against one that's full of any element" {
  format = each(Format.all)
  unused_bits = 8 - format.bits
  for first in 0..1 << format.bits by group_size {
    elements = List.filled_by(group_size, lane => u8.wrap((first + lane) << unused_bits))
    var blocks = List.filled(packed_size(format) * group_size, u8(0))
    var bytes = List.filled(packed_size(format), u8(0))
    for lane, code in elements {
      Block { scale: 0, codes: [code; block_size] }.pack(format, edit bytes)
      write_lane(edit blocks, lane, bytes)
    }

    for query in 0..256 {
      for lane, sum in sums_of_products([u8(query); block_size], blocks, format) {
        expect sum == 32 * units(u8(query)) * units(elements[lane])
      }
    }
  }
}

test "each lane of random blocks gets its own plain sum" (seed: u32, format: Format) {
  var rng = random.new(seed)
  query = Block.unpack(:fp8, rng.bytes(33)).codes
  blocks = rng.bytes(packed_size(format) * group_size)
  for lane, sum in sums_of_products(query, blocks, format) {
    var expected = 0
    for i, code in Block.unpack(format, read_lane(blocks, lane)).codes {
      expected += units(query[i]) * units(code)
    }

    expect sum == expected
  }
}
