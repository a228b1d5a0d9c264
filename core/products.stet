// Multiplies two blocks, of any formats, by looking up the product of each pair of elements.

import cpu/simd
import ./block { Codes, block_size }
import ./element { units }

// The product of the units of codes a and b is at a × 256 + b.
const products: List<i32> =
  List.filled_by(1 << 16, pair => { i32(units(u8(pair / 256)) * units(u8(pair % 256))) })

// The sum of the products of two blocks' units.
pub inline fn sum_of_products(left: Codes, right: Codes) -> i32 {
  simd.enable_gathers()
  all_products = products[..1 << 16]
  var terms = [i32(0); block_size]
  for i in 0..block_size { terms[i] = all_products[u32(left[i]) * 256 + u32(right[i])] }

  // 32 × 252 × 252 is under 2^21, so this never wraps. A guard would keep it from being vectorized.
  var sum = i32(0)
  for i in 0..block_size { sum = sum +% terms[i] }
  sum
}
