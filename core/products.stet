// Multiplies two blocks, of any formats, by looking up the product of each pair of elements.

import cpu/simd
import ./block { Codes, block_size }
import ./element { defined_units, max_units, units }

const pair_count = 256 * 256
const max_product = max_units * max_units

type Product = i32 where -max_product <= it <= max_product

// The product of the units of codes a and b is at a × 256 + b.
type Products { by_pair: List<Product> } where by_pair.size == pair_count
  claim every pair in 0..pair_count { @by_pair[pair] == product_of(pair) }

const products = Products.new()

fn Products.new() -> Products {
  Products { by_pair: List.filled_by(pair_count, pair => product_of(pair)) }
}

fn product_of(pair: Int) -> Product {
  require 0 <= pair < pair_count

  Product(units(u8(pair / 256)) * units(u8(pair % 256)))
}

inline fn look_up(left: u8, right: u8) -> Product {
  claim result == defined_product(left, right)

  products.by_pair[u32(left) * 256 + u32(right)]
}

// The sum of the products of two blocks' units.
pub inline fn sum_of_products(left: Codes, right: Codes) -> i32 {
  claim result == defined_sum(left, right, block_size)

  simd.enable_gathers()
  var terms = [Product(0); block_size]
  for i in 0..block_size { terms[i] = look_up(left[i], right[i]) }

  // This never wraps, and a guard would keep it from being vectorized.
  var sum = i32(0)
  for i in 0..block_size {
    invariant sum == defined_sum(left, right, i) and -i * max_product <= sum <= i * max_product

    sum = sum +% terms[i]
  }

  sum
}

spec fn defined_product(left: u8, right: u8) -> Int { defined_units(left) * defined_units(right) }

// The sum of the first `count` products.
pub spec fn defined_sum(left: [u8], right: [u8], count: Int) -> Int {
  claim result.abs() <= max(count, 0) * max_product

  if not (0 < count <= min(left.size, right.size)) { return 0 }
  defined_sum(left, right, count - 1) + defined_product(left[count - 1], right[count - 1])
}
