// Multiplies one block of a query by the same block of 32 vectors at once.
//
// A vector instruction can look up 32 bytes at a time, but only in a table of 16. That's enough for
// the products of one query element with every fp4 element, and a wider element is a sum of those.
// Its head is one. Each tail has two more fraction bits, which are worth 0 to 3 steps of 1, 2 or 4,
// and those are exactly the magnitudes of fp4. So an element is written in base 4, with an fp4
// element for each digit, and one table of 8 KB serves every pair of formats.

part proofs/digit_sums

import ./block {
  Codes, block_size, code_at, codes_of, heads_size, heads_start, packed_size, tail_count, tail_size,
  tail_start,
}
import ./element { Format, defined_units, max_units, units }
import ./group { Lane, group_size, lane_of }
import ./products { defined_sum }

pub type Sums = [i32; group_size]

// A byte for each vector of a group.
type Row = [u8; group_size]

// A digit's value is from -12 to 12.
fn digit_value(digit: u8) -> Int { units(digit << 4) / 16 }

// The digit for a tail, without its sign, by the element's exponent bits and then the tail's bits.
const tail_digits: [u8; 16] = [0, 1, 2, 3, 0, 1, 2, 3, 0, 2, 4, 5, 0, 4, 6, 7]

// The products of one code with each digit. They have a bias added, so that none is negative, and
// are split in two parts that are small enough for a byte to hold the sum of two.
data Products { low: [u8; 16], high: [u8; 16] }

const product_bias = 12 * max_units
const high_weight = 64
const products_by_code: List<Products> = List.filled_by(256, code => products_of(u8(code)))

fn products_of(code: u8) -> Products {
  claim are_products_of(result, code)

  var products = Products { low: [0; 16], high: [0; 16] }
  for digit in 0..16 {
    biased = units(code) * digit_value(u8(digit)) + product_bias
    products.low[digit] = u8(biased % high_weight)
    products.high[digit] = u8(biased / high_weight)
  }

  products
}

// For each lane of 32 interleaved blocks, the sum of the products of its units with the query's.
pub inline fn sums_of_products(query: Codes, blocks: [u8], format: Format) -> Sums {
  require blocks.size == packed_size(format) * group_size

  claim every lane in 0..group_size {
    result[lane] == defined_sum(query, codes_of(lane_of(blocks, lane)), block_size)
  } by {
    digits_make_the_sum(query, lane_of(blocks, lane), format)
  }

  heads = rows(blocks, heads_start, heads_size)
  var sums = digit_sums(query, proof_only(Digits { blocks, place: 0 }), (i, lane) => {
    pair = heads[i * group_size + lane]
    (pair & 15, pair >> 4)
  })

  // No sum reaches 2^21, so nothing in this file wraps. Guards would cost more than the work does.
  for tail in 0..tail_count(format) {
    invariant every lane in 0..group_size {
      sums[lane] == leading_sum(query, lane_of(blocks, lane), tail)
    }

    tails = rows(blocks, tail_start(tail), tail_size)
    proof rows_have_the_digits(blocks, heads, tails, tail)
    lower = digit_sums(query, proof_only(Digits { blocks, place: tail + 1 }), (i, lane) => {
      pair = heads[i * group_size + lane]
      bits = tails[i % tail_size * group_size + lane] >> (i / tail_size * 2)
      (tail_digit(pair, bits), tail_digit(pair >> 4, bits >> 4))
    })

    for lane in 0..group_size { sums[lane] = sums[lane] *% 4 +% lower[lane] }
  }

  missing_bits = 4 - 2 * tail_count(format)
  for lane in 0..group_size { sums[lane] = sums[lane] <<% missing_bits }
  sums
}

inline fn rows(blocks: [u8], first: Size, count: Size) -> [u8] {
  blocks[first * group_size..(first + count) * group_size]
}

// Only the low four bits of `head` count, and the low two of `tail`.
inline fn tail_digit(head: u8, tail: u8) -> u8 {
  (head & 0b1000) | tail_digits[((head & 0b0110) << 1) | (tail & 0b11)]
}

// For each lane, the sum of the products of the query's units with one digit of each element.
// `digits_at(i, lane)` gives the digits of elements i and i + 16.
//
// `has_digits` is a condition of the claim, because a `require` would work out every digit twice in
// the hottest loop, and a `proved require` would have to be proved again by each program that
// searches, which can stop its release.
inline fn digit_sums(
  query: Codes,
  digits: ProofOnly<Digits>,
  digits_at: fn(Int, Int) -> (u8, u8),
) -> Sums {
  spec has_digits = every i in 0..16 {
    every lane in 0..group_size {
      digits_at(i, lane) == (digits.at(i, lane), digits.at(i + 16, lane))
    }
  }

  claim if has_digits {
    every lane in 0..group_size { result[lane] == digits.sum(query, lane, 16) }
  }

  var lows = [u16(0); group_size], highs = [u16(0); group_size]
  for i in 0..16 {
    invariant not has_digits or every lane in 0..group_size {
      lows[lane] <= 255 * i
        and highs[lane] <= 255 * i
        and highs[lane] * high_weight + lows[lane]
          == digits.sum(query, lane, i) + 2 * i * product_bias
    }

    proof table_has_products(query[i])
    proof table_has_products(query[i + 16])
    Products { low: first_low, high: first_high } = products_by_code[query[i]]
    Products { low: second_low, high: second_high } = products_by_code[query[i + 16]]
    var low: Row = [0; group_size], high: Row = [0; group_size]
    for lane in 0..group_size {
      invariant not has_digits or every done in 0..lane {
        high[done] * high_weight + low[done]
          == pair_sum(query, lane_of(digits.blocks, done), digits.place, i) + 2 * product_bias
      }

      (first, second) = digits_at(i, lane)
      low[lane] = first_low[first & 15] +% second_low[second & 15]
      high[lane] = first_high[first & 15] +% second_high[second & 15]
    }

    for lane in 0..group_size {
      lows[lane] = lows[lane] +% u16(low[lane])
      highs[lane] = highs[lane] +% u16(high[lane])
    }
  }

  var sums: Sums = [0; group_size]
  for lane in 0..group_size {
    sums[lane] = i32(highs[lane]) * high_weight + i32(lows[lane]) - block_size * product_bias
  }

  sums
}
