// Why the sums of an element's digits add up to the plain sum of products.

part of digits

// The digit at one place of each element, in 32 interleaved blocks. The head is place 0.
spec data Digits { blocks: List<u8>, place: Int }

spec fn Digits.at(self, i: Int, lane: Lane) -> u8 {
  require 0 <= i < block_size

  digit_of(code_at(lane_of(@blocks, lane), i), @place)
}

spec fn Digits.sum(self, query: Codes, lane: Lane, pairs: Int) -> Int {
  require 0 <= pairs <= 16

  place_sum(query, lane_of(@blocks, lane), @place, pairs)
}

spec fn digit_of(code: u8, place: Int) -> u8 {
  claim result < 16

  match place {
    0 => code >> 4
    1 => tail_digit(code >> 4, code >> 2)
    else => tail_digit(code >> 4, code)
  }
}

proof fn rows_have_the_digits(blocks: [u8], heads: [u8], tails: [u8], tail: Int) {
  require 0 <= tail < 2, blocks.size >= (25 + 8 * tail) * group_size
  require heads == blocks[group_size..17 * group_size]
  require tails == blocks[(17 + 8 * tail) * group_size..(25 + 8 * tail) * group_size]

  spec digits = Digits { blocks, place: tail + 1 }

  claim every i in 0..16 {
    every lane in 0..group_size {
      pair = heads[i * group_size + lane]
      bits = tails[i % tail_size * group_size + lane] >> (i / tail_size * 2)
      tail_digit(pair, bits) == digits.at(i, lane)
        and tail_digit(pair >> 4, bits >> 4) == digits.at(i + 16, lane)
    }
  }
}

spec fn digit_product(code: u8, digit: u8) -> Int {
  opaque

  claim result.abs() <= product_bias

  defined_units(code) * digit_value(digit % 16)
}

// What one place of elements i and i + 16 adds.
spec fn pair_sum(query: Codes, bytes: [u8], place: Int, i: Int) -> Int {
  require 0 <= i < 16

  digit_product(query[i], digit_of(code_at(bytes, i), place))
    + digit_product(query[i + 16], digit_of(code_at(bytes, i + 16), place))
}

spec fn place_sum(query: Codes, bytes: [u8], place: Int, pairs: Int) -> Int {
  require 0 <= pairs <= 16

  claim result.abs() <= 2 * pairs * product_bias

  if pairs == 0 { return 0 }
  place_sum(query, bytes, place, pairs - 1) + pair_sum(query, bytes, place, pairs - 1)
}

// The sum for the head and the first `tails` tails, in base 4.
spec fn leading_sum(query: Codes, bytes: [u8], tails: Int) -> Int {
  in_base_four(
    place_sum(query, bytes, 0, 16),
    place_sum(query, bytes, 1, 16),
    place_sum(query, bytes, 2, 16),
    tails,
  )
}

spec fn in_base_four(head: Int, first: Int, second: Int, tails: Int) -> Int {
  match tails {
    0 => head
    1 => 4 * head + first
    else => 16 * head + 4 * first + second
  }
}

spec fn in_units(head: Int, first: Int, second: Int, format: Format) -> Int {
  match format {
    :fp4 => 16 * head
    :fp6 => 16 * head + 4 * first
    :fp8 => 16 * head + 4 * first + second
  }
}

spec fn are_products_of(products: Products, code: u8) -> Bool {
  every digit in 0..16 {
    products.low[digit] < 128
      and products.high[digit] < 128
      and products.high[digit] * high_weight + products.low[digit]
        == digit_product(code, u8(digit)) + product_bias
  }
}

proof fn table_has_products(code: u8) { claim are_products_of(products_by_code[code], code) }

proof fn digits_make_the_product(query: u8, bytes: [u8], i: Int, format: Format) {
  require bytes.size == packed_size(format), 0 <= i < block_size

  spec code = code_at(bytes, i)

  claim defined_units(query) * defined_units(code) == in_units(
    digit_product(query, digit_of(code, 0)),
    digit_product(query, digit_of(code, 1)),
    digit_product(query, digit_of(code, 2)),
    format,
  ) by {
    unfold digit_product
    cases format
  }

  digits_make_the_element(code, format)
}

proof fn digits_make_the_element(code: u8, format: Format) {
  claim if element.is_in_format(code, format) {
    defined_units(code) == in_units(
      digit_value(digit_of(code, 0)),
      digit_value(digit_of(code, 1)),
      digit_value(digit_of(code, 2)),
      format,
    )
  }
}

proof fn pairs_make_the_sum(query: Codes, bytes: [u8], format: Format, pairs: Int) {
  require bytes.size == packed_size(format), 0 <= pairs <= 16

  spec codes = codes_of(bytes)
  spec second_half = defined_sum(query, codes, 16 + pairs) - defined_sum(query, codes, 16)

  claim defined_sum(query, codes, pairs) + second_half == in_units(
    place_sum(query, bytes, 0, pairs),
    place_sum(query, bytes, 1, pairs),
    place_sum(query, bytes, 2, pairs),
    format,
  )

  if pairs > 0 {
    pairs_make_the_sum(query, bytes, format, pairs - 1)
    digits_make_the_product(query[pairs - 1], bytes, pairs - 1, format)
    digits_make_the_product(query[pairs + 15], bytes, pairs + 15, format)
  }
}

proof fn digits_make_the_sum(query: Codes, bytes: [u8], format: Format) {
  require bytes.size == packed_size(format)

  claim defined_sum(query, codes_of(bytes), block_size)
    == leading_sum(query, bytes, tail_count(format)) * (1 << (4 - 2 * tail_count(format)))

  pairs_make_the_sum(query, bytes, format, 16)
}
