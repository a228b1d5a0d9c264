// Why the terms for whole blocks add up to the sum over a vector's values.

part of tinyfloat

proof fn terms_make_the_dot(left: Vector, right: Vector) {
  require left.size == right.size

  claim exact_total(left.terms_with(right), block_count(left.size))
    == exact_dot(left, right, left.size)

  whole_blocks_agree(left, right, block_count(left.size))
  padding_adds_nothing(left, right, left.padded_size())
}

proof fn padding_adds_nothing(left: Vector, right: Vector, count: Int) {
  require left.size <= count <= left.padded_size()

  claim exact_dot(left, right, count) == exact_dot(left, right, left.size)

  if count > left.size {
    padding_adds_nothing(left, right, count - 1)
    prove left.code(count - 1) == 0
  }
}

proof fn whole_blocks_agree(left: Vector, right: Vector, count: Int) {
  require left.size == right.size, 0 <= count <= block_count(left.size)

  claim exact_total(left.terms_with(right), count) == exact_dot(left, right, count * block_size)

  if count > 0 {
    whole_blocks_agree(left, right, count - 1)
    scales_factor_out(left, right, count - 1, block_size)
  }
}

// The first `count` values of one block.
proof fn scales_factor_out(left: Vector, right: Vector, number: Int, count: Int) {
  require left.size == right.size, 0 <= number < block_count(left.size), 0 <= count <= block_size

  spec start = number * block_size
  spec sum = defined_sum(left.block(number).codes, codes_of(right.block_bytes(number)), count)

  claim exact_dot(left, right, start + count)
    == exact_dot(left, right, start) + sum * (1 << (left.scale(start) + right.scale(start)))

  if count > 0 {
    scales_factor_out(left, right, number, count - 1)
    last = start + count - 1
    prove left.scale(last) == left.scale(start) and right.scale(last) == right.scale(start)
    shift_of_sum(left.scale(start), right.scale(start))
  }
}
