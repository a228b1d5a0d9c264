test "a block that's full of any pair of codes" {
  for left in 0..256 {
    for right in 0..256 {
      (a, b) = (u8(left), u8(right))
      expect sum_of_products([a; block_size], [b; block_size]) == 32 * units(a) * units(b)
    }
  }
}
