fn magnitudes(format: Format) -> List<F64> {
  List.filled_by(1 << (format.bits - 1), i => {
    F64(units(u8(i << (8 - format.bits)))).ldexp(unit_exponent)
  })
}

expect magnitudes(:fp4) == [0.0, 0.5, 1.0, 1.5, 2.0, 3.0, 4.0, 6.0]

test "a format's magnitudes rise from zero to its largest" {
  format = each(Format.all)
  all = magnitudes(format)
  expect all.first() == 0.0 and all.last() == format.largest
  for i in 1..all.size { expect all[i - 1] < all[i] }
}

test "the sign bit negates an element" (code: u8) { expect units(code ^ sign_bit) == -units(code) }
