// Why `unclipped_scale` can go by the bits of a block's largest magnitude.

part of quantize

fn bits_of_largest(scale: u8, format: Format) -> Int {
  Int(format.largest.bits()) + (Int(scale) - 127) * (1 << 52)
}

// The prover doesn't know the bits of a product, so it runs this to try every case.
fn all_bits_are_right() -> Bool {
  every _, format in Format.all {
    every scale in 0..256 {
      (format.largest * power_of_two(scale - 127)).bits() == bits_of_largest(u8(scale), format)
    }
  }
}

proof fn clipping_goes_by_bits(scale: u8, values: Doubles, format: Format) {
  claim clips_nothing(scale, values, format)
    == every value in values { value.abs().bits() <= bits_of_largest(scale, format) }

  prove all_bits_are_right()
  prove largest_under(scale, format).bits() == bits_of_largest(scale, format)
}
