// Why `unclipped_scale` can go by the bits of a block's largest magnitude.

part of quantize

fn bits_of_largest(scale: u8, format: Format) -> Int {
  Int(format.largest.bits()) + (Int(scale) - 127) * (1 << 52)
}

// The prover doesn't know the bits of a product, so the build tries every case.
const has_right_bits: Bool = check_bits()

fn check_bits() -> Bool {
  every _, format in Format.all {
    every scale in 0..256 {
      (format.largest * power_of_two(scale - 127)).bits() == bits_of_largest(u8(scale), format)
    }
  }
}

proof fn clipping_goes_by_bits(scale: u8, values: Doubles, format: Format) {
  claim clips_nothing(scale, values, format)
    == every value in values { value.abs().bits() <= bits_of_largest(scale, format) }

  prove has_right_bits
  prove check_bits()
  prove largest_under(scale, format).bits() == bits_of_largest(scale, format)
}
