// The tiny floats themselves. An element is one of them, before its block's scale is applied.
//
// Every format has a sign, two exponent bits and a fraction:
//
//   fp4   s ee f
//   fp6   s ee fff
//   fp8   s ee fffff
//
// The magnitude is 0.f if ee is 0, and otherwise 1.f × 2^(ee - 1). There's no infinity or NaN.
//
// Adding zeros to a fraction doesn't change it, so the rest of the package handles an element of
// any format as its fp8 byte, which is called its code.

// `largest` is the format's largest element.
pub table Format | bits: Size | largest: F64 {
  fp4            | 4          | 6.0
  fp6            | 6          | 7.5
  fp8            | 8          | 7.875
}

// Every element is a whole number of units, each of 2^unit_exponent.
pub const unit_exponent = -5
pub const max_units = 252
pub const sign_bit: u8 = 0x80

pub type Units = Int where -max_units <= it <= max_units

// The code is one of the format's, so the bits that the format lacks are zero.
pub spec fn is_in_format(code: u8, format: Format) -> Bool {
  match format {
    :fp4 => code % 16 == 0
    :fp6 => code % 4 == 0
    :fp8 => true
  }
}

pub fn units(code: u8) -> Units {
  claim result == defined_units(code)

  // Elements are 1, 2 or 4 units apart, so they lie on three lines, and the highest one applies.
  position = Int(code & ~sign_bit)
  magnitude = max(position, max(2 * position - 64, 4 * position - 256))
  if code >= sign_bit { -magnitude } else { magnitude }
}

// The definition at the top of this file, field by field.
pub spec fn defined_units(code: u8) -> Int {
  sign = if code / 128 == 1 { -1 } else { 1 }
  fraction = Int(code % 32)
  match code / 32 % 4 {
    0 => sign * fraction
    1 => sign * (32 + fraction)
    2 => sign * (32 + fraction) * 2
    else => sign * (32 + fraction) * 4
  }
}
