// A fixed-point total that's wide enough for the products of any blocks, so that adding never
// rounds.
//
// Each limb stands for 32 bits, but has room for 128. So a term goes in one limb, and the carries
// wait until the total is read. A limb could take 2^64 terms, which is more than memory can supply.

import ./block { power_of_two, scale_bias }
import ./element { unit_exponent }

const limb_bits = 32
const limb_count = 16

// The total's lowest bit is the product of two units under the smallest scale.
const lowest_exponent = 2 * (unit_exponent - scale_bias)

pub type Accumulator { limbs: [i128; limb_count] }

pub fn Accumulator.new() -> Accumulator { Accumulator { limbs: [0; limb_count] } }

// Adds a sum of products of units, from two blocks that have these scales.
pub fn Accumulator.add(edit self, sum: i32, left_scale: u8, right_scale: u8) {
  shift = Int(left_scale) + Int(right_scale)
  @limbs[shift / limb_bits] += Int(sum) * (1 << (shift % limb_bits))
}

// The nearest double to the total, or of two, the even one. Every total is well inside their range.
pub fn Accumulator.rounded(self) -> F64 {
  // After the carries, the total is `top` followed by the digits, in two's complement.
  var digits = [u32(0); limb_count], top = i128(0)
  for i, limb in @limbs {
    digits[i] = u32.wrap(top + limb)
    top = (top + limb) >> limb_bits
  }

  // Move digits into `top` until it has more bits than a double keeps.
  var left = limb_count
  while left > 0 and top.abs() < 1 << 60 {
    left -= 1
    top = top * (1 << limb_bits) + digits[left]
  }

  // The digits that are left can only break a tie, and one low bit does that as well as they would.
  if digits[..left].any(digit => digit != 0) { top |= 1 }
  F64(top) * power_of_two(left * limb_bits + lowest_exponent)
}
