// A fixed-point total that's wide enough for the products of any blocks, so that adding never
// rounds.
//
// Each limb stands for 32 bits, but has room for 128. So a term goes in one limb, and the carries
// wait until the total is read. A limb could take 2^64 terms, which is more than memory can supply.

import ./block { power_of_two, scale_bias }
import ./element { unit_exponent }

const limb_bits = 32
const limb_count = 16

// The total's lowest bit is the product of two units under the smallest scale.
const lowest_exponent = 2 * (unit_exponent - scale_bias)

type Limbs = [i128; limb_count]
pub type Accumulator { limbs: Limbs }

// The total, as a multiple of its lowest bit.
pub spec fn Accumulator.value(self) -> Int { value_of(@limbs, limb_count) }

// What the first `count` limbs are worth.
spec fn value_of(limbs: Limbs, count: Int) -> Int {
  if not (0 < count <= limb_count) { return 0 }
  value_of(limbs, count - 1) + limbs[count - 1] * (1 << (limb_bits * (count - 1)))
}

proof fn one_limb_changed(before: Limbs, after: Limbs, at: Int, count: Int) {
  require 0 <= at < limb_count, 0 <= count <= limb_count
  require every i in 0..limb_count { i == at or after[i] == before[i] }

  claim value_of(after, count) - value_of(before, count)
    == if at < count { (after[at] - before[at]) * (1 << (limb_bits * at)) } else { 0 }

  if count > 0 { one_limb_changed(before, after, at, count - 1) }
}

pub fn Accumulator.new() -> Accumulator {
  claim result.value() == 0

  Accumulator { limbs: [0; limb_count] }
}

// Adds a sum of products of units, from two blocks that have these scales.
pub fn Accumulator.add(edit self, sum: i32, left_scale: u8, right_scale: u8) {
  claim @value() == (old self).value() + sum * (1 << (left_scale + right_scale))

  shift = Int(left_scale) + Int(right_scale)
  @limbs[shift / limb_bits] += Int(sum) * (1 << (shift % limb_bits))
  proof one_limb_changed(old @limbs, @limbs, shift / limb_bits, limb_count)
}

// The nearest double to the total, or of two, the even one. Every total is well inside their range.
pub fn Accumulator.rounded(self) -> F64 {
  // After the carries, the total is `top` followed by the digits, in two's complement.
  var digits = [u32(0); limb_count], top = i128(0)
  for i, limb in @limbs {
    digits[i] = u32.wrap(top + limb)
    top = (top + limb) >> limb_bits
  }

  // Move digits into `top` until it has more bits than a double keeps.
  var left = limb_count
  while left > 0 and top.abs() < 1 << 60 {
    left -= 1
    top = top * (1 << limb_bits) + digits[left]
  }

  // The digits that are left can only break a tie, and one low bit does that as well as they would.
  if digits[..left].any(digit => digit != 0) { top |= 1 }
  F64(top) * power_of_two(left * limb_bits + lowest_exponent)
}
