// A fixed-point total that's wide enough for the products of any blocks, so that adding never
// rounds.
//
// Each limb stands for 32 bits, but has room for 128. So a term goes in one limb, and the carries
// wait until the total is read. A limb could take 2^64 terms, which is more than memory can supply.

part proofs/rounding

import ./block { power_of_two, scale_bias }
import ./element { unit_exponent }

const limb_bits = 32
const limb_count = 16

// The most that one term adds to a limb, which is an i32 shifted by under 32 bits.
const largest_term = 1 << 62

// The total's lowest bit is the product of two units under the smallest scale.
const lowest_exponent = 2 * (unit_exponent - scale_bias)

type Limbs = [i128; limb_count]
pub type Accumulator { limbs: Limbs }

// The total, as a multiple of its lowest bit.
pub spec fn Accumulator.value(self) -> Int { value_of(@limbs, limb_count) }

// No limb holds more than this many terms could have put there.
pub spec fn Accumulator.is_within(self, terms: Int) -> Bool {
  every limb in @limbs { -terms * largest_term <= limb <= terms * largest_term }
}

// Adding a term or a carry to the limb can't overflow.
inline fn has_room(limb: i128) -> Bool { -(1 << 126) <= limb < 1 << 126 }

// What the first `count` limbs are worth.
spec fn value_of(limbs: Limbs, count: Int) -> Int {
  if not (0 < count <= limb_count) { return 0 }
  value_of(limbs, count - 1) + limbs[count - 1] * (1 << (limb_bits * (count - 1)))
}

proof fn one_limb_changed(before: Limbs, after: Limbs, at: Int, count: Int) {
  require 0 <= at < limb_count, 0 <= count <= limb_count
  require every i in 0..limb_count { i == at or after[i] == before[i] }

  claim value_of(after, count) - value_of(before, count)
    == if at < count { (after[at] - before[at]) * (1 << (limb_bits * at)) } else { 0 }

  if count > 0 { one_limb_changed(before, after, at, count - 1) }
}

pub fn Accumulator.new() -> Accumulator {
  claim result.value() == 0 and result.is_within(0)

  Accumulator { limbs: [0; limb_count] }
}

// Adds a sum of products of units, from two blocks that have these scales.
pub fn Accumulator.add(edit self, sum: i32, left_scale: u8, right_scale: u8) {
  require has_room(@limbs[limb_for(left_scale, right_scale)])

  claim never panics
  claim @value() == (old self).value() + sum * (1 << (left_scale + right_scale))
  claim every i, limb in @limbs { -largest_term <= limb - (old @limbs)[i] <= largest_term }

  at = limb_for(left_scale, right_scale)
  term = Int(sum) * (1 << ((Int(left_scale) + Int(right_scale)) % limb_bits))
  @limbs[at] += term
  proof one_limb_changed(old @limbs, @limbs, at, limb_count)
}

inline fn limb_for(left_scale: u8, right_scale: u8) -> Int {
  (Int(left_scale) + Int(right_scale)) / limb_bits
}

// The double for a total, which is a multiple of 2^-264. Only the conversion rounds, and
// `shortening_keeps_the_nearest` shows that it rounds as it would with the whole total.
pub spec fn to_double(total: Int) -> F64 {
  opaque

  dropped = spare_bits(total, limb_count)
  kept = i128.of(shortened(total, dropped)) else return F64.infinity()  // No limbs hold so much.
  F64(kept) * power_of_two(dropped - 264)
}

// How many bits a total can drop and still have over 60, in whole limbs and at most `limbs` of
// them.
spec fn spare_bits(total: Int, limbs: Int) -> Int {
  require limbs >= 0

  claim 0 <= result <= limb_bits * limbs
  claim result == 0 or total.floor_div(1 << result).abs() >= 1 << 60

  bits = limb_bits * limbs
  if limbs == 0 or total.floor_div(1 << bits).abs() >= 1 << 60 { return bits }
  spare_bits(total, limbs - 1)
}

// Drops a total's low bits, and makes it odd if any of them was set.
spec fn shortened(total: Int, dropped: Int) -> Int {
  require dropped >= 0

  kept = total.floor_div(1 << dropped)
  if total != kept * (1 << dropped) and kept % 2 == 0 { kept + 1 } else { kept }
}

// Rounding the number to a double's 53 bits, with ties to even, gives significand × 2^exponent.
spec fn rounds_to(number: Int, significand: Int, exponent: Int) -> Bool {
  require exponent >= 0

  step = 1 << exponent
  distance = (number - significand * step).abs()
  number.abs() < (1 << 53) * step
    and (exponent == 0 or number.abs() >= (1 << 52) * step)
    and (2 * distance < step or (2 * distance == step and significand % 2 == 0))
}

// A total is never rounded twice.
pub proof fn shortening_keeps_the_nearest(total: Int, significand: Int, exponent: Int) {
  spec dropped = spare_bits(total, limb_count)

  require exponent >= 0, rounds_to(shortened(total, dropped), significand, exponent)

  claim rounds_to(total, significand, exponent + dropped)

  if dropped > 0 {
    long_total_rounds_alike(total, dropped, significand, exponent)
  }
}

// The nearest double to the total, or of two, the even one. Every total is well inside their range.
pub fn Accumulator.rounded(self) -> F64 {
  require every limb in @limbs { has_room(limb) }

  claim never panics
  claim identical(result, to_double(@value()))

  // After the carries, the total is `top` followed by the digits, in two's complement.
  var digits = [u32(0); limb_count], top = i128(0)
  for i, limb in @limbs {
    // The digits so far and the carry are worth what their limbs were.
    invariant value_of(@limbs, i) == top * (1 << (limb_bits * i)) + digits_value(digits, i)
    invariant -(1 << 96) <= top <= 1 << 96

    spec (before, carry) = (digits, top)
    digits[i] = u32.wrap(top + limb)
    top = (top + limb) >> limb_bits
    proof carried(@limbs, before, digits, i, carry, top)
  }

  // Move digits into `top` until it has more bits than a double keeps.
  var left = limb_count
  while left > 0 and top.abs() < 1 << 60 {
    invariant @value() == top * (1 << (limb_bits * left)) + digits_value(digits, left)
    invariant spare_bits(@value(), limb_count) == spare_bits(@value(), left)

    proof split_at(@value(), top, digits, left)
    left -= 1
    top = top * (1 << limb_bits) + digits[left]
  }

  proof split_at(@value(), top, digits, left)

  // The digits that are left can only break a tie, and one low bit does that as well as they would.
  if digits[..left].any(digit => digit != 0) { top = 2 * (top >> 1) + 1 }
  prove spare_bits(@value(), limb_count) == limb_bits * left
  prove top == shortened(@value(), limb_bits * left)
  F64(top) * power_of_two(left * limb_bits + lowest_exponent)
}
