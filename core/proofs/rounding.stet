// Lemmas for `Accumulator.rounded`.

part of accumulator

type Digits = [u32; limb_count]

// What the first `count` digits are worth.
spec fn digits_value(digits: Digits, count: Int) -> Int {
  require 0 <= count <= limb_count

  claim 0 <= result < 1 << (limb_bits * count) by { cases count }
  claim (result == 0) == every i in 0..count { digits[i] == 0 }

  if count == 0 { return 0 }
  digits_value(digits, count - 1) + digits[count - 1] * (1 << (limb_bits * (count - 1)))
}

// Carrying out of one more limb leaves the total as it was.
proof fn carried(limbs: Limbs, before: Digits, after: Digits, at: Int, carry: Int, next: Int) {
  require 0 <= at < limb_count, every i in 0..at { after[i] == before[i] }
  require value_of(limbs, at) == carry * (1 << (limb_bits * at)) + digits_value(before, at)
  require carry + limbs[at] == next * (1 << limb_bits) + after[at]

  claim value_of(limbs, at + 1)
    == next * (1 << (limb_bits * (at + 1))) + digits_value(after, at + 1)
}

// A total that's `top` followed by `count` digits has `top` as its high part, and the next digit
// can be moved there.
proof fn split_at(total: Int, top: Int, digits: Digits, count: Int) {
  require 0 <= count <= limb_count
  require total == top * (1 << (limb_bits * count)) + digits_value(digits, count)

  claim top == total.floor_div(1 << (limb_bits * count))
  claim if count > 0 {
    longer = top * (1 << limb_bits) + digits[count - 1]
    total == longer * (1 << (limb_bits * (count - 1))) + digits_value(digits, count - 1)
  }
}

// Shortening never takes a total to an even number, or past one.
proof fn same_side(total: Int, dropped: Int, half: Int) {
  require dropped >= 0

  claim (shortened(total, dropped) < 2 * half) == (total < 2 * half * (1 << dropped))
  claim (shortened(total, dropped) > 2 * half) == (total > 2 * half * (1 << dropped))
}

// With 60 bits kept, every tie is an even number, and so is each point where the step doubles.
proof fn long_total_rounds_alike(total: Int, dropped: Int, significand: Int, exponent: Int) {
  require dropped > 0, total.floor_div(1 << dropped).abs() >= 1 << 60
  require exponent >= 0, rounds_to(shortened(total, dropped), significand, exponent)

  claim rounds_to(total, significand, exponent + dropped)

  // A double keeps at most 53 of those bits.
  prove exponent >= 2

  quarter = 1 << (exponent - 2)
  same_side(total, dropped, (2 * significand - 1) * quarter)
  same_side(total, dropped, (2 * significand + 1) * quarter)

  // The ends of the range that has this step, for either sign.
  same_side(total, dropped, (1 << 53) * quarter)
  same_side(total, dropped, -(1 << 53) * quarter)
  same_side(total, dropped, (1 << 54) * quarter)
  same_side(total, dropped, -(1 << 54) * quarter)
}
