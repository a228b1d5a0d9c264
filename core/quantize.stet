// Turns 32 doubles into a block, and chooses its scale.
//
// Two scales are tried. The coarse one is the smallest that clips nothing. The fine one is half of
// that, so it clips the largest values and loses less of the small ones. No other scale could win.
// A larger one can hold nothing in the coarse one's range that the coarse one can't, and a smaller
// one clips more off the largest value than the other 31 could gain.

part proofs/clipping, proofs/elements, proofs/errors, proofs/repacking

import ./block { Block, block_size, power_of_two, scale_bias, unit_value, value_of }
import ./element { Format, defined_units, is_in_format, sign_bit, units }
import ./nearest {
  code_of_rank, error_of, is_held, magnitude_of, nearest_code, nearest_rank, rank_count, reaches,
  squared_error, tie_below,
}

pub type Doubles = [F64; block_size]

const max_scale = 255
const fraction_bits_of_double = 52

// This is false of NaN and the infinities.
pub spec fn is_storable(value: F64, format: Format) -> Bool {
  value.abs() <= format.largest * power_of_two(128)
}

spec fn is_coarse_scale(scale: Int, values: Doubles, format: Format) -> Bool {
  1 <= scale <= 255
    and clips_nothing(scale, values, format)
    and every lower in 1..scale { not clips_nothing(lower, values, format) }
}

// The scale is one of the two that are tried, and the other doesn't have less squared error. The
// prover takes the worst case of each rounding, so this allows 1e-8 of the fine scale's power
// of two, squared. Closer calls are tested against exact integers.
pub spec fn is_best_tried(scale: u8, values: Doubles, format: Format) -> Bool {
  opaque

  any fine in 0..255 {
    is_coarse_scale(fine + 1, values, format) and is_better_of_two(scale, u8(fine), values, format)
  }
}

spec fn is_better_of_two(scale: u8, fine: u8, values: Doubles, format: Format) -> Bool {
  require fine < 255

  fine_error = squared_error(values, block_size, fine, fine, format)
  coarse_error = squared_error(values, block_size, fine + 1, fine, format)
  (scale == fine and fine_error - coarse_error <= 1e-8)
    or (scale == fine + 1 and coarse_error - fine_error <= 1e-8)
}

// Returns none if a value isn't finite, or is beyond the format's limit.
pub simd fn quantize(values: Doubles, format: Format) -> Block? {
  claim (result is not none) == every value in values { is_storable(value, format) }
  claim if result is some(block) {
    every i in 0..block_size {
      block.codes[i] == nearest_code(values[i], block.scale, format)
    }
  }

  claim if result is some(block) { is_best_tried(block.scale, values, format) }

  coarse_scale = try unclipped_scale(values, format)
  prove largest_under(255, format) < 1e40  // So every value is finite.

  // All three are magnitudes, divided by the fine scale's power of two. That only rounds a value
  // that's so small that both scales store it as zero.
  var wanted = [0.0; block_size], fine = [0.0; block_size], coarse = [0.0; block_size]
  factor = power_of_two(scale_bias + 1 - Int(coarse_scale))
  rounder = rounder_for(3 - format.bits)
  largest = format.largest
  for i in 0..block_size {
    wanted[i] = values[i].abs() * factor
    fine[i] = nearest_element(wanted[i], rounder, largest)
    coarse[i] = 2.0 * nearest_element(0.5 * wanted[i], rounder, largest)
  }

  // A tie has to go to the fine scale, or repacking could choose another scale for the same values.
  excess = excess_error(wanted, coarse, fine)
  is_fine = excess >= 0.0
  proof chooses_better_scale(values, coarse_scale, wanted, coarse, fine, excess, format)
  prove is_best_tried(u8(coarse_scale - Int(is_fine)), values, format)

  var codes = [u8(0); block_size]
  for i in 0..block_size {
    codes[i] = code_of(if is_fine { fine[i] } else { 0.5 * coarse[i] }, values[i] < 0.0)
  }

  prove every i in 0..block_size {
    codes[i] == nearest_code(values[i], u8(coarse_scale - Int(is_fine)), format)
  } by {
    stores_nearest(values[i], coarse_scale, is_fine, format)
  }

  Block { scale: if is_fine { coarse_scale - 1 } else { coarse_scale }, codes }
}

// The largest magnitude that a format can store.
pub fn limit(format: Format) -> F64 { format.largest * power_of_two(max_scale - scale_bias) }

spec fn largest_under(scale: Int, format: Format) -> F64 {
  require 0 <= scale <= 255

  format.largest * power_of_two(scale - 127)
}

spec fn clips_nothing(scale: Int, values: Doubles, format: Format) -> Bool {
  require 0 <= scale <= 255

  every value in values { value.abs() <= largest_under(scale, format) }
}

// The smallest scale that clips nothing. It's at least 1, so that there's a finer one to try.
inline fn unclipped_scale(values: Doubles, format: Format) -> u8? {
  claim result != 0
  claim every scale in 1..=255 {
    clips_nothing(scale, values, format) == (result is some(smallest) and scale >= smallest)
  } by {
    clipping_goes_by_bits(u8(scale), values, format)
  }

  // A magnitude's bits sort as it does, with infinity and NaN last, and doubling adds 2^52 to them.
  var highest = 0
  for i in 0..block_size { highest = max(highest, Int.wrap(values[i].abs().bits())) }
  doublings = (highest - Int(format.largest.bits())).ceil_div(1 << fraction_bits_of_double)
  u8.of(max(scale_bias + doublings, 1))
}

// A double whose last bit is worth 2^exponent, for round_by.
inline fn rounder_for(exponent: Int) -> F64 { power_of_two(exponent + fraction_bits_of_double) }

// Rounds a small magnitude to a multiple of the rounder's last bit, and a tie to the even one.
inline fn round_by(magnitude: F64, rounder: F64) -> F64 { (magnitude + rounder) - rounder }

// The rounder is for the gap between the elements below 2. That gap doubles at 2, and again at 4.
inline fn nearest_element(magnitude: F64, rounder: F64, largest: F64) -> F64 {
  widening = if magnitude < 2.0 { 1.0 } else if magnitude < 4.0 { 2.0 } else { 4.0 }
  round_by(if magnitude < largest { magnitude } else { largest }, rounder * widening)
}

// The squared error of `coarse` less that of `fine`. Its sign is exact, however close they are.
//
// Each value adds (coarse - fine) × (coarse + fine - 2 × wanted). That's zero unless wanted is over
// 2^-6, which makes it a multiple of 2^-58, and it's always under 16. So with wanted split at
// 2^-28, the high parts' total fits in 46 bits and the low parts' in 43. Only the last subtraction
// rounds.
inline fn excess_error(wanted: Doubles, coarse: Doubles, fine: Doubles) -> F64 {
  claim is_excess(result, wanted, coarse, fine)

  var high_terms = [0.0; block_size], low_terms = [0.0; block_size]
  for i in 0..block_size {
    high = round_by(wanted[i], rounder_for(-28))
    gap = coarse[i] - fine[i]
    high_terms[i] = gap * (coarse[i] + fine[i] - 2.0 * high)
    low_terms[i] = gap * 2.0 * (wanted[i] - high)
  }

  proof if every i in 0..block_size { are_scaled(wanted[i], coarse[i], fine[i]) } {
    prove every i in 0..block_size {
      is_split(
        high_terms[i],
        low_terms[i],
        square(wanted[i], coarse[i]),
        square(wanted[i], fine[i]),
      )
    } by {
      splits_the_difference(wanted[i], coarse[i], fine[i])
    }

    totals_differ_alike(high_terms, low_terms, wanted, coarse, fine, block_size)
  }

  total(high_terms) - total(low_terms)
}

// Adds in eight lanes, so that each addition needn't wait for the one before it.
inline fn total(terms: Doubles) -> F64 {
  claim if every term in terms { term.abs() <= 600.0 } {
    (result - plain_total(terms, block_size)).abs() <= 1e-10
  } by {
    unfold plain_total(terms, block_size) 33
  }

  var sums = [0.0; 8]
  for i in 0..8 {
    sums[i] = (terms[i] + terms[i + 8]) + (terms[i + 16] + terms[i + 24])
  }

  ((sums[0] + sums[1]) + (sums[2] + sums[3])) + ((sums[4] + sums[5]) + (sums[6] + sums[7]))
}

// Undoes element.units, for a magnitude that's exactly an element. Zero never gets a sign.
inline fn code_of(magnitude: F64, is_negative: Bool) -> u8 {
  position = if magnitude < 2.0 {
    32.0 * magnitude
  } else if magnitude < 4.0 {
    16.0 * magnitude + 32.0
  } else {
    8.0 * magnitude + 64.0
  }

  code = if is_negative & (magnitude > 0.0) { position + F64(sign_bit) } else { position }

  // This leaves the code in the low bits. AVX2 has no instruction to convert a double to an Int.
  u8.wrap((code + rounder_for(0)).bits())
}
