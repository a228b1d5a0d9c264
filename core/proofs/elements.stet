// Why `quantize` stores each value as the nearest element.
//
// The prover doesn't know which way a double is rounded, but it knows that rounding keeps numbers
// in order. So the build tries the lowest and the highest double that should become each element,
// under each scale, and every double between those two has to go the same way.

part of quantize

// What `quantize` divides a magnitude down to, before it rounds it for one of its two scales.
fn scaled(magnitude: F64, coarse_scale: u8, is_fine: Bool) -> F64 {
  wanted = magnitude * power_of_two(scale_bias + 1 - Int(coarse_scale))
  if is_fine { wanted } else { 0.5 * wanted }
}

fn rounded(magnitude: F64, format: Format) -> F64 {
  nearest_element(magnitude, rounder_for(3 - format.bits), format.largest)
}

fn element_of(rank: Int, format: Format) -> F64 {
  require 0 <= rank < rank_count(format)

  magnitude_of(rank, scale_bias, format)
}

// The last double that stays below a rank, and the first that reaches it.
fn beside_tie(rank: Int, scale: u8, format: Format) -> (F64, F64) {
  require 0 < rank < rank_count(format)

  first = tie_below(rank, scale, format).bits() +% u64(rank % 2)
  (F64.from_bits(first -% 1), F64.from_bits(first))
}

fn tie_goes_right(rank: Int, scale: u8, is_fine: Bool, format: Format) -> Bool {
  require 0 < rank < rank_count(format)

  coarse_scale = u8.of(scale + Int(is_fine)) else return true
  (below, above) = beside_tie(rank, scale, format)
  1e-50 < tie_below(rank, scale, format) < 1e50
    and rounded(scaled(below, coarse_scale, is_fine), format) == element_of(rank - 1, format)
    and rounded(scaled(above, coarse_scale, is_fine), format) == element_of(rank, format)
}

fn try_ties(format: Format) -> Bool {
  every scale in 0..256 {
    every rank in 1..rank_count(format) {
      tie_goes_right(rank, u8(scale), true, format)
        and tie_goes_right(rank, u8(scale), false, format)
    }
  }
}

// A proof can read a constant that the build has worked out, and its type's claim says what that
// shows. The trial is too long for the prover to run by itself.
type TieTrial { has_passed: Bool }
  claim if @has_passed { try_ties(:fp4) and try_ties(:fp6) and try_ties(:fp8) }

const tie_trial = TieTrial { has_passed: try_ties(:fp4) and try_ties(:fp6) and try_ties(:fp8) }

proof fn tried_tie(rank: Int, scale: u8, is_fine: Bool, format: Format) {
  require 0 < rank < rank_count(format)

  claim tie_goes_right(rank, scale, is_fine, format)

  prove tie_trial.has_passed
}

proof fn scaling_keeps_order(low: F64, high: F64, coarse_scale: u8, is_fine: Bool) {
  require 0.0 <= low <= high

  claim 0.0 <= scaled(low, coarse_scale, is_fine) <= scaled(high, coarse_scale, is_fine)
}

// A stretch is a range of elements that are evenly spaced.
table Stretch | start: F64 | end: F64 | widening: F64 {
  low         | 0.0        | 2.0      | 1.0
  middle      | 2.0        | 4.0      | 2.0
  high        | 4.0        | 8.0      | 4.0
}

spec fn stretch_of(magnitude: F64) -> Stretch {
  if magnitude < 2.0 { :low } else if magnitude < 4.0 { :middle } else { :high }
}

fn Stretch.rounder(self, format: Format) -> F64 { rounder_for(3 - format.bits) * @widening }

fn Stretch.round(self, magnitude: F64, format: Format) -> F64 {
  round_by(if magnitude < format.largest { magnitude } else { format.largest }, @rounder(format))
}

fn Stretch.keeps_its_ends(self, format: Format) -> Bool {
  0.0 <= @rounder(format) <= 1e20
    and @round(@start, format) == @start
    and @round(@end, format) == min(@end, format.largest)
}

proof fn stretch_keeps_order(stretch: Stretch, low: F64, high: F64, format: Format) {
  require 0.0 <= low <= high

  claim stretch.keeps_its_ends(format)
  claim stretch.round(low, format) <= stretch.round(high, format)

  prove stretch.keeps_its_ends(format) by { cases stretch, format }
}

proof fn stays_in_stretch(magnitude: F64, format: Format) {
  require magnitude >= 0.0

  spec stretch = stretch_of(magnitude)

  claim identical(rounded(magnitude, format), stretch.round(magnitude, format))
  claim stretch.start <= rounded(magnitude, format) <= min(stretch.end, format.largest)

  stretch_keeps_order(stretch, stretch.start, magnitude, format)
  if magnitude <= stretch.end { stretch_keeps_order(stretch, magnitude, stretch.end, format) }
}

proof fn rounding_keeps_order(low: F64, high: F64, format: Format) {
  require 0.0 <= low <= high

  claim 0.0 <= rounded(low, format) <= rounded(high, format) <= format.largest

  stays_in_stretch(low, format)
  stays_in_stretch(high, format)
  stretch_keeps_order(stretch_of(low), low, high, format)
}

proof fn side_of_tie(value: F64, rank: Int, scale: u8, is_fine: Bool, format: Format) {
  require value.is_finite(), 0 < rank < rank_count(format), scale + Int(is_fine) <= max_scale

  spec element = rounded(scaled(value.abs(), u8(scale + Int(is_fine)), is_fine), format)

  claim if reaches(value, rank, scale, format) {
    element >= element_of(rank, format)
  } else {
    element <= element_of(rank - 1, format)
  }

  coarse_scale = u8(scale + Int(is_fine))
  (below, above) = beside_tie(rank, scale, format)
  tried_tie(rank, scale, is_fine, format)
  (low, high) = if reaches(value, rank, scale, format) {
    (above, value.abs())
  } else {
    (value.abs(), below)
  }

  scaling_keeps_order(low, high, coarse_scale, is_fine)
  rounding_keeps_order(
    scaled(low, coarse_scale, is_fine),
    scaled(high, coarse_scale, is_fine),
    format,
  )
}

proof fn rounds_to_nearest(value: F64, scale: u8, is_fine: Bool, format: Format) {
  require value.is_finite(), scale + Int(is_fine) <= max_scale

  spec wanted = scaled(value.abs(), u8(scale + Int(is_fine)), is_fine)
  spec rank = nearest_rank(value, scale, format)

  claim rounded(wanted, format) == element_of(rank, format)

  rounding_keeps_order(wanted, wanted, format)
  prove element_of(0, format) == 0.0
    and element_of(rank_count(format) - 1, format) == format.largest

  if rank > 0 { side_of_tie(value, rank, scale, is_fine, format) }
  if rank + 1 < rank_count(format) { side_of_tie(value, rank + 1, scale, is_fine, format) }
}

fn is_encoded_right(code: u8) -> Bool {
  element = F64(units(code)) * unit_value(scale_bias)
  0.5 * (2.0 * element) == element
    and 2.0 * element == F64(units(code)) * unit_value(scale_bias + 1)
    and code_of(element, false) == code
    and code_of(element, true) == if code == 0 { 0 } else { Int(code) + 128 }
}

fn try_codes(count: u8) -> Bool {
  code_of(-0.0, false) == code_of(0.0, false)
    and code_of(-0.0, true) == code_of(0.0, true)
    and every code in 0..count { is_encoded_right(code) }
}

type CodeTrial { has_passed: Bool }
  claim if @has_passed { try_codes(128) }

const code_trial = CodeTrial { has_passed: try_codes(128) }

proof fn tried_code(code: u8) {
  claim code >= 128 or is_encoded_right(code)

  prove code_trial.has_passed
}

// The code that `quantize` gives a value under one of its two scales.
fn stored_code(value: F64, coarse_scale: u8, is_fine: Bool, format: Format) -> u8 {
  element = rounded(scaled(value.abs(), coarse_scale, is_fine), format)
  code_of(if is_fine { element } else { 0.5 * (2.0 * element) }, value < 0.0)
}

proof fn equal_magnitudes_have_one_code(a: F64, b: F64, is_negative: Bool) {
  require a == b

  claim code_of(a, is_negative) == code_of(b, is_negative)

  prove code_trial.has_passed

  if a == 0.0 {
    prove identical(a, 0.0) or identical(a, -0.0)
    prove identical(b, 0.0) or identical(b, -0.0)
  }
}

proof fn stores_nearest(value: F64, coarse_scale: u8, is_fine: Bool, format: Format) {
  require value.is_finite(), coarse_scale >= Int(is_fine)

  spec scale = u8(coarse_scale - Int(is_fine))

  claim stored_code(value, coarse_scale, is_fine, format) == nearest_code(value, scale, format)

  rounds_to_nearest(value, scale, is_fine, format)
  tried_code(code_of_rank(nearest_rank(value, scale, format), format))
  element = rounded(scaled(value.abs(), coarse_scale, is_fine), format)
  expected = element_of(nearest_rank(value, scale, format), format)
  equal_magnitudes_have_one_code(0.5 * (2.0 * element), expected, value < 0.0)
}
