// What it means to store a value as the nearest that its block can hold. Only claims use this.
//
// A format's magnitudes are numbered from zero up, and that number is called a rank.

import ./block { power_of_two, unit_value }
import ./element { Format, is_in_format, units }

pub fn rank_count(format: Format) -> Int { 1 << (format.bits - 1) }

pub fn code_of_rank(rank: Int, format: Format) -> u8 {
  require 0 <= rank < rank_count(format)

  u8(rank << (8 - format.bits))
}

pub fn magnitude_of(rank: Int, scale: u8, format: Format) -> F64 {
  require 0 <= rank < rank_count(format)

  F64(units(code_of_rank(rank, format))) * unit_value(scale)
}

// The point halfway between a magnitude and the one below it, which a double holds exactly.
pub fn tie_below(rank: Int, scale: u8, format: Format) -> F64 {
  require 0 < rank < rank_count(format)

  (magnitude_of(rank - 1, scale, format) + magnitude_of(rank, scale, format)) / 2.0
}

// The value is nearer to this rank than to the one below it, or it's a tie and this rank is even.
pub spec fn reaches(value: F64, rank: Int, scale: u8, format: Format) -> Bool {
  require 0 <= rank < rank_count(format)

  if rank == 0 { return true }
  tie = tie_below(rank, scale, format)
  value.abs() > tie or (value.abs() == tie and rank % 2 == 0)
}

// The highest of the first `count` ranks that the value reaches.
spec fn highest_reached(value: F64, count: Int, scale: u8, format: Format) -> Int {
  require 0 < count <= rank_count(format)

  claim 0 <= result < count and reaches(value, result, scale, format)
  claim result + 1 == count or not reaches(value, result + 1, scale, format)

  if reaches(value, count - 1, scale, format) { return count - 1 }
  highest_reached(value, count - 1, scale, format)
}

pub spec fn nearest_rank(value: F64, scale: u8, format: Format) -> Int {
  highest_reached(value.abs(), rank_count(format), scale, format)
}

// The scale can hold the value exactly.
pub spec fn is_held(value: F64, scale: u8, format: Format) -> Bool {
  value.abs() == magnitude_of(nearest_rank(value, scale, format), scale, format)
}

// Zero has no sign.
pub spec fn nearest_code(value: F64, scale: u8, format: Format) -> u8 {
  claim is_in_format(result, format)

  code = code_of_rank(nearest_rank(value, scale, format), format)
  if value < 0.0 and code != 0 { u8(code + 128) } else { code }
}

pub proof fn zero_stays_zero(scale: u8, format: Format) {
  claim nearest_code(0.0, scale, format) == 0

  rank = nearest_rank(0.0, scale, format)
  prove 1e-45 < unit_value(scale) < 1e45
  if rank > 0 { prove tie_below(rank, scale, format) > 0.0 }
}

// How far a value is from what a scale stores, divided by the power of two of the scale `base`.
pub spec fn error_of(value: F64, scale: u8, base: u8, format: Format) -> F64 {
  require base <= scale <= base + 1

  stored = magnitude_of(nearest_rank(value, scale, format), u8(127 + scale - base), format)
  (value.abs() * power_of_two(127 - base) - stored).abs()
}

// The squared error of the first `count` values. It's added up in doubles, so it's slightly off.
pub spec fn squared_error(values: [F64], count: Int, scale: u8, base: u8, format: Format) -> F64 {
  require 0 <= count <= values.size, base <= scale <= base + 1

  if count == 0 { return 0.0 }
  error = error_of(values[count - 1], scale, base, format)
  squared_error(values, count - 1, scale, base, format) + error * error
}
