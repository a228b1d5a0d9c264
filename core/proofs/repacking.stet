// Why values that one scale can hold exactly are stored exactly, whichever scale they get.
//
// The next scale down holds them too, unless it clips one. So one of the two scales that are tried
// has no error. If the other changes any value, it's off by at least a unit, and so it loses.

part of quantize

// What `quantize` would store for a magnitude, in units.
fn stored_units(magnitude: F64, coarse_scale: u8, is_fine: Bool, format: Format) -> F64 {
  F64(units(stored_code(magnitude, coarse_scale, is_fine, format)))
}

// If the magnitude is kept, its error is zero, and otherwise it's nowhere near zero.
fn is_clear_cut(error: F64, is_kept: Bool) -> Bool {
  if is_kept { error == 0.0 } else { 0.01 <= error <= 16.0 }
}

// Tries a magnitude that `scale` holds, when the coarse scale is that one.
fn magnitude_repacks(magnitude: F64, scale: u8, is_fine: Bool, format: Format) -> Bool {
  coarse_scale = max(scale, 1)
  tried = coarse_scale - u8(is_fine)
  stored = stored_units(magnitude, coarse_scale, is_fine, format)
  is_kept = magnitude == stored * unit_value(tried)
  error = scaled(magnitude, coarse_scale, true) - stored * unit_value(128 - u8(is_fine))
  magnitude.is_finite()
    and magnitude <= format.largest * power_of_two(Int(scale) - 127)
    and is_clear_cut(error.abs(), is_kept)
    and (is_kept or tried > scale or magnitude > format.largest * power_of_two(Int(tried) - 127))
}

fn rank_repacks(rank: Int, scale: u8, format: Format) -> Bool {
  require 0 <= rank < rank_count(format)

  magnitude = magnitude_of(rank, scale, format)
  (if rank == 0 { magnitude == 0.0 } else { magnitude > 0.0 })
    and F64(-units(code_of_rank(rank, format))) * unit_value(scale) == -magnitude
    and magnitude_repacks(magnitude.abs(), scale, true, format)
    and magnitude_repacks(magnitude.abs(), scale, false, format)
}

fn try_repacking(format: Format) -> Bool {
  every scale in 0..256 {
    every rank in 0..rank_count(format) { rank_repacks(rank, u8(scale), format) }
  }
}

type RepackingTrial { has_passed: Bool }
  claim if @has_passed {
    try_repacking(:fp4) and try_repacking(:fp6) and try_repacking(:fp8)
  }

const repacking_trial = RepackingTrial {
  has_passed: try_repacking(:fp4) and try_repacking(:fp6) and try_repacking(:fp8),
}

proof fn tried_rank(rank: Int, scale: u8, format: Format) {
  require 0 <= rank < rank_count(format)

  claim rank_repacks(rank, scale, format)

  prove repacking_trial.has_passed
}

proof fn tried_magnitude(value: F64, rank: Int, scale: u8, is_fine: Bool, format: Format) {
  require 0 <= rank < rank_count(format), value.abs() == magnitude_of(rank, scale, format)

  claim magnitude_repacks(value.abs(), scale, is_fine, format)

  tried_rank(rank, scale, format)
}

proof fn stores_nearest_units(value: F64, coarse_scale: u8, is_fine: Bool, format: Format) {
  require value.is_finite(), coarse_scale >= 1

  spec rank = nearest_rank(value, coarse_scale - u8(is_fine), format)

  claim stored_code(value.abs(), coarse_scale, is_fine, format) == code_of_rank(rank, format)

  stores_nearest(value.abs(), coarse_scale, is_fine, format)
}

// What the trial shows, in the claims' terms.
proof fn value_repacks(value: F64, rank: Int, scale: u8, is_fine: Bool, format: Format) {
  require 0 <= rank < rank_count(format), value.abs() == magnitude_of(rank, scale, format)

  spec fine_scale = max(scale, 1) - 1
  spec tried = max(scale, 1) - u8(is_fine)

  claim value.abs() <= largest_under(scale, format)
  claim is_clear_cut(error_of(value, tried, fine_scale, format), is_held(value, tried, format))
  claim if tried <= scale and value.abs() <= largest_under(tried, format) {
    is_held(value, tried, format)
  }

  tried_magnitude(value, rank, scale, is_fine, format)
  stores_nearest_units(value, max(scale, 1), is_fine, format)
}

proof fn larger_scale_clips_less(value: F64, scale: u8, larger: u8, format: Format) {
  require scale <= larger, value.abs() <= largest_under(scale, format)

  claim value.abs() <= largest_under(larger, format)

  prove all_bits_are_right()
  prove largest_under(larger, format).bits() == bits_of_largest(larger, format)
}

// A code is worth its rank's magnitude, with its sign.
proof fn signed_magnitude(code: u8, rank: Int, scale: u8, format: Format) {
  require 0 <= rank < rank_count(format), code % 128 == code_of_rank(rank, format)

  spec magnitude = magnitude_of(rank, scale, format)

  claim if code % 128 == 0 { magnitude == 0.0 } else { magnitude > 0.0 }
  claim value_of(code, scale) == if code >= 128 { -magnitude } else { magnitude }

  tried_rank(rank, scale, format)
}

pub proof fn decoded_value_is_held(value: F64, code: u8, scale: u8, format: Format) {
  require is_in_format(code, format)
  require identical(value, value_of(code, scale)) or (code == 0 and value == 0.0)

  claim is_held(value, scale, format) and is_storable(value, format)

  rank = Int(code % 128) >> (8 - format.bits)
  signed_magnitude(code, rank, scale, format)
  value_repacks(value, rank, scale, scale == 0, format)
  larger_scale_clips_less(value, scale, 255, format)
}

pub proof fn held_value_is_kept(value: F64, scale: u8, format: Format) {
  require is_held(value, scale, format)

  claim value_of(nearest_code(value, scale, format), scale) == value

  signed_magnitude(
    nearest_code(value, scale, format),
    nearest_rank(value, scale, format),
    scale,
    format,
  )
}

// The squared error is zero if every value is kept, and otherwise it's nowhere near zero.
proof fn total_is_clear_cut(values: Doubles, count: Int, scale: u8, base: u8, format: Format) {
  require 0 <= count <= block_size, base <= scale <= base + 1
  require every i in 0..block_size {
    is_clear_cut(error_of(values[i], scale, base, format), is_held(values[i], scale, format))
  }

  spec sum = squared_error(values, count, scale, base, format)

  claim 0.0 <= sum <= F64(300 * count)
  claim if every i in 0..count { is_held(values[i], scale, format) } {
    sum == 0.0
  } else {
    sum >= 1e-5
  }

  if count > 0 {
    last = count - 1
    total_is_clear_cut(values, last, scale, base, format)
    one_more_square(
      squared_error(values, last, scale, base, format),
      error_of(values[last], scale, base, format),
      last,
    )
  }
}

proof fn one_more_square(sum: F64, error: F64, count: Int) {
  require 0 <= count < block_size, 0.0 <= sum <= F64(300 * count), 0.0 <= error <= 16.0

  spec next = sum + error * error

  claim sum <= next <= F64(300 * (count + 1))
  claim if error == 0.0 { next == sum }
  claim if error >= 0.01 { next >= 1e-5 }
}

// The case where no lower scale could hold the values.
proof fn exact_scale_wins(values: Doubles, scale: u8, chosen: u8, format: Format) {
  require are_held(values, scale, format),
    is_better_of_two(chosen, max(scale, 1) - 1, values, format)

  claim are_held(values, chosen, format)

  errors_are_clear_cut(values, scale, true, format)
  errors_are_clear_cut(values, scale, false, format)
}

proof fn errors_are_clear_cut(values: Doubles, scale: u8, is_fine: Bool, format: Format) {
  require are_held(values, scale, format)

  spec fine_scale = max(scale, 1) - 1
  spec tried = max(scale, 1) - u8(is_fine)
  spec sum = squared_error(values, block_size, tried, fine_scale, format)

  claim if are_held(values, tried, format) { sum == 0.0 } else { 1e-5 <= sum <= 1e4 }

  prove every i in 0..block_size {
    is_clear_cut(error_of(values[i], tried, fine_scale, format), is_held(values[i], tried, format))
  } by {
    value_repacks(values[i], nearest_rank(values[i], scale, format), scale, is_fine, format)
  }

  total_is_clear_cut(values, block_size, tried, fine_scale, format)
}

proof fn better_scale_holds_them(values: Doubles, scale: u8, fine: u8, chosen: u8, format: Format) {
  require are_held(values, scale, format), is_coarse_scale(fine + 1, values, format)
  require is_better_of_two(chosen, fine, values, format)
  decreases scale

  claim are_held(values, chosen, format)

  prove every value in values { value.abs() <= largest_under(max(scale, 1), format) } by {
    value_repacks(value, nearest_rank(value, scale, format), scale, true, format)
    larger_scale_clips_less(value, scale, max(scale, 1), format)
  }

  if max(scale, 1) == fine + 1 {
    exact_scale_wins(values, scale, chosen, format)
  } else {
    prove every value in values { is_held(value, scale - 1, format) } by {
      value_repacks(value, nearest_rank(value, scale, format), scale, true, format)
    }

    better_scale_holds_them(values, scale - 1, fine, chosen, format)
  }
}

pub proof fn best_scale_holds_them(values: Doubles, scale: u8, chosen: u8, format: Format) {
  require are_held(values, scale, format), is_best_tried(chosen, values, format)

  claim are_held(values, chosen, format)

  prove every fine in 0..255 {
    if is_coarse_scale(fine + 1, values, format)
        and is_better_of_two(chosen, u8(fine), values, format) {
      are_held(values, chosen, format)
    }
  } by {
    better_scale_holds_them(values, scale, u8(fine), chosen, format)
  }
}

spec fn are_held(values: Doubles, scale: u8, format: Format) -> Bool {
  every value in values { is_held(value, scale, format) }
}
