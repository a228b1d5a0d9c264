// A total that's kept in two doubles, and knows how far off it may be.
//
// That's enough to find the nearest double to nearly any total, in a few vector instructions. It
// relies on each operation rounding as IEEE 754 says, in the order written, and none overflowing.

// The true total is high + low + the parts that were dropped, whose magnitudes add up to `lost`.
// It's a `check` so that tests can't make one up. Otherwise the tested claim on `score_group` would
// be tried with a MeanDot whose estimate isn't of its exact total.
pub check Estimate { high: F64, low: F64, lost: F64 }

pub fn Estimate.zero() -> Estimate { Estimate { high: 0.0, low: 0.0, lost: 0.0 } }

pub inline fn Estimate.plus(self, term: F64) -> Estimate {
  (high, error) = two_sum(@high, term)
  (low, dropped) = two_sum(@low, error)
  Estimate { high, low, lost: @lost + dropped.abs() }
}

// The roundings of two numbers that the true total lies between. Rounding keeps their order, so if
// these are equal, they're the nearest double to the total, or of two, the even one.
pub inline fn Estimate.bounds(self) -> (F64, F64) {
  // The margin also covers the rounding of `lost`, and of adding the margin to `low`. An exact
  // estimate has none, or its ties would never be settled.
  margin = if @lost == 0.0 { 0.0 } else { 2.0 * @lost + F64.epsilon() * @low.abs() }
  (@high + (@low - margin), @high + (@low + margin))
}

pub spec fn Estimate.is_sure(self) -> Bool { @bounds().0 == @bounds().1 }

pub spec fn Estimate.rounds_to(self, score: F64) -> Bool {
  @is_sure() and identical(score, @bounds().0)
}

// Knuth's TwoSum, which gives the rounded sum and exactly what the rounding left out.
inline fn two_sum(a: F64, b: F64) -> (F64, F64) {
  sum = a + b
  b_part = sum - a
  (sum, (a - (sum - b_part)) + (b - b_part))
}
