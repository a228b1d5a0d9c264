// A dot product as a list of terms, one for each pair of blocks. Only claims use this.

import ./accumulator { to_double }
import ./block { Block, block_size, bytes_of_block, codes_of, packed_size, unit_value }
import ./element { Format }
import ./estimate { Estimate }
import ./products { defined_sum }

// The sum of the products of two blocks' units, and their scales.
pub spec data Term { sum: i32, left_scale: u8, right_scale: u8 }

pub spec fn term_of(left: Block, right: [u8]) -> Term {
  require right.size > 0

  Term {
    sum: i32(defined_sum(left.codes, codes_of(right), block_size)),
    left_scale: left.scale,
    right_scale: right[0],
  }
}

pub spec fn terms_of(query: [Block], packed: [u8], format: Format) -> [Term] {
  opaque

  require packed.size == query.size * packed_size(format)

  claim result.size == query.size
  claim every i, term in result { term == term_of(query[i], bytes_of_block(packed, i, format)) }

  range_list(0, query.size).map(i => term_of(query[i], bytes_of_block(packed, i, format)))
}

// The total of the first `count` terms, in integers of any size, as a multiple of 2^-264.
pub spec fn exact_total(terms: [Term], count: Int) -> Int {
  last = terms.get(count - 1) else return 0
  exact_total(terms, count - 1) + last.sum * (1 << (last.left_scale + last.right_scale))
}

// A double holds both of these exactly, since the unit is a power of two and the sum is small.
pub spec fn Term.unit(self) -> F64 { unit_value(@left_scale) * unit_value(@right_scale) }
pub spec fn Term.value(self) -> F64 { F64(@sum) * @unit() }

// The total of the first `count` terms, added up in doubles.
pub spec fn double_total(terms: [Term], count: Int) -> F64 {
  last = terms.get(count - 1) else return 0.0
  double_total(terms, count - 1) + last.value()
}

// The same, of their magnitudes.
pub spec fn reach_of(terms: [Term], count: Int) -> F64 {
  last = terms.get(count - 1) else return 0.0
  reach_of(terms, count - 1) + last.value().abs()
}

// The total of the first `count` terms, as an estimate.
pub spec fn estimate_of(terms: [Term], count: Int) -> Estimate {
  last = terms.get(count - 1) else return Estimate.zero()
  estimate_of(terms, count - 1).plus(last.value())
}

// The magnitudes add up to under 2^53 of the smallest unit, leaving out terms that are zero. Each
// running total is a whole number of those units, so in IEEE 754 no addition has rounded. That last
// step isn't proved. The tested claim on `score_group` checks it.
pub spec fn fits_in_doubles(terms: [Term]) -> Bool {
  every term in terms {
    term.sum == 0 or reach_of(terms, terms.size) < term.unit() * F64(1 << 53)
  }
}

pub spec fn is_double_total(score: F64, terms: [Term]) -> Bool {
  fits_in_doubles(terms) and identical(score, double_total(terms, terms.size))
}

// A vector's own terms decide how they're added up, whatever vectors are kept beside it.
pub spec fn is_score_without_mean(score: F64, terms: [Term]) -> Bool {
  if fits_in_doubles(terms) { return is_double_total(score, terms) }
  identical(score, to_double(exact_total(terms, terms.size)))
}

pub proof fn term_is_in_range(term: Term) {
  claim term.unit() > 0.0 and term.value().is_finite()
  claim (term.value() == 0.0) == (term.sum == 0)

  (left, right) = (unit_value(term.left_scale), unit_value(term.right_scale))
  product_is_in_range(left, right)
  multiple_is_in_range(term.sum, term.unit())
}

proof fn product_is_in_range(left: F64, right: F64) {
  require 1e-44 <= left <= 1e44, 1e-44 <= right <= 1e44

  claim 1e-90 <= left * right <= 1e90

  product_keeps_order(right, 1e44, 1e44)
}

proof fn multiple_is_in_range(sum: i32, unit: F64) {
  require 1e-90 <= unit <= 1e90

  claim (F64(sum) * unit).is_finite() and (F64(sum) * unit == 0.0) == (sum == 0)

  product_keeps_order(-1e10, F64(sum), unit)
  product_keeps_order(F64(sum), 1e10, unit)
  product_keeps_order(unit, 1e90, 1e10)
  prove -1e10 * unit >= -1e10 * 1e90
  if sum > 0 { product_keeps_order(1.0, F64(sum), unit) }
  if sum < 0 { product_keeps_order(F64(sum), -1.0, unit) }
}

proof fn product_keeps_order(low: F64, high: F64, factor: F64) {
  require low <= high, factor > 0.0, factor.is_finite()

  claim low * factor <= high * factor
}
