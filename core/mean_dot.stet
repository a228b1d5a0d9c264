// What a mean adds to every score of a search, which is the query's dot product with it.

import ./accumulator { Accumulator, to_double }
import ./block { Block, codes_of, bytes_of_block, packed_size, unit_value }
import ./element { Format }
import ./estimate { Estimate }
import ./products { sum_of_products }
import ./terms { Term, double_total, estimate_of, exact_total, fits_in_doubles, terms_of }

// No vector has more blocks than this.
pub const max_blocks = 1 << 51

// It isn't rounded, since a score that it's added to may only be rounded once. The estimate is of
// the same total, and is much faster to add.
pub type MeanDot { pub readonly exact: Accumulator, pub readonly estimate: Estimate }
  claim @exact.is_within(max_blocks)

// The mean is a packed vector in this format.
pub simd fn MeanDot.new(query: [Block], mean: [u8], format: Format) -> MeanDot {
  require mean.size == query.size * packed_size(format)

  spec terms = terms_of(query, mean, format)

  claim result.exact.value() == exact_total(terms, query.size)
  claim identical(result.estimate, estimate_of(terms, query.size))

  var exact = Accumulator.new(), estimate = Estimate.zero()
  for number, left in query {
    invariant exact.value() == exact_total(terms, number) and exact.is_within(number)
    invariant identical(estimate, estimate_of(terms, number))

    right = Block.unpack(format, mean.chunk(number, packed_size(format)))
    prove right.codes == codes_of(bytes_of_block(mean, number, format))
    sum = sum_of_products(left.codes, right.codes)
    exact.add(sum, left.scale, right.scale)
    estimate = estimate.plus(F64(sum) * (unit_value(left.scale) * unit_value(right.scale)))
  }

  MeanDot { exact, estimate }
}

// The score is the total of the terms and of the mean's dot product.
pub spec fn is_score_with_mean(score: F64, terms: [Term], added: MeanDot) -> Bool {
  sum = added.estimate.plus(double_total(terms, terms.size))
  if fits_in_doubles(terms) and sum.is_sure() { return sum.rounds_to(score) }
  identical(score, to_double(added.exact.value() + exact_total(terms, terms.size)))
}
