// What a mean adds to every score of a search, which is the query's dot product with it.

import ./accumulator { Accumulator, to_double }
import ./block { Block, codes_of, bytes_of_block, packed_size }
import ./element { Format }
import ./products { sum_of_products }
import ./terms { Term, exact_total, is_score, terms_of }

// No vector has more blocks than this.
pub const max_blocks = 1 << 51

// It isn't rounded, since a score that it's added to may only be rounded once.
pub type Offset { pub readonly exact: Accumulator }
  claim @exact.is_within(max_blocks)

// The mean is a packed vector in this format.
pub simd fn Offset.new(query: [Block], mean: [u8], format: Format) -> Offset {
  require mean.size == query.size * packed_size(format)

  spec terms = terms_of(query, mean, format)

  claim result.exact.value() == exact_total(terms, query.size)

  var exact = Accumulator.new()
  for number, left in query {
    invariant exact.value() == exact_total(terms, number) and exact.is_within(number)

    right = Block.unpack(format, mean.chunk(number, packed_size(format)))
    prove right.codes == codes_of(bytes_of_block(mean, number, format))
    exact.add(sum_of_products(left.codes, right.codes), left.scale, right.scale)
  }

  Offset { exact }
}

// The score is the total of the terms and of any offset.
pub spec fn is_score_with(score: F64, terms: [Term], offset: Offset?) -> Bool {
  added = offset else return is_score(score, terms)
  identical(score, to_double(added.exact.value() + exact_total(terms, terms.size)))
}
