// A dot product as a list of terms, one for each pair of blocks. Only claims use this.

import ./block { Block, block_size, bytes_of_block, codes_of, packed_size }
import ./element { Format }
import ./products { defined_sum }

// The sum of the products of two blocks' units, and their scales.
pub spec data Term { sum: Int, left_scale: u8, right_scale: u8 }

pub spec fn term_of(left: Block, right: [u8]) -> Term {
  require right.size > 0

  Term {
    sum: defined_sum(left.codes, codes_of(right), block_size),
    left_scale: left.scale,
    right_scale: right[0],
  }
}

pub spec fn terms_of(query: [Block], packed: [u8], format: Format) -> [Term] {
  opaque

  require packed.size == query.size * packed_size(format)

  claim result.size == query.size
  claim every i, term in result { term == term_of(query[i], bytes_of_block(packed, i, format)) }

  range_list(0, query.size).map(i => term_of(query[i], bytes_of_block(packed, i, format)))
}

// The total of the first `count` terms, in integers of any size, as a multiple of 2^-264.
pub spec fn exact_total(terms: [Term], count: Int) -> Int {
  last = terms.get(count - 1) else return 0
  exact_total(terms, count - 1) + last.sum * (1 << (last.left_scale + last.right_scale))
}
