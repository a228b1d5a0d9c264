// Lemmas about one lane of a scan.

part of scan

// A lane of one interleaved block is that block of the lane's vector.
proof fn finds_each_term(query: [Block], group: [u8], number: Int, sums: Sums, format: Format) {
  spec blocks = group_in(group, number, packed_size(format))

  require group.size == query.size * packed_size(format) * group_size, 0 <= number < query.size
  require every lane, sum in sums { sum == term_of(query[number], lane_of(blocks, lane)).sum }

  claim every lane, sum in sums {
    term = lane_terms(query, group, lane, format)[number]
    term.sum == sum and term.left_scale == query[number].scale and term.right_scale == blocks[lane]
  } by {
    prove lane_of(blocks, lane) == bytes_of_block(lane_of(group, lane), number, format)
  }
}

// What `draft_in_doubles` knows of a lane after `count` terms.
spec fn is_tracked(terms: [Term], count: Int, total: F64, reach: F64, grain: F64) -> Bool {
  require 0 <= count <= terms.size

  identical(total, double_total(terms, count))
    and identical(reach, reach_of(terms, count))
    and reach >= 0.0
    and grain > 0.0
    and every i in 0..count { terms[i].sum == 0 or grain <= terms[i].unit() }
    and if grain == F64.infinity() {
      reach == 0.0
    } else {
      any i in 0..count { terms[i].sum != 0 and identical(grain, terms[i].unit()) }
    }
}

proof fn tracks_one_more(terms: [Term], count: Int, total: F64, reach: F64, grain: F64) {
  require 0 <= count < terms.size, is_tracked(terms, count, total, reach, grain)

  spec value = terms[count].value()
  spec unit = terms[count].unit()
  spec next_grain = if value != 0.0 and unit < grain { unit } else { grain }

  claim is_tracked(terms, count + 1, total + value, reach + value.abs(), next_grain)

  term_is_in_range(terms[count])
}

proof fn short_reach_fits(terms: [Term], total: F64, reach: F64, grain: F64) {
  require is_tracked(terms, terms.size, total, reach, grain)

  claim (reach >= grain * F64(1 << 53)) == not fits_in_doubles(terms)
}
