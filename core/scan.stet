// Scores each vector of a group against a query.

part proofs/lanes

import ./accumulator { Accumulator, to_double }
import ./block { Block, bytes_of_block, packed_size, unit_value }
import ./digits { Sums, sums_of_products }
import ./element { Format }
import ./estimate { Estimate }
import ./group { Lane, group_in, group_size, lane_of }
import ./offset { Offset, is_score_with, max_blocks }
import ./terms {
  Term, double_total, exact_total, fits_in_doubles, is_double_total, is_score, reach_of,
  term_is_in_range, term_of, terms_of,
}

pub type Scores = [F64; group_size]

// A double holds every whole number up to this.
const exact_limit = F64(1 << 53)

// These are in bytes. The prefetch runs on into the next group, which follows this one in memory.
const cache_line = 64
const prefetch_distance = 4096

spec fn lane_terms(query: [Block], group: [u8], lane: Lane, format: Format) -> [Term] {
  require group.size == query.size * packed_size(format) * group_size

  terms_of(query, lane_of(group, lane), format)
}

// The exact dot product of the query with each lane, rounded once.
pub fn score_group(query: [Block], group: [u8], format: Format) -> Scores {
  require group.size == query.size * packed_size(format) * group_size

  claim every lane, score in result { is_score(score, lane_terms(query, group, lane, format)) }
  tested claim same as wide_scores

  narrow_scores(query, group, format) else wide_scores(query, group, format)
}

// The same, with any offset added before that rounding.
pub fn score_group_with(query: [Block], group: [u8], format: Format, offset: Offset?) -> Scores {
  require group.size == query.size * packed_size(format) * group_size

  claim every lane, score in result {
    is_score_with(score, lane_terms(query, group, lane, format), offset)
  }

  added = offset else return score_group(query, group, format)
  if narrow_scores(query, group, format) is some(totals)
      and add_to_each(totals, added.estimate) is some(scores) {
    return scores
  }

  wide_scores_from(added.exact, query, group, format)
}

// Adds an offset to exact totals, and rounds each sum once. Returns none if one is so near a tie,
// or so near zero, that the estimate can't say how it rounds.
simd fn add_to_each(totals: Scores, offset: Estimate) -> Scores? {
  claim if result is some(scores) {
    every lane, score in scores { offset.plus(totals[lane]).rounds_to(score) }
  }

  var scores: Scores = [0.0; group_size], doubtful = 0
  for lane in 0..group_size {
    (lower, upper) = offset.plus(totals[lane]).bounds()
    scores[lane] = lower
    doubtful += Int(lower != upper)
  }

  if doubtful == 0 { scores } else { none }
}

fn wide_scores(query: [Block], group: [u8], format: Format) -> Scores {
  require group.size == query.size * packed_size(format) * group_size

  claim every lane, score in result {
    identical(score, to_double(exact_total(lane_terms(query, group, lane, format), query.size)))
  }

  wide_scores_from(Accumulator.new(), query, group, format)
}

// Each lane's total begins at `start`.
simd fn wide_scores_from(
  start: Accumulator,
  query: [Block],
  group: [u8],
  format: Format,
) -> Scores {
  require group.size == query.size * packed_size(format) * group_size

  claim every lane, score in result {
    total = exact_total(lane_terms(query, group, lane, format), query.size)
    identical(score, to_double(start.value() + total))
  }

  var totals = [start; group_size]
  for number, query_block in query {
    invariant every lane, total in totals {
      total.value() == start.value() + exact_total(lane_terms(query, group, lane, format), number)
    }

    invariant if start.is_within(max_blocks) {
      every total in totals { total.is_within(max_blocks + number) }
    }

    blocks = group.chunk(number, packed_size(format) * group_size)
    scales = blocks[..group_size]
    sums = sums_of_products(query_block.codes, blocks, format)
    proof finds_each_term(query, group, number, sums, format)
    for lane, scale in scales { totals[lane].add(sums[lane], query_block.scale, scale) }
  }

  var scores: Scores = [0.0; group_size]
  for lane, total in totals { scores[lane] = total.rounded() }
  scores
}

// A vector's exponents are usually so close that its total only uses a few dozen bits of the wide
// accumulator. A double holds those exactly, and is much faster. Returns none if it might not have.
simd fn narrow_scores(query: [Block], group: [u8], format: Format) -> Scores? {
  require group.size == query.size * packed_size(format) * group_size

  claim if result is some(scores) {
    every lane, score in scores {
      is_double_total(score, lane_terms(query, group, lane, format))
    }
  }

  // Every partial total is a multiple of its lane's grain, and no larger than its reach.
  var totals = [0.0; group_size], reaches = [0.0; group_size], grains = [F64.infinity(); group_size]
  for number, query_block in query {
    invariant every lane in 0..group_size {
      is_tracked(
        lane_terms(query, group, lane, format),
        number,
        totals[lane],
        reaches[lane],
        grains[lane],
      )
    }

    spec before = (totals, reaches, grains)
    blocks = group.chunk(number, packed_size(format) * group_size)
    for at in 0..blocks.size by cache_line { blocks.prefetch(at + prefetch_distance) }
    scales = blocks[..group_size]
    sums = sums_of_products(query_block.codes, blocks, format)
    proof finds_each_term(query, group, number, sums, format)
    query_unit = unit_value(query_block.scale)
    for lane in 0..group_size {
      unit = query_unit * unit_value(scales[lane])
      term = F64(sums[lane]) * unit
      totals[lane] += term
      reaches[lane] += term.abs()
      grains[lane] = if (term != 0.0) & (unit < grains[lane]) { unit } else { grains[lane] }
    }

    prove every lane in 0..group_size {
      is_tracked(
        lane_terms(query, group, lane, format),
        number + 1,
        totals[lane],
        reaches[lane],
        grains[lane],
      )
    } by {
      tracks_one_more(
        lane_terms(query, group, lane, format),
        number,
        before.0[lane],
        before.1[lane],
        before.2[lane],
      )
    }
  }

  var doubtful = 0
  for lane in 0..group_size { doubtful += Int(reaches[lane] >= grains[lane] * exact_limit) }
  prove every lane in 0..group_size {
    doubtful > 0 or fits_in_doubles(lane_terms(query, group, lane, format))
  } by {
    short_reach_fits(
      lane_terms(query, group, lane, format),
      totals[lane],
      reaches[lane],
      grains[lane],
    )
  }

  if doubtful == 0 { totals } else { none }
}
