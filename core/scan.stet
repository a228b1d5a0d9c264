// Scores each vector of a group against a query.
//
// Every score is first drafted in doubles, which is fast and nearly always right. Those that are in
// doubt are then settled in the wide accumulator.

part proofs/lanes, proofs/reference

import ./accumulator { Accumulator, to_double }
import ./block { Block, bytes_of_block, packed_size, unit_value }
import ./digits { Sums, sums_of_products }
import ./element { Format }
import ./estimate { Estimate }
import ./group { Lane, group_in, group_size, lane_of }
import ./mean_dot { MeanDot, is_score_with_mean, max_blocks }
import ./terms {
  Term, double_total, exact_total, fits_in_doubles, is_double_total, is_score_without_mean,
  reach_of, term_is_in_range, term_of, terms_of,
}

pub type Scores = [F64; group_size]

// A double holds every whole number up to this.
const exact_limit = F64(1 << 53)

// These are in bytes. The prefetch runs on into the next group, which follows this one in memory.
const cache_line = 64
const prefetch_distance = 4096

spec fn lane_terms(query: [Block], group: [u8], lane: Lane, format: Format) -> [Term] {
  require group.size == query.size * packed_size(format) * group_size

  terms_of(query, lane_of(group, lane), format)
}

// The score is the total of the terms, and of any mean's dot product.
pub spec fn is_score(score: F64, terms: [Term], mean_dot: MeanDot?) -> Bool {
  added = mean_dot else return is_score_without_mean(score, terms)
  is_score_with_mean(score, terms, added)
}

// Scores that were worked out in doubles. One that's in doubt may be wrong.
data Draft { scores: Scores, in_doubt: [Bool; group_size] }

// The query's exact dot product with each lane, plus that with any mean, rounded once.
pub fn score_group(query: [Block], group: [u8], format: Format, mean_dot: MeanDot?) -> Scores {
  require group.size == query.size * packed_size(format) * group_size

  claim every lane, score in result {
    is_score(score, lane_terms(query, group, lane, format), mean_dot)
  }

  tested claim same as reference_scores

  var draft = draft_in_doubles(query, group, format)
  if mean_dot is some(added) { draft = draft.plus(added.estimate) }
  draft.settled(query, group, format, mean_dot)
}

// Adds a mean's dot product to each score, and rounds each sum once. A sum is in doubt if it's so
// near a tie, or so near zero, that the estimate can't say how it rounds.
simd fn Draft.plus(self, added: Estimate) -> Draft {
  claim every lane, score in result.scores {
    sum = added.plus(@scores[lane])
    identical(score, sum.bounds().0)
      and result.in_doubt[lane] == (@in_doubt[lane] or not sum.is_sure())
  }

  var draft = self
  for lane in 0..group_size {
    (lower, upper) = added.plus(@scores[lane]).bounds()
    draft.scores[lane] = lower
    draft.in_doubt[lane] = @in_doubt[lane] | (lower != upper)
  }

  draft
}

// Works out each score that's in doubt again, in a wide accumulator. That's slow, so the other
// lanes are left as they are.
simd fn Draft.settled(
  self,
  query: [Block],
  group: [u8],
  format: Format,
  mean_dot: MeanDot?,
) -> Scores {
  require group.size == query.size * packed_size(format) * group_size

  spec start = starting_total(mean_dot)

  claim every lane, score in result {
    total = exact_total(lane_terms(query, group, lane, format), query.size)
    identical(score, if @in_doubt[lane] { to_double(start.value() + total) } else { @scores[lane] })
  }

  if @in_doubt == [false; group_size] { return @scores }

  lanes = @doubtful_lanes()
  var totals = List.filled(lanes.size, starting_total(mean_dot))
  for number, query_block in query {
    invariant every i, total in totals {
      total.value()
        == start.value() + exact_total(lane_terms(query, group, lanes[i], format), number)
    }

    invariant if start.is_within(max_blocks) {
      every total in totals { total.is_within(max_blocks + number) }
    }

    blocks = group.chunk(number, packed_size(format) * group_size)
    scales = blocks[..group_size]
    sums = sums_of_products(query_block.codes, blocks, format)
    proof finds_each_term(query, group, number, sums, format)
    for i, lane in lanes {
      invariant every at in 0..i {
        terms = lane_terms(query, group, lanes[at], format)
        totals[at].value() == start.value() + exact_total(terms, number + 1)
      }

      invariant if start.is_within(max_blocks) {
        every at in 0..i { totals[at].is_within(max_blocks + number + 1) }
      }

      totals[i].add(sums[lane], query_block.scale, scales[lane])
    }
  }

  var scores = @scores
  for i, lane in lanes {
    invariant every other, score in scores {
      total = start.value() + exact_total(lane_terms(query, group, other, format), query.size)
      identical(score, if lanes[..i].has(other) { to_double(total) } else { @scores[other] })
    }

    scores[lane] = totals[i].rounded()
  }

  scores
}

fn starting_total(mean_dot: MeanDot?) -> Accumulator {
  if mean_dot is some(added) { added.exact } else { Accumulator.new() }
}

fn Draft.doubtful_lanes(self) -> List<Lane> {
  claim every lane: Lane { result.has(lane) == @in_doubt[lane] }

  var lanes = List<Lane>()
  lanes.reserve(group_size)
  for lane in 0..group_size {
    if @in_doubt[lane] { lanes.push(lane) }
  }

  lanes
}

// A vector's exponents are usually so close that its total only uses a few dozen bits of the wide
// accumulator. A double holds those exactly, and is much faster. A lane is in doubt if it might not
// have.
simd fn draft_in_doubles(query: [Block], group: [u8], format: Format) -> Draft {
  require group.size == query.size * packed_size(format) * group_size

  claim every lane, score in result.scores {
    terms = lane_terms(query, group, lane, format)
    identical(score, double_total(terms, terms.size))
      and result.in_doubt[lane] == not fits_in_doubles(terms)
  }

  // Every partial total is a multiple of its lane's grain, and no larger than its reach.
  var totals = [0.0; group_size], reaches = [0.0; group_size], grains = [F64.infinity(); group_size]
  for number, query_block in query {
    invariant every lane in 0..group_size {
      is_tracked(
        lane_terms(query, group, lane, format),
        number,
        totals[lane],
        reaches[lane],
        grains[lane],
      )
    }

    spec before = (totals, reaches, grains)
    blocks = group.chunk(number, packed_size(format) * group_size)
    for at in 0..blocks.size by cache_line { blocks.prefetch(at + prefetch_distance) }
    scales = blocks[..group_size]
    sums = sums_of_products(query_block.codes, blocks, format)
    proof finds_each_term(query, group, number, sums, format)
    query_unit = unit_value(query_block.scale)
    for lane in 0..group_size {
      unit = query_unit * unit_value(scales[lane])
      term = F64(sums[lane]) * unit
      totals[lane] += term
      reaches[lane] += term.abs()
      grains[lane] = if (term != 0.0) & (unit < grains[lane]) { unit } else { grains[lane] }
    }

    prove every lane in 0..group_size {
      is_tracked(
        lane_terms(query, group, lane, format),
        number + 1,
        totals[lane],
        reaches[lane],
        grains[lane],
      )
    } by {
      tracks_one_more(
        lane_terms(query, group, lane, format),
        number,
        before.0[lane],
        before.1[lane],
        before.2[lane],
      )
    }
  }

  var in_doubt = [false; group_size]
  for lane in 0..group_size { in_doubt[lane] = reaches[lane] >= grains[lane] * exact_limit }
  prove every lane in 0..group_size {
    in_doubt[lane] == not fits_in_doubles(lane_terms(query, group, lane, format))
  } by {
    short_reach_fits(
      lane_terms(query, group, lane, format),
      totals[lane],
      reaches[lane],
      grains[lane],
    )
  }

  Draft { scores: totals, in_doubt }
}
