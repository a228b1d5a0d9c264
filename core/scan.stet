// Scores each vector of a group against a query.

import ./accumulator { Accumulator }
import ./block { Block, packed_size, unit_value }
import ./digits { sums_of_products }
import ./element { Format }
import ./group { group_size }

pub type Scores = [F64; group_size]

// A double holds every whole number up to this.
const exact_limit = F64(1 << 53)

// These are in bytes. The prefetch runs on into the next group, which follows this one in memory.
const cache_line = 64
const prefetch_distance = 4096

// The exact dot product of the query with each lane, rounded once.
pub fn score_group(query: [Block], group: [u8], format: Format) -> Scores {
  require group.size == query.size * packed_size(format) * group_size

  narrow_scores(query, group, format) else wide_scores(query, group, format)
}

simd fn wide_scores(query: [Block], group: [u8], format: Format) -> Scores {
  require group.size == query.size * packed_size(format) * group_size

  var totals = [Accumulator.new(); group_size]
  for number, query_block in query {
    blocks = group.chunk(number, packed_size(format) * group_size)
    scales = blocks[..group_size]
    sums = sums_of_products(query_block.codes, blocks, format)
    for lane, scale in scales { totals[lane].add(sums[lane], query_block.scale, scale) }
  }

  var scores: Scores = [0.0; group_size]
  for lane, total in totals { scores[lane] = total.rounded() }
  scores
}

// A vector's exponents are usually so close that its total only uses a few dozen bits of the wide
// accumulator. A double holds those exactly, and is much faster. Returns none if it might not have.
simd fn narrow_scores(query: [Block], group: [u8], format: Format) -> Scores? {
  require group.size == query.size * packed_size(format) * group_size

  // Every partial total is a multiple of its lane's grain, and no larger than its reach.
  var totals = [0.0; group_size], reaches = [0.0; group_size], grains = [F64.infinity(); group_size]
  for number, query_block in query {
    blocks = group.chunk(number, packed_size(format) * group_size)
    for at in 0..blocks.size by cache_line { blocks.prefetch(at + prefetch_distance) }
    scales = blocks[..group_size]
    sums = sums_of_products(query_block.codes, blocks, format)
    query_unit = unit_value(query_block.scale)
    for lane in 0..group_size {
      unit = query_unit * unit_value(scales[lane])
      term = F64(sums[lane]) * unit
      totals[lane] += term
      reaches[lane] += term.abs()
      grains[lane] = if (term != 0.0) & (unit < grains[lane]) { unit } else { grains[lane] }
    }
  }

  var doubtful = 0
  for lane in 0..group_size { doubtful += Int(reaches[lane] >= grains[lane] * exact_limit) }
  if doubtful == 0 { totals } else { none }
}
