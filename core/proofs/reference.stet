// What tests compare `score_group` with. No search calls this.

part of scan

// Puts every lane in doubt, so that each is scored in the wide accumulator.
fn reference_scores(query: [Block], group: [u8], format: Format, mean_dot: MeanDot?) -> Scores {
  require group.size == query.size * packed_size(format) * group_size

  spec start = if mean_dot is some(added) { added.exact.value() } else { 0 }

  claim every lane, score in result {
    total = exact_total(lane_terms(query, group, lane, format), query.size)
    identical(score, to_double(start + total))
  }

  all_in_doubt = Draft { scores: [0.0; group_size], in_doubt: [true; group_size] }
  all_in_doubt.settled(query, group, format, mean_dot)
}
