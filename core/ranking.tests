type Few = Int where 0 <= it <= 6  // With so few, scores often tie.

expect highest([1.0, 5.0, -9.0, 5.0, 1.0], 3, i => u64(i)).map(hit => hit.index) == [1, 3, 0]

test "the highest scores are the start of a stable sort" (numbers: List<Few>, count: Few) {
  scores = numbers.map(number => F64(number - 3))
  all = List.filled_by(scores.size, index => Hit { index, score: scores[index] })
  expect highest(scores, count, i => u64(i)) == all.sorted_by(hit => -hit.score).first_items(count)
}

test "of equal scores, the lower id comes first" (numbers: List<Few>, count: Few, mask: u64) {
  scores = numbers.map(number => F64(number - 3))
  ids = List.filled_by(scores.size, index => u64(index) ^ mask)
  all = List.filled_by(scores.size, index => Hit { index, score: scores[index] })
  expected = all.sorted_by(hit => (-hit.score, ids[hit.index]))
  expect highest(scores, count, index => ids[index]) == expected.first_items(count)
}
