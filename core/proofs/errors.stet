// Why `quantize` chooses the scale that has less squared error.

part of quantize

spec fn are_scaled(wanted: F64, coarse: F64, fine: F64) -> Bool {
  0.0 <= wanted <= 16.0 and 0.0 <= coarse <= 16.0 and 0.0 <= fine <= 16.0
}

spec fn distance(a: F64, b: F64) -> F64 { (a - b).abs() }
spec fn square(a: F64, b: F64) -> F64 { distance(a, b) * distance(a, b) }

spec fn squares(wanted: Doubles, stored: Doubles, count: Int) -> F64 {
  if not (0 < count <= block_size) { return 0.0 }
  squares(wanted, stored, count - 1) + square(wanted[count - 1], stored[count - 1])
}

spec fn is_excess(excess: F64, wanted: Doubles, coarse: Doubles, fine: Doubles) -> Bool {
  if any i in 0..block_size { not are_scaled(wanted[i], coarse[i], fine[i]) } { return true }
  coarse_error = squares(wanted, coarse, block_size)
  fine_error = squares(wanted, fine, block_size)
  coarse_error.abs() <= 2e4
    and fine_error.abs() <= 2e4
    and excess.abs() <= 1e5
    and (excess - (coarse_error - fine_error)).abs() <= 9e-9
}

spec fn plain_total(terms: Doubles, count: Int) -> F64 {
  if not (0 < count <= block_size) { return 0.0 }
  plain_total(terms, count - 1) + terms[count - 1]
}

// The high part less the low one is very nearly the first square less the second.
spec fn is_split(high: F64, low: F64, first: F64, second: F64) -> Bool {
  high.abs() <= 600.0
    and low.abs() <= 1.0
    and first.abs() <= 600.0
    and second.abs() <= 600.0
    and ((high - low) - (first - second)).abs() <= 5e-12
}

// The same, of the totals of `count` of each.
spec fn is_split_total(high: F64, low: F64, first: F64, second: F64, count: Int) -> Bool {
  require 0 <= count <= block_size

  limit = F64(601 * count)
  high.abs() <= limit
    and low.abs() <= limit
    and first.abs() <= limit
    and second.abs() <= limit
    and ((high - low) - (first - second)).abs() <= F64(count) * 1e-10
}

proof fn splits_the_difference(wanted: F64, coarse: F64, fine: F64) {
  require are_scaled(wanted, coarse, fine)

  spec high = round_by(wanted, rounder_for(-28))
  spec high_term = (coarse - fine) * (coarse + fine - 2.0 * high)
  spec low_term = (coarse - fine) * 2.0 * (wanted - high)

  claim is_split(high_term, low_term, square(wanted, coarse), square(wanted, fine))

  prove (high - wanted).abs() <= 1e-6
  parts_make_the_whole(coarse - fine, coarse + fine, wanted, high)
  difference_of_squares(wanted, coarse, fine)
}

proof fn parts_make_the_whole(gap: F64, sum: F64, wanted: F64, high: F64) {
  require gap.abs() <= 16.0, 0.0 <= sum <= 32.0, 0.0 <= wanted <= 16.0, -1.0 <= high <= 17.0

  claim (
    (gap * (sum - 2.0 * high) - gap * 2.0 * (wanted - high)) - gap * (sum - 2.0 * wanted)
  ).abs() <= 2e-12
}

proof fn difference_of_squares(wanted: F64, coarse: F64, fine: F64) {
  require are_scaled(wanted, coarse, fine)

  claim (
    (coarse - fine) * (coarse + fine - 2.0 * wanted)
      - (square(wanted, coarse) - square(wanted, fine))
  ).abs() <= 2e-12
}

proof fn one_more_split(totals: (F64, F64, F64, F64), terms: (F64, F64, F64, F64), count: Int) {
  require 0 <= count < block_size
  require is_split_total(totals.0, totals.1, totals.2, totals.3, count)
  require is_split(terms.0, terms.1, terms.2, terms.3)

  claim is_split_total(
    totals.0 + terms.0,
    totals.1 + terms.1,
    totals.2 + terms.2,
    totals.3 + terms.3,
    count + 1,
  )
}

proof fn totals_differ_alike(
  highs: Doubles,
  lows: Doubles,
  wanted: Doubles,
  coarse: Doubles,
  fine: Doubles,
  count: Int,
) {
  require 0 <= count <= block_size
  require every i in 0..block_size {
    is_split(highs[i], lows[i], square(wanted[i], coarse[i]), square(wanted[i], fine[i]))
  }

  claim is_split_total(
    plain_total(highs, count),
    plain_total(lows, count),
    squares(wanted, coarse, count),
    squares(wanted, fine, count),
    count,
  )

  if count > 0 {
    last = count - 1
    totals_differ_alike(highs, lows, wanted, coarse, fine, last)
    one_more_split(
      (
        plain_total(highs, last),
        plain_total(lows, last),
        squares(wanted, coarse, last),
        squares(wanted, fine, last),
      ),
      (
        highs[last],
        lows[last],
        square(wanted[last], coarse[last]),
        square(wanted[last], fine[last]),
      ),
      last,
    )
  }
}

proof fn chooses_better_scale(
  values: Doubles,
  coarse_scale: u8,
  wanted: Doubles,
  coarse: Doubles,
  fine: Doubles,
  excess: F64,
  format: Format,
) {
  require coarse_scale > 0, clips_nothing(coarse_scale, values, format)
  require every i in 0..block_size {
    values[i].is_finite()
      and identical(wanted[i], scaled(values[i].abs(), coarse_scale, true))
      and identical(fine[i], rounded(wanted[i], format))
      and identical(coarse[i], 2.0 * rounded(0.5 * wanted[i], format))
  }

  require is_excess(excess, wanted, coarse, fine)

  spec fine_scale = u8(coarse_scale - 1)
  spec chosen = if excess >= 0.0 { fine_scale } else { coarse_scale }

  claim is_better_of_two(chosen, fine_scale, values, format)

  prove every i in 0..block_size {
    are_scaled(wanted[i], coarse[i], fine[i])
      and identical(
        distance(wanted[i], fine[i]),
        error_of(values[i], fine_scale, fine_scale, format),
      )
      and identical(
        distance(wanted[i], coarse[i]),
        error_of(values[i], coarse_scale, fine_scale, format),
      )
  } by {
    finds_both_errors(values[i], fine_scale, format)
  }

  same_squares(values, wanted, fine, block_size, fine_scale, fine_scale, format)
  same_squares(values, wanted, coarse, block_size, coarse_scale, fine_scale, format)
  sign_decides(excess, squares(wanted, coarse, block_size), squares(wanted, fine, block_size))
}

proof fn sign_decides(excess: F64, coarse_error: F64, fine_error: F64) {
  require coarse_error.abs() <= 2e4, fine_error.abs() <= 2e4, excess.abs() <= 1e5
  require (excess - (coarse_error - fine_error)).abs() <= 9e-9

  claim if excess >= 0.0 {
    fine_error - coarse_error <= 1e-8
  } else {
    coarse_error - fine_error <= 1e-8
  }
}

// Two equal doubles may differ in the sign of a zero.
proof fn same_distance(wanted: F64, a: F64, b: F64) {
  require are_scaled(wanted, a, b), a == b

  claim identical(distance(wanted, a), distance(wanted, b))

  prove wanted - a == wanted - b
}

proof fn finds_both_errors(value: F64, fine_scale: u8, format: Format) {
  require fine_scale < 255, value.is_finite(), value.abs() <= largest_under(fine_scale + 1, format)

  spec wanted = scaled(value.abs(), fine_scale + 1, true)
  spec fine = rounded(wanted, format)
  spec coarse = 2.0 * rounded(0.5 * wanted, format)

  claim are_scaled(wanted, coarse, fine)
  claim identical(distance(wanted, fine), error_of(value, fine_scale, fine_scale, format))
  claim identical(distance(wanted, coarse), error_of(value, fine_scale + 1, fine_scale, format))

  largest_is_scaled(fine_scale + 1, format)
  scaling_keeps_order(value.abs(), largest_under(fine_scale + 1, format), fine_scale + 1, true)
  rounding_keeps_order(wanted, wanted, format)
  rounding_keeps_order(0.5 * wanted, 0.5 * wanted, format)
  rounds_to_nearest(value, fine_scale, true, format)
  rounds_to_nearest(value, fine_scale + 1, false, format)
  coarse_rank = nearest_rank(value, fine_scale + 1, format)
  doubled_element(rounded(0.5 * wanted, format), coarse_rank, format)
  same_distance(wanted, fine, element_of(nearest_rank(value, fine_scale, format), format))
  same_distance(wanted, coarse, magnitude_of(coarse_rank, scale_bias + 1, format))
}

proof fn doubled_element(element: F64, rank: Int, format: Format) {
  require 0 <= rank < rank_count(format), 0.0 <= element <= 8.0, element == element_of(rank, format)

  claim 2.0 * element == magnitude_of(rank, scale_bias + 1, format)

  tried_code(code_of_rank(rank, format))
}

proof fn largest_is_scaled(scale: u8, format: Format) {
  claim scaled(largest_under(scale, format), scale, true) <= 16.0

  prove all_largest_are_scaled(256)
}

fn all_largest_are_scaled(count: Int) -> Bool {
  every _, format in Format.all {
    every scale in 0..count {
      scaled(format.largest * power_of_two(scale - 127), u8(scale), true) <= 16.0
    }
  }
}

proof fn same_squares(
  values: Doubles,
  wanted: Doubles,
  stored: Doubles,
  count: Int,
  scale: u8,
  base: u8,
  format: Format,
) {
  require 0 <= count <= block_size, base <= scale <= base + 1
  require every i in 0..block_size {
    identical(distance(wanted[i], stored[i]), error_of(values[i], scale, base, format))
  }

  claim identical(squares(wanted, stored, count), squared_error(values, count, scale, base, format))

  if count > 0 {
    same_squares(values, wanted, stored, count - 1, scale, base, format)
  }
}
