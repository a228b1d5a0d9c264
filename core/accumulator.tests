import big { Integer }
import ./model

// Each term is a number and the power of two that it's multiplied by.
fn total_of(terms: [(i32, Int)]) -> F64 {
  var total = Accumulator.new()
  for (sum, exponent) in terms {
    shift = exponent + 264
    total.add(sum, u8(shift / 2), u8(shift - shift / 2))
  }

  total.rounded()
}

test "a tiny term survives between huge ones that cancel" {
  expect total_of([(7, 246), (-3, -264), (-7, 246)]) == F64(-3).ldexp(-264)
}

test "a total of zero has no sign" {
  expect total_of([]).bits() == 0
  expect total_of([(-2, 23), (1, 24)]).bits() == 0
}

test "a tie goes to the even double, unless the lowest bit of all breaks it" {
  sign = i32(each(1, -1))
  for exponent in -210..=246 {
    one = (sign, exponent)
    half_step = (sign, exponent - 53)
    base = F64(sign).ldexp(exponent)
    step = base * F64.epsilon()
    expect total_of([one, half_step]) == base
    expect total_of([one, half_step, (sign, -264)]) == base + step
    expect total_of([one, half_step, half_step, half_step]) == base + 2.0 * step
    expect total_of([one, half_step, half_step, half_step, (-sign, -264)]) == base + step
  }
}

test "it agrees with integers of any size" (terms: List<(i32, u8, u8)>) {
  var total = Accumulator.new(), expected = Integer.from_int(0)
  for (sum, left, right) in terms {
    total.add(sum, left, right)
    expected = expected.add(Integer.from_int(sum).shl(left).shl(right))
    expect total.rounded() == model.to_double(expected, 264)
  }
}
