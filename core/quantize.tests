import random
import ./model

fn quantized(values: [F64], format: Format) -> Block? {
  var padded = [0.0; block_size]
  padded[..values.size].copy_from(values)
  quantize(padded, format)
}

// The block's exponent, and the values that it holds.
fn stored(values: [F64], format: Format) -> (Int, List<F64>) {
  block = quantized(values, format) else panic("the values were refused")
  (Int(block.scale) - 127, copy block.values()[..values.size])
}

// Expects the nearest values, and that none of these exponents would give less error.
fn expect_best(values: [F64], format: Format, lowest: Int, highest: Int) {
  (chosen, held) = stored(values, format)
  expect held == model.stored_under(values, format.bits, chosen)
  error = model.squared_error(values, held)
  for exponent in max(lowest, -127)..=min(highest, 128) {
    other_error = model.squared_error(values, model.stored_under(values, format.bits, exponent))
    expect other_error.compare(error) >= if exponent < chosen { 1 } else { 0 }
  }
}

test "a large value is kept when clipping it would cost more" {
  expect stored([8.0, 0.5, -0.5], :fp4) == (1, [8.0, 0.0, 0.0])
}

test "a large value is clipped when that saves enough small ones" {
  // Clipping 8 to 6 costs 4, and each half that's lost costs a quarter, so 16 of them make a tie.
  expect stored([8.0] + List.filled(15, 0.5), :fp4) == (1, [8.0] + List.filled(15, 0.0))
  expect stored([8.0] + List.filled(16, 0.5), :fp4) == (0, [6.0] + List.filled(16, 0.5))
}

// Squared errors that were added up as doubles would call both of these a tie.
test "the last bit of one small value can decide the exponent" {
  tie = [8.0] + List.filled(15, 0.5) + [0.375]
  expect stored(tie + [F64(0.375).nextafter(0.0)], :fp4).0 == 1
  expect stored(tie + [F64(0.375).nextafter(1.0)], :fp4).0 == 0
}

// Returns a block whose squared errors under the exponents 0 and 1 are exactly equal, though many
// of its values use all of a double's bits. Raising the last value favors 0.
fn tied_block(edit rng: random.Rng, format: Format) -> List<F64> {
  // Under 0, clipping a peak that's x steps over 8 costs 16 + 8 × x steps squared, and keeping a
  // value of one step saves 1.
  step = F64(1).ldexp(3 - format.bits)
  sets = 1 + rng.below(7)
  var values = [8.0 + F64(7 - sets) / 4.0 * step] + List.filled(30 - 3 * sets, step)

  // Keeping x steps saves 1 - 2 × |x - 1|, so each of these sets of three saves 1 as well.
  for _ in 0..sets {
    (a, b) = (F64(rng.below(1 << 50)).ldexp(-53), F64(rng.below(1 << 50)).ldexp(-53))
    values.extend([0.5625 + a, 0.5625 + b, 0.875 - a - b].map(steps => steps * step))
  }

  rng.shuffle(edit values[..30])
  values
}

// The proof allows either exponent when their errors are this close.
test "a tie goes to the smaller exponent, and one last bit tips it" (seed: u32, format: Format) {
  var rng = random.new(seed)
  exponent = rng.between(-127, 127)
  tied = tied_block(edit rng, format).map(value => value.ldexp(exponent))
  last = tied[30]
  for (toward, expected) in [(0.0, exponent + 1), (last, exponent), (1e300, exponent)] {
    values = tied[..30] + [last.nextafter(toward)]
    expect stored(values, format).0 == expected
    expect_best(values, format, exponent, exponent + 1)
  }
}

test "each element, each tie and the doubles beside them round as the model's do" {
  format = each(Format.all)
  elements = model.magnitudes(format.bits, 0)
  for i in 1..elements.size {
    tie = (elements[i - 1] + elements[i]) / 2.0
    values = [format.largest, elements[i], tie, -tie, tie.nextafter(0.0), tie.nextafter(9.0)]
    expect stored(values, format) == (0, model.stored_under(values, format.bits, 0))
  }
}

test "no nearby exponent has less squared error" (seed: u32, scale: u8) {
  var rng = random.new(seed)
  exponent = Int(scale) - 127
  values = model.awkward_block(edit rng, exponent)
  for format in Format.all { expect_best(values, format, exponent - 4, exponent + 2) }
}

test "nor does any other exponent" {
  format = each(Format.all)
  exponent = each(-140, -127, 0, 128)
  var rng = random.new(exponent)
  expect_best(model.awkward_block(edit rng, exponent), format, -127, 128)
}

test "zeros, and values too small for any scale, make a block of zero bits" {
  block = quantized([0.0, -0.0, -5e-324, 1e-60], each(Format.all))
  expect block == Block { scale: 0, codes: [0; block_size] }
}

test "the smallest magnitude that isn't lost is just over half of the smallest element" {
  format = each(Format.all)
  smallest = F64(1).ldexp(3 - format.bits - 127)
  half = smallest / 2.0
  expect stored([half, -half.nextafter(1.0)], format) == (-127, [0.0, -smallest])
}

test "the limit is stored, and anything beyond it is refused" {
  format = each(Format.all)
  expect stored([-limit(format)], format) == (128, [-limit(format)])
  for bad in [limit(format).nextafter(1e300), -F64.max_value(), -F64.infinity(), F64.nan()] {
    expect quantized([1.0, bad], format) is none
  }
}
