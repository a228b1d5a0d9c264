// A slow and obvious model of the package, in integers of any size, and inputs that are hard to get
// right. It calls none of the package's code.

import big { Integer }
import random { Rng }

// Every double is a multiple of 2^-1074.
const places = 1074

fn exact(value: F64) -> Integer {
  (fraction, exponent) = value.frexp()
  Integer.from_int(Int(fraction.ldexp(53))).shl(exponent + places).shr(53)
}

// The double that's nearest to number / 2^binary_places.
pub fn to_double(number: Integer, binary_places: Size) -> F64 {
  number.divide_to_float(Integer.from_int(1).shl(binary_places)) else panic("too large a double")
}

pub fn dot(left: [F64], right: [F64]) -> F64 {
  var total = Integer.from_int(0)
  for i, value in left { total = total.add(exact(value).mul(exact(right[i]))) }
  to_double(total, 2 * places)
}

// Both dot products make one total, which is rounded once.
pub fn dot_with_mean(query: [F64], vector: [F64], mean: [F64]) -> F64 {
  dot(query + query, vector + mean)
}

pub fn squared_error(values: [F64], stored: [F64]) -> Integer {
  var total = Integer.from_int(0)
  for i, value in values {
    error = exact(value).sub(exact(stored[i]))
    total = total.add(error.mul(error))
  }

  total
}

// The magnitudes that a format of so many bits can hold under an exponent, from the smallest.
pub fn magnitudes(bits: Int, exponent: Int) -> List<F64> {
  steps = 1 << (bits - 3)
  fractions = List.filled_by(steps, i => F64(i) / F64(steps))
  normal = [1.0, 2.0, 4.0].flat_map(power => fractions.map(fraction => (1.0 + fraction) * power))
  (fractions + normal).map(element => element.ldexp(exponent))
}

// Takes each value to the nearest that can be stored under an exponent, and a tie to the even one.
pub fn stored_under(values: [F64], bits: Int, exponent: Int) -> List<F64> {
  choices = magnitudes(bits, exponent)
  values.map(value => {
    var at = 0
    while at + 1 < choices.size {
      middle = (choices[at] + choices[at + 1]) / 2.0
      if value.abs() < middle or (value.abs() == middle and at % 2 == 0) { break }
      at += 1
    }

    choices[at].copysign(value)
  })
}

// Returns 32 values of up to 6 × 2^exponent. They favor ties, and the doubles beside a tie.
pub fn awkward_block(edit rng: Rng, exponent: Int) -> List<F64> {
  // Clipping pays when the peak is just over half of a format's largest, and the rest are small.
  peak = [3.0, 3.75, 3.9375][rng.below(3)] + rng.float().ldexp(1 - rng.below(10))
  spread = [peak, 1.0, 0.1][rng.below(3)]
  tie_places = rng.between(1, 7)
  var values = List.filled_by(32, _ => {
    plain = (2.0 * rng.float() - 1.0) * spread
    tie = plain.ldexp(tie_places).trunc().ldexp(-tie_places)
    match rng.below(8) {
      0..=1 => tie
      2 => tie.nextafter(9.0)
      3 => tie.nextafter(-9.0)
      4 => plain.ldexp(-rng.below(1100))
      else => plain
    }
  })

  values[rng.below(32)] = if rng.chance(0.5) { peak } else { -peak }
  values.map(value => value.ldexp(exponent))
}

// Returns awkward values, in blocks whose exponents are at most `spread` apart.
pub fn awkward_values(edit rng: Rng, size: Size, spread: u8) -> List<F64> {
  lowest = rng.below(256 - Int(spread)) - 127
  var values = List<F64>()
  while values.size < size {
    exponent = lowest + rng.below(Int(spread) + 1)
    values.append(awkward_block(edit rng, exponent))
  }

  values.truncate(size)
  values
}
