// Vectors that several test files use.

import random { Rng }
import ./core/model
import ./tinyfloat { Format, Vector, pack }

pub fn awkward_vector(edit rng: Rng, size: Size, spread: u8, format: Format) -> Vector {
  pack(model.awkward_values(edit rng, size, spread), format)
}

// Gives each value a block to itself.
pub fn spaced_out(values: [F64], format: Format = :fp4) -> Vector {
  pack(values.flat_map(value => [value] + List.filled(31, 0.0)), format)
}

// Three of these need the wide accumulator: the last of one batch, and two in the next.
pub fn odd_across_batches() -> List<Vector> {
  (large, huge) = (F64(1 << 53), F64(1 << 60))
  var vectors = List.filled(4100, spaced_out([0.5, 0.0, 0.0], :fp6))
  vectors[4095] = spaced_out([huge, 1.0, -huge], :fp6)
  vectors[4096] = spaced_out([large, 1.0, 1.0 / huge], :fp6)
  vectors[4099] = spaced_out([large, 1.0, -1.0 / huge], :fp6)
  vectors
}

// A query for three blocks.
pub fn all_ones() -> Vector { pack(List.filled(96, 1.0), :fp8) }
