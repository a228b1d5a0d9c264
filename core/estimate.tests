import random
import ./model

fn bounds_of(terms: [F64]) -> (F64, F64) {
  var estimate = Estimate.zero()
  for term in terms { estimate = estimate.plus(term) }
  estimate.bounds()
}

fn nearest_to(terms: [F64]) -> F64 { model.dot(terms, List.filled(terms.size, 1.0)) }

const large = F64(1 << 53)

test "a tie is settled if nothing was dropped" {
  expect bounds_of([large, 1.0]) == (large, large)
  expect bounds_of([large, 2.0, 1.0]) == (large + 4.0, large + 4.0)
}

test "a tie that a dropped term breaks is left open" {
  expect bounds_of([large, 1.0, each(1e-30, -1e-30)]) == (large, large + 2.0)
}

test "a dropped term does no harm away from a tie" {
  expect bounds_of([large, 1.25, 1e-30]) == (large + 2.0, large + 2.0)
}

test "a dropped term is still within the bounds once all the others have cancelled" {
  tiny = each(1e-30, -1e-30)
  (lower, upper) = bounds_of([4.0 * large, 1.0, tiny, -1.0, -4.0 * large])
  expect lower <= tiny <= upper
}

test "a total of zero has no sign" {
  for terms in [[-0.0, -0.0], [-1.0, 1.0]] { expect bounds_of(terms).0.bits() == 0 }
}

// Terms of few bits, about one and two doubles' widths apart, often make ties and often cancel.
test "the nearest double to the total is within the bounds" (seed: u32) {
  var rng = random.new(seed)
  for _ in 0..20 {
    lowest = rng.between(-264, 100)
    var terms = List.filled_by(rng.between(1, 8), _ => {
      digits = if rng.chance(0.8) { rng.between(-3, 3) } else { rng.between(-(1 << 53), 1 << 53) }
      F64(digits).ldexp(lowest + 53 * rng.below(4) + rng.below(3))
    })

    terms += terms.first_items(rng.below(3)).map(term => -term)
    rng.shuffle(edit terms)
    (lower, upper) = bounds_of(terms)
    expect lower <= nearest_to(terms) <= upper
  }
}
