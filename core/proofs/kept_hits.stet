// Why the heap in `highest` always holds the best hits so far.

part of ranking

// The hits are the best of those before `next`.
spec fn is_next(hits: [Hit], next: Hit, scores: [F64], count: Int) -> Bool {
  next.index < scores.size
    and identical(next.score, scores[next.index])
    and are_best(hits, scores, next.index, count)
    and every score in scores { not score.is_nan() }
}

proof fn heap_is_in_order(hits: [Hit], next: Hit) {
  require is_heap(hits, is_worse),
    not next.score.is_nan(),
    every hit in hits { not hit.score.is_nan() }

  claim is_strict_weak_order(hits + [next], is_worse) by { is_a_valid_order(hits + [next]) }
  claim every i in 0..hits.size { not is_worse(hits[i], hits[0]) } by { first_is_worst(hits, i) }
  claim if hits.size > 0 { is_strict_weak_order(hits.with_item_at(0, next), is_worse) } by {
    is_a_valid_order(hits.with_item_at(0, next))
  }
}

proof fn is_a_valid_order(hits: [Hit]) {
  require every hit in hits { not hit.score.is_nan() }

  claim is_strict_weak_order(hits, is_worse)
}

proof fn first_is_worst(hits: [Hit], i: Int) {
  require is_heap(hits, is_worse), 0 <= i < hits.size, every hit in hits { not hit.score.is_nan() }

  claim not is_worse(hits[i], hits[0])

  if i > 0 { first_is_worst(hits, (i - 1) / 2) }
}

proof fn any_order_is_best(hits: [Hit], reordered: [Hit], scores: [F64], seen: Int, count: Int) {
  require 0 <= seen <= scores.size,
    are_best(hits, scores, seen, count),
    is_permutation(reordered, hits)

  claim are_best(reordered, scores, seen, count)

  prove every index in 0..seen { times_in(reordered, index) == times_in(hits, index) }
  prove every hit in reordered {
    any other in hits { identical(hit, other) }
  }
}

proof fn adds_a_hit(before: [Hit], after: [Hit], next: Hit, scores: [F64], count: Int) {
  require is_next(before, next, scores, count), before.size < count
  require is_permutation(after, before + [next])

  claim are_best(after, scores, next.index + 1, count)

  prove times_in(before, next.index) == 0
  prove every index in 0..next.index { times_in(before, index) == 1 }
  prove every index in 0..next.index + 1 { times_in(before + [next], index) == 1 }

  any_order_is_best(before + [next], after, scores, next.index + 1, count)
}

proof fn replaces_a_hit(before: [Hit], after: [Hit], next: Hit, scores: [F64], count: Int) {
  require is_next(before, next, scores, count), 0 < count <= before.size
  require next.score > before[0].score, every hit in before { not is_worse(hit, before[0]) }
  require is_permutation(after, before.with_item_at(0, next))

  claim are_best(after, scores, next.index + 1, count)

  replaced = before.with_item_at(0, next)
  prove times_in(before, next.index) == 0
  prove every index in 0..next.index + 1 {
    times_in(replaced, index)
      == times_in(before, index) + Int(index == next.index) - Int(index == before[0].index)
  }

  prove times_in(replaced, before[0].index) == 0
  prove every hit in replaced { comes_before(hit.index, before[0].index, scores) }
  any_order_is_best(replaced, after, scores, next.index + 1, count)
}

proof fn skips_a_hit(hits: [Hit], next: Hit, scores: [F64], count: Int) {
  require is_next(hits, next, scores, count), every hit in hits { not is_worse(hit, hits[0]) }

  claim if hits.size >= count and (hits.size == 0 or next.score <= hits[0].score) {
    are_best(hits, scores, next.index + 1, count)
  }

  prove times_in(hits, next.index) == 0
}

proof fn neighbors_differ(hits: [Hit], i: Int) {
  require 0 < i < hits.size, times_in(hits, hits[i].index) <= 1

  claim hits[i - 1].index != hits[i].index
}
