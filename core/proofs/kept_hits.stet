// Why the heap in `highest` always holds the best hits so far.

part of ranking

// The hits are the best of those before `next`.
spec fn is_next(hits: [Hit], next: Hit, scores: [F64], count: Int) -> Bool {
  next.index < scores.size
    and identical(next.score, scores[next.index])
    and are_best(hits, scores, next.index, count)
    and every score in scores { not score.is_nan() }
}

proof fn heap_is_in_order(hits: [Hit], next: Hit) {
  require is_heap(hits, is_worse),
    not next.score.is_nan(),
    every hit in hits { not hit.score.is_nan() }

  claim is_strict_weak_order(hits + [next], is_worse)
  claim every i in 0..hits.size { not is_worse(hits[i], hits[0]) }
  claim if hits.size > 0 { is_strict_weak_order(hits.with_item_at(0, next), is_worse) }
}

proof fn adds_a_hit(before: [Hit], after: [Hit], next: Hit, scores: [F64], count: Int) {
  require is_next(before, next, scores, count), before.size < count
  require is_permutation(after, before + [next])

  claim are_best(after, scores, next.index + 1, count)
}

proof fn replaces_a_hit(before: [Hit], after: [Hit], next: Hit, scores: [F64], count: Int) {
  require is_next(before, next, scores, count), 0 < count <= before.size
  require next.score > before[0].score, every hit in before { not is_worse(hit, before[0]) }
  require is_permutation(after, before.with_item_at(0, next))

  claim are_best(after, scores, next.index + 1, count)

  prove times_in(before, next.index) == 0
}

proof fn skips_a_hit(hits: [Hit], next: Hit, scores: [F64], count: Int) {
  require is_next(hits, next, scores, count), every hit in hits { not is_worse(hit, hits[0]) }

  claim if hits.size >= count and (hits.size == 0 or next.score <= hits[0].score) {
    are_best(hits, scores, next.index + 1, count)
  }
}
