// Why the heap in `highest` always holds the best hits so far.

part of ranking

// The hits are the best of those before `next`.
spec fn is_next(
  hits: [Hit],
  next: Hit,
  scores: [F64],
  count: Int,
  id_at: fn(Size) -> u64?,
) -> Bool {
  next.index < scores.size
    and can_be_ranked(scores, id_at)
    and identical(next.score, scores[next.index])
    and are_best(hits, scores, next.index, count, id_at)
}

proof fn heap_is_in_order(hits: [Hit], next: Hit, id_at: fn(Size) -> u64?) {
  require is_heap(hits, (a, b) => is_worse(a, b, id_at)),
    not next.score.is_nan(),
    every hit in hits { not hit.score.is_nan() }
  require id_at(next.index) is not none, every hit in hits { id_at(hit.index) is not none }

  claim is_strict_weak_order(hits + [next], (a, b) => is_worse(a, b, id_at))
  claim every i in 0..hits.size { not is_worse(hits[i], hits[0], id_at) }
  claim if hits.size > 0 {
    is_strict_weak_order(hits.with_item_at(0, next), (a, b) => is_worse(a, b, id_at))
  }
}

proof fn adds_a_hit(
  before: [Hit],
  after: [Hit],
  next: Hit,
  scores: [F64],
  count: Int,
  id_at: fn(Size) -> u64?,
) {
  require is_next(before, next, scores, count, id_at), before.size < count
  require is_permutation(after, before + [next])

  claim are_best(after, scores, next.index + 1, count, id_at)
}

proof fn replaces_a_hit(
  before: [Hit],
  after: [Hit],
  next: Hit,
  scores: [F64],
  count: Int,
  id_at: fn(Size) -> u64?,
) {
  require is_next(before, next, scores, count, id_at), 0 < count <= before.size
  require is_worse(before[0], next, id_at),
    every hit in before { not is_worse(hit, before[0], id_at) }
  require is_permutation(after, before.with_item_at(0, next))

  claim are_best(after, scores, next.index + 1, count, id_at)

  prove times_in(before, next.index) == 0
}

proof fn skips_a_hit(hits: [Hit], next: Hit, scores: [F64], count: Int, id_at: fn(Size) -> u64?) {
  require is_next(hits, next, scores, count, id_at),
    every hit in hits { not is_worse(hit, hits[0], id_at) }

  claim if hits.size >= count and (hits.size == 0 or not is_worse(hits[0], next, id_at)) {
    are_best(hits, scores, next.index + 1, count, id_at)
  }
}

proof fn hits_can_be_sorted(hits: [Hit], scores: [F64], count: Int, id_at: fn(Size) -> u64?) {
  require can_be_ranked(scores, id_at)
  require are_best(hits, scores, scores.size, count, id_at)

  claim is_strict_weak_order(hits, (a, b) => is_worse(b, a, id_at))
}

proof fn sorting_ranks_them(
  before: [Hit],
  after: [Hit],
  scores: [F64],
  count: Int,
  id_at: fn(Size) -> u64?,
) {
  require can_be_ranked(scores, id_at)
  require are_best(before, scores, scores.size, count, id_at)
  require is_permutation(after, before), after.sorted((a, b) => is_worse(b, a, id_at))

  claim is_ranking(after, scores, count, id_at)
}
