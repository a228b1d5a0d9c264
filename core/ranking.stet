// Picks the best of many scores.

part proofs/kept_hits

pub data Hit { index: Size, score: F64 }

spec fn comes_before(first: Int, second: Int, scores: [F64], id_at: fn(Size) -> u64?) -> Bool {
  require 0 <= first < scores.size, 0 <= second < scores.size

  scores[first] > scores[second]
    or (scores[first] == scores[second]
      and first != second
      and id_at(first) is some(low)
      and id_at(second) is some(high)
      and low <= high)
}

// The hits are the best `count` of the first `seen` scores, in any order.
spec fn are_best(
  hits: [Hit],
  scores: [F64],
  seen: Int,
  count: Int,
  id_at: fn(Size) -> u64?,
) -> Bool {
  require 0 <= seen <= scores.size

  hits.size == min(count, seen)
    and (every hit in hits { hit.index < seen and identical(hit.score, scores[hit.index]) })
    and every index in 0..seen {
      times_in(hits, index) == 1
        or (times_in(hits, index) == 0
          and seen > count
          and every hit in hits { comes_before(hit.index, index, scores, id_at) })
    }
}

spec fn times_in(hits: [Hit], index: Int) -> Int { hits.count(hit => hit.index == index) }

pub spec fn has_no_nan(scores: [F64]) -> Bool {
  every score in scores { not score.is_nan() }
}

spec fn has_ids(size: Int, id_at: fn(Size) -> u64?) -> Bool {
  every index in 0..size { id_at(index) is not none }
}

pub spec fn can_be_ranked(scores: [F64], id_at: fn(Size) -> u64?) -> Bool {
  has_no_nan(scores) and has_ids(scores.size, id_at)
}

pub spec fn is_ranking(hits: [Hit], scores: [F64], count: Int, id_at: fn(Size) -> u64?) -> Bool {
  are_best(hits, scores, scores.size, count, id_at) and every i in 1..hits.size {
    comes_before(hits[i - 1].index, hits[i].index, scores, id_at)
  }
}

// The `count` highest scores, from the highest. Of equal scores, the one with the lower id comes
// first.
//
// `is_rankable` is a condition of the claims, because a `require` would pass over every score
// again, and a `proved require` would have to be proved again by each program that searches, which
// can stop its release.
pub fn highest(scores: [F64], count: Size, id_at: pure fn(Size) -> u64?) -> List<Hit> {
  spec is_rankable = can_be_ranked(scores, id_at)

  claim every hit in result { hit.index < scores.size }
  claim if is_rankable { is_ranking(result, scores, count, id_at) }

  var kept = Heap<Hit>()
  for index, score in scores {
    invariant every hit in kept.items() { hit.index < index }
    invariant if is_rankable {
      are_best(kept.items(), scores, index, count, id_at)
        and is_heap(kept.items(), (a, b) => is_worse(a, b, id_at))
    }

    spec (before, next) = (kept.items(), Hit { index, score })
    proof if is_rankable { heap_is_in_order(before, next, id_at) }
    if kept.size < count {
      kept.push(Hit { index, score }, (a, b) => is_worse(a, b, id_at))
      proof if is_rankable { adds_a_hit(before, kept.items(), next, scores, count, id_at) }
    } else if kept.peek() is some(worst)
        and score >= worst.score
        and is_worse(worst, Hit { index, score }, id_at) {
      kept.replace_first(Hit { index, score }, (a, b) => is_worse(a, b, id_at))
      proof if is_rankable {
        replaces_a_hit(before, kept.items(), next, scores, count, id_at)
      }
    }

    proof if is_rankable { skips_a_hit(before, next, scores, count, id_at) }
  }

  var hits = kept.into_list()
  spec unsorted = hits
  proof if is_rankable { hits_can_be_sorted(hits, scores, count, id_at) }
  hits.sort_with((a, b) => is_worse(b, a, id_at))
  proof if is_rankable { sorting_ranks_them(unsorted, hits, scores, count, id_at) }

  hits
}

fn is_worse(a: Hit, b: Hit, id_at: pure fn(Size) -> u64?) -> Bool {
  a.score < b.score or (a.score == b.score and is_higher(id_at(a.index), id_at(b.index)))
}

// Every hit has an id. They're optional because the heap's proofs need an order that can't panic.
fn is_higher(first: u64?, second: u64?) -> Bool {
  first is some(high) and second is some(low) and high > low
}
