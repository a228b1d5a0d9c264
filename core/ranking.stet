// Picks the best of many scores.

part proofs/kept_hits

pub data Hit { index: Size, score: F64 }

spec fn comes_before(first: Int, second: Int, scores: [F64]) -> Bool {
  require 0 <= first < scores.size, 0 <= second < scores.size

  scores[first] > scores[second] or (scores[first] == scores[second] and first < second)
}

// The hits are the best `count` of the first `seen` scores, in any order.
spec fn are_best(hits: [Hit], scores: [F64], seen: Int, count: Int) -> Bool {
  require 0 <= seen <= scores.size

  hits.size == min(count, seen)
    and (every hit in hits { hit.index < seen and identical(hit.score, scores[hit.index]) })
    and every index in 0..seen {
      times_in(hits, index) == 1
        or (times_in(hits, index) == 0
          and seen > count
          and every hit in hits { comes_before(hit.index, index, scores) })
    }
}

spec fn times_in(hits: [Hit], index: Int) -> Int { hits.count(hit => hit.index == index) }

pub spec fn has_no_nan(scores: [F64]) -> Bool {
  every score in scores { not score.is_nan() }
}

pub spec fn is_ranking(hits: [Hit], scores: [F64], count: Int) -> Bool {
  are_best(hits, scores, scores.size, count)
    and every i in 1..hits.size { comes_before(hits[i - 1].index, hits[i].index, scores) }
}

// The `count` highest scores, from the highest. Of equal scores, the earlier comes first.
pub fn highest(scores: [F64], count: Size) -> List<Hit> {
  claim if has_no_nan(scores) { is_ranking(result, scores, count) }

  var kept = Heap<Hit>()
  for index, score in scores {
    invariant if has_no_nan(scores) {
      are_best(kept.items(), scores, index, count) and is_heap(kept.items(), is_worse)
    }

    spec (before, next) = (kept.items(), Hit { index, score })
    proof if has_no_nan(scores) { heap_is_in_order(before, next) }
    if kept.size < count {
      kept.push(Hit { index, score }, is_worse)
      proof if has_no_nan(scores) { adds_a_hit(before, kept.items(), next, scores, count) }
    } else if kept.peek() is some(worst) and score > worst.score {
      kept.replace_first(Hit { index, score }, is_worse)
      proof if has_no_nan(scores) { replaces_a_hit(before, kept.items(), next, scores, count) }
    }

    proof if has_no_nan(scores) { skips_a_hit(before, next, scores, count) }
  }

  var hits = kept.into_list()
  hits.sort_with((a, b) => is_worse(b, a))

  hits
}

fn is_worse(a: Hit, b: Hit) -> Bool {
  a.score < b.score or (a.score == b.score and a.index > b.index)
}
