// Picks the best of many scores.

pub data Hit { index: Size, score: F64 }

// The `count` highest scores, from the highest. Of equal scores, the earlier comes first.
pub fn highest(scores: [F64], count: Size) -> List<Hit> {
  var kept = Heap<Hit>()
  for index, score in scores {
    if kept.size < count {
      kept.push(Hit { index, score }, is_worse)
    } else if kept.peek() is some(worst) and score > worst.score {
      kept.replace_first(Hit { index, score }, is_worse)
    }
  }

  var hits = kept.into_list()
  hits.sort_with((a, b) => is_worse(b, a))
  hits
}

fn is_worse(a: Hit, b: Hit) -> Bool {
  a.score < b.score or (a.score == b.score and a.index > b.index)
}
