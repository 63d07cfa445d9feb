// Chooses what to observe next.
import ./explanation { Explanation }

// A fact to check, and the positions of the leaders that would still stand after each outcome.
// Each leader is in exactly one of the lists, and neither is empty.
pub data Suggestion<Fact: Key + Copy + Owned> {
  fact: Fact,
  if_seen: List<Size>,
  if_ruled_out: List<Size>,
}

// Returns the first of the observable facts that splits the leaders most evenly, or none if they
// agree about all of those.
pub fn best_split<Fact: Key + Copy + Owned>(
  leaders: [Explanation<Fact>],
  observable: [Fact],
) -> Suggestion<Fact>? {
  claim if result is some(best) { observable.has(best.fact) and tells_apart(best, leaders) }
  claim every fact in observable { is_no_better(fact, result, leaders) }

  var best: Suggestion<Fact>? = none, most_removed = 0
  for fact in observable {
    invariant if best is some(held) {
      observable.has(held.fact)
        and tells_apart(held, leaders)
        and most_removed == evenness(leaders, held.fact)
    } else {
      most_removed == 0
    }

    split = split_by(leaders, fact)
    surely_removed = min(split.if_seen.size, split.if_ruled_out.size)
    if surely_removed > most_removed {
      best = split
      most_removed = surely_removed
    }
  }

  best
}

// Returns every fact that a leader predicts. Those that none assumes come first, since a cause is
// usually harder to observe than its effects.
pub fn effects_then_causes<Fact: Key + Copy + Owned>(leaders: [Explanation<Fact>]) -> List<Fact> {
  claim every leader in leaders {
    every fact in leader.predictions { result.has(fact) }
  }

  var predicted = Set<Fact>(), assumed = Set<Fact>()
  for at, leader in leaders {
    invariant every earlier in leaders[..at] {
      every fact in earlier.predictions { predicted.has(fact) }
    }

    predicted.add_all(leader.predictions)
    assumed.extend(leader.assumptions)
  }

  predicted.difference(assumed).union(assumed).keys()
}

fn split_by<Fact: Key + Copy + Owned>(
  leaders: [Explanation<Fact>],
  fact: Fact,
) -> Suggestion<Fact> {
  claim result.fact == fact and sorts(result, leaders)

  var split = Suggestion { fact, if_seen: [], if_ruled_out: [] }
  for at, leader in leaders {
    if leader.predictions.has(fact) { split.if_seen.push(at) } else { split.if_ruled_out.push(at) }
  }

  split
}

pub spec fn tells_apart<Fact: Key + Copy + Owned>(
  split: Suggestion<Fact>,
  leaders: [Explanation<Fact>],
) -> Bool {
  sorts(split, leaders) and split.if_seen.size > 0 and split.if_ruled_out.size > 0
}

// One list has just the leaders that predict the fact, and the other has just the rest.
spec fn sorts<Fact: Key + Copy + Owned>(
  split: Suggestion<Fact>,
  leaders: [Explanation<Fact>],
) -> Bool {
  split.if_seen.size == leaders.count(leader => leader.predictions.has(split.fact))
    and split.if_ruled_out.size == leaders.size - split.if_seen.size
    and every at: Size {
      split.if_seen.has(at) == (at < leaders.size and leaders[at].predictions.has(split.fact))
        and split.if_ruled_out.has(at)
          == (at < leaders.size and not leaders[at].predictions.has(split.fact))
    }
}

// A fact splits the leaders no more evenly than the suggestion does, or not at all if there's none.
pub spec fn is_no_better<Fact: Key + Copy + Owned>(
  fact: Fact,
  suggestion: Suggestion<Fact>?,
  leaders: [Explanation<Fact>],
) -> Bool {
  evenness(leaders, fact) <= if suggestion is some(best) { evenness(leaders, best.fact) } else { 0 }
}

// How many leaders are sure to fall once this fact is checked.
spec fn evenness<Fact: Key + Copy + Owned>(leaders: [Explanation<Fact>], fact: Fact) -> Int {
  predicting = leaders.count(leader => leader.predictions.has(fact))
  min(predicting, leaders.size - predicting)
}
