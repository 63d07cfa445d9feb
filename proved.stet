// What a search and a suggestion mean for the person who acts on them. This file is only here for
// its proofs.
import ./abduce { explain }
import ./logic/explanation { Explanation, assumed_cost, explains, is_right, total_cost }
import ./logic/laws { have_same_items }
import ./logic/model { Cost, Evidence, Model, rules_of }
import ./logic/rules { Rule, follows }
import ./logic/suggestion { Suggestion, tells_apart }

// The promises of `Search`, in terms of nothing but what a caller passes in and gets back.
pub fn cheapest_few(
  model: Model<Int>,
  evidence: Evidence<Int>,
  count: Size,
) -> List<Explanation<Int>> {
  // Each one is a real explanation at its true cost, and they come from the cheapest up.
  claim every found in result { is_right(found, model, evidence) }
  claim every at in 1..result.size { result[at - 1].cost <= result[at].cost }

  // Nobody is shown the same explanation twice.
  claim every at, found in result {
    every earlier in 0..at {
      not have_same_items(result[earlier].assumptions, found.assumptions)
    }
  }

  // An explanation is only left out if the list is full of others that cost no more.
  claim every assumptions: List<Int> {
    if explains(model, evidence, assumptions) {
      (any found in result { have_same_items(found.assumptions, assumptions) })
        or (result.size == count
          and every found in result { found.cost <= total_cost(model, evidence, assumptions) })
    }
  }

  var search = explain(model, evidence.seen, evidence.ruled_out, evidence.doubtful)
  search.next_few(count)
}

// The same for a new search's contenders.
pub fn closest_few(
  model: Model<Int>,
  evidence: Evidence<Int>,
  margin: Cost,
  count: Size,
) -> List<Explanation<Int>> {
  claim result.size <= count, every found in result { is_right(found, model, evidence) }

  // Nobody is sent to check on an explanation that's too far behind another.
  claim every found in result {
    every assumptions: List<Int> {
      if explains(model, evidence, assumptions) {
        found.cost <= total_cost(model, evidence, assumptions) + margin
      }
    }
  }

  // Nobody who has room for more stops checking while a close rival goes unmentioned.
  claim every assumptions: List<Int> {
    if result.size < count and explains(model, evidence, assumptions) {
      any found in result {
        have_same_items(found.assumptions, assumptions)
          or found.cost + margin < total_cost(model, evidence, assumptions)
      }
    }
  }

  var search = explain(model, evidence.seen, evidence.ruled_out, evidence.doubtful)
  contenders = search.contenders(margin, count)
  prove every found in contenders {
    every assumptions: List<Int> {
      if explains(model, evidence, assumptions)
          and have_same_items(found.assumptions, assumptions) {
        found.cost == total_cost(model, evidence, assumptions)
      }
    }
  } by {
    order_keeps_cost(model, evidence, found.assumptions, assumptions)
  }

  contenders
}

// An explanation costs the same with its assumptions in another order.
proof fn order_keeps_cost(model: Model<Int>, evidence: Evidence<Int>, a: [Int], b: [Int]) {
  require explains(model, evidence, a), explains(model, evidence, b), have_same_items(a, b)
  claim total_cost(model, evidence, a) == total_cost(model, evidence, b)

  assumes_nothing_twice(model, evidence, a)
  assumes_nothing_twice(model, evidence, b)
  same_facts_follow(rules_of(model).list, a, b)
  prove is_permutation(a, b)
}

proof fn assumes_nothing_twice(model: Model<Int>, evidence: Evidence<Int>, assumptions: [Int]) {
  require explains(model, evidence, assumptions)
  claim assumptions.all_distinct(fact => fact)
}

proof fn same_facts_follow(rules: [Rule<Int>], a: [Int], b: [Int]) {
  require have_same_items(a, b)
  claim every fact: Int { follows(rules, a, fact) == follows(rules, b, fact) }
}

// Nobody is charged for a report that an explanation agrees with, or left unaware of one that it
// doesn't, and no price buys off a firm report.
pub proof fn hides_no_disagreement(
  model: Model<Int>,
  evidence: Evidence<Int>,
  found: Explanation<Int>,
) {
  require is_right(found, model, evidence)
  claim every fact in evidence.seen { found.predictions.has(fact) }
  claim every fact in evidence.ruled_out { not found.predictions.has(fact) }
  claim every report in evidence.doubtful {
    agrees = found.predictions.has(report.fact) == (report.side is :seen)
    found.set_aside.count_of(report) == if agrees { 0 } else { evidence.doubtful.count_of(report) }
  }

  claim every report in found.set_aside { evidence.doubtful.has(report) }
  claim found.cost
    == assumed_cost(model, found.assumptions) + found.set_aside.sum(report => report.price)
}

// However wrong the doubtful reports are, they take no explanation away.
pub proof fn doubts_lose_nothing(
  model: Model<Int>,
  firm: Evidence<Int>,
  all: Evidence<Int>,
  assumptions: [Int],
) {
  require firm.doubtful.is_empty(), all.seen == firm.seen, all.ruled_out == firm.ruled_out
  require explains(model, firm, assumptions)
  claim explains(model, all, assumptions)
}

// Nobody is sent to check something that they've already reported firmly.
pub proof fn never_asks_again(
  model: Model<Int>,
  evidence: Evidence<Int>,
  leaders: [Explanation<Int>],
  check: Suggestion<Int>,
) {
  require every leader in leaders { is_right(leader, model, evidence) }
  require tells_apart(check, leaders)
  claim not evidence.seen.has(check.fact) and not evidence.ruled_out.has(check.fact)
}

// If the fact is then seen, the leaders that are still explanations are just those in `if_seen`.
pub proof fn once_seen(
  model: Model<Int>,
  before: Evidence<Int>,
  after: Evidence<Int>,
  leaders: [Explanation<Int>],
  check: Suggestion<Int>,
) {
  require every leader in leaders { is_right(leader, model, before) }
  require tells_apart(check, leaders)
  require after.seen == before.seen + [check.fact], after.ruled_out == before.ruled_out
  require after.doubtful == before.doubtful
  claim every at, leader in leaders {
    explains(model, after, leader.assumptions) == check.if_seen.has(at)
  }
}

// If it's ruled out, they're just those in `if_ruled_out`.
pub proof fn once_ruled_out(
  model: Model<Int>,
  before: Evidence<Int>,
  after: Evidence<Int>,
  leaders: [Explanation<Int>],
  check: Suggestion<Int>,
) {
  require every leader in leaders { is_right(leader, model, before) }
  require tells_apart(check, leaders)
  require after.seen == before.seen, after.ruled_out == before.ruled_out + [check.fact]
  require after.doubtful == before.doubtful
  claim every at, leader in leaders {
    explains(model, after, leader.assumptions) == check.if_ruled_out.has(at)
  }
}
