// What a suggestion means for the person who acts on it. This file is only here for its proofs.
import ./logic/explanation { Explanation, explains, is_right }
import ./logic/model { Evidence, Model }
import ./logic/suggestion { Suggestion, tells_apart }

// Nobody is sent to check something that they've already reported.
pub proof fn never_asks_again(
  model: Model<Int>,
  evidence: Evidence<Int>,
  leaders: [Explanation<Int>],
  check: Suggestion<Int>,
) {
  require every leader in leaders { is_right(leader, model, evidence) }
  require tells_apart(check, leaders)
  claim not evidence.seen.has(check.fact) and not evidence.ruled_out.has(check.fact)
}

// If the fact is then seen, the leaders that are still explanations are just those in `if_seen`.
pub proof fn once_seen(
  model: Model<Int>,
  before: Evidence<Int>,
  after: Evidence<Int>,
  leaders: [Explanation<Int>],
  check: Suggestion<Int>,
) {
  require every leader in leaders { is_right(leader, model, before) }
  require tells_apart(check, leaders)
  require after.seen == before.seen + [check.fact], after.ruled_out == before.ruled_out
  claim every at, leader in leaders {
    explains(model, after, leader.assumptions) == check.if_seen.has(at)
  }
}

// If it's ruled out, they're just those in `if_ruled_out`.
pub proof fn once_ruled_out(
  model: Model<Int>,
  before: Evidence<Int>,
  after: Evidence<Int>,
  leaders: [Explanation<Int>],
  check: Suggestion<Int>,
) {
  require every leader in leaders { is_right(leader, model, before) }
  require tells_apart(check, leaders)
  require after.seen == before.seen, after.ruled_out == before.ruled_out + [check.fact]
  claim every at, leader in leaders {
    explains(model, after, leader.assumptions) == check.if_ruled_out.has(at)
  }
}
