// What counts as an explanation. The search only proposes sets of assumptions, and this module
// decides, from the user's own facts and rules, whether each one is an explanation.
import ./model { Evidence, Model, Report }
import ./rules { Rule, follows, is_derivation, is_known }

pub type Explanation<Fact: Key + Copy + Owned> {
  pub readonly assumptions: List<Fact>,
  // The doubtful reports that it disagrees with, in the order in which they were given.
  pub readonly set_aside: List<Report<Fact>>,
  // The sum of the assumptions' costs and those reports' prices. No list of Ints is long enough to
  // overflow an i128.
  pub readonly cost: i128,
  // The rules that lead from the assumptions to each reported fact that follows from them, in an
  // order in which they apply.
  pub readonly derivation: List<Rule<Fact>>,
  // Everything that's true if the assumptions are, including themselves.
  pub readonly predictions: Set<Fact>,
}

// Returns the explanation that makes just these assumptions, or none if they aren't one. The first
// `checked` of them are already known to be needed.
pub fn confirm<Fact: Key + Copy + Owned>(
  model: Model<Fact>,
  evidence: Evidence<Fact>,
  assumptions: [Fact],
  checked: Size = 0,
) -> Explanation<Fact>? {
  proved require are_needed(model, evidence, assumptions, checked)
  claim (result is not none) == explains(model, evidence, assumptions)
  claim if result is some(found) {
    found.assumptions == assumptions and is_right(found, model, evidence)
  }

  spent = try add_costs(model, assumptions)
  predictions = model.rules.consequences(assumptions)
  if not evidence.seen.all(fact => predictions.has(fact)) { return none }
  if evidence.ruled_out.any(fact => predictions.has(fact)) { return none }
  if model.forbidden.any(facts => facts.all(fact => predictions.has(fact))) { return none }

  for at in checked..assumptions.size {
    if not is_needed(model, evidence, assumptions, at) { return none }
  }

  set_aside =
    evidence.doubtful.filter(report => predictions.has(report.fact) != (report.side is :seen))
  cost = spent + set_aside.sum(report => i128(report.price))
  derived = evidence.doubtful.map(report => report.fact).filter(fact => predictions.has(fact))
  derivation = model.rules.derivation(assumptions, evidence.seen + derived)
  Explanation { assumptions, set_aside, cost, derivation, predictions }
}

// Returns whether something that was seen would no longer follow without this assumption.
pub fn is_needed<Fact: Key + Copy + Owned>(
  model: Model<Fact>,
  evidence: Evidence<Fact>,
  assumptions: [Fact],
  at: Size,
) -> Bool {
  require at < assumptions.size
  claim result == needs(model, evidence, assumptions, at)

  var others = copy assumptions
  _ = others.remove(at)
  remaining = model.rules.consequences(others)
  if not evidence.seen.all(fact => remaining.has(fact)) { return true }

  predictions = model.rules.consequences(assumptions)
  evidence.doubtful.any(report => {
    report.side is :seen and predictions.has(report.fact) and not remaining.has(report.fact)
  })
}

// Returns none if one of the facts may not be assumed.
fn add_costs<Fact: Key + Copy + Owned>(model: Model<Fact>, assumptions: [Fact]) -> i128? {
  claim (result is not none) == every fact in assumptions { model.costs.has(fact) }
  claim if result is some(total) { total == assumed_cost(model, assumptions) }

  var total: i128 = 0
  for fact in assumptions { total += try model.costs.get(fact) }
  total
}

// The spec's definition of an explanation. Its last part also rules out assuming a fact twice.
pub spec fn explains<Fact: Key + Copy + Owned>(
  model: Model<Fact>,
  evidence: Evidence<Fact>,
  assumptions: [Fact],
) -> Bool {
  (every fact in assumptions { model.costs.has(fact) })
    and derives_all(model, assumptions, evidence.seen)
    and (every fact in evidence.ruled_out { not follows(model.rules.list, assumptions, fact) })
    and (every combination in model.forbidden { not derives_all(model, assumptions, combination) })
    and every at in 0..assumptions.size { needs(model, evidence, assumptions, at) }
}

// Without the assumption at this position, a firmly seen fact doesn't follow, or a doubtfully seen
// one is lost.
pub spec fn needs<Fact: Key + Copy + Owned>(
  model: Model<Fact>,
  evidence: Evidence<Fact>,
  assumptions: [Fact],
  at: Int,
) -> Bool {
  0 <= at < assumptions.size
    and (not derives_all(model, assumptions.without(at), evidence.seen)
      or any report in evidence.doubtful {
        report.side is :seen
          and follows(model.rules.list, assumptions, report.fact)
          and not follows(model.rules.list, assumptions.without(at), report.fact)
      })
}

pub spec fn sets_aside<Fact: Key + Copy + Owned>(
  rules: [Rule<Fact>],
  assumptions: [Fact],
  report: Report<Fact>,
) -> Bool {
  match report.side {
    :seen => not follows(rules, assumptions, report.fact)
    :ruled_out => follows(rules, assumptions, report.fact)
  }
}

pub spec fn is_right<Fact: Key + Copy + Owned>(
  found: Explanation<Fact>,
  model: Model<Fact>,
  evidence: Evidence<Fact>,
) -> Bool {
  explains(model, evidence, found.assumptions)
    and found.set_aside
      == evidence.doubtful.filter(report => sets_aside(model.rules.list, found.assumptions, report))
    and found.cost == total_cost(model, evidence, found.assumptions)
    and is_derivation(found.derivation, model.rules.list, found.assumptions, evidence.seen)
    and (every report in evidence.doubtful {
      if follows(model.rules.list, found.assumptions, report.fact) {
        is_known(found.assumptions, found.derivation, found.derivation.size, report.fact)
      }
    })
    and every fact: Fact {
      found.predictions.has(fact) == follows(model.rules.list, found.assumptions, fact)
    }
}

pub spec fn are_needed<Fact: Key + Copy + Owned>(
  model: Model<Fact>,
  evidence: Evidence<Fact>,
  assumptions: [Fact],
  count: Int,
) -> Bool {
  count <= assumptions.size and every at in 0..count { needs(model, evidence, assumptions, at) }
}

pub spec fn derives_all<Fact: Key + Copy + Owned>(
  model: Model<Fact>,
  assumptions: [Fact],
  facts: [Fact],
) -> Bool {
  every fact in facts { follows(model.rules.list, assumptions, fact) }
}

// What an explanation costs, with the reports that it sets aside.
pub spec fn total_cost<Fact: Key + Copy + Owned>(
  model: Model<Fact>,
  evidence: Evidence<Fact>,
  assumptions: [Fact],
) -> Int {
  assumed_cost(model, assumptions) + penalty(model.rules.list, evidence.doubtful, assumptions)
}

// The prices of the reports that are set aside.
pub spec fn penalty<Fact: Key + Copy + Owned>(
  rules: [Rule<Fact>],
  reports: [Report<Fact>],
  assumptions: [Fact],
) -> Int {
  reports.sum(report => if sets_aside(rules, assumptions, report) { report.price } else { 0 })
}

pub spec fn assumed_cost<Fact: Key + Copy + Owned>(model: Model<Fact>, assumptions: [Fact]) -> Int {
  assumptions.sum(fact => model.costs.get(fact) else 0)
}
