// What counts as an explanation. The search only proposes sets of assumptions, and this module
// decides, from the user's own facts and rules, whether each one is an explanation.
import ./model { Evidence, Model }
import ./rules { Rule, follows, is_derivation }

pub type Explanation<Fact: Key + Copy + Owned> {
  pub readonly assumptions: List<Fact>,
  // The sum of the assumptions' costs. No list of Ints is long enough to overflow an i128.
  pub readonly cost: i128,
  // The rules that lead from the assumptions to what was seen, in an order in which they apply.
  pub readonly derivation: List<Rule<Fact>>,
  // Everything that's true if the assumptions are, including themselves.
  pub readonly predictions: Set<Fact>,
}

// Returns the explanation that makes just these assumptions, or none if they aren't one. The first
// `checked` of them are already known to be needed.
pub fn confirm<Fact: Key + Copy + Owned>(
  model: Model<Fact>,
  evidence: Evidence<Fact>,
  assumptions: [Fact],
  checked: Size = 0,
) -> Explanation<Fact>? {
  proved require are_needed(model, evidence, assumptions, checked)
  claim (result is not none) == explains(model, evidence, assumptions)
  claim if result is some(found) {
    found.assumptions == assumptions and is_right(found, model, evidence)
  }

  cost = try total_cost(model, assumptions)
  predictions = model.rules.consequences(assumptions)
  if not evidence.seen.all(fact => predictions.has(fact)) { return none }
  if evidence.ruled_out.any(fact => predictions.has(fact)) { return none }
  if model.forbidden.any(facts => facts.all(fact => predictions.has(fact))) { return none }

  for at in checked..assumptions.size {
    if not is_needed(model, evidence, assumptions, at) { return none }
  }

  derivation = model.rules.derivation(assumptions, evidence.seen)
  Explanation { assumptions, cost, derivation, predictions }
}

// Returns whether something that was seen would no longer follow without this assumption.
pub fn is_needed<Fact: Key + Copy + Owned>(
  model: Model<Fact>,
  evidence: Evidence<Fact>,
  assumptions: [Fact],
  at: Size,
) -> Bool {
  require at < assumptions.size
  claim result == not derives_all(model, assumptions.without(at), evidence.seen)

  var others = copy assumptions
  _ = others.remove(at)
  remaining = model.rules.consequences(others)
  not evidence.seen.all(fact => remaining.has(fact))
}

// Returns none if one of the facts may not be assumed.
fn total_cost<Fact: Key + Copy + Owned>(model: Model<Fact>, assumptions: [Fact]) -> i128? {
  claim (result is not none) == every fact in assumptions { model.costs.has(fact) }
  claim if result is some(total) { total == price(model, assumptions) }

  var total: i128 = 0
  for fact in assumptions { total += try model.costs.get(fact) }
  total
}

// The spec's definition of an explanation. Its last part also rules out assuming a fact twice.
pub spec fn explains<Fact: Key + Copy + Owned>(
  model: Model<Fact>,
  evidence: Evidence<Fact>,
  assumptions: [Fact],
) -> Bool {
  (every fact in assumptions { model.costs.has(fact) })
    and derives_all(model, assumptions, evidence.seen)
    and (every fact in evidence.ruled_out { not follows(model.rules.list, assumptions, fact) })
    and (every combination in model.forbidden { not derives_all(model, assumptions, combination) })
    and every at in 0..assumptions.size {
      not derives_all(model, assumptions.without(at), evidence.seen)
    }
}

pub spec fn is_right<Fact: Key + Copy + Owned>(
  found: Explanation<Fact>,
  model: Model<Fact>,
  evidence: Evidence<Fact>,
) -> Bool {
  explains(model, evidence, found.assumptions)
    and found.cost == price(model, found.assumptions)
    and is_derivation(found.derivation, model.rules.list, found.assumptions, evidence.seen)
    and every fact: Fact {
      found.predictions.has(fact) == follows(model.rules.list, found.assumptions, fact)
    }
}

pub spec fn are_needed<Fact: Key + Copy + Owned>(
  model: Model<Fact>,
  evidence: Evidence<Fact>,
  assumptions: [Fact],
  count: Int,
) -> Bool {
  count <= assumptions.size and every at in 0..count {
    not derives_all(model, assumptions.without(at), evidence.seen)
  }
}

pub spec fn derives_all<Fact: Key + Copy + Owned>(
  model: Model<Fact>,
  assumptions: [Fact],
  facts: [Fact],
) -> Bool {
  every fact in facts { follows(model.rules.list, assumptions, fact) }
}

pub spec fn price<Fact: Key + Copy + Owned>(model: Model<Fact>, assumptions: [Fact]) -> Int {
  assumptions.sum(fact => model.costs.get(fact) else 0)
}
