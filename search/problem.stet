// The part of a model that bears on some evidence, with numbers in place of the user's facts. The
// search works on this, so its steps take no longer in a model that has many other rules.
import ../logic/model { Cost, Evidence, Model, rules_of }
import ../logic/rules { Rule }

pub type FactId = Size

// A candidate is a fact that may be assumed and could help to derive something that was seen. The
// candidates have the first ids, so `costs` has an item for each of them and no others.
pub type Problem {
  pub readonly costs: List<Cost>,
  pub readonly cheapest_first: List<FactId>,
  pub readonly goals: Set<FactId>,
  // An extra fact, which follows from any forbidden combination and anything that was ruled out.
  pub readonly contradiction: FactId,
  pub readonly rules: List<Rule<FactId>>,
  pub readonly by_premise: List<List<Size>>,
  pub readonly by_conclusion: List<List<Size>>,
}

pub fn Problem.fact_count(self) -> Size { @by_premise.size }

pub fn Problem.cost_of(self, candidates: [FactId]) -> i128 {
  candidates.sum(id => i128(@costs[id]))
}

// Returns the candidates, in the order in which the model first allowed them.
pub fn find_candidates<Fact: Key + Copy + Owned>(model: Model<Fact>, seen: [Fact]) -> List<Fact> {
  behind = rules_of(model).trace_back(seen, _ => true).facts
  positions = behind.filter_map(fact => model.costs.position(fact)).sorted()
  positions.map(position => model.costs.key_at(position))
}

pub fn pose<Fact: Key + Copy + Owned>(
  model: Model<Fact>,
  evidence: Evidence<Fact>,
  candidates: [Fact],
) -> Problem {
  rules = rules_of(model)

  // A rule or a conflict can be left out if even all the candidates together don't bring it about.
  reachable = rules.consequences(candidates)
  conflicts = (evidence.ruled_out.map(fact => List.filled(1, fact)) + model.forbidden).filter(
    facts => facts.all(fact => reachable.has(fact))
  )
  relevant = rules.trace_back(
    candidates + evidence.seen + conflicts.flat_map(facts => facts),
    rule => rule.premises.all(fact => reachable.has(fact)),
  )

  costs = candidates.map(fact => model.costs[fact])
  contradiction = relevant.facts.size
  var problem = Problem {
    costs,
    cheapest_first: List.filled_by(costs.size, id => FactId(id)).sorted_by(id => costs[id]),
    goals: Set.of(distinct_ids(relevant.facts, evidence.seen)),
    contradiction,
    rules: [],
    by_premise: List.filled(contradiction + 1, []),
    by_conclusion: List.filled(contradiction + 1, []),
  }

  for number in relevant.rule_numbers {
    rule = rules.list[number]
    problem.add_rule(
      distinct_ids(relevant.facts, rule.premises),
      id_of(relevant.facts, rule.conclusion),
    )
  }

  for facts in conflicts {
    problem.add_rule(distinct_ids(relevant.facts, facts), contradiction)
  }

  problem
}

fn Problem.add_rule(edit self, take premises: List<FactId>, conclusion: FactId) {
  for premise in premises { @by_premise[premise].push(@rules.size) }
  @by_conclusion[conclusion].push(@rules.size)
  @rules.push(Rule { premises, conclusion })
}

fn distinct_ids<Fact: Key + Copy + Owned>(numbered: Set<Fact>, facts: [Fact]) -> List<FactId> {
  var ids = facts.map(fact => id_of(numbered, fact))
  ids.sort()
  ids.dedup()
  ids
}

fn id_of<Fact: Key + Copy + Owned>(numbered: Set<Fact>, fact: Fact) -> FactId {
  numbered.position(fact) else panic("tracing back finds every fact that the problem mentions")
}
