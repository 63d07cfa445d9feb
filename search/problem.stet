// The part of a model that bears on some evidence, with numbers in place of the user's facts. The
// search works on this, so its steps take no longer in a model that has many other rules.
//
// The answers rest on all that's here. What only affects speed is in shape.stet.
part proofs/problem

import ../logic/explanation { explains, needs, penalty, sets_aside }
import ../logic/laws { by_induction, fires, follows_by_rules }
import ../logic/model { Cost, Evidence, Model, Report, rules_of }
import ../logic/rules { Rule, follows }

pub type FactId = Size

// A candidate is a fact that may be assumed and could help to derive something that was seen. The
// candidates have the first ids, so `costs` has an item for each of them and no others.
pub type Problem {
  pub readonly costs: List<Cost>,
  pub readonly cheapest_first: List<FactId>,
  // What was firmly seen, and what was seen at all.
  pub readonly goals: Set<FactId>,
  pub readonly symptoms: Set<FactId>,
  // The doubtful reports, and for each fact the numbers of those that are about it.
  pub readonly reports: List<Report<FactId>>,
  pub readonly reports_of: List<List<Size>>,
  // An extra fact, which follows from any forbidden combination and anything firmly ruled out.
  pub readonly contradiction: FactId,
  pub readonly rules: List<Rule<FactId>>,
  pub readonly by_premise: List<List<Size>>,
  pub readonly by_conclusion: List<List<Size>>,
  // Facts that hold whichever candidates explain the goals, such as the goals themselves.
  pub readonly certain: List<FactId> = [],
}
  claim every fact in @certain { is_certain(@rules, @costs.size, @goals, fact) }
  claim is_index_of(@reports_of, @reports)
  claim every id in 0..@costs.size { @cheapest_first.has(id) }
  claim every number, rule in @rules {
    @by_conclusion.get(rule.conclusion) is some(numbers) and numbers.has(number)
  }

  claim every fact, numbers in @by_conclusion {
    numbers.all_distinct(number => number)
      and every number in numbers { number < @rules.size and @rules[number].conclusion == fact }
  }

  claim every rule in @rules {
    every premise in rule.premises { premise < @by_premise.size }
  }

  claim every numbers in @by_premise {
    every number in numbers { number < @rules.size }
  }

  claim every fact, numbers in @by_premise {
    every number, rule in @rules { numbers.count_of(number) == rule.premises.count_of(fact) }
  }

pub fn Problem.fact_count(self) -> Size { @by_premise.size }

pub fn Problem.cost_of(self, candidates: [FactId]) -> i128 {
  claim result == @assumed_cost(candidates)

  candidates.sum(id => i128(@costs[id]))
}

// Returns the candidates, in the order in which the model first allowed them.
pub fn find_candidates<Fact: Key + Copy + Owned>(
  model: Model<Fact>,
  evidence: Evidence<Fact>,
) -> List<Fact> {
  claim are_candidates(result, model, evidence)

  behind = rules_of(model).trace_back(Set.of(evidence.symptoms()), _ => true).facts
  positions = behind.filter_map(fact => model.costs.position(fact)).sorted()
  candidates: List<Fact> = positions.map(position => model.costs.key_at(position))
  prove positions.all_distinct(position => position)
  prove every fact in behind {
    if model.costs.has(fact) { candidates.has(fact) }
  }

  prove every assumptions: List<Fact> {
    if explains(model, evidence, assumptions) {
      every fact in assumptions { behind.has(fact) }
    }
  } by {
    lies_behind(model, evidence, assumptions, behind)
  }

  candidates
}

pub fn pose<Fact: Key + Copy + Owned>(
  model: Model<Fact>,
  evidence: Evidence<Fact>,
  candidates: [Fact],
) -> Problem {
  claim result.costs.size == candidates.size
  claim every id, fact in candidates { model.costs.get(fact) == result.costs[id] }

  // Cutting the model down loses no explanation, and changes no cost or price.
  claim every assumptions: List<Fact> {
    if are_candidates(candidates, model, evidence) and explains(model, evidence, assumptions) {
      result.is_solved_by(ids_among(candidates, assumptions))
        and result.penalty(ids_among(candidates, assumptions))
          == penalty(rules_of(model).list, evidence.doubtful, assumptions)
    }
  }

  rules = rules_of(model)

  // A rule or a conflict can be left out if even all the candidates together don't bring it about.
  reachable = rules.consequences(candidates)
  conflicts = (evidence.ruled_out.map(fact => List.filled(1, fact)) + model.forbidden).filter(
    facts => facts.all(fact => reachable.has(fact))
  )

  var roots = Set.of(candidates)
  prove if candidates.all_distinct(fact => fact) { roots.keys() == candidates }
  roots.extend(evidence.seen + conflicts.flat_map(facts => facts))
  roots.extend(evidence.doubtful.map(report => report.fact))
  relevant = rules.trace_back(roots, rule => rule.premises.all(fact => reachable.has(fact)))

  costs = candidates.map(fact => model.costs[fact])
  contradiction = relevant.facts.size
  reports = number_reports(relevant.facts, evidence.doubtful)
  var problem = Problem {
    costs,
    cheapest_first: List.filled_by(costs.size, id => FactId(id)).sorted_by(id => costs[id]),
    goals: Set.of(distinct_ids(relevant.facts, evidence.seen)),
    symptoms: Set.of(distinct_ids(relevant.facts, evidence.symptoms())),
    reports,
    reports_of: index_reports(reports, contradiction + 1),
    contradiction,
    rules: [],
    by_premise: List.filled(contradiction + 1, []),
    by_conclusion: List.filled(contradiction + 1, []),
  }

  spec names = relevant.facts.keys()
  for at, number in relevant.rule_numbers {
    invariant every own in problem.rules { is_from(names, own, rules.list, conflicts) }
    invariant every done in relevant.rule_numbers[..at] {
      rules.list.get(done) is some(given)
        and any own in problem.rules { translates(names, own, given) }
    }

    rule = rules.list[number]
    problem.add_rule(
      distinct_ids(relevant.facts, rule.premises),
      id_of(relevant.facts, rule.conclusion),
    )
  }

  spec translated = problem.rules
  prove every number, rule in rules.list {
    if names.has(rule.conclusion) and fires(rules.list, candidates, rule) {
      relevant.rule_numbers.has(number)
    }
  }

  prove has_rules_for(names, translated, rules.list, candidates)
  for facts in conflicts {
    invariant every own in problem.rules { is_from(names, own, rules.list, conflicts) }
    invariant translated.is_prefix_of(problem.rules)

    problem.add_rule(distinct_ids(relevant.facts, facts), contradiction)
  }

  problem.certain = problem.find_certain(problem.goals)
  prove names.all_distinct(fact => fact)
  prove if candidates.all_distinct(fact => fact) { candidates.is_prefix_of(names) }
  prove problem.costs.size == candidates.size, problem.contradiction == names.size
  prove stands_for(names, problem.goals.keys(), evidence.seen)
  prove are_symptoms(names, problem.symptoms, evidence)
  prove are_reports(names, problem.reports, evidence.doubtful)
  prove every own in translated { problem.rules.has(own) }
  prove has_rules_for(names, problem.rules, rules.list, candidates)
  prove every facts in conflicts {
    model.forbidden.has(facts) or (facts.size == 1 and evidence.ruled_out.has(facts[0]))
  }

  prove every assumptions: List<Fact> {
    if are_candidates(candidates, model, evidence) and explains(model, evidence, assumptions) {
      problem.is_solved_by(ids_among(candidates, assumptions))
        and problem.penalty(ids_among(candidates, assumptions))
          == penalty(rules.list, evidence.doubtful, assumptions)
    }
  } by {
    still_solves(problem, names, conflicts, model, evidence, candidates, assumptions)
  }

  problem
}

// Returns facts that hold in every solution that leads to the present ones, such as a state's
// parts.
pub fn Problem.certain_with(self, present: [FactId]) -> List<FactId> {
  claim @are_certain_with(result, present)

  @certain + @find_certain(Set.of(present))
}

// A certain fact that can't be assumed has to be derived, so a premise that all of its rules share
// is certain too.
fn Problem.find_certain(self, given: Set<FactId>) -> List<FactId> {
  claim every fact in result { is_certain(@rules, @costs.size, given, fact) }

  var certain = copy given, next = 0
  while next < certain.size {
    invariant every fact in certain { is_certain(@rules, @costs.size, given, fact) }

    effect = certain.key_at(next)
    next += 1
    if effect < @costs.size { continue }

    premises = @shared_premises(effect)
    proof passes_back(self, given, effect, premises)
    certain.extend(premises)
  }

  certain.into_list()
}

fn Problem.shared_premises(self, effect: FactId) -> List<FactId> {
  claim every rule in @rules {
    if rule.conclusion == effect {
      every fact in result { rule.premises.has(fact) }
    }
  }

  numbers = @by_conclusion[effect]
  first = numbers.first() else return []
  var shared = Set.of(@rules[first].premises)
  for at, number in numbers {
    invariant every done in numbers[..at] {
      every fact in shared { @rules[done].premises.has(fact) }
    }

    shared = shared.intersection(Set.of(@rules[number].premises))
  }

  shared.into_list()
}

fn Problem.add_rule(edit self, take premises: List<FactId>, conclusion: FactId) {
  proved require @certain.is_empty()
  claim @certain.is_empty()
  claim @rules == old @rules + [Rule { premises, conclusion }]
  claim @costs == old @costs, identical(@goals, old @goals), @contradiction == old @contradiction
  claim identical(@symptoms, old @symptoms), @reports == old @reports

  file_under(edit @by_premise, premises, @rules.size)
  @by_conclusion[conclusion].push(@rules.size)
  @rules.push(Rule { premises, conclusion })
}

fn file_under(edit index: List<List<Size>>, facts: [FactId], number: Size) {
  claim index.size == old index.size, every fact in facts { fact < index.size }
  claim every fact, numbers in index {
    every filed: Size {
      numbers.count_of(filed)
        == (old index)[fact].count_of(filed)
          + if filed == number { facts.count_of(fact) } else { 0 }
    }
  }

  for fact in facts { index[fact].push(number) }
}

fn number_reports<Fact: Key + Copy + Owned>(
  numbered: Set<Fact>,
  reports: [Report<Fact>],
) -> List<Report<FactId>> {
  claim are_reports(numbered.keys(), result, reports)

  reports.map(report => {
    Report<FactId> { fact: id_of(numbered, report.fact), side: report.side, price: report.price }
  })
}

fn index_reports(reports: [Report<FactId>], fact_count: Size) -> List<List<Size>> {
  claim is_index_of(result, reports)

  var index = List.filled(fact_count, List<Size>())
  for number, report in reports { index[report.fact].push(number) }
  index
}

fn distinct_ids<Fact: Key + Copy + Owned>(numbered: Set<Fact>, facts: [Fact]) -> List<FactId> {
  claim stands_for(numbered.keys(), result, facts)

  var ids = facts.map(fact => id_of(numbered, fact))
  ids.sort()
  ids.dedup()
  ids
}

fn id_of<Fact: Key + Copy + Owned>(numbered: Set<Fact>, fact: Fact) -> FactId {
  claim numbered.keys().get(result) == fact

  numbered.position(fact) else panic("tracing back finds every fact that the problem mentions")
}

pub spec fn Problem.cost(self, id: FactId) -> Int { @costs.get(id) else 0 }
pub spec fn Problem.assumed_cost(self, ids: [FactId]) -> Int { ids.sum(id => @cost(id)) }

pub spec fn Problem.penalty(self, ids: [FactId]) -> Int {
  claim result >= 0

  penalty(@rules, @reports, ids)
}

// What a solution costs, with the reports that it sets aside.
pub spec fn Problem.total_cost(self, ids: [FactId]) -> Int { @assumed_cost(ids) + @penalty(ids) }

pub spec fn Problem.sets_aside(self, ids: [FactId], number: Int) -> Bool {
  @reports.get(number) is some(report) and sets_aside(@rules, ids, report)
}

// What an explanation is, in a problem's terms.
pub spec fn Problem.is_solved_by(self, solution: [FactId]) -> Bool {
  (every id in solution { id < @costs.size })
    and @reaches_goals(solution)
    and not follows(@rules, solution, @contradiction)
    and every id in solution { not @does_as_much(all_but(solution, id), solution) }
}

// The first candidates lead to every symptom that the second do.
pub spec fn Problem.does_as_much(self, first: [FactId], second: [FactId]) -> Bool {
  every symptom in @symptoms {
    if follows(@rules, second, symptom) { follows(@rules, first, symptom) }
  }
}

pub spec fn Problem.reaches_goals(self, assumed: [FactId]) -> Bool {
  every goal in @goals { follows(@rules, assumed, goal) }
}

pub spec fn Problem.are_certain_with(self, facts: [FactId], present: [FactId]) -> Bool {
  every solution: List<FactId> {
    if @is_solved_by(solution) and every fact in present { follows(@rules, solution, fact) } {
      every fact in facts { follows(@rules, solution, fact) }
    }
  }
}

// Any candidates that lead to the goals lead to this fact too.
pub spec fn is_certain(
  rules: [Rule<FactId>],
  candidate_count: Int,
  goals: Set<FactId>,
  fact: FactId,
) -> Bool {
  every assumed: List<FactId> {
    if (every id in assumed { id < candidate_count })
        and every goal in goals { follows(rules, assumed, goal) } {
      follows(rules, assumed, fact)
    }
  }
}

pub spec fn all_but(ids: [FactId], left_out: FactId) -> [FactId] {
  opaque

  claim every id: FactId { result.has(id) == (ids.has(id) and id != left_out) }

  ids.filter(id => id != left_out)
}

// The list has every fact that an explanation could assume, and has none twice.
pub spec fn are_candidates<Fact: Key + Copy + Owned>(
  candidates: [Fact],
  model: Model<Fact>,
  evidence: Evidence<Fact>,
) -> Bool {
  candidates.all_distinct(fact => fact) and every assumptions: List<Fact> {
    if explains(model, evidence, assumptions) {
      every fact in assumptions { candidates.has(fact) }
    }
  }
}

pub spec fn ids_among<Fact: Key + Copy + Owned>(candidates: [Fact], facts: [Fact]) -> [FactId] {
  opaque

  require candidates.size <= Size.max_items()
  claim result.size == facts.size
  claim every at, fact in facts {
    if candidates.has(fact) { candidates.get(result[at]) == fact }
  }

  facts.map(fact => FactId(candidates.find(fact) else 0))
}
