// The part of a model that bears on some evidence, with numbers in place of the user's facts. The
// search works on this, so its steps take no longer in a model that has many other rules.
//
// The answers rest on all that's here. What only affects speed is in shape.stet.
part proofs/problem

import ../logic/explanation { explains, needs, penalty, sets_aside }
import ../logic/laws { by_induction, fires, follows_by_rules }
import ../logic/model { Cost, Evidence, Model, Report, rules_of }
import ../logic/rules { Ancestry, Rule, follows }

pub type FactId = Size

// A candidate is a fact that may be assumed and could help to derive something that was seen. The
// candidates have the first ids, so `costs` has an item for each of them and no others.
pub type Problem {
  pub readonly costs: List<Cost>,
  pub readonly cheapest_first: List<FactId>,
  // What was firmly seen, and what was seen at all.
  pub readonly goals: Set<FactId>,
  pub readonly symptoms: Set<FactId>,
  // The doubtful reports, and for each fact the numbers of those that are about it.
  pub readonly reports: List<Report<FactId>>,
  pub readonly reports_of: List<List<Size>>,
  // An extra fact, which follows from any forbidden combination and anything firmly ruled out.
  pub readonly contradiction: FactId,
  pub readonly rules: List<Rule<FactId>>,
  pub readonly by_premise: List<List<Size>>,
  pub readonly by_conclusion: List<List<Size>>,
  // Facts that hold whichever candidates explain the goals, such as the goals themselves.
  pub readonly certain: List<FactId>,
}
  claim every fact in @certain { is_certain(@rules, @costs.size, @goals, fact) }
  claim is_index_of(@reports_of, @reports)
  claim every id in 0..@costs.size { @cheapest_first.has(id) }
  claim is_by_conclusion(@by_conclusion, @rules)
  claim is_by_premise(@by_premise, @rules)

// The part of a model that bears on some evidence, still in the user's terms. The facts begin with
// the candidates. A conflict is a forbidden combination, or a fact that was firmly ruled out.
data Excerpt<Fact: Key + Copy + Owned> {
  facts: Set<Fact>,
  rule_numbers: List<Size>,
  conflicts: List<List<Fact>>,
}

pub fn Problem.fact_count(self) -> Size { @by_premise.size }

pub fn Problem.cost_of(self, candidates: [FactId]) -> i128 {
  claim result == @assumed_cost(candidates)

  candidates.sum(id => i128(@costs[id]))
}

// Returns the candidates, in the order in which the model first allowed them.
pub fn find_candidates<Fact: Key + Copy + Owned>(
  model: Model<Fact>,
  evidence: Evidence<Fact>,
) -> List<Fact> {
  claim are_candidates(result, model, evidence)

  behind = rules_of(model).trace_back(Set.of(evidence.symptoms()), _ => true).facts
  positions = behind.filter_map(fact => model.costs.position(fact)).sorted()
  candidates: List<Fact> = positions.map(position => model.costs.key_at(position))
  prove positions.all_distinct(position => position)
  prove every fact in behind {
    if model.costs.has(fact) { candidates.has(fact) }
  }

  prove every assumptions: List<Fact> {
    if explains(model, evidence, assumptions) {
      every fact in assumptions { behind.has(fact) }
    }
  } by {
    lies_behind(model, evidence, assumptions, behind)
  }

  candidates
}

pub fn pose<Fact: Key + Copy + Owned>(
  model: Model<Fact>,
  evidence: Evidence<Fact>,
  candidates: [Fact],
) -> Problem {
  claim result.costs.size == candidates.size
  claim every id, fact in candidates { model.costs.get(fact) == result.costs[id] }

  // Cutting the model down loses no explanation, and changes no cost or price.
  claim every assumptions: List<Fact> {
    if are_candidates(candidates, model, evidence) and explains(model, evidence, assumptions) {
      result.is_solved_by(ids_among(candidates, assumptions))
        and result.penalty(ids_among(candidates, assumptions))
          == penalty(rules_of(model).list, evidence.doubtful, assumptions)
    }
  }

  excerpt = find_excerpt(model, evidence, candidates)
  problem = Problem.new(
    costs: candidates.map(fact => model.costs[fact]),
    goals: Set.of(distinct_ids(excerpt.facts, evidence.seen)),
    symptoms: Set.of(distinct_ids(excerpt.facts, evidence.symptoms())),
    reports: number_reports(excerpt.facts, evidence.doubtful),
    rules: number_rules(excerpt, rules_of(model).list),
    contradiction: excerpt.facts.size,
  )

  proof loses_nothing(problem, excerpt, model, evidence, candidates)
  problem
}

// A rule or a conflict can be left out if even all the candidates together don't bring it about.
fn find_excerpt<Fact: Key + Copy + Owned>(
  model: Model<Fact>,
  evidence: Evidence<Fact>,
  candidates: [Fact],
) -> Excerpt<Fact> {
  claim if candidates.all_distinct(fact => fact) { candidates.is_prefix_of(result.facts.keys()) }
  claim are_conflicts(result.conflicts, model, evidence)
  claim has_numbers_for(result, rules_of(model).list, candidates)

  rules = rules_of(model)
  reachable = rules.consequences(candidates)
  conflicts = (evidence.ruled_out.map(fact => List.filled(1, fact)) + model.forbidden).filter(
    facts => facts.all(fact => reachable.has(fact))
  )

  var roots = Set.of(candidates)
  roots.extend(evidence.seen + conflicts.flat_map(facts => facts))
  roots.extend(evidence.doubtful.map(report => report.fact))
  Ancestry { facts, rule_numbers } =
    take rules.trace_back(roots, rule => rule.premises.all(fact => reachable.has(fact)))
  Excerpt { facts, rule_numbers, conflicts }
}

// Each conflict becomes a rule that leads to the contradiction.
fn number_rules<Fact: Key + Copy + Owned>(
  excerpt: Excerpt<Fact>,
  rules: [Rule<Fact>],
) -> List<Rule<FactId>> {
  spec names = excerpt.facts.keys()

  claim every own in result { is_from(names, own, rules, excerpt.conflicts) }
  claim are_translated(names, result, rules, excerpt.rule_numbers)

  var numbered = List<Rule<FactId>>()
  for at, number in excerpt.rule_numbers {
    invariant are_translated(names, numbered, rules, excerpt.rule_numbers[..at])

    rule = rules[number]
    numbered.push(Rule {
      premises: distinct_ids(excerpt.facts, rule.premises),
      conclusion: id_of(excerpt.facts, rule.conclusion),
    })
  }

  for facts in excerpt.conflicts {
    premises = distinct_ids(excerpt.facts, facts)
    numbered.push(Rule { premises, conclusion: excerpt.facts.size })
  }

  numbered
}

// Works out the indexes and the certain facts. The contradiction has to have the last id.
fn Problem.new(
  take costs: List<Cost>,
  take goals: Set<FactId>,
  take symptoms: Set<FactId>,
  take reports: List<Report<FactId>>,
  take rules: List<Rule<FactId>>,
  contradiction: FactId,
) -> Problem {
  claim result.costs == costs, identical(result.goals, goals), identical(result.symptoms, symptoms)
  claim result.reports == reports, result.rules == rules, result.contradiction == contradiction

  fact_count = contradiction + 1
  cheapest_first = List.filled_by(costs.size, id => FactId(id)).sorted_by(id => costs[id])
  reports_of = index_reports(reports, fact_count)
  by_premise = index_premises(rules, fact_count)
  by_conclusion = index_conclusions(rules, fact_count)
  certain = find_certain(goals, rules, by_conclusion, costs.size)
  Problem {
    costs,
    cheapest_first,
    goals,
    symptoms,
    reports,
    reports_of,
    contradiction,
    rules,
    by_premise,
    by_conclusion,
    certain,
  }
}

// Returns facts that hold in every solution that leads to the present ones, such as a state's
// parts.
pub fn Problem.certain_with(self, present: [FactId]) -> List<FactId> {
  claim @are_certain_with(result, present)

  @certain + find_certain(Set.of(present), @rules, @by_conclusion, @costs.size)
}

// A certain fact that can't be assumed has to be derived, so a premise that all of its rules share
// is certain too.
fn find_certain(
  given: Set<FactId>,
  rules: [Rule<FactId>],
  by_conclusion: [List<Size>],
  candidate_count: Size,
) -> List<FactId> {
  proved require is_by_conclusion(by_conclusion, rules)
  claim every fact in result { is_certain(rules, candidate_count, given, fact) }

  var certain = copy given, next = 0
  while next < certain.size {
    invariant every fact in certain { is_certain(rules, candidate_count, given, fact) }

    effect = certain.key_at(next)
    next += 1
    if effect < candidate_count { continue }

    premises = shared_premises(rules, by_conclusion[effect])
    proof passes_back(rules, candidate_count, given, effect, premises)
    certain.extend(premises)
  }

  certain.into_list()
}

fn shared_premises(rules: [Rule<FactId>], numbers: [Size]) -> List<FactId> {
  claim every number in numbers {
    number < rules.size and every fact in result { rules[number].premises.has(fact) }
  }

  first = numbers.first() else return []
  var shared = Set.of(rules[first].premises)
  for at, number in numbers {
    invariant every done in numbers[..at] {
      done < rules.size and every fact in shared { rules[done].premises.has(fact) }
    }

    shared = shared.intersection(Set.of(rules[number].premises))
  }

  shared.into_list()
}

fn index_conclusions(rules: [Rule<FactId>], fact_count: Size) -> List<List<Size>> {
  claim is_by_conclusion(result, rules)

  var index = List.filled(fact_count, List<Size>())
  for number, rule in rules { index[rule.conclusion].push(number) }

  index
}

fn index_premises(rules: [Rule<FactId>], fact_count: Size) -> List<List<Size>> {
  claim is_by_premise(result, rules)

  var index = List.filled(fact_count, List<Size>())
  for number, rule in rules { file_under(edit index, rule.premises, number) }

  index
}

fn file_under(edit index: List<List<Size>>, facts: [FactId], number: Size) {
  claim index.size == old index.size, every fact in facts { fact < index.size }
  claim every fact, numbers in index {
    every filed: Size {
      numbers.count_of(filed)
        == (old index)[fact].count_of(filed)
          + if filed == number { facts.count_of(fact) } else { 0 }
    }
  }

  for fact in facts { index[fact].push(number) }
}

fn number_reports<Fact: Key + Copy + Owned>(
  numbered: Set<Fact>,
  reports: [Report<Fact>],
) -> List<Report<FactId>> {
  claim are_reports(numbered.keys(), result, reports)

  reports.map(report => {
    Report<FactId> { fact: id_of(numbered, report.fact), side: report.side, price: report.price }
  })
}

fn index_reports(reports: [Report<FactId>], fact_count: Size) -> List<List<Size>> {
  claim is_index_of(result, reports)

  var index = List.filled(fact_count, List<Size>())
  for number, report in reports { index[report.fact].push(number) }
  index
}

fn distinct_ids<Fact: Key + Copy + Owned>(numbered: Set<Fact>, facts: [Fact]) -> List<FactId> {
  claim stands_for(numbered.keys(), result, facts)

  var ids = facts.map(fact => id_of(numbered, fact))
  ids.sort()
  ids.dedup()
  ids
}

fn id_of<Fact: Key + Copy + Owned>(numbered: Set<Fact>, fact: Fact) -> FactId {
  claim numbered.keys().get(result) == fact

  numbered.position(fact) else panic("tracing back finds every fact that the problem mentions")
}

pub spec fn Problem.cost(self, id: FactId) -> Int { @costs.get(id) else 0 }
pub spec fn Problem.assumed_cost(self, ids: [FactId]) -> Int { ids.sum(id => @cost(id)) }

pub spec fn Problem.penalty(self, ids: [FactId]) -> Int {
  claim result >= 0

  penalty(@rules, @reports, ids)
}

// What a solution costs, with the reports that it sets aside.
pub spec fn Problem.total_cost(self, ids: [FactId]) -> Int { @assumed_cost(ids) + @penalty(ids) }

pub spec fn Problem.sets_aside(self, ids: [FactId], number: Int) -> Bool {
  @reports.get(number) is some(report) and sets_aside(@rules, ids, report)
}

// What an explanation is, in a problem's terms.
pub spec fn Problem.is_solved_by(self, solution: [FactId]) -> Bool {
  (every id in solution { id < @costs.size })
    and @reaches_goals(solution)
    and not follows(@rules, solution, @contradiction)
    and every id in solution { not @does_as_much(all_but(solution, id), solution) }
}

// The first candidates lead to every symptom that the second do.
pub spec fn Problem.does_as_much(self, first: [FactId], second: [FactId]) -> Bool {
  every symptom in @symptoms {
    if follows(@rules, second, symptom) { follows(@rules, first, symptom) }
  }
}

pub spec fn Problem.reaches_goals(self, assumed: [FactId]) -> Bool {
  every goal in @goals { follows(@rules, assumed, goal) }
}

pub spec fn Problem.are_certain_with(self, facts: [FactId], present: [FactId]) -> Bool {
  every solution: List<FactId> {
    if @is_solved_by(solution) and every fact in present { follows(@rules, solution, fact) } {
      every fact in facts { follows(@rules, solution, fact) }
    }
  }
}

// For each fact, the index has the number of each rule that concludes it, once.
pub spec fn is_by_conclusion(index: [List<Size>], rules: [Rule<FactId>]) -> Bool {
  (every number, rule in rules {
    index.get(rule.conclusion) is some(numbers) and numbers.has(number)
  })
    and every fact, numbers in index {
      numbers.all_distinct(number => number)
        and every number in numbers { number < rules.size and rules[number].conclusion == fact }
    }
}

// For each fact, the index has a rule's number as often as the rule has the fact as a premise.
pub spec fn is_by_premise(index: [List<Size>], rules: [Rule<FactId>]) -> Bool {
  (every rule in rules {
    every premise in rule.premises { premise < index.size }
  })
    and (every numbers in index {
      every number in numbers { number < rules.size }
    })
    and every fact, numbers in index {
      every number, rule in rules { numbers.count_of(number) == rule.premises.count_of(fact) }
    }
}

// Any candidates that lead to the goals lead to this fact too.
pub spec fn is_certain(
  rules: [Rule<FactId>],
  candidate_count: Int,
  goals: Set<FactId>,
  fact: FactId,
) -> Bool {
  every assumed: List<FactId> {
    if (every id in assumed { id < candidate_count })
        and every goal in goals { follows(rules, assumed, goal) } {
      follows(rules, assumed, fact)
    }
  }
}

pub spec fn all_but(ids: [FactId], left_out: FactId) -> [FactId] {
  opaque

  claim every id: FactId { result.has(id) == (ids.has(id) and id != left_out) }

  ids.filter(id => id != left_out)
}

// The list has every fact that an explanation could assume, and has none twice.
pub spec fn are_candidates<Fact: Key + Copy + Owned>(
  candidates: [Fact],
  model: Model<Fact>,
  evidence: Evidence<Fact>,
) -> Bool {
  candidates.all_distinct(fact => fact) and every assumptions: List<Fact> {
    if explains(model, evidence, assumptions) {
      every fact in assumptions { candidates.has(fact) }
    }
  }
}

pub spec fn ids_among<Fact: Key + Copy + Owned>(candidates: [Fact], facts: [Fact]) -> [FactId] {
  opaque

  require candidates.size <= Size.max_items()
  claim result.size == facts.size
  claim every at, fact in facts {
    if candidates.has(fact) { candidates.get(result[at]) == fact }
  }

  facts.map(fact => FactId(candidates.find(fact) else 0))
}
