// Why each of a model's explanations is a solution of the problem that's posed from it. Throughout,
// `names` has the user's fact for each id.
part of problem

// An assumption that isn't behind anything that was seen would be spare.
proof fn lies_behind<Fact: Key + Copy + Owned>(
  model: Model<Fact>,
  evidence: Evidence<Fact>,
  assumptions: [Fact],
  behind: Set<Fact>,
) {
  require explains(model, evidence, assumptions)
  require every fact: Fact { behind.has(fact) or not evidence.is_symptom(fact) }
  require every rule in rules_of(model).list {
    if behind.has(rule.conclusion) {
      every premise in rule.premises { behind.has(premise) }
    }
  }

  claim every at, fact in assumptions { behind.has(fact) } by {
    rules = rules_of(model).list
    others = assumptions.without(at)
    by_induction(
      rules,
      assumptions,
      effect => not behind.has(effect) or follows(rules, others, effect),
    )
  }
}

proof fn loses_nothing<Fact: Key + Copy + Owned>(
  problem: Problem,
  excerpt: Excerpt<Fact>,
  model: Model<Fact>,
  evidence: Evidence<Fact>,
  candidates: [Fact],
) {
  spec rules = rules_of(model).list
  spec names = excerpt.facts.keys()

  require if candidates.all_distinct(fact => fact) { candidates.is_prefix_of(names) }
  require are_conflicts(excerpt.conflicts, model, evidence)
  require has_numbers_for(excerpt, rules, candidates)
  require problem.costs.size == candidates.size, problem.contradiction == names.size
  require stands_for(names, problem.goals.keys(), evidence.seen)
  require are_symptoms(names, problem.symptoms, evidence)
  require are_reports(names, problem.reports, evidence.doubtful)
  require every own in problem.rules { is_from(names, own, rules, excerpt.conflicts) }
  require are_translated(names, problem.rules, rules, excerpt.rule_numbers)

  claim every assumptions: List<Fact> {
    if are_candidates(candidates, model, evidence) and explains(model, evidence, assumptions) {
      problem.is_solved_by(ids_among(candidates, assumptions))
        and problem.penalty(ids_among(candidates, assumptions))
          == penalty(rules, evidence.doubtful, assumptions)
    }
  } by {
    still_solves(problem, names, excerpt.conflicts, model, evidence, candidates, assumptions)
  }
}

proof fn still_solves<Fact: Key + Copy + Owned>(
  problem: Problem,
  names: [Fact],
  conflicts: [List<Fact>],
  model: Model<Fact>,
  evidence: Evidence<Fact>,
  candidates: [Fact],
  assumptions: [Fact],
) {
  spec rules = rules_of(model).list
  spec ids = ids_among(candidates, assumptions)

  require explains(model, evidence, assumptions)
  require every fact in assumptions { candidates.has(fact) }
  require are_conflicts(conflicts, model, evidence)
  require names.size <= Size.max_items()
  require names.all_distinct(fact => fact), candidates.is_prefix_of(names)
  require problem.costs.size == candidates.size, problem.contradiction == names.size
  require stands_for(names, problem.goals.keys(), evidence.seen)
  require are_symptoms(names, problem.symptoms, evidence)
  require are_reports(names, problem.reports, evidence.doubtful)
  require every own in problem.rules { is_from(names, own, rules, conflicts) }
  require has_rules_for(names, problem.rules, rules, candidates)

  claim problem.is_solved_by(ids)
  claim problem.penalty(ids) == penalty(rules, evidence.doubtful, assumptions)

  derives_no_less(names, problem.rules, rules, ids, assumptions)
  derives_no_more(names, problem.rules, rules, conflicts, ids, assumptions)
  prove every at, own in problem.reports {
    sets_aside(problem.rules, ids, own) == sets_aside(rules, assumptions, evidence.doubtful[at])
  }

  prove every at, id in ids { not problem.does_as_much(all_but(ids, id), ids) } by {
    others = assumptions.without(at)
    prove every other in all_but(ids, id) { other < names.size and others.has(names[other]) }
    by_induction(rules, others, fact => follows(rules, assumptions, fact))
    prove every conflict in conflicts {
      any fact in conflict { not follows(rules, others, fact) }
    }

    derives_no_more(names, problem.rules, rules, conflicts, all_but(ids, id), others)

    // The model needs this assumption, and the problem derives no more than the model does.
    prove needs(model, evidence, assumptions, at)
    prove any fact: Fact {
      evidence.is_symptom(fact)
        and follows(rules, assumptions, fact)
        and not follows(rules, others, fact)
    }
  }
}

proof fn derives_no_less<Fact: Key + Copy + Owned>(
  names: [Fact],
  own_rules: [Rule<FactId>],
  rules: [Rule<Fact>],
  ids: [FactId],
  facts: [Fact],
) {
  require names.all_distinct(fact => fact), stands_for(names, ids, facts)
  require has_rules_for(names, own_rules, rules, facts)
  claim every id, fact in names {
    if follows(rules, facts, fact) { follows(own_rules, ids, FactId(id)) }
  }

  by_induction(rules, facts, fact => every id: FactId {
    if names.get(id) == fact { follows(own_rules, ids, id) }
  })
}

proof fn derives_no_more<Fact: Key + Copy + Owned>(
  names: [Fact],
  own_rules: [Rule<FactId>],
  rules: [Rule<Fact>],
  conflicts: [List<Fact>],
  ids: [FactId],
  facts: [Fact],
) {
  require every id in ids { id < names.size and facts.has(names[id]) }
  require every own in own_rules { is_from(names, own, rules, conflicts) }
  require every conflict in conflicts {
    any fact in conflict { not follows(rules, facts, fact) }
  }

  claim every id: FactId {
    if follows(own_rules, ids, id) { id < names.size and follows(rules, facts, names[id]) }
  }

  by_induction(own_rules, ids, id => id < names.size and follows(rules, facts, names[id]))
}

proof fn passes_back(
  rules: [Rule<FactId>],
  candidate_count: Size,
  given: Set<FactId>,
  effect: FactId,
  premises: [FactId],
) {
  require is_certain(rules, candidate_count, given, effect), effect >= candidate_count
  require every rule in rules {
    if rule.conclusion == effect {
      every fact in premises { rule.premises.has(fact) }
    }
  }

  claim every fact in premises { is_certain(rules, candidate_count, given, fact) } by {
    prove every assumed: List<FactId> {
      if not assumed.has(effect) and follows(rules, assumed, effect) {
        follows(rules, assumed, fact)
      }
    } by {
      by_induction(rules, assumed, other => other != effect or follows(rules, assumed, fact))
    }
  }
}

spec fn stands_for<Fact: Key + Copy + Owned>(names: [Fact], ids: [FactId], facts: [Fact]) -> Bool {
  (every id in ids { id < names.size and facts.has(names[id]) }) and every fact in facts {
    any id in ids { names[id] == fact }
  }
}

spec fn are_symptoms<Fact: Key + Copy + Owned>(
  names: [Fact],
  ids: Set<FactId>,
  evidence: Evidence<Fact>,
) -> Bool {
  every fact: Fact {
    if evidence.is_symptom(fact) {
      any id in ids { names.get(id) == fact }
    }
  }
}

spec fn are_reports<Fact: Key + Copy + Owned>(
  names: [Fact],
  own: [Report<FactId>],
  given: [Report<Fact>],
) -> Bool {
  own.size == given.size and every at, report in own {
    names.get(report.fact) == given[at].fact
      and report.side == given[at].side
      and report.price == given[at].price
  }
}

spec fn are_conflicts<Fact: Key + Copy + Owned>(
  conflicts: [List<Fact>],
  model: Model<Fact>,
  evidence: Evidence<Fact>,
) -> Bool {
  every facts in conflicts {
    model.forbidden.has(facts) or (facts.size == 1 and evidence.ruled_out.has(facts[0]))
  }
}

// The excerpt has each rule that these assumptions fire, if it has the conclusion.
spec fn has_numbers_for<Fact: Key + Copy + Owned>(
  excerpt: Excerpt<Fact>,
  rules: [Rule<Fact>],
  assumed: [Fact],
) -> Bool {
  every number, rule in rules {
    if excerpt.facts.has(rule.conclusion) and fires(rules, assumed, rule) {
      excerpt.rule_numbers.has(number)
    }
  }
}

spec fn are_translated<Fact: Key + Copy + Owned>(
  names: [Fact],
  own_rules: [Rule<FactId>],
  rules: [Rule<Fact>],
  numbers: [Size],
) -> Bool {
  every number in numbers {
    rules.get(number) is some(rule) and any own in own_rules { translates(names, own, rule) }
  }
}

spec fn is_index_of(index: [List<Size>], reports: [Report<FactId>]) -> Bool {
  every fact, numbers in index {
    every number in numbers { number < reports.size and reports[number].fact == fact }
  }
}

spec fn translates<Fact: Key + Copy + Owned>(
  names: [Fact],
  own: Rule<FactId>,
  rule: Rule<Fact>,
) -> Bool {
  names.get(own.conclusion) == rule.conclusion and stands_for(names, own.premises, rule.premises)
}

// One of the problem's rules comes from a rule of the model, or else from a conflict.
spec fn is_from<Fact: Key + Copy + Owned>(
  names: [Fact],
  own: Rule<FactId>,
  rules: [Rule<Fact>],
  conflicts: [List<Fact>],
) -> Bool {
  (any rule in rules { translates(names, own, rule) })
    or any conflict in conflicts { stands_for(names, own.premises, conflict) }
}

// The problem has each rule that these assumptions fire, if it has a name for the conclusion.
spec fn has_rules_for<Fact: Key + Copy + Owned>(
  names: [Fact],
  own_rules: [Rule<FactId>],
  rules: [Rule<Fact>],
  assumed: [Fact],
) -> Bool {
  every rule in rules {
    if names.has(rule.conclusion) and fires(rules, assumed, rule) {
      any own in own_rules { translates(names, own, rule) }
    }
  }
}
