// Why no way of ending or bounding a branch loses one of its solutions.
part of branch

proof fn is_common_ground(expected: World, certain: [FactId], branch: Branch) {
  spec problem = expected.problem.value

  require expected.assumes_only(branch.assumed + certain)
  require problem.are_certain_with(certain, branch.present)

  claim every solution: List<FactId> {
    if branch.has_solution(problem, solution) { expected.follows_from(solution) }
  } by {
    facts = branch.assumed + certain
    has_only_what_follows(expected, facts)
    by_induction(problem.rules, facts, fact => follows(problem.rules, solution, fact))
  }
}

proof fn lies_between(expected: World, certain: [FactId], options: Options, branch: Branch) {
  spec problem = expected.problem.value

  require expected.assumes_only(branch.assumed + certain)
  require problem.are_certain_with(certain, branch.present)
  require identical(options.world.problem, expected.problem)
  require options.assumed == branch.assumed, options.present == branch.present

  claim every solution: List<FactId> {
    if options.admit(solution) { is_between(expected, options.world, solution) }
  } by {
    facts = branch.assumed + certain
    has_only_what_follows(expected, facts)
    by_induction(problem.rules, facts, fact => follows(problem.rules, solution, fact))
  }
}

// All that follows from a solution is in the options' world, since none of it is doomed.
proof fn options_fit(options: Options, branch: Branch, doomed: Set<FactId>) {
  spec world = options.world
  spec problem = world.problem.value

  require branch.assumed.all_distinct(id => id), options.assumed == branch.assumed
  require options.present == branch.present
  require world.is_closed(), never_leads_to(problem, branch, doomed)
  require every id: FactId {
    world.blocked.has(id) == doomed.has(id)
      and options.offer(id)
        == (id < problem.costs.size
          and not (doomed.has(id) or branch.assumed.has(id) or branch.rejected.has(id)))
      and if options.offer(id) or branch.assumed.has(id) { world.holds(id) }
  }

  claim fits(options, problem, branch)

  prove every solution: List<FactId> {
    if branch.has_solution(problem, solution) { options.admit(solution) }
  } by {
    follows_by_rules(problem.rules, solution)
    has_all_that_follows(world, solution)
  }
}

// Whatever follows from a solution follows without the assumption, or is one of its dead ends.
proof fn spare_ends_branch(assumption: FactId, others: World, options: Options, branch: Branch) {
  spec problem = others.problem.value

  require fits(options, problem, branch), branch.assumed.has(assumption)
  require others.assumes_only(all_but(branch.assumed, assumption))
  require any effects: Set<FactId> { are_dead_ends(effects, assumption, others, options) }

  claim Outlook.dead_end.is_true_of(problem, branch)

  prove every effects: Set<FactId> {
    every solution: List<FactId> {
      if are_dead_ends(effects, assumption, others, options)
          and branch.has_solution(problem, solution) {
        problem.does_as_much(all_but(solution, assumption), solution)
      }
    }
  } by {
    rest = all_but(solution, assumption)
    unfold options.admit(solution)
    has_only_what_follows(others, rest)
    follows_by_rules(problem.rules, rest)
    by_induction(
      problem.rules,
      solution,
      fact => follows(problem.rules, rest, fact) or effects.has(fact),
    )
  }
}

// Once a branch's assumptions reach every symptom that its options do, any other would be spare.
proof fn needs_no_more(known: World, options: Options, branch: Branch, penalty: i128) {
  spec problem = known.problem.value
  spec has_present = every fact in branch.present { known.holds(fact) }

  require known.assumes_only(branch.assumed), known.has_just_what_follows(branch.assumed)
  require every fact in problem.symptoms { known.holds(fact) or not options.world.holds(fact) }
  require every assumed: List<FactId> {
    if known.has_just_what_follows(assumed) { penalty == problem.penalty(assumed) }
  }

  require fits(options, problem, branch), options.cover(known, known.trail.size)
  require every id in branch.assumed { known.holds(id) }
  require avoids_absent(problem, branch)

  claim if has_present { Outlook.complete(penalty).is_true_of(problem, branch) }

  claim if not has_present { Outlook.dead_end.is_true_of(problem, branch) }

  prove every solution: List<FactId> {
    every id in solution {
      if branch.has_solution(problem, solution) { branch.assumed.has(id) }
    }
  } by {
    has_only_what_follows(known, all_but(solution, id))
  }

  prove every solution: List<FactId> {
    if have_same_items(branch.assumed, solution) { known.has_just_what_follows(solution) }
  } by {
    has_only_what_follows(known, solution)
  }
}

// A solution pays for the branch's assumptions, as well as for those that were still on offer.
proof fn estimate_holds(estimate: Estimate, options: Options, branch: Branch) {
  spec problem = options.world.problem.value

  require fits(options, problem, branch), options.support(estimate)

  claim Outlook.open(estimate).is_true_of(problem, branch)

  prove every solution: List<FactId> {
    if branch.has_solution(problem, solution) {
      problem.assumed_cost(solution)
        >= problem.assumed_cost(branch.assumed) + options.offered_cost(solution)
    }
  } by {
    part_costs_no_more(problem, branch.assumed, solution.filter(id => not options.offer(id)))
  }
}

pub proof fn part_costs_no_more(problem: Problem, some_ids: [FactId], all_ids: [FactId]) {
  require some_ids.all_distinct(id => id), every id in some_ids { all_ids.has(id) }
  claim problem.assumed_cost(some_ids) <= problem.assumed_cost(all_ids)

  if some_ids.last() is some(last) and all_ids.find(last) is some(at) {
    part_costs_no_more(problem, some_ids[..some_ids.size - 1], all_ids.without(at))
  }
}

spec fn Stage.is_about(self, problem: Problem, branch: Branch) -> Bool {
  match self {
    :checking(check) => check.is_about(problem, branch)
    :spanning(check, network) =>
      check.is_about(problem, branch) and network.is_within(check.options, check.ledger)
    :pricing(pricing, floor) =>
      fits(pricing.options, problem, branch) and allows(pricing.options, floor)
    :planning(planning, floor) =>
      fits(planning.options, problem, branch) and allows(planning.options, floor)
    :done(outlook) => outlook.is_true_of(problem, branch)
  }
}

spec fn Check.is_about(self, problem: Problem, branch: Branch) -> Bool {
  fits(@options, problem, branch)
    and @options.cover(@known, @known.trail.size)
    and @options.assumed == branch.assumed
    and @known.assumes_only(branch.assumed)
    and (every id in branch.assumed { @known.holds(id) })
    and avoids_absent(problem, branch)
    and @known.has_just_what_follows(branch.assumed)
    and @options.start(@ledger)
    and identical(@others.base.problem.value, problem)
    and @others.base.assumes_only([])
    and every id in @others.candidates { branch.assumed.has(id) }
}

// The options offer nothing that the branch has decided, and admit each of its solutions.
spec fn fits(options: Options, problem: Problem, branch: Branch) -> Bool {
  identical(options.world.problem.value, problem)
    and branch.assumed.all_distinct(id => id)
    and (every id in branch.assumed { not options.offer(id) })
    and (every id in branch.rejected { not options.offer(id) })
    and every solution: List<FactId> {
      if branch.has_solution(problem, solution) { options.admit(solution) }
    }
}

spec fn allows(options: Options, floor: Floor?) -> Bool {
  if floor is some(rough) { rough.is_within(options) }
}

spec fn avoids_absent(problem: Problem, branch: Branch) -> Bool {
  every fact in branch.absent { not follows(problem.rules, branch.assumed, fact) }
}

spec fn never_leads_to(problem: Problem, branch: Branch, facts: Set<FactId>) -> Bool {
  every solution: List<FactId> {
    if branch.has_solution(problem, solution) {
      every fact in facts { not follows(problem.rules, solution, fact) }
    }
  }
}

spec fn are_dead_ends(
  effects: Set<FactId>,
  assumption: FactId,
  others: World,
  options: Options,
) -> Bool {
  effects.has(assumption) and every fact in effects { stays_within(effects, fact, others, options) }
}

// Unless the others give this fact, it isn't a symptom, and leads only to more of the effects.
spec fn stays_within(effects: Set<FactId>, fact: FactId, others: World, options: Options) -> Bool {
  others.holds(fact)
    or (not options.world.problem.symptoms.has(fact) and every rule in options.world.problem.rules {
      if rule.premises.has(fact) and options.world.enables(rule) { effects.has(rule.conclusion) }
    })
}
