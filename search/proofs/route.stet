// Why every solution has one of the basic causes, or pays one of the tolls, that hold a route up.
part of route

proof fn takes_an_exit(route: Route, options: Options, expected: World, landmark: Landmark) {
  require route.is_within(options), every basic in landmark.candidates { options.offer(basic) }
  require options.expect_all(expected), route.is_held_up_by(options, expected, landmark)
  claim options.is_landmark(landmark)

  prove every solution: List<FactId> {
    if options.admit(solution) { options.meets(solution, landmark) }
  } by {
    goes_on(route, options, expected, landmark, solution)
  }
}

// Without such a cause or toll, whatever follows from a solution has been reached, or follows
// without the latest assumption. No symptom has been reached, so that assumption would be spare.
proof fn goes_on(
  route: Route,
  options: Options,
  expected: World,
  landmark: Landmark,
  solution: [FactId],
) {
  spec rules = options.world.problem.rules

  require route.is_within(options), options.expect_all(expected), options.admit(solution)
  require route.is_held_up_by(options, expected, landmark)

  claim options.meets(solution, landmark)

  if not options.meets(solution, landmark) {
    rest = all_but(solution, route.latest)
    has_only_what_follows(route.others, rest)
    follows_by_rules(rules, rest)
    prove every number in route.exits {
      rules.get(number) is some(rule) and not fires(rules, solution, rule)
    } by {
      is_stopped(options, expected, landmark, solution, number)
    }

    prove every number, rule in rules {
      if fires(rules, solution, rule)
          and any premise in rule.premises { route.reached.has(premise) } {
        route.met.has(number)
          and (route.others.holds(rule.conclusion) or route.reached.has(rule.conclusion))
      }
    }

    by_induction(rules, solution, fact => follows(rules, rest, fact) or route.reached.has(fact))

    // This can't be, since a solution has no assumption to spare.
    prove options.world.problem.does_as_much(rest, solution)
  }
}

proof fn is_stopped(
  options: Options,
  expected: World,
  landmark: Landmark,
  solution: [FactId],
  number: Size,
) {
  spec rules = options.world.problem.rules

  require options.expect_all(expected), options.admit(solution)
  require holds_up(options, expected, landmark, number), not options.meets(solution, landmark)

  claim rules.get(number) is some(rule) and not fires(rules, solution, rule)

  follows_by_rules(rules, solution)
  by_induction(rules, solution, fact => solution.has(fact) or is_concluded(rules, fact))
}

spec fn Route.is_held_up_by(self, options: Options, expected: World, landmark: Landmark) -> Bool {
  every number in @exits { holds_up(options, expected, landmark, number) }
}

spec fn holds_up(options: Options, expected: World, landmark: Landmark, number: Size) -> Bool {
  (any basic in landmark.candidates { waits_for(options, number, basic) })
    or any toll in landmark.reports { leads_to_toll(expected, number, toll) }
}

spec fn Route.has_start(self, options: Options) -> Bool {
  identical(@others.problem, options.world.problem)
    and options.assumed.has(@latest)
    and @others.assumes_only(all_but(options.assumed, @latest))
    and @reached.has(@latest)
    and every fact in @reached { not options.world.problem.symptoms.has(fact) }
}

spec fn Route.has_met_all(self) -> Bool {
  every number, rule in @others.problem.rules {
    every premise in rule.premises {
      if @reached.has(premise) { @met.has(number) }
    }
  }
}

// The rule can't lead anywhere new.
spec fn Route.is_spent(self, options: Options, number: Size) -> Bool {
  if options.world.problem.rules.get(number) is some(rule) {
    @others.holds(rule.conclusion)
      or @reached.has(rule.conclusion)
      or not options.world.enables(rule)
  }
}

// The rule can't apply unless the basic cause is assumed.
spec fn waits_for(options: Options, number: Size, basic: FactId) -> Bool {
  rules = options.world.problem.rules
  options.offer(basic)
    and not is_concluded(rules, basic)
    and rules.get(number) is some(rule)
    and rule.premises.has(basic)
}

spec fn leads_to_toll(expected: World, number: Size, toll: Size) -> Bool {
  expected.problem.rules.get(number) is some(rule) and is_toll(expected, rule.conclusion, toll)
}

spec fn is_concluded(rules: [Rule<FactId>], fact: FactId) -> Bool {
  any rule in rules { rule.conclusion == fact }
}
