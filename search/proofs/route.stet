// Why every solution has one of the links that hold a route up.
part of route

proof fn takes_an_exit(route: Route, options: Options, links: [FactId]) {
  require route.is_within(options), every link in links { options.offer(link) }
  require route.is_held_up_by(options, links)
  claim options.is_landmark(links)

  prove every solution: List<FactId> {
    if options.admit(solution) {
      any link in solution { links.has(link) }
    }
  } by {
    goes_on(route, options, links, solution)
  }
}

// Without such a link, whatever follows from a solution has been reached, or follows without the
// latest assumption. No goal has been reached, so that assumption would be spare.
proof fn goes_on(route: Route, options: Options, links: [FactId], solution: [FactId]) {
  spec rules = options.world.problem.rules

  require route.is_within(options), route.is_held_up_by(options, links), options.admit(solution)

  claim any link in solution { links.has(link) }

  if every link in solution { not links.has(link) } {
    rest = all_but(solution, route.latest)
    has_only_what_follows(route.others, rest)
    follows_by_rules(rules, rest)
    by_induction(rules, solution, fact => solution.has(fact) or is_concluded(rules, fact))
    prove every number in route.exits {
      rules.get(number) is some(rule) and not fires(rules, solution, rule)
    }

    prove every number, rule in rules {
      if fires(rules, solution, rule)
          and any premise in rule.premises { route.reached.has(premise) } {
        route.met.has(number)
          and (route.others.holds(rule.conclusion) or route.reached.has(rule.conclusion))
      }
    }

    by_induction(rules, solution, fact => follows(rules, rest, fact) or route.reached.has(fact))

    // This can't be, since a solution has no assumption to spare.
    prove options.world.problem.reaches_goals(rest)
  }
}

spec fn Route.is_held_up_by(self, options: Options, links: [FactId]) -> Bool {
  every number in @exits {
    any link in links { waits_for(options, number, link) }
  }
}

spec fn Route.has_start(self, options: Options) -> Bool {
  identical(@others.problem, options.world.problem)
    and options.assumed.has(@latest)
    and @others.assumes_only(all_but(options.assumed, @latest))
    and @reached.has(@latest)
    and every fact in @reached { not options.world.problem.goals.has(fact) }
}

spec fn Route.has_met_all(self) -> Bool {
  every number, rule in @others.problem.rules {
    every premise in rule.premises {
      if @reached.has(premise) { @met.has(number) }
    }
  }
}

// The rule can't lead anywhere new.
spec fn Route.is_spent(self, options: Options, number: Size) -> Bool {
  if options.world.problem.rules.get(number) is some(rule) {
    @others.holds(rule.conclusion)
      or @reached.has(rule.conclusion)
      or not options.world.enables(rule)
  }
}

// The rule can't apply unless the link is assumed.
spec fn waits_for(options: Options, number: Size, link: FactId) -> Bool {
  rules = options.world.problem.rules
  options.offer(link)
    and not is_concluded(rules, link)
    and rules.get(number) is some(rule)
    and rule.premises.has(link)
}

spec fn is_concluded(rules: [Rule<FactId>], fact: FactId) -> Bool {
  any rule in rules { rule.conclusion == fact }
}
