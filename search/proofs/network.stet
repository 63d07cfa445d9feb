// Why each solution has a tree that costs no more than it does. The solution's facts are derived
// one at a time, and the tree gets an arc for each of them that's a place.
part of network

// The others are what the branch's assumptions give without the tip.
spec data Setting {
  graph: Graph,
  nodes: Nodes,
  dues: Dues,
  options: Options,
  known: World,
  others: World,
  tip: FactId,
}

proof fn trees_bound_solutions(setting: Setting, ledger: Ledger) {
  spec options = setting.options

  require setting.is_drawn(), setting.dues.are_within(options, ledger), options.start(ledger)
  require setting.nodes.lie_between(setting.known, ledger.expected)
  require options.cover(setting.known, setting.known.trail.size)
  require setting.known.assumes_only(options.assumed)
  require every id in options.assumed { not options.offer(id) }
  require if setting.graph.must_go_on {
    options.assumed.has(setting.tip)
      and identical(setting.others.problem, options.world.problem)
      and setting.others.assumes_only(all_but(options.assumed, setting.tip))
  }

  claim every cost: i128 {
    if setting.graph.costs_at_least(cost) { options.bear_out(ledger.settled + cost) }
  } by {
    prove every solution: List<FactId> {
      if options.admit(solution) {
        ledger.settled + cost
          <= options.offered_cost(solution) + options.world.problem.penalty(solution)
      }
    } by {
      unfold options.admit(solution)
      budget =
        options.offered_cost(solution) + options.world.problem.penalty(solution) - ledger.settled
      has_only_what_follows(setting.known, solution)
      if setting.graph.must_go_on {
        has_only_what_follows(setting.others, all_but(solution, setting.tip))
      }

      prove setting.suits(solution)
      stays_in_budget(setting, ledger, solution, budget)
      start = SpecSet.of(setting.known.trail)
      prove every fact: FactId { start.has(fact) == setting.known.holds(fact) }
      prove setting.is_stage(solution, start, [])
      grow(setting, solution, start, [], cost, budget)
    }
  }
}

proof fn stays_in_budget(setting: Setting, ledger: Ledger, solution: [FactId], budget: Int) {
  spec options = setting.options
  spec problem = options.world.problem.value

  require setting.dues.are_within(options, ledger), options.admit(solution)
  require budget == options.offered_cost(solution) + problem.penalty(solution) - ledger.settled

  claim every done: SpecSet<FactId> {
    if all_follow(problem.rules, solution, done) { setting.paid(solution, done) <= budget }
  } by {
    prove options.basic_cost(solution) + own_costs(options, solution, done)
      <= options.offered_cost(solution)
  }
}

proof fn grow(
  setting: Setting,
  solution: [FactId],
  done: SpecSet<FactId>,
  tree: [Growth],
  cost: Int,
  budget: Int,
) {
  spec rules = setting.options.world.problem.rules

  require setting.is_drawn(), setting.suits(solution), setting.is_stage(solution, done, tree)
  require setting.graph.costs_at_least(cost)
  require every facts: SpecSet<FactId> {
    if all_follow(rules, solution, facts) { setting.paid(solution, facts) <= budget }
  }

  claim cost <= budget

  decreases facts_left(rules, solution, done)

  if solution.first_where(id => not done.has(id)) is some(id) {
    assuming_has_an_arc(setting, solution, done, tree, id)
    takes_a_step(setting, solution, done, tree, id)
    fewer_left(rules, solution, done, id)
    grow(
      setting,
      solution,
      done.with_key(id),
      setting.grown(solution, done, tree, id),
      cost,
      budget,
    )
  } else if rules.find_where(rule => is_next(rule, done)) is some(number) {
    fact = rules[number].conclusion
    applying_has_an_arc(setting, solution, done, tree, Size(number))

    // From here on, a derived fact is no different from an assumed one.
    takes_a_step(setting, solution, done, tree, fact)
    grow(
      setting,
      solution,
      done.with_key(fact),
      setting.grown(solution, done, tree, fact),
      cost,
      budget,
    )
  } else {
    spans(setting, solution, done, tree)
  }
}

proof fn fewer_left(
  rules: [Rule<FactId>],
  solution: [FactId],
  done: SpecSet<FactId>,
  fact: FactId,
) {
  require not done.has(fact), solution.has(fact) or any rule in rules { rule.conclusion == fact }
  claim facts_left(rules, solution, done.with_key(fact)) < facts_left(rules, solution, done)
}

proof fn assuming_has_an_arc(
  setting: Setting,
  solution: [FactId],
  done: SpecSet<FactId>,
  tree: [Growth],
  id: FactId,
) {
  spec rules = setting.options.world.problem.rules

  require setting.is_drawn(), setting.suits(solution), setting.is_stage(solution, done, tree)
  require solution.has(id), not done.has(id)

  claim follows(rules, solution, id), setting.has_arc(solution, done, tree, id)

  follows_by_rules(rules, solution)
  follows_by_rules(rules, all_but(solution, setting.tip))
  prove setting.options.offer(id)
  prove own_costs(setting.options, solution, done.with_key(id))
    >= own_costs(setting.options, solution, done) + own_cost(setting.options, id)
}

proof fn applying_has_an_arc(
  setting: Setting,
  solution: [FactId],
  done: SpecSet<FactId>,
  tree: [Growth],
  number: Size,
) {
  spec options = setting.options
  spec rules = options.world.problem.rules

  require setting.is_drawn(), setting.suits(solution), setting.is_stage(solution, done, tree)
  require number < rules.size, is_next(rules[number], done)

  claim follows(rules, solution, rules[number].conclusion)
  claim setting.has_arc(solution, done, tree, rules[number].conclusion)

  rule = rules[number]
  if setting.nodes.places.keys().find(rule.conclusion) is some(at) {
    arcs = setting.graph.arcs_into[first_terminal + at]
    prove every arc in arcs {
      if is_arc_for(number, arc, setting.nodes, setting.dues, options) {
        setting.can_cross(solution, done, tree, rule.conclusion, arc)
      }
    } by {
      if setting.graph.must_go_on
          and not setting.graph.goes_on(tree)
          and not reaches_onward(tree, arc.from) {
        does_without_tip(setting, solution, done, tree, number, arc)
      }
    }
  }
}

// While no terminal is onward, a rule whose start isn't has no need of the tip.
proof fn does_without_tip(
  setting: Setting,
  solution: [FactId],
  done: SpecSet<FactId>,
  tree: [Growth],
  number: Size,
  arc: Arc,
) {
  spec options = setting.options
  spec rules = options.world.problem.rules
  spec rest = all_but(solution, setting.tip)

  require setting.suits(solution), setting.is_stage(solution, done, tree)
  require setting.graph.terminal_count == setting.nodes.terminal_count
  require number < rules.size, is_next(rules[number], done), arc.label == number
  require setting.graph.must_go_on, not setting.graph.goes_on(tree)
  require not reaches_onward(tree, arc.from), is_direct(arc, setting.nodes, setting.others, options)

  claim follows(rules, rest, rules[number].conclusion)

  follows_by_rules(rules, rest)
  basics_are_assumed(options, solution)
  prove every fact in rules[number].premises { follows(rules, rest, fact) }
}

proof fn takes_a_step(
  setting: Setting,
  solution: [FactId],
  done: SpecSet<FactId>,
  tree: [Growth],
  fact: FactId,
) {
  spec next = setting.grown(solution, done, tree, fact)

  require setting.graph.arcs_into.size == first_terminal + setting.nodes.places.size
  require setting.is_stage(solution, done, tree), setting.has_arc(solution, done, tree, fact)
  require not done.has(fact), follows(setting.options.world.problem.rules, solution, fact)

  claim setting.is_stage(solution, done.with_key(fact), next)

  places = setting.nodes.places.keys()
  if places.has(fact) {
    prove next.size == tree.size + 1, next[..tree.size] == tree
    growth = next[tree.size]
    prove next == tree + [growth], places[growth.to - first_terminal] == fact
    prove setting.can_cross(solution, done, tree, fact, growth.arc)
    prove setting.graph.can_add(tree, growth)
    prove setting.graph.can_grow(next)
    prove every node: Int {
      reaches(next, node) == (reaches(tree, node) or node == growth.to)
    }

    prove every node: Int {
      reaches_onward(next, node)
        == (reaches_onward(tree, node) or (node == growth.to and growth.is_onward))
    }
  } else {
    owes_no_less(setting.dues, setting.options.world.problem.rules, done, fact)
  }
}

// Once all is derived, each terminal has been reached. If none is onward, the tip was spare, which
// can't be.
proof fn spans(setting: Setting, solution: [FactId], done: SpecSet<FactId>, tree: [Growth]) {
  spec problem = setting.options.world.problem.value

  require setting.is_drawn(), setting.suits(solution), setting.is_stage(solution, done, tree)
  require is_possible(problem.rules, solution, done)

  claim setting.graph.is_spanned_by(tree)

  // Each symptom is a terminal, or is given by the other assumptions.
  if setting.graph.must_go_on and not setting.graph.goes_on(tree) {
    prove problem.does_as_much(all_but(solution, setting.tip), solution)
  }
}

// The graph has an arc for each way in which a place could come to hold.
spec fn Setting.is_drawn(self) -> Bool {
  @graph.terminal_count == @nodes.terminal_count
    and @nodes.terminal_count <= @nodes.places.size
    and @graph.arcs_into.size == first_terminal + @nodes.places.size
    and (every at, place in @nodes.places.keys() {
      are_arcs_to(place, @graph.arcs_into[first_terminal + at], @nodes, @dues, @options)
    })
    and if @graph.must_go_on { shows_every_use(@nodes, @graph.arcs_into, @others, @options) }
}

spec fn Setting.suits(self, solution: [FactId]) -> Bool {
  problem = @options.world.problem.value
  problem.is_solved_by(solution)
    and (every id in solution { @options.offer(id) or @known.holds(id) })
    and (every fact: FactId {
      @options.world.holds(fact) or not follows(problem.rules, solution, fact)
    })
    and (every rule in problem.rules {
      @options.world.enables(rule) or not fires(problem.rules, solution, rule)
    })
    and (every at, place in @nodes.places.keys() {
      at >= @nodes.terminal_count or follows(problem.rules, solution, place)
    })
    and if @graph.must_go_on {
      solution.has(@tip)
        and @known.holds(@tip)
        and not @options.offer(@tip)
        and every fact: FactId {
          if @others.holds(fact) { follows(problem.rules, all_but(solution, @tip), fact) }
        }
    }
}

// The tree has the places that are done, and has cost no more than was paid for those facts.
spec fn Setting.is_stage(self, solution: [FactId], done: SpecSet<FactId>, tree: [Growth]) -> Bool {
  rules = @options.world.problem.rules
  all_follow(rules, solution, done)
    and (every fact: FactId { done.has(fact) or not @known.holds(fact) })
    and @graph.can_grow(tree)
    and tree_cost(tree) <= @paid(solution, done)
    and (every at, place in @nodes.places.keys() {
      reaches(tree, first_terminal + at) == done.has(place)
    })
    and if @graph.must_go_on and not @graph.goes_on(tree) {
      every at, place in @nodes.places.keys() {
        if done.has(place) and not reaches_onward(tree, first_terminal + at) {
          follows(rules, all_but(solution, @tip), place)
        }
      }
    }
}

spec fn Setting.has_arc(
  self,
  solution: [FactId],
  done: SpecSet<FactId>,
  tree: [Growth],
  fact: FactId,
) -> Bool {
  if @nodes.places.keys().find(fact) is some(at) {
    first_terminal + at < @graph.arcs_into.size
      and any arc in @graph.arcs_into[first_terminal + at] {
        @can_cross(solution, done, tree, fact, arc)
      }
  }
}

spec fn Setting.can_cross(
  self,
  solution: [FactId],
  done: SpecSet<FactId>,
  tree: [Growth],
  fact: FactId,
  arc: Arc,
) -> Bool {
  arc.from < @graph.arcs_into.size
    and reaches(tree, arc.from)
    and @paid(solution, done) + arc.cost <= @paid(solution, done.with_key(fact))
    and if @graph.must_go_on and not @graph.goes_on(tree) and not reaches_onward(tree, arc.from) {
      follows(@options.world.problem.rules, all_but(solution, @tip), fact)
    }
}

spec fn Setting.grown(
  self,
  solution: [FactId],
  done: SpecSet<FactId>,
  tree: [Growth],
  fact: FactId,
) -> [Growth] {
  at = @nodes.places.keys().find(fact) else return tree
  to = first_terminal + at
  if to >= @graph.arcs_into.size { return tree }
  arc = @graph.arcs_into[to].first_where(arc => @can_cross(solution, done, tree, fact, arc))
    else return tree
  tree + [Growth { arc, to, is_onward: reaches_onward(tree, arc.from) }]
}

spec fn Setting.paid(self, solution: [FactId], done: SpecSet<FactId>) -> Int {
  claim result >= 0

  @dues.owed(@options.world.problem.rules, done) + own_costs(@options, solution, done)
}

// The dues leave out the cost of a candidate that could also be derived.
spec fn own_cost(options: Options, id: FactId) -> Int {
  if options.offer(id) and not options.is_basic(id) { options.world.problem.cost(id) } else { 0 }
}

spec fn own_costs(options: Options, solution: [FactId], done: SpecSet<FactId>) -> Int {
  solution.sum(id => if done.has(id) { own_cost(options, id) } else { 0 })
}

spec fn is_next(rule: Rule<FactId>, done: SpecSet<FactId>) -> Bool {
  not done.has(rule.conclusion) and every premise in rule.premises { done.has(premise) }
}

spec fn facts_left(rules: [Rule<FactId>], solution: [FactId], done: SpecSet<FactId>) -> Int {
  claim result >= 0

  solution.count(id => not done.has(id)) + rules.count(rule => not done.has(rule.conclusion))
}

spec fn are_arcs_to(
  place: FactId,
  arcs: [Arc],
  nodes: Nodes,
  dues: Dues,
  options: Options,
) -> Bool {
  can_assume(place, arcs, dues, options) and every number, rule in options.world.problem.rules {
    if rule.conclusion == place { can_apply(number, arcs, nodes, dues, options) }
  }
}

spec fn can_assume(place: FactId, arcs: [Arc], dues: Dues, options: Options) -> Bool {
  not options.offer(place) or any arc in arcs {
    arc.from == source
      and dues.rise(options.world.problem.rules, [], place, arc.cost - own_cost(options, place))
  }
}

spec fn can_apply(number: Int, arcs: [Arc], nodes: Nodes, dues: Dues, options: Options) -> Bool {
  if options.world.problem.rules.get(number) is some(rule) and options.world.enables(rule) {
    any arc in arcs { is_arc_for(number, arc, nodes, dues, options) }
  }
}

spec fn is_arc_for(number: Int, arc: Arc, nodes: Nodes, dues: Dues, options: Options) -> Bool {
  rules = options.world.problem.rules
  rules.get(number) is some(rule)
    and (arc.label is some(label) and label == number)
    and nodes.is_among(arc.from, rule.premises)
    and dues.rise(rules, rule.premises, rule.conclusion, arc.cost)
}

// The node is one that paths start from, or stands for one of these facts.
spec fn Nodes.is_among(self, node: Int, facts: [FactId]) -> Bool {
  node == source
    or node == loose_end
    or (@places.keys().get(node - first_terminal) is some(place) and facts.has(place))
}

spec fn Nodes.has_terminal(self, fact: FactId) -> Bool {
  any at, place in @places.keys() { at < @terminal_count and place == fact }
}

spec fn shows_every_use(
  nodes: Nodes,
  arcs_into: [List<Arc>],
  others: World,
  options: Options,
) -> Bool {
  (every fact in options.world.problem.symptoms {
    others.holds(fact) or nodes.has_terminal(fact) or not options.world.holds(fact)
  })
    and every arcs in arcs_into {
      every arc in arcs { is_direct(arc, nodes, others, options) }
    }
}

spec fn is_direct(arc: Arc, nodes: Nodes, others: World, options: Options) -> Bool {
  if arc.from != loose_end
      and arc.label is some(number)
      and options.world.problem.rules.get(number) is some(rule) {
    every fact in rule.premises {
      others.holds(fact)
        or options.is_basic(fact)
        or nodes.places.keys().get(arc.from - first_terminal) == fact
        or nodes.has_terminal(fact)
    }
  }
}
