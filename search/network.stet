// A lower bound for a branch in a network, which is usually exact.
//
// An explanation there is a tree of routes, from what's known to a few terminals: the symptoms, and
// the ends of routes that one rule needs together. Each rule on the way is an arc from one place to
// the next. dues.stet says what that costs, and steiner.stet finds the cheapest tree.
//
// The branch's latest assumption would be spare unless a route went on from the places that it
// gives. So those count as one node, the loose end, and all else that's known as another.
import ./bound { Estimate, Options, Split, find_clash }
import ./dues { Dues }
import ./ledger { Ledger }
import ./problem { FactId }
import ./steiner { Arc, Graph, Steiner, Tree, first_terminal, loose_end, max_terminals, source }
import ./world { World }

// A tree is only sought once the branch has decided which facts are its terminals.
pub type Survey = terminals(Set<FactId>) | undecided(FactId) | no_tree

pub fn survey(known: World, options: Options, expected: World) -> Survey {
  problem = known.problem.value
  var places = problem.symptoms.filter(fact => options.world.has(fact) and not known.has(fact))
  var terminals = places.filter(fact => expected.has(fact))
  var undecided = places.filter(fact => not expected.has(fact)), next = 0
  while terminals.size + undecided.size <= max_terminals {
    if next == places.size {
      return if undecided.is_empty() {
        :terminals(terminals)
      } else {
        :undecided(undecided.key_at(0))
      }
    }

    for number in problem.by_conclusion[places.key_at(next)] {
      if not options.world.rule_applies(number) { continue }
      sources = places_before(number, known, options)
      places.extend(sources)
      if sources.size < 2 { continue }

      // An arc comes from just one place, so the others need routes of their own.
      terminals.extend(sources.filter(fact => expected.has(fact)))
      unsure = sources.filter(fact => not expected.has(fact))
      if unsure.size < 2 { continue }

      // Deciding on places is worthwhile behind a gate, but not beside each link that's derived.
      if has_link_to(places.key_at(next), options) { return :no_tree }
      undecided.extend(unsure)
    }

    next += 1
  }

  :no_tree
}

fn has_link_to(place: FactId, options: Options) -> Bool {
  problem = options.world.problem.value
  problem.by_conclusion[place].any(number => {
    problem.rules[number].premises.any(fact => options.offers_link(fact))
  })
}

// Returns the premises of a rule that a route would have to get to, starting from this world.
fn places_before(number: Size, start: World, options: Options) -> List<FactId> {
  start.problem.rules[number].premises.filter(fact => {
    not start.has(fact) and not options.offers_link(fact)
  })
}

// Finds the cheapest tree, in steps. Each place is a node, in order from the first terminal on.
pub type Network { places: Set<FactId>, dues: Dues, steiner: Steiner }

pub fn Network.new(
  take terminals: Set<FactId>,
  known: World,
  options: Options,
  ledger: Ledger,
) -> Network {
  problem = known.problem.value

  // A link that was assumed away from the route so far isn't its end.
  latest = options.assumed.first_where(id => problem.by_premise[id].any(n => known.rule_applies(n)))
  others = World.new(known.problem, options.assumed.filter(id => id != latest))
  var must_go_on = latest is not none and problem.symptoms.all(fact => {
    others.has(fact) or terminals.has(fact) or not options.world.has(fact)
  })

  var places = copy terminals, rule_numbers = List<Size>(), froms = List<Size>(), next = 0
  while next < places.size {
    for number in problem.by_conclusion[places.key_at(next)] {
      if not options.world.rule_applies(number) { continue }
      var sources = places_before(number, known, options)
      if sources.size > 1 { sources.retain(fact => not terminals.has(fact)) }
      uses_end =
        problem.rules[number].premises.any(fact => known.has(fact) and not others.has(fact))

      rule_numbers.push(number)
      if sources.first() is some(place) {
        places.add(place)
        froms.push(first_terminal + (places.position(place) else panic("it was just added")))
        if uses_end or sources.size > 1 { must_go_on = false }
      } else {
        froms.push(if uses_end { loose_end } else { source })
      }
    }

    next += 1
  }

  dues = Dues.new(options, ledger, places.keys(), rule_numbers)
  var arcs_into = List.filled(first_terminal + places.size, List<Arc>())
  for at, place in places.keys() {
    if options.is_available.get(place) == true {
      cost = if options.offers_link(place) { 0 } else { problem.costs[place] }
      arcs_into[first_terminal + at].push(Arc {
        from: source,
        cost: dues.on_reaching(place) + cost,
      })
    }
  }

  for at, number in rule_numbers {
    place = problem.rules[number].conclusion
    cost = dues.on_reaching(place) + dues.on_crossing(problem, number)
    arcs_into[first_terminal + (places.position(place) else panic("it's a place"))].push(Arc {
      from: froms[at],
      cost,
      label: number,
    })
  }

  graph = Graph { arcs_into, terminal_count: terminals.size, must_go_on }
  Network { places, dues, steiner: Steiner.new(graph) }
}

pub fn Network.step(edit self) -> Bool { @steiner.step() }

// A tree's bound is rough if it has missed a cost or a price that several arcs share. Landmarks may
// then give a higher one, and may know better what to split on.
pub type Finding = exact(Estimate) | rough(Floor)
pub data Floor { extra_cost: i128, split_on: Split? }

pub fn Floor.under(self, take estimate: Estimate) -> Estimate {
  if @extra_cost < estimate.extra_cost { return estimate }
  Estimate { extra_cost: @extra_cost, split_on: @split_on else estimate.split_on }
}

// The steps have to have finished. Returns none if there's no tree.
pub fn Network.finish(self, known: World, options: Options, ledger: Ledger) -> Finding? {
  tree = try @steiner.cheapest()
  problem = known.problem.value
  extra_cost = ledger.settled + tree.cost

  // Routes are decided from their starts, so that only the latest assumption leaves a loose end.
  var used = Set<FactId>()
  for (arc, to) in tree.arcs {
    if arc.label is some(number) {
      used.extend(problem.rules[number].premises.filter(fact => options.offers_link(fact)))
    } else {
      used.add(@places.key_at(to - first_terminal))
    }
  }

  plan = used.keys()
  if plan.is_empty() { return none }

  var world = copy known
  if find_clash(edit world, options.present, plan) is some(split_on) {
    return :exact(Estimate { extra_cost, split_on })
  }

  if plan.first_where(link => @has_other_use(link, options)) is some(shared) {
    return :rough(Floor { extra_cost, split_on: :candidates([shared]) })
  }

  if problem.cost_of(plan) + world.penalty() <= extra_cost {
    return :exact(Estimate { extra_cost, split_on: :candidates(plan) })
  }

  :rough(Floor { extra_cost, split_on: @dispute(tree, world, ledger.expected) })
}

// Splits on the dearest report that the plan goes against without the tree having paid for it. The
// world has what the plan leads to.
fn Network.dispute(self, tree: Tree, world: World, expected: World) -> Split? {
  on_tree = Set.of(tree.arcs.map(((_, to)) => @places.key_at(to - first_terminal)))
  missed = world.problem.reports.filter(report => {
    if report.side is :seen or expected.has(report.fact) or not world.has(report.fact) {
      return false
    }

    // A link that's already assumed can take a route to a place that's off the tree.
    if @dues.carrier_of(report.fact) is some(carrier) and world.has(carrier) {
      return @places.has(carrier) and not on_tree.has(carrier)
    }

    // Otherwise the effect is shared, and for a single route, the landmarks' plan is better.
    @steiner.graph.terminal_count > 1
  })

  missed.max_by(report => report.price).map(dearest => Split.step(dearest.fact))
}

// Whether some arc has the use of a link without being charged for it.
fn Network.has_other_use(self, link: FactId, options: Options) -> Bool {
  problem = options.world.problem.value
  options.offers_link(link) and problem.by_premise[link].any(number => {
    options.world.rule_applies(number)
      and @places.has(problem.rules[number].conclusion)
      and not @dues.charges(problem, number, link)
  })
}
