// A lower bound for a branch in a network, which is usually exact.
//
// An explanation there is a tree of routes, from what's known to a few terminals: the symptoms, and
// the ends of routes that one rule needs together. Each rule on the way is an arc from one place to
// the next. dues.stet says what that costs, and steiner.stet finds the cheapest tree.
//
// The tip of a branch is the last of its assumptions that a rule has made use of. That would be
// spare unless a route went on from the places that it gives. So those count as one node, the loose
// end, and all else that's known as another.
part proofs/network

import ../logic/laws { fires, follows_by_rules }
import ../logic/rules { Rule, follows, is_possible }
import ./bound { Options }
import ./dues { Dues, all_follow, basics_are_assumed, owes_no_less }
import ./ledger { Ledger }
import ./problem { FactId, all_but }
import ./shape { max_targets }
import ./steiner {
  AnyTree, Arc, Graph, Growth, Steiner, Tree, first_terminal, loose_end, max_terminals, reaches,
  reaches_onward, source, tree_cost,
}
import ./world { World, has_only_what_follows }

// A tree takes a cost for each place and each group of terminals. This many fill about 130 MB.
const max_table_size = 1 << 22

// A problem that's taken for a network mustn't have too many places to get to for a tree.
expect max_targets <= max_terminals

// A tree is only sought once the branch has decided which facts are its terminals, and only if
// they're few.
pub type Survey = ready(Nodes) | undecided(FactId) | no_tree

// The places that a route could pass, in the order of their nodes. The terminals come first.
pub data Nodes { places: Set<FactId>, terminal_count: Size }

pub fn survey(known: World, options: Options, expected: World) -> Survey {
  claim if result is :ready(nodes) { nodes.lie_between(known, expected) }

  problem = known.problem.value
  var places = problem.symptoms.filter(fact => options.world.has(fact) and not known.has(fact))
  var terminals = places.filter(fact => expected.has(fact))
  var undecided = places.filter(fact => not expected.has(fact)), next = 0
  while terminals.size + undecided.size <= max_terminals {
    invariant every fact in places { not known.holds(fact) }

    if next == places.size {
      if not undecided.is_empty() { return :undecided(undecided.key_at(0)) }
      if places.size * (1 << terminals.size) > max_table_size { return :no_tree }
      return :ready(Nodes.new(terminals, places))
    }

    place = places.key_at(next)
    ends_routes = is_gate(place, options)
    for number in problem.by_conclusion[place] {
      invariant every fact in terminals { not known.holds(fact) and expected.holds(fact) }

      if not options.world.rule_applies(number) { continue }
      sources = places_before(number, known, options)
      places.extend(sources)
      if sources.size < 2 { continue }

      // An arc comes from just one place, so the others need routes of their own.
      terminals.extend(sources.filter(fact => expected.has(fact)))
      unsure = sources.filter(fact => not expected.has(fact))

      // All of a gate's inputs are decided on, or a tree could have a route to one and not use the
      // gate. That isn't worthwhile at each place whose way in is derived.
      if ends_routes { undecided.extend(unsure) } else if unsure.size > 1 { return :no_tree }
    }

    next += 1
  }

  :no_tree
}

fn Nodes.new(terminals: Set<FactId>, places: Set<FactId>) -> Nodes {
  claim result.terminal_count == terminals.size
  claim terminals.keys().is_prefix_of(result.places.keys())
  claim every fact in result.places { terminals.has(fact) or places.has(fact) }

  var all = copy terminals
  all.extend(places.keys())
  Nodes { places: all, terminal_count: terminals.size }
}

fn Nodes.is_terminal(self, fact: FactId) -> Bool {
  claim if result { @has_terminal(fact) }

  @places.position(fact) is some(at) and at < @terminal_count
}

fn Nodes.place_at(self, node: Size) -> FactId { @places.key_at(node - first_terminal) }

// Whether no rule leads to this place from just one other, with the help of basic causes.
fn is_gate(place: FactId, options: Options) -> Bool {
  problem = options.world.problem.value
  not problem.by_conclusion[place].any(number => {
    premises = problem.rules[number].premises
    premises.size > 1 and premises.count(fact => not options.offers_basic(fact)) == 1
  })
}

// Returns the premises of a rule that a route would have to get to.
fn places_before(number: Size, known: World, options: Options) -> List<FactId> {
  claim every fact in result {
    known.problem.rules[number].premises.has(fact) and not known.holds(fact)
  }

  known.problem.rules[number].premises.filter(fact => {
    not known.has(fact) and not options.offers_basic(fact)
  })
}

// Finds the cheapest tree, in steps. An arc's label is its rule, or none if it assumes its place.
pub type Network { nodes: Nodes, dues: Dues, steiner: Steiner }

pub fn Network.new(take nodes: Nodes, known: World, options: Options, ledger: Ledger) -> Network {
  proved require nodes.lie_between(known, ledger.expected), options.start(ledger)
  proved require options.cover(known, known.trail.size), known.assumes_only(options.assumed)
  proved require every id in options.assumed { not options.offer(id) }
  claim result.is_within(options, ledger)

  problem = known.problem.value

  // A later assumption may lie away from the routes so far, and then nothing has to go on from it.
  tip = options.assumed.first_where(id => problem.by_premise[id].any(n => known.rule_applies(n)))
  others = World.new(known.problem, options.assumed.filter(id => id != tip))

  places = nodes.places.keys()
  dues = Dues.new(options, ledger, places)
  var arcs_into: List<List<Arc>> = [[], []]
  for at, place in places {
    invariant arcs_into.size == first_terminal + at
    invariant every done in 0..at {
      are_arcs_to(places[done], arcs_into[first_terminal + done], nodes, dues, options)
    }

    arcs_into.push(nodes.arcs_to(place, dues, known, others, options))
  }

  must_go_on = tip is not none and nodes.show_every_use(arcs_into, others, options)
  graph = Graph { arcs_into, terminal_count: nodes.terminal_count, must_go_on }
  proof trees_bound_solutions(
    Setting { graph, nodes, dues, options, known, others, tip: tip else 0 },
    ledger,
  )
  Network { nodes, dues, steiner: Steiner.new(graph) }
}

fn Nodes.arcs_to(
  self,
  place: FactId,
  dues: Dues,
  known: World,
  others: World,
  options: Options,
) -> List<Arc> {
  proved require identical(known.problem, options.world.problem)
  claim are_arcs_to(place, result, self, dues, options)

  problem = options.world.problem.value
  var arcs = List<Arc>()
  if options.is_available.get(place) == true {
    own_cost = if options.offers_basic(place) { 0 } else { problem.costs[place] }
    arcs.push(Arc { from: source, cost: dues.on_reaching(problem, place) + own_cost })
  }

  for at, number in problem.by_conclusion[place] {
    invariant every done in problem.by_conclusion[place][..at] {
      can_apply(done, arcs, self, dues, options)
    }

    if not options.world.rule_applies(number) { continue }
    from = @start_of(number, known, others, options)
    arcs.push(Arc { from, cost: dues.on_applying(problem, number), label: number })
  }

  arcs
}

fn Nodes.start_of(self, number: Size, known: World, others: World, options: Options) -> Size {
  claim @is_among(result, known.problem.rules[number].premises)

  var sources = places_before(number, known, options)
  if sources.size > 1 { sources.retain(fact => not @is_terminal(fact)) }
  if sources.first() is some(place) {
    return first_terminal + (@places.position(place) else panic("the survey finds every place"))
  }

  premises = known.problem.rules[number].premises
  if premises.any(fact => known.has(fact) and not others.has(fact)) { loose_end } else { source }
}

// Whether the tip can only be needed by way of a path from the loose end to a terminal. That isn't
// so if it gives a symptom itself, or helps a rule along some other path.
fn Nodes.show_every_use(self, arcs_into: [List<Arc>], others: World, options: Options) -> Bool {
  claim if result { shows_every_use(self, arcs_into, others, options) }

  problem = options.world.problem.value
  problem.symptoms.all(
    fact => others.has(fact) or @is_terminal(fact) or not options.world.has(fact)
  ) and arcs_into.all(arcs => arcs.all(arc => @needs_only_its_start(arc, others, options)))
}

fn Nodes.needs_only_its_start(self, arc: Arc, others: World, options: Options) -> Bool {
  claim if result { is_direct(arc, self, others, options) }

  number = arc.label else return true
  arc.from == loose_end or options.world.problem.rules[number].premises.all(fact => {
    others.has(fact)
      or options.offers_basic(fact)
      or (arc.from >= first_terminal and @place_at(arc.from) == fact)
      or @is_terminal(fact)
  })
}

pub fn Network.step(edit self) -> Bool {
  claim identical(@steiner.graph, old @steiner.graph)

  @steiner.step()
}

// The bound from the cheapest tree, and the candidates that it takes.
pub data TreePlan { extra_cost: i128, plan: List<FactId>, tree: Tree }

// The steps have to have finished. Returns none if there's no tree, or if it takes no candidate.
pub fn Network.finish(self, options: Options, ledger: Ledger) -> TreePlan? {
  proved require @is_within(options, ledger)
  claim if result is some(found) { found.is_within(options) }

  tree = try @steiner.cheapest()
  plan = @assumptions_of(tree, options)
  if plan.is_empty() { return none }
  TreePlan { extra_cost: ledger.settled + tree.cost, plan, tree }
}

// Routes are decided from their starts, so that only the tip leaves a loose end.
fn Network.assumptions_of(self, tree: Tree, options: Options) -> List<FactId> {
  claim options.offer_all(result)

  var used = Set<FactId>()
  for (arc, to) in tree.arcs {
    invariant every id in used { options.offer(id) }

    if arc.label is some(number) {
      premises = options.world.problem.rules[number].premises
      used.extend(premises.filter(fact => options.offers_basic(fact)))
    } else if options.is_available[@nodes.place_at(to)] {
      used.add(@nodes.place_at(to))
    } else {
      panic("an arc with no rule leads to a place that may be assumed")
    }
  }

  used.into_list()
}

pub fn Network.has_several_routes(self) -> Bool { @nodes.terminal_count > 1 }

pub fn Network.places_on(self, tree: Tree) -> Set<FactId> {
  Set.of(tree.arcs.map(((_, to)) => @nodes.place_at(to)))
}

// Whether a tree was charged the toll on an effect of its plan. It wasn't if a cause that's already
// assumed takes a route to a place that's off the tree, or if several arcs share the effect.
pub type Account = charged | off_tree | shared

// The world has what the plan leads to.
pub fn Network.account_for(self, effect: FactId, on_tree: Set<FactId>, world: World) -> Account {
  carrier = @dues.carrier_of(effect) else return :shared
  if not world.has(carrier) { return :shared }
  if @nodes.places.has(carrier) and not on_tree.has(carrier) { :off_tree } else { :charged }
}

// Returns a basic cause in the plan that some arc has the use of without being charged for it.
pub fn Network.first_shared(self, plan: [FactId], options: Options) -> FactId? {
  claim if result is some(basic) { plan.has(basic) }

  problem = options.world.problem.value
  var shared = Set<FactId>()
  for number in Set.of(plan.flat_map(basic => problem.by_premise[basic])) {
    rule = problem.rules[number]
    if not options.world.rule_applies(number) or not @nodes.places.has(rule.conclusion) { continue }
    charged = @dues.crossed_by(problem, number)
    shared.extend(
      rule.premises.filter(id => options.offers_basic(id) and @dues.carrier_of(id) != charged)
    )
  }

  plan.first_where(basic => shared.has(basic))
}

// The terminals are sure to hold, and no place is known to yet.
pub spec fn Nodes.lie_between(self, known: World, expected: World) -> Bool {
  @terminal_count <= @places.size and every at, place in @places.keys() {
    not known.holds(place) and (at >= @terminal_count or expected.holds(place))
  }
}

// What no tree costs less than, no solution does, on top of what the ledger has settled.
pub spec fn Network.is_within(self, options: Options, ledger: Ledger) -> Bool {
  every cost: i128 {
    if @steiner.graph.costs_at_least(cost) { options.bear_out(ledger.settled + cost) }
  }
}

pub spec fn TreePlan.is_within(self, options: Options) -> Bool {
  options.bear_out(@extra_cost) and @plan.size > 0 and options.offer_all(@plan)
}
