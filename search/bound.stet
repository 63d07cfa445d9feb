// A lower bound on what it will cost to explain the goals that a branch hasn't explained yet.
//
// Walking backward from such a goal finds a landmark: a set of candidates, at least one of which
// has to be assumed. So the branch will cost at least as much more as the cheapest of them. That
// amount is taken off the cost of each, so that a cause that's shared is never charged for twice.
// Those that are now free are assumed, and this repeats until every goal holds. It's a form of the
// landmark-cut heuristic that planners use. In a network, route.stet finds better landmarks, and
// they're only needed where the tree from network.stet falls short.
//
// A landmark can have doubtful reports too, and then it's met by setting one of those aside. So a
// doubtful symptom is a goal whose landmarks include its own report, until that's paid for. And
// a candidate isn't free until its tolls are paid too, which ledger.stet finds. The tolls on a step
// with just one use are paid before the causes behind it.
part proofs/bound

import ../logic/laws { by_induction, fires }
import ../logic/model { Cost }
import ../logic/rules { Rule, follows }
import ./disputes { Disputes }
import ./ledger { Ledger, is_toll }
import ./problem { FactId }
import ./route { Route }
import ./shape { Shape }
import ./states { States }
import ./sweep { Sweep }
import ./world { World }

// The extra cost is for more assumptions, and for every report that will be set aside.
pub data Estimate { extra_cost: i128, split_on: Split }

// What to decide next: whether to assume each of some candidates, whether a step holds, or whether
// to do without each of some doubtful symptoms.
pub type Split = candidates(List<FactId>) | step(FactId) | symptoms(List<FactId>)

// Each explanation in a branch assumes one of the candidates, or sets aside one of the reports.
pub data Landmark { candidates: List<FactId>, reports: List<Size> = [] }

// Missing facts that can only be derived from each other, or by way of a toll. Those farthest from
// the goal come last. The landmark has the candidates among them, and those tolls.
data Cut { facts: Set<FactId>, landmark: Landmark }

// What a branch could still do. `world` has every available candidate assumed, cheapest first, on
// top of the branch's own assumptions, which are in `assumed`, latest first. The branch has to
// derive the facts in `present`, so the bound treats them as goals.
pub data Options {
  is_available: List<Bool>,
  world: World,
  assumed: List<FactId>,
  present: List<FactId>,
  shape: Frozen<Shape>,
}

// Whether the fact is a basic cause, which can be assumed, and can hold in no other way. In a
// network, most of these are links, but the bounds hold for any.
pub fn Options.offers_basic(self, fact: FactId) -> Bool {
  claim result == @is_basic(fact)

  @is_available.get(fact) == true and @world.problem.by_conclusion[fact].is_empty()
}

// Raises the bound, one landmark at a time.
pub type Pricing {
  pub readonly options: Options,
  // What the branch knows, up to `mark` in the trail, and then what the free candidates add.
  world: World,
  mark: Size,
  // In a network, the rest of the route is paid for first.
  route: Route?,
  // An unexplained goal is ranked by the size of its first landmark. Small ones overlap less, so
  // paying for them first gives a higher bound.
  unranked: List<FactId>,
  ranked: Heap<(Size, FactId)> = Heap(),
  unpaid: List<Cost>,
  ledger: Ledger,
  extra_cost: i128,
  // For each candidate that became free, the size of the landmark in which it did.
  rivals: Map<FactId, Size> = Map(),
  // For each candidate, how many payments were taken from a toll on it.
  toll_counts: Map<FactId, Int> = Map(),
}
  claim every id, _ in @toll_counts { @options.offer(id) }
  claim @options.cover(@world, @mark)
  claim @options.expect_all(@ledger.expected)
  claim @options.have_paid(@unpaid, @ledger, @extra_cost)
  claim if @route is some(route) { route.is_within(@options) }

// Drops the spare ones, one at a time, from the candidates that the bound made use of.
pub type Planning {
  extra_cost: i128,
  mark: Size,
  sweep: Sweep,
  present: List<FactId>,
  // What the plan has to derive, and the symptoms that the branch could derive but doesn't yet.
  goals: List<FactId>,
  unexplained: List<FactId>,
  disputes: Disputes,
  states: States,
  shape: Frozen<Shape>,
  pub readonly options: ProofOnly<Options>,
}
  claim @options.bear_out(@extra_cost), @options.offer_all(@sweep.candidates)
  claim every id, _ in @disputes.toll_counts { @options.offer(id) }

// `known` has to lack a symptom that the options reach, and they have to reach every goal.
pub fn Pricing.new(take known: World, take options: Options, take ledger: Ledger) -> Pricing {
  proved require options.cover(known, known.trail.size), options.assumed.all_distinct(id => id)
  proved require options.start(ledger)
  claim identical(result.options, options)

  goals = known.problem.symptoms.keys() + options.present
  route = if options.shape.is_network { Route.start(options) } else { none }
  Pricing {
    options,
    route,
    mark: known.trail.size,
    unranked: goals.filter(goal => not known.has(goal) and ledger.counts_on(goal)),
    unpaid: known.problem.costs,
    extra_cost: ledger.settled,
    ledger,
    world: known,
  }
}

// Finds one more landmark, or returns false if every goal now holds or has been paid for.
pub fn Pricing.step(edit self) -> Bool {
  claim identical(@options, old @options)

  if edit @route is some(route)
      and route.next_landmark(@world, edit @ledger, @options) is some(landmark) {
    @pay_for(landmark)
    return true
  }

  @route = none

  // Of two reports that contradict each other, one is set aside whatever the cause. That's paid for
  // first, or a cause of some other goal could use up the price as a toll.
  if @unranked.last() is some(goal)
      and @ledger.unpaid_report(goal, :seen) is some(seen)
      and @ledger.unpaid_report(goal, :ruled_out) is some(ruled_out) {
    @charge(Landmark { candidates: [], reports: [seen, ruled_out] })
    return true
  }

  if @unranked.pop() is some(goal) {
    cut = find_cut(goal, @world, edit @ledger, @options)
    @ranked.push((cut.landmark.candidates.size, goal), is_narrower)
    return true
  }

  while @ranked.peek() is some((_, goal)) {
    if not @world.has(goal) and @ledger.counts_on(goal) {
      landmark = @landmark_for(goal)
      @pay_for(landmark)
      return true
    }

    @ranked.pop(is_narrower)
  }

  false
}

fn is_narrower(a: (Size, FactId), b: (Size, FactId)) -> Bool { a < b }

// A step that the branch is sure of is paid for by itself, before any goal that lies beyond it.
// Otherwise its causes would share landmarks with other causes, and only one would be charged for.
fn Pricing.landmark_for(edit self, goal: FactId) -> Landmark {
  proved require not @world.holds(goal), @ledger.counts_on(goal)
  claim identical(@options, old @options), @options.is_landmark(result)

  Cut { facts, landmark } = take find_cut(goal, @world, edit @ledger, @options)
  if facts.keys().last_where(fact => @ledger.expected.has(fact)) is some(step) and step != goal {
    return find_cut(step, @world, edit @ledger, @options).landmark
  }

  excuse = @ledger.unpaid_report(goal, :seen) else return landmark
  Landmark { ..landmark, reports: landmark.reports + [excuse] }
}

fn Pricing.pay_for(edit self, landmark: Landmark) {
  proved require @options.is_landmark(landmark)
  claim identical(@options, old @options)

  @charge(@with_tolls(landmark))
  for candidate in landmark.candidates {
    if @unpaid[candidate] > 0 or @ledger.toll_on(candidate) is not none { continue }
    @world.assume(candidate)
    @rivals[candidate] = landmark.candidates.size
  }
}

// Once a candidate's own cost is paid, a toll on it takes its place.
fn Pricing.with_tolls(edit self, landmark: Landmark) -> Landmark {
  proved require @options.is_landmark(landmark)
  claim identical(@options, old @options), @options.is_landmark(result)

  var due = Landmark { candidates: [], reports: landmark.reports }
  for at, candidate in landmark.candidates {
    invariant every id in due.candidates { @options.offer(id) }
    invariant every id in landmark.candidates[..at] {
      due.candidates.has(id) or any toll in due.reports { is_toll(@ledger.expected, id, toll) }
    }

    if @unpaid[candidate] == 0 and @ledger.toll_on(candidate) is some(toll) {
      due.reports.push(toll)
      @toll_counts.increment(candidate)
    } else {
      due.candidates.push(candidate)
    }
  }

  due.reports.sort()
  due.reports.dedup()
  proof tolls_stand_in(@options, @ledger.expected, landmark, due)
  due
}

fn Pricing.charge(edit self, due: Landmark) {
  proved require @options.is_landmark(due)
  claim identical(@options, old @options)

  amounts = due.candidates.map(candidate => @unpaid[candidate])
    + due.reports.map(number => @ledger.unpaid[number])
  payment = amounts.min() else panic("a goal that can be reached has a candidate behind it")
  for candidate in due.candidates { @unpaid[candidate] -= payment }

  @ledger.charge(due.reports, payment)
  proof payment_counts(@options, @unpaid, old @unpaid, due, payment)
  @extra_cost += payment
}

// The pricing has to have finished.
pub fn Planning.new(take pricing: Pricing) -> Planning {
  claim identical(result.options, pricing.options)

  proof payments_add_up(pricing.options, pricing.unpaid, pricing.ledger, pricing.extra_cost)
  options: ProofOnly<Options> = proof_only(pricing.options)
  present = copy pricing.options.present
  possible = pricing.options.world.problem.symptoms.keys()
    .filter(symptom => pricing.options.world.has(symptom))
  shape = copy pricing.options.shape
  has_assumed = not pricing.options.assumed.is_empty()
  Pricing { world: priced, mark, extra_cost, rivals, ledger, toll_counts, .. } = take pricing
  var world = priced

  goals = possible.filter(symptom => ledger.counts_on(symptom))
  var used = world.assumptions_behind(goals, mark)
  if shape.is_network {
    // A route is decided from its start, so that the latest assumption is always at its end.
    used.reverse()
  } else {
    // Candidates with no rival come first, and then the expensive ones, which move the bound most.
    used.sort_by(
      candidate => (rivals[candidate] > 1, -world.problem.costs[candidate], rivals[candidate])
    )
  }

  states = States.behind(goals, used, world, mark, ledger.expected, shape.value)
  world.undo_to(mark)
  unexplained = possible.filter(symptom => not world.has(symptom))
  Planning {
    extra_cost,
    mark,
    sweep: Sweep.new(world, used),
    present,
    goals,
    unexplained,
    disputes: Disputes.new(ledger, toll_counts, has_assumed, shape.value),
    states,
    shape,
    options,
  }
}

// Keeps or drops one more candidate, or returns false if none is left.
pub fn Planning.step(edit self) -> Bool {
  claim identical(@options, old @options)

  if @sweep.leave_out_next() is none { return false }
  if not @sweep.world.has_all(@goals) { @sweep.keep() }
  true
}

pub fn Planning.finish(take self) -> Estimate {
  claim @options.support(result)

  Planning { extra_cost, mark, sweep, present, unexplained, disputes, states, shape, .. } =
    take self
  plan = sweep.kept.reversed()
  first = plan.first() else return Estimate { extra_cost, split_on: :symptoms(unexplained) }

  var world = sweep.into_world()
  world.undo_to(mark)
  if find_clash(edit world, present, plan) is some(clash) {
    return Estimate { extra_cost, split_on: states.ahead_of(clash, world, shape.value) }
  }

  // A plan that meets the bound is probably the branch's cheapest explanation, so it's tried whole.
  if world.problem.cost_of(plan) + world.penalty() == extra_cost {
    return Estimate { extra_cost, split_on: :candidates(plan) }
  }

  if disputes.dearest_missed(world) is some(fact) {
    return Estimate { extra_cost, split_on: states.ahead_of(:step(fact), world, shape.value) }
  }

  if states.largest() is some(state) { return Estimate { extra_cost, split_on: :step(state) } }
  cause = disputes.spender(plan, world) else states.first_contested(plan) else first
  Estimate { extra_cost, split_on: :candidates([cause]) }
}

// The bound overlooks conflicts among the facts that its plan leads to. Such a conflict is best
// settled now, or it would be met again after every combination of the other decisions. This
// splits on a fact in the conflict itself, and not a cause of one, since there may be many other
// causes.
pub fn find_clash(edit world: World, present: [FactId], plan: [FactId]) -> Split? {
  claim if result is some(:candidates(ids)) { ids.size == 1 and plan.has(ids[0]) }

  world.assume_all(world.problem.certain_with(present))
  mark = world.trail.size
  world.assume_all(plan)
  fact = try world.first_in_conflict(mark)
  if plan.has(fact) { :candidates([fact]) } else { :step(fact) }
}

// A rule needs all of its premises, so it's enough to follow one that's missing. This follows the
// one that came last to the options' world, since that needs the most expensive assumption.
fn find_cut(goal: FactId, world: World, edit ledger: Ledger, options: Options) -> Cut {
  proved require options.cover(world, world.trail.size), options.expect_all(ledger.expected)
  claim identical(ledger.expected, old ledger.expected), ledger.unpaid == old ledger.unpaid
  claim if not world.holds(goal) { options.is_behind(goal, result.landmark) }
  claim world.holds(goal) or every fact in result.facts { not world.holds(fact) }

  problem = world.problem
  var wanted = Set.of([goal]), candidates = List<FactId>(), tolls = Map<FactId, Size>(), next = 0
  while next < wanted.size {
    invariant wanted.has(goal), world.holds(goal) or every fact in wanted { not world.holds(fact) }
    invariant identical(ledger.expected, old ledger.expected), ledger.unpaid == old ledger.unpaid
    invariant every id, toll in tolls { is_toll(ledger.expected, id, toll) }
    invariant every id in candidates { options.offer(id) }
    invariant every id in wanted.keys()[..next] {
      if options.offer(id) { candidates.has(id) or tolls.has(id) }
    }

    invariant every rule in problem.rules {
      if wanted.keys()[..next].has(rule.conclusion) {
        options.is_cut(rule, wanted) or tolls.has(rule.conclusion)
      }
    }

    spec earlier = wanted
    fact = wanted.key_at(next)
    next += 1
    is_own_step = options.shape.has_one_use(fact) and not problem.by_conclusion[fact].is_empty()
    if is_own_step and ledger.toll_on(fact) is some(toll) {
      tolls[fact] = toll
      continue
    }

    if options.is_available.get(fact) == true { candidates.push(fact) }
    for at, number in problem.by_conclusion[fact] {
      invariant earlier.keys().is_prefix_of(wanted.keys())
      invariant world.holds(goal) or every other in wanted { not world.holds(other) }
      invariant every done in problem.by_conclusion[fact][..at] {
        options.is_cut(problem.rules[done], wanted)
      }

      if not options.world.rule_applies(number) { continue }
      hardest = problem.rules[number].premises.max_by(
        premise => (not world.has(premise), options.world.position(premise))
      )
      wanted.add(hardest else panic("a rule with no premises has already been applied"))
    }

    prove every number, rule in problem.rules {
      if rule.conclusion == fact {
        problem.by_conclusion[fact].has(number) and options.is_cut(rule, wanted)
      }
    }

    prove wanted.keys()[..next] == earlier.keys()[..next - 1] + [fact]
  }

  landmark = Landmark { candidates, reports: tolls.values() }
  proof if not world.holds(goal) {
    cut_is_landmark(options, ledger.expected, goal, wanted, tolls, landmark)
  }

  Cut { facts: wanted, landmark }
}

pub spec fn Options.offer(self, id: FactId) -> Bool { @is_available.get(id) == true }

pub spec fn Options.is_basic(self, id: FactId) -> Bool {
  @offer(id) and every rule in @world.problem.rules { rule.conclusion != id }
}

pub spec fn Options.offer_all(self, ids: [FactId]) -> Bool {
  ids.all_distinct(id => id) and every id in ids { @offer(id) }
}

// Every solution leads to all that's in this world.
pub spec fn Options.expect_all(self, expected: World) -> Bool {
  identical(expected.problem, @world.problem) and every solution: List<FactId> {
    if @admit(solution) { expected.follows_from(solution) }
  }
}

// The ledger has settled only what every solution has to pay.
pub spec fn Options.start(self, ledger: Ledger) -> Bool {
  @expect_all(ledger.expected) and every solution: List<FactId> {
    if @admit(solution) { ledger.settled <= ledger.paid(solution) }
  }
}

// The solution is one of the branch's, and takes only the candidates and rules that the options
// have.
pub spec fn Options.admit(self, solution: [FactId]) -> Bool {
  opaque

  @world.problem.is_solved_by(solution)
    and (every id in @assumed { solution.has(id) })
    and (every fact in @present { follows(@world.problem.rules, solution, fact) })
    and (every id in solution { @offer(id) or @assumed.has(id) })
    and (every fact: FactId {
      if follows(@world.problem.rules, solution, fact) { @world.holds(fact) }
    })
    and every rule in @world.problem.rules {
      if fires(@world.problem.rules, solution, rule) { @world.enables(rule) }
    }
}

// Every solution that leads to the fact meets the landmark.
spec fn Options.is_behind(self, fact: FactId, landmark: Landmark) -> Bool {
  (every id in landmark.candidates { @offer(id) }) and every solution: List<FactId> {
    if @admit(solution) and follows(@world.problem.rules, solution, fact) {
      @meets(solution, landmark)
    }
  }
}

pub spec fn Options.is_landmark(self, landmark: Landmark) -> Bool {
  (every id in landmark.candidates { @offer(id) }) and every solution: List<FactId> {
    if @admit(solution) { @meets(solution, landmark) }
  }
}

pub spec fn Options.meets(self, solution: [FactId], landmark: Landmark) -> Bool {
  (any id in solution { landmark.candidates.has(id) })
    or any number in landmark.reports { @world.problem.sets_aside(solution, number) }
}

// What a solution spends on the candidates that are still on offer.
pub spec fn Options.offered_cost(self, solution: [FactId]) -> Int {
  solution.sum(id => if @offer(id) { @world.problem.cost(id) } else { 0 })
}

pub spec fn Options.basic_cost(self, solution: [FactId]) -> Int {
  solution.sum(id => if @is_basic(id) { @world.problem.cost(id) } else { 0 })
}

// The estimate is a true bound, and only splits on candidates that are on offer.
pub spec fn Options.support(self, estimate: Estimate) -> Bool {
  @bear_out(estimate.extra_cost)
    and if estimate.split_on is :candidates(ids) { ids.size > 0 and @offer_all(ids) }
}

// The bound isn't too high for any solution.
pub spec fn Options.bear_out(self, extra_cost: Int) -> Bool {
  every solution: List<FactId> {
    if @admit(solution) {
      extra_cost <= @offered_cost(solution) + @world.problem.penalty(solution)
    }
  }
}

// The world has the branch's assumptions, and from `mark` on, only candidates that are on offer.
pub spec fn Options.cover(self, world: World, mark: Size) -> Bool {
  identical(world.problem, @world.problem)
    and identical(world.blocked, @world.blocked)
    and world.is_closed()
    and (every id in @assumed { world.holds(id) })
    and every id: FactId {
      if world.assumed_at(id) is some(position) and position >= mark { @offer(id) }
    }
}
