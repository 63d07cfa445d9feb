// Chooses what to split a branch on. Any split would find the same solutions, so this affects only
// how fast they're found, and the order of ties.
//
// A bound comes with a plan, which is the candidates that it made use of. If the plan meets the
// bound, it's probably the branch's cheapest explanation, so it's tried whole. If not, the bound
// overlooked something. That's best settled now, or it would be met again after every combination
// of the other decisions. Each function here lists its splits in order, and the first that applies
// wins:
// - In a network, `before_tree` or `from_tree` is asked first. If the tree's bound is rough, or
//   there's no tree, `along_route` is asked next, and `Floor.under` chooses between the two.
// - In any other problem, `by_states` is asked.
import ./bound { Estimate, Options, Split }
import ./network { Network, TreePlan }
import ./pricing { Payments, Priced }
import ./problem { FactId }
import ./states { States }
import ./world { World }

// What a tree has shown. Its bound is rough if it has missed a cost or a toll that several arcs
// share. Landmarks may then give a higher one, and may know better what to split on.
pub type Finding = exact(Estimate) | rough(Floor)
pub data Floor { extra_cost: i128, split_on: Split? }

// How a plan that comes from landmarks is decided on.
pub type Approach = along_route | by_states(States)

// A plan, and what it leads to, along with all that's certain in its branch.
type Trial {
  plan: List<FactId>,
  world: World,
  // How much of the world's trail holds without the plan.
  mark: Size,
}

// A tree can't be sought until the branch has decided whether each terminal is needed.
pub fn before_tree(undecided: FactId) -> Estimate {
  Estimate { extra_cost: 0, split_on: :step(undecided) }
}

pub fn from_tree(
  found: TreePlan,
  network: Network,
  known: World,
  options: Options,
  expected: World,
) -> Finding {
  proved require found.is_within(options)
  claim if result is :exact(estimate) { options.support(estimate) }
  claim if result is :rough(floor) { floor.is_within(options) }

  extra_cost = found.extra_cost
  trial = Trial.new(found.plan, known, options)

  // 1. A fact in a conflict.
  if trial.conflict() is some(fact) {
    return :exact(Estimate { extra_cost, split_on: trial.split_on(fact) })
  }

  // 2. A cause that some arc has the use of without being charged for it.
  if network.first_shared(found.plan, options) is some(shared) {
    return :rough(Floor { extra_cost, split_on: :candidates([shared]) })
  }

  // 3. The whole plan.
  if trial.cost() <= extra_cost {
    return :exact(Estimate { extra_cost, split_on: :candidates(found.plan) })
  }

  // 4. The dearest toll that the tree missed. If that's one that several arcs share, and there's
  // just one route, the landmarks' plan is a better guide.
  on_tree = network.places_on(found.tree)
  missed = trial.dearest_toll(expected, number => {
    match network.account_for(trial.world.problem.reports[number].fact, on_tree, trial.world) {
      :charged => false
      :off_tree => true
      :shared => network.has_several_routes()
    }
  })

  :rough(Floor { extra_cost, split_on: missed.map(fact => Split.step(fact)) })
}

// The higher bound brings its split with it. The tree's wins a tie, if it has a split.
pub fn Floor.under(self, take estimate: Estimate) -> Estimate {
  if @extra_cost < estimate.extra_cost { return estimate }
  Estimate { extra_cost: @extra_cost, split_on: @split_on else estimate.split_on }
}

// Also puts the candidates that the pricing used for its goals in the order in which to decide on
// them. The plan keeps that order.
pub fn choose_approach(edit used: List<FactId>, goals: [FactId], priced: Priced) -> Approach {
  claim is_permutation(used, old used)

  // A route is decided from its start, so that the latest assumption is always at its end.
  if priced.options.shape.is_network {
    used.reverse()
    return :along_route
  }

  // Candidates with no rival come first, and then the expensive ones, which move the bound most.
  rivals = priced.payments.rivals
  costs = priced.world.problem.costs
  used.sort_by(candidate => (rivals[candidate] > 1, -costs[candidate], rivals[candidate]))
  :by_states(States.behind(goals, used, priced))
}

pub fn from_landmarks(
  take plan: List<FactId>,
  approach: Approach,
  payments: Payments,
  take known: World,
  options: Options,
) -> Split {
  proved require options.offer_all(plan), payments.are_within(options)
  claim options.can_split_on(result)

  // With no plan, the bound has paid to do without each symptom that's left.
  if plan.is_empty() {
    symptoms = known.problem.symptoms.keys()
    return :symptoms(symptoms.filter(fact => options.world.has(fact) and not known.has(fact)))
  }

  trial = Trial.new(plan, known, options)
  match approach {
    :along_route => along_route(trial, payments, options)
    :by_states(states) => by_states(trial, states, payments, options)
  }
}

fn along_route(trial: Trial, payments: Payments, options: Options) -> Split {
  proved require trial.plan.size > 0, options.offer_all(trial.plan)
  claim options.can_split_on(result)

  // 1. A fact in a conflict.
  if trial.conflict() is some(fact) { return trial.split_on(fact) }

  // 2. The whole plan.
  if trial.cost() == payments.extra_cost { return :candidates(trial.plan) }

  // 3. The dearest toll. Even a paid one may have been missed, since a route also pays tolls down
  // side turnings. None is paid until the route is under way, so at its start they'd all count.
  reports = trial.world.problem.reports
  if not options.assumed.is_empty()
      and trial.dearest_toll(payments.ledger.expected, n => reports[n].price > 0) is some(fact) {
    return :step(fact)
  }

  // 4. The route's next link.
  :candidates([trial.plan[0]])
}

// A conflict or a toll on one part of a state gives way to that state, since each of its other
// parts may have one too.
fn by_states(trial: Trial, states: States, payments: Payments, options: Options) -> Split {
  proved require trial.plan.size > 0, options.offer_all(trial.plan), payments.are_within(options)
  claim options.can_split_on(result)

  // 1. A fact in a conflict.
  if trial.conflict() is some(fact) {
    state =
      states.above_part(fact, trial.world, options.shape.value) else return trial.split_on(fact)
    return :step(state)
  }

  // 2. The whole plan.
  if trial.cost() == payments.extra_cost { return :candidates(trial.plan) }

  // 3. The dearest toll that isn't paid for. Splitting on paid ones too is far slower where many
  // reports are wrong.
  ledger = payments.ledger
  if trial.dearest_toll(ledger.expected, number => ledger.unpaid[number] > 0) is some(fact) {
    return :step(states.above_part(fact, trial.world, options.shape.value) else fact)
  }

  // 4. The largest state. A landmark has causes of several states, so the bound falls short until
  // it's decided which of them hold.
  if states.largest() is some(state) { return :step(state) }

  // 5. A cause that used up the plan's tolls.
  if find_spender(trial, payments) is some(cause) { return :candidates([cause]) }

  // 6. One of the plan's causes, which stands in for a state that's too small to split on.
  :candidates([states.first_contested(trial.plan) else trial.plan[0]])
}

// A cause that lies behind many symptoms can use up tolls that the plan's causes should have paid.
// It's only blamed if it took half as many again as any of those, since otherwise one of the plan's
// own is a better thing to split on.
fn find_spender(trial: Trial, payments: Payments) -> FactId? {
  claim if result is some(cause) { payments.toll_counts.has(cause) }

  reports = trial.world.problem.reports
  owed = trial.tolls(payments.ledger.expected).filter(number => {
    reports[number].price > 0 and payments.ledger.unpaid[number] == 0
  })

  if owed.is_empty() { return none }

  counts = payments.toll_counts
  spender = try counts.keys().max_by(candidate => counts[candidate])
  stands_out = trial.plan.all(cause => 2 * counts[spender] > 3 * (counts.get(cause) else 0))
  if not stands_out { return none }

  // Tolls on its own effects are no loss to the plan.
  effects = World.new(trial.world.problem, [spender])
  if owed.any(number => effects.has(reports[number].fact)) { spender } else { none }
}

fn Trial.new(take plan: List<FactId>, take known: World, options: Options) -> Trial {
  claim result.plan == plan

  var world = known
  world.assume_all(world.problem.certain_with(options.present))
  mark = world.trail.size
  world.assume_all(plan)
  Trial { plan, world, mark }
}

fn Trial.cost(self) -> i128 { @world.problem.cost_of(@plan) + @world.penalty() }

// Returns a fact in a conflict that the plan leads to. It's in the conflict itself, and isn't just
// a cause of one, since there may be many other causes.
fn Trial.conflict(self) -> FactId? { @world.first_in_conflict(@mark) }

fn Trial.split_on(self, fact: FactId) -> Split {
  if @plan.has(fact) { :candidates([fact]) } else { :step(fact) }
}

// Returns the tolls that the plan has to pay, but for those that its whole branch does.
fn Trial.tolls(self, expected: World) -> List<Size> {
  var numbers = List<Size>()
  for number, report in @world.problem.reports {
    if report.side is :ruled_out and @world.has(report.fact) and not expected.has(report.fact) {
      numbers.push(number)
    }
  }

  numbers
}

// Returns the fact that's ruled out by the dearest of those that the bound missed.
fn Trial.dearest_toll(self, expected: World, was_missed: fn(Size) -> Bool) -> FactId? {
  reports = @world.problem.reports
  dearest = try @tolls(expected).filter(was_missed).max_by(number => reports[number].price)
  reports[dearest].fact
}

pub spec fn Floor.is_within(self, options: Options) -> Bool {
  options.bear_out(@extra_cost) and if @split_on is some(split) { options.can_split_on(split) }
}
