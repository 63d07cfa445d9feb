// Turns a finished pricing into a plan, which is some candidates that would explain all that the
// bound counts on, with none to spare. The plan then shows what to split the branch on.
import ./bound { Estimate, Options, Split }
import ./disputes { Disputes }
import ./pricing { Payments, Priced }
import ./problem { FactId }
import ./shape { Shape }
import ./states { States }
import ./sweep { Sweep }
import ./world { World }

// Drops the spare ones, one at a time, from the candidates that the bound made use of.
pub type Planning {
  extra_cost: i128,
  mark: Size,
  sweep: Sweep,
  present: List<FactId>,
  // What the plan has to derive, and the symptoms that the branch could derive but doesn't yet.
  goals: List<FactId>,
  unexplained: List<FactId>,
  disputes: Disputes,
  states: States,
  shape: Frozen<Shape>,
  pub readonly options: ProofOnly<Options>,
}
  claim @options.bear_out(@extra_cost), @options.offer_all(@sweep.candidates)
  claim every id, _ in @disputes.toll_counts { @options.offer(id) }

pub fn Planning.new(take priced: Priced) -> Planning {
  proved require priced.options.cover(priced.world, priced.mark)
  proved require priced.payments.are_within(priced.options)
  claim identical(result.options, priced.options)

  options: ProofOnly<Options> = proof_only(priced.options)
  present = copy priced.options.present
  possible = priced.options.world.problem.symptoms.keys()
    .filter(symptom => priced.options.world.has(symptom))
  shape = copy priced.options.shape
  has_assumed = not priced.options.assumed.is_empty()
  Priced { world: paid, mark, payments, .. } = take priced
  Payments { extra_cost, rivals, ledger, toll_counts } = take payments
  var world = paid

  goals = possible.filter(symptom => ledger.counts_on(symptom))
  var used = world.assumptions_behind(goals, mark)
  if shape.is_network {
    // A route is decided from its start, so that the latest assumption is always at its end.
    used.reverse()
  } else {
    // Candidates with no rival come first, and then the expensive ones, which move the bound most.
    used.sort_by(
      candidate => (rivals[candidate] > 1, -world.problem.costs[candidate], rivals[candidate])
    )
  }

  states = States.behind(goals, used, world, mark, ledger.expected, shape.value)
  world.undo_to(mark)
  unexplained = possible.filter(symptom => not world.has(symptom))
  Planning {
    extra_cost,
    mark,
    sweep: Sweep.new(world, used),
    present,
    goals,
    unexplained,
    disputes: Disputes.new(ledger, toll_counts, has_assumed, shape.value),
    states,
    shape,
    options,
  }
}

// Keeps or drops one more candidate, or returns false if none is left.
pub fn Planning.step(edit self) -> Bool {
  claim identical(@options, old @options)

  if @sweep.leave_out_next() is none { return false }
  if not @sweep.world.has_all(@goals) { @sweep.keep() }
  true
}

pub fn Planning.finish(take self) -> Estimate {
  claim @options.support(result)

  Planning { extra_cost, mark, sweep, present, unexplained, disputes, states, shape, .. } =
    take self
  plan = sweep.kept.reversed()
  first = plan.first() else return Estimate { extra_cost, split_on: :symptoms(unexplained) }

  var world = sweep.into_world()
  world.undo_to(mark)
  if find_clash(edit world, present, plan) is some(clash) {
    return Estimate { extra_cost, split_on: states.ahead_of(clash, world, shape.value) }
  }

  // A plan that meets the bound is probably the branch's cheapest explanation, so it's tried whole.
  if world.problem.cost_of(plan) + world.penalty() == extra_cost {
    return Estimate { extra_cost, split_on: :candidates(plan) }
  }

  if disputes.dearest_missed(world) is some(fact) {
    return Estimate { extra_cost, split_on: states.ahead_of(:step(fact), world, shape.value) }
  }

  if states.largest() is some(state) { return Estimate { extra_cost, split_on: :step(state) } }
  cause = disputes.spender(plan, world) else states.first_contested(plan) else first
  Estimate { extra_cost, split_on: :candidates([cause]) }
}

// The bound overlooks conflicts among the facts that its plan leads to. Such a conflict is best
// settled now, or it would be met again after every combination of the other decisions. This
// splits on a fact in the conflict itself, and not a cause of one, since there may be many other
// causes.
pub fn find_clash(edit world: World, present: [FactId], plan: [FactId]) -> Split? {
  claim if result is some(:candidates(ids)) { ids.size == 1 and plan.has(ids[0]) }

  world.assume_all(world.problem.certain_with(present))
  mark = world.trail.size
  world.assume_all(plan)
  fact = try world.first_in_conflict(mark)
  if plan.has(fact) { :candidates([fact]) } else { :step(fact) }
}
