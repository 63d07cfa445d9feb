// Turns a finished pricing into a plan, which is some candidates that would explain all that the
// bound counts on, with none to spare. split.stet then tries the plan, to choose a split.
import ./bound { Estimate, Options }
import ./pricing { Payments, Priced }
import ./problem { FactId }
import ./split { Approach, choose_approach, from_landmarks }
import ./sweep { Sweep }

// Drops the spare ones, one at a time, from the candidates that the bound made use of.
pub type Planning {
  pub readonly options: Options,
  payments: Payments,
  approach: Approach,
  // What the plan has to derive.
  goals: List<FactId>,
  // Its world has what the branch knows, up to `mark` in the trail.
  sweep: Sweep,
  mark: Size,
}
  claim @payments.are_within(@options), @options.offer_all(@sweep.candidates)

pub fn Planning.new(take priced: Priced) -> Planning {
  proved require priced.options.cover(priced.world, priced.mark)
  proved require priced.payments.are_within(priced.options)
  claim identical(result.options, priced.options)

  goals = priced.world.problem.symptoms.keys().filter(symptom => {
    priced.options.world.has(symptom) and priced.payments.ledger.counts_on(symptom)
  })

  var used = priced.world.assumptions_behind(goals, priced.mark)
  approach = choose_approach(edit used, goals, priced)

  Priced { options, world: paid, mark, payments } = take priced
  var world = paid
  world.undo_to(mark)
  Planning { options, payments, approach, goals, sweep: Sweep.new(world, used), mark }
}

// Keeps or drops one more candidate, or returns false if none is left.
pub fn Planning.step(edit self) -> Bool {
  claim identical(@options, old @options)

  if @sweep.leave_out_next() is none { return false }
  if not @sweep.world.has_all(@goals) { @sweep.keep() }
  true
}

// The steps have to have finished.
pub fn Planning.finish(take self) -> Estimate {
  claim @options.support(result)

  Planning { options, payments, approach, sweep, mark, .. } = take self
  plan = sweep.kept.reversed()
  var known = sweep.into_world()
  known.undo_to(mark)
  split_on = from_landmarks(plan, approach, payments, known, options)
  Estimate { extra_cost: payments.extra_cost, split_on }
}
