// Sizes up one branch of the search. It checks whether the branch has ended, and if not, bounds it:
// by a tree in a network, and by pricing and planning where there's no exact tree.
part proofs/branch

import ../logic/laws { by_induction, fires, follows_by_rules, have_same_items }
import ../logic/rules { Rule, follows }
import ./bound { Estimate, Options }
import ./ledger { Ledger, is_between }
import ./network { Network, survey }
import ./planning { Planning }
import ./pricing { Pricing }
import ./problem { FactId, Problem, all_but }
import ./shape { Shape }
import ./split { Floor, before_tree, from_tree }
import ./sweep { Sweep }
import ./world { World, has_all_that_follows, has_only_what_follows }

// Stands for the explanations that have all of the assumed candidates and none of the rejected, and
// that lead to all of the present facts and none of the absent. Each list has its latest first.
pub data Branch {
  assumed: List<FactId> = [],
  rejected: List<FactId> = [],
  present: List<FactId> = [],
  absent: List<FactId> = [],
}

// A branch is complete if its assumed candidates are an explanation, and it can have no other. That
// case has the price of the reports that the explanation sets aside.
pub type Outlook = dead_end | complete(i128) | open(Estimate)

// It goes in steps that each make only a few passes over the problem, so that a search can pause
// partway through.
pub type Assessment {
  pub readonly problem: ProofOnly<Problem>,
  pub readonly branch: Branch,
  stage: Stage,
}
  claim @stage.is_about(@problem, @branch)

type Stage =
  | checking(Check)
  | spanning(Check, Network)
  | pricing(Pricing, Floor?)
  | planning(Planning, Floor?)
  | done(Outlook)

// Looks for an assumption that will be spare, whatever else is assumed later.
data Check { known: World, options: Options, ledger: Ledger, others: Sweep }

pub fn Assessment.start(
  problem: Frozen<Problem>,
  shape: Frozen<Shape>,
  take branch: Branch,
) -> Assessment {
  proved require branch.assumed.all_distinct(id => id)
  claim identical(result.problem, problem.value), result.branch == branch

  stage = first_stage(problem, shape, branch)
  Assessment { problem: proof_only(problem.value), branch, stage }
}

// Takes one step, and returns the outlook if that's now known.
pub fn Assessment.step(edit self) -> Outlook? {
  claim identical(@problem, old @problem), @branch == old @branch
  claim if result is some(outlook) { outlook.is_true_of(@problem, @branch) }

  @stage = match take replace(edit @stage, :done(:dead_end)) {
    :checking(check) => after_checking_step(check, @branch)
    :spanning(check, network) => after_spanning_step(check, network, @branch)
    :pricing(pricing, floor) => after_pricing_step(pricing, floor, @branch)
    :planning(planning, floor) => after_planning_step(planning, floor, @branch)
    :done(outlook) => :done(outlook)
  }

  if @stage is :done(outlook) { outlook } else { none }
}

fn first_stage(problem: Frozen<Problem>, shape: Frozen<Shape>, branch: Branch) -> Stage {
  proved require branch.assumed.all_distinct(id => id)
  claim result.is_about(problem.value, branch)

  var known = World.new(problem, branch.assumed)
  proof has_only_what_follows(known, branch.assumed)
  proof has_all_that_follows(known, branch.assumed)

  // Conflicts are sought where the certain facts already hold. Otherwise one that involves them
  // would only show once they were derived, and would be met again for every way of deriving them.
  certain = problem.certain_with(branch.present)
  var expected = copy known
  expected.assume_all(certain)
  proof is_common_ground(expected, certain, branch)
  if expected.is_contradictory() or expected.has_any(branch.absent) { return :done(:dead_end) }

  doomed = expected.doomed_facts(branch.absent)
  known.block_all(doomed)
  options = find_options(branch, known, doomed, shape)
  if not options.world.has_goals() or not options.world.has_all(branch.present) {
    return :done(:dead_end)
  }

  proof has_all_that_follows(expected, branch.assumed)
  proof lies_between(expected, certain, options, branch)
  others = Sweep.new(World.new(problem, []), branch.assumed.reversed())
  :checking(Check { known, ledger: Ledger.new(expected, options.world), options, others })
}

fn after_checking_step(take check: Check, branch: Branch) -> Stage {
  proved require check.is_about(check.known.problem.value, branch)
  claim result.is_about(check.known.problem.value, branch)

  if check.others.leave_out_next() is some(assumption) {
    if not could_be_needed(assumption, check.others.world, check.options) {
      proof spare_ends_branch(assumption, check.others.world, check.options, branch)
      return :done(:dead_end)
    }

    check.others.keep()
    return :checking(check)
  }

  symptoms = check.known.problem.symptoms
  if symptoms.any(fact => check.options.world.has(fact) and not check.known.has(fact)) {
    return start_bound(check, branch)
  }

  penalty = check.known.penalty()
  proof needs_no_more(check.known, check.options, branch, penalty)
  :done(if check.known.has_all(branch.present) { :complete(penalty) } else { :dead_end })
}

// In a network, the cheapest tree is tried first.
fn start_bound(take check: Check, branch: Branch) -> Stage {
  proved require check.is_about(check.known.problem.value, branch)
  claim result.is_about(check.known.problem.value, branch)

  if not check.options.shape.is_network { return start_pricing(check, none, branch) }
  match survey(check.known, check.options, check.ledger.expected) {
    :no_tree => start_pricing(check, none, branch)
    :undecided(fact) => finish_with(before_tree(fact), check, branch)
    :ready(nodes) => {
      network = Network.new(nodes, check.known, check.options, check.ledger)
      :spanning(check, network)
    }
  }
}

fn after_spanning_step(take check: Check, take network: Network, branch: Branch) -> Stage {
  proved require check.is_about(check.known.problem.value, branch)
  proved require network.is_within(check.options, check.ledger)
  claim result.is_about(check.known.problem.value, branch)

  if network.step() { return :spanning(check, network) }

  found = network.finish(check.options, check.ledger) else return start_pricing(check, none, branch)
  match from_tree(found, network, check.known, check.options, check.ledger.expected) {
    :exact(estimate) => finish_with(estimate, check, branch)
    :rough(floor) => start_pricing(check, floor, branch)
  }
}

fn finish_with(take estimate: Estimate, check: Check, branch: Branch) -> Stage {
  proved require fits(check.options, check.known.problem.value, branch),
    check.options.support(estimate)
  claim result.is_about(check.known.problem.value, branch)

  proof estimate_holds(estimate, check.options, branch)
  :done(:open(estimate))
}

fn start_pricing(take check: Check, floor: Floor?, branch: Branch) -> Stage {
  proved require check.is_about(check.known.problem.value, branch), allows(check.options, floor)
  claim result.is_about(check.known.problem.value, branch)

  :pricing(Pricing.new(check.known, check.options, check.ledger), floor)
}

fn after_pricing_step(take pricing: Pricing, floor: Floor?, branch: Branch) -> Stage {
  proved require fits(pricing.options, pricing.options.world.problem.value, branch)
  proved require allows(pricing.options, floor)
  claim result.is_about(pricing.options.world.problem.value, branch)

  if pricing.step() {
    :pricing(pricing, floor)
  } else {
    :planning(Planning.new(pricing.finish()), floor)
  }
}

fn after_planning_step(take planning: Planning, floor: Floor?, branch: Branch) -> Stage {
  proved require fits(planning.options, planning.options.world.problem.value, branch)
  proved require allows(planning.options, floor)
  claim result.is_about(planning.options.world.problem.value, branch)

  if planning.step() { return :planning(planning, floor) }

  spec options = planning.options
  var estimate = planning.finish()
  if floor is some(rough) { estimate = rough.under(estimate) }
  proof estimate_holds(estimate, options, branch)
  :done(:open(estimate))
}

fn find_options(
  branch: Branch,
  known: World,
  doomed: Set<FactId>,
  shape: Frozen<Shape>,
) -> Options {
  proved require branch.assumed.all_distinct(id => id)
  proved require known.is_closed(), every id in branch.assumed { known.holds(id) }
  proved require every fact: FactId { known.blocked.has(fact) == doomed.has(fact) }
  proved require never_leads_to(known.problem.value, branch, doomed)
  claim fits(result, known.problem.value, branch), result.cover(known, known.trail.size)
  claim result.assumed == branch.assumed, result.present == branch.present

  problem = known.problem.value
  var is_available = List.filled_by(problem.costs.size, candidate => not doomed.has(candidate))
  for candidate in branch.assumed { is_available[candidate] = false }
  for candidate in branch.rejected { is_available[candidate] = false }
  prove every id, is_open in is_available {
    is_open == not (doomed.has(id) or branch.assumed.has(id) or branch.rejected.has(id))
  }

  var world = copy known
  for at, candidate in problem.cheapest_first {
    invariant world.is_closed(), every id in branch.assumed { world.holds(id) }
    invariant every id in problem.cheapest_first[..at] {
      world.holds(id) or is_available.get(id) != true
    }

    if is_available[candidate] { world.assume(candidate) }
  }

  options = Options { is_available, world, assumed: branch.assumed, present: branch.present, shape }

  proof options_fit(options, branch, doomed)
  options
}

// An assumption can only be needed if a path of rules leads from it to a symptom, and the other
// assumptions give no fact on that path.
fn could_be_needed(assumption: FactId, others: World, options: Options) -> Bool {
  claim result or any effects: Set<FactId> { are_dead_ends(effects, assumption, others, options) }

  problem = options.world.problem.value
  var effects = Set.of([assumption]), next = 0
  while next < effects.size {
    invariant effects.has(assumption)
    invariant every done in effects.keys()[..next] { stays_within(effects, done, others, options) }

    spec earlier = effects
    fact = effects.key_at(next)
    next += 1
    if others.has(fact) { continue }
    if problem.symptoms.has(fact) { return true }
    for at, number in problem.by_premise[fact] {
      invariant earlier.keys().is_prefix_of(effects.keys())
      invariant every done in problem.by_premise[fact][..at] {
        if options.world.enables(problem.rules[done]) {
          effects.has(problem.rules[done].conclusion)
        }
      }

      if options.world.rule_applies(number) { effects.add(problem.rules[number].conclusion) }
    }

    prove every number, rule in problem.rules {
      if rule.premises.has(fact) { problem.by_premise[fact].has(number) }
    }

    prove stays_within(effects, fact, others, options)
  }

  prove are_dead_ends(effects, assumption, others, options)
  false
}

pub spec fn Branch.has_solution(self, problem: Problem, solution: [FactId]) -> Bool {
  problem.is_solved_by(solution)
    and (every id in @assumed { solution.has(id) })
    and (every id in @rejected { not solution.has(id) })
    and @has_steps(problem, solution)
}

pub spec fn Branch.has_steps(self, problem: Problem, solution: [FactId]) -> Bool {
  (every fact in @present { follows(problem.rules, solution, fact) })
    and every fact in @absent { not follows(problem.rules, solution, fact) }
}

// A dead end has no solutions, and a complete branch has just those that assume what it does. An
// open one has none that's cheaper than its estimate, and isn't split on a candidate that it has
// decided.
pub spec fn Outlook.is_true_of(self, problem: Problem, branch: Branch) -> Bool {
  (every solution: List<FactId> {
    match self {
      :dead_end => not branch.has_solution(problem, solution)
      :complete(penalty) => if have_same_items(branch.assumed, solution) {
        branch.has_steps(problem, solution) and problem.penalty(solution) == penalty
      } else {
        not branch.has_solution(problem, solution)
      }
      :open(estimate) => if branch.has_solution(problem, solution) {
        problem.total_cost(solution) >= problem.assumed_cost(branch.assumed) + estimate.extra_cost
      }
    }
  })
    and if self is :open(estimate) and estimate.split_on is :candidates(ids) {
      ids.size > 0
        and ids.all_distinct(id => id)
        and every id in ids { not branch.assumed.has(id) and not branch.rejected.has(id) }
    }
}
