// Sizes up one branch of the search.
import ./bound { Estimate, Options, Planning, Pricing }
import ./problem { FactId, Problem }
import ./sweep { Sweep }
import ./world { World }

// Stands for the explanations that have all of the assumed candidates and none of the rejected.
pub data Branch { assumed: List<FactId> = [], rejected: List<FactId> = [] }

// A branch is complete if its assumed candidates are an explanation, which is then its only one.
pub type Outlook = dead_end | complete | open(Estimate)

// An assessment goes through these stages in steps, each of which makes only a few passes over the
// problem, so that a search can pause partway through.
pub type Assessment = checking(Check) | pricing(Pricing) | planning(Planning) | done(Outlook)

// Looks for an assumption that will be spare, whatever else is assumed later.
pub type Check { known: World, options: Options, others: Sweep }

pub fn Assessment.start(problem: Frozen<Problem>, branch: Branch) -> Assessment {
  var known = World.new(problem, branch.assumed)
  if known.is_contradictory() { return :done(:dead_end) }

  doomed = known.block_doomed_facts()
  options = find_options(problem, branch, known, doomed)
  if not options.world.has_goals() { return :done(:dead_end) }

  others = Sweep.new(World.new(problem, []), branch.assumed.reversed())
  :checking(Check { known, options, others })
}

pub fn Assessment.after_step(take self) -> Assessment {
  match take self {
    :checking(check) => check.after_step()
    :pricing(pricing) => after_pricing_step(pricing)
    :planning(planning) => after_planning_step(planning)
    :done(outlook) => :done(outlook)
  }
}

fn Check.after_step(take self) -> Assessment {
  if @others.leave_out_next() is some(assumption) {
    if not could_be_needed(assumption, @others.world, @options.world) { return :done(:dead_end) }
    @others.keep()
    return :checking(self)
  }

  if @known.has_goals() { :done(:complete) } else { :pricing(Pricing.new(@known, @options)) }
}

fn after_pricing_step(take pricing: Pricing) -> Assessment {
  if pricing.step() { :pricing(pricing) } else { :planning(Planning.new(pricing)) }
}

fn after_planning_step(take planning: Planning) -> Assessment {
  if planning.step() { :planning(planning) } else { :done(:open(planning.finish())) }
}

fn find_options(problem: Problem, branch: Branch, known: World, doomed: Set<FactId>) -> Options {
  var is_available = List.filled_by(problem.costs.size, candidate => not doomed.has(candidate))
  for candidate in branch.rejected { is_available[candidate] = false }

  var world = copy known
  for candidate in problem.cheapest_first {
    if is_available[candidate] { world.assume(candidate) }
  }

  Options { is_available, world, assumed: proof_only(branch.assumed) }
}

// An assumption can only be needed if a path of rules leads from it to a goal, and the other
// assumptions give no fact on that path.
fn could_be_needed(assumption: FactId, others: World, possible: World) -> Bool {
  problem = possible.problem
  var effects = Set.of([assumption]), next = 0
  while next < effects.size {
    fact = effects.key_at(next)
    next += 1
    if others.has(fact) { continue }
    if problem.goals.has(fact) { return true }
    for number in problem.by_premise[fact] {
      if possible.rule_applies(number) { effects.add(problem.rules[number].conclusion) }
    }
  }

  false
}
