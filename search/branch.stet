// Sizes up one branch of the search.
import ./bound { Estimate, Options, estimate }
import ./problem { FactId, Problem }
import ./sweep { Sweep }
import ./world { World }

// Stands for the explanations that have all of the assumed candidates and none of the rejected.
pub data Branch { assumed: List<FactId> = [], rejected: List<FactId> = [] }

// A branch is complete if its assumed candidates are an explanation, which is then its only one.
pub type Outlook = dead_end | complete | open(Estimate)

pub fn assess(problem: Frozen<Problem>, branch: Branch) -> Outlook {
  var known = World.new(problem, branch.assumed)
  if known.is_contradictory() { return :dead_end }

  doomed = known.block_doomed_facts()
  options = find_options(problem, branch, known, doomed)
  if not options.world.has_goals() { return :dead_end }

  // The branch ends if one of its assumptions will be spare, whatever else is assumed later.
  var others = Sweep.new(World.new(problem, []), branch.assumed.reversed())
  while others.leave_out_next() is some(assumption) {
    if not could_be_needed(problem, assumption, others.world, options.world) { return :dead_end }
    others.keep()
  }

  if known.has_goals() { :complete } else { :open(estimate(problem, known, options)) }
}

fn find_options(problem: Problem, branch: Branch, known: World, doomed: Set<FactId>) -> Options {
  var is_available = List.filled_by(problem.costs.size, candidate => not doomed.has(candidate))
  for candidate in branch.rejected { is_available[candidate] = false }

  var world = copy known
  for candidate in problem.cheapest_first {
    if is_available[candidate] { world.assume(candidate) }
  }

  Options { is_available, world }
}

// An assumption can only be needed if a path of rules leads from it to a goal, and the other
// assumptions give no fact on that path.
fn could_be_needed(problem: Problem, assumption: FactId, others: World, possible: World) -> Bool {
  var effects = Set.of([assumption]), next = 0
  while next < effects.size {
    fact = effects.key_at(next)
    next += 1
    if others.has(fact) { continue }
    if problem.goals.has(fact) { return true }
    for number in problem.by_premise[fact] {
      if possible.rule_applies(number) { effects.add(problem.rules[number].conclusion) }
    }
  }

  false
}
