// A lower bound on what it will cost to explain the goals that a branch hasn't explained yet.
//
// Walking backward from such a goal finds a landmark: a set of candidates, at least one of which
// has to be assumed. So the branch will cost at least as much more as the cheapest of them. That
// amount is taken off the price of each, so that a cause that's shared is never charged for twice.
// Those that are now free are assumed, and this repeats until every goal holds. It's a form of the
// landmark-cut heuristic that planners use.
import ./problem { FactId, Problem }
import ./sweep { Sweep }
import ./world { World }

// `split_on` has the candidates to try assuming next, and is never empty.
pub data Estimate { extra_cost: i128, split_on: List<FactId> }

// What a branch could still do. `world` has every available candidate assumed, cheapest first.
pub data Options { is_available: List<Bool>, world: World }

// `known` has to lack a goal, and the options have to reach them all.
pub fn estimate(problem: Problem, known: World, options: Options) -> Estimate {
  var world = copy known, unpaid = copy problem.costs, extra_cost: i128 = 0

  // For each candidate that became free, the size of the landmark in which it did.
  var rivals = Map<FactId, Size>()
  for goal in narrowest_first(problem, known, options) {
    while not world.has(goal) {
      landmark = find_landmark(problem, goal, world, options)
      payment = landmark.map(candidate => unpaid[candidate]).min()
        else panic("a goal that can be reached has a candidate behind it")
      extra_cost += payment
      for candidate in landmark {
        unpaid[candidate] -= payment
        if unpaid[candidate] > 0 { continue }
        world.assume(candidate)
        rivals[candidate] = landmark.size
      }
    }
  }

  // Candidates with no rival come first, and then the expensive ones, which move the bound most.
  used = world.assumptions_behind_goals(known.trail.size)
    .sorted_by(candidate => (rivals[candidate] > 1, -problem.costs[candidate], rivals[candidate]))

  world.undo_to(known.trail.size)
  var sweep = Sweep.new(world, used)
  while sweep.leave_out_next() is not none {
    if not sweep.world.has_goals() { sweep.keep() }
  }

  plan = sweep.kept.reversed()
  world = sweep.into_world()
  world.undo_to(known.trail.size)
  if first_to_clash(edit world, plan) is some(candidate) {
    return Estimate { extra_cost, split_on: [candidate] }
  }

  // A plan that meets the bound is probably the branch's cheapest explanation, so it's tried whole.
  Estimate {
    extra_cost,
    split_on: if problem.cost_of(plan) == extra_cost { plan } else { [plan[0]] },
  }
}

// The bound overlooks conflicts among the candidates that it uses. Such a conflict is best settled
// now, or it would be met again after every combination of the other decisions.
fn first_to_clash(edit world: World, candidates: [FactId]) -> FactId? {
  for candidate in candidates {
    world.assume(candidate)
    if world.is_contradictory() { return candidate }
  }

  none
}

// Returns the unexplained goals. Small landmarks overlap less, so putting them first gives a
// higher bound.
fn narrowest_first(problem: Problem, known: World, options: Options) -> List<FactId> {
  unexplained = problem.goals.keys().filter(goal => not known.has(goal))
  sized = unexplained.map(goal => (find_landmark(problem, goal, known, options).size, goal))
  sized.sorted().map(((_, goal)) => goal)
}

// A rule needs all of its premises, so it's enough to follow one that's missing. This follows the
// one that came last to the options' world, since that needs the most expensive assumption.
fn find_landmark(problem: Problem, goal: FactId, world: World, options: Options) -> List<FactId> {
  var wanted = Set.of([goal]), landmark = List<FactId>(), next = 0
  while next < wanted.size {
    fact = wanted.key_at(next)
    next += 1
    if options.is_available.get(fact) == true { landmark.push(fact) }
    for number in problem.by_conclusion[fact] {
      if not options.world.rule_applies(number) { continue }
      hardest = problem.rules[number].premises.max_by(
        premise => (not world.has(premise), options.world.position(premise))
      )
      wanted.add(hardest else panic("a rule with no premises has already been applied"))
    }
  }

  landmark
}
