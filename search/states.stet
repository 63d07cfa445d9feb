// Chooses what to split on where the goals need some combination of states, as with a vote.
//
// The bound falls short there, since a landmark has causes of several states. That's best settled
// by deciding which states hold, or it would be met again for every way of deriving them.
import ./bound { Split }
import ./problem { FactId, Problem }
import ./shape { Shape }
import ./world { World }

// The states that a plan goes through, of those that its branch hasn't decided on.
pub type States {
  // For each cause or shared step that's beneath any of them, the topmost.
  above: Map<FactId, FactId>,
  // The plan's causes, but for those whose owner the branch is sure of. The bound pays for such an
  // owner by itself, so deciding on its causes would only go through the ways of deriving it. If
  // that leaves none, the bound must have missed a price, and that could be behind any of them.
  contested: Set<FactId>,
}

// The world has the goals, by way of these causes, which were assumed since the trail had the size
// `mark`.
pub fn States.behind(
  goals: [FactId],
  causes: [FactId],
  world: World,
  mark: Size,
  expected: World,
  shape: Shape,
) -> States {
  problem = world.problem.value
  var states = States { above: Map(), contested: Set() }
  if shape.is_network { return states }

  contested = causes.filter(cause => not expected.has(shape.owner_of(cause)))
  states.contested = Set.of(if contested.is_empty() { causes } else { contested })

  // A step comes before those that are its inputs.
  for step, inputs in steps_behind(goals, world, mark, expected, shape) {
    if not states.above.has(step) and not is_state(step, inputs, problem, shape) { continue }
    topmost = states.above.get(step) else step
    for input in inputs { states.above[input] = topmost }
  }

  states
}

// Returns the steps that the goals were derived by and that `expected` lacks, each with its inputs.
// A step that only one rule uses is looked through, so an input is an assumption or a step with
// other uses.
fn steps_behind(
  goals: [FactId],
  world: World,
  mark: Size,
  expected: World,
  shape: Shape,
) -> Map<FactId, List<FactId>> {
  var inputs = Map<FactId, List<FactId>>(), is_met = List.filled(world.problem.fact_count(), false)
  var waiting: List<(FactId, FactId?)> = goals.map(goal => (goal, none))
  while waiting.pop() is some((fact, above)) {
    if world.position(fact) < mark or is_met[fact] { continue }
    is_met[fact] = true

    var step = if expected.has(fact) { none } else { above else fact }
    if step is some(user)
        and user != fact
        and (world.was_assumed(fact) or not shape.has_one_use(fact)) {
      inputs.get_or_insert(user, []).push(fact)
      step = fact
    }

    for premise in world.premises_of(fact) { waiting.push((premise, step)) }
  }

  inputs
}

// A state has many inputs, many causes of its own, a few causes that are all its own, or a few
// inputs that are its own causes or have theirs. Splitting on lesser steps slows tangled models
// down.
fn is_state(step: FactId, inputs: [FactId], problem: Problem, shape: Shape) -> Bool {
  own_causes = shape.own_causes(step)
  inputs.size >= 5
    or own_causes >= 5
    or (own_causes >= 2 and shares_no_premise(step, problem, shape))
    or inputs.count(id => shape.has_one_use(id) or shape.own_causes(id) >= 2) >= 2
}

fn shares_no_premise(step: FactId, problem: Problem, shape: Shape) -> Bool {
  problem.by_conclusion[step].all(number => {
    problem.rules[number].premises.all(premise => shape.has_one_use(premise))
  })
}

// Returns the state that has the most contested causes beneath it.
pub fn States.largest(self) -> FactId? {
  var sizes = Map<FactId, Int>()
  for state in @contested.filter_map(cause => @above.get(cause)) { sizes.increment(state) }
  sizes.keys().max_by(state => sizes[state])
}

// A state may be too small to split on, and then its causes stand in for it.
pub fn States.first_contested(self, plan: [FactId]) -> FactId? {
  claim if result is some(cause) { plan.has(cause) }

  plan.first_where(cause => @contested.has(cause))
}

// A conflict or a report about one part of a state waits until the state is decided on, since each
// of its other parts may have one too. It doesn't wait for any other state. The world has what the
// plan leads to.
pub fn States.ahead_of(self, take split: Split, world: World, shape: Shape) -> Split {
  claim result == split or result is :step(_)

  var behind: Set<FactId> = match split {
    :step(fact) => Set.of([fact])
    :candidates(facts) | :symptoms(facts) => Set.of(facts)
  }

  var next = 0
  while next < behind.size {
    fact = behind.key_at(next)
    next += 1
    if @above.get(fact) is some(state) { return :step(state) }
    if shape.roles[fact] is :owned_by(_) | :side_effect { behind.extend(world.premises_of(fact)) }
  }

  split
}
