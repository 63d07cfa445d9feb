// Finds the states that a plan goes through, where the goals need some combination of them, as with
// a vote. split.stet decides on those before it decides how to derive them.
import ./pricing { Priced }
import ./problem { FactId, Problem }
import ./shape { Shape }
import ./world { World }

// A step with this many inputs, or causes of its own, has enough ways to be derived that it's
// always worth deciding on. A place on a route or a carry in an adder has fewer, and splitting on
// those slows a search down.
const many = 5

// With fewer than this many, deciding on the step would be no different from deciding on its cause.
const several = 2

// The states that a plan goes through, of those that its branch hasn't decided on.
pub type States {
  // For each cause or shared step that's beneath any of them, the topmost.
  above: Map<FactId, FactId>,
  // The plan's causes, but for those whose owner the branch is sure of. The bound pays for such an
  // owner by itself, so deciding on its causes would only go through the ways of deriving it. If
  // that leaves none, the bound must have missed a price, and that could be behind any of them.
  contested: Set<FactId>,
}

// The priced world has the goals, by way of these causes.
pub fn States.behind(goals: [FactId], causes: [FactId], priced: Priced) -> States {
  problem = priced.world.problem.value
  shape = priced.options.shape.value
  expected = priced.payments.ledger.expected
  var states = States { above: Map(), contested: Set() }
  contested = causes.filter(cause => not expected.has(shape.owner_of(cause)))
  states.contested = Set.of(if contested.is_empty() { causes } else { contested })

  // A step comes before those that are its inputs.
  for step, inputs in steps_behind(goals, priced.world, priced.mark, expected, shape) {
    if not states.above.has(step) and not is_state(step, inputs, problem, shape) { continue }
    topmost = states.above.get(step) else step
    for input in inputs { states.above[input] = topmost }
  }

  states
}

// Returns the steps that the goals were derived by and that `expected` lacks, each with its inputs.
// A step that only one rule uses is looked through, so an input is an assumption or a step with
// other uses.
fn steps_behind(
  goals: [FactId],
  world: World,
  mark: Size,
  expected: World,
  shape: Shape,
) -> Map<FactId, List<FactId>> {
  var inputs = Map<FactId, List<FactId>>(), is_met = List.filled(world.problem.fact_count(), false)
  var waiting: List<(FactId, FactId?)> = goals.map(goal => (goal, none))
  while waiting.pop() is some((fact, above)) {
    if world.position(fact) < mark or is_met[fact] { continue }
    is_met[fact] = true

    var step = if expected.has(fact) { none } else { above else fact }
    if step is some(user)
        and user != fact
        and (world.was_assumed(fact) or not shape.has_one_use(fact)) {
      inputs.get_or_insert(user, []).push(fact)
      step = fact
    }

    for premise in world.premises_of(fact) { waiting.push((premise, step)) }
  }

  inputs
}

// Splitting on a step that's none of these slows tangled models down.
fn is_state(step: FactId, inputs: [FactId], problem: Problem, shape: Shape) -> Bool {
  // It takes many parts, or can come about in many ways.
  if inputs.size >= many or shape.own_causes(step) >= many { return true }

  // It's a shared part, which has nothing behind it but a few causes of its own.
  if shape.own_causes(step) >= several and shares_no_premise(step, problem, shape) { return true }

  // It takes a few parts that are its own causes, or have theirs.
  inputs.count(id => shape.has_one_use(id) or shape.own_causes(id) >= several) >= several
}

fn shares_no_premise(step: FactId, problem: Problem, shape: Shape) -> Bool {
  problem.by_conclusion[step].all(number => {
    problem.rules[number].premises.all(premise => shape.has_one_use(premise))
  })
}

// Returns the state that has the most contested causes beneath it.
pub fn States.largest(self) -> FactId? {
  var sizes = Map<FactId, Int>()
  for state in @contested.filter_map(cause => @above.get(cause)) { sizes.increment(state) }
  sizes.keys().max_by(state => sizes[state])
}

pub fn States.first_contested(self, plan: [FactId]) -> FactId? {
  claim if result is some(cause) { plan.has(cause) }

  plan.first_where(cause => @contested.has(cause))
}

// Returns the state, if any, that this fact is a part of, or is an effect of a part of. The world
// has what the plan leads to.
pub fn States.above_part(self, fact: FactId, world: World, shape: Shape) -> FactId? {
  var behind = Set.of([fact]), next = 0
  while next < behind.size {
    part = behind.key_at(next)
    next += 1
    if @above.get(part) is some(state) { return state }
    if shape.roles[part] is :owned_by(_) | :side_effect { behind.extend(world.premises_of(part)) }
  }

  none
}
