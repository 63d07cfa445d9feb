// The facts that hold under some assumptions, kept up to date as those are made and taken back.
import ./problem { FactId, Problem }

type Reason = assumed | rule(Size)

// Why a fact holds, and where it is in the trail.
data Origin { reason: Reason, position: Size }

pub type World {
  pub readonly problem: Frozen<Problem>,
  // A fact that doesn't hold has none.
  origins: List<Origin?>,
  // For each rule, how many of its premises don't hold, plus one if it's blocked.
  missing: List<Size>,
  // The facts that hold, in the order in which they came to.
  pub readonly trail: List<FactId>,
}

pub fn World.new(problem: Frozen<Problem>, assumed: [FactId]) -> World {
  var world = World {
    problem,
    origins: List.filled(problem.fact_count(), none),
    missing: problem.rules.map(rule => rule.premises.size),
    trail: [],
  }

  for number, rule in problem.rules {
    if rule.premises.is_empty() { world.add(rule.conclusion, :rule(number)) }
  }

  world.assume_all(assumed)
  world
}

pub fn World.has(self, fact: FactId) -> Bool { @origins[fact] is not none }
pub fn World.has_goals(self) -> Bool { @problem.goals.all(goal => @has(goal)) }
pub fn World.is_contradictory(self) -> Bool { @has(@problem.contradiction) }
pub fn World.rule_applies(self, number: Size) -> Bool { @missing[number] == 0 }

// Returns where a fact that holds is in the trail.
pub fn World.position(self, fact: FactId) -> Size { @origin(fact).position }

// Returns the assumptions that the goals were derived from, of those that were made since the trail
// had the size `mark`. The goals all have to hold.
pub fn World.assumptions_behind_goals(self, mark: Size) -> List<FactId> {
  var needed = copy @problem.goals, assumptions = List<FactId>(), next = 0
  while next < needed.size {
    fact = needed.key_at(next)
    next += 1
    if @position(fact) < mark { continue }
    match @origin(fact).reason {
      :assumed => assumptions.push(fact)
      :rule(number) => needed.extend(@problem.rules[number].premises)
    }
  }

  assumptions
}

fn World.origin(self, fact: FactId) -> Origin { @origins[fact] else panic("the fact has to hold") }

pub fn World.assume(edit self, fact: FactId) { @add(fact, :assumed) }

pub fn World.assume_all(edit self, facts: [FactId]) {
  for fact in facts { @assume(fact) }
}

// Finds facts that would lead to the contradiction if they were added, and stops every rule that
// concludes one. It follows only the rules that lack a single premise, so it may miss some.
pub fn World.block_doomed_facts(edit self) -> Set<FactId> {
  problem = @problem
  var doomed = Set.of([problem.contradiction]), next = 0
  while next < doomed.size {
    for number in problem.by_conclusion[doomed.key_at(next)] {
      if @missing[number] != 1 { continue }
      doomed.extend(problem.rules[number].premises.filter(premise => not @has(premise)))
    }

    next += 1
  }

  // The contradiction's own rules stay, to reveal the conflicts that were missed.
  doomed.swap_remove(problem.contradiction)
  for fact in doomed {
    for number in problem.by_conclusion[fact] { @missing[number] += 1 }
  }

  doomed
}

// Goes back to when the trail had this size.
pub fn World.undo_to(edit self, mark: Size) {
  for fact in @trail[mark..] {
    @origins[fact] = none
    for number in @problem.by_premise[fact] { @missing[number] += 1 }
  }

  @trail.truncate(mark)
}

// Adds a fact, and all that then follows.
fn World.add(edit self, fact: FactId, reason: Reason) {
  problem = @problem
  var next = @trail.size
  @record(fact, reason)
  while next < @trail.size {
    for number in problem.by_premise[@trail[next]] {
      @missing[number] -= 1
      if @missing[number] == 0 { @record(problem.rules[number].conclusion, :rule(number)) }
    }

    next += 1
  }
}

fn World.record(edit self, fact: FactId, reason: Reason) {
  if @has(fact) { return }
  @origins[fact] = Origin { reason, position: @trail.size }
  @trail.push(fact)
}
