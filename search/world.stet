// The facts that hold under some assumptions, kept up to date as those are made and taken back.
part proofs/world

import ../logic/laws { by_induction, follows_by_rules }
import ../logic/rules { Rule, follows }
import ./problem { FactId, Problem }

type Reason = assumed | rule(Size)

// Why a fact holds, and where it is in the trail.
data Origin { reason: Reason, position: Size }

pub type World {
  pub readonly problem: Frozen<Problem>,
  // A fact that doesn't hold has none.
  origins: List<Origin?>,
  // For each rule, how many of its premises don't hold, plus one if it's blocked.
  missing: List<Size>,
  // The facts that hold, in the order in which they came to.
  pub readonly trail: List<FactId>,
  // The facts whose rules are blocked.
  pub readonly blocked: ProofOnly<SpecSet<FactId>>,
}
  claim @origins.size == @problem.by_premise.size
  claim is_trail(@trail, @origins)
  claim are_justified(@origins, @problem.rules)
  claim are_counted(@missing, @problem.rules, @trail, @blocked)

pub fn World.new(problem: Frozen<Problem>, assumed: [FactId]) -> World {
  claim identical(result.problem, problem), result.blocked.is_empty(), result.is_closed()
  claim every fact in assumed { result.holds(fact) }
  claim result.assumes_only(assumed)

  var world = World {
    problem,
    origins: List.filled(problem.fact_count(), none),
    missing: problem.rules.map(rule => rule.premises.size),
    trail: [],
    blocked: proof_only(SpecSet<FactId>()),
  }

  for number, rule in problem.rules {
    invariant identical(world.problem, problem), world.blocked.is_empty(), world.assumes_only([])
    invariant every other, later in problem.rules {
      world.obeys(later) or (other >= number and later.premises.is_empty())
    }

    if rule.premises.is_empty() { world.add(rule.conclusion, :rule(number)) }
  }

  world.assume_all(assumed)
  world
}

pub fn World.has(self, fact: FactId) -> Bool { @origins[fact] is not none }
pub fn World.has_all(self, facts: [FactId]) -> Bool { facts.all(fact => @has(fact)) }
pub fn World.has_any(self, facts: [FactId]) -> Bool { facts.any(fact => @has(fact)) }
pub fn World.has_goals(self) -> Bool { @problem.goals.all(goal => @has(goal)) }
pub fn World.is_contradictory(self) -> Bool { @has(@problem.contradiction) }

// Returns the price of the reports that disagree with this world.
pub fn World.penalty(self) -> i128 {
  claim every assumed: List<FactId> {
    if @has_just_what_follows(assumed) { result == @problem.penalty(assumed) }
  }

  @problem.reports.sum(report => {
    if @has(report.fact) != (report.side is :seen) { i128(report.price) } else { 0 }
  })
}

pub fn World.rule_applies(self, number: Size) -> Bool {
  claim result == @enables(@problem.rules[number])

  @missing[number] == 0
}

// Whether the rule would apply if this premise of it held too.
pub fn World.lacks_only(self, number: Size, premise: FactId) -> Bool {
  proved require @blocked.is_empty()
  claim if result and @problem.rules[number].premises.has(premise) {
    @leads(premise, @problem.rules[number].conclusion)
  }

  @missing[number] == 1 and not @has(premise)
}

// Returns where a fact that holds is in the trail.
pub fn World.position(self, fact: FactId) -> Size { @origin(fact).position }

// Returns the assumptions that some goals were derived from, of those that were made since the
// trail had the size `mark`. The goals all have to hold. Those nearest to the goals come first.
pub fn World.assumptions_behind(self, goals: [FactId], mark: Size) -> List<FactId> {
  claim result.all_distinct(fact => fact)
  claim every fact in result { @assumed_at(fact) is some(position) and position >= mark }

  var needed = Set.of(goals), assumptions = List<FactId>(), next = 0
  while next < needed.size {
    invariant every fact in assumptions { needed.keys()[..next].has(fact) }

    fact = needed.key_at(next)
    next += 1
    if @position(fact) < mark { continue }
    match @origin(fact).reason {
      :assumed => assumptions.push(fact)
      :rule(number) => needed.extend(@problem.rules[number].premises)
    }
  }

  assumptions
}

// Whether a fact that holds was assumed, and not derived.
pub fn World.was_assumed(self, fact: FactId) -> Bool { @origin(fact).reason is :assumed }

// Returns what a fact that holds was derived from, which is nothing if it was assumed.
pub fn World.premises_of(self, fact: FactId) -> [FactId] {
  if @origin(fact).reason is :rule(number) { @problem.rules[number].premises } else { [] }
}

fn World.origin(self, fact: FactId) -> Origin { @origins[fact] else panic("the fact has to hold") }

pub fn World.assume(edit self, fact: FactId) {
  claim @adds_to(old self, [fact])

  @add(fact, :assumed)
}

pub fn World.assume_all(edit self, facts: [FactId]) {
  claim @adds_to(old self, facts)

  for at, fact in facts {
    invariant @adds_to(old self, facts[..at])

    @assume(fact)
  }
}

// Finds facts that would lead to the contradiction or to an absent fact, if they were added. It
// follows only the rules that lack a single premise, so it may miss some.
pub fn World.doomed_facts(self, absent: [FactId]) -> Set<FactId> {
  proved require @blocked.is_empty()
  claim @are_doomed(result, absent)

  problem = @problem
  var doomed = Set.of([problem.contradiction]), next = 0
  doomed.extend(absent)
  while next < doomed.size {
    invariant @are_doomed(doomed, absent)

    effect = doomed.key_at(next)
    for number in problem.by_conclusion[effect] {
      if @missing[number] != 1 { continue }
      proof last_premise_leads(self, number)
      doomed.extend(problem.rules[number].premises.filter(premise => not @has(premise)))
    }

    next += 1
  }

  // The contradiction's own rules mustn't be blocked, since they reveal the conflicts that were
  // missed.
  doomed.swap_remove(problem.contradiction)
  doomed
}

// Returns the first fact, from `mark` on in the trail, that's a premise of a broken rule. That's
// one whose premises all hold, though its conclusion is the contradiction or is blocked.
pub fn World.first_in_conflict(self, mark: Size) -> FactId? {
  var in_conflict = List<FactId>()
  for rule in @problem.rules {
    is_barred = rule.conclusion == @problem.contradiction or not @has(rule.conclusion)
    if is_barred and rule.premises.all(premise => @has(premise)) {
      in_conflict.extend(rule.premises)
    }
  }

  in_conflict.filter(fact => @position(fact) >= mark).min_by(fact => @position(fact))
}

// Stops every rule that concludes one of these facts.
pub fn World.block_all(edit self, facts: Set<FactId>) {
  proved require @blocked.is_empty()
  claim identical(@problem, old @problem), @origins == old @origins, @trail == old @trail
  claim every fact: FactId { @blocked.has(fact) == facts.has(fact) }

  for fact in facts { @block(fact) }
}

fn World.block(edit self, fact: FactId) {
  proved require not @blocked.has(fact)
  claim identical(@problem, old @problem), @origins == old @origins, @trail == old @trail
  claim identical(@blocked, (old @blocked).with_key(fact))

  numbers = @problem.by_conclusion[fact]
  for at, number in numbers {
    invariant every other, count in @missing {
      count == (old @missing)[other] + Int(numbers[..at].has(other))
    }

    @missing[number] += 1
  }

  @blocked = proof_only(@blocked.with_key(fact))
}

// Goes back to when the trail had this size.
pub fn World.undo_to(edit self, mark: Size) {
  require mark <= @trail.size
  claim identical(@problem, old @problem), @trail.size == mark
  claim every fact: FactId {
    if @assumed_at(fact) is some(position) {
      position < mark and (old self).assumed_at(fact) == position
    }
  }

  while @trail.size > mark { @undo_last() }
}

fn World.undo_last(edit self) {
  claim identical(@problem, old @problem), @trail.size == old @trail.size - 1
  claim every fact: FactId {
    @assumed_at(fact) is none or @assumed_at(fact) == (old self).assumed_at(fact)
  }

  fact = @trail.pop() else panic("the trail has a fact to take back")
  @origins[fact] = none
  for at, number in @problem.by_premise[fact] {
    invariant every other, count in @missing {
      count == (old @missing)[other] + @problem.by_premise[fact][..at].count_of(other)
    }

    @missing[number] += 1
  }

  proof one_more_fact(@problem.value, @trail, fact)
}

// Adds a fact, and all that then follows.
fn World.add(edit self, fact: FactId, reason: Reason) {
  proved require justifies(reason, fact, @trail.size, @origins, @problem.rules)
  claim identical(@problem, old @problem), identical(@blocked, old @blocked), @holds(fact)
  claim @trail.size >= old @trail.size
  claim extends(@origins, old @origins, old @trail.size, fact, reason)
  claim every rule in @problem.rules {
    if (old self).obeys(rule) { @obeys(rule) }
  }

  problem = @problem.value
  var next = @trail.size
  record(edit @trail, edit @origins, fact, reason)
  while next < @trail.size {
    invariant is_trail(@trail, @origins), are_justified(@origins, problem.rules)
    invariant are_counted(@missing, problem.rules, @trail[..next], @blocked)
    invariant have_fired(@missing, old @missing, @origins, problem.rules)

    spec counts = @missing
    spec known = @trail[..=next]
    premise = @trail[next]
    proof one_more_fact(problem, @trail[..next], premise)
    for at, number in problem.by_premise[premise] {
      invariant is_trail(@trail, @origins), are_justified(@origins, problem.rules)
      invariant extends(@origins, old @origins, old @trail.size, fact, reason)
      invariant every other, count in @missing {
        count == counts[other] - problem.by_premise[premise][..at].count_of(other)
      }

      @missing[number] -= 1
      if @missing[number] == 0 {
        prove lacking(problem.rules[number], known) == 0
        prove justifies(
          :rule(number),
          problem.rules[number].conclusion,
          @trail.size,
          @origins,
          problem.rules,
        )
        record(edit @trail, edit @origins, problem.rules[number].conclusion, :rule(number))
      }
    }

    next += 1
  }
}

fn record(edit trail: List<FactId>, edit origins: List<Origin?>, fact: FactId, reason: Reason) {
  if origins[fact] is not none { return }
  origins[fact] = Origin { reason, position: trail.size }
  trail.push(fact)
}

pub spec fn World.holds(self, fact: FactId) -> Bool { origin_in(@origins, fact) is not none }

// Where a fact is in the trail, if it holds because it was assumed.
pub spec fn World.assumed_at(self, fact: FactId) -> Size? {
  if origin_in(@origins, fact) is some(origin) and origin.reason is :assumed {
    origin.position
  } else {
    none
  }
}

pub spec fn World.assumes_only(self, facts: [FactId]) -> Bool {
  every fact: FactId { @assumed_at(fact) is none or facts.has(fact) }
}

pub spec fn World.enables(self, rule: Rule<FactId>) -> Bool {
  not @blocked.has(rule.conclusion) and every premise in rule.premises { @holds(premise) }
}

spec fn World.obeys(self, rule: Rule<FactId>) -> Bool {
  @holds(rule.conclusion) or not @enables(rule)
}

pub spec fn World.is_closed(self) -> Bool {
  every rule in @problem.rules { @obeys(rule) }
}

// This is the earlier world, after these facts were assumed in it.
pub spec fn World.adds_to(self, earlier: World, facts: [FactId]) -> Bool {
  identical(@problem, earlier.problem)
    and identical(@blocked, earlier.blocked)
    and @trail.size >= earlier.trail.size
    and (@is_closed() or not earlier.is_closed())
    and (every fact in facts { @holds(fact) })
    and (every fact: FactId { @holds(fact) or not earlier.holds(fact) })
    and every fact: FactId {
      if @assumed_at(fact) is some(position) {
        earlier.assumed_at(fact) == position or (facts.has(fact) and position >= earlier.trail.size)
      }
    }
}

// All that holds here follows from these facts.
pub spec fn World.follows_from(self, assumed: [FactId]) -> Bool {
  every fact: FactId {
    if @holds(fact) { follows(@problem.rules, assumed, fact) }
  }
}

pub spec fn World.has_just_what_follows(self, assumed: [FactId]) -> Bool {
  every fact: FactId { @holds(fact) == follows(@problem.rules, assumed, fact) }
}

// Whatever leads to this world and to the cause leads to the effect too.
pub spec fn World.leads(self, cause: FactId, effect: FactId) -> Bool {
  every assumed: List<FactId> {
    if @follows_from(assumed) and follows(@problem.rules, assumed, cause) {
      follows(@problem.rules, assumed, effect)
    }
  }
}

// Whatever leads to this world and to the fact leads to the contradiction or an absent fact too.
pub spec fn World.dooms(self, fact: FactId, absent: [FactId]) -> Bool {
  every assumed: List<FactId> {
    if @follows_from(assumed) and follows(@problem.rules, assumed, fact) {
      follows(@problem.rules, assumed, @problem.contradiction)
        or any other in absent { follows(@problem.rules, assumed, other) }
    }
  }
}

pub spec fn World.are_doomed(self, facts: Set<FactId>, absent: [FactId]) -> Bool {
  every fact in facts { @dooms(fact, absent) }
}
