// How a world's fields agree with each other, and why it has only what follows.
part of world

pub proof fn has_only_what_follows(world: World, assumed: [FactId]) {
  require world.assumes_only(assumed)
  claim world.follows_from(assumed)

  start_of_trail_follows(world, assumed, world.trail.size)
}

// A world has all that follows from facts that it has, unless that takes a blocked rule.
pub proof fn has_all_that_follows(world: World, assumed: [FactId]) {
  spec rules = world.problem.rules

  require world.is_closed(), every fact in assumed { world.holds(fact) }
  require every fact: FactId {
    not world.blocked.has(fact) or not follows(rules, assumed, fact)
  }

  claim every fact: FactId {
    if follows(rules, assumed, fact) { world.holds(fact) }
  }

  follows_by_rules(rules, assumed)
  by_induction(rules, assumed, fact => world.holds(fact))
}

proof fn start_of_trail_follows(world: World, assumed: [FactId], mark: Size) {
  require world.assumes_only(assumed)
  claim every fact: FactId {
    if is_before(world.origins, fact, mark) { follows(world.problem.rules, assumed, fact) }
  }

  if mark > 0 { start_of_trail_follows(world, assumed, mark - 1) }
}

proof fn last_premise_leads(world: World, number: Size) {
  require number < world.missing.size, world.missing[number] == 1, world.blocked.is_empty()

  claim every at, premise in world.problem.rules[number].premises {
    if not world.holds(premise) { world.leads(premise, world.problem.rules[number].conclusion) }
  } by {
    rule = world.problem.rules[number]
    prove rule.premises.without(at).count(other => not world.trail.has(other)) == 0
    prove every assumed: List<FactId> {
      if world.follows_from(assumed) and follows(world.problem.rules, assumed, premise) {
        follows(world.problem.rules, assumed, rule.conclusion)
      }
    } by {
      follows_by_rules(world.problem.rules, assumed)
    }
  }
}

// The index lists a rule under a fact once for each premise that the fact meets.
proof fn one_more_fact(problem: Problem, known: [FactId], fact: FactId) {
  require fact < problem.by_premise.size, not known.has(fact)
  claim every number, rule in problem.rules {
    lacking(rule, known)
      == lacking(rule, known + [fact]) + problem.by_premise[fact].count_of(number)
  }
}

spec fn origin_in(origins: [Origin?], fact: FactId) -> Origin? {
  if fact < origins.size { origins[fact] } else { none }
}

spec fn is_before(origins: [Origin?], fact: FactId, mark: Int) -> Bool {
  origin_in(origins, fact) is some(origin) and origin.position < mark
}

spec fn is_trail(trail: [FactId], origins: [Origin?]) -> Bool {
  (every at, fact in trail {
    origin_in(origins, fact) is some(origin) and origin.position == at
  })
    and every fact, entry in origins {
      if entry is some(origin) {
        origin.position < trail.size and trail[origin.position] == fact
      }
    }
}

// A fact that's derived comes after the premises of its rule.
spec fn justifies(
  reason: Reason,
  fact: Int,
  position: Int,
  origins: [Origin?],
  rules: [Rule<FactId>],
) -> Bool {
  if reason is :rule(number) {
    number < rules.size
      and rules[number].conclusion == fact
      and every premise in rules[number].premises { is_before(origins, premise, position) }
  }
}

spec fn are_justified(origins: [Origin?], rules: [Rule<FactId>]) -> Bool {
  every fact, entry in origins {
    if entry is some(origin) {
      justifies(origin.reason, fact, origin.position, origins, rules)
    }
  }
}

spec fn lacking(rule: Rule<FactId>, known: [FactId]) -> Int {
  rule.premises.count(premise => not known.has(premise))
}

spec fn are_counted(
  missing: [Size],
  rules: [Rule<FactId>],
  known: [FactId],
  blocked: SpecSet<FactId>,
) -> Bool {
  missing.size == rules.size and every number, rule in rules {
    missing[number] == lacking(rule, known) + Int(blocked.has(rule.conclusion))
  }
}

// The earlier facts are as they were, and this one holds. Any other that's new was derived.
spec fn extends(
  origins: [Origin?],
  earlier: [Origin?],
  mark: Int,
  added: FactId,
  reason: Reason,
) -> Bool {
  origins.size == earlier.size
    and origin_in(origins, added) is not none
    and every fact, entry in origins {
      entry == earlier[fact]
        or (earlier[fact] is none
          and entry is some(origin)
          and origin.position >= mark
          and (origin.reason is :rule(_) or (fact == added and reason is :assumed)))
    }
}

// Each rule whose count has fallen to 0 has been applied.
spec fn have_fired(
  missing: [Size],
  earlier: [Size],
  origins: [Origin?],
  rules: [Rule<FactId>],
) -> Bool {
  missing.size == rules.size and earlier.size == rules.size and every number, rule in rules {
    missing[number] > 0 or earlier[number] == 0 or origin_in(origins, rule.conclusion) is not none
  }
}
