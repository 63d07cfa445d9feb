// What proofs need to know about `follows`, and about the lists of facts that it takes.
import ./rules { Rule, follows, is_possible }

// What's assumed follows, and so does the conclusion of a rule whose premises do.
pub proof fn follows_by_rules<Fact: Key + Copy + Owned>(rules: [Rule<Fact>], assumed: [Fact]) {
  claim every fact in assumed { follows(rules, assumed, fact) }
  claim every rule in rules {
    if fires(rules, assumed, rule) { follows(rules, assumed, rule.conclusion) }
  }
}

// What's true of the assumed facts, and is passed on by each rule that fires, is true of all that
// follows.
pub proof fn by_induction<Fact: Key + Copy + Owned>(
  rules: [Rule<Fact>],
  assumed: [Fact],
  holds: fn(Fact) -> Bool,
) {
  require every fact in assumed { holds(fact) }
  require every rule in rules {
    if fires(rules, assumed, rule) and every premise in rule.premises { holds(premise) } {
      holds(rule.conclusion)
    }
  }

  claim every fact: Fact {
    if follows(rules, assumed, fact) { holds(fact) }
  }

  follows_by_rules(rules, assumed)
  mentioned = SpecSet.of(assumed).union(SpecSet.of(rules.map(rule => rule.conclusion)))
  world = mentioned.filter(fact => follows(rules, assumed, fact) and holds(fact))
  prove is_possible(rules, assumed, world)
}

pub spec fn fires<Fact: Key + Copy + Owned>(
  rules: [Rule<Fact>],
  assumed: [Fact],
  rule: Rule<Fact>,
) -> Bool {
  every premise in rule.premises { follows(rules, assumed, premise) }
}

pub spec fn have_same_items<Item: Key + Copy + Owned>(a: [Item], b: [Item]) -> Bool {
  (every item in a { b.has(item) }) and every item in b { a.has(item) }
}
