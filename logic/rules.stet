// If-then rules, and what follows from them.

// If all of the premises hold, then so does the conclusion.
pub data Rule<Fact: Key + Copy + Owned> { premises: List<Fact>, conclusion: Fact }

// A list of rules with indexes into it, so that a walk visits only the rules that it needs.
pub type RuleSet<Fact: Key + Copy + Owned> {
  pub readonly list: List<Rule<Fact>>,
  unconditional: List<Size>,
  by_premise: Map<Fact, List<Size>>,
  by_conclusion: Map<Fact, List<Size>>,
}
  claim every number, rule in @list {
    if rule.premises.is_empty() { @unconditional.has(number) }
  }

  claim every number, rule in @list {
    every premise in rule.premises { is_filed(@by_premise, premise, number) }
  }

  claim every number, rule in @list { is_filed(@by_conclusion, rule.conclusion, number) }

// The facts and the rules that lie behind some goals. The facts begin with the goals, in order.
pub data Ancestry<Fact: Key + Copy + Owned> { facts: Set<Fact>, rule_numbers: List<Size> }

// All that follows from some assumed facts, and the numbers of the rules that led there, in order.
data Chain<Fact: Key + Copy + Owned> { facts: Set<Fact>, applied: List<Size> }

pub fn RuleSet.new() -> RuleSet<Fact> {
  claim result.list.is_empty()

  RuleSet { list: [], unconditional: [], by_premise: Map(), by_conclusion: Map() }
}

pub fn RuleSet.add(edit self, take rule: Rule<Fact>) {
  claim @list == old @list + [old rule]

  number = @list.size
  if rule.premises.is_empty() { @unconditional.push(number) }
  file_under(edit @by_premise, rule.premises, number)
  @by_conclusion.get_or_insert(rule.conclusion, []).push(number)
  @list.push(rule)
}

fn file_under<Fact: Key + Copy + Owned>(
  edit index: Map<Fact, List<Size>>,
  facts: [Fact],
  number: Size,
) {
  claim every fact in facts { is_filed(index, fact, number) }
  claim keeps_entries(old index, index)

  for at, fact in facts {
    invariant every done in facts[..at] { is_filed(index, done, number) }
    invariant keeps_entries(old index, index)

    index.get_or_insert(fact, []).push(number)
  }
}

// Walks backward from the goals, through the rules that are usable.
pub fn RuleSet.trace_back(
  self,
  goals: Set<Fact>,
  is_usable: fn(Rule<Fact>) -> Bool,
) -> Ancestry<Fact> {
  claim every goal in goals { result.facts.has(goal) }
  claim goals.keys().is_prefix_of(result.facts.keys())
  claim every number, rule in @list {
    if result.facts.has(rule.conclusion) and is_usable(rule) {
      is_traced(result.facts, result.rule_numbers, number, rule)
    }
  }

  var facts = copy goals, rule_numbers = List<Size>(), next = 0
  while next < facts.size {
    invariant goals.keys().is_prefix_of(facts.keys())
    invariant every number, rule in @list {
      if facts.keys()[..next].has(rule.conclusion) and is_usable(rule) {
        is_traced(facts, rule_numbers, number, rule)
      }
    }

    spec facts_before = facts.keys()
    spec numbers_before = rule_numbers
    if @by_conclusion.get(facts.key_at(next)) is some(numbers) {
      for at, number in numbers {
        invariant facts_before.is_prefix_of(facts.keys()), numbers_before.is_prefix_of(rule_numbers)
        invariant every done in numbers[..at] {
          if @list.get(done) is some(rule) and is_usable(rule) {
            is_traced(facts, rule_numbers, done, rule)
          }
        }

        if not is_usable(@list[number]) { continue }
        facts.extend(@list[number].premises)
        rule_numbers.push(number)
      }
    }

    next += 1
  }

  Ancestry { facts, rule_numbers }
}

// Returns everything that follows from the assumed facts, including themselves.
pub fn RuleSet.consequences(self, assumed: [Fact]) -> Set<Fact> {
  claim every fact: Fact { result.has(fact) == follows(@list, assumed, fact) }

  @chain(assumed).facts
}

// Returns rules that lead from the assumed facts to the goals, in an order in which they apply.
internal fn RuleSet.derivation(self, assumed: [Fact], goals: [Fact]) -> List<Rule<Fact>> {
  proved require every goal in goals { follows(@list, assumed, goal) }
  claim is_derivation(result, @list, assumed, goals)

  applied = @chain(assumed).applied
  var needed = Set.of(goals), last_first = List<Rule<Fact>>()
  for at, number in reverse applied {
    invariant every fact in needed { @is_reached(assumed, applied, at, fact) }
    invariant every goal in goals {
      needed.has(goal) or any step in last_first { step.conclusion == goal }
    }

    invariant every step in last_first { @list.has(step) }
    invariant every i, step in last_first {
      every premise in step.premises {
        needed.has(premise)
          or any j in i + 1..last_first.size { last_first[j].conclusion == premise }
      }
    }

    rule = @list[number]
    if needed.swap_remove(rule.conclusion) {
      needed.extend(rule.premises)
      last_first.push(rule)
    }
  }

  last_first.reversed()
}

fn RuleSet.chain(self, assumed: [Fact]) -> Chain<Fact> {
  claim every fact: Fact { result.facts.has(fact) == follows(@list, assumed, fact) }
  claim every fact in result.facts {
    @is_reached(assumed, result.applied, result.applied.size, fact)
  }

  claim @apply_in_order(assumed, result.applied)

  var facts = Set.of(assumed), applied = List<Size>(), queue = @first_to_try(assumed), next = 0

  // How many of a waiting rule's first premises are known to hold. Without this, a rule with
  // thousands of premises would be read from its start for each of them.
  var progress = Map<Size, Size>()
  while next < queue.size {
    invariant every fact in assumed { facts.has(fact) }
    invariant every fact in facts { follows(@list, assumed, fact) }
    invariant every fact in facts { @is_reached(assumed, applied, applied.size, fact) }
    invariant @apply_in_order(assumed, applied)
    invariant every number, rule in @list { obeys(facts, rule) or queue[next..].has(number) }
    invariant every number, met in progress {
      number < @list.size and has_first(facts, @list[number].premises, met)
    }

    number = queue[next]
    next += 1
    rule = @list[number]
    if facts.has(rule.conclusion) { continue }

    var met = progress.get(number) else 0
    while met < rule.premises.size and facts.has(rule.premises[met]) {
      invariant has_first(facts, rule.premises, met)

      met += 1
    }

    if met < rule.premises.size {
      progress[number] = met
    } else {
      facts.add(rule.conclusion)
      applied.push(number)
      if @by_premise.get(rule.conclusion) is some(numbers) { queue.extend(numbers) }
    }
  }

  prove is_possible(@list, assumed, SpecSet.of(facts.keys()))
  Chain { facts, applied }
}

// Returns the numbers of the rules that might apply before anything has been derived.
fn RuleSet.first_to_try(self, assumed: [Fact]) -> List<Size> {
  claim every number in @unconditional { result.has(number) }
  claim every fact in assumed {
    every number: Size {
      if is_filed(@by_premise, fact, number) { result.has(number) }
    }
  }

  var queue = copy @unconditional
  for fact in assumed {
    if @by_premise.get(fact) is some(numbers) { queue.extend(numbers) }
  }

  queue
}

// A fact follows if it's true in every world where the assumed facts and the rules are.
pub spec fn follows<Fact: Key + Copy + Owned>(
  rules: [Rule<Fact>],
  assumed: [Fact],
  fact: Fact,
) -> Bool {
  opaque

  every world: SpecSet<Fact> {
    if is_possible(rules, assumed, world) { world.has(fact) }
  }
}

pub spec fn is_possible<Fact: Key + Copy + Owned>(
  rules: [Rule<Fact>],
  assumed: [Fact],
  world: SpecSet<Fact>,
) -> Bool {
  (every fact in assumed { world.has(fact) }) and every rule in rules {
    world.has(rule.conclusion) or any premise in rule.premises { not world.has(premise) }
  }
}

spec fn obeys<Fact: Key + Copy + Owned>(world: Set<Fact>, rule: Rule<Fact>) -> Bool {
  world.has(rule.conclusion) or any premise in rule.premises { not world.has(premise) }
}

// Each step is one of the rules and relies only on what came before it, and every goal is reached.
pub spec fn is_derivation<Fact: Key + Copy + Owned>(
  steps: [Rule<Fact>],
  rules: [Rule<Fact>],
  assumed: [Fact],
  goals: [Fact],
) -> Bool {
  (every step in steps { rules.has(step) })
    and (every at, step in steps {
      every premise in step.premises { is_known(assumed, steps, at, premise) }
    })
    and every goal in goals { is_known(assumed, steps, steps.size, goal) }
}

// Whether a fact is assumed, or concluded by one of the first `count` steps.
pub spec fn is_known<Fact: Key + Copy + Owned>(
  assumed: [Fact],
  steps: [Rule<Fact>],
  count: Int,
  fact: Fact,
) -> Bool {
  assumed.has(fact) or any at, step in steps { at < count and step.conclusion == fact }
}

// The same, for steps that are given by their numbers.
spec fn RuleSet.is_reached(self, assumed: [Fact], applied: [Size], count: Int, fact: Fact) -> Bool {
  assumed.has(fact) or any at, number in applied {
    at < count and number < @list.size and @list[number].conclusion == fact
  }
}

spec fn RuleSet.apply_in_order(self, assumed: [Fact], applied: [Size]) -> Bool {
  every at, number in applied {
    number < @list.size
      and every premise in @list[number].premises { @is_reached(assumed, applied, at, premise) }
  }
}

spec fn is_traced<Fact: Key + Copy + Owned>(
  facts: Set<Fact>,
  rule_numbers: [Size],
  number: Size,
  rule: Rule<Fact>,
) -> Bool {
  rule_numbers.has(number) and every premise in rule.premises { facts.has(premise) }
}

spec fn is_filed<Fact: Key + Copy + Owned>(
  index: Map<Fact, List<Size>>,
  fact: Fact,
  number: Int,
) -> Bool {
  index.get(fact) is some(numbers) and any filed in numbers { filed == number }
}

spec fn has_first<Fact: Key + Copy + Owned>(
  facts: Set<Fact>,
  premises: [Fact],
  count: Int,
) -> Bool {
  count <= premises.size and every at in 0..count { facts.has(premises[at]) }
}

spec fn keeps_entries<Fact: Key + Copy + Owned>(
  before: Map<Fact, List<Size>>,
  after: Map<Fact, List<Size>>,
) -> Bool {
  every fact: Fact {
    every number: Size {
      if is_filed(before, fact, number) { is_filed(after, fact, number) }
    }
  }
}
