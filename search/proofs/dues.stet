// Why a solution pays all that falls due, and why nothing falls due twice.
part of dues

pub proof fn basics_are_assumed(options: Options, solution: [FactId]) {
  spec rules = options.world.problem.rules

  claim every id: FactId {
    if options.is_basic(id) and follows(rules, solution, id) { solution.has(id) }
  }

  by_induction(rules, solution, fact => solution.has(fact) or not options.is_basic(fact))
}

pub proof fn owes_no_less(dues: Dues, rules: [Rule<FactId>], done: SpecSet<FactId>, fact: FactId) {
  claim dues.owed(rules, done) <= dues.owed(rules, done.with_key(fact))
}

// The conclusion is the last of the facts that its own dues wait for, and those of the cause.
proof fn falls_due(
  dues: Dues,
  rules: [Rule<FactId>],
  premises: [FactId],
  conclusion: FactId,
  crossed: FactId?,
  amount: Int,
) {
  spec crossings = dues.carriers.crossings
  spec amounts = dues.amounts
  spec own = if own_rule(crossings, conclusion) is none {
    amount_at(amounts, conclusion)
  } else {
    0
  }

  require amount == own + if crossed is some(basic) { amount_at(amounts, basic) } else { 0 }
  require if crossed is some(basic) { dues.carriers.is_crossed(rules, basic, premises, conclusion) }

  claim dues.rise(rules, premises, conclusion, amount)

  prove every done: SpecSet<FactId> {
    if not done.has(conclusion) and every premise in premises { done.has(premise) } {
      dues.owed(rules, done) + amount <= dues.owed(rules, done.with_key(conclusion))
    }
  } by {
    next = done.with_key(conclusion)

    two_more(
      amounts.size,
      at => due_at(crossings, amounts, rules, done, at),
      at => due_at(crossings, amounts, rules, next, at),
      conclusion,
      if crossed is some(basic) { basic } else { -1 },
    )
  }
}

proof fn two_more(count: Int, before: fn(Int) -> Int, after: fn(Int) -> Int, a: Int, b: Int) {
  require count >= 0, a != b, every at in 0..count { before(at) <= after(at) }
  claim range_list(0, count).sum(after)
    >= range_list(0, count).sum(before)
      + (if 0 <= a < count { after(a) - before(a) } else { 0 })
      + if 0 <= b < count { after(b) - before(b) } else { 0 }
  decreases count

  if count > 0 { two_more(count - 1, before, after, a, b) }
}

proof fn one_amount_changes(
  crossings: [Size?],
  amounts: [Amount],
  carrier: FactId,
  amount: Amount,
  rules: [Rule<FactId>],
  done: SpecSet<FactId>,
) {
  require carrier < amounts.size
  claim total_due(crossings, amounts.with_item_at(carrier, amount), rules, done)
    == total_due(crossings, amounts, rules, done)
      + if is_due(crossings, rules, done, carrier) { amount - amounts[carrier] } else { 0 }

  prove range_list(0, amounts.size)[carrier] == carrier
}

proof fn cost_is_counted(
  carriers: Carriers,
  amounts: [Amount],
  earlier: [Amount],
  options: Options,
  ledger: Ledger,
  id: FactId,
) {
  spec problem = options.world.problem.value

  require options.start(ledger), carriers.are_true_of(ledger.expected)
  require carriers.charge_within(earlier, options, ledger, id, 0)
  require amounts == earlier
    or (options.is_basic(id) and carriers.adds(amounts, earlier, id, problem.cost(id)))

  claim carriers.charge_within(amounts, options, ledger, id + 1, 0)

  prove every solution: List<FactId> {
    every done: SpecSet<FactId> {
      if options.admit(solution) and all_follow(problem.rules, solution, done) {
        total_due(carriers.crossings, amounts, problem.rules, done)
          <= first_basics(options, solution, id + 1)
      }
    }
  } by {
    prove total_due(carriers.crossings, earlier, problem.rules, done)
      <= first_basics(options, solution, id)
    one_more_basic(options, solution, id)
    if amounts != earlier {
      basics_are_assumed(options, solution)
      adds_if_it_follows(
        carriers,
        amounts,
        earlier,
        ledger.expected,
        id,
        problem.cost(id),
        solution,
        done,
      )
    }
  }
}

proof fn one_more_basic(options: Options, solution: [FactId], id: FactId) {
  claim first_basics(options, solution, id + 1)
    >= first_basics(options, solution, id)
      + if options.is_basic(id) and solution.has(id) { options.world.problem.cost(id) } else { 0 }
}

proof fn toll_is_counted(
  carriers: Carriers,
  amounts: [Amount],
  earlier: [Amount],
  options: Options,
  ledger: Ledger,
  number: Size,
) {
  spec problem = options.world.problem.value

  require options.start(ledger),
    carriers.are_true_of(ledger.expected),
    number < problem.reports.size
  require carriers.charge_within(earlier, options, ledger, problem.costs.size, number)
  require amounts == earlier
    or (problem.reports[number].side is :ruled_out
      and carriers.adds(amounts, earlier, problem.reports[number].fact, ledger.unpaid[number]))

  claim carriers.charge_within(amounts, options, ledger, problem.costs.size, number + 1)

  prove every solution: List<FactId> {
    every done: SpecSet<FactId> {
      if options.admit(solution) and all_follow(problem.rules, solution, done) {
        total_due(carriers.crossings, amounts, problem.rules, done)
          <= first_basics(options, solution, problem.costs.size)
            + first_reports(ledger, solution, number + 1)
      }
    }
  } by {
    prove first_reports(ledger, solution, number + 1)
      == first_reports(ledger, solution, number) + left_to_pay(ledger, solution, number)
    if amounts != earlier {
      fact = problem.reports[number].fact
      adds_if_it_follows(
        carriers,
        amounts,
        earlier,
        ledger.expected,
        fact,
        ledger.unpaid[number],
        solution,
        done,
      )
    }
  }
}

proof fn adds_if_it_follows(
  carriers: Carriers,
  amounts: [Amount],
  earlier: [Amount],
  expected: World,
  fact: FactId,
  amount: Int,
  solution: [FactId],
  done: SpecSet<FactId>,
) {
  spec rules = expected.problem.rules

  require carriers.are_true_of(expected), carriers.adds(amounts, earlier, fact, amount), amount >= 0
  require expected.follows_from(solution), all_follow(rules, solution, done)

  claim total_due(carriers.crossings, amounts, rules, done)
    <= total_due(carriers.crossings, earlier, rules, done)
      + if follows(rules, solution, fact) { amount } else { 0 }

  if carriers.by_fact[fact] is some(carrier) {
    one_amount_changes(carriers.crossings, earlier, carrier, amounts[carrier], rules, done)
  }
}

proof fn is_never_due(
  carriers: Carriers,
  amounts: [Amount],
  options: Options,
  ledger: Ledger,
  carrier: FactId,
  effect: FactId,
) {
  spec problem = options.world.problem.value
  spec candidates = problem.costs.size
  spec reports = problem.reports.size

  require options.start(ledger),
    carriers.charge_within(amounts, options, ledger, candidates, reports)
  require brings(carriers.crossings, ledger.expected, carrier, effect)
  require effect == problem.contradiction or not options.world.holds(effect)

  claim if carrier < amounts.size {
    carriers.charge_within(
      amounts.with_item_at(carrier, unreachable),
      options,
      ledger,
      candidates,
      reports,
    )
  }
}

proof fn dues_add_up(dues: Dues, options: Options, ledger: Ledger) {
  spec problem = options.world.problem.value

  require options.start(ledger)
  require dues.carriers.charge_within(
    dues.amounts, options, ledger, problem.costs.size, problem.reports.size,
  )

  claim dues.are_within(options, ledger)

  prove every solution: List<FactId> {
    ledger.paid(solution) + first_reports(ledger, solution, problem.reports.size)
      <= problem.penalty(solution)
  }
}

proof fn brings_conclusion(carriers: Carriers, expected: World, carrier: FactId, number: Size) {
  spec rules = expected.problem.rules

  require carriers.are_true_of(expected), number < rules.size
  require every fact in rules[number].premises {
    expected.holds(fact)
      or carriers.by_fact.get(fact) == some(carrier)
      or waits_for(carriers.crossings, rules, carrier, fact)
  }

  claim brings(carriers.crossings, expected, carrier, rules[number].conclusion)
}

spec fn own_rule(crossings: [Size?], carrier: Int) -> Size? {
  if 0 <= carrier < crossings.size { crossings[carrier] } else { none }
}

// The carrier isn't due until this fact holds.
spec fn waits_for(crossings: [Size?], rules: [Rule<FactId>], carrier: Int, fact: FactId) -> Bool {
  fact == carrier
    or (own_rule(crossings, carrier) is some(number)
      and rules.get(number) is some(rule)
      and (rule.conclusion == fact or rule.premises.has(fact)))
}

spec fn is_due(
  crossings: [Size?],
  rules: [Rule<FactId>],
  done: SpecSet<FactId>,
  carrier: Int,
) -> Bool {
  every fact: FactId {
    if waits_for(crossings, rules, carrier, fact) { done.has(fact) }
  }
}

spec fn amount_at(amounts: [Amount], carrier: Int) -> Int {
  if 0 <= carrier < amounts.size { amounts[carrier] } else { 0 }
}

spec fn due_at(
  crossings: [Size?],
  amounts: [Amount],
  rules: [Rule<FactId>],
  done: SpecSet<FactId>,
  carrier: Int,
) -> Int {
  if is_due(crossings, rules, done, carrier) { amount_at(amounts, carrier) } else { 0 }
}

spec fn total_due(
  crossings: [Size?],
  amounts: [Amount],
  rules: [Rule<FactId>],
  done: SpecSet<FactId>,
) -> Int {
  range_list(0, amounts.size).sum(at => due_at(crossings, amounts, rules, done, at))
}

// Whatever leads to the expected world, and makes the carrier due, leads to the fact too.
spec fn brings(crossings: [Size?], expected: World, carrier: FactId, fact: FactId) -> Bool {
  rules = expected.problem.rules
  every solution: List<FactId> {
    every done: SpecSet<FactId> {
      if expected.follows_from(solution)
          and all_follow(rules, solution, done)
          and is_due(crossings, rules, done, carrier) {
        follows(rules, solution, fact)
      }
    }
  }
}

spec fn Carriers.are_true_of(self, expected: World) -> Bool {
  every fact, entry in @by_fact {
    if entry is some(carrier) { brings(@crossings, expected, carrier, FactId(fact)) }
  }
}

// The basic cause falls due just as this conclusion is added to these premises.
spec fn Carriers.is_crossed(
  self,
  rules: [Rule<FactId>],
  basic: FactId,
  premises: [FactId],
  conclusion: FactId,
) -> Bool {
  basic != conclusion and waits_for(@crossings, rules, basic, conclusion) and every fact: FactId {
    if waits_for(@crossings, rules, basic, fact) { fact == conclusion or premises.has(fact) }
  }
}

// The amounts are the earlier ones, with this much more on the fact's carrier.
spec fn Carriers.adds(
  self,
  amounts: [Amount],
  earlier: [Amount],
  fact: FactId,
  amount: Int,
) -> Bool {
  fact < @by_fact.size
    and @by_fact[fact] is some(carrier)
    and carrier < earlier.size
    and amounts.size == earlier.size
    and amounts[carrier] == earlier[carrier] + amount
    and amounts == earlier.with_item_at(carrier, amounts[carrier])
}

// No more falls due than a solution pays for the first few candidates and reports.
spec fn Carriers.charge_within(
  self,
  amounts: [Amount],
  options: Options,
  ledger: Ledger,
  candidates: Int,
  reports: Int,
) -> Bool {
  rules = options.world.problem.rules
  every solution: List<FactId> {
    every done: SpecSet<FactId> {
      if options.admit(solution) and all_follow(rules, solution, done) {
        total_due(@crossings, amounts, rules, done)
          <= first_basics(options, solution, candidates) + first_reports(ledger, solution, reports)
      }
    }
  }
}

spec fn first_basics(options: Options, solution: [FactId], count: Int) -> Int {
  solution.sum(id => if id < count and options.is_basic(id) {
    options.world.problem.cost(id)
  } else {
    0
  })
}

spec fn first_reports(ledger: Ledger, solution: [FactId], count: Int) -> Int {
  range_list(0, count).sum(number => left_to_pay(ledger, solution, number))
}

spec fn left_to_pay(ledger: Ledger, solution: [FactId], number: Int) -> Int {
  if ledger.expected.problem.sets_aside(solution, number) {
    ledger.unpaid.get(number) else 0
  } else {
    0
  }
}
