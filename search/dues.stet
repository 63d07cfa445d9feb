// The dues for each rule that takes an explanation on through a network: the cost of the rule's
// basic cause, which is usually a link, and the tolls on that cause and on the next place.
// ledger.stet says what a toll is. It finds them one at a time, and this adds them all up at once.
//
// Each cost and toll is put on one fact, which is its carrier. A place is a carrier, and is due
// when it holds. So is a basic cause, which is due when all the facts of one of its rules hold,
// whichever way it was crossed. A toll that several share is put on just one, so it may be missed.
part proofs/dues

import ../logic/laws { by_induction, follows_by_rules }
import ../logic/rules { Rule, follows }
import ./bound { Options }
import ./ledger { Ledger }
import ./problem { FactId, Problem }
import ./steiner { Amount, unreachable }
import ./world { World }

pub type Dues {
  carriers: Carriers,
  // For each fact, what has been put on it.
  amounts: List<Amount>,
}

data Carriers {
  // For each fact, a carrier that can't be due unless the fact holds.
  by_fact: List<FactId?>,
  // For each basic cause that's a carrier, the number of its rule.
  crossings: List<Size?>,
}

pub fn Dues.new(options: Options, ledger: Ledger, places: [FactId]) -> Dues {
  proved require options.start(ledger)
  claim result.are_within(options, ledger)

  problem = options.world.problem.value
  var carriers = Carriers.new(options, places, ledger.expected)
  carriers.add_effects(options.world, ledger.expected)

  var amounts: List<Amount> = List.filled(problem.fact_count(), 0)
  for id, cost in problem.costs {
    spec earlier = amounts
    if options.offers_basic(id) and carriers.by_fact[id] is some(carrier) {
      amounts[carrier] += cost
    }

    proof cost_is_counted(carriers, amounts, earlier, options, ledger, id)
  }

  for number, report in problem.reports {
    spec earlier = amounts
    if report.side is :ruled_out and carriers.by_fact[report.fact] is some(carrier) {
      amounts[carrier] += ledger.unpaid[number]
    }

    proof toll_is_counted(carriers, amounts, earlier, options, ledger, number)
  }

  // No toll buys off an effect that the branch can't have.
  for number, rule in problem.rules {
    is_barred = rule.conclusion == problem.contradiction or not options.world.has(rule.conclusion)
    if is_barred and carriers.behind(number, ledger.expected) is some(carrier) {
      proof is_never_due(carriers, amounts, options, ledger, carrier, rule.conclusion)
      amounts[carrier] = unreachable
    }
  }

  proof dues_add_up(Dues { carriers, amounts }, options, ledger)
  Dues { carriers, amounts }
}

// Returns what falls due when the place comes to hold, by whatever means.
pub fn Dues.on_reaching(self, problem: Problem, place: FactId) -> Amount {
  claim @rise(problem.rules, [], place, result)

  amount = if @carriers.crossings[place] is none { @amounts[place] } else { 0 }
  proof falls_due(self, problem.rules, [], place, none, amount)
  amount
}

// Returns all that falls due when a place comes to hold by this rule.
pub fn Dues.on_applying(self, problem: Problem, number: Size) -> Amount {
  claim @rise(
    problem.rules,
    problem.rules[number].premises,
    problem.rules[number].conclusion,
    result,
  )

  rule = problem.rules[number]
  crossed = @crossed_by(problem, number)
  amount = @on_reaching(problem, rule.conclusion)
    + if crossed is some(basic) { @amounts[basic] } else { 0 }
  proof falls_due(self, problem.rules, rule.premises, rule.conclusion, crossed, amount)
  amount
}

pub fn Dues.carrier_of(self, fact: FactId) -> FactId? { @carriers.by_fact[fact] }

// Returns the basic cause that falls due with this rule, since its own rule has the same facts.
pub fn Dues.crossed_by(self, problem: Problem, number: Size) -> FactId? {
  claim if result is some(basic) {
    @carriers.is_crossed(
      problem.rules,
      basic,
      problem.rules[number].premises,
      problem.rules[number].conclusion,
    )
  }

  rule = problem.rules[number]
  basic = try rule.premises.first_where(premise => @carriers.crossings[premise] is not none)
  own = try @carriers.crossings[basic]
  is_same = basic != rule.conclusion
    and mentions(problem, own, rule.conclusion)
    and mentions(problem, number, problem.rules[own].conclusion)
    and problem.rules[own].premises.all(fact => mentions(problem, number, fact))
  if is_same { basic } else { none }
}

// A basic cause's own rule is the first that takes it to a place. It carries any others in that
// rule.
fn Carriers.new(options: Options, places: [FactId], expected: World) -> Carriers {
  proved require identical(expected.problem, options.world.problem)
  claim result.are_true_of(expected)

  problem = options.world.problem.value
  count = problem.fact_count()
  var carriers = Carriers { by_fact: List.filled(count, none), crossings: List.filled(count, none) }
  for place in places { carriers.by_fact[place] = place }

  for number in places.flat_map(place => problem.by_conclusion[place]) {
    if options.world.rule_applies(number) { carriers.add_crossing(number, options, expected) }
  }

  carriers
}

fn Carriers.add_crossing(edit self, number: Size, options: Options, expected: World) {
  proved require @are_true_of(expected)
  claim @are_true_of(expected)

  premises = expected.problem.rules[number].premises
  basics = premises.filter(id => options.offers_basic(id) and @by_fact[id] is none)
  first = basics.first() else return
  if @crossings[first] is not none { panic("a cause with its own rule carries itself") }

  @crossings[first] = number
  for basic in basics { @by_fact[basic] = first }
}

// An effect comes after its causes in the trail, so one pass is enough.
fn Carriers.add_effects(edit self, possible: World, expected: World) {
  proved require @are_true_of(expected)
  claim @are_true_of(expected)

  for effect in possible.trail {
    for number in expected.problem.by_conclusion[effect] {
      if @by_fact[effect] is not none { break }
      @by_fact[effect] = @behind(number, expected)
    }
  }
}

// Returns a carrier that can't be due unless this rule applies.
fn Carriers.behind(self, number: Size, expected: World) -> FactId? {
  proved require @are_true_of(expected)
  claim if result is some(carrier) {
    brings(@crossings, expected, carrier, expected.problem.rules[number].conclusion)
  }

  problem = expected.problem.value
  open = problem.rules[number].premises.filter(premise => not expected.has(premise))

  // A basic cause brings the places in its rule with it, so it's the better one to try.
  carrier = try open.filter_map(fact => @by_fact[fact]).max_by(fact => @crossings[fact] is not none)
  brings_all = open.all(fact => {
    @by_fact[fact] == carrier or (@crossings[carrier] is some(own) and mentions(problem, own, fact))
  })

  if not brings_all { return none }

  proof brings_conclusion(self, expected, carrier, number)
  carrier
}

// A rule's premises are sorted, and there may be thousands.
fn mentions(problem: Problem, number: Size, fact: FactId) -> Bool {
  claim if result {
    problem.rules[number].conclusion == fact or problem.rules[number].premises.has(fact)
  }

  rule = problem.rules[number]
  rule.conclusion == fact
    or rule.premises.get(rule.premises.partition_point(premise => premise < fact)) == fact
}

// What has fallen due once these facts hold.
pub spec fn Dues.owed(self, rules: [Rule<FactId>], done: SpecSet<FactId>) -> Int {
  claim result >= 0

  total_due(@carriers.crossings, @amounts, rules, done)
}

// At least this much falls due when the conclusion is added to any facts that have the premises.
pub spec fn Dues.rise(
  self,
  rules: [Rule<FactId>],
  premises: [FactId],
  conclusion: FactId,
  amount: Int,
) -> Bool {
  every done: SpecSet<FactId> {
    if not done.has(conclusion) and every premise in premises { done.has(premise) } {
      @owed(rules, done) + amount <= @owed(rules, done.with_key(conclusion))
    }
  }
}

// A solution pays all that falls due, in costs or in tolls, on top of what's settled.
pub spec fn Dues.are_within(self, options: Options, ledger: Ledger) -> Bool {
  problem = options.world.problem.value
  every solution: List<FactId> {
    every done: SpecSet<FactId> {
      if options.admit(solution) and all_follow(problem.rules, solution, done) {
        ledger.settled + @owed(problem.rules, done)
          <= options.basic_cost(solution) + problem.penalty(solution)
      }
    }
  }
}

pub spec fn all_follow(rules: [Rule<FactId>], solution: [FactId], done: SpecSet<FactId>) -> Bool {
  every fact: FactId {
    if done.has(fact) { follows(rules, solution, fact) }
  }
}
