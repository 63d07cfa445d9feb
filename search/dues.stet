// What an explanation has to pay for each rule that takes it on through a network: the cost of the
// rule's link, and the prices of the reports that rule out an effect of that link or the next
// place.
//
// Each cost and price is put on one fact, which is its carrier. A place is a carrier, and is due
// when it holds. So is a link, which is due when all the facts of one of its rules hold, whichever
// way it was crossed. An effect that several links share is put on just one, so it may be missed.
import ./bound { Options }
import ./ledger { Ledger }
import ./problem { FactId, Problem }
import ./steiner { Amount, unreachable }
import ./world { World }

pub type Dues {
  carriers: Carriers,
  // For each fact, what has been put on it.
  amounts: List<Amount>,
}

data Carriers {
  // For each fact, a carrier that can't be due unless the fact holds.
  by_fact: List<FactId?>,
  // For each link that's a carrier, the number of its rule.
  crossings: List<Size?>,
}

// The rules are those that lead to the places.
pub fn Dues.new(options: Options, ledger: Ledger, places: [FactId], rule_numbers: [Size]) -> Dues {
  problem = options.world.problem.value
  var carriers = Carriers.new(options, places, rule_numbers)
  carriers.add_effects(options.world, ledger.expected)

  var amounts: List<Amount> = List.filled(problem.fact_count(), 0)
  for id, cost in problem.costs {
    if options.offers_link(id) and carriers.by_fact[id] is some(carrier) {
      amounts[carrier] += cost
    }
  }

  for number, report in problem.reports {
    if report.side is :ruled_out and carriers.by_fact[report.fact] is some(carrier) {
      amounts[carrier] += ledger.unpaid[number]
    }
  }

  // No price buys off an effect that the branch can't have.
  for number, rule in problem.rules {
    is_barred = rule.conclusion == problem.contradiction or not options.world.has(rule.conclusion)
    if is_barred and carriers.behind(number, ledger.expected) is some(carrier) {
      amounts[carrier] = unreachable
    }
  }

  Dues { carriers, amounts }
}

// Returns what falls due when the fact comes to hold, by whatever means.
pub fn Dues.on_reaching(self, place: FactId) -> Amount {
  if @carriers.crossings[place] is none { @amounts[place] } else { 0 }
}

// Returns what else falls due when it comes to hold by this rule.
pub fn Dues.on_crossing(self, problem: Problem, number: Size) -> Amount {
  if @link_of(problem, number) is some(link) { @amounts[link] } else { 0 }
}

// Whether a link's cost falls due with this rule.
pub fn Dues.charges(self, problem: Problem, number: Size, link: FactId) -> Bool {
  @link_of(problem, number) == @carriers.by_fact[link]
}

pub fn Dues.carrier_of(self, fact: FactId) -> FactId? { @carriers.by_fact[fact] }

// Returns a link whose own rule has the same facts as this one.
fn Dues.link_of(self, problem: Problem, number: Size) -> FactId? {
  rule = problem.rules[number]
  link = try rule.premises.first_where(premise => @carriers.crossings[premise] is not none)
  own = try @carriers.crossings[link]
  is_same = link != rule.conclusion
    and mentions(problem, own, rule.conclusion)
    and mentions(problem, number, problem.rules[own].conclusion)
    and problem.rules[own].premises.all(fact => mentions(problem, number, fact))
  if is_same { link } else { none }
}

// A rule's first link carries any others that it has.
fn Carriers.new(options: Options, places: [FactId], rule_numbers: [Size]) -> Carriers {
  problem = options.world.problem.value
  var by_fact: List<FactId?> = List.filled(problem.fact_count(), none)
  var crossings: List<Size?> = List.filled(problem.fact_count(), none)
  for place in places { by_fact[place] = place }

  for number in rule_numbers {
    links =
      problem.rules[number].premises.filter(id => options.offers_link(id) and by_fact[id] is none)
    first = links.first() else continue
    crossings[first] = number
    for link in links { by_fact[link] = first }
  }

  Carriers { by_fact, crossings }
}

// An effect comes after its causes in the trail, so one pass is enough.
fn Carriers.add_effects(edit self, possible: World, expected: World) {
  for effect in possible.trail {
    for number in expected.problem.by_conclusion[effect] {
      if @by_fact[effect] is not none { break }
      @by_fact[effect] = @behind(number, expected)
    }
  }
}

// Returns a carrier that can't be due unless this rule applies.
fn Carriers.behind(self, number: Size, expected: World) -> FactId? {
  problem = expected.problem.value
  open = problem.rules[number].premises.filter(premise => not expected.has(premise))

  // A link brings the places at its ends with it, so it's the better one to try.
  carrier = try open.filter_map(fact => @by_fact[fact]).max_by(fact => @crossings[fact] is not none)
  brings_all = open.all(fact => {
    @by_fact[fact] == carrier or (@crossings[carrier] is some(own) and mentions(problem, own, fact))
  })

  if brings_all { carrier } else { none }
}

// A rule's premises are sorted, and there may be thousands.
fn mentions(problem: Problem, number: Size, fact: FactId) -> Bool {
  rule = problem.rules[number]
  rule.conclusion == fact
    or rule.premises.get(rule.premises.partition_point(premise => premise < fact)) == fact
}
