// Draws large models with a doubtful report on every symptom, some of them wrong. The first ten
// explanations of each have to come in time.
import random { Rng }
import ./harness/failures { WrongCosts }
import ./harness/searches { check_costs, first_ten }
import ./models/cases { Case }
import ./models/facts { side_of }
import ./models/racks { Host, Rack, case_of, hosts_per_rack, rack_count }
import ./reference/rack_costs { first_ten_costs }

// A case, and what the causes that are really present would cost as its explanation.
data Drawn { case: Case, true_cost: Int }

// The switches of the first few racks are dead.
fn draw_outage(edit rng: Rng, dead: Size, percent_wrong: Int) -> Drawn {
  var racks = List<Rack>(), true_cost = 0
  for r in 0..rack_count {
    var rack = Rack { switch: 30 + rng.below(10), power: 40 + rng.below(10), hosts: [] }
    if r < dead { true_cost += rack.switch }
    for _ in 0..hosts_per_rack {
      var host = Host { crash: 10 + rng.below(10), cable: 15 + rng.below(30) }
      is_wrong = rng.below(100) < percent_wrong
      price = 5 + rng.below(40)
      if (r < dead) != is_wrong { host.down.push(price) } else { host.up.push(price) }
      if is_wrong { true_cost += price }
      rack.hosts.push(host)
    }

    racks.push(rack)
  }

  Drawn { case: case_of(racks), true_cost }
}

// Each of 200 causes gives ten of 300 effects, and up to one report in ten is wrong.
fn draw_catalog(edit rng: Rng, true_causes: Size, price: Int) -> Drawn {
  var case = Case {}, true_cost = 0, present = Set<Int>()
  for cause in 0..200 {
    cost = 10 + rng.below(90)
    case.may_assume("cause {cause}", cost)
    if cause < true_causes { true_cost += cost }
    for _ in 0..10 {
      effect = rng.below(300)
      case.add_rule(["cause {cause}"], "effect {effect}")
      if cause < true_causes { present.add(effect) }
    }
  }

  percent_wrong = 1 + rng.below(10)
  for effect in 0..300 {
    is_wrong = rng.below(100) < percent_wrong
    case.doubt("effect {effect}", side_of(present.has(effect) != is_wrong), price)
    if is_wrong { true_cost += price }
  }

  Drawn { case, true_cost }
}

// The first explanation can't cost more than the true causes do.
fn check(name: Str, drawn: Drawn) {
  costs = first_ten(name, drawn.case).map(found => found.cost)
  if costs.size < 10 or costs[0] > drawn.true_cost { fail WrongCosts { name, costs } }
}

fn check_wrong_reports() {
  var rng = random.new(1)
  for dead in [1, 5, 20, 50] {
    for percent in [1, 3] {
      check("{dead} racks, {percent}% wrong", draw_outage(edit rng, dead, percent))
    }
  }

  for causes in 1..=10 {
    for price in [5, 40, 100, 1000] {
      check("{causes} causes at {price}", draw_catalog(edit rng, causes, price))
    }
  }
}

// Each cost and price is up to `jitter` higher than usual. The older poll finds the first few racks
// dead, and the newer one contradicts it on the same number of hosts in each of the first `spread`.
data Polls { older: Int, newer: Int, jitter: Int, dead: Size, spread: Size, is_in_order: Bool }

fn draw_polls(edit rng: Rng, polls: Polls) -> List<Rack> {
  var racks = List<Rack>()
  for r in 0..rack_count {
    var hosts = List<Host>()
    for h in 0..hosts_per_rack {
      [crash, cable, older, newer] = [10, 15, polls.older, polls.newer].map(
        usual => usual + rng.below(polls.jitter + 1)
      ) else panic("there are four")
      is_disputed = r < polls.spread and h < 48 / polls.spread
      agreeing: List<Int> = [older]
      against: List<Int> = if is_disputed { [newer] } else { [] }
      (up, down) = if r < polls.dead { (against, agreeing) } else { (agreeing, against) }
      hosts.push(Host { crash, cable, up, down })
    }

    if not polls.is_in_order { rng.shuffle(edit hosts) }
    racks.push(Rack {
      switch: 30 + rng.below(polls.jitter + 1),
      power: 40 + rng.below(polls.jitter + 1),
      hosts,
    })
  }

  if not polls.is_in_order { rng.shuffle(edit racks) }
  racks
}

// Two polls disagree on a few dozen hosts, and the costs are worked out rack by rack.
fn check_two_polls() {
  var rng = random.new(1)
  for spread in [1, 2, 3, 4, 6, 8, 10, 12, 16, 24, 48] {
    for _ in 0..20 {
      polls = Polls {
        older: [1, 5, 8, 10, 12, 15, 25, 100][rng.below(8)],
        newer: [5, 10, 20, 25, 40, 1000][rng.below(6)],
        jitter: [0, 0, 3, 20][rng.below(4)],
        dead: [0, 0, 1, 5][rng.below(4)],
        spread,
        is_in_order: rng.below(2) == 0,
      }

      racks = draw_polls(edit rng, polls)
      check_costs("{polls}", case_of(racks), first_ten_costs(racks))
    }
  }
}

fn main() {
  check_wrong_reports()
  check_two_polls()
}
