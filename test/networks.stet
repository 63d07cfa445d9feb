// Draws networks of about 400 links in several shapes. The first ten explanations of each have to
// come in time, and have to agree with a solver for networks.
import abduce { Explanation, suggest, suggest_among }
import random { Rng }
import ./harness/failures { LeaderLost, SolversDisagree }
import ./harness/searches { check_costs, first_ten }
import ./models/cases { Answer, Case }
import ./models/facts { side_of }
import ./models/gates { Gates, vote }
import ./models/networks { Network, draw, shapes, with_doubts }
import ./reference/combinations { combined_costs }
import ./reference/routes { first_ten_costs, routes_up_to }
import ./reference/sums { one_of }

fn main() {
  check_routes()
  check_effects()
  check_alarms()
  check_answers()
}

// With one symptom, the routes have to be those that the solver finds.
fn check_routes() {
  for seed in 0..8 {
    var rng = random.new(seed), doubts_rng = random.new(-1 - seed)
    for (name, shape) in shapes(edit rng, links: 400) {
      network = draw(edit rng, shape, variation: seed % 4)
      compare_routes("{name} {seed}", network)
      compare_routes(
        "{name} {seed} in doubt",
        with_doubts(edit doubts_rng, network, variation: seed / 2),
      )
    }
  }
}

fn compare_routes(name: Str, network: Network) {
  answers: List<Answer> =
    first_ten(name, network.case()).map(found => (Int(found.cost), found.assumptions.sorted()))
  expected = routes_up_to(network, answers.get(9)?.0 else Int.max_value())
  if answers.map(answer => answer.0) != expected.first_items(10).map(route => route.0)
      or not Set.of(expected).has_all(Set.of(answers))
      or Set.of(answers).size != answers.size {
    fail SolversDisagree { name }
  }
}

// Effects hang off the links, and are ruled out. The routes have to cost what they would if the
// links themselves were dearer or gone.
fn check_effects() {
  var rng = random.new(1)
  for effect in Effect.all {
    for (name, shape) in shapes(edit rng, links: 400) {
      var network = draw(edit rng, shape, variation: rng.below(4))
      if rng.below(3) == 0 {
        network = with_doubts(edit rng, network, variation: rng.below(4))
      }

      check_effect(edit rng, name, network, effect, percent_firm: [0, 0, 1, 10][rng.below(4)])
    }
  }
}

type Effect = alarm | three_alarms | alarm_and_light | powered_alarm | flow

// Adds effects that hold just when a route has this link, and returns them.
fn add_effects(edit case: Case, effect: Effect, number: Size, ends: [Size]) -> List<Text> {
  link: Text = "link {number}"
  alarm: Text = "alarm {number}"
  match effect {
    :alarm => {
      case.add_rule([link], alarm)
      [alarm]
    }
    :three_alarms => {
      alarms: List<Text> = List.filled_by(3, n => "{alarm}/{n}")
      for one in alarms { case.add_rule([link], one) }
      alarms
    }
    :alarm_and_light => {
      case.add_rule([link], alarm)
      case.add_rule([alarm], "light {number}")
      [alarm, "light {number}"]
    }
    :powered_alarm => {
      case.add_rule(["power", link], alarm)
      [alarm]
    }
    :flow => {
      for end in ends { case.add_rule(["place {end}", link], "flow {number}") }
      ["flow {number}"]
    }
  }
}

// The report on an effect is firm for some of the links, and doubtful for the rest.
fn check_effect(edit rng: Rng, name: Str, network: Network, effect: Effect, percent_firm: Int) {
  var case = network.case(), plain = Network { ..network, links: [] }
  case.add_rule([], "power")
  for number, link in network.links {
    effects = add_effects(edit case, effect, number, [link.from, link.to])
    if rng.below(100) < percent_firm {
      case.ruled_out.extend(effects)
      continue
    }

    var dearer = link
    for fact in effects {
      price = rng.below(100)
      case.doubt(fact, :ruled_out, price)
      dearer.cost += price
    }

    plain.links.push(dearer)
  }

  check_costs("{name}, {effect}, {percent_firm}% firm", case, first_ten_costs(plain))
}

// One alarm needs a route through each of two or three separate networks, or through two out of
// three. The costs are worked out from each network's own.
fn check_alarms() {
  var rng = random.new(1)
  for gates in [vote(2, 2), vote(3, 3), vote(2, 3)] {
    for shape in 0..12 { check_alarm(edit rng, gates, shape % 6) }
  }
}

fn check_alarm(edit rng: Rng, gates: Gates, first_shape: Size) {
  var case = Case {}, names = List<Text>(), states = List<List<Int>>()
  is_mixed = rng.below(2) == 0
  for state in 0..gates.state_count {
    choices = shapes(edit rng, links: 400 / gates.state_count)
    (name, shape) = choices[if is_mixed and state > 0 { rng.below(6) } else { first_shape }]
    var network = draw(edit rng, shape, variation: rng.below(4))
    if rng.below(3) == 0 {
      variation = rng.below(2)
      network = with_doubts(edit rng, network, variation)
      network.price_of_none = none
    }

    network.add_to(edit case, prefix: "{state}/")
    case.add_rule(["{state}/place {network.place_count - 1}"], "state {state}")
    names.push(name)
    states.push(first_ten_costs(network))
  }

  gates.add_to(edit case)
  costs = combined_costs(gates, states)
  check_costs("{gates.name} of {names}", case, costs)

  // Now neither route is sure to be needed.
  sensor: List<Int> = [10_000]
  case.may_assume("bad sensor", sensor[0])
  case.add_rule(["bad sensor"], case.seen[0])
  check_costs("the same, or a bad sensor", case, one_of([costs, sensor]))
}

// One of the first ten routes is the true one, and five suggestions are answered truthfully. No new
// search can pass over a leader that still stands.
fn check_answers() {
  var rng = random.new(1)
  for variation in 0..4 {
    for (name, shape) in shapes(edit rng, links: 400) {
      var network = draw(edit rng, shape, variation)
      if rng.below(3) == 0 {
        network = with_doubts(edit rng, network, variation: rng.below(4))
      }

      checks = [Checks.anything, :anything, :links, :alarms][rng.below(4)]
      follow(edit rng, "{name} {variation}", network.case(), checks)
    }
  }
}

// What the technician can check. An alarm holds just when its link does.
type Checks = anything | links | alarms

// The leader is among the new ones at this cost, unless those are ten that cost no more.
fn expect_kept(name: Str, leader: Explanation<Text>, cost: i128, next: [Explanation<Text>]) {
  is_kept = next.any(found => found.assumptions == leader.assumptions and found.cost == cost)
  if not is_kept and not (next.size == 10 and next[9].cost <= cost) {
    fail LeaderLost { name, cost }
  }
}

fn follow(edit rng: Rng, name: Str, take case: Case, checks: Checks) {
  links = case.costs.keys()
  alarms: List<Text> = links.map(link => "alarm on {link}")
  if checks is :alarms {
    for at, link in links { case.add_rule([link], alarms[at]) }
  }

  var leaders = first_ten(name, case)
  truth = rng.choice(leaders)?.predictions else return
  percent_firm = [0, 50, 100][rng.below(3)]
  for _ in 0..5 {
    suggestion = match checks {
      :anything => suggest(leaders)
      :links => suggest_among(leaders, links)
      :alarms => suggest_among(leaders, alarms)
    }

    check = suggestion else return
    is_seen = truth.has(check.fact)
    is_firm = rng.below(100) < percent_firm
    price = [1, 25, 100, 100_000][rng.below(4)]
    if not is_firm {
      case.doubt(check.fact, side_of(is_seen), price)
    } else if is_seen {
      case.seen.push(check.fact)
    } else {
      case.ruled_out.push(check.fact)
    }

    next = first_ten("{name}, with {check.fact} {is_seen}", case)
    for leader in leaders {
      if leader.predictions.has(check.fact) == is_seen {
        expect_kept(name, leader, leader.cost, next)
      } else if not is_firm {
        expect_kept(name, leader, leader.cost + price, next)
      }
    }

    leaders = next
  }
}
