// Draws networks of about 400 links, takes one of the first ten routes as the true one, and answers
// five suggestions truthfully. Each new search has to be in time, and can't pass over a leader that
// still stands.
import abduce { Explanation, suggest, suggest_among }
import random { Rng }
import ./harness/searches { first_ten }
import ./models/cases { Case }
import ./models/facts { side_of }
import ./models/networks { draw, shapes, with_doubts }

data LeaderLost { name: Text, cost: i128 }

// What the technician can check. An alarm holds just when its link does.
type Checks = anything | links | alarms

// The leader is among the new ones at this cost, unless those are ten that cost no more.
fn expect_kept(name: Str, leader: Explanation<Text>, cost: i128, next: [Explanation<Text>]) {
  is_kept = next.any(found => found.assumptions == leader.assumptions and found.cost == cost)
  if not is_kept and not (next.size == 10 and next[9].cost <= cost) {
    fail LeaderLost { name, cost }
  }
}

fn follow(edit rng: Rng, name: Str, take case: Case, checks: Checks) {
  links = case.costs.keys()
  alarms: List<Text> = links.map(link => "alarm on {link}")
  if checks is :alarms {
    for at, link in links { case.add_rule([link], alarms[at]) }
  }

  var leaders = first_ten(name, case)
  truth = rng.choice(leaders)?.predictions else return
  percent_firm = [0, 50, 100][rng.below(3)]
  for _ in 0..5 {
    suggestion = match checks {
      :anything => suggest(leaders)
      :links => suggest_among(leaders, links)
      :alarms => suggest_among(leaders, alarms)
    }

    check = suggestion else return
    is_seen = truth.has(check.fact)
    is_firm = rng.below(100) < percent_firm
    price = [1, 25, 100, 100_000][rng.below(4)]
    if not is_firm {
      case.doubt(check.fact, side_of(is_seen), price)
    } else if is_seen {
      case.seen.push(check.fact)
    } else {
      case.ruled_out.push(check.fact)
    }

    next = first_ten("{name}, with {check.fact} {is_seen}", case)
    for leader in leaders {
      if leader.predictions.has(check.fact) == is_seen {
        expect_kept(name, leader, leader.cost, next)
      } else if not is_firm {
        expect_kept(name, leader, leader.cost + price, next)
      }
    }

    leaders = next
  }
}

fn main() {
  var rng = random.new(1)
  for variation in 0..4 {
    for (name, shape) in shapes(edit rng, links: 400) {
      var network = draw(edit rng, shape, variation)
      if rng.below(3) == 0 {
        network = with_doubts(edit rng, network, variation: rng.below(4))
      }

      checks = [Checks.anything, :anything, :links, :alarms][rng.below(4)]
      follow(edit rng, "{name} {variation}", network.case(), checks)
    }
  }
}
