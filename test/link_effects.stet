// Draws networks of about 400 links with effects that hang off those links, and rules the effects
// out. The first ten routes have to come in time, and cost what they would if the links themselves
// were dearer or gone.
import random { Rng }
import ./harness/searches { check_costs }
import ./models/cases { Case }
import ./models/networks { Network, draw, shapes, with_doubts }
import ./reference/routes { first_ten_costs }

type Effect = alarm | three_alarms | alarm_and_light | powered_alarm | flow

// Adds effects that hold just when a route has this link, and returns them.
fn add_effects(edit case: Case, effect: Effect, number: Size, ends: [Size]) -> List<Text> {
  link: Text = "link {number}"
  alarm: Text = "alarm {number}"
  match effect {
    :alarm => {
      case.add_rule([link], alarm)
      [alarm]
    }
    :three_alarms => {
      alarms: List<Text> = List.filled_by(3, n => "{alarm}/{n}")
      for one in alarms { case.add_rule([link], one) }
      alarms
    }
    :alarm_and_light => {
      case.add_rule([link], alarm)
      case.add_rule([alarm], "light {number}")
      [alarm, "light {number}"]
    }
    :powered_alarm => {
      case.add_rule(["power", link], alarm)
      [alarm]
    }
    :flow => {
      for end in ends { case.add_rule(["place {end}", link], "flow {number}") }
      ["flow {number}"]
    }
  }
}

// The report on an effect is firm for some of the links, and doubtful for the rest.
fn check(edit rng: Rng, name: Str, network: Network, effect: Effect, percent_firm: Int) {
  var case = network.case(), plain = Network { ..network, links: [] }
  case.add_rule([], "power")
  for number, link in network.links {
    effects = add_effects(edit case, effect, number, [link.from, link.to])
    if rng.below(100) < percent_firm {
      case.ruled_out.extend(effects)
      continue
    }

    var dearer = link
    for fact in effects {
      price = rng.below(100)
      case.doubt(fact, :ruled_out, price)
      dearer.cost += price
    }

    plain.links.push(dearer)
  }

  check_costs("{name}, {effect}, {percent_firm}% firm", case, first_ten_costs(plain))
}

fn main() {
  var rng = random.new(1)
  for effect in Effect.all {
    for (name, shape) in shapes(edit rng, links: 400) {
      var network = draw(edit rng, shape, variation: rng.below(4))
      if rng.below(3) == 0 {
        network = with_doubts(edit rng, network, variation: rng.below(4))
      }

      check(edit rng, name, network, effect, percent_firm: [0, 0, 1, 10][rng.below(4)])
    }
  }
}
