// Draws two or three separate networks, with about 400 links in all, and one alarm that needs a
// route through each of them, or through two out of three. The first ten explanations have to come
// in time, at the costs that are worked out from each network's own.
import random { Rng }
import ./harness/searches { check_costs }
import ./models/cases { Case }
import ./models/gates { Gates, vote }
import ./models/networks { draw, shapes, with_doubts }
import ./reference/combinations { combined_costs }
import ./reference/routes { first_ten_costs }
import ./reference/sums { one_of }

fn check(edit rng: Rng, gates: Gates, first_shape: Size) {
  var case = Case {}, names = List<Text>(), states = List<List<Int>>()
  is_mixed = rng.below(2) == 0
  for state in 0..gates.state_count {
    choices = shapes(edit rng, links: 400 / gates.state_count)
    (name, shape) = choices[if is_mixed and state > 0 { rng.below(6) } else { first_shape }]
    var network = draw(edit rng, shape, variation: rng.below(4))
    if rng.below(3) == 0 {
      variation = rng.below(2)
      network = with_doubts(edit rng, network, variation)
      network.price_of_none = none
    }

    network.add_to(edit case, prefix: "{state}/")
    case.add_rule(["{state}/place {network.place_count - 1}"], "state {state}")
    names.push(name)
    states.push(first_ten_costs(network))
  }

  gates.add_to(edit case)
  costs = combined_costs(gates, states)
  check_costs("{gates.name} of {names}", case, costs)

  // Now neither route is sure to be needed.
  sensor: List<Int> = [10_000]
  case.may_assume("bad sensor", sensor[0])
  case.add_rule(["bad sensor"], case.seen[0])
  check_costs("the same, or a bad sensor", case, one_of([costs, sensor]))
}

fn main() {
  var rng = random.new(1)
  for gates in [vote(2, 2), vote(3, 3), vote(2, 3)] {
    for shape in 0..12 { check(edit rng, gates, shape % 6) }
  }
}
