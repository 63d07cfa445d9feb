// Draws models with about 200 causes, whose symptoms need some combination of a few states. The
// first ten explanations have to come in time, at the costs that are worked out state by state.
import random { Rng }
import ./harness/searches { check_costs }
import ./models/cases { Case }
import ./models/gates { Gates, draw_gates }
import ./reference/combinations { combined_costs }
import ./reference/sums { all_of, one_of }

// With `close` costs, no way of deriving a state is much dearer than another.
type Costs = varied | close | tied

fn draw_cost(edit rng: Rng, costs: Costs) -> Int {
  match costs {
    :varied => 100 + rng.below(900)
    :close => 1000 + rng.below(50)
    :tied => 1 + rng.below(2)
  }
}

// Adds a tree of rules with causes at its foot, and returns the ten lowest costs of its
// top. Its layers take all of their parts and any one of them, by turns, and have these widths.
// allow(may-not-terminate): each call has one layer fewer.
fn add_tree(
  edit case: Case,
  edit rng: Rng,
  top: Str,
  widths: [Size],
  takes_all: Bool,
  costs: Costs,
) -> List<Int> {
  width = widths.first() else {
    cost = draw_cost(edit rng, costs)
    case.may_assume(top, cost)
    return [cost]
  }

  parts: List<Text> = List.filled_by(width, n => "{top}/{n}")
  below = parts.map(part => add_tree(edit case, edit rng, part, widths[1..], not takes_all, costs))
  if takes_all {
    case.add_rule(parts, top)
    return all_of(below)
  }

  for part in parts { case.add_rule([part], top) }
  one_of(below)
}

fn check(edit rng: Rng, gates: Gates, widths: [Size], costs: Costs) {
  var case = Case {}
  states = List.filled_by(gates.state_count, state => {
    add_tree(edit case, edit rng, "state {state}", widths, takes_all: true, costs)
  })

  gates.add_to(edit case)
  check_costs("{gates.name}, {widths}, {costs}", case, combined_costs(gates, states))
}

fn main() {
  var rng = random.new(1)
  layouts: List<List<Size>> = [[35, 2], [20, 3], [8, 8], [4, 16], [2, 30], [8, 2, 2, 2]]
  for widths in layouts {
    for costs in Costs.all {
      for gates in draw_gates(edit rng) { check(edit rng, gates, widths, costs) }
    }
  }
}
