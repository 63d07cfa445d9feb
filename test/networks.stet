// Draws networks of about 400 links in several shapes. The first ten routes through each have to
// come in time, and have to be those that a solver for networks finds.
import random
import ./harness/failures { SolversDisagree }
import ./harness/searches { first_ten }
import ./models/cases { Answer }
import ./models/networks { Network, draw, shapes, with_doubts }
import ./reference/routes { routes_up_to }

fn check(name: Str, network: Network) {
  answers: List<Answer> =
    first_ten(name, network.case()).map(found => (Int(found.cost), found.assumptions.sorted()))
  expected = routes_up_to(network, answers.get(9)?.0 else Int.max_value())
  if answers.map(answer => answer.0) != expected.first_items(10).map(route => route.0)
      or not Set.of(expected).has_all(Set.of(answers))
      or Set.of(answers).size != answers.size {
    fail SolversDisagree { name }
  }
}

fn main() {
  for seed in 0..8 {
    var rng = random.new(seed), doubts_rng = random.new(-1 - seed)
    for (name, shape) in shapes(edit rng, links: 400) {
      network = draw(edit rng, shape, variation: seed % 4)
      check("{name} {seed}", network)
      check("{name} {seed} in doubt", with_doubts(edit doubts_rng, network, variation: seed / 2))
    }
  }
}
