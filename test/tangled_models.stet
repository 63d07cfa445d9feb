// Compares the package with a second solver, on tangled models that are too large for brute force.
import random { Rng }
import ./harness/failures { SolversDisagree, TooFewRivals }
import ./harness/searches { leading_answers }
import ./models/cases { Case }
import ./reference/cut_sets { answers_up_to }

const width = 40
const top_layer = 3

fn draw(edit rng: Rng, count: Size, layer: Int) -> List<Text> {
  List.filled_by(count, _ => "{layer}/{rng.below(width)}")
}

fn draw_anywhere(edit rng: Rng, count: Size) -> List<Text> {
  List.filled_by(count, _ => "{rng.below(top_layer + 1)}/{rng.below(width)}")
}

// A fault tree, with some rules that lead anywhere, some assumable facts above the bottom layer,
// and conflicts in every layer.
fn tangled_case(seed: Int, unit_cost: Int) -> Case {
  var case = Case {}, rng = random.new(seed)
  for column in 0..width {
    case.may_assume("0/{column}", unit_cost / 3 + rng.below(unit_cost))
    for layer in 0..top_layer {
      for _ in 0..3 {
        count = 1 + rng.below(2)
        case.add_rule(draw(edit rng, count, layer), "{layer + 1}/{column}")
      }
    }
  }

  for conclusion in draw_anywhere(edit rng, 6) {
    case.add_rule(draw_anywhere(edit rng, 2), conclusion)
  }

  for fact in draw_anywhere(edit rng, 8) { case.may_assume(fact, unit_cost + rng.below(unit_cost)) }
  for _ in 0..seed % 4 * 15 { case.forbid(draw_anywhere(edit rng, 2)) }

  seen = draw(edit rng, 2 + seed % 7 / 2, top_layer)
  Case { ..case, seen, ruled_out: draw(edit rng, seed % 2, top_layer) }
}

fn main() {
  var contested = 0
  for seed in 0..120 {
    unit_cost = [3, 10, 100][seed % 3]
    case = tangled_case(seed, unit_cost)

    // The second solver's time grows steeply with the cost that it has to search up to.
    ceiling = 3 * unit_cost
    answers = leading_answers(case, 10).filter(((cost, _)) => cost <= ceiling)
    if answers != answers_up_to(case, answers.get(9)?.0 else ceiling) {
      fail SolversDisagree { name: "seed {seed}" }
    }

    if answers.size >= 10 { contested += 1 }
  }

  // The comparison would show little if the models had few explanations under the ceiling.
  Console.print("{contested} models had at least ten explanations to compare")
  if contested < 60 { fail TooFewRivals { contested } }
}
