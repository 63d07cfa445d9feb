// Runs the package on large models of several shapes, and prints how long each one takes.
import abduce
import ./harness/failures { SolversDisagree, WrongCosts }
import ./harness/searches { leading_answers }
import ./models/cases { Case }
import ./models/large { adder, fault_tree, large_catalog, pipeline, wide_rule }
import ./reference/cut_sets { answers_up_to }

// Finds the ten cheapest explanations, and checks the costs of the first and the last.
fn run(name: Str, case: Case, first: i128, tenth: i128) {
  model = case.model()
  start = Clock.monotonic()
  var search = abduce.explain(model, case.seen, case.ruled_out)
  costs = search.next_few(10).map(found => found.cost)
  Console.print("{name}: {costs} in {Clock.monotonic() - start}")
  if costs.first() != first or costs.get(9) != tenth { fail WrongCosts { name, costs } }
}

// Checks the ten cheapest explanations, and any that tie with them, against the second solver.
fn compare(name: Str, case: Case) {
  answers = leading_answers(case, 10)
  if answers != answers_up_to(case, answers[9].0) { fail SolversDisagree { name } }
  Console.print("{name}: the second solver finds the same {answers.size} explanations")
}

fn main() {
  // These costs can be worked out by hand.
  run("pipeline", pipeline(100_000), first: 50_001, tenth: 50_010)
  run("wide rule", wide_rule(300), first: 300, tenth: 301)
  run("adder", adder(64, spacing: 8), first: 8, tenth: 8)

  // These can't, so a second solver works them out.
  run("catalog", large_catalog(), first: 234, tenth: 235)
  compare("catalog", large_catalog())

  tree = fault_tree(layers: 5, width: 1000, symptoms: 5)
  run("fault tree", tree, first: 122, tenth: 128)
  compare("fault tree", tree)
}
