// Tests on models that are too large for brute force.
import abduce { Model, Rule, explain }
import random

// A layer, and a place in it. Layer 0 has the causes, and the top layer has the symptoms.
type Event = (Int, Int)

// Each event follows in three ways, from one or two events in the layer below.
fn draw_rules(seed: Int, layers: Int, width: Int) -> List<Rule<Event>> {
  var rng = random.new(seed), rules = List<Rule<Event>>()
  for layer in 0..layers {
    for way in 0..3 * width {
      count = 1 + rng.below(2)
      premises: List<Event> = List.filled_by(count, _ => (layer, rng.below(width)))
      rules.push(Rule { premises, conclusion: (layer + 1, way / 3) })
    }
  }

  rules
}

fn first_costs(rules: [Rule<Event>], causes: [(Event, Int)], seen: [Event]) -> List<i128> {
  var model = Model<Event>.new()
  for rule in rules { model.add_rule(rule.premises, rule.conclusion) }
  for (cause, cost) in causes { model.may_assume(cause, cost) }

  var search = explain(model, seen)
  search.next_few(20).map(found => found.cost)
}

// Costs are no guide here, and a search that only backtracked would get lost in branches where an
// early assumption always turns out to be spare.
test "explanations come quickly when every assumption is free" {
  rules = draw_rules(each(0..5), layers: 5, width: 100)
  causes: List<(Event, Int)> = List.filled_by(100, place => ((0, place), 0))
  seen: List<Event> = List.filled_by(8, place => (5, place))
  expect first_costs(rules, causes, seen) == List.filled(20, i128(0))
}

test "the order in which a model is written doesn't change the costs that are found" {
  seed = each(0..20)
  var rng = random.new(seed), rules = draw_rules(seed, layers: 3, width: 40)
  var causes: List<(Event, Int)> = List.filled_by(40, place => ((0, place), rng.below(100)))
  seen: List<Event> = List.filled_by(5, place => (3, place))
  expected = first_costs(rules, causes, seen)
  expect expected.size == 20

  rng.shuffle(edit rules)
  rng.shuffle(edit causes)
  expect first_costs(rules, causes, seen.reversed()) == expected
}
