// Where the symptoms need some combination of a few states, a search has to choose the combination
// once, and not again for each way of deriving the states.
import abduce { Model, explain }

const max_steps = 10_000

// Returns the costs of the first ten explanations, or of fewer if the search gets stuck.
fn first_costs(model: Model<Text>, seen: [Text]) -> List<i128> {
  var search = explain(model, seen), costs = List<i128>()
  while costs.size < 10 and search.next_within(max_steps) is :found(found) {
    costs.push(found.cost)
  }

  costs
}

// Each of the states A, B and C takes all of its parts, and each part has two causes.
fn three_states(part_count: Size, cost_of: fn(Int) -> Int) -> Model<Text> {
  var model = Model<Text>.new()
  for cause in 0..6 * part_count {
    model.may_assume("cause {cause}", cost_of(cause))
    model.add_rule(["cause {cause}"], "part {cause / 2}")
  }

  for at, state in ["A", "B", "C"] {
    model.add_rule(List.filled_by(part_count, n => "part {at * part_count + n}"), state)
  }

  model
}

fn varied(cause: Int) -> Int { 100 + 379 * cause % 900 }

fn add_vote(edit model: Model<Text>) {
  for (first, second) in [("A", "B"), ("A", "C"), ("B", "C")] {
    model.add_rule([first, second], "alarm")
  }
}

test "an alarm may take two states out of three" {
  var model = three_states(35, varied)
  add_vote(edit model)
  expect first_costs(model, ["alarm"]) == [21548, 21561] + List.filled(8, i128(21927))
}

test "so may three lights, which each take one of two" {
  var model = three_states(25, varied)
  for (first, second, light) in [("A", "B", "red"), ("B", "C", "blue"), ("A", "C", "green")] {
    for state in [first, second] { model.add_rule([state], light) }
  }

  expect first_costs(model, ["red", "blue", "green"])
    == [15409, 15588, 15759] + List.filled(7, i128(15788))
}

test "two of the three may be forbidden together" {
  var model = three_states(25, cause => 1 + cause % 2)
  add_vote(edit model)
  model.forbid(["A", "B"])
  expect first_costs(model, ["alarm"]) == [50, 50] + List.filled(8, i128(51))
}
