// What was seen holds however it's explained. So a search has to settle a conflict that involves it
// once, and not again for each way of deriving it.
import abduce { Model, explain }

const max_steps = 10_000

// Returns the costs of the first five explanations, or none if the search gets stuck.
fn first_costs(model: Model<Text>, seen: [Text], ruled_out: [Text] = []) -> List<i128>? {
  var search = explain(model, seen, ruled_out), costs = List<i128>()
  while costs.size < 5 {
    match search.next_within(max_steps) {
      :found(found) => costs.push(found.cost)
      :finished => break
      :paused => return none
    }
  }

  costs
}

// Each symptom takes 12 things to go wrong, and each of those has two causes.
fn model_with(symptoms: [Text]) -> Model<Text> {
  var model = Model<Text>.new()
  for symptom in symptoms {
    parts: List<Text> = List.filled_by(12, n => "part {n} of {symptom}")
    model.add_rule(parts, symptom)
    for part in parts {
      for cost in 1..=2 {
        model.may_assume("cause {cost} of {part}", cost)
        model.add_rule(["cause {cost} of {part}"], part)
      }
    }
  }

  model
}

test "two symptoms that are forbidden together have no explanations" {
  var model = model_with(["hot", "cold"])
  model.forbid(["hot", "cold"])
  expect first_costs(model, ["hot", "cold"]) == List<i128>()
}

test "nor do two that lead to something that was ruled out" {
  var model = model_with(["hot", "wet"])
  model.add_rule(["hot", "wet"], "steam")
  expect first_costs(model, ["hot", "wet"], ruled_out: ["steam"]) == List<i128>()
}

test "nor do two alarms for states that are forbidden together" {
  var model = model_with(["hot", "cold"])
  model.add_rule(["hot"], "red light")
  model.add_rule(["cold"], "blue light")
  model.forbid(["hot", "cold"])
  expect first_costs(model, ["red light", "blue light"]) == List<i128>()
}

test "a state that's forbidden with a symptom gives way to a rare cause" {
  var model = model_with(["hot", "cold"])
  model.add_rule(["cold"], "blue light")
  model.may_assume("bad sensor", 100)
  model.add_rule(["bad sensor"], "blue light")
  model.forbid(["hot", "cold"])
  expect first_costs(model, ["hot", "blue light"]) == [112, 113, 113, 113, 113]
}

test "so does one of two causes that are forbidden with a symptom" {
  var model = model_with(["hot"])
  for symptom in ["wet", "loud"] {
    for (kind, cost) in [("common", 10), ("rare", 100)] {
      model.may_assume("{kind} cause of {symptom}", cost)
      model.add_rule(["{kind} cause of {symptom}"], symptom)
    }
  }

  model.forbid(["hot", "common cause of wet", "common cause of loud"])
  expect first_costs(model, ["hot", "wet", "loud"]) == [122, 122, 123, 123, 123]
}
