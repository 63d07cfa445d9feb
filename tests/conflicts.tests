// A search has to settle a conflict once, and not again for each way of deriving the facts in it.
// That goes for what was seen, and for the steps on the way there.
import abduce { Model, explain }
import ../test/models/facts { report, report_each }
import ./helpers { first_costs }

const max_steps = 10_000

// A state takes all of its parts to go wrong, and each of those has two causes.
fn add_state(edit model: Model<Text>, state: Str, part_count: Size, unit_cost: Int = 1) {
  parts: List<Text> = List.filled_by(part_count, n => "part {n} of {state}")
  model.add_rule(parts, state)
  for part in parts {
    for n in 1..=2 {
      model.may_assume("cause {n} of {part}", n * unit_cost)
      model.add_rule(["cause {n} of {part}"], part)
    }
  }
}

fn model_with(symptoms: [Text]) -> Model<Text> {
  var model = Model<Text>.new()
  for symptom in symptoms { add_state(edit model, symptom, part_count: 12) }

  model
}

test "two symptoms that are forbidden together have no explanations" {
  var model = model_with(["hot", "cold"])
  model.forbid(["hot", "cold"])
  expect first_costs(explain(model, ["hot", "cold"]), max_steps).is_empty()
}

test "nor do two that lead to something that was ruled out" {
  var model = model_with(["hot", "wet"])
  model.add_rule(["hot", "wet"], "steam")
  expect first_costs(explain(model, ["hot", "wet"], ruled_out: ["steam"]), max_steps).is_empty()
}

test "nor do two alarms for states that are forbidden together" {
  var model = model_with(["hot", "cold"])
  model.add_rule(["hot"], "red light")
  model.add_rule(["cold"], "blue light")
  model.forbid(["hot", "cold"])
  expect first_costs(explain(model, ["red light", "blue light"]), max_steps).is_empty()
}

test "a state that's forbidden with a symptom gives way to a rare cause" {
  var model = model_with(["hot", "cold"])
  model.add_rule(["cold"], "blue light")
  model.may_assume("bad sensor", 100)
  model.add_rule(["bad sensor"], "blue light")
  model.forbid(["hot", "cold"])
  expect first_costs(explain(model, ["hot", "blue light"]), max_steps, count: 5)
    == [112, 113, 113, 113, 113]
}

test "so does one of two causes that are forbidden with a symptom" {
  var model = model_with(["hot"])
  for symptom in ["wet", "loud"] {
    for (kind, cost) in [("common", 10), ("rare", 100)] {
      model.may_assume("{kind} cause of {symptom}", cost)
      model.add_rule(["{kind} cause of {symptom}"], symptom)
    }
  }

  model.forbid(["hot", "common cause of wet", "common cause of loud"])
  expect first_costs(explain(model, ["hot", "wet", "loud"]), max_steps, count: 5)
    == [122, 122, 123, 123, 123]
}

// Each light comes from a state, or else from a bad sensor.
fn lights(part_count: Size) -> Model<Text> {
  var model = Model<Text>.new()
  for (state, light) in [("hot", "red"), ("cold", "blue")] {
    add_state(edit model, state, part_count)
    model.add_rule([state], light)
    model.may_assume("bad {light} sensor", 100)
    model.add_rule(["bad {light} sensor"], light)
  }

  model
}

test "if the states behind two lights are forbidden together, a sensor is bad" {
  var model = lights(2)
  model.forbid(["hot", "cold"])
  expect first_costs(explain(model, ["red", "blue"]), max_steps)
    == [102, 102, 103, 103, 103, 103, 104, 104, 200]
}

test "that's found without trying each way to derive the states" {
  var model = lights(25)
  model.forbid(["hot", "cold"])
  expect first_costs(explain(model, ["red", "blue"]), max_steps)
    == [125, 125, 126, 126, 126, 126, 126, 126, 126, 126]

  var search = explain(model, ["red", "blue"])
  leaders = search.next_few(2).map(found => Set.of(found.assumptions))
  for (sensor, state) in [("bad red sensor", "cold"), ("bad blue sensor", "hot")] {
    var expected = Set<Text>.of(List.filled_by(25, n => "cause 1 of part {n} of {state}"))
    expected.add(sensor)
    expect leaders.has(expected)
  }
}

test "so it is if the states lead to something that was ruled out" {
  var model = lights(25)
  model.add_rule(["hot", "cold"], "crack")
  model.add_rule(["crack"], "leak")
  expect first_costs(explain(model, ["red", "blue"], ruled_out: ["leak"]), max_steps)
    == [125, 125, 126, 126, 126, 126, 126, 126, 126, 126]
}

test "or to something that was doubtfully ruled out, whether that's worth its price or not" {
  var model = lights(25)
  model.add_rule(["hot", "cold"], "crack")
  model.add_rule(["crack"], "leak")
  (price, expected) = each((1000, [125, 125, 126, 126, 126]), (40, [90, 91, 91, 91, 91]))
  no_leak = report("leak", :ruled_out, price)
  expect first_costs(explain(model, ["red", "blue"], doubtful: [no_leak]), max_steps, count: 5)
    == expected.map(cost => i128(cost))
}

test "of two doubtful lights whose states are forbidden together, one is set aside" {
  var model = lights(25)
  model.forbid(["hot", "cold"])
  both = report_each(["red", "blue"], :seen, 60)
  expect first_costs(explain(model, [], doubtful: both), max_steps, count: 5)
    == [85, 85, 86, 86, 86]
}

// Each light comes from either of two states. Only dry and wet can hold together.
fn four_states(dry_and_wet_cost: Int) -> Model<Text> {
  var model = model_with(["hot", "cold"])
  for state in ["dry", "wet"] { add_state(edit model, state, 12, dry_and_wet_cost) }
  for state in ["hot", "dry"] { model.add_rule([state], "red") }
  for state in ["cold", "wet"] { model.add_rule([state], "blue") }
  model.forbid(["hot", "cold"])
  model.forbid(["hot", "wet"])
  model.forbid(["dry", "cold"])
  model
}

test "if every pair of states is forbidden, the search finishes with no explanations" {
  var model = four_states(dry_and_wet_cost: 1)
  model.forbid(["dry", "wet"])
  expect first_costs(explain(model, ["red", "blue"]), max_steps).is_empty()
}

test "if one costly pair is allowed, it explains the lights" {
  expect first_costs(explain(four_states(dry_and_wet_cost: 10), ["red", "blue"]), max_steps)
    == [240, 250, 250, 250, 250, 250, 250, 250, 250, 250]
}
