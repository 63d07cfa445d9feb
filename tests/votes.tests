// Where the symptoms need some combination of a few states, a search has to choose the combination
// once, and not again for each way of deriving the states.
import abduce { Model, Report, explain }
import ../test/models/facts { names, report, report_each }
import ../test/models/plants { Plant, small_plant, usual_cost }
import ./helpers { first_costs }

const max_steps = 10_000

fn three_states(part_count: Size) -> Plant {
  Plant { state_count: 3, parts_per_state: part_count, stride: part_count, causes_per_part: 2 }
}

fn varied(cause: Int) -> Int { 100 + 379 * cause % 900 }

test "an alarm may take two states out of three" {
  model = three_states(35).with_vote(needed: 2, varied)
  expect first_costs(explain(model, ["alarm"]), max_steps)
    == [21548, 21561] + List.filled(8, i128(21927))
}

test "so may three lights, which each take one of two" {
  var model = three_states(25).model(varied)
  for (first, second, light) in [(0, 1, "red"), (1, 2, "blue"), (0, 2, "green")] {
    for state in [first, second] { model.add_rule(["state {state}"], light) }
  }

  expect first_costs(explain(model, ["red", "blue", "green"]), max_steps)
    == [15409, 15588, 15759] + List.filled(7, i128(15788))
}

test "two of the three may be forbidden together" {
  var model = three_states(25).with_vote(needed: 2, cause => 1 + cause % 2)
  model.forbid(["state 0", "state 1"])
  expect first_costs(explain(model, ["alarm"]), max_steps) == [50, 50] + List.filled(8, i128(51))
}

fn large_plant() -> Model<Text> {
  plant = Plant { state_count: 5, parts_per_state: 4, stride: 4, causes_per_part: 10 }
  plant.with_vote(needed: 3, usual_cost)
}

test "an alarm may take three states out of four, with four parts each" {
  expect first_costs(explain(small_plant(), ["alarm"]), max_steps)
    == [6384, 6385] + List.filled(8, i128(6400))
}

test "each part's light may be doubtfully ruled out" {
  model = small_plant()
  dark = report_each(names("light", 16), :ruled_out, 25)
  expect first_costs(explain(model, ["alarm"], doubtful: dark), max_steps)
    == [6684, 6685] + List.filled(8, i128(6700))

  var search = explain(model, ["alarm"], doubtful: dark)
  expect search.next_few(10).all(found => found.set_aside.size == 12)
}

test "so may an effect of each cause" {
  var model = small_plant()
  for cause in 0..208 { model.add_rule(["cause {cause}"], "drip {cause}") }
  dry = report_each(names("drip", 208), :ruled_out, 25)
  expect first_costs(explain(model, ["alarm"], doubtful: dry), max_steps)
    == [6684, 6685] + List.filled(8, i128(6700))
}

test "the causes may cost about as much as the lights" {
  var model = large_plant()
  for cause in 0..200 { model.may_assume("cause {cause}", 10 + 37 * cause % 90) }
  dark = report_each(names("light", 20), :ruled_out, 25)
  expect first_costs(explain(model, ["alarm"], doubtful: dark), max_steps)
    == [475, 477, 479] + List.filled(7, i128(480))
}

test "one light may be firmly ruled out too" {
  dark = report_each(names("light", 20), :ruled_out, 25)
  expect first_costs(explain(large_plant(), ["alarm"], ["light 0"], doubtful: dark), max_steps)
    == [6762, 6768] + List.filled(8, i128(6778))
}

test "two parts with dark lights may be forbidden together" {
  var model = large_plant()
  model.forbid(["part 0", "part 4"])
  dark = report_each(names("light", 20), :ruled_out, 25)
  expect first_costs(explain(model, ["alarm"], doubtful: dark), max_steps)
    == [6727, 6733] + List.filled(8, i128(6743))
}

test "every part may be in two states" {
  plant = Plant { state_count: 6, parts_per_state: 4, stride: 2, causes_per_part: 17 }
  expect first_costs(explain(plant.with_vote(needed: 3, usual_cost), ["alarm"]), max_steps)
    == [4128, 4144, 4144, 4144, 4144, 4144, 4144, 4156, 4160, 4160]
}

test "every part may be in a forbidden combination" {
  var model = large_plant()
  for part in 0..12 {
    model.forbid(["part {part}", "part {part + 4}", "part {part + 8}"])
  }

  expect first_costs(explain(model, ["alarm"]), max_steps) == [6408] + List.filled(9, i128(6424))
}

test "a state may also be assumed outright, while it shares many parts" {
  plant = Plant { state_count: 6, parts_per_state: 30, stride: 15, causes_per_part: 2 }
  var model = plant.with_vote(needed: 4, usual_cost)
  for at, state in names("state", 6) { model.may_assume(state, 13_500 + 37 * at) }

  dark = report_each(names("light", 90), :ruled_out, 25)
  expect first_costs(explain(model, ["alarm"], doubtful: dark), 10 * max_steps)
    == [50612] + List.filled(9, i128(50733))
}

test "any one state may do, with panel lights that parts of several states share" {
  plant = Plant { state_count: 4, parts_per_state: 16, stride: 16, causes_per_part: 3 }
  var model = plant.with_vote(needed: 1, cause => 1000 + 379 * cause % 50)
  var dark = List<Report<Text>>()
  for panel in 0..32 {
    for stride in [2, 7, 11] {
      model.add_rule(["part {(stride * panel + stride) % 64}"], "panel {panel}")
    }

    dark.push(report("panel {panel}", :ruled_out, 1000 + 379 * panel % 9000))
  }

  expect first_costs(explain(model, ["alarm"], doubtful: dark), max_steps)
    == [95783, 95791, 95791, 95791, 95791, 95791, 95791, 95791, 95799, 95799]
}
