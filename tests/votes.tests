// Where the symptoms need some combination of a few states, a search has to choose the combination
// once, and not again for each way of deriving the states.
import abduce { Model, Report, explain }
import ../test/models/facts { names, report, report_each }
import ./helpers { first_costs }

const max_steps = 10_000

// Each of the states A, B and C takes all of its parts, and each part has two causes.
fn three_states(part_count: Size, cost_of: fn(Int) -> Int) -> Model<Text> {
  var model = Model<Text>.new()
  for cause in 0..6 * part_count {
    model.may_assume("cause {cause}", cost_of(cause))
    model.add_rule(["cause {cause}"], "part {cause / 2}")
  }

  for at, state in ["A", "B", "C"] {
    model.add_rule(List.filled_by(part_count, n => "part {at * part_count + n}"), state)
  }

  model
}

fn varied(cause: Int) -> Int { 100 + 379 * cause % 900 }

fn add_vote(edit model: Model<Text>) {
  for (first, second) in [("A", "B"), ("A", "C"), ("B", "C")] {
    model.add_rule([first, second], "alarm")
  }
}

test "an alarm may take two states out of three" {
  var model = three_states(35, varied)
  add_vote(edit model)
  expect first_costs(explain(model, ["alarm"]), max_steps)
    == [21548, 21561] + List.filled(8, i128(21927))
}

test "so may three lights, which each take one of two" {
  var model = three_states(25, varied)
  for (first, second, light) in [("A", "B", "red"), ("B", "C", "blue"), ("A", "C", "green")] {
    for state in [first, second] { model.add_rule([state], light) }
  }

  expect first_costs(explain(model, ["red", "blue", "green"]), max_steps)
    == [15409, 15588, 15759] + List.filled(7, i128(15788))
}

test "two of the three may be forbidden together" {
  var model = three_states(25, cause => 1 + cause % 2)
  add_vote(edit model)
  model.forbid(["A", "B"])
  expect first_costs(explain(model, ["alarm"]), max_steps) == [50, 50] + List.filled(8, i128(51))
}

// The alarm takes three states. Each state takes four parts, and each part gives a light. With a
// stride below four, neighboring states share parts.
fn plant(state_count: Size, stride: Size, causes_per_part: Size) -> Model<Text> {
  var model = Model<Text>.new()
  parts = names("part", state_count * stride)
  for at, cause in names("cause", parts.size * causes_per_part) {
    model.may_assume(cause, 500 + 379 * at % 500)
    model.add_rule([cause], parts[at / causes_per_part])
  }

  for at, part in parts { model.add_rule([part], "light {at}") }

  states = names("state", state_count)
  for at, state in states {
    model.add_rule(List.filled_by(4, n => parts[(at * stride + n) % parts.size]), state)
    for second in 0..at {
      for first in 0..second {
        model.add_rule([states[first], states[second], state], "alarm")
      }
    }
  }

  model
}

fn small_plant() -> Model<Text> { plant(state_count: 4, stride: 4, causes_per_part: 13) }
fn large_plant() -> Model<Text> { plant(state_count: 5, stride: 4, causes_per_part: 10) }

test "an alarm may take three states out of four, with four parts each" {
  expect first_costs(explain(small_plant(), ["alarm"]), max_steps)
    == [6384, 6385] + List.filled(8, i128(6400))
}

test "each part's light may be doubtfully ruled out" {
  model = small_plant()
  dark = report_each(names("light", 16), :ruled_out, 25)
  expect first_costs(explain(model, ["alarm"], doubtful: dark), max_steps)
    == [6684, 6685] + List.filled(8, i128(6700))

  var search = explain(model, ["alarm"], doubtful: dark)
  expect search.next_few(10).all(found => found.set_aside.size == 12)
}

test "a vote's contenders carry on from those that were given" {
  model = small_plant()
  var search = explain(model, ["alarm"], doubtful: report_each(names("light", 16), :ruled_out, 25))
  expect search.contenders(margin: 1, count: 10).map(found => found.cost) == [6684, 6685]
  expect search.contenders(margin: 0, count: 3).map(found => found.cost) == [6700, 6700, 6700]
}

test "so may an effect of each cause" {
  var model = small_plant()
  for cause in 0..208 { model.add_rule(["cause {cause}"], "drip {cause}") }
  expect first_costs(
    explain(model, ["alarm"], doubtful: report_each(names("drip", 208), :ruled_out, 25)),
    max_steps,
  ) == [6684, 6685] + List.filled(8, i128(6700))
}

test "the causes may cost about as much as the lights" {
  var model = large_plant()
  for cause in 0..200 { model.may_assume("cause {cause}", 10 + 37 * cause % 90) }
  expect first_costs(
    explain(model, ["alarm"], doubtful: report_each(names("light", 20), :ruled_out, 25)),
    max_steps,
  ) == [475, 477, 479] + List.filled(7, i128(480))
}

test "one light may be firmly ruled out too" {
  expect first_costs(
    explain(large_plant(), ["alarm"], ["light 0"], report_each(names("light", 20), :ruled_out, 25)),
    max_steps,
  ) == [6762, 6768] + List.filled(8, i128(6778))
}

test "two parts with dark lights may be forbidden together" {
  var model = large_plant()
  model.forbid(["part 0", "part 4"])
  expect first_costs(
    explain(model, ["alarm"], doubtful: report_each(names("light", 20), :ruled_out, 25)),
    max_steps,
  ) == [6727, 6733] + List.filled(8, i128(6743))
}

test "every part may be in two states" {
  expect first_costs(
    explain(plant(state_count: 6, stride: 2, causes_per_part: 17), ["alarm"]),
    max_steps,
  ) == [4128, 4144, 4144, 4144, 4144, 4144, 4144, 4156, 4160, 4160]
}

test "every part may be in a forbidden combination" {
  var model = large_plant()
  for part in 0..12 {
    model.forbid(["part {part}", "part {part + 4}", "part {part + 8}"])
  }

  expect first_costs(explain(model, ["alarm"]), max_steps) == [6408] + List.filled(9, i128(6424))
}

test "a state may also be assumed outright, while it shares many parts" {
  var model = Model<Text>.new()
  for cause in 0..180 {
    model.may_assume("cause {cause}", 500 + 379 * cause % 500)
    model.add_rule(["cause {cause}"], "part {cause / 2}")
  }

  for part in 0..90 { model.add_rule(["part {part}"], "light {part}") }

  // The alarm takes all of the six states but two.
  states = names("state", 6)
  for at, state in states {
    model.may_assume(state, 13_500 + 37 * at)
    model.add_rule(List.filled_by(30, n => "part {(15 * at + n) % 90}"), state)
    for other in states[..at] {
      model.add_rule(states.filter(needed => needed != state and needed != other), "alarm")
    }
  }

  expect first_costs(
    explain(model, ["alarm"], doubtful: report_each(names("light", 90), :ruled_out, 25)),
    10 * max_steps,
  ) == [50612] + List.filled(9, i128(50733))
}

test "any one state may do, with panel lights that parts of several states share" {
  var model = Model<Text>.new()
  for cause in 0..192 {
    model.may_assume("cause {cause}", 1000 + 379 * cause % 50)
    model.add_rule(["cause {cause}"], "part {cause / 3}")
  }

  for state in 0..4 {
    model.add_rule(names("part", 64)[16 * state..16 * state + 16], "state {state}")
    model.add_rule(["state {state}"], "alarm")
  }

  var dark = List<Report<Text>>()
  for panel in 0..32 {
    for stride in [2, 7, 11] {
      model.add_rule(["part {(stride * panel + stride) % 64}"], "panel {panel}")
    }

    dark.push(report("panel {panel}", :ruled_out, 1000 + 379 * panel % 9000))
  }

  expect first_costs(explain(model, ["alarm"], doubtful: dark), max_steps)
    == [95783, 95791, 95791, 95791, 95791, 95791, 95791, 95791, 95799, 95799]
}
