// A caller's mistake has to stop the call that makes it, and not spoil the answers later.
import abduce { Cost, Model, Report, explain }
import sim
import tasks

// Returns whether a change to a new model panics.
fn is_refused(change: concurrent fn(edit Model<Text>)) -> Bool {
  sim.allow_panics(1)
  tasks.isolated(() => {
    var model = Model<Text>.new()
    change(edit model)
    false
  }) catch tasks.StopReport { reason: :panic, .. } {
    true
  }
}

test "a negative cost is refused, and any other is accepted" {
  cost = each(Int.min_value(), -1, 0, 1, Int.max_value())
  expect is_refused((edit model) => model.may_assume("rain", cost)) == (cost < 0)
  expect (Cost.of(cost) is none) == (cost < 0)
}

test "an empty forbidden combination is refused, and a single fact isn't" {
  size = each(0..3)
  facts: List<Text> = List.filled_by(size, n => "fact {n}")
  expect is_refused((edit model) => model.forbid(facts)) == (size == 0)
}

test "a negative price is refused, and any other is accepted" {
  price = each(Int.min_value(), -1, 0, 1, Int.max_value())
  expect is_refused((edit model) => {
    _ = explain(model, seen: [], doubtful: [Report<Text> { fact: "rain", side: :seen, price }])
  }) == (price < 0)
}

test "a negative margin is refused, whatever the count, and any other is accepted" {
  margin = each(Int.min_value(), -1, 0, 1, Int.max_value())
  count = each(0, 10)
  expect is_refused((edit model) => {
    var search = explain(model, seen: [])
    _ = search.contenders(margin, count)
  }) == (margin < 0)
}
