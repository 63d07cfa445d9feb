// A route through a network has an assumption for each of its links.
import abduce { Model, Report, explain, suggest }
import ../test/models/examples { derived_grid, grid }
import ../test/models/facts { report }
import ./helpers { first_costs }

const max_steps = 200_000

test "each route across a small grid is an explanation" {
  model = grid(3)
  expect first_costs(explain(model, ["2,2"]), max_steps, count: 13)
    == [113, 119, 146, 185, 188, 191, 228, 248, 248, 288, 325, 383]
  expect explain(model, ["2,2"]).first()?.assumptions
    == ["0,0 to 1,0", "1,0 to 1,1", "1,1 to 1,2", "1,2 to 2,2"]
}

test "the cheapest routes across a large grid come without trying the rest" {
  expect first_costs(explain(grid(14), ["13,13"]), max_steps)
    == [752, 758, 767, 770, 773, 776, 782, 785, 785, 788]
}

test "they go around places that were ruled out" {
  expect first_costs(explain(grid(14), ["13,13"], ruled_out: ["1,1", "12,13"]), max_steps)
    == [815, 830, 833, 848, 851, 857, 863, 863, 866, 866]
}

test "a route may pass a place that's doubtfully ruled out, and there may be no route at all" {
  model = grid(14)
  reports: List<Report<Text>> = [
    report("13,13", :seen, 800),
    report("1,1", :ruled_out, 25),
    report("12,13", :ruled_out, 10),
  ]

  var search = explain(model, seen: [], doubtful: reports)
  leaders = search.next_few(10)
  expect leaders.map(found => found.cost) == [787, 793, 795, 800, 802, 805, 807, 808, 810, 811]
  expect leaders[3].assumptions.is_empty()
}

test "a price that two places bring about together isn't found again for each route" {
  var model = grid(14)
  model.add_rule(["11,13", "12,13"], "alarm")
  price = each(200, 1000)
  no_alarm = report("alarm", :ruled_out, price)

  // These leave no way to the end but through both places.
  closed: List<Text> = ["12,12", "13,12"]
  expected = first_costs(explain(model, ["13,13"], closed), max_steps)
  expect first_costs(explain(model, ["13,13"], closed, doubtful: [no_alarm]), max_steps)
    == expected.map(cost => cost + price)
}

test "an alarm on each link may be doubtfully ruled out" {
  var model = grid(14)
  links = model.costs.keys()
  for link in links { model.add_rule([link], "alarm {link}") }
  quiet = links.map(link => report("alarm {link}", :ruled_out, 25))
  expect first_costs(explain(model, ["13,13"], doubtful: quiet), max_steps)
    == [1402, 1408, 1417, 1420, 1423, 1426, 1432, 1435, 1435, 1438]
}

test "an alarm may need two separate pipes" {
  var model = Model<Text>.new()
  for pipe in 0..2 {
    model.add_rule([], "{pipe}/0")
    for n in 60 * pipe..60 * pipe + 60 {
      hop = n % 60 / 2
      model.may_assume("link {n}", 100 + 379 * n % 900)
      model.add_rule(["{pipe}/{hop}", "link {n}"], "{pipe}/{hop + 1}")
    }
  }

  model.add_rule(["0/30", "1/30"], "alarm")
  expect first_costs(explain(model, ["alarm"]), max_steps) == [18314] + List.filled(9, i128(18693))
}

test "the place that's suggested may be seen" {
  model = grid(14)
  var search = explain(model, ["13,13"])
  expect suggest(search.next_few(10))?.fact == "1,0"
  expect first_costs(explain(model, ["13,13", "1,0"]), max_steps)
    == [752, 767, 770, 775, 782, 785, 788, 790, 793, 797]
}

test "so may four places, with a fifth ruled out" {
  seen: List<Text> = ["13,13", "0,1", "0,2", "4,5", "7,10"]
  expect first_costs(explain(grid(14), seen, ruled_out: ["1,0"]), max_steps)
    == [781, 785, 807, 811, 811, 815, 829, 832, 832, 833]
}

test "a place on the way may be doubtfully seen" {
  model = grid(14)
  on_the_way = report("1,0", :seen, 25)
  expect first_costs(explain(model, ["13,13"], doubtful: [on_the_way]), max_steps)
    == [752, 767, 770, 775, 782, 783, 785, 788, 790, 793]
  expect explain(model, ["13,13"], doubtful: [on_the_way]).get(5)?.set_aside == [on_the_way]
}

// That's slow on a large grid, but splitting on places as if they were states is far slower.
test "a small grid's links may be derived from other causes" {
  expect first_costs(explain(derived_grid(7), ["6,6"]), max_steps)
    == first_costs(explain(grid(7), ["6,6"]), max_steps)
}
