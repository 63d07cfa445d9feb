// Doubtful reports in a garden, where the explanations can be worked out by hand.
import abduce { Explanation, Model, Report, Rule, Suggestion, explain, suggest, suggest_among }
import ../test/models/facts { report }

fn garden() -> Model<Text> {
  var model = Model<Text>.new()
  model.may_assume("rain", 5)
  model.may_assume("sprinkler", 3)
  model.may_assume("street cleaning", 4)
  for effect in ["wet grass", "wet road", "wet roof"] { model.add_rule(["rain"], effect) }
  model.add_rule(["sprinkler"], "wet grass")
  model.add_rule(["street cleaning"], "wet road")
  model.forbid(["rain", "sprinkler"])
  model
}

fn explain_all(
  seen: [Text],
  doubtful: [Report<Text>],
  ruled_out: [Text] = [],
) -> List<Explanation<Text>> {
  model = garden()
  explain(model, seen, ruled_out, doubtful).list()
}

// Lists each explanation's assumptions and cost, as in "rain=5".
fn summary(all_found: [Explanation<Text>]) -> List<Text> {
  all_found.map(found => "{found.assumptions.join("+")}={found.cost}")
}

fn road_and_roof() -> List<Report<Text>> {
  [report("wet road", :seen, 6), report("wet roof", :ruled_out, 3)]
}

test "an explanation may set aside a seen fact or a ruled-out one, at its price" {
  all_found = explain_all(["wet grass"], road_and_roof())
  expect summary(all_found) == ["sprinkler+street cleaning=7", "rain=8", "sprinkler=9"]

  [both, rain, sprinkler] = all_found else panic("there are three")
  expect both.set_aside.is_empty()
  expect rain.set_aside == [report("wet roof", :ruled_out, 3)] and rain.derivation.size == 3
  expect rain.derivation.any(step => step.premises == ["rain"] and step.conclusion == "wet roof")
  expect sprinkler.set_aside == [report("wet road", :seen, 6)] and sprinkler.derivation.size == 1
  expect not sprinkler.predictions.has("wet road")
}

test "a fact with only a doubtful report is worth checking again" {
  leaders = explain_all(["wet grass"], road_and_roof())
  expect suggest_among(leaders, ["wet grass", "wet roof"])
    == Suggestion<Text> { fact: "wet roof", if_seen: [1], if_ruled_out: [0, 2] }
  expect summary(explain_all(["wet grass", "wet roof"], road_and_roof())) == ["rain=8"]
}

test "a fact with a firm report is never suggested, even if it has a doubtful one too" {
  leaders = explain_all(["wet grass"], road_and_roof() + [report("wet grass", :ruled_out, 1)])
  expect suggest_among(leaders, ["wet grass"]) is none
  expect suggest(leaders) is some(check) and check.fact != "wet grass"
}

test "each report counts by itself, and they're listed in the order given" {
  reports = [
    report("wet roof", :seen, 4),
    report("wet roof", :ruled_out, 1),
    report("hail", :seen, 2),
    report("wet roof", :ruled_out, 2),
  ]
  all_found = explain_all(["wet grass"], reports)
  expect summary(all_found) == ["sprinkler=9", "rain=10"]
  expect all_found[0].set_aside == [reports[0], reports[2]]
  expect all_found[1].set_aside == reports[1..]
}

test "a doubtful report that contradicts a firm one is set aside" {
  reports = [report("wet road", :seen, 7), report("wet grass", :ruled_out, 0)]
  all_found = explain_all(["wet grass"], reports, ruled_out: ["wet road"])
  expect summary(all_found) == ["sprinkler=10"] and all_found[0].set_aside == reports
}

test "prices add up exactly, even past the largest Int" {
  reports = [report("rain", :seen, Int.max_value()), report("sprinkler", :seen, Int.max_value())]
  all_found = explain_all([], reports)
  expect summary(all_found)
    == ["sprinkler=9223372036854775810", "rain=9223372036854775812", "=18446744073709551614"]
  expect all_found[0].set_aside == reports[..1] and all_found[1].set_aside == reports[1..]
  expect all_found[2].set_aside == reports
}

test "an explanation still comes when setting its report aside is cheaper, or free" {
  expect summary(explain_all([], [report("wet road", :seen, 0)]))
    == ["=0", "street cleaning=4", "rain=5"]
}

test "a report against what the rules already give is set aside, even by the empty explanation" {
  var model = Model<Text>.new()
  model.add_rule([], "mains")
  model.may_assume("fuse", 4)
  model.add_rule(["mains", "fuse"], "dark")
  reports = [report("dark", :seen, 6), report("mains", :ruled_out, 7)]

  all_found = explain(model, seen: ["mains"], doubtful: reports).list()
  expect summary(all_found) == ["fuse=11", "=13"]
  expect all_found[0].set_aside == reports[1..] and all_found[1].set_aside == reports
  expect all_found[1].derivation == [Rule<Text> { premises: [], conclusion: "mains" }]
}

fn contenders_of(
  seen: [Text],
  doubtful: [Report<Text>],
  margin: Int,
  count: Size = 10,
) -> List<Explanation<Text>> {
  model = garden()
  var search = explain(model, seen, doubtful: doubtful)
  search.contenders(margin, count)
}

test "contenders are within the margin of the first, counting the reports that they set aside" {
  margin = each(0..=2)
  all_found: List<Text> = ["sprinkler+street cleaning=7", "rain=8", "sprinkler=9"]
  expect summary(contenders_of(["wet grass"], road_and_roof(), margin)) == all_found[..margin + 1]
}

test "there are no more contenders than the count" {
  expect summary(contenders_of(["wet grass"], road_and_roof(), margin: 100, count: 2))
    == ["sprinkler+street cleaning=7", "rain=8"]
  expect contenders_of(["wet grass"], road_and_roof(), margin: 100, count: 0).is_empty()
}

test "contenders start at the cheapest explanation that hasn't been given" {
  model = garden()
  var search = explain(model, seen: ["wet grass"], doubtful: road_and_roof())
  expect search.next()?.cost == 7
  expect summary(search.contenders(margin: 1, count: 10)) == ["rain=8", "sprinkler=9"]
  expect search.contenders(margin: 1, count: 10).is_empty()
}

test "contenders can be the leaders for a suggestion" {
  expect suggest(contenders_of(["wet grass"], road_and_roof(), margin: 1))
    == Suggestion<Text> { fact: "wet roof", if_seen: [1], if_ruled_out: [0] }
  expect suggest(contenders_of(["wet grass"], road_and_roof(), margin: 0)) is none
}

test "a search with no explanations has no contenders" {
  model = garden()
  var search = explain(model, seen: ["wet roof"], ruled_out: ["wet road"])
  expect search.contenders(margin: 100, count: 10).is_empty()
}

test "a margin is exact, even past the largest Int" {
  reports = [report("rain", :seen, Int.max_value()), report("sprinkler", :seen, Int.max_value())]
  all_found: List<Text> = [
    "sprinkler=9223372036854775810", "rain=9223372036854775812", "=18446744073709551614",
  ]
  expect summary(contenders_of([], reports, margin: 9223372036854775803)) == all_found[..2]
  expect summary(contenders_of([], reports, margin: 9223372036854775804)) == all_found
  expect summary(contenders_of([], reports, margin: Int.max_value())) == all_found
}
