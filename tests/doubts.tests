// Doubtful reports in a garden, where the explanations can be worked out by hand.
import abduce { Explanation, Model, Report, Rule, Suggestion, explain, suggest, suggest_among }
import ../test/models/examples { garden, road_and_roof }
import ../test/models/facts { report }
import ./helpers { summary }

fn explain_all(
  seen: [Text],
  doubtful: [Report<Text>],
  ruled_out: [Text] = [],
) -> List<Explanation<Text>> {
  model = garden()
  explain(model, seen, ruled_out, doubtful).list()
}

test "an explanation may set aside a seen fact or a ruled-out one, at its price" {
  all_found = explain_all(["wet grass"], road_and_roof())
  expect summary(all_found) == ["sprinkler+street cleaning=7", "rain=8", "sprinkler=9"]

  [both, rain, sprinkler] = all_found else panic("there are three")
  expect both.set_aside.is_empty()
  expect rain.set_aside == [report("wet roof", :ruled_out, 3)] and rain.derivation.size == 3
  expect rain.derivation.any(step => step.premises == ["rain"] and step.conclusion == "wet roof")
  expect sprinkler.set_aside == [report("wet road", :seen, 6)] and sprinkler.derivation.size == 1
  expect not sprinkler.predictions.has("wet road")
}

test "a fact with only a doubtful report is worth checking again" {
  leaders = explain_all(["wet grass"], road_and_roof())
  expect suggest_among(leaders, ["wet grass", "wet roof"])
    == Suggestion<Text> { fact: "wet roof", if_seen: [1], if_ruled_out: [0, 2] }
  expect summary(explain_all(["wet grass", "wet roof"], road_and_roof())) == ["rain=8"]
}

test "a fact with a firm report is never suggested, even if it has a doubtful one too" {
  leaders = explain_all(["wet grass"], road_and_roof() + [report("wet grass", :ruled_out, 1)])
  expect suggest_among(leaders, ["wet grass"]) is none
  expect suggest(leaders) is some(check) and check.fact != "wet grass"
}

test "each report counts by itself, and they're listed in the order given" {
  reports = [
    report("wet roof", :seen, 4),
    report("wet roof", :ruled_out, 1),
    report("hail", :seen, 2),
    report("wet roof", :ruled_out, 2),
  ]
  all_found = explain_all(["wet grass"], reports)
  expect summary(all_found) == ["sprinkler=9", "rain=10"]
  expect all_found[0].set_aside == [reports[0], reports[2]]
  expect all_found[1].set_aside == reports[1..]
}

test "a doubtful report that contradicts a firm one is set aside" {
  reports = [report("wet road", :seen, 7), report("wet grass", :ruled_out, 0)]
  all_found = explain_all(["wet grass"], reports, ruled_out: ["wet road"])
  expect summary(all_found) == ["sprinkler=10"] and all_found[0].set_aside == reports
}

test "prices add up exactly, even past the largest Int" {
  reports = [report("rain", :seen, Int.max_value()), report("sprinkler", :seen, Int.max_value())]
  all_found = explain_all([], reports)
  expect summary(all_found)
    == ["sprinkler=9223372036854775810", "rain=9223372036854775812", "=18446744073709551614"]
  expect all_found[0].set_aside == reports[..1] and all_found[1].set_aside == reports[1..]
  expect all_found[2].set_aside == reports
}

test "an explanation still comes when setting its report aside is cheaper, or free" {
  expect summary(explain_all([], [report("wet road", :seen, 0)]))
    == ["=0", "street cleaning=4", "rain=5"]
}

test "a report against what the rules already give is set aside, even by the empty explanation" {
  var model = Model<Text>.new()
  model.add_rule([], "mains")
  model.may_assume("fuse", 4)
  model.add_rule(["mains", "fuse"], "dark")
  reports = [report("dark", :seen, 6), report("mains", :ruled_out, 7)]

  all_found = explain(model, seen: ["mains"], doubtful: reports).list()
  expect summary(all_found) == ["fuse=11", "=13"]
  expect all_found[0].set_aside == reports[1..] and all_found[1].set_aside == reports
  expect all_found[1].derivation == [Rule<Text> { premises: [], conclusion: "mains" }]
}
