// Asking for the explanations that are within a margin of the first. brute_force.tests compares
// those on drawn models too.
import abduce { Explanation, Model, Report, Suggestion, explain, suggest, suggest_among }
import random
import ../shorthand { model_of }
import ../test/models/examples { catalog, garden, grid, pigeonholes, road_and_roof }
import ../test/models/facts { names, report, report_each, side_of }
import ../test/models/plants { small_plant }
import ../test/models/racks { host_count, plain_racks }
import ./helpers { costs_of, summary }

fn contenders_of(
  seen: [Text],
  doubtful: [Report<Text>],
  margin: Int,
  count: Size = 10,
) -> List<Explanation<Text>> {
  model = garden()
  var search = explain(model, seen, doubtful: doubtful)
  search.contenders(margin, count)
}

test "contenders are within the margin of the first, counting the reports that they set aside" {
  margin = each(0..=2)
  all_found: List<Text> = ["sprinkler+street cleaning=7", "rain=8", "sprinkler=9"]
  expect summary(contenders_of(["wet grass"], road_and_roof(), margin)) == all_found[..margin + 1]
}

test "there are no more contenders than the count" {
  expect summary(contenders_of(["wet grass"], road_and_roof(), margin: 100, count: 2))
    == ["sprinkler+street cleaning=7", "rain=8"]
  expect contenders_of(["wet grass"], road_and_roof(), margin: 100, count: 0).is_empty()
}

test "contenders start at the cheapest explanation that hasn't been given" {
  model = garden()
  var search = explain(model, seen: ["wet grass"], doubtful: road_and_roof())
  expect search.next()?.cost == 7
  expect summary(search.contenders(margin: 1, count: 10)) == ["rain=8", "sprinkler=9"]
  expect search.contenders(margin: 1, count: 10).is_empty()
}

test "contenders can be the leaders for a suggestion" {
  expect suggest(contenders_of(["wet grass"], road_and_roof(), margin: 1))
    == Suggestion<Text> { fact: "wet roof", if_seen: [1], if_ruled_out: [0] }
  expect suggest(contenders_of(["wet grass"], road_and_roof(), margin: 0)) is none
}

test "a search with no explanations has no contenders" {
  model = garden()
  var search = explain(model, seen: ["wet roof"], ruled_out: ["wet road"])
  expect search.contenders(margin: 100, count: 10).is_empty()
}

test "a margin is exact, even past the largest Int" {
  reports = [report("rain", :seen, Int.max_value()), report("sprinkler", :seen, Int.max_value())]
  all_found: List<Text> = [
    "sprinkler=9223372036854775810", "rain=9223372036854775812", "=18446744073709551614",
  ]
  expect summary(contenders_of([], reports, margin: 9223372036854775803)) == all_found[..2]
  expect summary(contenders_of([], reports, margin: 9223372036854775804)) == all_found
  expect summary(contenders_of([], reports, margin: Int.max_value())) == all_found
}

test "contenders that tie come in the usual order" {
  var model = Model<Text>.new()
  for (cause, cost) in [("fuse", 4), ("bulb", 4), ("switch", 4), ("wiring", 5)] {
    model.may_assume(cause, cost)
    model.add_rule([cause], "dark")
  }

  (count, size) = each((10, 3), (2, 2))
  var search = explain(model, seen: ["dark"]), usual = explain(model, seen: ["dark"])
  tied = search.contenders(margin: 0, count: count)
  expect costs_of(tied) == List.filled(size, i128(4))
  expect tied == usual.next_few(size)
}

test "an explanation that's beyond the margin is left for a later call" {
  model = model_of("a=1 b=2 c=4 d=5 e=7 a>s b>s c>s d>s e>s")
  var search = explain(model, seen: ['s'])
  expect costs_of(search.contenders(margin: 1, count: 10)) == [1, 2]
  expect costs_of(search.contenders(margin: 2, count: 10)) == [4, 5]
  expect search.next()?.cost == 7
}

test "contenders don't wait for a hopeless search beyond the margin" {
  var (model, symptoms) = pigeonholes()
  model.may_assume("loft", 4)
  model.add_rule(["loft"], "all housed")
  model.add_rule(symptoms, "all housed")

  // The holes would cost 15, which is just out.
  var search = explain(model, seen: ["all housed"])
  expect search.contenders(margin: 10, count: 10).map(found => found.assumptions) == [["loft"]]
  expect search.next_within(100) is :paused
}

test "a vote's contenders carry on from those that were given" {
  model = small_plant()
  var search = explain(model, ["alarm"], doubtful: report_each(names("light", 16), :ruled_out, 25))
  expect costs_of(search.contenders(margin: 1, count: 10)) == [6684, 6685]
  expect costs_of(search.contenders(margin: 0, count: 3)) == [6700, 6700, 6700]
}

test "a network's contenders carry on from those that were given" {
  model = grid(14)
  var search = explain(model, ["13,13"])
  expect costs_of(search.contenders(margin: 15, count: 10)) == [752, 758, 767]
  expect costs_of(search.contenders(margin: 6, count: 10)) == [770, 773, 776]
  expect search.next()?.cost == 782
}

test "a dead rack has few contenders, until the margin reaches the crowd behind them" {
  (margin, size) = each((60, 2), (335, 3), (340, 10))
  model = plain_racks().model()
  reports = List.filled_by(host_count, host => report("down {host}", side_of(host < 39), 25))
  var search = explain(model, seen: [], doubtful: reports)
  costs: List<i128> = [55, 65, 390, 395, 395, 395, 395, 395, 395, 395]
  expect costs_of(search.contenders(margin, count: 10)) == costs[..size]
}

// Each answer is doubtful, so it removes no explanation. It only moves some further behind.
test "checking until the contenders suggest nothing comes to an end, with one left" {
  (model, all_reports) = catalog(nth: 20)
  effects = all_reports.map(known => known.fact)
  causes: List<Text> = ["cause 20", "cause 75", "cause 130"]
  truth = explain(model, seen: causes).first() else panic("they may be assumed")

  // At first there are reports on a third of the effects. One answer in ten is wrong.
  seed = each(0..20)
  var rng = random.new(seed), reports = all_reports.filter(_ => rng.below(3) == 0)
  for _ in 0..60 {
    var search = explain(model, seen: [], doubtful: reports)
    leaders = search.contenders(margin: 80, count: 8)
    check = suggest_among(leaders, effects) else {
      // In one trial, the only report on an effect of cause 130 is on one that cause 75 gives too.
      expect leaders.size == 1
      expect leaders[0].assumptions == causes.first_items(if seed == 16 { 2 } else { 3 })
      return
    }

    reports.push(
      report(check.fact, side_of(truth.predictions.has(check.fact) != (rng.below(10) == 0)), 40)
    )
  }

  panic("there was still something to check")
}
