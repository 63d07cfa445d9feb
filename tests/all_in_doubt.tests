// Large models in which every report is doubtful, and a few are wrong.
import abduce { Model, Report, explain, suggest_among }
import random
import ../test/models/facts { report, side_of }
import ../test/models/racks { host_count, plain_racks }
import ./helpers { costs_of, first_costs, first_few }

const max_steps = 200_000

fn racks() -> Model<Text> { plain_racks().model() }

test "one stale report doesn't hide a dead rack" {
  reports = List.filled_by(host_count, host => report("down {host}", side_of(host < 39), 25))
  leaders = first_few(explain(racks(), seen: [], doubtful: reports), max_steps)
  expect costs_of(leaders) == [55, 65, 390, 395, 395, 395, 395, 395, 395, 395]
  for at, cause in ["switch 0", "power 0"] {
    expect leaders[at].assumptions == [cause]
    expect leaders[at].set_aside == [report("down 39", :ruled_out, 25)]
  }
}

// The core is behind every symptom, so the bound can spend any stale report's price on it.
test "nor does one in each of twenty dead racks, wherever they are" {
  first = each(0, 180)
  reports = List.filled_by(host_count, host => {
    report("down {host}", side_of(first <= host / 40 < first + 20 and host % 40 < 39), 25)
  })

  expect first_costs(explain(racks(), seen: [], doubtful: reports), max_steps)
    == [1100] + List.filled(9, i128(1110))
}

test "nor do they where each ten racks share a cause too" {
  var model = racks()
  for rack in 0..200 {
    model.may_assume("pod {rack / 10}", 50)
    model.add_rule(["pod {rack / 10}"], "cut {rack}")
  }

  // The first two racks of each pod are dead.
  reports = List.filled_by(
    host_count,
    host => report("down {host}", side_of(host % 400 < 80 and host % 40 < 39), 25),
  )
  expect first_costs(explain(model, seen: [], doubtful: reports), max_steps)
    == [2200] + List.filled(9, i128(2210))
}

test "a newer poll may contradict an older one, on four hosts in each of six racks" {
  older = List.filled_by(host_count, host => report("down {host}", :ruled_out, 10))
  newer = List.filled_by(24, n => report("down {n / 4 * 40 + n % 4}", :seen, 25))
  leaders = first_few(explain(racks(), seen: [], doubtful: older + newer), max_steps)
  expect costs_of(leaders) == [480] + List.filled(9, i128(485))
  expect leaders[0].assumptions == List.filled_by(24, n => "crash {n / 4 * 40 + n % 4}")
  expect leaders[0].set_aside == List.filled_by(24, n => older[n / 4 * 40 + n % 4])
}

test "a dead rack has few contenders, until the margin reaches the crowd behind them" {
  (margin, size) = each((60, 2), (335, 3), (340, 10))
  model = racks()
  reports = List.filled_by(host_count, host => report("down {host}", side_of(host < 39), 25))
  var search = explain(model, seen: [], doubtful: reports)
  costs: List<i128> = [55, 65, 390, 395, 395, 395, 395, 395, 395, 395]
  expect search.contenders(margin, count: 10).map(found => found.cost) == costs[..size]
}

// Three of 200 causes are present. Each effect has a report, and every nth of those is wrong.
fn catalog(nth: Int) -> (Model<Text>, List<Report<Text>>) {
  var model = Model<Text>.new(), present = Set<Int>()
  for c in 0..200 {
    model.may_assume("cause {c}", 10 + 37 * c % 90)
    for j in 0..10 {
      effect = (c * c + 17 * c * j + 31 * j * j) % 307
      model.add_rule(["cause {c}"], "effect {effect}")
      if c is 20 | 75 | 130 { present.add(effect) }
    }
  }

  (
    model,
    List.filled_by(307, n => report("effect {n}", side_of(present.has(n) != (n % nth == 0)), 40)),
  )
}

test "three causes among 200 are found in spite of 16 wrong reports" {
  (model, reports) = catalog(nth: 20)
  leaders = first_few(explain(model, seen: [], doubtful: reports), max_steps)
  expect costs_of(leaders) == [805, 955, 1002, 1012, 1019, 1039, 1040, 1042, 1049, 1055]
  expect leaders[0].assumptions == ["cause 20", "cause 75", "cause 130"]
  expect leaders[0].set_aside == List.filled_by(16, n => reports[20 * n])
}

test "explanations still come when one report in five is wrong" {
  (model, reports) = catalog(nth: 5)
  expect first_few(explain(model, seen: [], doubtful: reports), max_steps).size == 10
}

// Each answer is doubtful, so it removes no explanation. It only moves some further behind.
test "checking until the contenders suggest nothing comes to an end, with one left" {
  (model, all_reports) = catalog(nth: 20)
  effects = all_reports.map(known => known.fact)
  causes: List<Text> = ["cause 20", "cause 75", "cause 130"]
  truth = explain(model, seen: causes).first() else panic("they may be assumed")

  // At first there are reports on a third of the effects. One answer in ten is wrong.
  seed = each(0..20)
  var rng = random.new(seed), reports = all_reports.filter(_ => rng.below(3) == 0)
  for _ in 0..60 {
    var search = explain(model, seen: [], doubtful: reports)
    leaders = search.contenders(margin: 80, count: 8)
    check = suggest_among(leaders, effects) else {
      // In one trial, the only report on an effect of cause 130 is on one that cause 75 gives too.
      expect leaders.size == 1
      expect leaders[0].assumptions == causes.first_items(if seed == 16 { 2 } else { 3 })
      return
    }

    reports.push(
      report(check.fact, side_of(truth.predictions.has(check.fact) != (rng.below(10) == 0)), 40)
    )
  }

  panic("there was still something to check")
}
