// Large models in which every report is doubtful, and a few are wrong.
import abduce { Model, explain }
import ../test/models/examples { catalog }
import ../test/models/facts { report, side_of }
import ../test/models/racks { host_count, plain_racks }
import ./helpers { costs_of, first_costs, first_few }

const max_steps = 200_000

fn racks() -> Model<Text> { plain_racks().model() }

test "one stale report doesn't hide a dead rack" {
  reports = List.filled_by(host_count, host => report("down {host}", side_of(host < 39), 25))
  leaders = first_few(explain(racks(), seen: [], doubtful: reports), max_steps)
  expect costs_of(leaders) == [55, 65, 390, 395, 395, 395, 395, 395, 395, 395]
  for at, cause in ["switch 0", "power 0"] {
    expect leaders[at].assumptions == [cause]
    expect leaders[at].set_aside == [report("down 39", :ruled_out, 25)]
  }
}

// The core is behind every symptom, so the bound can spend any stale report's price on it.
test "nor does one in each of twenty dead racks, wherever they are" {
  first = each(0, 180)
  reports = List.filled_by(host_count, host => {
    report("down {host}", side_of(first <= host / 40 < first + 20 and host % 40 < 39), 25)
  })

  expect first_costs(explain(racks(), seen: [], doubtful: reports), max_steps)
    == [1100] + List.filled(9, i128(1110))
}

test "nor do they where each ten racks share a cause too" {
  var model = racks()
  for rack in 0..200 {
    model.may_assume("pod {rack / 10}", 50)
    model.add_rule(["pod {rack / 10}"], "cut {rack}")
  }

  // The first two racks of each pod are dead.
  reports = List.filled_by(
    host_count,
    host => report("down {host}", side_of(host % 400 < 80 and host % 40 < 39), 25),
  )
  expect first_costs(explain(model, seen: [], doubtful: reports), max_steps)
    == [2200] + List.filled(9, i128(2210))
}

test "a newer poll may contradict an older one, on four hosts in each of six racks" {
  older = List.filled_by(host_count, host => report("down {host}", :ruled_out, 10))
  newer = List.filled_by(24, n => report("down {n / 4 * 40 + n % 4}", :seen, 25))
  leaders = first_few(explain(racks(), seen: [], doubtful: older + newer), max_steps)
  expect costs_of(leaders) == [480] + List.filled(9, i128(485))
  expect leaders[0].assumptions == List.filled_by(24, n => "crash {n / 4 * 40 + n % 4}")
  expect leaders[0].set_aside == List.filled_by(24, n => older[n / 4 * 40 + n % 4])
}

test "three causes among 200 are found in spite of 16 wrong reports" {
  (model, reports) = catalog(nth: 20)
  leaders = first_few(explain(model, seen: [], doubtful: reports), max_steps)
  expect costs_of(leaders) == [805, 955, 1002, 1012, 1019, 1039, 1040, 1042, 1049, 1055]
  expect leaders[0].assumptions == ["cause 20", "cause 75", "cause 130"]
  expect leaders[0].set_aside == List.filled_by(16, n => reports[20 * n])
}

test "explanations still come when one report in five is wrong" {
  (model, reports) = catalog(nth: 5)
  expect first_few(explain(model, seen: [], doubtful: reports), max_steps).size == 10
}
