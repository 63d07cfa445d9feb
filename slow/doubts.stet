// Racks of hosts, and catalogs of causes that overlap, mostly with every report in doubt.
import abduce { explain }
import random
import ../test/models/cases { Case }
import ../test/models/examples { catalog }
import ../test/models/facts { names, report, report_each, side_of }
import ../test/models/large { large_catalog }
import ../test/models/racks { host_count, hosts_per_rack, plain_racks }
import ./timing { time, time_case }

pub fn time_racks() {
  model = plain_racks().model()
  for dead in [1, 100, 200] {
    reports = List.filled_by(host_count, host => {
      is_stale = host % hosts_per_rack == 0
      report("down {host}", side_of(host / hosts_per_rack < dead and not is_stale), 25)
    })

    time("{dead} racks dead, with a stale report in each", model, doubtful: reports)
  }

  older = report_each(names("down", host_count), :ruled_out, 10)
  newer = List.filled_by(24, n => report("down {n / 4 * hosts_per_rack + n % 4}", :seen, 25))
  time("two polls", model, doubtful: older + newer)

  var rng = random.new(1)
  scattered = names("down", host_count).map(fact => report(fact, side_of(rng.below(5) < 2), 5))
  time("about 3,200 hosts set aside", model, doubtful: scattered)
}

pub fn time_catalogs() {
  time_case("2,000 causes", large_catalog())
  time_case("2,000 causes in doubt", large_catalog_in_doubt())
  for (nth, price) in [(20, 40), (5, 40), (4, 40), (3, 40), (7, 1000), (5, 1000)] {
    (model, reports) = catalog(nth, price: price)
    time("one report in {nth} wrong, at {price}", model, doubtful: reports)
  }

  for count in [30, 40, 50] {
    (model, reports) = catalog(nth: none, List.filled_by(count, cause => Int(cause)))
    time("{count} causes present", model, doubtful: reports)
  }

  (model, reports) = catalog(nth: none, List.filled_by(35, cause => Int(cause)))
  seen = reports.filter(known => known.side is :seen).map(known => known.fact)
  time("35 causes present, firmly seen", model, seen)
}

// Each effect has a report, and one in a hundred is wrong.
fn large_catalog_in_doubt() -> Case {
  var case = Case { ..large_catalog(), seen: [], ruled_out: [] }
  truth = explain(case.model(), seen: names("cause", 5)).first() else panic("they may be assumed")
  for n, effect in names("effect", 5000) {
    case.doubt(effect, side_of(truth.predictions.has(effect) != (n % 100 == 0)), 40)
  }

  case
}
