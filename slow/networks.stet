// Routes through networks.
import abduce { Model, Report, explain, suggest }
import random
import ../test/models/cases { Case }
import ../test/models/examples { add_crossing, derived_grid, grid }
import ../test/models/facts { names, report, report_each }
import ../test/models/networks { draw, lattice, shapes }
import ./timing { time, time_case }

const end: List<Text> = ["13,13"]

pub fn time_networks() {
  time("a 14 by 14 grid", grid(14), end)
  time_after_answers()
  time("a 30 by 30 grid", grid(30), ["29,29"])
  time_case("a ladder", ladders(1))
  time_case("three ladders", ladders(3))
  time_doubts()

  time_ten_symptoms()
  time("a grid with twelve symptoms", grid(14), places_on_grid(12))
  time_shared_alarms()
  time("a 10 by 10 grid of derived links", derived_grid(10), ["9,9"])
  time("one link in five needs power", powered_grid(), end + ["3,11"])
}

// The true route is the tenth.
fn time_after_answers() {
  model = grid(14)
  truth = explain(model, end).get(9)?.predictions else panic("there are many routes")
  var seen = copy end, ruled_out = List<Text>()
  for _ in 0..5 {
    var search = explain(model, seen, ruled_out)
    check = suggest(search.next_few(10)) else panic("the routes differ")
    if truth.has(check.fact) { seen.push(check.fact) } else { ruled_out.push(check.fact) }
  }

  time("that grid, after five answers", model, seen, ruled_out)
}

// An alarm needs a route along each, and they have 400 links in all.
fn ladders(count: Size) -> Case {
  var case = Case { seen: ["alarm"] }, rng = random.new(1), ends = List<Text>()
  for ladder in 0..count {
    network = draw(edit rng, lattice(2, 400 / count / 3 + 1), variation: 0)
    network.add_to(edit case, prefix: "{ladder}/")
    ends.push("{ladder}/place {network.place_count - 1}")
  }

  case.add_rule(ends, "alarm")
  case
}

fn time_doubts() {
  three: List<Report<Text>> = [
    report("13,13", :seen, 800),
    report("1,1", :ruled_out, 25),
    report("12,13", :ruled_out, 10),
  ]
  time("that grid, with three doubtful reports", grid(14), doubtful: three)

  places: List<Text> = List.filled_by(196, n => "{n / 14},{n % 14}")
  time("and every place ruled out", grid(14), doubtful: three + report_each(places, :ruled_out, 1))
  time_alarms("an alarm on each link", grid(14), end, link => link)
}

fn time_ten_symptoms() {
  var rng = random.new(1)
  for (name, shape) in shapes(edit rng, links: 400) {
    network = draw(edit rng, shape, variation: 0)
    var case = network.case()
    for _ in 0..9 {
      case.seen.push("place {1 + rng.below(network.place_count - 1)}")
    }

    time_case("{name}, with ten symptoms", case)
  }
}

// These include the far corner.
fn places_on_grid(count: Size) -> List<Text> {
  var rng = random.new(1), places = Set.of(end)
  while places.size < count { places.add("{1 + rng.below(13)},{1 + rng.below(13)}") }
  places.keys()
}

fn time_shared_alarms() {
  time_alarms("an alarm for each four neighbors", grid(14), end, link => link / 4)
  time_alarms("and four more places seen", grid(14), places_on_grid(5), link => link / 4)
  time_alarms("an alarm for four links far apart", grid(14), end, link => link % 91)

  var rng = random.new(1)
  (_, shape) = shapes(edit rng, links: 400).first_where(((name, _)) => name == "band")
    else panic("there's a band")
  var band = draw(edit rng, shape, variation: 0)
  band.links.sort_by(link => link.from)
  case = band.case()
  time_alarms("a long main with neighbors' alarms", case.model(), case.seen, link => link / 4)
}

// Each link sets off an alarm, which is doubtfully ruled out.
fn time_alarms(name: Str, take model: Model<Text>, seen: [Text], alarm_of: fn(Int) -> Int) {
  var alarms = Set<Text>()
  for number, link in model.costs.keys() {
    alarms.add("alarm {alarm_of(number)}")
    model.add_rule([link], "alarm {alarm_of(number)}")
  }

  time(name, model, seen, doubtful: report_each(alarms.keys(), :ruled_out, 25))
}

// Each fifth link also needs one of two supplies of its own.
fn powered_grid() -> Model<Text> {
  var model = Model<Text>.new()
  model.add_rule([], "0,0")
  for number, entry in grid(14).costs.entry_list() {
    model.may_assume(entry.key, entry.value)
    var needs: List<Text> = [entry.key]
    if number % 5 == 0 {
      needs.push("power {number}")
      for at, supply in names("{number}/supply", 2) {
        model.may_assume(supply, 5 + 3 * at)
        model.add_rule([supply], "power {number}")
      }
    }

    add_crossing(edit model, entry.key, needs)
  }

  model
}
