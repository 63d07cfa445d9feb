// Times the contenders of a vote and of a network. They have no step limit, so only the clock can
// tell that they come in time.
import abduce { Search, explain }
import ./harness/failures { WrongCosts }
import ./harness/searches { check_time, cpu_micros }
import ./models/examples { grid }
import ./models/facts { names, report_each }
import ./models/plants { small_plant }

fn check(name: Str, edit search: Search<Text>, margin: Int, count: Size, expected: [i128]) {
  costs = search.contenders(margin, count).map(found => found.cost)
  if costs != expected { fail WrongCosts { name, costs } }
}

fn check_vote() {
  model = small_plant()
  start = cpu_micros()
  var search = explain(model, ["alarm"], doubtful: report_each(names("light", 16), :ruled_out, 25))
  check("vote", edit search, margin: 1, count: 10, [6684, 6685])
  check("vote", edit search, margin: 0, count: 3, [6700, 6700, 6700])
  check_time("vote", start)
}

fn check_network() {
  model = grid(14)
  start = cpu_micros()
  var search = explain(model, ["13,13"])
  check("grid", edit search, margin: 15, count: 10, [752, 758, 767])
  check("grid", edit search, margin: 6, count: 10, [770, 773, 776])
  check("grid", edit search, margin: 0, count: 1, [782])
  check_time("grid", start)
}

fn main() {
  check_vote()
  check_network()
}
