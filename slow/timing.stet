// Times the first ten explanations of a model, and gives up after a while.
import abduce { Model, Report, explain }
import ../test/harness/searches { cpu_micros }
import ../test/models/cases { Case }

const max_seconds = 90

pub fn time(
  name: Str,
  model: Model<Text>,
  seen: [Text] = [],
  ruled_out: [Text] = [],
  doubtful: [Report<Text>] = [],
) {
  start = cpu_micros()
  var search = explain(model, seen, ruled_out, doubtful), count = 0
  while count < 10 and cpu_micros() - start < 1_000_000 * max_seconds {
    match search.next_within(100) {
      :found(_) => count += 1
      :finished => break
      :paused => {}
    }
  }

  Log.line("{name}: {count} in {(F64(cpu_micros() - start) / 1e6).to_fixed(3)} s")
}

pub fn time_case(name: Str, case: Case) {
  time(name, case.model(), case.seen, case.ruled_out, case.doubtful)
}
