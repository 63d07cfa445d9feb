// Runs the package on a case, for a script to check.
import abduce { Explanation }
import unix { Process }
import ../models/cases { Answer, Case }
import ./failures { TooSlow, WrongCosts }

// NOTES.md promises this time.
const max_seconds = 10

// Returns the first ten explanations, or as many as there are. Fails if they don't come in time.
pub fn first_ten(name: Str, case: Case) -> List<Explanation<Text>> {
  model = case.model()
  start = cpu_micros()
  var search = abduce.explain(model, case.seen, case.ruled_out, case.doubtful)
  var leaders = List<Explanation<Text>>()
  while leaders.size < 10 {
    match search.next_within(100) {
      :found(found) => leaders.push(found)
      :finished => break
      :paused => {}
    }

    check_time(name, start)
  }

  Console.print("{name}: {leaders.map(found => found.cost)} in {(cpu_micros() - start) / 1000} ms")
  leaders
}

// The same, but they have to have these costs too.
pub fn check_costs(name: Str, case: Case, expected: [Int]) {
  costs = first_ten(name, case).map(found => found.cost)
  if costs != expected.map(cost => i128(cost)) { fail WrongCosts { name, costs } }
}

// Returns the package's first `count` explanations and any that tie with the last, sorted.
pub fn leading_answers(case: Case, count: Size) -> List<Answer> {
  model = case.model()
  var answers = List<Answer>()
  for found in abduce.explain(model, case.seen, case.ruled_out, case.doubtful) {
    if answers.size >= count and found.cost > answers[count - 1].0 { break }
    answers.push((Int(found.cost), found.assumptions.sorted()))
  }

  answers.sorted()
}

// Fails if the time is up for a search that began when `cpu_micros` gave `start`.
pub fn check_time(name: Str, start: Int) {
  if cpu_micros() - start > 1_000_000 * max_seconds { fail TooSlow { name } }
}

// This is processor time, so a busy machine doesn't add to it.
pub fn cpu_micros() -> Int { Process.read_clock(:thread) / 1000 }
