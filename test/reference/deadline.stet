// Runs a search against the time that NOTES.md promises.
import abduce { Explanation }
import unix { Process }
import ./cases { Case }

data TooSlow { name: Text }
data WrongCosts { name: Text, expected: List<Int> }

const max_seconds = 10

// Returns the first ten explanations, or as many as there are. Fails if they don't come in time.
pub fn first_ten(name: Str, case: Case) -> List<Explanation<Text>> {
  model = case.model()
  start = cpu_millis()
  var search = abduce.explain(model, case.seen, case.ruled_out, case.doubtful)
  var leaders = List<Explanation<Text>>()
  while leaders.size < 10 {
    match search.next_within(100) {
      :found(found) => leaders.push(found)
      :finished => break
      :paused => {}
    }

    if cpu_millis() - start > 1000 * max_seconds { fail TooSlow { name } }
  }

  Console.print("{name}: {leaders.map(found => found.cost)} in {cpu_millis() - start} ms")
  leaders
}

// The same, but they have to have these costs too.
pub fn check_costs(name: Str, case: Case, expected: [Int]) {
  if first_ten(name, case).map(found => Int(found.cost)) != expected {
    fail WrongCosts { name, expected }
  }
}

// This is processor time, so a busy machine doesn't add to it.
fn cpu_millis() -> Int { Process.read_clock(:thread) / 1_000_000 }
