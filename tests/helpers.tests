// Takes the first few explanations from a search that could get stuck, and sums them up.
import abduce { Explanation, Search, explain }
import ../shorthand { model_of }

// The search had given this many explanations when it ran out of steps.
data Stuck { found: Size }

// Returns fewer than `count` only if there are no more. Each has to come within `max_steps`.
pub fn first_few<Fact: Key + Copy + Owned>(
  take search: Search<Fact>,
  max_steps: Size,
  count: Size = 10,
) -> List<Explanation<Fact>> {
  var leaders = List<Explanation<Fact>>()
  while leaders.size < count {
    match search.next_within(max_steps) {
      :found(found) => leaders.push(found)
      :finished => break
      :paused => fail Stuck { found: leaders.size }
    }
  }

  leaders
}

pub fn first_costs<Fact: Key + Copy + Owned>(
  take search: Search<Fact>,
  max_steps: Size,
  count: Size = 10,
) -> List<i128> {
  costs_of(first_few(search, max_steps, count))
}

pub fn costs_of<Fact: Key + Copy + Owned>(leaders: [Explanation<Fact>]) -> List<i128> {
  leaders.map(found => found.cost)
}

// Lists each explanation's assumptions and cost, as in "rain=5".
pub fn summary(all_found: [Explanation<Text>]) -> List<Text> {
  all_found.map(found => "{found.assumptions.join("+")}={found.cost}")
}

test "a search that's stuck isn't taken for one that has finished" {
  model = model_of("a=1 b=2 a>s b>s")
  expect first_costs(explain(model, ['s']), max_steps: 100) == [1, 2]
  expect first_costs(explain(model, ['s']), max_steps: 1) fails Stuck { found: 0 }
}
