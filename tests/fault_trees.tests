// Tests on models that are too large for brute force.
import abduce { Model, Rule, explain }
import random { Rng }
import ./helpers { first_costs }

const step_limit = 100_000

// A layer, and a column in it. Layer 0 has the causes, and the top layer has the symptoms.
type Event = (Int, Int)

// Each event follows in three ways, from one or two events in the layer below.
fn draw_rules(seed: Int, layers: Int, width: Int) -> List<Rule<Event>> {
  var rng = random.new(seed), rules = List<Rule<Event>>()
  for layer in 0..layers {
    for way in 0..3 * width {
      count = 1 + rng.below(2)
      premises: List<Event> = List.filled_by(count, _ => (layer, rng.below(width)))
      rules.push(Rule { premises, conclusion: (layer + 1, way / 3) })
    }
  }

  rules
}

fn model_from(rules: [Rule<Event>], causes: [(Event, Int)]) -> Model<Event> {
  var model = Model<Event>.new()
  for rule in rules { model.add_rule(rule.premises, rule.conclusion) }
  for (cause, cost) in causes { model.may_assume(cause, cost) }

  model
}

// Costs are no guide here, and a search that only backtracked would get lost in branches where an
// early assumption always turns out to be spare.
test "explanations come quickly when every assumption is free" {
  rules = draw_rules(each(0..5), layers: 5, width: 100)
  causes: List<(Event, Int)> = List.filled_by(100, column => ((0, column), 0))
  seen: List<Event> = List.filled_by(8, column => (5, column))
  expect first_costs(explain(model_from(rules, causes), seen), step_limit, count: 20)
    == List.filled(20, i128(0))
}

test "the order in which a model is written doesn't change the costs that are found" {
  seed = each(0..20)
  var rng = random.new(seed), rules = draw_rules(seed, layers: 3, width: 40)
  var causes: List<(Event, Int)> = List.filled_by(40, column => ((0, column), rng.below(100)))
  seen: List<Event> = List.filled_by(5, column => (3, column))
  expected = first_costs(explain(model_from(rules, causes), seen), step_limit, count: 20)
  expect expected.size == 20

  rng.shuffle(edit rules)
  rng.shuffle(edit causes)
  expect first_costs(explain(model_from(rules, causes), seen.reversed()), step_limit, count: 20)
    == expected
}

data Effort { costs: List<i128> = [], assumptions: List<List<Event>> = [], steps: Size = 0 }

// Searches for five explanations, and gives up after `max_steps` in all.
fn effort_of(model: Model<Event>, seen: [Event], ruled_out: [Event], max_steps: Size) -> Effort {
  var search = explain(model, seen, ruled_out), effort = Effort {}
  while effort.costs.size < 5 and effort.steps < max_steps {
    effort.steps += 1
    match search.next_within(1) {
      :found(found) => {
        effort.costs.push(found.cost)
        effort.assumptions.push(found.assumptions)
      }
      :finished => break
      :paused => {}
    }
  }

  effort
}

// Adds an alarm one layer above an event. It can go off in several ways, which all need the event.
fn add_alarm(edit model: Model<Event>, edit rng: Rng, event: Event) -> Event {
  alarm = (event.0 + 1, event.1)
  for _ in 0..1 + rng.below(3) {
    others: List<Event> = List.filled_by(rng.below(2), _ => (0, rng.below(100)))
    model.add_rule(others + [event], alarm)
  }

  alarm
}

// Forbids the events together, either outright or by what they'd lead to, which is then ruled out.
fn add_conflict(edit model: Model<Event>, edit rng: Rng, events: [Event]) -> List<Event> {
  length = rng.below(3)
  if length == 0 and events.size > 0 {
    model.forbid(events)
    return []
  }

  model.add_rule(events, (-1, 0))
  for at in 0..length { model.add_rule([(-1, at)], (-1, at + 1)) }
  [(-1, length)]
}

// Draws a conflict, and compares it with the same one padded with events that are sure to hold.
// Returns how many explanations were found.
fn compare_with_padded(seed: Int) -> Size {
  var rng = random.new(-1 - seed)
  causes: List<(Event, Int)> = List.filled_by(100, column => ((0, column), 10 + rng.below(90)))
  var plain = model_from(draw_rules(seed, layers: 4, width: 100), causes)

  // Each of these is seen, or is seen through an alarm or two.
  certain: List<Event> = List.filled_by(3, column => (4, column))
  var seen = copy certain
  for edit event in seen {
    for _ in 0..rng.below(3) { event = add_alarm(edit plain, edit rng, event) }
  }

  // The conflict matters, since it's drawn from what the cheapest explanation would have predicted.
  // If it has no other events, the evidence contradicts itself.
  cheapest = explain(plain, seen).first() else panic("nothing is forbidden yet")
  var predicted = cheapest.predictions.keys().filter(event => event.0 < 4)
  rng.shuffle(edit predicted)
  others = predicted.first_items(seed % 3)

  var padded = copy plain
  plain_ruled_out = add_conflict(edit plain, edit rng, others)
  padded_ruled_out = add_conflict(edit padded, edit rng, others + certain[rng.below(3)..])

  expected = effort_of(plain, seen, plain_ruled_out, max_steps: step_limit)
  expect expected.steps < step_limit

  // A different order of rules can cost a few more steps, but trying each derivation costs
  // millions.
  max_steps = 2 * expected.steps + 1000
  effort = effort_of(padded, seen, padded_ruled_out, max_steps)
  expect effort.steps < max_steps and effort.costs == expected.costs
  effort.costs.size
}

test "a conflict is no harder for naming events that the evidence makes certain" {
  counts = List.filled_by(100, seed => compare_with_padded(seed))

  // Some of the conflicts can be avoided, and some can't.
  expect counts.count(count => count == 5) > 50 and counts.count(count => count == 0) > 30
}

// Adds a light, some way above the steps that turn it on. There may be one more way to turn it on,
// which is an ordinary event or a costly bad sensor.
fn add_light(edit model: Model<Event>, edit rng: Rng, steps: [Event], side: Int) -> Event {
  var light: Event = (5, side)
  for step in steps { model.add_rule([step], light) }
  match rng.below(3) {
    0 => model.add_rule([(4, 99 - side)], light)
    1 => model.may_assume(light, 1000)
    else => {}
  }

  for _ in 0..rng.below(3) { light = add_alarm(edit model, edit rng, light) }
  light
}

// Draws two lights, and a conflict between each step behind one and each step behind the other. An
// explanation then does without the first steps or without the second, so two searches that have no
// such conflict say what's right. Returns the costs that were found.
fn compare_with_each_side(seed: Int) -> List<i128> {
  var rng = random.new(-1 - seed)
  causes: List<(Event, Int)> = List.filled_by(100, column => ((0, column), 10 + rng.below(90)))
  var model = model_from(draw_rules(seed, layers: 4, width: 100), causes)
  hot: List<Event> = List.filled_by(1 + seed % 2, column => (4, column))
  cold: List<Event> = List.filled_by(1 + seed % 3, column => (4 - seed % 5 / 3, 50 + column))
  seen = [add_light(edit model, edit rng, hot, 0), add_light(edit model, edit rng, cold, 1)]

  var expected = Map<List<Event>, i128>(), max_steps: Size = 1000
  for steps in [hot, cold] {
    side = effort_of(model, seen, ruled_out: steps, max_steps: step_limit)
    expect side.steps < step_limit
    for at, cost in side.costs { expected[side.assumptions[at]] = cost }

    // There are up to six pairs to settle, but trying each derivation takes millions of steps.
    max_steps += 10 * side.steps
  }

  var ruled_out = List<Event>()
  for first in hot {
    for second in cold {
      ruled_out += add_conflict(edit model, edit rng, [first, second])
    }
  }

  effort = effort_of(model, seen, ruled_out, max_steps)
  expect effort.steps < max_steps
  expect effort.costs == expected.values().sorted().first_items(5)
  effort.costs
}

test "a conflict between steps is little harder than doing without each side of it in turn" {
  answers = List.filled_by(100, seed => compare_with_each_side(seed))

  // The way around is sometimes cheap and sometimes costly, and sometimes there's none.
  expect answers.count(costs => costs.first() is some(cost) and cost < 1000) > 20
  expect answers.count(costs => costs.first() is some(cost) and cost >= 1000) > 20
  expect answers.count(costs => costs.is_empty()) > 10
}
