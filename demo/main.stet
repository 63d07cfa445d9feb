// Finds out why a car won't start. Each round lists the leading explanations and makes the check
// that's suggested, until only one is left or no check can tell them apart.
import abduce { Explanation, Model }

type Fact =
  | lights_left_on
  | broken_belt
  | bad_starter
  | blown_fuse
  | empty_tank
  | flat_battery
  | no_start
  | no_lights
  | engine_silent
  | radio_dead
  | belt_loose
  | gauge_on_empty

const easy_checks: List<Fact> = [:radio_dead, :gauge_on_empty, :engine_silent, :belt_loose]

// What the mechanic will find if asked to look. A real tool would ask its user.
const true_of_this_car: List<Fact> = [:radio_dead, :engine_silent, :belt_loose]

fn car_model() -> Model<Fact> {
  var model = Model<Fact>.new()
  model.may_assume(:lights_left_on, 4)
  model.may_assume(:broken_belt, 7)
  model.may_assume(:bad_starter, 6)
  model.may_assume(:blown_fuse, 3)
  model.may_assume(:empty_tank, 2)

  model.add_rule([:lights_left_on], :flat_battery)
  model.add_rule([:broken_belt], :flat_battery)
  model.add_rule([:broken_belt], :belt_loose)
  model.add_rule([:flat_battery], :engine_silent)
  model.add_rule([:flat_battery], :no_lights)
  model.add_rule([:flat_battery], :radio_dead)
  model.add_rule([:bad_starter], :engine_silent)
  model.add_rule([:engine_silent], :no_start)
  model.add_rule([:blown_fuse], :no_lights)
  model.add_rule([:empty_tank], :no_start)
  model.add_rule([:empty_tank], :gauge_on_empty)

  // Lights with a blown fuse can't have been on all night.
  model.forbid([:lights_left_on, :blown_fuse])
  model
}

fn describe(facts: [Fact]) -> Text { facts.map(fact => fact.name.replace("_", " ")).join(" + ") }

fn print_derivation(found: Explanation<Fact>) {
  Console.print("Because")
  for step in found.derivation {
    Console.print("  {describe(step.premises)} -> {describe([step.conclusion])}")
  }
}

fn main() {
  model = car_model()
  var seen: List<Fact> = [:no_start, :no_lights], ruled_out = List<Fact>()
  loop {
    var search = abduce.explain(model, seen, ruled_out)
    leaders = search.next_few(4)
    Console.print("Seen: {describe(seen)}")
    for leader in leaders {
      Console.print("  cost {leader.cost}: {describe(leader.assumptions)}")
    }

    check = abduce.suggest_among(leaders, easy_checks) else {
      if leaders.first() is some(best) { print_derivation(best) }
      return
    }

    is_true = true_of_this_car.has(check.fact)
    Console.print("Check: {describe([check.fact])}? {if is_true { "Yes" } else { "No" }}")
    if is_true { seen.push(check.fact) } else { ruled_out.push(check.fact) }
  }
}
