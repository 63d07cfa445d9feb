// Draws large models with a doubtful report on every symptom, some of them wrong. The first ten
// explanations have to come in time, and the first can't cost more than the true causes do.
import random { Rng }
import ./harness/failures { WrongCosts }
import ./harness/searches { first_ten }
import ./models/cases { Case }
import ./models/facts { side_of }

// A case, and what the causes that are really present would cost as its explanation.
data Drawn { case: Case = Case {}, true_cost: Int = 0 }

fn Drawn.add_cause(edit self, cause: Str, cost: Int, is_present: Bool) {
  @case.may_assume(cause, cost)
  if is_present { @true_cost += cost }
}

fn Drawn.add_report(edit self, fact: Str, is_true: Bool, is_wrong: Bool, price: Int) {
  @case.doubt(fact, side_of(is_true != is_wrong), price)
  if is_wrong { @true_cost += price }
}

// 200 racks of 40 hosts share a core. The switches of the first few racks are dead.
fn racks(edit rng: Rng, dead: Size, percent_wrong: Int) -> Drawn {
  var drawn = Drawn {}
  drawn.add_cause("core", 90, is_present: false)
  for rack in 0..200 {
    drawn.add_cause("switch {rack}", 30 + rng.below(10), is_present: rack < dead)
    drawn.add_cause("power {rack}", 40 + rng.below(10), is_present: false)
    for cause in ["switch {rack}", "power {rack}", "core"] {
      drawn.case.add_rule([cause], "cut {rack}")
    }

    for host in 40 * rack..40 * rack + 40 {
      drawn.add_cause("crash {host}", 10 + rng.below(10), is_present: false)
      drawn.add_cause("cable {host}", 15 + rng.below(30), is_present: false)
      for cause in ["cut {rack}", "crash {host}", "cable {host}"] {
        drawn.case.add_rule([cause], "down {host}")
      }

      is_wrong = rng.below(100) < percent_wrong
      drawn.add_report("down {host}", rack < dead, is_wrong, price: 5 + rng.below(40))
    }
  }

  drawn
}

// Each of 200 causes gives ten of 300 effects, and up to one report in ten is wrong.
fn catalog(edit rng: Rng, true_causes: Size, price: Int) -> Drawn {
  var drawn = Drawn {}, present = Set<Int>()
  for cause in 0..200 {
    drawn.add_cause("cause {cause}", 10 + rng.below(90), is_present: cause < true_causes)
    for _ in 0..10 {
      effect = rng.below(300)
      drawn.case.add_rule(["cause {cause}"], "effect {effect}")
      if cause < true_causes { present.add(effect) }
    }
  }

  percent_wrong = 1 + rng.below(10)
  for effect in 0..300 {
    drawn.add_report("effect {effect}", present.has(effect), rng.below(100) < percent_wrong, price)
  }

  drawn
}

fn check(name: Str, drawn: Drawn) {
  costs = first_ten(name, drawn.case).map(found => found.cost)
  if costs.size < 10 or costs[0] > drawn.true_cost { fail WrongCosts { name, costs } }
}

fn main() {
  var rng = random.new(1)
  for dead in [1, 5, 20, 50] {
    for percent in [1, 3] {
      check("{dead} racks, {percent}% wrong", racks(edit rng, dead, percent))
    }
  }

  for causes in 1..=10 {
    for price in [5, 40, 100, 1000] {
      check("{causes} causes at {price}", catalog(edit rng, causes, price))
    }
  }
}
