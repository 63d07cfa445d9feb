// Fault trees, chains, circuits and conflicts.
import abduce { explain }
import random
import ../test/models/cases { Case }
import ../test/models/facts { names, report_each, side_of }
import ../test/models/large { adder, fault_tree, pipeline }
import ../test/models/plants { Plant }
import ./timing { time, time_case }

pub fn time_trees() {
  time_case("a fault tree of five layers", fault_tree(layers: 5, width: 1000, symptoms: 5))
  time_case("a chain of 100,000 rules", pipeline(100_000))
  time_case("a 64-bit adder with 8 stuck gates", adder(64, spacing: 8))
  time_two_lights()

  time_case("that fault tree, with equal costs", at_cost_1(fault_tree(5, 1000, 5)))
  time_case("25 symptoms, with equal costs", at_cost_1(fault_tree(3, 500, 25)))
  for count in [12, 14, 16] {
    time_case("{count} unrelated groups", unrelated_groups(count))
  }

  time_case("a 256-bit adder with one stuck gate", adder(256, spacing: 256))
  time_case("one explanation with 8,000 assumptions", all_needed(8000))
  time_case("a conflict by coincidence", with_copy(fault_tree(4, 100, 3)))
  time_case("four layers in doubt", all_in_doubt(layers: 4, width: 100))
  time_case("five layers in doubt", all_in_doubt(layers: 5, width: 1000))
  time_chain_in_doubt(20_000)
}

fn time_two_lights() {
  plant = Plant { state_count: 2, parts_per_state: 25, stride: 25, causes_per_part: 2 }
  var model = plant.model(cause => 1 + cause % 2)
  for state, light in ["red", "blue"] {
    model.add_rule(["state {state}"], light)
    model.may_assume(light, 100)
  }

  model.forbid(["state 0", "state 1"])
  time("two lights", model, ["red", "blue"])
}

fn at_cost_1(take case: Case) -> Case {
  for cause in case.costs.keys() { case.may_assume(cause, 1) }
  case
}

// Each group has three symptoms, and a cause for each two of them.
fn unrelated_groups(count: Size) -> Case {
  var case = Case {}, rng = random.new(1)
  for group in 0..count {
    for n in 0..3 {
      case.seen.push("symptom {group}/{n}")
      case.may_assume("cause {group}/{n}", 50 + rng.below(50))
      for given in [n, (n + 1) % 3] {
        case.add_rule(["cause {group}/{n}"], "symptom {group}/{given}")
      }
    }
  }

  case
}

fn all_needed(count: Size) -> Case {
  var case = Case { seen: ["whole"] }
  for part in names("part", count) { case.may_assume(part, 1) }
  case.add_rule(names("part", count), "whole")
  case
}

// A second set of rules derives a copy of each step, and the symptoms' copies are forbidden
// together.
fn with_copy(take case: Case) -> Case {
  for (premises, conclusion) in copy case.rules {
    copies: List<Text> =
      premises.map(fact => if case.costs.has(fact) { "{fact}" } else { "copy of {fact}" })
    case.add_rule(copies, "copy of {conclusion}")
  }

  case.forbid(case.seen.map(fact => "copy of {fact}"))
  case
}

// One cause in ten is present, and each symptom has a true report.
fn all_in_doubt(layers: Size, width: Size) -> Case {
  tree = fault_tree(layers, width, symptoms: width)
  present = tree.costs.keys().first_items(width / 10)
  truth =
    explain(tree.model(), seen: present).first()?.predictions else panic("they may be assumed")
  var case = Case { ..tree, seen: [] }
  for symptom in tree.seen { case.doubt(symptom, side_of(truth.has(symptom)), 40) }
  case
}

// The flow stops halfway along.
fn time_chain_in_doubt(length: Size) {
  steps = names("dry", length)
  reports =
    report_each(steps[..length / 2], :ruled_out, 25) + report_each(steps[length / 2..], :seen, 25)
  time("a chain in doubt", pipeline(length).model(), doubtful: reports)
}
