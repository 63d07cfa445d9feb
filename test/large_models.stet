// Runs the package on large models of several shapes, and prints how long each one takes.
import abduce
import random

data Case { model: abduce.Model<Text>, seen: List<Text>, ruled_out: List<Text> = [] }
data WrongCosts { name: Text }

// 2,000 causes, each with 50 of 5,000 effects. Five are present, and 20 of their effects are seen.
fn catalog() -> Case {
  var case = Case { model: abduce.Model.new(), seen: [] }
  var rng = random.new(1)
  var present = Set<Text>()
  for cause in 0..2000 {
    case.model.may_assume("cause {cause}", 10 + rng.below(90))
    for nth in 0..50 {
      effect = "effect {rng.below(5000)}"
      case.model.add_rule(["cause {cause}"], effect)
      if cause < 5 { present.add(effect) }
      if cause < 5 and nth < 4 { case.seen.push(effect) }
    }
  }

  case.ruled_out = List.filled_by(20, n => "effect {n}").filter(effect => not present.has(effect))
  case
}

// A blockage stops the flow from there on. There's none at the end, but there is halfway along.
fn pipeline(length: Size) -> Case {
  var model = abduce.Model<Text>.new()
  for at in 0..length {
    model.may_assume("blocked {at}", at)
    model.add_rule(["blocked {at}"], "dry {at}")
    model.add_rule(["dry {at}"], "dry {at + 1}")
  }

  Case { model, seen: ["dry {length}"], ruled_out: ["dry {length / 2}"] }
}

// One rule has all the premises, and each of those has two causes.
fn wide_rule(width: Size) -> Case {
  var model = abduce.Model<Text>.new()
  for part in 0..width {
    for cost in 1..=2 {
      model.may_assume("cause {cost} of {part}", cost)
      model.add_rule(["cause {cost} of {part}"], "part {part}")
    }
  }

  model.add_rule(List.filled_by(width, part => "part {part}"), "whole")
  Case { model, seen: ["whole"] }
}

// Each event follows in three ways, from one or two events in the layer below.
fn fault_tree(layers: Size, width: Size, symptoms: Size) -> Case {
  var model = abduce.Model<Text>.new(), rng = random.new(2)
  for event in 0..width {
    model.may_assume("0/{event}", 10 + rng.below(90))
    for layer in 1..=layers {
      for _ in 0..3 {
        count = 1 + rng.below(2)
        model.add_rule(
          List.filled_by(count, _ => "{layer - 1}/{rng.below(width)}"),
          "{layer}/{event}",
        )
      }
    }
  }

  Case { model, seen: List.filled_by(symptoms, event => "{layers}/{event}") }
}

// A gate either works, which is free, or is stuck. Its truth table has a bit for each pair of
// inputs.
fn add_gate(edit model: abduce.Model<Text>, left: Str, right: Str, output: Str, truth: Int) {
  model.may_assume("{output} works", 0)
  for row in 0..4 {
    model.add_rule(
      ["{output} works", "{left}={row / 2}", "{right}={row % 2}"],
      "{output}={(truth >> row) & 1}",
    )
  }

  for level in 0..2 {
    model.may_assume("{output} stuck at {level}", 1)
    model.add_rule(["{output} stuck at {level}"], "{output}={level}")
    model.forbid(["{output} works", "{output} stuck at {level}"])
  }

  model.forbid(["{output}=0", "{output}=1"])
}

// An adder is given two zeros, and every eighth bit of its sum is wrong.
fn adder(bits: Size) -> Case {
  var model = abduce.Model<Text>.new()
  model.add_rule([], "carry0=0")
  for n in 0..bits {
    model.add_rule([], "a{n}=0")
    model.add_rule([], "b{n}=0")
    add_gate(edit model, "a{n}", "b{n}", "half{n}", 0b0110)
    add_gate(edit model, "half{n}", "carry{n}", "sum{n}", 0b0110)
    add_gate(edit model, "a{n}", "b{n}", "both{n}", 0b1000)
    add_gate(edit model, "half{n}", "carry{n}", "through{n}", 0b1000)
    add_gate(edit model, "both{n}", "through{n}", "carry{n + 1}", 0b1110)
  }

  Case { model, seen: List.filled_by(bits, n => "sum{n}={Int(n % 8 == 3)}") }
}

// Finds the ten cheapest explanations, and checks the costs of the first and the last.
fn run(name: Str, case: Case, first: i128, tenth: i128) {
  start = Clock.monotonic()
  var search = abduce.explain(case.model, case.seen, case.ruled_out)
  costs = search.next_few(10).map(found => found.cost)
  Console.print("{name}: {costs} in {Clock.monotonic() - start}")
  if costs.first() != first or costs.get(9) != tenth { fail WrongCosts { name } }
}

fn main() {
  // These costs can be worked out by hand.
  run("pipeline", pipeline(100_000), first: 50_001, tenth: 50_010)
  run("wide rule", wide_rule(300), first: 300, tenth: 301)
  run("adder", adder(64), first: 8, tenth: 8)

  // These were recorded from the package, so they only show that its answers haven't changed.
  run("catalog", catalog(), first: 234, tenth: 235)
  run("fault tree", fault_tree(layers: 5, width: 1000, symptoms: 5), first: 122, tenth: 128)
}
