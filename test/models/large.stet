// Large models of several shapes.
import random
import ./cases { Case }

// 2,000 causes, each with 50 of 5,000 effects. Five are present, and 20 of their effects are seen.
pub fn large_catalog() -> Case {
  var case = Case {}
  var rng = random.new(1)
  var present = Set<Text>()
  for cause in 0..2000 {
    case.may_assume("cause {cause}", 10 + rng.below(90))
    for nth in 0..50 {
      effect = "effect {rng.below(5000)}"
      case.add_rule(["cause {cause}"], effect)
      if cause < 5 { present.add(effect) }
      if cause < 5 and nth < 4 { case.seen.push(effect) }
    }
  }

  case.ruled_out = List.filled_by(20, n => "effect {n}").filter(effect => not present.has(effect))
  case
}

// A blockage stops the flow from there on. There's none at the end, but there is halfway along.
pub fn pipeline(length: Size) -> Case {
  var case = Case {}
  for at in 0..length {
    case.may_assume("blocked {at}", at)
    case.add_rule(["blocked {at}"], "dry {at}")
    case.add_rule(["dry {at}"], "dry {at + 1}")
  }

  Case { ..case, seen: ["dry {length}"], ruled_out: ["dry {length / 2}"] }
}

// One rule has all the premises, and each of those has two causes.
pub fn wide_rule(width: Size) -> Case {
  var case = Case {}
  for part in 0..width {
    for cost in 1..=2 {
      case.may_assume("cause {cost} of {part}", cost)
      case.add_rule(["cause {cost} of {part}"], "part {part}")
    }
  }

  case.add_rule(List.filled_by(width, part => "part {part}"), "whole")
  Case { ..case, seen: ["whole"] }
}

// Each event follows in three ways, from one or two events in the layer below.
pub fn fault_tree(layers: Size, width: Size, symptoms: Size) -> Case {
  var case = Case {}, rng = random.new(2)
  for event in 0..width {
    case.may_assume("0/{event}", 10 + rng.below(90))
    for layer in 1..=layers {
      for _ in 0..3 {
        count = 1 + rng.below(2)
        case.add_rule(
          List.filled_by(count, _ => "{layer - 1}/{rng.below(width)}"),
          "{layer}/{event}",
        )
      }
    }
  }

  Case { ..case, seen: List.filled_by(symptoms, event => "{layers}/{event}") }
}

// A gate either works, which is free, or is stuck. Its truth table has a bit for each pair of
// inputs.
fn add_gate(edit case: Case, left: Str, right: Str, output: Str, truth: Int) {
  case.may_assume("{output} works", 0)
  for row in 0..4 {
    case.add_rule(
      ["{output} works", "{left}={row / 2}", "{right}={row % 2}"],
      "{output}={(truth >> row) & 1}",
    )
  }

  for level in 0..2 {
    case.may_assume("{output} stuck at {level}", 1)
    case.add_rule(["{output} stuck at {level}"], "{output}={level}")
    case.forbid(["{output} works", "{output} stuck at {level}"])
  }

  case.forbid(["{output}=0", "{output}=1"])
}

// An adder is given two zeros, and one bit of its sum is wrong in each `spacing`.
pub fn adder(bits: Size, spacing: Size) -> Case {
  var case = Case {}
  case.add_rule([], "carry0=0")
  for n in 0..bits {
    case.add_rule([], "a{n}=0")
    case.add_rule([], "b{n}=0")
    add_gate(edit case, "a{n}", "b{n}", "half{n}", 0b0110)
    add_gate(edit case, "half{n}", "carry{n}", "sum{n}", 0b0110)
    add_gate(edit case, "a{n}", "b{n}", "both{n}", 0b1000)
    add_gate(edit case, "half{n}", "carry{n}", "through{n}", 0b1000)
    add_gate(edit case, "both{n}", "through{n}", "carry{n + 1}", 0b1110)
  }

  Case { ..case, seen: List.filled_by(bits, n => "sum{n}={Int(n % spacing == 3)}") }
}
