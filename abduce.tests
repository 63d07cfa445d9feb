import ./shorthand { letters, model_of }
import ./test/models/examples { pigeonholes }

fn describe(found: Explanation<Char>) -> Text { "{letters(found.assumptions)}={found.cost}" }

// Lists every explanation with its cost, as in "c=4 ab=5".
fn answers(text: Str, seen: Str, ruled_out: Str = "") -> Text {
  model = model_of(text)
  search = explain(model, seen.char_list(), ruled_out.char_list())
  search.map(describe).join(" ")
}

test "a cause of two symptoms is paid for once, and beats two cheaper causes" {
  expect answers("a=3 b=3 c=5 a>s b>t c>s c>t", "st") == "c=5 ab=6"
}

test "an explanation with two derivations comes once" {
  expect answers("a=1 a>m a>n m>s n>s", "s") == "a=1"
}

test "a free assumption is only made where it's needed" {
  expect answers("a=0 b=2 c=1 a>s b>s b>t c>t", "st") == "ac=1 b=2"
}

test "an assumption isn't made if another one derives it" {
  expect answers("a=1 b=2 b>a ab>s", "s") == "b=2"
}

test "an observation may itself be assumed" { expect answers("s=9 a=2 a>s", "s") == "a=2 s=9" }

test "a circle of rules explains nothing by itself" {
  expect answers("s>t t>s", "s") == ""
  expect answers("a=1 b=2 a>b b>a b>s s>a", "s") == "a=1 b=2"
}

test "a side effect that was ruled out removes an explanation" {
  expect answers("a=1 b=2 a>s b>s a>m m>x", "s", ruled_out: "x") == "b=2"
  expect answers("a=1 b=2 c=4 a>s b>t c>t ab>x", "st", ruled_out: "x") == "ac=5"
  expect answers("a=1 b=2 a>s b>s", "s", ruled_out: "a") == "b=2"
}

test "a forbidden combination is avoided, but a part of it is allowed" {
  expect answers("a=1 b=2 c=4 a>s b>t c>t b>m !ams", "st") == "ac=5"
}

test "a forbidden combination may list a fact twice, or one that nothing else mentions" {
  expect answers("a=1 b=2 c=3 a>s b>s c>s !aa !bg", "s") == "b=2 c=3"
}

test "allowing a fact again replaces its cost, and keeps its turn among the assumptions" {
  var model = Model<Text>.new()
  model.may_assume("pump", 9)
  model.may_assume("valve", 2)
  model.may_assume("pump", 1)
  model.add_rule(["valve", "pump"], "leak")
  [found] = explain(model, seen: ["leak"]).list() else panic("there's one")
  expect found.cost == 3 and found.assumptions == ["pump", "valve"]
}

test "what needs no assumptions has one explanation, which is free" {
  expect answers("a=0 a>s >s", each("", "s")) == "=0"
  expect answers("", "") == "=0"
}

test "evidence that can't be accounted for has no explanations" {
  expect answers("a=1 a>s", "sz") == ""
  expect answers("a=1 a>s", "s", ruled_out: "s") == ""
  expect answers(">x", "", ruled_out: "x") == ""
}

test "costs add up exactly, even past the largest Int" {
  most = Int.max_value()
  expect answers("a={most} b={most} c={most - 1} ab>s ac>s", "s")
    == "ac=18446744073709551613 ab=18446744073709551614"
}

test "a search carries on from where it stopped" {
  model = model_of("a=1 b=2 c=3 a>s b>s c>s")
  var search = explain(model, seen: ['s'])
  expect search.next_few(0).is_empty()
  expect search.next_few(2).map(found => found.cost) == [1, 2]
  expect search.next_few(2).map(found => found.cost) == [3]
  expect search.next() is none
}

// Each symptom has two causes of its own, so there are 2 to the power of `count` explanations.
fn independent_symptoms(count: Size) -> (Model<Text>, List<Text>) {
  var model = Model<Text>.new()
  for n in 0..count {
    for cause in ["left {n}", "right {n}"] {
      model.may_assume(cause, 1)
      model.add_rule([cause], "symptom {n}")
    }
  }

  (model, List.filled_by(count, n => "symptom {n}"))
}

test "the first few of a vast number of tied explanations come at once" {
  (model, symptoms) = independent_symptoms(60)
  var search = explain(model, symptoms)
  expect search.next_few(3).map(found => found.cost) == [60, 60, 60]
}

test "a conflict is found without trying every way to explain the other symptoms" {
  var (model, symptoms) = independent_symptoms(60)
  for n in 0..3 {
    for effect in ["hot", "cold"] {
      model.may_assume("cause {n} of {effect}", 1)
      model.add_rule(["cause {n} of {effect}"], effect)
    }
  }

  model.forbid(["hot", "cold"])
  expect explain(model, symptoms + ["hot", "cold"]).first() is none
}

test "a search that keeps pausing finds the same explanations" {
  (model, symptoms) = independent_symptoms(4)
  var search = explain(model, symptoms), all_found = List<List<Text>>(), pauses = 0
  expect search.next_within(0) is :paused

  max_steps = each(1, 3)
  loop {
    match search.next_within(max_steps) {
      :found(found) => all_found.push(found.assumptions)
      :paused => pauses += 1
      :finished => break
    }
  }

  expect all_found.size == 16 and pauses > 0
  expect all_found == explain(model, symptoms).map(found => found.assumptions)
}

test "a step limit gets control back from a hopeless search" {
  (model, symptoms) = pigeonholes()
  var search = explain(model, symptoms)
  expect search.next_within(100) is :paused
}

test "a copy of a paused search carries on by itself, and a finished one stays finished" {
  model = model_of("a=1 b=2 c=3 a>s b>s c>s")
  var search = explain(model, seen: ['s'])
  expect search.next().map(describe) == "a=1"
  expect search.next_within(1) is :paused

  var copied = copy search
  expect search.next_few(5).map(describe) == ["b=2", "c=3"]
  expect copied.next_few(5).map(describe) == ["b=2", "c=3"]

  expect search.next_within(0) is :finished and search.next_within(5) is :finished
  expect search.next() is none
  expect search.contenders(margin: 5, count: 5).is_empty()
}
