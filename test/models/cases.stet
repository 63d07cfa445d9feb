// A model and its evidence as plain lists, which both the package and a reference solver can read.
import abduce
import ./facts { report }

pub data Case {
  rules: List<(List<Text>, Text)> = [],
  costs: Map<Text, Int> = Map(),
  forbidden: List<List<Text>> = [],
  seen: List<Text> = [],
  ruled_out: List<Text> = [],
  doubtful: List<abduce.Report<Text>> = [],
}

// An explanation's cost, and its assumptions in alphabetical order.
pub type Answer = (Int, List<Text>)

pub fn Case.add_rule(edit self, premises: [Text], conclusion: Str) {
  @rules.push((premises, conclusion))
}

pub fn Case.may_assume(edit self, fact: Str, cost: Int) { @costs[fact] = cost }
pub fn Case.forbid(edit self, combination: [Text]) { @forbidden.push(combination) }

pub fn Case.doubt(edit self, fact: Str, side: abduce.Side, price: Int) {
  @doubtful.push(report(fact, side, price))
}

pub fn Case.model(self) -> abduce.Model<Text> {
  var model = abduce.Model<Text>.new()
  for (premises, conclusion) in @rules { model.add_rule(premises, conclusion) }
  for fact, cost in @costs { model.may_assume(fact, cost) }
  for combination in @forbidden { model.forbid(combination) }

  model
}
