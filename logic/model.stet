// What the user knows: how things work in general, and what was found in one case.
import ./rules { Rule, RuleSet }

// What it costs to assume a fact. The less likely a fact is, the more it should cost.
pub type Cost = Int where it >= 0

// The rules, the facts that may be assumed and the forbidden combinations.
pub type Model<Fact: Key + Copy + Owned> {
  internal readonly rules: RuleSet<Fact>,
  pub readonly costs: Map<Fact, Cost>,
  pub readonly forbidden: List<List<Fact>>,
}

pub type Side = seen | ruled_out

// A doubtful report. An explanation may disagree with it, and then pays its price.
pub data Report<Fact: Key + Copy + Owned> { fact: Fact, side: Side, price: Cost }

// What was firmly seen to be true, what was firmly found to be false, and the reports that are in
// doubt. Any other fact is unknown.
pub data Evidence<Fact: Key + Copy + Owned> {
  seen: List<Fact>,
  ruled_out: List<Fact> = [],
  doubtful: List<Report<Fact>> = [],
}

// The facts that were seen, firmly or not. An assumption has to be needed for one of these.
pub fn Evidence.symptoms(self) -> List<Fact> {
  claim every fact: Fact { result.has(fact) == @is_symptom(fact) }

  @seen + @doubtful.filter(report => report.side is :seen).map(report => report.fact)
}

pub spec fn Evidence.is_symptom(self, fact: Fact) -> Bool {
  @seen.has(fact) or any report in @doubtful { report.side is :seen and report.fact == fact }
}

pub fn Model.new() -> Model<Fact> {
  claim result.rules.list.is_empty() and result.costs.is_empty() and result.forbidden.is_empty()

  Model { rules: RuleSet.new(), costs: Map(), forbidden: [] }
}

// Says that if all of the premises hold, then so does the conclusion. With no premises, it always
// holds. Rules may form circles.
pub fn Model.add_rule(edit self, premises: [Fact], take conclusion: Fact) {
  claim @rules.list == old @rules.list + [Rule { premises, conclusion: old conclusion }]
  claim identical(self, Model { ..old self, rules: @rules })

  @rules.add(Rule { premises, conclusion })
}

// Lets an explanation assume a fact, at a cost. If the fact already has a cost, this replaces it.
pub fn Model.may_assume(edit self, fact: Fact, cost: Cost) {
  claim @costs.get(fact) == cost
  claim every other: Fact {
    other == fact or @costs.get(other) == (old @costs).get(other)
  }

  claim identical(self, Model { ..old self, costs: @costs })

  @costs[fact] = cost
}

// Says that these facts can't all hold at once, whether they're assumed or derived. There has to
// be at least one, since an empty combination would forbid every explanation.
pub fn Model.forbid(edit self, combination: [Fact]) {
  require not combination.is_empty()
  claim @forbidden == old @forbidden + [copy combination]
  claim identical(self, Model { ..old self, forbidden: @forbidden })

  @forbidden.push(combination)
}

// This isn't a method, so that the indexes stay out of the package's interface.
pub fn rules_of<Fact: Key + Copy + Owned>(model: Model<Fact>) -> read RuleSet<Fact> { model.rules }
