// Keeps track of how much of each doubtful report's price a branch's bound has counted.
import ../logic/model { Cost }
import ./problem { FactId }
import ./world { World }

pub type Ledger {
  // What all of the branch's explanations lead to.
  pub readonly expected: World,
  // Nothing is left to pay on a report that they all keep, or that they all set aside.
  pub readonly unpaid: List<Cost>,
  // The price of the reports that they all set aside.
  pub readonly settled: i128,
}

// No explanation in the branch leads to a fact that `possible` lacks.
pub fn Ledger.new(take expected: World, possible: World) -> Ledger {
  var unpaid = List<Cost>(), settled: i128 = 0
  for report in expected.problem.reports {
    is_sure = expected.has(report.fact)
    is_open = not is_sure and possible.has(report.fact)
    if not is_open and is_sure != (report.side is :seen) { settled += report.price }
    unpaid.push(if is_open { report.price } else { 0 })
  }

  Ledger { expected, unpaid, settled }
}

// Returns a report that's set aside unless the fact follows, and that isn't paid for yet.
pub fn Ledger.excuse_for(self, fact: FactId) -> Size? {
  problem = @expected.problem.value
  problem.reports_of[fact].first_where(number => {
    problem.reports[number].side is :seen and @unpaid[number] > 0
  })
}

// Whether the bound counts on a fact to follow, since it hasn't paid for doing without it.
pub fn Ledger.counts_on(self, fact: FactId) -> Bool {
  @expected.has(fact) or @excuse_for(fact) is not none
}

// Takes a payment off each of these reports.
pub fn Ledger.charge(edit self, numbers: [Size], payment: Cost) {
  for number in numbers { @unpaid[number] -= payment }
}
