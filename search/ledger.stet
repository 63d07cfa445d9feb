// Keeps track of how much of each doubtful report's price a branch's bound has counted.
//
// A toll on a fact is a doubtful report that rules out something that the fact leads to. Whatever
// explanation has the fact has to pay it, though other facts may share it.
import ../logic/model { Cost }
import ./problem { FactId }
import ./world { World }

pub type Ledger {
  // What all of the branch's explanations lead to.
  pub readonly expected: World,
  // Nothing is left to pay on a report that they all keep, or that they all set aside.
  pub readonly unpaid: List<Cost>,
  // The price of the reports that they all set aside.
  pub readonly settled: i128,
  // For each fact, the latest toll found, and how many of its reports and then its rules have been
  // tried for one.
  tolls: List<Size?>,
  tried: List<Size>,
}

// No explanation in the branch leads to a fact that `possible` lacks.
pub fn Ledger.new(take expected: World, possible: World) -> Ledger {
  var unpaid = List<Cost>(), settled: i128 = 0
  for report in expected.problem.reports {
    is_sure = expected.has(report.fact)
    is_open = not is_sure and possible.has(report.fact)
    if not is_open and is_sure != (report.side is :seen) { settled += report.price }
    unpaid.push(if is_open { report.price } else { 0 })
  }

  count = expected.problem.fact_count()
  Ledger {
    expected,
    unpaid,
    settled,
    tolls: List.filled(count, none),
    tried: List.filled(count, 0),
  }
}

// Returns a report that's set aside unless the fact follows, and that isn't paid for yet.
pub fn Ledger.excuse_for(self, fact: FactId) -> Size? {
  problem = @expected.problem.value
  problem.reports_of[fact].first_where(number => {
    problem.reports[number].side is :seen and @unpaid[number] > 0
  })
}

// Whether the bound counts on a fact to follow, since it hasn't paid for doing without it.
pub fn Ledger.counts_on(self, fact: FactId) -> Bool {
  @expected.has(fact) or @excuse_for(fact) is not none
}

// Returns a toll that isn't paid for yet. It follows only the rules that lack a single premise, so
// it may miss some. It carries on from where earlier calls stopped, so all the calls between two
// payments take one pass.
pub fn Ledger.toll_on(edit self, cause: FactId) -> Size? {
  problem = @expected.problem.value
  if problem.reports.is_empty() { return none }

  var path: List<FactId> = [cause]
  while path.last() is some(fact) {
    if @tolls[fact] is some(toll) and @unpaid[toll] > 0 {
      // Each rule on the way is tried again, since there may be more tolls beyond it.
      for earlier in path[..path.size - 1] {
        @tolls[earlier] = toll
        @tried[earlier] -= 1
      }

      return toll
    }

    reports = problem.reports_of[fact]
    if reports.get(@tried[fact]) is some(number) {
      @tried[fact] += 1
      if problem.reports[number].side is :ruled_out { @tolls[fact] = number }
    } else if problem.by_premise[fact].get(@tried[fact] - reports.size) is some(number) {
      @tried[fact] += 1
      if @expected.lacks_only(number, fact) { path.push(problem.rules[number].conclusion) }
    } else {
      _ = path.pop()
    }
  }

  none
}

// Takes a payment off each of these reports.
pub fn Ledger.charge(edit self, numbers: [Size], payment: Cost) {
  for number in numbers { @unpaid[number] -= payment }
}
