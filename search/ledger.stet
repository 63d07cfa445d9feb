// Keeps track of how much of each doubtful report's price a branch's bound has counted.
//
// A toll on a fact is a doubtful report that rules out something that the fact leads to. Whatever
// explanation has the fact has to pay it, though other facts may share it.
part proofs/ledger

import ../logic/model { Cost, Side }
import ../logic/rules { follows }
import ./problem { FactId, Problem }
import ./world { World }

pub type Ledger {
  // What all of the branch's explanations lead to.
  pub readonly expected: World,
  // Nothing is left to pay on a report that they all keep, or that they all set aside.
  pub readonly unpaid: List<Cost>,
  // The price of the reports that they all set aside.
  pub readonly settled: i128,
  // For each fact, the latest toll found, and how many of its reports and then its rules have been
  // tried for one.
  tolls: List<Size?>,
  tried: List<Size>,
}
  claim @expected.blocked.is_empty()
  claim @unpaid.size == @expected.problem.reports.size
  claim every number, left in @unpaid { left <= @expected.problem.reports[number].price }
  claim are_tolls(@expected, @tolls)

// No explanation in the branch leads to a fact that `possible` lacks.
pub fn Ledger.new(take expected: World, possible: World) -> Ledger {
  proved require expected.blocked.is_empty()
  claim identical(result.expected, expected)
  claim every solution: List<FactId> {
    if is_between(expected, possible, solution) { result.settled <= result.paid(solution) }
  }

  var unpaid = List<Cost>(), settled: i128 = 0
  for at, report in expected.problem.reports {
    invariant unpaid.size == at

    is_sure = expected.has(report.fact)
    is_open = not is_sure and possible.has(report.fact)
    if not is_open and is_sure != (report.side is :seen) { settled += report.price }
    unpaid.push(if is_open { report.price } else { 0 })
  }

  count = expected.problem.fact_count()
  Ledger {
    expected,
    unpaid,
    settled,
    tolls: List.filled(count, none),
    tried: List.filled(count, 0),
  }
}

// Returns a report on this side of the fact that isn't paid for yet.
pub fn Ledger.unpaid_report(self, fact: FactId, side: Side) -> Size? {
  claim if result is some(number) {
    @expected.problem.reports.get(number) is some(report)
      and report.fact == fact
      and report.side == side
  }

  problem = @expected.problem.value
  problem.reports_of[fact].first_where(number => {
    problem.reports[number].side == side and @unpaid[number] > 0
  })
}

// Whether the bound counts on a fact to follow, since it hasn't paid for doing without it.
pub fn Ledger.counts_on(self, fact: FactId) -> Bool {
  @expected.has(fact) or @unpaid_report(fact, :seen) is not none
}

// Returns a toll that isn't paid for yet. It follows only the rules that lack a single premise, so
// it may miss some. It carries on from where earlier calls stopped, so all the calls between two
// payments take one pass.
pub fn Ledger.toll_on(edit self, cause: FactId) -> Size? {
  claim identical(@expected, old @expected), @unpaid == old @unpaid
  claim if result is some(toll) { is_toll(@expected, cause, toll) }

  problem = @expected.problem.value
  if problem.reports.is_empty() { return none }

  var path: List<FactId> = [cause]
  while path.last() is some(fact) {
    invariant path.is_empty() or path[0] == cause
    invariant every at, later in path {
      every earlier in 0..at { @expected.leads(path[earlier], later) }
    }

    invariant are_tolls(@expected, @tolls)

    if @tolls[fact] is some(toll) and @unpaid[toll] > 0 {
      // Each rule on the way is tried again, since there may be more tolls beyond it.
      for earlier in path[..path.size - 1] {
        @tolls[earlier] = toll
        @tried[earlier] -= 1
      }

      return toll
    }

    reports = problem.reports_of[fact]
    if reports.get(@tried[fact]) is some(number) {
      @tried[fact] += 1
      if problem.reports[number].side is :ruled_out { @tolls[fact] = number }
    } else if problem.by_premise[fact].get(@tried[fact] - reports.size) is some(number) {
      @tried[fact] += 1
      if @expected.lacks_only(number, fact) { path.push(problem.rules[number].conclusion) }
    } else {
      _ = path.pop()
    }
  }

  none
}

// Takes a payment off each of these reports.
pub fn Ledger.charge(edit self, numbers: [Size], payment: Cost) {
  claim identical(@expected, old @expected)
  claim every solution: List<FactId> {
    is_met = any number in numbers { @expected.problem.sets_aside(solution, number) }
    @paid(solution) >= (old self).paid(solution) + if is_met { payment } else { 0 }
  }

  for number in numbers { @unpaid[number] -= payment }

  proof charge_counts(@expected.problem.value, @unpaid, old @unpaid, numbers, payment)
}

// How much has been taken off the prices of the reports that a solution sets aside.
pub spec fn Ledger.paid(self, solution: [FactId]) -> Int {
  paid_off(@expected.problem.value, @unpaid, solution)
}

// The solution leads to all that's expected, and only to what's possible.
pub spec fn is_between(expected: World, possible: World, solution: [FactId]) -> Bool {
  expected.follows_from(solution) and every fact: FactId {
    if follows(expected.problem.rules, solution, fact) { possible.holds(fact) }
  }
}

// The report rules out something that the fact leads to.
pub spec fn is_toll(expected: World, fact: FactId, number: Size) -> Bool {
  expected.problem.reports.get(number) is some(report)
    and report.side is :ruled_out
    and expected.leads(fact, report.fact)
}

// The payment has been taken off each of the charged amounts, and none has gone up.
pub spec fn is_charged(unpaid: [Cost], earlier: [Cost], charged: [Size], payment: Int) -> Bool {
  unpaid.size == earlier.size
    and (every id, left in unpaid { left <= earlier[id] })
    and every id in charged { id < unpaid.size and unpaid[id] <= earlier[id] - payment }
}
