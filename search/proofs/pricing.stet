// Why the bound is never more than a solution costs.
part of pricing

// A solution that has a candidate sets aside each toll on it.
proof fn tolls_stand_in(options: Options, expected: World, landmark: Landmark, due: Landmark) {
  require options.expect_all(expected), options.is_landmark(landmark)
  require every id in due.candidates { options.offer(id) }
  require every number in landmark.reports { due.reports.has(number) }
  require every id in landmark.candidates {
    due.candidates.has(id) or any toll in due.reports { is_toll(expected, id, toll) }
  }

  claim options.is_landmark(due)
}

// A solution that has a candidate in the landmark has been charged the payment at least once.
proof fn payment_counts(
  options: Options,
  unpaid: [Cost],
  earlier: [Cost],
  due: Landmark,
  payment: Cost,
) {
  require every id in due.candidates { options.offer(id) }
  require is_charged(unpaid, earlier, due.candidates, payment)
  claim every solution: List<FactId> {
    is_met = any id in solution { due.candidates.has(id) }
    solution.sum(id => paid(options, unpaid, id))
      >= solution.sum(id => paid(options, earlier, id)) + if is_met { payment } else { 0 }
  }
}

// No more has been taken off a cost or a price than there was.
proof fn payments_add_up(options: Options, unpaid: [Cost], ledger: Ledger, total: Int) {
  require options.expect_all(ledger.expected), have_paid(options, unpaid, ledger, total)
  claim options.bear_out(total)
}

spec fn paid(options: Options, unpaid: [Cost], id: FactId) -> Int {
  if options.offer(id) { options.world.problem.cost(id) - (unpaid.get(id) else 0) } else { 0 }
}

// At least this much has been taken off the cost of every solution.
spec fn have_paid(options: Options, unpaid: [Cost], ledger: Ledger, total: Int) -> Bool {
  every solution: List<FactId> {
    if options.admit(solution) {
      total <= solution.sum(id => paid(options, unpaid, id)) + ledger.paid(solution)
    }
  }
}
