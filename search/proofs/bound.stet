// Why the bound is never more than a solution costs.
part of bound

// If each of some facts has a toll, or needs another of them unless it's assumed, then one has to
// be assumed or a toll has to be paid.
proof fn cut_is_landmark(
  options: Options,
  expected: World,
  goal: FactId,
  wanted: Set<FactId>,
  tolls: Map<FactId, Size>,
  landmark: Landmark,
) {
  require options.expect_all(expected), wanted.has(goal)
  require every id in options.assumed { not wanted.has(id) }
  require every id in landmark.candidates { options.offer(id) }
  require every id, toll in tolls { is_toll(expected, id, toll) and landmark.reports.has(toll) }
  require every id in wanted {
    if options.offer(id) { landmark.candidates.has(id) or tolls.has(id) }
  }

  require every rule in options.world.problem.rules {
    if wanted.has(rule.conclusion) { options.is_cut(rule, wanted) or tolls.has(rule.conclusion) }
  }

  claim options.is_behind(goal, landmark)

  prove every solution: List<FactId> {
    if options.admit(solution) and follows(options.world.problem.rules, solution, goal) {
      options.meets(solution, landmark)
    }
  } by {
    by_induction(options.world.problem.rules, solution, fact => not wanted.has(fact))
  }
}

// A solution that has a candidate sets aside each toll on it.
proof fn tolls_stand_in(options: Options, expected: World, landmark: Landmark, due: Landmark) {
  require options.expect_all(expected), options.is_landmark(landmark)
  require every id in due.candidates { options.offer(id) }
  require every number in landmark.reports { due.reports.has(number) }
  require every id in landmark.candidates {
    due.candidates.has(id) or any toll in due.reports { is_toll(expected, id, toll) }
  }

  claim options.is_landmark(due)
}

// A solution that has a candidate in the landmark has been charged the payment at least once.
proof fn payment_counts(
  options: Options,
  unpaid: [Cost],
  earlier: [Cost],
  due: Landmark,
  payment: Cost,
) {
  require every id in due.candidates { options.offer(id) }
  require is_charged(unpaid, earlier, due.candidates, payment)
  claim every solution: List<FactId> {
    is_met = any id in solution { due.candidates.has(id) }
    solution.sum(id => options.paid(unpaid, id))
      >= solution.sum(id => options.paid(earlier, id)) + if is_met { payment } else { 0 }
  }
}

// No more has been taken off a cost or a price than there was.
proof fn payments_add_up(options: Options, unpaid: [Cost], ledger: Ledger, total: Int) {
  require options.expect_all(ledger.expected), options.have_paid(unpaid, ledger, total)
  claim options.bear_out(total)
}

spec fn Options.is_cut(self, rule: Rule<FactId>, wanted: Set<FactId>) -> Bool {
  not @world.enables(rule) or any premise in rule.premises { wanted.has(premise) }
}

spec fn Options.paid(self, unpaid: [Cost], id: FactId) -> Int {
  if @offer(id) { @world.problem.cost(id) - (unpaid.get(id) else 0) } else { 0 }
}

// At least this much has been taken off the cost of every solution.
spec fn Options.have_paid(self, unpaid: [Cost], ledger: Ledger, total: Int) -> Bool {
  every solution: List<FactId> {
    if @admit(solution) {
      total <= solution.sum(id => @paid(unpaid, id)) + ledger.paid(solution)
    }
  }
}

pub spec fn is_charged(unpaid: [Cost], earlier: [Cost], charged: [FactId], payment: Int) -> Bool {
  unpaid.size == earlier.size
    and (every id, left in unpaid { left <= earlier[id] })
    and every id in charged { id < unpaid.size and unpaid[id] <= earlier[id] - payment }
}
