// Why the bound is never more than a solution costs.
part of bound

// If each rule that leads into some facts has a premise among them, one has to be assumed.
proof fn cut_is_landmark(options: Options, goal: FactId, wanted: Set<FactId>, landmark: [FactId]) {
  require options.need(goal), wanted.has(goal)
  require every id in options.assumed { not wanted.has(id) }
  require every id: FactId { landmark.has(id) == (wanted.has(id) and options.offer(id)) }
  require every rule in options.world.problem.rules {
    if wanted.has(rule.conclusion) { options.is_cut(rule, wanted) }
  }

  claim options.is_landmark(landmark)

  prove every solution: List<FactId> {
    if options.admit(solution) {
      any id in solution { landmark.has(id) }
    }
  } by {
    by_induction(options.world.problem.rules, solution, fact => not wanted.has(fact))
  }
}

// Each solution has a candidate in the landmark, so it has been charged the payment at least once.
proof fn payment_counts(
  options: Options,
  unpaid: [Cost],
  earlier: [Cost],
  landmark: [FactId],
  payment: Cost,
  total: Int,
) {
  require options.have_paid(earlier, total), options.is_landmark(landmark)
  require is_charged(unpaid, earlier, landmark, payment)
  claim options.have_paid(unpaid, total + payment)
}

spec fn Options.is_cut(self, rule: Rule<FactId>, wanted: Set<FactId>) -> Bool {
  not @world.enables(rule) or any premise in rule.premises { wanted.has(premise) }
}

spec fn Options.paid(self, unpaid: [Cost], id: FactId) -> Int {
  if @offer(id) { @world.problem.price(id) - (unpaid.get(id) else 0) } else { 0 }
}

// At least this much has been taken off the price of every solution.
spec fn Options.have_paid(self, unpaid: [Cost], total: Int) -> Bool {
  every solution: List<FactId> {
    if @admit(solution) { total <= solution.sum(id => @paid(unpaid, id)) }
  }
}

spec fn is_charged(unpaid: [Cost], earlier: [Cost], charged: [FactId], payment: Int) -> Bool {
  unpaid.size == earlier.size
    and (every id, left in unpaid { left <= earlier[id] })
    and every id in charged { id < unpaid.size and unpaid[id] <= earlier[id] - payment }
}
