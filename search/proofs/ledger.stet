// What a payment adds to the amount that a solution has been charged for its reports.
part of ledger

proof fn charge_counts(
  problem: Problem,
  unpaid: [Cost],
  earlier: [Cost],
  numbers: [Size],
  payment: Cost,
) {
  require is_charged(unpaid, earlier, numbers, payment)
  claim every solution: List<FactId> {
    paid_off(problem, unpaid, solution) >= paid_off(problem, earlier, solution)
  }

  claim every solution: List<FactId> {
    every number in numbers {
      if problem.sets_aside(solution, number) {
        paid_off(problem, unpaid, solution) >= paid_off(problem, earlier, solution) + payment
      }
    }
  } by {
    prove range_list(0, unpaid.size)[number] == number
  }
}

spec fn paid_off(problem: Problem, unpaid: [Cost], solution: [FactId]) -> Int {
  range_list(0, unpaid.size).sum(number => {
    if problem.sets_aside(solution, number) {
      problem.reports[number].price - (unpaid.get(number) else 0)
    } else {
      0
    }
  })
}

spec fn are_tolls(expected: World, tolls: [Size?]) -> Bool {
  every fact, entry in tolls {
    if entry is some(toll) { is_toll(expected, FactId(fact), toll) }
  }
}
