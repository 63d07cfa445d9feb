// Why every solution that leads to a goal meets the landmark that was found behind it.
part of cut

// If each of some facts has a toll, or needs another of them unless it's assumed, then one has to
// be assumed or a toll has to be paid.
proof fn cut_is_landmark(
  options: Options,
  expected: World,
  goal: FactId,
  wanted: Set<FactId>,
  tolls: Map<FactId, Size>,
  landmark: Landmark,
) {
  require options.expect_all(expected), wanted.has(goal)
  require every id in options.assumed { not wanted.has(id) }
  require every id in landmark.candidates { options.offer(id) }
  require every id, toll in tolls { is_toll(expected, id, toll) and landmark.reports.has(toll) }
  require every id in wanted {
    if options.offer(id) { landmark.candidates.has(id) or tolls.has(id) }
  }

  require every rule in options.world.problem.rules {
    if wanted.has(rule.conclusion) { is_cut(options, rule, wanted) or tolls.has(rule.conclusion) }
  }

  claim options.is_behind(goal, landmark)

  prove every solution: List<FactId> {
    if options.admit(solution) and follows(options.world.problem.rules, solution, goal) {
      options.meets(solution, landmark)
    }
  } by {
    by_induction(options.world.problem.rules, solution, fact => not wanted.has(fact))
  }
}

spec fn is_cut(options: Options, rule: Rule<FactId>, wanted: Set<FactId>) -> Bool {
  not options.world.enables(rule) or any premise in rule.premises { wanted.has(premise) }
}
