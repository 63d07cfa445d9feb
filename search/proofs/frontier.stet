// What the frontier knows about each of its branches.
part of frontier

spec fn Frontier.can_hold(self, entry: Entry) -> Bool {
  @decisions.has(entry.address) and entry.is_true_of(@problem.value)
}

spec fn Frontier.can_do(self, work: Work) -> Bool {
  @can_hold(work.entry)
    and identical(work.assessment.problem, @problem.value)
    and work.entry.address.choices.are_those_of(work.assessment.branch)
    and if work.fallback is some(fallback) {
      @can_hold(fallback) and fallback.bound == work.entry.bound
    }
}

// It has the solutions that it had before, and those of one or two more entries.
spec fn Frontier.gained(self, before: Frontier, entry: Entry, other: Entry?) -> Bool {
  identical(@problem, before.problem) and every solution: List<FactId> {
    if @problem.is_solved_by(solution) {
      @branches_with(solution)
        == before.branches_with(solution) + count_in(@problem.value, entry, other, solution)
    }
  }
}

spec fn Entry.is_true_of(self, problem: Problem) -> Bool {
  choices = @address.choices
  choices.assumed.all_distinct(id => id)
    and (every id in choices.rejected { not choices.assumed.has(id) })
    and (if @status is :open(:candidates(candidates)) { @can_split_on(candidates) })
    and (every ids: List<FactId> {
      if @status is :complete and have_same_items(choices.assumed, ids) {
        @bound == problem.assumed_cost(choices.assumed) + problem.penalty(ids)
      }
    })
    and every solution: List<FactId> {
      if problem.is_solved_by(solution) {
        (if choices.allow(problem, solution) { @bound <= problem.total_cost(solution) })
          and if @status is :complete {
            choices.allow(problem, solution) == have_same_items(choices.assumed, solution)
          }
      }
    }
}

spec fn Entry.can_split_on(self, candidates: [FactId]) -> Bool {
  candidates.size > 0
    and candidates.all_distinct(id => id)
    and every id in candidates { @address.choices.leave_open(id) }
}

spec fn Entry.count_of(self, problem: Problem, solution: [FactId]) -> Int {
  Int(@address.choices.allow(problem, solution))
}

spec fn count_in(problem: Problem, entry: Entry, other: Entry?, solution: [FactId]) -> Int {
  entry.count_of(problem, solution)
    + if other is some(second) { second.count_of(problem, solution) } else { 0 }
}
