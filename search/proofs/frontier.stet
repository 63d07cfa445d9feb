// What the frontier knows about each of its branches.
part of frontier

proof fn is_an_ordering(entries: [Entry]) { claim is_strict_weak_order(entries, comes_first) }

spec fn Frontier.can_hold(self, entry: Entry) -> Bool {
  @decisions.has(entry.place) and entry.is_true_of(@problem.value)
}

spec fn Frontier.can_do(self, work: Work) -> Bool {
  @can_hold(work.entry)
    and identical(work.assessment.problem, @problem.value)
    and work.entry.is_for(work.assessment.branch)
    and if work.fallback is some(fallback) { @can_hold(fallback) }
}

// It has the solutions that it had before, and those of one or two more entries.
spec fn Frontier.gained(self, before: Frontier, entry: Entry, other: Entry?) -> Bool {
  identical(@problem, before.problem) and every solution: List<FactId> {
    if @problem.is_solved_by(solution) {
      @branches_with(solution) == before.branches_with(solution) + count_in(entry, other, solution)
    }
  }
}

spec fn Entry.is_true_of(self, problem: Problem) -> Bool {
  choices = @place.choices
  choices.assumed.all_distinct(id => id)
    and (every id in choices.rejected { not choices.assumed.has(id) })
    and (if @status is :open(candidates) { @can_split_on(candidates) })
    and (if @status is :complete { @bound == problem.total_price(choices.assumed) })
    and every solution: List<FactId> {
      if problem.is_solved_by(solution) and choices.allow(solution) {
        @bound <= problem.total_price(solution)
          and if @status is :complete {
            every id in solution { choices.assumed.has(id) }
          }
      }
    }
}

spec fn Entry.can_split_on(self, candidates: [FactId]) -> Bool {
  candidates.size > 0
    and candidates.all_distinct(id => id)
    and every id in candidates { @place.choices.leave_open(id) }
}

spec fn Entry.is_for(self, branch: Branch) -> Bool {
  branch.assumed == @place.choices.assumed and branch.rejected == @place.choices.rejected
}

spec fn Entry.count_of(self, solution: [FactId]) -> Int { Int(@place.choices.allow(solution)) }

spec fn count_in(entry: Entry, other: Entry?, solution: [FactId]) -> Int {
  entry.count_of(solution) + if other is some(second) { second.count_of(solution) } else { 0 }
}
