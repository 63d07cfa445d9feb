// Ties the frontier's numbered solutions to the user's explanations.
part of abduce

// Numbering the facts changes no cost, and doesn't change which lists have the same facts.
proof fn numbering_is_faithful<Fact: Key + Copy + Owned>(
  candidates: [Fact],
  model: Model<Fact>,
  problem: Problem,
  ids: [FactId],
  facts: [Fact],
) {
  require are_numbered(candidates, model, problem), are_ids_of(candidates, ids, facts)
  claim assumed_cost(model, facts) == problem.assumed_cost(ids)
  claim ids_among(candidates, facts) == ids

  claim every others: List<Fact> {
    if every fact in others { candidates.has(fact) } {
      assumed_cost(model, others) == problem.assumed_cost(ids_among(candidates, others))
        and have_same_items(facts, others) == have_same_items(ids, ids_among(candidates, others))
    }
  }
}

spec fn are_ids_of<Fact: Key + Copy + Owned>(
  candidates: [Fact],
  ids: [FactId],
  facts: [Fact],
) -> Bool {
  ids.size == facts.size and every at, fact in facts { candidates.get(ids[at]) == fact }
}

spec fn are_numbered<Fact: Key + Copy + Owned>(
  candidates: [Fact],
  model: Model<Fact>,
  problem: Problem,
) -> Bool {
  candidates.all_distinct(fact => fact)
    and problem.costs.size == candidates.size
    and every id, fact in candidates { model.costs.get(fact) == problem.costs[id] }
}

// An explanation is in exactly one place. If that's the frontier, the proposal costs no more,
// unless it's going to be refused.
spec fn Search.accounts_for(self, assumptions: [Fact]) -> Bool {
  ids = ids_among(@candidates, assumptions)
  waiting = @frontier.branches_with(ids)
  proposed = Int(@proposal is some(held) and have_same_items(held.assumptions, assumptions))
  returned = @given.count(found => have_same_items(found.assumptions, assumptions))

  (every fact in assumptions { @candidates.has(fact) })
    and @frontier.problem.is_solved_by(ids)
    and @frontier.problem.penalty(ids)
      == penalty(rules_of(@model).list, @evidence.doubtful, assumptions)
    and waiting + proposed + returned == 1
    and if waiting > 0
        and @proposal is some(proposal)
        and explains(@model, @evidence, proposal.assumptions) {
          total_cost(@model, @evidence, proposal.assumptions)
            <= total_cost(@model, @evidence, assumptions)
        }
}

// Any proposal costs no more than the limit, unless it's going to be refused.
spec fn Search.proposes_within(self, limit: Int) -> Bool {
  if @proposal is some(proposal) and explains(@model, @evidence, proposal.assumptions) {
    total_cost(@model, @evidence, proposal.assumptions) <= limit
  }
}
