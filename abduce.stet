// Finds the cheapest explanations for some observations, by working backward through if-then rules.
//
//     var model = abduce.Model<Text>.new()
//     model.may_assume("rain", 5)
//     model.may_assume("sprinkler", 3)
//     model.add_rule(["rain"], "wet grass")
//     model.add_rule(["sprinkler"], "wet grass")
//
//     var search = abduce.explain(model, seen: ["wet grass"])
//     leaders = search.next_few(3)
//     to_check = abduce.suggest(leaders)
//
// A fact can be of any type that can be a Map's key, such as Text or a variant of your own.

pub module

part proofs/abduce

import ./logic/explanation {
  are_needed, assumed_cost, confirm, explains, is_needed, is_right, penalty, total_cost,
}
import ./logic/laws { have_same_items }
import ./logic/model as models { Evidence, rules_of }
import ./logic/rules
import ./logic/suggestion { best_split, effects_then_causes, is_no_better, tells_apart }
import ./search/frontier { Frontier }
import ./search/problem { FactId, Problem, find_candidates, ids_among, pose }

pub type Model<Fact: Key + Copy + Owned> = models.Model<Fact>
pub type Cost = models.Cost
pub type Report<Fact: Key + Copy + Owned> = models.Report<Fact>
pub type Side = models.Side
pub type Rule<Fact: Key + Copy + Owned> = rules.Rule<Fact>
pub type Explanation<Fact: Key + Copy + Owned> = explanation.Explanation<Fact>
pub type Suggestion<Fact: Key + Copy + Owned> = suggestion.Suggestion<Fact>

// Yields each explanation once, from the cheapest up. It only searches when it's asked for one.
pub type Search<Fact: Key + Copy + Owned> {
  model: read Model<Fact>,
  evidence: Evidence<Fact>,
  candidates: List<Fact>,
  frontier: Frontier,
  proposal: Proposal<Fact>? = none,
  last_cost: i128,
  // Every explanation that has been returned so far.
  given: ProofOnly<List<Explanation<Fact>>> = proof_only([]),
}
  // No explanation comes twice, even with its assumptions in another order.
  claim every at, found in @given {
    every earlier in 0..at {
      not have_same_items(@given[earlier].assumptions, found.assumptions)
    }
  }

  // Each explanation has been returned, is being checked, or is in just one branch of the frontier.
  claim every assumptions: List<Fact> {
    if explains(@model, @evidence, assumptions) { @accounts_for(assumptions) }
  }

  claim are_numbered(@candidates, @model, @frontier.problem.value)
  claim if @proposal is some(proposal) {
    are_needed(@model, @evidence, proposal.assumptions, proposal.checked)
  }

// An answer from the frontier, and how many of its assumptions have been shown to be needed.
data Proposal<Fact: Key + Copy + Owned> { assumptions: List<Fact>, checked: Size = 0 }

// How a limited search ended. After `paused`, there may or may not be more explanations.
pub type Progress<Fact: Key + Copy + Owned> = found(Explanation<Fact>) | finished | paused

// Starts a search for the sets of assumptions that derive everything that was seen, nothing that
// was ruled out and no forbidden combination, and that have no assumption to spare. They may
// disagree with the doubtful reports, and then those reports' prices are added to their costs.
pub fn explain<Fact: Key + Copy + Owned>(
  model: Model<Fact>,
  seen: [Fact],
  ruled_out: [Fact] = [],
  doubtful: [Report<Fact>] = [],
) -> Search<Fact> {
  from model
  claim identical(result.model, model)
  claim result.evidence.seen == seen and result.evidence.ruled_out == ruled_out
  claim result.evidence.doubtful == doubtful
  claim result.given.is_empty()

  evidence = Evidence<Fact> { seen, ruled_out, doubtful }
  candidates = find_candidates(model, evidence)
  frontier = Frontier.new(pose(model, evidence, candidates))
  Search { model, evidence, candidates, frontier, last_cost: 0 }
}

pub Search<Fact: Key + Copy + Owned> is Iterator {
  // Returns the cheapest explanation that hasn't been returned yet, or none if there are no more.
  fn next(edit self) -> Explanation<Fact>? {
    claim if result is some(found) { @yielded([found], old self) } else { @yielded([], old self) }
    claim if result is none { @has_given_all() }
    claim @proposal is none

    while not @is_finished() {
      if @step() is some(found) { return found }
    }

    none
  }
}

// Returns the next `count` explanations, or as many as are left.
pub fn Search.next_few(edit self, count: Size) -> List<Explanation<Fact>> {
  claim @yielded(result, old self)
  claim result.size == count or (result.size < count and @has_given_all())

  var batch = List<Explanation<Fact>>()
  while batch.size < count and @next() is some(found) { batch.push(found) }

  batch
}

// Like `next_few`, but only returns those that cost at most `margin` more than the first of them.
// The others are left for a later call.
pub fn Search.contenders(edit self, margin: Cost, count: Size) -> List<Explanation<Fact>> {
  claim @yielded(result, old self), result.size <= count
  claim every found in result { found.cost <= result[0].cost + margin }
  claim if result.size < count {
    if result.first() is some(first) {
      @has_given_all_below(first.cost + margin + 1)
    } else {
      @has_given_all()
    }
  }

  if count == 0 { return [] }
  first = @next() else return []
  limit = first.cost + margin
  var batch: List<Explanation<Fact>> = [first]

  // This stops short of the first explanation that's over the limit, which may be hard to find.
  while batch.size < count and @has_work_within(limit) {
    invariant @yielded(batch, old self), 1 <= batch.size <= count, batch[0].cost + margin == limit
    invariant every found in batch { found.cost <= limit }
    invariant @proposes_within(limit)

    if @step() is some(found) { batch.push(found) }
  }

  batch
}

// Like `next`, but pauses after `max_steps` steps, and a later call carries on from there. A hard
// model can need exponentially many steps, so use this where the search has to be on time. A step
// makes at most a few passes over the model and the reports.
pub fn Search.next_within(edit self, max_steps: Size) -> Progress<Fact> {
  claim if result is :found(found) { @yielded([found], old self) } else { @yielded([], old self) }
  claim if result is :finished { @has_given_all() }

  for _ in 0..max_steps {
    invariant @yielded([], old self)

    if @is_finished() { break }
    if @step() is some(found) { return :found(found) }
  }

  if @is_finished() { :finished } else { :paused }
}

// Suggests the fact whose outcome would split these explanations most evenly. A tie goes to an
// effect over an assumption. It returns none if they all predict the same facts.
pub fn suggest<Fact: Key + Copy + Owned>(leaders: [Explanation<Fact>]) -> Suggestion<Fact>? {
  claim if result is some(best) { tells_apart(best, leaders) }
  claim every fact: Fact { is_no_better(fact, result, leaders) }

  best_split(leaders, effects_then_causes(leaders))
}

// Like `suggest`, but only considers the facts that can be observed. A tie goes to the earlier one,
// so list the easiest checks first.
pub fn suggest_among<Fact: Key + Copy + Owned>(
  leaders: [Explanation<Fact>],
  observable: [Fact],
) -> Suggestion<Fact>? {
  claim if result is some(best) { observable.has(best.fact) and tells_apart(best, leaders) }
  claim every fact in observable { is_no_better(fact, result, leaders) }

  best_split(leaders, observable)
}

fn Search.is_finished(self) -> Bool {
  claim if result { @has_given_all() }

  @proposal is none and @frontier.is_exhausted()
}

// Whether there's a proposal to finish checking, or a branch that may not be over the limit.
fn Search.has_work_within(self, limit: i128) -> Bool {
  claim if not result { @has_given_all_below(limit + 1) }

  @proposal is not none or @frontier.has_branch_within(limit)
}

fn Search.step(edit self) -> Explanation<Fact>? {
  claim if result is some(found) { @yielded([found], old self) } else { @yielded([], old self) }
  claim if result is not none { @proposal is none }
  claim every limit: i128 {
    if (old self).proposes_within(limit) and (old self).has_work_within(limit) {
      @proposes_within(limit) and if result is some(found) { found.cost <= limit }
    }
  }

  if @proposal is none { @ask_frontier() }
  @check_proposal()
}

fn Search.ask_frontier(edit self) {
  proved require @proposal is none
  claim @yielded([], old self)
  claim every limit: i128 {
    if (old self).has_work_within(limit) { @proposes_within(limit) }
  }

  ids = @frontier.step() else return
  assumptions: List<Fact> = ids.map(id => @candidates[id])
  proof numbering_is_faithful(@candidates, @model, @frontier.problem.value, ids, assumptions)
  @proposal = Proposal { assumptions }
}

// The frontier's answers aren't taken on trust. Each is checked against the user's own model.
fn Search.check_proposal(edit self) -> Explanation<Fact>? {
  claim if result is some(found) { @yielded([found], old self) } else { @yielded([], old self) }
  claim if result is not none { @proposal is none }
  claim every limit: i128 {
    if (old self).proposes_within(limit) {
      @proposes_within(limit) and if result is some(found) { found.cost <= limit }
    }
  }

  var proposal = try @proposal.take()

  // Each assumption takes a pass over the model, so it gets a step to itself.
  if proposal.checked < proposal.assumptions.size {
    if not is_needed(@model, @evidence, proposal.assumptions, proposal.checked) {
      panic("the search proposed a spare assumption")
    }

    proposal.checked += 1
    @proposal = proposal
    return none
  }

  found = confirm(@model, @evidence, proposal.assumptions, proposal.checked)
    else panic("the search proposed something that isn't an explanation")
  if found.cost < @last_cost { panic("the search found an explanation out of order") }
  @last_cost = found.cost
  @given = proof_only(@given + [found])
  found
}

// What every call promises: the question is unchanged, each answer to it is right, nothing cheaper
// has been passed over, and costs never fall, either within this call or from one call to the next.
spec fn Search.yielded(self, batch: [Explanation<Fact>], before: Search<Fact>) -> Bool {
  identical(@model, before.model)
    and @evidence == before.evidence
    and identical(@given, before.given + batch)
    and (every found in batch {
      is_right(found, @model, @evidence)
        and @has_given_all_below(found.cost)
        and found.cost >= before.last_cost
    })
    and (every at in 1..batch.size { batch[at - 1].cost <= batch[at].cost })
    and @last_cost == (batch.last()?.cost else before.last_cost)
}

spec fn Search.has_given_all(self) -> Bool {
  every assumptions: List<Fact> {
    if explains(@model, @evidence, assumptions) { @has_given(assumptions) }
  }
}

spec fn Search.has_given_all_below(self, cost: Int) -> Bool {
  every assumptions: List<Fact> {
    if explains(@model, @evidence, assumptions)
        and total_cost(@model, @evidence, assumptions) < cost {
      @has_given(assumptions)
    }
  }
}

spec fn Search.has_given(self, assumptions: [Fact]) -> Bool {
  any found in @given { have_same_items(found.assumptions, assumptions) }
}
