// What every way of bounding a branch has in common: the options that it starts from, the estimate
// that it gives, and what makes that estimate true. pricing.stet and network.stet find the bounds,
// and split.stet chooses the splits.
import ../logic/laws { fires }
import ../logic/rules { follows }
import ./ledger { Ledger }
import ./problem { FactId }
import ./shape { Shape }
import ./world { World }

// The extra cost is for more assumptions, and for every report that will be set aside.
pub data Estimate { extra_cost: i128, split_on: Split }

// What to decide next: whether to assume each of some candidates, whether a step holds, or whether
// to do without each of some doubtful symptoms.
pub type Split = candidates(List<FactId>) | step(FactId) | symptoms(List<FactId>)

// Each explanation in a branch assumes one of the candidates, or sets aside one of the reports.
pub data Landmark { candidates: List<FactId>, reports: List<Size> = [] }

// What a branch could still do. `world` has every available candidate assumed, cheapest first, on
// top of the branch's own assumptions, which are in `assumed`, latest first. The branch has to
// derive the facts in `present`, so the bound treats them as goals.
pub data Options {
  is_available: List<Bool>,
  world: World,
  assumed: List<FactId>,
  present: List<FactId>,
  shape: Frozen<Shape>,
}

// Whether the fact is a basic cause, which can be assumed, and can hold in no other way. In a
// network, most of these are links, but the bounds hold for any.
pub fn Options.offers_basic(self, fact: FactId) -> Bool {
  claim result == @is_basic(fact)

  @is_available.get(fact) == true and @world.problem.by_conclusion[fact].is_empty()
}

pub spec fn Options.offer(self, id: FactId) -> Bool { @is_available.get(id) == true }

pub spec fn Options.is_basic(self, id: FactId) -> Bool {
  @offer(id) and every rule in @world.problem.rules { rule.conclusion != id }
}

pub spec fn Options.offer_all(self, ids: [FactId]) -> Bool {
  ids.all_distinct(id => id) and every id in ids { @offer(id) }
}

// Every solution leads to all that's in this world.
pub spec fn Options.expect_all(self, expected: World) -> Bool {
  identical(expected.problem, @world.problem) and every solution: List<FactId> {
    if @admit(solution) { expected.follows_from(solution) }
  }
}

// The ledger has settled only what every solution has to pay.
pub spec fn Options.start(self, ledger: Ledger) -> Bool {
  @expect_all(ledger.expected) and every solution: List<FactId> {
    if @admit(solution) { ledger.settled <= ledger.paid(solution) }
  }
}

// The solution is one of the branch's, and takes only the candidates and rules that the options
// have.
pub spec fn Options.admit(self, solution: [FactId]) -> Bool {
  opaque

  @world.problem.is_solved_by(solution)
    and (every id in @assumed { solution.has(id) })
    and (every fact in @present { follows(@world.problem.rules, solution, fact) })
    and (every id in solution { @offer(id) or @assumed.has(id) })
    and (every fact: FactId {
      if follows(@world.problem.rules, solution, fact) { @world.holds(fact) }
    })
    and every rule in @world.problem.rules {
      if fires(@world.problem.rules, solution, rule) { @world.enables(rule) }
    }
}

// Every solution that leads to the fact meets the landmark.
pub spec fn Options.is_behind(self, fact: FactId, landmark: Landmark) -> Bool {
  (every id in landmark.candidates { @offer(id) }) and every solution: List<FactId> {
    if @admit(solution) and follows(@world.problem.rules, solution, fact) {
      @meets(solution, landmark)
    }
  }
}

pub spec fn Options.is_landmark(self, landmark: Landmark) -> Bool {
  (every id in landmark.candidates { @offer(id) }) and every solution: List<FactId> {
    if @admit(solution) { @meets(solution, landmark) }
  }
}

pub spec fn Options.meets(self, solution: [FactId], landmark: Landmark) -> Bool {
  (any id in solution { landmark.candidates.has(id) })
    or any number in landmark.reports { @world.problem.sets_aside(solution, number) }
}

// What a solution spends on the candidates that are still on offer.
pub spec fn Options.offered_cost(self, solution: [FactId]) -> Int {
  solution.sum(id => if @offer(id) { @world.problem.cost(id) } else { 0 })
}

pub spec fn Options.basic_cost(self, solution: [FactId]) -> Int {
  solution.sum(id => if @is_basic(id) { @world.problem.cost(id) } else { 0 })
}

// The estimate is a true bound, and only splits on candidates that are on offer.
pub spec fn Options.support(self, estimate: Estimate) -> Bool {
  @bear_out(estimate.extra_cost) and @can_split_on(estimate.split_on)
}

pub spec fn Options.can_split_on(self, split: Split) -> Bool {
  if split is :candidates(ids) { ids.size > 0 and @offer_all(ids) }
}

// The bound isn't too high for any solution.
pub spec fn Options.bear_out(self, extra_cost: Int) -> Bool {
  every solution: List<FactId> {
    if @admit(solution) {
      extra_cost <= @offered_cost(solution) + @world.problem.penalty(solution)
    }
  }
}

// The world has the branch's assumptions, and from `mark` on, only candidates that are on offer.
pub spec fn Options.cover(self, world: World, mark: Size) -> Bool {
  identical(world.problem, @world.problem)
    and identical(world.blocked, @world.blocked)
    and world.is_closed()
    and (every id in @assumed { world.holds(id) })
    and every id: FactId {
      if world.assumed_at(id) is some(position) and position >= mark { @offer(id) }
    }
}
