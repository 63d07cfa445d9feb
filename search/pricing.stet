// A lower bound on what it will cost to explain the goals that a branch hasn't explained yet.
//
// Walking backward from such a goal, cut.stet finds a landmark: a set of candidates, at least one
// of which has to be assumed. So the branch will cost at least as much more as the cheapest of
// them. That amount is taken off the cost of each, so that a cause that's shared is never charged
// for twice. Those that are now free are assumed, and this repeats until every goal holds. It's a
// form of the landmark-cut heuristic that planners use. In a network, route.stet finds better
// landmarks, and they're only needed where the tree from network.stet falls short.
//
// A landmark can have doubtful reports too, and then it's met by setting one of those aside. So a
// doubtful symptom is a goal whose landmarks include its own report, until that's paid for. And
// a candidate isn't free until its tolls are paid too, which ledger.stet finds.
part proofs/pricing

import ../logic/model { Cost }
import ./bound { Landmark, Options }
import ./cut { Cut, find_cut }
import ./ledger { Ledger, is_charged, is_toll }
import ./problem { FactId }
import ./route { Route }
import ./world { World }

// Raises the bound, one landmark at a time.
pub type Pricing {
  pub readonly options: Options,
  // What the branch knows, up to `mark` in the trail, and then what the free candidates add.
  world: World,
  mark: Size,
  // In a network, the rest of the route is paid for first.
  route: Route?,
  // An unexplained goal is ranked by the size of its first landmark. Small ones overlap less, so
  // paying for them first gives a higher bound.
  unranked: List<FactId>,
  ranked: Heap<(Size, FactId)> = Heap(),
  unpaid: List<Cost>,
  ledger: Ledger,
  extra_cost: i128,
  // These are as in Payments.
  rivals: Map<FactId, Size> = Map(),
  toll_counts: Map<FactId, Int> = Map(),
}
  claim every id, _ in @toll_counts { @options.offer(id) }
  claim @options.cover(@world, @mark)
  claim @options.expect_all(@ledger.expected)
  claim have_paid(@options, @unpaid, @ledger, @extra_cost)
  claim if @route is some(route) { route.is_within(@options) }

// What a finished pricing has paid for, and on whose account.
pub data Payments {
  extra_cost: i128,
  ledger: Ledger,
  // For each candidate that became free, the size of the landmark in which it did.
  rivals: Map<FactId, Size>,
  // For each candidate, how many payments were taken from a toll on it.
  toll_counts: Map<FactId, Int>,
}

// The world has what the branch knows, up to `mark` in the trail, and then what the free candidates
// add.
pub data Priced { options: Options, world: World, mark: Size, payments: Payments }

// `known` has to lack a symptom that the options reach, and they have to reach every goal.
pub fn Pricing.new(take known: World, take options: Options, take ledger: Ledger) -> Pricing {
  proved require options.cover(known, known.trail.size), options.assumed.all_distinct(id => id)
  proved require options.start(ledger)
  claim identical(result.options, options)

  goals = known.problem.symptoms.keys() + options.present
  route = if options.shape.is_network { Route.start(options) } else { none }
  Pricing {
    options,
    route,
    mark: known.trail.size,
    unranked: goals.filter(goal => not known.has(goal) and ledger.counts_on(goal)),
    unpaid: known.problem.costs,
    extra_cost: ledger.settled,
    ledger,
    world: known,
  }
}

// Finds one more landmark, or returns false if every goal now holds or has been paid for.
pub fn Pricing.step(edit self) -> Bool {
  claim identical(@options, old @options)

  if edit @route is some(route)
      and route.next_landmark(@world, edit @ledger, @options) is some(landmark) {
    @pay_for(landmark)
    return true
  }

  @route = none

  // Of two reports that contradict each other, one is set aside whatever the cause. That's paid for
  // first, or a cause of some other goal could use up the price as a toll.
  if @unranked.last() is some(goal)
      and @ledger.unpaid_report(goal, :seen) is some(seen)
      and @ledger.unpaid_report(goal, :ruled_out) is some(ruled_out) {
    @charge(Landmark { candidates: [], reports: [seen, ruled_out] })
    return true
  }

  if @unranked.pop() is some(goal) {
    cut = find_cut(goal, @world, edit @ledger, @options)
    @ranked.push((cut.landmark.candidates.size, goal), is_narrower)
    return true
  }

  while @ranked.peek() is some((_, goal)) {
    if not @world.has(goal) and @ledger.counts_on(goal) {
      landmark = @landmark_for(goal)
      @pay_for(landmark)
      return true
    }

    @ranked.pop(is_narrower)
  }

  false
}

// The steps have to have finished.
pub fn Pricing.finish(take self) -> Priced {
  claim identical(result.options, @options), result.options.cover(result.world, result.mark)
  claim result.payments.are_within(result.options)

  proof payments_add_up(@options, @unpaid, @ledger, @extra_cost)
  Pricing { options, world, mark, extra_cost, ledger, rivals, toll_counts, .. } = take self
  Priced { options, world, mark, payments: Payments { extra_cost, ledger, rivals, toll_counts } }
}

fn is_narrower(a: (Size, FactId), b: (Size, FactId)) -> Bool { a < b }

// A step that the branch is sure of is paid for by itself, before any goal that lies beyond it.
// Otherwise its causes would share landmarks with other causes, and only one would be charged for.
fn Pricing.landmark_for(edit self, goal: FactId) -> Landmark {
  proved require not @world.holds(goal), @ledger.counts_on(goal)
  claim identical(@options, old @options), @options.is_landmark(result)

  Cut { facts, landmark } = take find_cut(goal, @world, edit @ledger, @options)
  if facts.keys().last_where(fact => @ledger.expected.has(fact)) is some(step) and step != goal {
    return find_cut(step, @world, edit @ledger, @options).landmark
  }

  excuse = @ledger.unpaid_report(goal, :seen) else return landmark
  Landmark { ..landmark, reports: landmark.reports + [excuse] }
}

fn Pricing.pay_for(edit self, landmark: Landmark) {
  proved require @options.is_landmark(landmark)
  claim identical(@options, old @options)

  @charge(@with_tolls(landmark))
  for candidate in landmark.candidates {
    if @unpaid[candidate] > 0 or @ledger.toll_on(candidate) is not none { continue }
    @world.assume(candidate)
    @rivals[candidate] = landmark.candidates.size
  }
}

// Once a candidate's own cost is paid, a toll on it takes its place.
fn Pricing.with_tolls(edit self, landmark: Landmark) -> Landmark {
  proved require @options.is_landmark(landmark)
  claim identical(@options, old @options), @options.is_landmark(result)

  var due = Landmark { candidates: [], reports: landmark.reports }
  for at, candidate in landmark.candidates {
    invariant every id in due.candidates { @options.offer(id) }
    invariant every id in landmark.candidates[..at] {
      due.candidates.has(id) or any toll in due.reports { is_toll(@ledger.expected, id, toll) }
    }

    if @unpaid[candidate] == 0 and @ledger.toll_on(candidate) is some(toll) {
      due.reports.push(toll)
      @toll_counts.increment(candidate)
    } else {
      due.candidates.push(candidate)
    }
  }

  due.reports.sort()
  due.reports.dedup()
  proof tolls_stand_in(@options, @ledger.expected, landmark, due)
  due
}

fn Pricing.charge(edit self, due: Landmark) {
  proved require @options.is_landmark(due)
  claim identical(@options, old @options)

  amounts = due.candidates.map(candidate => @unpaid[candidate])
    + due.reports.map(number => @ledger.unpaid[number])
  payment = amounts.min() else panic("a goal that can be reached has a candidate behind it")
  for candidate in due.candidates { @unpaid[candidate] -= payment }

  @ledger.charge(due.reports, payment)
  proof payment_counts(@options, @unpaid, old @unpaid, due, payment)
  @extra_cost += payment
}

// The payments are a true bound, and only took tolls on candidates that are on offer.
pub spec fn Payments.are_within(self, options: Options) -> Bool {
  options.bear_out(@extra_cost) and every id, _ in @toll_counts { options.offer(id) }
}
