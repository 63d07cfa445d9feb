// Landmarks for a network, which pay for the rest of the route that a branch is following. That's
// one of an explanation's routes, and ordinary landmarks then pay for any others.
//
// A landmark that's found backward from a goal can wind through the network, so that a route
// crosses it many times and is charged for it once. These are found forward from the branch's
// latest assumption. That would be spare unless a route went on from it to a symptom, by places
// that the other assumptions don't give. So each landmark is the basic causes, usually links, that
// lead out of the places reached so far, and paying for them in turn is Dijkstra's algorithm. Once
// one is paid for, any tolls on the place that it leads to are due instead.
part proofs/route

import ../logic/laws { by_induction, fires, follows_by_rules }
import ../logic/rules { Rule, follows }
import ./bound { Landmark, Options }
import ./ledger { Ledger, is_toll }
import ./problem { FactId, all_but }
import ./world { World, has_only_what_follows }

pub type Route {
  latest: ProofOnly<FactId>,
  // What the branch's other assumptions give.
  others: World,
  // The latest assumption, and the facts that it has been followed to.
  reached: Set<FactId>,
  // The rules that have a premise among those, and the ones of them that may still lead further.
  met: Set<Size>,
  exits: List<Size>,
}

// Returns none if the branch has no assumption to go on from.
pub fn Route.start(options: Options) -> Route? {
  proved require options.assumed.all_distinct(id => id)
  claim if result is some(route) { route.is_within(options) }

  problem = options.world.problem
  latest = try options.assumed.first()
  if problem.symptoms.has(latest) { return none }

  var route = Route {
    latest: proof_only(latest),
    others: World.new(problem, options.assumed[1..]),
    reached: Set(),
    met: Set(),
    exits: [],
  }

  route.reach(latest)
  route
}

// Follows the route as far as it can go without a basic cause that `paid` lacks or an unpaid toll,
// and returns those that hold it up. Returns none once it has got to a symptom.
pub fn Route.next_landmark(
  edit self,
  paid: World,
  edit ledger: Ledger,
  options: Options,
) -> Landmark? {
  proved require @is_within(options), options.expect_all(ledger.expected)
  claim identical(ledger.expected, old ledger.expected), ledger.unpaid == old ledger.unpaid
  claim if result is some(landmark) { @is_within(options) and options.is_landmark(landmark) }

  problem = options.world.problem.value
  var held_up = List<(Size, FactId)>(), tolled = List<(Size, Size)>()
  while @exits.pop() is some(number) {
    invariant @has_start(options), @has_met_all()
    invariant every (rule, basic) in held_up { waits_for(options, rule, basic) }
    invariant identical(ledger.expected, old ledger.expected), ledger.unpaid == old ledger.unpaid
    invariant every (rule, toll) in tolled { leads_to_toll(ledger.expected, rule, toll) }
    invariant every rule in @met {
      @exits.has(rule)
        or @is_spent(options, rule)
        or (any exit in held_up { exit.0 == rule })
        or any exit in tolled { exit.0 == rule }
    }

    place = problem.rules[number].conclusion
    if @is_behind(place) or not options.world.rule_applies(number) { continue }
    if unpaid_basic(number, paid, options) is some(basic) {
      held_up.push((number, basic))
    } else if ledger.toll_on(place) is some(toll) {
      tolled.push((number, toll))
    } else if problem.symptoms.has(place) {
      return none
    } else {
      @reach(place)
    }
  }

  // A rule that leads to a place that has since been reached mustn't be charged for.
  held_up.retain(exit => not @is_behind(problem.rules[exit.0].conclusion))
  @exits = held_up.map(exit => exit.0) + tolled.map(exit => exit.0)
  var basics = held_up.map(exit => exit.1)
  basics.sort()
  basics.dedup()
  landmark = Landmark { candidates: basics, reports: tolled.map(exit => exit.1) }
  proof takes_an_exit(self, options, ledger.expected, landmark)
  landmark
}

fn Route.is_behind(self, place: FactId) -> Bool { @others.has(place) or @reached.has(place) }

fn Route.reach(edit self, fact: FactId) {
  claim identical(@others, old @others), @latest == old @latest
  claim every other: FactId {
    @reached.has(other) == (other == fact or (old @reached).has(other))
  }

  claim if (old self).has_met_all() { @has_met_all() }
  claim every number in old @exits { @exits.has(number) }
  claim every number in @met { (old @met).has(number) or @exits.has(number) }

  @reached.add(fact)
  for number in @others.problem.by_premise[fact] {
    if @met.add(number) { @exits.push(number) }
  }
}

// Returns a basic cause that the rule needs, and that hasn't been paid for.
fn unpaid_basic(number: Size, paid: World, options: Options) -> FactId? {
  claim if result is some(basic) { waits_for(options, number, basic) }

  premises = options.world.problem.rules[number].premises
  premises.first_where(premise => options.offers_basic(premise) and not paid.has(premise))
}

// The route starts from one of the options' assumptions, and each way on from it is an exit.
pub spec fn Route.is_within(self, options: Options) -> Bool {
  @has_start(options)
    and @has_met_all()
    and every number in @met { @exits.has(number) or @is_spent(options, number) }
}
