// Finds a landmark by walking backward from a goal, through the facts that are still missing.
part proofs/cut

import ../logic/laws { by_induction }
import ../logic/rules { Rule, follows }
import ./bound { Landmark, Options }
import ./ledger { Ledger, is_toll }
import ./problem { FactId }
import ./world { World }

// Missing facts that can only be derived from each other, or by way of a toll. Those farthest from
// the goal come last. The landmark has the candidates among them, and those tolls.
pub data Cut { facts: Set<FactId>, landmark: Landmark }

// A rule needs all of its premises, so it's enough to follow one that's missing. This follows the
// one that came last to the options' world, since that needs the most expensive assumption.
//
// The walk stops at a step with one use until its tolls are paid. They're part of what that one way
// to the goal costs, and if the step takes several causes, none of those alone would lead to them.
// A step with several uses belongs to no one way, so its tolls are left to be found from its
// causes, or by a split on it. Stopping there too would give a true landmark, but on the tests'
// models it saves next to no work, and it changes the order of ties.
pub fn find_cut(goal: FactId, world: World, edit ledger: Ledger, options: Options) -> Cut {
  proved require options.cover(world, world.trail.size), options.expect_all(ledger.expected)
  claim identical(ledger.expected, old ledger.expected), ledger.unpaid == old ledger.unpaid
  claim if not world.holds(goal) { options.is_behind(goal, result.landmark) }
  claim world.holds(goal) or every fact in result.facts { not world.holds(fact) }

  problem = world.problem
  var wanted = Set.of([goal]), candidates = List<FactId>(), tolls = Map<FactId, Size>(), next = 0
  while next < wanted.size {
    invariant wanted.has(goal), world.holds(goal) or every fact in wanted { not world.holds(fact) }
    invariant identical(ledger.expected, old ledger.expected), ledger.unpaid == old ledger.unpaid
    invariant every id, toll in tolls { is_toll(ledger.expected, id, toll) }
    invariant every id in candidates { options.offer(id) }
    invariant every id in wanted.keys()[..next] {
      if options.offer(id) { candidates.has(id) or tolls.has(id) }
    }

    invariant every rule in problem.rules {
      if wanted.keys()[..next].has(rule.conclusion) {
        is_cut(options, rule, wanted) or tolls.has(rule.conclusion)
      }
    }

    spec earlier = wanted
    fact = wanted.key_at(next)
    next += 1

    is_own_step = options.shape.has_one_use(fact) and not problem.by_conclusion[fact].is_empty()
    if is_own_step and ledger.toll_on(fact) is some(toll) {
      tolls[fact] = toll
      continue
    }

    if options.is_available.get(fact) == true { candidates.push(fact) }
    for at, number in problem.by_conclusion[fact] {
      invariant earlier.keys().is_prefix_of(wanted.keys())
      invariant world.holds(goal) or every other in wanted { not world.holds(other) }
      invariant every done in problem.by_conclusion[fact][..at] {
        is_cut(options, problem.rules[done], wanted)
      }

      if not options.world.rule_applies(number) { continue }
      hardest = problem.rules[number].premises.max_by(
        premise => (not world.has(premise), options.world.position(premise))
      )
      wanted.add(hardest else panic("a rule with no premises has already been applied"))
    }

    prove every number, rule in problem.rules {
      if rule.conclusion == fact {
        problem.by_conclusion[fact].has(number) and is_cut(options, rule, wanted)
      }
    }

    prove wanted.keys()[..next] == earlier.keys()[..next - 1] + [fact]
  }

  landmark = Landmark { candidates, reports: tolls.values() }
  proof if not world.holds(goal) {
    cut_is_landmark(options, ledger.expected, goal, wanted, tolls, landmark)
  }

  Cut { facts: wanted, landmark }
}
