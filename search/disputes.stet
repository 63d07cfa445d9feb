// Chooses what to split on when a plan costs more than the bound, and goes against a doubtful
// report. Like a conflict, that's best settled now, or it would be met again after every
// combination of the other decisions.
import ../logic/model { Report }
import ./ledger { Ledger }
import ./problem { FactId }
import ./shape { Shape }
import ./world { World }

// The reports that rule out a fact that the branch hasn't settled, by whether the bound is known to
// have counted their whole price.
pub type Disputes {
  overlooked: List<Report<FactId>>,
  counted: List<Report<FactId>>,
  // For each candidate, how many payments were taken from a toll on it.
  pub readonly toll_counts: Map<FactId, Int>,
}

pub fn Disputes.new(
  ledger: Ledger,
  take toll_counts: Map<FactId, Int>,
  has_assumed: Bool,
  shape: Shape,
) -> Disputes {
  claim identical(result.toll_counts, toll_counts)

  problem = ledger.expected.problem.value
  var disputes = Disputes { overlooked: [], counted: [], toll_counts }

  // A route's tolls aren't counted until it's under way, so at its start they'd all be in dispute.
  if shape.is_network and not has_assumed { return disputes }

  for number, report in problem.reports {
    if report.side is :seen or report.price == 0 or ledger.expected.has(report.fact) { continue }

    // A route also pays tolls down side turnings, which adds nothing to the bound.
    if ledger.unpaid[number] > 0 or shape.is_network {
      disputes.overlooked.push(report)
    } else {
      disputes.counted.push(report)
    }
  }

  disputes
}

// Returns the fact of the dearest report that the plan goes against and the bound overlooked. The
// world has what the plan leads to.
pub fn Disputes.dearest_missed(self, world: World) -> FactId? {
  @overlooked.filter(report => world.has(report.fact)).max_by(report => report.price)?.fact
}

// A cause that lies behind many symptoms can use up tolls that the plan's causes should have paid.
// It's only blamed if it took half as many again as any of those, since otherwise one of the plan's
// own is a better thing to split on.
pub fn Disputes.spender(self, plan: [FactId], world: World) -> FactId? {
  claim if result is some(cause) { @toll_counts.has(cause) }

  owed = @counted.filter(report => world.has(report.fact))
  if owed.is_empty() { return none }

  spender = try @toll_counts.keys().max_by(candidate => @toll_counts[candidate])
  stands_out = plan.all(cause => 2 * @toll_counts[spender] > 3 * (@toll_counts.get(cause) else 0))
  if not stands_out { return none }

  // Tolls on its own effects are no loss to the plan.
  effects = World.new(world.problem, [spender])
  if owed.any(report => effects.has(report.fact)) { spender } else { none }
}
