// A best-first search for sets of candidates.
//
// Each step splits the most promising branch in two, by assuming a candidate or rejecting it. The
// halves have no explanation in common, so none is found twice, however many derivations it has.
import ./branch { Branch, assess }
import ./problem { FactId, Problem }

pub type Frontier { problem: Problem, decisions: List<Decision>, queue: Heap<Entry> }

// Branches share their earlier decisions, so each is stored as the position of its last one.
data Decision { candidate: FactId, is_assumed: Bool, previous: Size? }

data Entry {
  // No explanation in the branch costs less. For a complete branch, this is its exact cost.
  bound: i128,
  last_decision: Size?,
  // This is none if the branch is complete.
  split_on: FactId?,
}

pub fn Frontier.new(take problem: Problem) -> Frontier {
  var frontier = Frontier { problem, decisions: [], queue: Heap() }
  frontier.enqueue(none, 0)
  frontier
}

pub fn Frontier.is_exhausted(self) -> Bool { @queue.is_empty() }

// Takes up the most promising branch. If that's complete, this returns its candidates, in order.
pub fn Frontier.step(edit self) -> List<FactId>? {
  entry = try @queue.pop(comes_first)
  candidate = entry.split_on else return @branch_at(entry.last_decision).assumed.sorted()
  for is_assumed in [false, true] {
    @decisions.push(Decision { candidate, is_assumed, previous: entry.last_decision })
    @enqueue(@decisions.size - 1, entry.bound)
  }

  none
}

fn Frontier.enqueue(edit self, last_decision: Size?, parent_bound: i128) {
  branch = @branch_at(last_decision)
  spent = branch.assumed.sum(candidate => i128(@problem.costs[candidate]))
  entry = match assess(@problem, branch) {
    :dead_end => return
    :complete => Entry { bound: spent, last_decision, split_on: none }
    :open(estimate) => Entry {
      bound: max(spent + estimate.extra_cost, parent_bound),
      last_decision,
      split_on: estimate.split_on,
    }
  }

  @queue.push(entry, comes_first)
}

fn Frontier.branch_at(self, last_decision: Size?) -> Branch {
  var branch = Branch {}, position = last_decision
  while position is some(at) {
    decision = @decisions[at]
    edit decided = if decision.is_assumed { branch.assumed } else { branch.rejected }
    decided.push(decision.candidate)
    position = decision.previous
  }

  branch
}

// A tie goes to the newer branch. Where many explanations cost the same, the search then finishes
// one before it starts on the rest.
fn comes_first(a: Entry, b: Entry) -> Bool {
  if a.bound != b.bound { return a.bound < b.bound }
  (a.last_decision else -1) > (b.last_decision else -1)
}
