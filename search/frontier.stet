// A best-first search for sets of candidates.
//
// It splits the most promising branch by assuming candidates or rejecting them. The parts have no
// explanation in common, so none is found twice, however many derivations it has.
import ./branch { Assessment, Branch, Outlook }
import ./problem { FactId, Problem }

pub type Frontier {
  problem: Frozen<Problem>,
  decisions: List<Decision>,
  queue: Heap<Entry>,
  current: Work? = none,
}

// A branch that's being assessed. Unless it keeps its bound, the fallback is assessed next.
data Work { entry: Entry, assessment: Assessment, fallback: Entry? }

// Branches share their earlier decisions, so each is stored as the position of its last one.
data Decision { candidate: FactId, is_assumed: Bool, previous: Size? }

// An open branch holds the candidates to split it on.
type Status = unassessed | open(List<FactId>) | complete

data Entry {
  // No explanation in the branch costs less. For a complete branch, this is its exact cost.
  bound: i128,
  last_decision: Size?,
  assumed_count: Size,
  status: Status = :unassessed,
}

pub fn Frontier.new(take problem: Problem) -> Frontier {
  root = Entry { bound: 0, last_decision: none, assumed_count: 0 }
  Frontier { problem: Frozen.of(problem), decisions: [], queue: Heap.of([root], comes_first) }
}

pub fn Frontier.is_exhausted(self) -> Bool { @current is none and @queue.is_empty() }

// Carries on assessing a branch, or else takes up the most promising one. If that's complete, this
// returns its candidates, in order.
pub fn Frontier.step(edit self) -> List<FactId>? {
  if @current.take() is some(work) {
    @carry_on(work)
    return none
  }

  entry = try @queue.pop(comes_first)
  match entry.status {
    :unassessed => @begin(entry, fallback: none)
    :open(candidates) => @split(entry, candidates)
    :complete => return @branch_at(entry.last_decision).assumed.sorted()
  }

  none
}

// One part assumes all the candidates. Each of the others rejects one, and assumes those before it.
fn Frontier.split(edit self, entry: Entry, candidates: [FactId]) {
  var assuming = entry
  for at, candidate in candidates {
    rejecting = @decide(assuming, candidate, is_assumed: false)
    assuming = @decide(assuming, candidate, is_assumed: true)

    // The search dives into the part that assumes them all, or failing that, the one beside it.
    if at == candidates.size - 1 {
      @begin(assuming, fallback: rejecting)
    } else {
      @queue.push(rejecting, comes_first)
    }
  }
}

fn Frontier.decide(edit self, parent: Entry, candidate: FactId, is_assumed: Bool) -> Entry {
  @decisions.push(Decision { candidate, is_assumed, previous: parent.last_decision })
  Entry {
    bound: parent.bound,
    last_decision: @decisions.size - 1,
    assumed_count: parent.assumed_count + Int(is_assumed),
  }
}

fn Frontier.begin(edit self, entry: Entry, fallback: Entry?) {
  assessment = Assessment.start(@problem, @branch_at(entry.last_decision))
  @current = Work { entry, assessment, fallback }
}

fn Frontier.carry_on(edit self, take work: Work) {
  outlook = work.assessment.step() else {
    @current = work
    return
  }

  entry = work.entry
  new_bound =
    @queue_assessed(entry, outlook, spent: @problem.cost_of(work.assessment.branch.assumed))
  if work.fallback is some(other) {
    if new_bound == entry.bound {
      @queue.push(other, comes_first)
    } else {
      @begin(other, fallback: none)
    }
  }
}

// Returns the branch's new bound, or none if it's a dead end and has been dropped.
fn Frontier.queue_assessed(edit self, entry: Entry, outlook: Outlook, spent: i128) -> i128? {
  assessed = match outlook {
    :dead_end => return none
    :complete => Entry { ..entry, bound: spent, status: :complete }
    :open(estimate) => Entry {
      ..entry,
      bound: max(spent + estimate.extra_cost, entry.bound),
      status: :open(estimate.split_on),
    }
  }

  bound = assessed.bound
  @queue.push(assessed, comes_first)
  bound
}

fn Frontier.branch_at(self, last_decision: Size?) -> Branch {
  var branch = Branch {}, position = last_decision
  while position is some(at) {
    decision = @decisions[at]
    edit decided = if decision.is_assumed { branch.assumed } else { branch.rejected }
    decided.push(decision.candidate)
    position = decision.previous
  }

  branch
}

fn comes_first(a: Entry, b: Entry) -> Bool { (a.bound, a.tie_break()) < (b.bound, b.tie_break()) }

// Where many branches tie, the search carries on with its latest dive. If that comes to nothing, it
// starts again near the top, since the branches nearby tend to fail for the same reason.
fn Entry.tie_break(self) -> (Int, Int) {
  serial = @last_decision else 0
  match @status {
    :complete => (-2, serial)
    :open(_) => (-1, -serial)
    :unassessed => (@assumed_count, serial)
  }
}
