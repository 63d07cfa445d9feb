// A best-first search for sets of candidates.
//
// It splits the most promising branch by assuming candidates or rejecting them, or by whether a
// step on the way or a doubtful symptom holds. The parts have no explanation in common, so none is
// found twice, however many derivations it has.
part proofs/frontier

import ../logic/laws { have_same_items }
import ./bound { Split }
import ./branch { Assessment, Branch, Outlook, part_costs_no_more }
import ./decisions { Choice, Decisions, Address }
import ./problem { FactId, Problem }
import ./shape { Shape }

pub type Frontier {
  pub readonly problem: Frozen<Problem>,
  shape: Frozen<Shape>,
  decisions: Decisions,
  queue: Heap<Entry>,
  current: Work? = none,
}
  claim is_heap(@queue.items(), comes_first)
  claim every entry in @queue.items() { @can_hold(entry) }
  claim if @current is some(work) { @can_do(work) }

// A branch that's being assessed. Unless it keeps its bound, the fallback is assessed next.
data Work { entry: Entry, assessment: Assessment, fallback: Entry? }

type Status = unassessed | open(Split) | complete

data Entry {
  // No explanation in the branch costs less. For a complete branch, this is its exact cost.
  bound: i128,
  address: Address,
  assumed_count: Size,
  status: Status = :unassessed,
}

pub fn Frontier.new(take problem: Problem) -> Frontier {
  claim identical(result.problem.value, problem)
  claim every solution: List<FactId> { result.branches_with(solution) == 1 }

  frozen = Frozen.of(problem)
  shape = Frozen.of(Shape.of(frozen))
  var frontier = Frontier { problem: frozen, shape, decisions: Decisions.new(), queue: Heap() }
  frontier.enqueue(Entry { bound: 0, address: Address.root(), assumed_count: 0 })
  frontier
}

pub fn Frontier.is_exhausted(self) -> Bool {
  claim if result {
    every solution: List<FactId> { @branches_with(solution) == 0 }
  }

  @current is none and @queue.is_empty()
}

// Whether a branch is left whose bound is no more than the limit.
pub fn Frontier.has_branch_within(self, limit: i128) -> Bool {
  claim every solution: List<FactId> {
    if not result and @problem.is_solved_by(solution) and @branches_with(solution) > 0 {
      @problem.total_cost(solution) > limit
    }
  }

  (@current is some(work) and work.entry.bound <= limit)
    or (@queue.peek() is some(entry) and entry.bound <= limit)
}

// Carries on assessing a branch, or else takes up the most promising one. If that's complete, this
// returns its candidates, in order.
pub fn Frontier.step(edit self) -> List<FactId>? {
  claim identical(@problem, old @problem)

  // A solution leaves the frontier just when it's returned.
  claim every solution: List<FactId> {
    if @problem.is_solved_by(solution) {
      (old self).branches_with(solution)
        == @branches_with(solution) + Int(result is some(ids) and have_same_items(ids, solution))
    }
  }

  // No solution that stays is cheaper than what's returned.
  claim every solution: List<FactId> {
    if result is some(ids) and @problem.is_solved_by(solution) and @branches_with(solution) > 0 {
      @problem.total_cost(ids) <= @problem.total_cost(solution)
    }
  }

  // What's returned costs just what the lowest bound was.
  claim every limit: i128 {
    if result is some(ids) and (old self).has_branch_within(limit) {
      @problem.total_cost(ids) <= limit
    }
  }

  if @current.take() is some(work) {
    @carry_on(work)
    return none
  }

  entry = try @queue.pop(comes_first)

  // No branch that's left has a lower bound, which is why a complete one is the cheapest.
  prove every other in @queue.items() { entry.bound <= other.bound }

  match entry.status {
    :unassessed => @begin(entry, fallback: none)
    :open(:candidates(candidates)) => @split(entry, candidates)
    :open(:step(fact)) => @split_on_step(entry, fact)
    :open(:symptoms(symptoms)) => @split_on_symptoms(entry, symptoms)
    :complete => {
      ids = @decisions.branch_at(entry.address).assumed.sorted()
      prove have_same_items(ids, entry.address.choices.assumed)
      prove @problem.total_cost(ids) == entry.bound
      prove every solution: List<FactId> {
        if @problem.is_solved_by(solution) {
          entry.address.choices.allow(@problem.value, solution) == have_same_items(ids, solution)
        }
      }

      return ids
    }
  }

  none
}

// One part assumes all the candidates. Each of the others rejects one, and assumes those before it.
fn Frontier.split(edit self, entry: Entry, candidates: [FactId]) {
  proved require @current is none, @can_hold(entry), entry.can_split_on(candidates)
  claim @gained(old self, entry, none)

  var assuming = entry
  for at, candidate in candidates {
    invariant every later in at..candidates.size {
      assuming.address.choices.leave_open(candidates[later])
    }

    invariant every solution: List<FactId> {
      @branches_with(solution) + assuming.count_of(@problem.value, solution)
        == (old self).branches_with(solution) + entry.count_of(@problem.value, solution)
    }

    rejecting = @decide(assuming, candidate, :rejected)
    assuming = @decide(assuming, candidate, :assumed)

    // The search dives into the part that assumes them all, or failing that, the one beside it.
    if at == candidates.size - 1 { return @begin(assuming, fallback: rejecting) }
    @enqueue(rejecting)
  }
}

// One part has the explanations that lead to the fact, in whatever way, and the other has the rest.
fn Frontier.split_on_step(edit self, entry: Entry, fact: FactId) {
  proved require @current is none, @can_hold(entry)
  claim @gained(old self, entry, none)

  present = @decide(entry, fact, :present)
  absent = @decide(entry, fact, :absent)
  @begin(present, fallback: absent)
}

// One part does without all the symptoms. Each of the others derives one, but none before it.
fn Frontier.split_on_symptoms(edit self, entry: Entry, symptoms: [FactId]) {
  proved require @current is none, @can_hold(entry)
  claim @gained(old self, entry, none)

  var without = entry
  for symptom in symptoms {
    invariant every solution: List<FactId> {
      @branches_with(solution) + without.count_of(@problem.value, solution)
        == (old self).branches_with(solution) + entry.count_of(@problem.value, solution)
    }

    present = @decide(without, symptom, :present)
    without = @decide(without, symptom, :absent)
    @enqueue(present)
  }

  @begin(without, fallback: none)
}

fn Frontier.decide(edit self, parent: Entry, fact: FactId, choice: Choice) -> Entry {
  proved require @can_hold(parent)
  proved require choice is :present | :absent or parent.address.choices.leave_open(fact)
  claim identical(@problem, old @problem),
    identical(@queue, old @queue),
    identical(@current, old @current)
  claim @can_hold(result), @can_hold(parent)
  claim result.address.choices == parent.address.choices.and_then(fact, choice)
  claim result.bound == parent.bound

  Entry {
    bound: parent.bound,
    address: @decisions.add(parent.address, fact, choice),
    assumed_count: parent.assumed_count + Int(choice is :assumed),
  }
}

fn Frontier.begin(edit self, entry: Entry, fallback: Entry?) {
  proved require @current is none, @can_hold(entry)
  proved require if fallback is some(other) { @can_hold(other) and other.bound == entry.bound }
  claim @gained(old self, entry, fallback)

  assessment = Assessment.start(@problem, @shape, @decisions.branch_at(entry.address))
  @current = Work { entry, assessment, fallback }
}

fn Frontier.carry_on(edit self, take work: Work) {
  proved require @current is none, @can_do(work)
  claim @gained(old self, work.entry, work.fallback)

  outlook = work.assessment.step() else {
    @current = work
    return
  }

  new_bound = @queue_assessed(work.entry, work.assessment.branch, outlook)
  fallback = work.fallback else return
  if new_bound == work.entry.bound { @enqueue(fallback) } else { @begin(fallback, fallback: none) }
}

// Returns the branch's new bound, or none if it's a dead end and has been dropped.
fn Frontier.queue_assessed(edit self, entry: Entry, branch: Branch, outlook: Outlook) -> i128? {
  proved require @can_hold(entry),
    entry.address.choices.are_those_of(branch),
    outlook.is_true_of(@problem.value, branch)
  claim @gained(old self, entry, none)
  claim identical(@decisions, old @decisions), identical(@current, old @current)

  spent = @problem.cost_of(branch.assumed)
  prove every solution: List<FactId> {
    if entry.address.choices.allow(@problem.value, solution) {
      spent <= @problem.assumed_cost(solution)
    }
  } by {
    part_costs_no_more(@problem.value, branch.assumed, solution)
  }

  assessed = match outlook {
    :dead_end => return none
    :complete(penalty) => Entry { ..entry, bound: spent + penalty, status: :complete }
    :open(estimate) => Entry {
      ..entry,
      bound: max(spent + estimate.extra_cost, entry.bound),
      status: :open(estimate.split_on),
    }
  }

  bound = assessed.bound
  @enqueue(assessed)
  bound
}

fn Frontier.enqueue(edit self, take entry: Entry) {
  proved require @can_hold(entry)
  claim identical(@problem, old @problem),
    identical(@decisions, old @decisions),
    identical(@current, old @current)
  claim every solution: List<FactId> {
    @branches_with(solution)
      == (old self).branches_with(solution) + entry.count_of(@problem.value, solution)
  }

  @queue.push(entry, comes_first)
}

fn comes_first(a: Entry, b: Entry) -> Bool { (a.bound, a.tie_break()) < (b.bound, b.tie_break()) }

// Where many branches tie, the search carries on with its latest dive. If that comes to nothing, it
// starts again near the top, since the branches nearby tend to fail for the same reason.
fn Entry.tie_break(self) -> (Int, Int) {
  serial = @address.last_decision else 0
  match @status {
    :complete => (-2, serial)
    :open(_) => (-1, -serial)
    :unassessed => (@assumed_count, serial)
  }
}

// How many of the branches that are left have this solution.
pub spec fn Frontier.branches_with(self, solution: [FactId]) -> Int {
  claim result >= 0

  @queue.items().count(entry => entry.address.choices.allow(@problem.value, solution))
    + if @current is some(work) {
      count_in(@problem.value, work.entry, work.fallback, solution)
    } else {
      0
    }
}
