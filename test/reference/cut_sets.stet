// A second solver, for models that are too large for brute force. It shares no code with the
// package, and works the other way round: forward, as fault tree analysis does. It lists each
// fact's cut sets, which are the minimal sets of assumptions that derive it, up to a cost limit.
import ../models/cases { Answer, Case }

// Its facts are in alphabetical order.
data CutSet { cost: Int = 0, facts: List<Text> = [] }

// Returns every explanation that costs no more than the limit, sorted.
pub fn answers_up_to(case: Case, limit: Int) -> List<Answer> {
  cut_sets = find_cut_sets(case, limit)
  combine(case, case.seen.map(fact => cut_sets[fact]), limit)
    .filter(found => is_allowed(case, found.facts))
    .map(found => (found.cost, found.facts))
    .sorted()
}

// Applies the rules until nothing changes, so they may form circles.
fn find_cut_sets(case: Case, limit: Int) -> Map<Text, List<CutSet>> {
  var cut_sets = Map<Text, List<CutSet>>()
  for fact in facts_behind_seen(case) {
    cut_sets[fact] = []
    if case.costs.get(fact) is some(cost) { cut_sets[fact] = [CutSet { cost, facts: [fact] }] }
  }

  loop {
    var has_changed = false
    for (premises, conclusion) in case.rules {
      if not cut_sets.has(conclusion) { continue }
      for found in combine(case, premises.map(fact => cut_sets[fact]), limit) {
        if add_if_minimal(edit cut_sets[conclusion], found) { has_changed = true }
      }
    }

    if not has_changed { return cut_sets }
  }
}

fn facts_behind_seen(case: Case) -> Set<Text> {
  var facts = Set.of(case.seen)
  loop {
    before = facts.size
    for (premises, conclusion) in case.rules {
      if facts.has(conclusion) { facts.extend(premises) }
    }

    if facts.size == before { return facts }
  }
}

// Returns the minimal sets, within the limit, that include a set from each of the lists.
fn combine(case: Case, lists: [List<CutSet>], limit: Int) -> List<CutSet> {
  shares = share_costs(case, lists)
  var found = List<CutSet>(), unfinished: List<CutSet> = [CutSet {}]
  while unfinished.pop() is some(chosen) {
    unmet = lists.filter(list => not list.any(part => includes(chosen, part)))
    if chosen.cost + unmet.sum(list => least_share(list, chosen, shares)) > limit { continue }

    ways_on = unmet.map(list => {
      list.map(part => join(case, chosen, part)).filter(joined => joined.cost <= limit)
    })

    match ways_on.min_by(ways => ways.size) {
      some(fewest) => unfinished.extend(fewest)
      none => _ = add_if_minimal(edit found, chosen)
    }
  }

  found
}

// Divides each fact's cost among the lists that mention it. Whichever sets are chosen from them,
// their shares then add up to no more than their true cost.
fn share_costs(case: Case, lists: [List<CutSet>]) -> Map<Text, Int> {
  var mentions = Map<Text, Int>()
  for list in lists {
    for fact in Set.of(list.flat_map(part => part.facts)) { mentions.increment(fact) }
  }

  Map.of(mentions.keys(), fact => (fact, case.costs[fact] / mentions[fact]))
}

fn least_share(list: [CutSet], chosen: CutSet, shares: Map<Text, Int>) -> Int {
  unpaid = list.map(part => part.facts.filter(fact => not chosen.facts.has(fact)))
  unpaid.map(facts => facts.sum(fact => shares[fact])).min() else 0
}

fn join(case: Case, a: CutSet, b: CutSet) -> CutSet {
  facts = (a.facts + b.facts.filter(fact => not a.facts.has(fact))).sorted()
  CutSet { cost: facts.sum(fact => case.costs[fact]), facts }
}

fn includes(whole: CutSet, part: CutSet) -> Bool { part.facts.all(fact => whole.facts.has(fact)) }

fn add_if_minimal(edit sets: List<CutSet>, new: CutSet) -> Bool {
  if sets.any(other => includes(new, other)) { return false }
  sets.retain(other => not includes(other, new))
  sets.push(new)
  true
}

fn is_allowed(case: Case, assumptions: [Text]) -> Bool {
  var known = Set.of(assumptions)
  loop {
    before = known.size
    for (premises, conclusion) in case.rules {
      if premises.all(fact => known.has(fact)) { known.add(conclusion) }
    }

    if known.size == before { break }
  }

  not case.ruled_out.any(fact => known.has(fact))
    and not case.forbidden.any(combination => combination.all(fact => known.has(fact)))
}
