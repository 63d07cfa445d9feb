// Compares the package with a plain reading of the spec, which tries every set of assumptions.
import abduce
import random { Rng }

data Puzzle {
  rules: List<(List<Int>, Int)>,
  assumable: Map<Int, abduce.Cost>,
  forbidden: List<List<Int>>,
  seen: List<Int>,
  ruled_out: List<Int>,
  doubtful: List<abduce.Report<Int>> = [],
}

// A set of facts is a number, with a bit for each fact.
fn mask_of(facts: [Int]) -> Int {
  var mask = 0
  for fact in facts { mask |= 1 << fact }
  mask
}

fn includes(mask: Int, facts: [Int]) -> Bool { (mask_of(facts) & ~mask) == 0 }

fn Puzzle.derived_from(self, assumed: Int) -> Int {
  var known = assumed
  loop {
    before = known
    for (premises, conclusion) in @rules {
      if includes(known, premises) { known |= 1 << conclusion }
    }

    if known == before { return known }
  }
}

fn Puzzle.set_aside_by(self, known: Int) -> List<abduce.Report<Int>> {
  @doubtful.filter(report => match report.side {
    :seen => not includes(known, [report.fact])
    :ruled_out => includes(known, [report.fact])
  })
}

// Returns every explanation's assumptions, with their cost.
fn Puzzle.solve(self) -> Map<Int, i128> {
  var subsets: List<List<Int>> = [[]]
  for fact, _ in @assumable { subsets.append(subsets.map(subset => subset + [fact])) }

  ever_seen = @seen + @doubtful.filter(report => report.side is :seen).map(report => report.fact)
  var answers = Map<Int, i128>()
  for subset in subsets {
    assumed = mask_of(subset)
    known = @derived_from(assumed)
    if not includes(known, @seen) or (known & mask_of(@ruled_out)) != 0 { continue }
    if @forbidden.any(combination => includes(known, combination)) { continue }
    kept = ever_seen.filter(fact => includes(known, [fact]))
    if subset.any(fact => includes(@derived_from(assumed & ~(1 << fact)), kept)) { continue }
    answers[assumed] = subset.sum(fact => i128(@assumable[fact]))
      + @set_aside_by(known).sum(report => i128(report.price))
  }

  answers
}

fn Puzzle.model(self) -> abduce.Model<Int> {
  var model = abduce.Model<Int>.new()
  for (premises, conclusion) in @rules { model.add_rule(premises, conclusion) }
  for fact, cost in @assumable { model.may_assume(fact, cost) }
  for combination in @forbidden { model.forbid(combination) }

  model
}

// Returns how many explanations there were.
fn compare(puzzle: Puzzle) -> Int {
  model = puzzle.model()
  all_found = abduce.explain(model, puzzle.seen, puzzle.ruled_out, puzzle.doubtful).list()
  expected = puzzle.solve()
  expect Map.of(all_found, found => (mask_of(found.assumptions), found.cost)) == expected
  expect all_found.map(found => found.cost) == expected.values().sorted()

  for found in all_found {
    var known = mask_of(found.assumptions)
    predicted = puzzle.derived_from(known)
    expect mask_of(found.predictions.keys()) == predicted
    expect found.set_aside == puzzle.set_aside_by(predicted)

    reported = puzzle.doubtful.map(report => report.fact)
    to_reach = puzzle.seen + reported.filter(fact => includes(predicted, [fact]))
    for at, step in found.derivation {
      expect puzzle.rules.has((step.premises, step.conclusion))
      expect includes(known, step.premises) and not includes(known, [step.conclusion])
      expect to_reach.has(step.conclusion)
        or found.derivation[at + 1..].any(later => later.premises.has(step.conclusion))
      known |= 1 << step.conclusion
    }

    expect includes(known, to_reach)
  }

  all_found.size
}

type Few = Int where 0 <= it < 6

fn widened(facts: [Few]) -> List<Int> { facts.map(fact => Int(fact)) }

test "any tiny model has the explanations that brute force finds" (
  rules: List<(List<Few>, Few)>,
  costs: List<(Few, abduce.Cost)>,
  forbidden: List<[Few; 3]>,
  seen: List<Few>,
  ruled_out: Few?,
  doubtful: List<(Few, abduce.Side, abduce.Cost)>,
) {
  var puzzle = Puzzle {
    rules: rules.map(((premises, conclusion)) => (widened(premises), Int(conclusion))),
    assumable: Map.of(costs, ((fact, cost)) => (Int(fact), cost)),
    forbidden: forbidden.map(facts => widened(facts)),
    seen: widened(seen),
    ruled_out: if ruled_out is some(fact) { [fact] } else { [] },
  }

  _ = compare(puzzle)
  for (fact, side, price) in doubtful {
    puzzle.doubtful.push(abduce.Report<Int> { fact, side, price })
  }

  _ = compare(puzzle)
}

fn draw(edit rng: Rng, count: Size, low: Int, high: Int) -> List<Int> {
  List.filled_by(count, _ => low + rng.below(high - low))
}

// Wholly random models seldom have rival explanations. In these, most rules lead up from the causes
// (0 to 7) toward the symptoms (12 to 17), and a few lead anywhere, which makes circles.
fn tangled_puzzle(seed: Int) -> Puzzle {
  var rng = random.new(seed), rules = List<(List<Int>, Int)>()
  for conclusion in draw(edit rng, 20 + seed % 25, 8, 18) {
    count = [1, 1, 1, 2, 2, 3][rng.below(6)]
    rules.push((draw(edit rng, count, 0, conclusion), conclusion))
  }

  for conclusion in draw(edit rng, seed % 7, 0, 18) {
    count = [0, 1, 1, 2, 2, 2, 3][rng.below(7)]
    rules.push((draw(edit rng, count, 0, 18), conclusion))
  }

  cost_limit = [2, 5, 100][rng.below(3)]
  causes = List.filled_by(8, fact => Int(fact)) + draw(edit rng, 1, 8, 18)
  Puzzle {
    rules,
    assumable: Map.of(causes, fact => (fact, abduce.Cost(rng.below(cost_limit)))),
    forbidden: List.filled_by(seed % 4, at => draw(edit rng, 2 + at % 2, 0, 12)),
    seen: draw(edit rng, 1 + seed % 11 / 2, 12, 18),
    ruled_out: draw(edit rng, seed % 3, 4, 12),
  }
}

test "tangled models have the explanations that brute force finds" {
  set_time_limit(120s)
  counts = List.filled_by(3000, seed => compare(tangled_puzzle(seed)))

  // The comparison would show little if the puzzles were trivial.
  expect counts.count(count => count >= 4) > 750
}

// The same models, as a user would have them after some checks. Symptoms that weren't seen are
// ruled out, or are forbidden together with another fact, which may be one that was seen.
fn with_absent_symptoms(seed: Int) -> Puzzle {
  var puzzle = tangled_puzzle(seed), rng = random.new(-1 - seed)
  var unseen = List.filled_by(6, at => 12 + at).filter(fact => not puzzle.seen.has(fact))
  rng.shuffle(edit unseen)
  for symptom in unseen.first_items(1 + rng.below(2)) {
    match rng.below(4) {
      0 | 1 => puzzle.ruled_out.push(symptom)
      2 => puzzle.forbidden.push([symptom] + draw(edit rng, 1, 12, 18))
      else => puzzle.forbidden.push([symptom] + draw(edit rng, 1, 0, 12))
    }
  }

  // A symptom that was seen can be forbidden too, together with a cause or a step on the way.
  if rng.below(3) == 0 {
    puzzle.forbidden.push([puzzle.seen[0]] + draw(edit rng, 1, 0, 12))
  }

  puzzle
}

test "ruling out and forbidding symptoms leaves the explanations that brute force finds" {
  set_time_limit(120s)
  var narrowed = 0
  for seed in 0..3000 {
    count = compare(with_absent_symptoms(seed))
    if 0 < count < tangled_puzzle(seed).solve().size { narrowed += 1 }
  }

  // The checks have to matter, by removing some of a puzzle's explanations but not all.
  expect narrowed > 500
}

test "a symptom that's both seen and ruled out has no explanations" {
  var puzzle = tangled_puzzle(each(0..50))
  puzzle.ruled_out.push(puzzle.seen[0])
  expect compare(puzzle) == 0
}

// A network of six places (0 to 5) and nine links (6 to 14). Most links are plain, but some are
// one-way, free or used twice, and there may be conflicts, or rules that aren't links at all.
fn network_puzzle(seed: Int) -> Puzzle {
  var rng = random.new(seed), rules = List<(List<Int>, Int)>()
  links = List.filled_by(9, at => 6 + at)
  for link in links + draw(edit rng, seed % 3, 6, 15) {
    ends = draw(edit rng, 2, 0, 6)
    rules.push(([ends[0], link], ends[1]))
    if rng.below(4) > 0 { rules.push(([ends[1], link], ends[0])) }
  }

  for conclusion in draw(edit rng, seed % 7 / 3, 1, 8) {
    count = 1 + rng.below(3)
    rules.push((draw(edit rng, count, 0, 15), conclusion))
  }

  // The start is usually known, but sometimes has to be assumed.
  is_start_known = rng.below(4) > 0
  if is_start_known { rules.push(([], 0)) }
  causes = if is_start_known { links } else { links + [0] }
  cost_limit = [2, 5, 100][rng.below(3)]
  Puzzle {
    rules,
    assumable: Map.of(causes, fact => (fact, abduce.Cost(rng.below(cost_limit)))),
    forbidden: List.filled_by(seed % 5 / 2, _ => draw(edit rng, 2, 1, 15)),
    seen: [5] + draw(edit rng, seed % 11 / 9, 0, 15),
    ruled_out: draw(edit rng, seed % 4 / 3, 1, 5),
  }
}

test "small networks have the explanations that brute force finds" {
  set_time_limit(120s)
  counts = List.filled_by(2000, seed => compare(network_puzzle(seed)))
  expect counts.count(count => count >= 4) > 400
}

// Puts most of a puzzle's reports in doubt, and adds doubtful ones about any fact. Those may repeat
// or contradict the others, and fact 18 is in no model.
fn with_doubts(firm: Puzzle, seed: Int, extra_seen: Size) -> Puzzle {
  var rng = random.new(1_000_000 + seed), puzzle = Puzzle { ..firm, seen: [], ruled_out: [] }
  var seen = draw(edit rng, extra_seen, 0, 19), ruled_out = draw(edit rng, seed % 9, 0, 19)
  for fact in firm.seen {
    if rng.below(4) == 0 { puzzle.seen.push(fact) } else { seen.push(fact) }
  }

  for fact in firm.ruled_out {
    if rng.below(4) == 0 { puzzle.ruled_out.push(fact) } else { ruled_out.push(fact) }
  }

  price_limit = [2, 6, 60, 500][rng.below(4)]
  for (side, facts) in [(abduce.Side.seen, seen), (abduce.Side.ruled_out, ruled_out)] {
    for fact in facts {
      puzzle.doubtful.push(abduce.Report<Int> { fact, side, price: rng.below(price_limit) })
    }
  }

  rng.shuffle(edit puzzle.doubtful)
  puzzle
}

test "tangled models with doubtful reports have the explanations that brute force finds" {
  set_time_limit(120s)
  counts = List.filled_by(2000, seed => compare(with_doubts(tangled_puzzle(seed), seed, seed % 5)))
  expect counts.count(count => count >= 10) > 750
}

test "so do small networks with doubtful reports" {
  set_time_limit(120s)
  counts = List.filled_by(2000, seed => {
    compare(with_doubts(network_puzzle(seed), seed, extra_seen: seed % 13 / 10))
  })

  expect counts.count(count => count >= 4) > 750
}

// The same networks, with facts 15 to 17 as effects of links and places, or as gates that need two
// places. Up to five facts of any kind are seen.
fn branching_puzzle(seed: Int) -> Puzzle {
  var puzzle = network_puzzle(seed), rng = random.new(3_000_000 + seed)
  for effect in 15..18 {
    for _ in 0..1 + rng.below(2) {
      link = draw(edit rng, 1, 6, 15)
      premises = match rng.below(4) {
        0 => link
        1 => link + draw(edit rng, 1, 0, 6)
        2 => draw(edit rng, 2, 1, 6)
        else => draw(edit rng, 1, 0, effect)
      }

      puzzle.rules.push((premises, effect))
    }
  }

  puzzle.seen = draw(edit rng, 1 + seed % 3, 1, 6) + draw(edit rng, rng.below(3), 6, 18)
  puzzle.ruled_out += draw(edit rng, rng.below(4) / 3, 15, 18)
  puzzle
}

test "so do small networks with several symptoms, and with effects and gates" {
  set_time_limit(120s)
  firm = List.filled_by(2000, seed => compare(branching_puzzle(seed)))
  doubted = List.filled_by(2000, seed => compare(with_doubts(branching_puzzle(seed), seed, 0)))
  expect firm.count(count => count >= 4) > 250 and doubted.count(count => count >= 4) > 750
}

// Takes all of a search's explanations as contenders, a few at a time, and in between lets it take
// some steps and pause. Returns how many requests were cut short by their margins.
fn compare_contenders(puzzle: Puzzle, seed: Int) -> Int {
  model = puzzle.model()
  var search = abduce.explain(model, puzzle.seen, puzzle.ruled_out, puzzle.doubtful)
  usual = abduce.explain(model, puzzle.seen, puzzle.ruled_out, puzzle.doubtful).list()
  costs = puzzle.solve().values().sorted()

  var rng = random.new(2_000_000 + seed), given = List<abduce.Explanation<Int>>(), cut_short = 0
  while costs.get(given.size) is some(first) {
    // The margin just reaches one of the next few explanations, or just misses it.
    left = costs[given.size..]
    margin = max(Int(left[rng.below(min(left.size, 5))] - first) - rng.below(2), 0)
    count = rng.below(6)
    contenders = search.contenders(margin, count)
    expect contenders.map(found => found.cost)
      == left.filter(cost => cost - first <= margin).first_items(count)
    if contenders.size < min(count, left.size) { cut_short += 1 }

    given.append(contenders)
    if search.next_within(rng.below(8)) is :found(found) { given.push(found) }
  }

  expect given == usual
  expect search.contenders(margin: Int.max_value(), count: 10).is_empty()
  cut_short
}

test "contenders have the costs that brute force finds, and leave the search's order as it was" {
  set_time_limit(120s)
  var cut_short = 0
  for seed in 0..500 {
    for firm in [tangled_puzzle(seed), network_puzzle(seed)] {
      cut_short += compare_contenders(firm, seed)
      cut_short += compare_contenders(with_doubts(firm, seed, extra_seen: seed % 3), seed)
    }
  }

  // The margins have to matter.
  expect cut_short > 1500
}
