// Guesses the shape of a problem, so that the search can choose how to bound and split its
// branches. This affects how fast solutions are found, and the order of ties. It can't affect which
// solutions there are, or what they cost, and no claim mentions it.
import ../logic/rules { Rule }
import ./problem { FactId, Problem }
import ./world { World }

// The most places that a network may have to get to. The work for each branch triples with each.
pub const max_targets = 10

// A vote's states are a few rules that each take many assumptions. If a state has one derived part
// too, those assumptions look like links, but a real link has a rule almost to itself. So it's
// taken for a vote if its links have no more than this many rules, with this many to a rule.
const max_vote_rules = 10
const min_links_per_vote_rule = 5

pub type Shape {
  // Whether its solutions are mostly routes.
  pub readonly is_network: Bool,
  pub readonly roles: List<Role>,
}

// What a fact does on the way to the symptoms.
pub type Role =
  | symptom
  // Several rules use it. It's the owner of this many causes.
  | shared(Size)
  // Just one rule uses it. Its owner is the first fact on from there that's shared or a symptom.
  | owned_by(FactId)
  | side_effect

// A use of a fact is a rule that takes it on toward a symptom. A rule that leads to none, such as
// one for a warning light or a conflict, doesn't count.
data Uses {
  // The symptoms, and then the facts that have uses. Each comes after a fact that it leads to.
  on_the_way: Set<FactId>,
  by_fact: List<List<Size>>,
}

pub fn Shape.of(problem: Frozen<Problem>) -> Shape {
  uses = find_uses(problem.value)
  Shape { is_network: looks_like_network(problem, uses), roles: find_roles(problem.value, uses) }
}

pub fn Shape.has_one_use(self, fact: FactId) -> Bool { @roles[fact] is :owned_by(_) }

// A fact that has no owner stands for itself.
pub fn Shape.owner_of(self, fact: FactId) -> FactId { owner_in(@roles, fact) }

pub fn Shape.own_causes(self, fact: FactId) -> Size {
  if @roles[fact] is :shared(count) { count } else { 0 }
}

fn find_uses(problem: Problem) -> Uses {
  var on_the_way = copy problem.symptoms, next = 0
  var by_fact = List.filled(problem.fact_count(), List<Size>())
  while next < on_the_way.size {
    for number in problem.by_conclusion[on_the_way.key_at(next)] {
      on_the_way.extend(problem.rules[number].premises)
      for premise in problem.rules[number].premises { by_fact[premise].push(number) }
    }

    next += 1
  }

  Uses { on_the_way, by_fact }
}

fn find_roles(problem: Problem, uses: Uses) -> List<Role> {
  var roles = List.filled(problem.fact_count(), Role.side_effect)
  for fact in uses.on_the_way {
    roles[fact] = match uses.by_fact[fact] {
      _ if problem.symptoms.has(fact) => :symptom
      [number] => :owned_by(owner_in(roles, problem.rules[number].conclusion))
      else => :shared(0)
    }
  }

  for cause in 0..problem.costs.size {
    if roles[cause] is :owned_by(owner) and roles[owner] is :shared(count) {
      roles[owner] = :shared(count + 1)
    }
  }

  roles
}

fn owner_in(roles: [Role], fact: FactId) -> FactId {
  if roles[fact] is :owned_by(owner) { owner } else { fact }
}

// A network has a few places to get to, and most of its candidates are links. A place is a fact
// that rules lead to, and that isn't given. Treating other problems as networks tends to slow them
// down.
fn looks_like_network(problem: Frozen<Problem>, uses: Uses) -> Bool {
  var is_place = problem.by_conclusion.map(numbers => not numbers.is_empty())
  for given in World.new(problem, []).trail { is_place[given] = false }
  targets = problem.symptoms.count(fact => is_place[fact] and not is_ruled_out(fact, problem.value))
  if not (1 <= targets <= max_targets) { return false }

  place_counts = problem.rules.map(rule => rule.premises.count(premise => is_place[premise]))
  in_use = problem.cheapest_first.filter(id => not problem.by_premise[id].is_empty())
  links = in_use.filter(id => {
    not is_place[id] and is_link(uses.by_fact[id], place_counts, problem.value)
  })

  2 * links.size > in_use.size and not looks_like_vote(links, uses)
}

fn is_ruled_out(fact: FactId, problem: Problem) -> Bool {
  problem.by_premise[fact].any(
    number => problem.rules[number] == Rule { premises: [fact], conclusion: problem.contradiction }
  )
}

// Whether these are the uses of a link, which leads on from one place at a time, and has just two
// ends.
fn is_link(numbers: [Size], place_counts: [Int], problem: Problem) -> Bool {
  numbers.map(number => place_counts[number]).max() == 1
    and Set.of(numbers.map(number => problem.rules[number].conclusion)).size <= 2
}

fn looks_like_vote(links: [FactId], uses: Uses) -> Bool {
  rule_count = Set.of(links.flat_map(link => uses.by_fact[link])).size
  rule_count <= max_vote_rules and links.size >= min_links_per_vote_rule * rule_count
}
