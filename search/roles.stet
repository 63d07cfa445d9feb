// What each fact does on the way to the symptoms. This affects only how fast solutions are found.
//
// A rule that leads to no symptom, such as one for a warning light or a conflict, doesn't count as
// a use of its premises.
import ./problem { FactId, Problem }

pub type Role =
  | symptom
  // Several rules use it. It's the owner of this many causes.
  | shared(Size)
  // Just one rule uses it. Its owner is the first fact on from there that's shared or a symptom.
  | owned_by(FactId)
  | side_effect

pub fn Role.own_causes(self) -> Size {
  if self is :shared(count) { count } else { 0 }
}

// Returns the role of each fact.
pub fn find_roles(problem: Problem) -> List<Role> {
  var roles = List.filled(problem.fact_count(), Role.side_effect)

  // A fact with one use comes after the fact that it leads to.
  on_the_way = problem.facts_behind_symptoms()
  for fact in on_the_way {
    roles[fact] = match problem.uses_of(fact, on_the_way) {
      _ if problem.symptoms.has(fact) => :symptom
      [number] => :owned_by(owner_of(problem.rules[number].conclusion, roles))
      else => :shared(0)
    }
  }

  for cause in 0..problem.costs.size {
    if roles[cause] is :owned_by(owner) and roles[owner] is :shared(count) {
      roles[owner] = :shared(count + 1)
    }
  }

  roles
}

// A fact that has no owner stands for itself.
pub fn owner_of(fact: FactId, roles: [Role]) -> FactId {
  if roles[fact] is :owned_by(owner) { owner } else { fact }
}
