// Branches share their earlier decisions, so each is stored as the position of its last one.
import ./branch { Branch }
import ./problem { FactId }

pub type Decisions { list: List<Decision> }
  claim every decision in @list {
    stores(@list, decision.previous)
      and decision.choices
        == decision.previous.choices.and_then(decision.candidate, decision.is_assumed)
  }

data Decision { candidate: FactId, is_assumed: Bool, previous: Place, choices: ProofOnly<Choices> }

// Where a branch is stored, and what it has decided.
pub data Place { last_decision: Size?, choices: ProofOnly<Choices> }

// A Branch for proofs, whose lists can be of any size.
pub spec data Choices { assumed: List<FactId> = [], rejected: List<FactId> = [] }

pub fn Decisions.new() -> Decisions { Decisions { list: [] } }

pub fn Place.root() -> Place {
  Place { last_decision: none, choices: proof_only(Choices {}) }
}

// Returns the place of the branch that makes one more decision than its parent.
pub fn Decisions.add(edit self, parent: Place, candidate: FactId, is_assumed: Bool) -> Place {
  proved require @has(parent)
  claim @has(result), result.choices == parent.choices.and_then(candidate, is_assumed)
  claim @extend(old self)

  choices: ProofOnly<Choices> = proof_only(parent.choices.and_then(candidate, is_assumed))
  @list.push(Decision { candidate, is_assumed, previous: parent, choices })
  Place { last_decision: @list.size - 1, choices }
}

pub fn Decisions.branch_at(self, place: Place) -> Branch {
  proved require @has(place)
  claim result.assumed == place.choices.assumed, result.rejected == place.choices.rejected

  var branch = Branch {}, rest = place
  while rest.last_decision is some(at) {
    invariant @has(rest)
    invariant branch.assumed + rest.choices.assumed == place.choices.assumed
    invariant branch.rejected + rest.choices.rejected == place.choices.rejected

    decision = @list[at]
    edit decided = if decision.is_assumed { branch.assumed } else { branch.rejected }
    decided.push(decision.candidate)
    rest = decision.previous
  }

  branch
}

pub spec fn Choices.and_then(self, candidate: FactId, is_assumed: Bool) -> Choices {
  if is_assumed {
    Choices { ..self, assumed: [candidate] + @assumed }
  } else {
    Choices { ..self, rejected: [candidate] + @rejected }
  }
}

pub spec fn Choices.allow(self, solution: [FactId]) -> Bool {
  (every id in @assumed { solution.has(id) }) and every id in @rejected { not solution.has(id) }
}

pub spec fn Choices.leave_open(self, id: FactId) -> Bool {
  not @assumed.has(id) and not @rejected.has(id)
}

pub spec fn Decisions.has(self, place: Place) -> Bool { stores(@list, place) }

pub spec fn Decisions.extend(self, earlier: Decisions) -> Bool { earlier.list.is_prefix_of(@list) }

spec fn stores(list: [Decision], place: Place) -> Bool {
  match place.last_decision {
    some(at) => at < list.size and list[at].choices == place.choices
    none => place.choices == Choices {}
  }
}
