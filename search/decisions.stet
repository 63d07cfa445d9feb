// Branches share their earlier decisions, so each is stored as the position of its last one.
import ../logic/rules { follows }
import ./branch { Branch }
import ./problem { FactId, Problem }

pub type Decisions { list: List<Decision> }
  claim every decision in @list {
    stores(@list, decision.previous)
      and decision.choices == decision.previous.choices.and_then(decision.fact, decision.choice)
  }

// Which of a branch's lists a fact goes into.
pub type Choice = assumed | rejected | present | absent

data Decision { fact: FactId, choice: Choice, previous: Address, choices: ProofOnly<Choices> }

// Where a branch is stored, and what it has decided.
pub data Address { last_decision: Size?, choices: ProofOnly<Choices> }

// A Branch for proofs, whose lists can be of any size.
pub spec data Choices {
  assumed: List<FactId> = [],
  rejected: List<FactId> = [],
  present: List<FactId> = [],
  absent: List<FactId> = [],
}

pub fn Decisions.new() -> Decisions { Decisions { list: [] } }

pub fn Address.root() -> Address {
  Address { last_decision: none, choices: proof_only(Choices {}) }
}

// Returns the address of the branch that makes one more decision than its parent.
pub fn Decisions.add(edit self, parent: Address, fact: FactId, choice: Choice) -> Address {
  proved require @has(parent)
  claim @has(result), result.choices == parent.choices.and_then(fact, choice)
  claim @extend(old self)

  choices: ProofOnly<Choices> = proof_only(parent.choices.and_then(fact, choice))
  @list.push(Decision { fact, choice, previous: parent, choices })
  Address { last_decision: @list.size - 1, choices }
}

pub fn Decisions.branch_at(self, address: Address) -> Branch {
  proved require @has(address)
  claim address.choices.are_those_of(result)

  var branch = Branch {}, rest = address
  while rest.last_decision is some(at) {
    invariant @has(rest)
    invariant branch.assumed + rest.choices.assumed == address.choices.assumed
    invariant branch.rejected + rest.choices.rejected == address.choices.rejected
    invariant branch.present + rest.choices.present == address.choices.present
    invariant branch.absent + rest.choices.absent == address.choices.absent

    decision = @list[at]
    match decision.choice {
      :assumed => branch.assumed.push(decision.fact)
      :rejected => branch.rejected.push(decision.fact)
      :present => branch.present.push(decision.fact)
      :absent => branch.absent.push(decision.fact)
    }

    rest = decision.previous
  }

  branch
}

pub spec fn Choices.and_then(self, fact: FactId, choice: Choice) -> Choices {
  match choice {
    :assumed => Choices { ..self, assumed: [fact] + @assumed }
    :rejected => Choices { ..self, rejected: [fact] + @rejected }
    :present => Choices { ..self, present: [fact] + @present }
    :absent => Choices { ..self, absent: [fact] + @absent }
  }
}

pub spec fn Choices.are_those_of(self, branch: Branch) -> Bool {
  branch.assumed == @assumed
    and branch.rejected == @rejected
    and branch.present == @present
    and branch.absent == @absent
}

pub spec fn Choices.allow(self, problem: Problem, solution: [FactId]) -> Bool {
  (every id in @assumed { solution.has(id) })
    and (every id in @rejected { not solution.has(id) })
    and (every fact in @present { follows(problem.rules, solution, fact) })
    and every fact in @absent { not follows(problem.rules, solution, fact) }
}

pub spec fn Choices.leave_open(self, id: FactId) -> Bool {
  not @assumed.has(id) and not @rejected.has(id)
}

pub spec fn Decisions.has(self, address: Address) -> Bool { stores(@list, address) }

pub spec fn Decisions.extend(self, earlier: Decisions) -> Bool { earlier.list.is_prefix_of(@list) }

spec fn stores(list: [Decision], address: Address) -> Bool {
  match address.last_decision {
    some(at) => at < list.size and list[at].choices == address.choices
    none => address.choices == Choices {}
  }
}
