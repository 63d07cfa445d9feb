// Works out which sets of states explain some gates' symptoms, by trying every set. It shares no
// code with the package.
import ../models/gates { Gates, includes, members, sets_of }
import ./sums { all_of, one_of }

// Returns the ten lowest costs of an explanation, from those of each state.
pub fn combined_costs(gates: Gates, states: [List<Int>]) -> List<Int> {
  chosen = sets_of(gates.state_count).filter(set => {
    are_met_by(gates, set)
      and not members(set).any(state => are_met_by(gates, set - (1 << state)))
      and not gates.forbidden.any(other => includes(set, other))
  })

  one_of(chosen.map(set => all_of(members(set).map(state => states[state]))))
}

// Returns each set of states whose parts give the symptoms with none to spare, where states may
// share parts. A set has every state that its parts give.
pub fn state_choices(gates: Gates, parts_of: [List<Size>]) -> List<List<Size>> {
  chosen = sets_of(gates.state_count).filter(set => {
    parts = members(set).flat_map(state => parts_of[state])
    given_by(parts, parts_of) == set
      and are_met_by(gates, set)
      and not parts.any(
        spare => are_met_by(gates, given_by(parts.filter(part => part != spare), parts_of))
      )
      and not gates.forbidden.any(other => includes(set, other))
  })

  chosen.map(set => members(set))
}

fn given_by(parts: [Size], parts_of: [List<Size>]) -> Int {
  var set = 0
  for state, needed in parts_of {
    if needed.all(part => parts.has(part)) { set |= 1 << state }
  }

  set
}

fn are_met_by(gates: Gates, set: Int) -> Bool {
  gates.symptoms.all(ways => ways.any(way => includes(set, way)))
}
