// Symptoms that need some combination of a few states. A set of states is a number, with a bit for
// each of them.
import random { Rng }
import ./cases { Case }

const max_states = 16

pub data Gates {
  name: Text,
  state_count: Size,
  // For each symptom, the sets of states that give it.
  symptoms: List<List<Int>>,
  forbidden: List<Int> = [],
  // Whether each of those sets has a fact of its own, between the states and the symptom.
  has_steps: Bool = false,
}

pub fn vote(needed: Size, state_count: Size) -> Gates {
  sets = sets_of(state_count).filter(set => members(set).size == needed)
  Gates { name: "{needed} out of {state_count}", state_count, symptoms: [sets] }
}

pub fn draw_gates(edit rng: Rng) -> List<Gates> {
  var all: List<Gates> = [
    vote(2, 3),
    vote(2, 4),
    vote(3, 5),
    Gates { ..vote(2, 3), name: "one pair forbidden", forbidden: [0b011] },
    Gates { name: "three lights", state_count: 3, symptoms: [[1, 2], [2, 4], [1, 4]] },
    Gates {
      name: "any rules",
      state_count: 5,
      symptoms: List.filled_by(3, _ => List.filled_by(3, _ => draw_pair(edit rng))),
      forbidden: [draw_pair(edit rng) | draw_pair(edit rng)],
    },
  ]

  for edit gates in all { gates.has_steps = rng.below(2) == 0 }
  all
}

fn draw_pair(edit rng: Rng) -> Int { (1 << rng.below(5)) | (1 << rng.below(5)) }

pub fn Gates.add_to(self, edit case: Case) {
  for number, sets in @symptoms {
    symptom: Text = "symptom {number}"
    case.seen.push(symptom)
    for set in sets {
      if @has_steps {
        case.add_rule(state_names(set), "step {set}")
        case.add_rule(["step {set}"], symptom)
      } else {
        case.add_rule(state_names(set), symptom)
      }
    }
  }

  for set in @forbidden { case.forbid(state_names(set)) }
}

pub fn sets_of(state_count: Size) -> List<Int> { List.filled_by(1 << state_count, set => Int(set)) }
pub fn includes(whole: Int, part: Int) -> Bool { (whole & part) == part }
pub fn state_names(set: Int) -> List<Text> { members(set).map(state => "state {state}") }

pub fn members(set: Int) -> List<Size> {
  List.filled_by(max_states, state => Size(state)).filter(state => includes(set, 1 << state))
}
