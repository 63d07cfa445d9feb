// A plant has states, which each take all of their parts. Any one of a part's causes gives it, and
// it then gives a light. The facts are "state 0", "part 0", "cause 0", "light 0" and so on.
import abduce { Model }
import ./facts { names }
import ./gates { state_names, vote }

// Each state's parts begin `stride` after those of the state before. With a stride below the number
// of parts, neighboring states share some.
pub data Plant { state_count: Size, parts_per_state: Size, stride: Size, causes_per_part: Size }

pub fn Plant.part_count(self) -> Size { @state_count * @stride }
pub fn Plant.cause_count(self) -> Size { @part_count() * @causes_per_part }

// Nothing follows from the states yet.
pub fn Plant.model(self, cost_of: fn(Int) -> Int) -> Model<Text> {
  var model = Model<Text>.new()
  parts = names("part", @part_count())
  for at, cause in names("cause", @cause_count()) {
    model.may_assume(cause, cost_of(at))
    model.add_rule([cause], parts[at / @causes_per_part])
  }

  for at, part in parts { model.add_rule([part], "light {at}") }

  for at, state in names("state", @state_count) {
    taken = List.filled_by(@parts_per_state, n => parts[(at * @stride + n) % parts.size])
    model.add_rule(taken, state)
  }

  model
}

// Any `needed` of the states give "alarm".
pub fn Plant.with_vote(self, needed: Size, cost_of: fn(Int) -> Int) -> Model<Text> {
  var model = @model(cost_of)
  for set in vote(needed, @state_count).symptoms[0] { model.add_rule(state_names(set), "alarm") }

  model
}

pub fn usual_cost(cause: Int) -> Int { 500 + 379 * cause % 500 }

// The alarm takes three out of four states, with 208 causes behind their 16 parts.
pub fn small_plant() -> Model<Text> {
  plant = Plant { state_count: 4, parts_per_state: 4, stride: 4, causes_per_part: 13 }
  plant.with_vote(needed: 3, usual_cost)
}
