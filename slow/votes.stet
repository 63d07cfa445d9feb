// Votes among states.
import abduce { Model, Report }
import random
import ../test/models/facts { names, report_each }
import ../test/models/plants { Plant, small_plant, usual_cost }
import ./timing { time }

const alarm: List<Text> = ["alarm"]

pub fn time_votes() {
  two_of_three = separate(3, parts_per_state: 35).with_vote(2, cause => 100 + 379 * cause % 900)
  time("two out of three", two_of_three, alarm)
  time("three out of four, with lights", small_plant(), alarm, doubtful: dark_lights(16))
  sharing = Plant { state_count: 6, parts_per_state: 4, stride: 2, causes_per_part: 17 }
  time("three out of six, with shared parts", sharing.with_vote(3, usual_cost), alarm)

  for parts_per_state in [4, 8, 16] { time_second_parts(separate(6, parts_per_state)) }
  for price in [25, 750] { time_shared_effects(separate(6, parts_per_state: 16), price) }
  for parts_per_state in [4, 8] {
    for seed in 0..8 { time_forbidden_pairs(separate(6, parts_per_state), seed) }
  }

  for count in [12, 16] {
    time(
      "half of {count}",
      separate(count, parts_per_state: 4).with_vote(count / 2, usual_cost),
      alarm,
    )
  }
}

// The states share no parts, and have about 200 causes in all.
fn separate(state_count: Size, parts_per_state: Size) -> Plant {
  causes_per_part = 210 / (state_count * parts_per_state)
  Plant { state_count, parts_per_state, stride: parts_per_state, causes_per_part }
}

fn four_out_of(plant: Plant) -> Model<Text> { plant.with_vote(needed: 4, usual_cost) }

fn dark_lights(count: Size) -> List<Report<Text>> {
  report_each(names("light", count), :ruled_out, 25)
}

fn time_second_parts(plant: Plant) {
  var model = four_out_of(plant), rng = random.new(1)
  for cause in names("cause", plant.cause_count()) {
    model.add_rule([cause], "part {rng.below(plant.part_count())}")
  }

  name = "a second part for each cause, with {plant.parts_per_state} to a state"
  time(name, model, alarm, doubtful: dark_lights(plant.part_count()))
}

fn time_shared_effects(plant: Plant, price: Int) {
  var model = four_out_of(plant), rng = random.new(1), causes = names("cause", plant.cause_count())
  rng.shuffle(edit causes)
  for at, cause in causes { model.add_rule([cause], "drip {at / 5}") }

  dry = report_each(names("drip", causes.size.ceil_div(5)), :ruled_out, price)
  time("shared effects at {price}", model, alarm, doubtful: dark_lights(plant.part_count()) + dry)
}

fn time_forbidden_pairs(plant: Plant, seed: Int) {
  var model = four_out_of(plant), rng = random.new(seed)
  for _ in 0..1000 {
    model.forbid(List.filled_by(2, _ => "cause {rng.below(plant.cause_count())}"))
  }

  name = "1,000 forbidden pairs, with {plant.parts_per_state} parts to a state"
  time(name, model, alarm, doubtful: dark_lights(plant.part_count()))
}
