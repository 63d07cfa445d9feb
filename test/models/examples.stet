// Fixed models that several files of tests use.
import abduce { Model, Report }
import ./facts { report, side_of }

pub fn garden() -> Model<Text> {
  var model = Model<Text>.new()
  model.may_assume("rain", 5)
  model.may_assume("sprinkler", 3)
  model.may_assume("street cleaning", 4)
  for effect in ["wet grass", "wet road", "wet roof"] { model.add_rule(["rain"], effect) }
  model.add_rule(["sprinkler"], "wet grass")
  model.add_rule(["street cleaning"], "wet road")
  model.forbid(["rain", "sprinkler"])
  model
}

pub fn road_and_roof() -> List<Report<Text>> {
  [report("wet road", :seen, 6), report("wet roof", :ruled_out, 3)]
}

// There's no way to put 15 pigeons in 14 holes, but it takes billions of steps to find that out.
pub fn pigeonholes() -> (Model<Text>, List<Text>) {
  var model = Model<Text>.new()
  for pigeon in 0..15 {
    for hole in 0..14 {
      model.may_assume("{pigeon} in {hole}", 1)
      model.add_rule(["{pigeon} in {hole}"], "{pigeon} housed")
      for other in 0..pigeon { model.forbid(["{pigeon} in {hole}", "{other} in {hole}"]) }
    }
  }

  (model, List.filled_by(15, pigeon => "{pigeon} housed"))
}

// Each of 200 causes gives ten of 307 effects, and each effect has a report. Those that are wrong
// are the multiples of `nth`.
pub fn catalog(
  nth: Int?,
  causes: [Int] = [20, 75, 130],
  price: Int = 40,
) -> (Model<Text>, List<Report<Text>>) {
  var model = Model<Text>.new(), present = Set<Int>()
  for c in 0..200 {
    model.may_assume("cause {c}", 10 + 37 * c % 90)
    for j in 0..10 {
      effect = (c * c + 17 * c * j + 31 * j * j) % 307
      model.add_rule(["cause {c}"], "effect {effect}")
      if causes.has(c) { present.add(effect) }
    }
  }

  reports = List.filled_by(307, n => {
    is_wrong = nth is some(spacing) and n % spacing == 0
    report("effect {n}", side_of(present.has(n) != is_wrong), price)
  })

  (model, reports)
}

fn add_link(edit model: Model<Text>, one_end: Text, other_end: Text, cost: Int) {
  link = "{one_end} to {other_end}"
  model.may_assume(link, cost)
  add_crossing(edit model, link, needs: [link])
}

// Routes start from "0,0", and each link may be crossed either way.
pub fn grid(size: Size) -> Model<Text> {
  var model = Model<Text>.new()
  model.add_rule([], "0,0")
  for r in 0..size {
    for c in 0..size {
      k = 7 * r * r + 13 * c * c + 5 * r * c
      if c + 1 < size { add_link(edit model, "{r},{c}", "{r},{c + 1}", 10 + k % 90) }
      if r + 1 < size {
        add_link(edit model, "{r},{c}", "{r + 1},{c}", 10 + (k + 31) % 90)
      }
    }
  }

  model
}

// The same grid, but each link follows from a cause of its own.
pub fn derived_grid(size: Size) -> Model<Text> {
  var model = Model<Text>.new()
  model.add_rule([], "0,0")
  for link, cost in grid(size).costs {
    model.may_assume("cause of {link}", cost)
    model.add_rule(["cause of {link}"], link)
    add_crossing(edit model, link, needs: [link])
  }

  model
}

// Lets a grid's link be crossed either way, if these facts hold.
pub fn add_crossing(edit model: Model<Text>, link: Str, needs: [Text]) {
  [one_end, _, other_end] = link.words().list() else panic("a link is named for its ends")
  for (from, to) in [(one_end, other_end), (other_end, one_end)] {
    start: List<Text> = [from]
    model.add_rule(start + needs, to)
  }
}
