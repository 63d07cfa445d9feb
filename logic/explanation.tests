type Garden = rain | sprinkler | drought | wet_grass | wet_road | dry_pond

fn garden() -> Model<Garden> {
  var model = Model<Garden>.new()
  model.may_assume(:rain, 5)
  model.may_assume(:sprinkler, 3)
  model.may_assume(:drought, 0)
  model.add_rule([:rain], :wet_grass)
  model.add_rule([:rain], :wet_road)
  model.add_rule([:sprinkler], :wet_grass)
  model.add_rule([:drought], :dry_pond)
  model.forbid([:rain, :dry_pond])
  model
}

test "an assumption that explains two things is paid for once" {
  found = try confirm(garden(), Evidence<Garden> { seen: [:wet_grass, :wet_road] }, [:rain])
  expect found.cost == 5
  expect found.derivation.map(rule => rule.conclusion) == [:wet_grass, :wet_road]
  expect found.predictions == Set<Garden>.of([:rain, :wet_grass, :wet_road])
}

test "a set that misses an observation is refused" {
  expect confirm(garden(), Evidence<Garden> { seen: [:wet_grass, :wet_road] }, [:sprinkler]) is none
}

test "a set that leads to what was ruled out is refused" {
  expect confirm(garden(), Evidence<Garden> { seen: [:wet_grass], ruled_out: [:wet_road] }, [:rain])
    is none
}

test "a forbidden combination counts facts that are derived" {
  evidence = Evidence<Garden> { seen: [:wet_grass, :dry_pond] }
  expect confirm(garden(), evidence, [:rain, :drought]) is none
  expect confirm(garden(), evidence, [:sprinkler, :drought]) is not none
}

test "a spare assumption is refused, even if it's free or a repeat" {
  spare = each(Garden.sprinkler, Garden.drought, Garden.rain)
  expect confirm(garden(), Evidence<Garden> { seen: [:wet_grass] }, [:rain, spare]) is none
}

test "only a fact with a cost may be assumed, and its latest cost counts" {
  var model = garden()
  evidence = Evidence<Garden> { seen: [:wet_road] }
  expect confirm(model, evidence, [:wet_road]) is none
  model.may_assume(:wet_road, 1)
  model.may_assume(:wet_road, 9)
  expect confirm(model, evidence, [:wet_road])?.cost == 9
}

const wet_road = Report<Garden> { fact: :wet_road, side: :seen, price: 6 }
const dry_road = Report<Garden> { fact: :wet_road, side: :ruled_out, price: 2 }

test "the reports that a set disagrees with are listed in order, and each is paid for" {
  evidence = Evidence<Garden> { seen: [:wet_grass], doubtful: [dry_road, wet_road, dry_road] }
  rain = try confirm(garden(), evidence, [:rain])
  expect rain.set_aside == [dry_road, dry_road] and rain.cost == 9
  sprinkler = try confirm(garden(), evidence, [:sprinkler])
  expect sprinkler.set_aside == [wet_road] and sprinkler.cost == 9
}

test "a derivation reaches a doubtful fact that follows, whichever way it was reported" {
  evidence = Evidence<Garden> { seen: [:wet_grass], doubtful: [each(wet_road, dry_road)] }
  found = try confirm(garden(), evidence, [:rain])
  expect found.derivation.map(rule => rule.conclusion) == [:wet_grass, :wet_road]
}

test "an assumption is needed for a doubtful fact only if that was seen, and would be lost" {
  expect confirm(garden(), Evidence<Garden> { seen: [], doubtful: [wet_road] }, [:rain])?.cost == 5
  expect confirm(garden(), Evidence<Garden> { seen: [], doubtful: [dry_road] }, [:rain]) is none
  expect confirm(garden(), Evidence<Garden> { seen: [], doubtful: [wet_road] }, [:drought]) is none
}
