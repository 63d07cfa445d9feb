// Draws models with about 200 causes, whose symptoms need some combination of up to six states. The
// first ten explanations of each have to come in time, at costs that are worked out separately.
import random { Rng }
import ./harness/failures { TooFewRivals }
import ./harness/searches { check_costs }
import ./models/cases { Case }
import ./models/gates { Gates, draw_gates, vote }
import ./reference/combinations { combined_costs, state_choices }
import ./reference/sums { all_of, one_of }

fn main() {
  check_trees()
  check_plants()
}

// Each state is the top of a tree of its own, so the costs are worked out state by state.
fn check_trees() {
  var rng = random.new(1)
  layouts: List<List<Size>> = [[35, 2], [20, 3], [8, 8], [4, 16], [2, 30], [8, 2, 2, 2]]
  for widths in layouts {
    for costs in Costs.all {
      for gates in draw_gates(edit rng) { check_tree(edit rng, gates, widths, costs) }
    }
  }
}

// With `close` costs, no way of deriving a state is much dearer than another.
type Costs = varied | close | tied

fn draw_cost(edit rng: Rng, costs: Costs) -> Int {
  match costs {
    :varied => 100 + rng.below(900)
    :close => 1000 + rng.below(50)
    :tied => 1 + rng.below(2)
  }
}

// Adds a tree of rules with causes at its foot, and returns the ten lowest costs of its
// top. Its layers take all of their parts and any one of them, by turns, and have these widths.
// allow(may-not-terminate): each call has one layer fewer.
fn add_tree(
  edit case: Case,
  edit rng: Rng,
  top: Str,
  widths: [Size],
  takes_all: Bool,
  costs: Costs,
) -> List<Int> {
  width = widths.first() else {
    cost = draw_cost(edit rng, costs)
    case.may_assume(top, cost)
    return [cost]
  }

  parts: List<Text> = List.filled_by(width, n => "{top}/{n}")
  below = parts.map(part => add_tree(edit case, edit rng, part, widths[1..], not takes_all, costs))
  if takes_all {
    case.add_rule(parts, top)
    return all_of(below)
  }

  for part in parts { case.add_rule([part], top) }
  one_of(below)
}

fn check_tree(edit rng: Rng, gates: Gates, widths: [Size], costs: Costs) {
  var case = Case {}
  states = List.filled_by(gates.state_count, state => {
    add_tree(edit case, edit rng, "state {state}", widths, takes_all: true, costs)
  })

  gates.add_to(edit case)
  check_costs("{gates.name}, {widths}, {costs}", case, combined_costs(gates, states))
}

// The states may share parts, and the parts may have effects or be forbidden together. The costs
// are worked out part by part.
fn check_plants() {
  // The comparison would show little if most plants had been left with no explanation.
  contested = List.filled_by(plant_count, seed => check_plant(seed)).count(count => count == 10)
  if 3 * contested < 2 * plant_count { fail TooFewRivals { contested } }
}

const plant_count = 3000
const cause_count = 200

// Which parts the states take. With `uneven`, some take just one or two.
type Layout = separate | overlapping | pooled | uneven

// How the causes are dealt out. With `lopsided`, half of the parts have three at most. With
// `one_each`, a state's first part has all that the others leave over.
type Spread = even | lopsided | one_each

// A part follows from any one of its causes, or from any pair of them by way of a step.
type Shape = single | paired

// A plant that's being drawn.
data Drawing {
  case: Case = Case {},
  rng: Rng,
  lowest_cost: Int,
  cost_range: Int,
  price_range: Int,
  // How many in a hundred causes or steps have effects, and how many of those are firmly ruled out.
  percent_with_effects: Int,
  percent_firm: Int,
}

fn pick(edit rng: Rng, choices: [Int]) -> Size { choices[rng.below(choices.size)] }

fn draw_parts(edit rng: Rng, layout: Layout, state_count: Size, width: Size) -> List<List<Size>> {
  stride = if layout is :overlapping { width.ceil_div(2) } else { width }
  List.filled_by(state_count, state => {
    size = if layout is :pooled | :uneven {
      pick(edit rng, [1, min(2, width), width])
    } else {
      width
    }

    parts: List<Size> = List.filled_by(size, n => {
      if layout is :pooled {
        rng.below(3 * width)
      } else {
        (state * stride + n) % (state_count * stride)
      }
    })

    Set.of(parts).keys()
  })
}

// Returns how many causes each part has.
fn draw_causes(edit rng: Rng, spread: Spread, parts_of: [List<Size>]) -> Map<Size, Size> {
  parts = Set.of(parts_of.flat_map(taken => taken)).keys()
  favored = match spread {
    :even => copy parts
    :lopsided => parts.filter(part => part == parts[0] or rng.below(2) == 0)
    :one_each => parts_of.map(taken => taken[0])
  }

  var counts =
    Map.of(parts, part => (part, Size(1 + if spread is :lopsided { rng.below(3) } else { 0 })))
  for _ in counts.values().sum()..cause_count { counts[favored[rng.below(favored.size)]] += 1 }
  counts
}

// Gives a fact a chain of effects that are ruled out, and returns what that does to its costs.
fn Drawing.add_effects(edit self, fact: Str, costs: [Int], percent: Int) -> List<Int> {
  if @rng.below(100) >= percent { return costs }
  if @rng.below(100) < @percent_firm {
    @case.add_rule([fact], "{fact}!")
    @case.ruled_out.push("{fact}!")
    return []
  }

  var effect: Text = fact, total = 0
  for _ in 0..1 + @rng.below(2) {
    @case.add_rule([effect], "{effect}!")
    effect += "!"
    price = @rng.below(@price_range)
    @case.doubt(effect, :ruled_out, price)
    total += price
  }

  costs.map(cost => cost + total)
}

fn Drawing.add_cause(edit self, cause: Str) -> List<Int> {
  cost = @lowest_cost + @rng.below(@cost_range)
  @case.may_assume(cause, cost)
  @add_effects(cause, [cost], @percent_with_effects)
}

// Returns the part's ten lowest costs. A part with just one cause is assumed itself.
fn Drawing.add_part(edit self, part: Str, count: Size, shape: Shape) -> List<Int> {
  if count == 1 { return @add_cause(part) }

  one_of(List.filled_by(if shape is :paired { count / 2 } else { count }, n => {
    way: Text = "{part}/{n}"
    @case.add_rule([way], part)
    if shape is :single { return @add_cause(way) }

    pair: List<Text> = ["{way}/0", "{way}/1"]
    @case.add_rule(pair, way)
    costs = all_of(pair.map(cause => @add_cause(cause)))
    @add_effects(way, costs, @percent_with_effects)
  }))
}

// A vote that's taken one state at a time, by steps such as "2 of the first 3".
fn add_tally(edit case: Case, needed: Size, state_count: Size) {
  for state in 0..state_count {
    for count in 1..=min(needed, state + 1) {
      step: Text = "{count} of the first {state + 1}"
      before: List<Text> = if count > 1 { ["{count - 1} of the first {state}"] } else { [] }
      case.add_rule(before + ["state {state}"], step)
      if count <= state { case.add_rule(["{count} of the first {state}"], step) }
    }
  }

  case.seen.push("{needed} of the first {state_count}")
}

fn Drawing.add_gates(edit self) -> Gates {
  state_count = pick(edit @rng, [4, 5, 6, 6])
  needed = 1 + @rng.below(state_count - 1)
  others = draw_gates(edit @rng)
  kind = @rng.below(4)
  gates = if kind == 0 { others[@rng.below(others.size)] } else { vote(needed, state_count) }
  if kind == 1 { add_tally(edit @case, needed, state_count) } else { gates.add_to(edit @case) }
  gates
}

// Each combination has a part from each of a few states, and many may be from the same ones.
fn draw_forbidden(edit rng: Rng, parts_of: [List<Size>]) -> List<List<Size>> {
  var forbidden = List<List<Size>>()
  for _ in 0..pick(edit rng, [0, 0, 1, 3]) {
    states = List.filled_by(2 + rng.below(3), _ => parts_of[rng.below(parts_of.size)])
    for _ in 0..pick(edit rng, [1, 5, 30]) {
      forbidden.push(states.map(parts => parts[rng.below(parts.size)]))
    }
  }

  forbidden
}

fn names(parts: [Size]) -> List<Text> { parts.map(part => "part {part}") }

// Returns how many explanations were compared.
fn check_plant(seed: Int) -> Size {
  var rng = random.new(seed)
  (lowest_cost, cost_range) = [(500, 500), (10, 90), (1000, 50), (1, 20)][rng.below(4)]
  var drawing = Drawing {
    lowest_cost,
    cost_range,
    price_range: pick(edit rng, [50, 1000, 10_000]),
    percent_with_effects: pick(edit rng, [0, 50, 100, 100]),
    percent_firm: pick(edit rng, [0, 0, 0, 3, 20]),
    rng: random.new(-1 - seed),
  }

  gates = drawing.add_gates()
  layout = Layout.all[rng.below(Layout.all.size)]
  width = pick(edit rng, [1, 2, 3, 4, 4, 6, 16, 30])
  parts_of = draw_parts(edit rng, layout, gates.state_count, width)
  for state, parts in parts_of { drawing.case.add_rule(names(parts), "state {state}") }

  spread = Spread.all[rng.below(Spread.all.size)]
  shape: Shape = if rng.below(4) == 0 { :paired } else { :single }
  percent_with_lights = pick(edit rng, [0, 50, 100, 100])
  var costs = Map<Size, List<Int>>()
  for part, count in draw_causes(edit rng, spread, parts_of) {
    unlit = drawing.add_part("part {part}", count, shape)
    costs[part] =
      drawing.add_effects("part {part}", unlit, if count > 1 { percent_with_lights } else { 0 })
  }

  forbidden = draw_forbidden(edit rng, parts_of)
  for parts in forbidden { drawing.case.forbid(names(parts)) }

  expected = one_of(state_choices(gates, parts_of).filter_map(states => {
    parts = Set.of(states.flat_map(state => parts_of[state]))
    if forbidden.any(others => others.all(part => parts.has(part))) { return none }
    all_of(parts.keys().map(part => costs[part]))
  }))

  check_costs("{seed}: {gates.name}, {width} {layout}, {spread}, {shape}", drawing.case, expected)
  expected.size
}
