// Networks of places and links, drawn in several shapes.
import random { Rng }
import ./cases { Case }

pub data Link { from: Size, to: Size, cost: Int, is_one_way: Bool = false }

// Routes lead from place 0 to the last place.
pub data Network {
  place_count: Size,
  links: List<Link>,
  ruled_out: List<Size> = [],
  // The price of passing each place that's doubtfully ruled out, which place 0 never is.
  tolls: Map<Size, Int> = Map(),
  // The price of having no route, if the last place is only doubtfully seen.
  price_of_none: Int? = none,
}

// The pairs of places that are linked.
pub type Shape = List<(Size, Size)>

pub fn Network.case(self) -> Case {
  var case = Case {}
  last: Text = "place {@place_count - 1}"
  if @price_of_none is some(price) { case.doubt(last, :seen, price) } else { case.seen.push(last) }
  @add_to(edit case, prefix: "")
  case
}

// Adds all but the report on the last place. The name of each fact begins with the prefix.
pub fn Network.add_to(self, edit case: Case, prefix: Str) {
  for place in @ruled_out { case.ruled_out.push("{prefix}place {place}") }
  for place, price in @tolls { case.doubt("{prefix}place {place}", :ruled_out, price) }

  case.add_rule([], "{prefix}place 0")
  for number, link in @links {
    case.may_assume("{prefix}link {number}", link.cost)
    for (from, to) in link.directions() {
      case.add_rule(["{prefix}place {from}", "{prefix}link {number}"], "{prefix}place {to}")
    }
  }
}

pub fn Link.directions(self) -> List<(Size, Size)> {
  if @is_one_way { [(@from, @to)] } else { [(@from, @to), (@to, @from)] }
}

// Each has about this many links, which has to be 100 or more.
pub fn shapes(edit rng: Rng, links: Size) -> List<(Text, Shape)> {
  side = (links / 2).isqrt()
  [
    ("pipes", pipes(edit rng, links / 2)),
    ("grid", lattice(side, side)),
    ("ladder", lattice(2, links / 3 + 1)),
    ("band", main_line(edit rng, links, length: links / 2, reach: 5)),
    ("web", main_line(edit rng, links, length: links / 2, reach: links / 2)),
    ("few loops", main_line(edit rng, links, length: links - 4, reach: links / 4)),
  ]
}

pub fn lattice(rows: Size, columns: Size) -> Shape {
  var pairs = Shape()
  for place in 0..rows * columns {
    if place % columns > 0 { pairs.push((place - 1, place)) }
    if place >= columns { pairs.push((place - columns, place)) }
  }

  pairs
}

// Each junction is joined to the two nearest of those that come before it.
fn pipes(edit rng: Rng, junctions: Size) -> Shape {
  var points = List.filled_by(junctions, _ => (rng.below(1000), rng.below(1000))), pairs = Shape()
  points.sort_by(((x, y)) => x + y)
  for place, (x, y) in points {
    earlier = List.filled_by(place, other => Size(other))
    nearest =
      earlier.sorted_by(other => (points[other].0 - x).pow(2) + (points[other].1 - y).pow(2))
    for other in nearest.first_items(2) { pairs.push((other, place)) }
  }

  pairs
}

// One long main, with links across it that each skip up to `reach` places.
fn main_line(edit rng: Rng, links: Size, length: Size, reach: Size) -> Shape {
  var pairs = lattice(1, length)
  while pairs.size < links {
    from = rng.below(length - 1)
    pairs.push((from, from + 1 + rng.below(min(reach, length - 1 - from))))
  }

  pairs
}

// Variation 1 has some very costly links, 2 has one-way links, and 3 has places that are ruled out.
pub fn draw(edit rng: Rng, shape: Shape, variation: Int) -> Network {
  place_count = 1 + (shape.map(pair => pair.1).max() else 0)
  var network = Network { place_count, links: [] }
  for (from, to) in shape {
    // Where a few routes are far cheaper than the rest, a loose bound would try mixtures of them.
    cost = (10 + rng.below(90)) * if variation == 1 and rng.below(3) == 0 { 1000 } else { 1 }
    network.links.push(Link { from, to, cost, is_one_way: variation == 2 and rng.below(2) == 0 })
  }

  if variation == 3 {
    network.ruled_out = List.filled_by(3, _ => 1 + rng.below(place_count - 2))
  }

  rng.shuffle(edit network.links)
  network
}

// Doubtfully rules out a few places at a high price, or most of them at a low one.
pub fn with_doubts(edit rng: Rng, take firm: Network, variation: Int) -> Network {
  var network = Network { ..firm, ruled_out: [] }
  (count, price_limit) = if variation % 2 == 0 { (10, 2000) } else { (400, 100) }
  for _ in 0..count {
    network.tolls[1 + rng.below(network.place_count - 1)] = rng.below(price_limit)
  }

  if variation > 0 { network.price_of_none = [0, 1500, 10_000_000][variation - 1] }
  network
}
