// A solver for networks alone, which shares no code with the package. It walks each route from the
// start, and turns back when even the shortest way on would cost too much.
import ./cases { Answer, Case }

pub data Link { from: Size, to: Size, cost: Int, is_one_way: Bool = false }

// Routes lead from place 0 to the last place.
pub data Network {
  place_count: Size,
  links: List<Link>,
  ruled_out: List<Size> = [],
  // The price of passing each place that's doubtfully ruled out, which place 0 never is.
  tolls: Map<Size, Int> = Map(),
  // The price of having no route, if the last place is only doubtfully seen.
  price_of_none: Int? = none,
}

// Part of a route, with the numbers of its links.
data Walk { places: List<Size>, links: List<Size>, cost: Int }

pub fn Network.case(self) -> Case {
  var case = Case { ruled_out: @ruled_out.map(place => "place {place}") }
  last: Text = "place {@place_count - 1}"
  if @price_of_none is some(price) { case.doubt(last, :seen, price) } else { case.seen.push(last) }
  for place, price in @tolls { case.doubt("place {place}", :ruled_out, price) }

  case.add_rule([], "place 0")
  for number, link in @links {
    case.may_assume("link {number}", link.cost)
    for (from, to) in link.directions() {
      case.add_rule(["place {from}", "link {number}"], "place {to}")
    }
  }

  case
}

// Returns every route that costs no more than the limit, sorted.
pub fn Network.routes_up_to(self, limit: Int) -> List<Answer> {
  var exits = List.filled(@place_count, List<(Size, Size)>())
  for number, link in @links {
    for (from, to) in link.directions() { exits[from].push((number, to)) }
  }

  var routes = List<Answer>(), walks: List<Walk> = [Walk { places: [0], links: [], cost: 0 }]
  if @price_of_none is some(price) and price <= limit { routes.push((price, [])) }
  while walks.pop() is some(walk) {
    here = walk.places[walk.places.size - 1]
    rest = @shortest_way_on(exits, here, avoiding: walk.places) else continue
    if walk.cost + rest > limit { continue }
    if here == @place_count - 1 {
      routes.push((walk.cost, walk.links.map(number => "link {number}").sorted()))
      continue
    }

    for (number, to) in exits[here] {
      if walk.places.has(to) { continue }
      walks.push(Walk {
        places: walk.places + [to],
        links: walk.links + [number],
        cost: walk.cost + @cost_to(to, number),
      })
    }
  }

  routes.sorted()
}

// Returns the least that it costs to reach the last place, by Dijkstra's algorithm.
fn Network.shortest_way_on(
  self,
  exits: [List<(Size, Size)>],
  from: Size,
  avoiding: [Size],
) -> Int? {
  var done = Set.of(avoiding.filter(place => place != from)), queue = Heap<(Int, Size)>()
  queue.push((0, from), (a, b) => a < b)
  while queue.pop((a, b) => a < b) is some((cost, place)) {
    if done.has(place) or @ruled_out.has(place) { continue }
    if place == @place_count - 1 { return cost }
    done.add(place)
    for (number, to) in exits[place] {
      queue.push((cost + @cost_to(to, number), to), (a, b) => a < b)
    }
  }

  none
}

fn Network.cost_to(self, place: Size, link: Size) -> Int {
  @links[link].cost + (@tolls.get(place) else 0)
}

fn Link.directions(self) -> List<(Size, Size)> {
  if @is_one_way { [(@from, @to)] } else { [(@from, @to), (@to, @from)] }
}
