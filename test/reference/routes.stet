// A solver for networks alone, which shares no code with the package. It walks routes from the
// start, and always goes on with the one that would cost least by its shortest way on.
import ./cases { Answer, Case }

pub data Link { from: Size, to: Size, cost: Int, is_one_way: Bool = false }

// Routes lead from place 0 to the last place.
pub data Network {
  place_count: Size,
  links: List<Link>,
  ruled_out: List<Size> = [],
  // The price of passing each place that's doubtfully ruled out, which place 0 never is.
  tolls: Map<Size, Int> = Map(),
  // The price of having no route, if the last place is only doubtfully seen.
  price_of_none: Int? = none,
}

// Part of a route, with the numbers of its links, and the least that the whole route could cost.
data Walk { places: List<Size>, links: List<Size>, cost: Int, least: Int }

pub fn Network.case(self) -> Case {
  var case = Case {}
  last: Text = "place {@place_count - 1}"
  if @price_of_none is some(price) { case.doubt(last, :seen, price) } else { case.seen.push(last) }
  @add_to(edit case, prefix: "")
  case
}

// Adds all but the report on the last place. The name of each fact begins with the prefix.
pub fn Network.add_to(self, edit case: Case, prefix: Str) {
  for place in @ruled_out { case.ruled_out.push("{prefix}place {place}") }
  for place, price in @tolls { case.doubt("{prefix}place {place}", :ruled_out, price) }

  case.add_rule([], "{prefix}place 0")
  for number, link in @links {
    case.may_assume("{prefix}link {number}", link.cost)
    for (from, to) in link.directions() {
      case.add_rule(["{prefix}place {from}", "{prefix}link {number}"], "{prefix}place {to}")
    }
  }
}

// Returns every route that costs no more than the limit, sorted.
pub fn Network.routes_up_to(self, limit: Int) -> List<Answer> {
  @cheapest_routes(Size.max_items(), limit).sorted()
}

pub fn Network.first_ten_costs(self) -> List<Int> {
  @cheapest_routes(10, Int.max_value()).map(route => route.0)
}

fn Network.cheapest_routes(self, count: Size, limit: Int) -> List<Answer> {
  var exits = List.filled(@place_count, List<(Size, Size)>())
  for number, link in @links {
    for (from, to) in link.directions() { exits[from].push((number, to)) }
  }

  var routes = List<Answer>(), walks = Heap<Walk>()
  if @price_of_none is some(price) and price <= limit { routes.push((price, [])) }
  walks.push(Walk { places: [0], links: [], cost: 0, least: 0 }, is_shorter)
  while routes.size <= count and walks.pop(is_shorter) is some(walk) and walk.least <= limit {
    here = walk.places[walk.places.size - 1]
    if here == @place_count - 1 {
      routes.push((walk.cost, walk.links.map(number => "link {number}").sorted()))
      continue
    }

    for (number, to) in exits[here] {
      if walk.places.has(to) { continue }
      rest = @shortest_way_on(exits, to, avoiding: walk.places) else continue
      cost = walk.cost + @cost_to(to, number)
      walks.push(
        Walk { places: walk.places + [to], links: walk.links + [number], cost, least: cost + rest },
        is_shorter,
      )
    }
  }

  routes.sorted().first_items(count)
}

fn is_shorter(a: Walk, b: Walk) -> Bool { (a.least, -a.cost) < (b.least, -b.cost) }

// Returns the least that it costs to reach the last place, by Dijkstra's algorithm.
fn Network.shortest_way_on(
  self,
  exits: [List<(Size, Size)>],
  from: Size,
  avoiding: [Size],
) -> Int? {
  var done = Set.of(avoiding.filter(place => place != from)), queue = Heap<(Int, Size)>()
  queue.push((0, from), (a, b) => a < b)
  while queue.pop((a, b) => a < b) is some((cost, place)) {
    if done.has(place) or @ruled_out.has(place) { continue }
    if place == @place_count - 1 { return cost }
    done.add(place)
    for (number, to) in exits[place] {
      queue.push((cost + @cost_to(to, number), to), (a, b) => a < b)
    }
  }

  none
}

fn Network.cost_to(self, place: Size, link: Size) -> Int {
  @links[link].cost + (@tolls.get(place) else 0)
}

fn Link.directions(self) -> List<(Size, Size)> {
  if @is_one_way { [(@from, @to)] } else { [(@from, @to), (@to, @from)] }
}
