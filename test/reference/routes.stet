// A solver for networks alone, which shares no code with the package. It walks each route from the
// start, and turns back when even the shortest way on would cost too much.
import ./cases { Answer, Case }

pub data Link { from: Size, to: Size, cost: Int, is_one_way: Bool = false }

// Routes lead from place 0 to the last place.
pub data Network { place_count: Size, links: List<Link>, ruled_out: List<Size> = [] }

// Part of a route, with the numbers of its links.
data Walk { places: List<Size>, links: List<Size>, cost: Int }

pub fn Network.case(self) -> Case {
  var case = Case {
    seen: ["place {@place_count - 1}"],
    ruled_out: @ruled_out.map(place => "place {place}"),
  }

  case.add_rule([], "place 0")
  for number, link in @links {
    case.may_assume("link {number}", link.cost)
    for (from, to) in link.directions() {
      case.add_rule(["place {from}", "link {number}"], "place {to}")
    }
  }

  case
}

// Returns every route that costs no more than the limit, sorted.
pub fn Network.routes_up_to(self, limit: Int) -> List<Answer> {
  var exits = List.filled(@place_count, List<(Size, Size)>())
  for number, link in @links {
    for (from, to) in link.directions() { exits[from].push((number, to)) }
  }

  var routes = List<Answer>(), walks: List<Walk> = [Walk { places: [0], links: [], cost: 0 }]
  while walks.pop() is some(walk) {
    here = walk.places[walk.places.size - 1]
    rest = @shortest_way_on(exits, here, avoiding: walk.places) else continue
    if walk.cost + rest > limit { continue }
    if here == @place_count - 1 {
      routes.push((walk.cost, walk.links.map(number => "link {number}").sorted()))
      continue
    }

    for (number, to) in exits[here] {
      if walk.places.has(to) { continue }
      walks.push(Walk {
        places: walk.places + [to],
        links: walk.links + [number],
        cost: walk.cost + @links[number].cost,
      })
    }
  }

  routes.sorted()
}

// Returns the least that it costs to reach the last place, by Dijkstra's algorithm.
fn Network.shortest_way_on(
  self,
  exits: [List<(Size, Size)>],
  from: Size,
  avoiding: [Size],
) -> Int? {
  var done = Set.of(avoiding.filter(place => place != from)), queue = Heap<(Int, Size)>()
  queue.push((0, from), (a, b) => a < b)
  while queue.pop((a, b) => a < b) is some((cost, place)) {
    if done.has(place) or @ruled_out.has(place) { continue }
    if place == @place_count - 1 { return cost }
    done.add(place)
    for (number, to) in exits[place] {
      queue.push((cost + @links[number].cost, to), (a, b) => a < b)
    }
  }

  none
}

fn Link.directions(self) -> List<(Size, Size)> {
  if @is_one_way { [(@from, @to)] } else { [(@from, @to), (@to, @from)] }
}
