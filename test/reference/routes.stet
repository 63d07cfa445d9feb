// A solver for networks alone, which shares no code with the package. It walks routes from the
// start, and always goes on with the one that would cost least by its shortest way on.
import ../models/cases { Answer }
import ../models/networks { Network }

// Part of a route, with the numbers of its links, and the least that the whole route could cost.
data Walk { places: List<Size>, links: List<Size>, cost: Int, least: Int }

// Returns every route that costs no more than the limit, sorted.
pub fn routes_up_to(network: Network, limit: Int) -> List<Answer> {
  cheapest_routes(network, Size.max_items(), limit).sorted()
}

pub fn first_ten_costs(network: Network) -> List<Int> {
  cheapest_routes(network, 10, Int.max_value()).map(route => route.0)
}

fn cheapest_routes(network: Network, count: Size, limit: Int) -> List<Answer> {
  var exits = List.filled(network.place_count, List<(Size, Size)>())
  for number, link in network.links {
    for (from, to) in link.directions() { exits[from].push((number, to)) }
  }

  var routes = List<Answer>(), walks = Heap<Walk>()
  if network.price_of_none is some(price) and price <= limit { routes.push((price, [])) }
  walks.push(Walk { places: [0], links: [], cost: 0, least: 0 }, is_shorter)
  while routes.size <= count and walks.pop(is_shorter) is some(walk) and walk.least <= limit {
    here = walk.places[walk.places.size - 1]
    if here == network.place_count - 1 {
      routes.push((walk.cost, walk.links.map(number => "link {number}").sorted()))
      continue
    }

    for (number, to) in exits[here] {
      if walk.places.has(to) { continue }
      rest = shortest_way_on(network, exits, to, avoiding: walk.places) else continue
      cost = walk.cost + cost_to(network, to, number)
      walks.push(
        Walk { places: walk.places + [to], links: walk.links + [number], cost, least: cost + rest },
        is_shorter,
      )
    }
  }

  routes.sorted().first_items(count)
}

fn is_shorter(a: Walk, b: Walk) -> Bool { (a.least, -a.cost) < (b.least, -b.cost) }

// Returns the least that it costs to reach the last place, by Dijkstra's algorithm.
fn shortest_way_on(
  network: Network,
  exits: [List<(Size, Size)>],
  from: Size,
  avoiding: [Size],
) -> Int? {
  var done = Set.of(avoiding.filter(place => place != from)), queue = Heap<(Int, Size)>()
  queue.push((0, from), (a, b) => a < b)
  while queue.pop((a, b) => a < b) is some((cost, place)) {
    if done.has(place) or network.ruled_out.has(place) { continue }
    if place == network.place_count - 1 { return cost }
    done.add(place)
    for (number, to) in exits[place] {
      queue.push((cost + cost_to(network, to, number), to), (a, b) => a < b)
    }
  }

  none
}

fn cost_to(network: Network, place: Size, link: Size) -> Int {
  network.links[link].cost + (network.tolls.get(place) else 0)
}
