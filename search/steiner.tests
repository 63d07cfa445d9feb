import random

fn solve(graph: Graph) -> Tree? {
  var steiner = Steiner.new(graph)
  while steiner.step() {}
  steiner.cheapest()
}

fn graph_of(arcs: [(Size, Size, Int)], terminal_count: Size, must_go_on: Bool) -> Graph {
  var arcs_into = List.filled(8, List<Arc>())
  for (from, to, cost) in arcs { arcs_into[to].push(Arc { from, cost: Amount(cost) }) }
  Graph { arcs_into, terminal_count, must_go_on }
}

fn ends_of(tree: Tree) -> List<(Size, Size)> { tree.arcs.map(((arc, to)) => (arc.from, to)) }

test "paths share an arc if that's cheaper, and each is followed to its end" {
  arcs: List<(Size, Size, Int)> = [(0, 2, 9), (0, 3, 9), (0, 4, 9), (4, 2, 1), (4, 5, 1), (5, 3, 1)]
  tree = solve(graph_of(arcs, terminal_count: 2, must_go_on: false)) else panic("there's a tree")
  expect tree.cost == 12 and ends_of(tree) == [(0, 4), (4, 5), (5, 3), (4, 2)]
}

test "a path goes on from the loose end if it has to, and comes first" {
  arcs: List<(Size, Size, Int)> = [(0, 2, 1), (0, 3, 1), (1, 2, 5), (1, 3, 6)]
  expect solve(graph_of(arcs, terminal_count: 2, must_go_on: false))?.cost == 2
  expect solve(graph_of(arcs, terminal_count: 2, must_go_on: true)).map(ends_of) == [(1, 2), (0, 3)]
  expect solve(graph_of(arcs[..2], terminal_count: 2, must_go_on: true)) is none
}

// Tries each choice of one arc, or none, into each node.
fn cheapest_by_brute_force(graph: Graph) -> i128? {
  var choices: List<List<Arc?>> = [[]]
  for arcs in graph.arcs_into {
    ways: List<Arc?> = arcs.map(arc => some(arc)) + [none]
    choices = choices.flat_map(chosen => ways.map(way => chosen + [way]))
  }

  allowed = choices.filter(chosen => {
    roots = List.filled_by(graph.terminal_count, at => root_of(first_terminal + at, chosen))
    roots.all(root => root < first_terminal) and (roots.has(loose_end) or not graph.must_go_on)
  })

  allowed.map(chosen => chosen.sum(arc => i128(arc?.cost else 0))).min()
}

fn root_of(start: Size, chosen: [Arc?]) -> Size {
  var node = start
  for _ in chosen { node = chosen[node]?.from else node }
  node
}

test "small graphs have the cheapest trees that brute force finds" {
  var tree_count = 0
  for seed in 0..300 {
    var rng = random.new(seed)
    arcs: List<(Size, Size, Int)> =
      List.filled_by(16, _ => (Size(rng.below(8)), Size(2 + rng.below(6)), Int(rng.below(9))))
    graph = graph_of(arcs, terminal_count: 1 + seed % 4, must_go_on: false)
    found = solve(graph)
    expect found?.cost == cheapest_by_brute_force(graph)

    tree = found else continue
    expect tree.arcs.sum(((arc, _)) => i128(arc.cost)) == tree.cost
    tree_count += 1

    // Two paths may now cross, which brute force doesn't try.
    going_on = Graph { ..graph, must_go_on: true }
    if cheapest_by_brute_force(going_on) is some(cost) {
      expect solve(going_on) is some(other) and tree.cost <= other.cost <= cost
    }
  }

  expect tree_count > 100
}
