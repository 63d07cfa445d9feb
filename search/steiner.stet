// Finds the cheapest way to reach a few terminals in a graph, when paths may share their arcs.
// That's a Steiner tree, and this is Dreyfus and Wagner's method. For each group of terminals, it
// finds what reaching them would cost from each node: either the paths part there, or they all go
// on along one arc. Its work triples with each terminal.

pub const max_terminals = 10

// What it costs to reach what can't be reached. No list of Ints adds up to this much.
pub const unreachable: i128 = 1 << 120

// Paths may start from either of the first two nodes. The terminals are the next few.
pub const source = 0
pub const loose_end = 1
pub const first_terminal = 2

pub type Amount = i128 where it >= 0

// A set of terminals, with a bit for each.
type Group = u16

// The label is for the caller's own use.
pub data Arc { from: Size, cost: Amount, label: Size? = none }

pub data Graph {
  // For each node, the arcs that lead to it.
  arcs_into: List<List<Arc>>,
  terminal_count: Size,
  // Whether some path has to start from the loose end.
  must_go_on: Bool,
} where terminal_count <= max_terminals

// The arcs come with the nodes that they lead to. Each path is followed to its end before another
// begins, and the first is from the loose end if any is.
pub data Tree { cost: i128, arcs: List<(Arc, Size)> }

// For each node, what it costs to reach a group from there, and the node that comes next if the
// paths don't part or end there.
data Row { costs: List<Amount>, next: List<Size?> }

// Has a row for each group so far, in numerical order, so a group comes after its parts.
pub type Steiner { pub readonly graph: Graph, rows: List<Row> }

pub fn Steiner.new(take graph: Graph) -> Steiner {
  count = graph.arcs_into.size
  Steiner { graph, rows: [Row { costs: List.filled(count, 0), next: List.filled(count, none) }] }
}

// Works out one more group, or returns false if none is left.
pub fn Steiner.step(edit self) -> Bool {
  if @rows.size > @graph.all_terminals() { return false }
  @rows.push(follow_arcs(@graph, @costs_of_parting(Group(@rows.size))))
  true
}

// Returns the cheapest tree, or none if there isn't one. The steps have to have finished.
pub fn Steiner.cheapest(self) -> Tree? {
  all = @graph.all_terminals()
  var cost = unreachable, from_end: Group = 0
  for group in reverse Group(@graph.must_go_on)..all + 1 {
    total = @rows[group].costs[loose_end] + @rows[all - group].costs[source]
    if total < cost {
      cost = total
      from_end = group
    }
  }

  if cost == unreachable { return none }
  Tree { cost, arcs: @arcs_from(loose_end, from_end) + @arcs_from(source, all - from_end) }
}

fn Graph.all_terminals(self) -> Group { Group((1 << @terminal_count) - 1) }

// Returns what the group costs from each node if its paths part there, or end there.
fn Steiner.costs_of_parting(self, group: Group) -> List<Amount> {
  var costs: List<Amount> = List.filled(@graph.arcs_into.size, unreachable)
  for terminal in 0..@graph.terminal_count {
    if group == 1 << terminal { costs[first_terminal + terminal] = 0 }
  }

  for part in 1..group / 2 + 1 {
    if (part & group) == part {
      lower_to_sums(edit costs, @rows[part].costs, @rows[group - part].costs)
    }
  }

  costs
}

fn lower_to_sums(edit costs: List<Amount>, first: [Amount], second: [Amount]) {
  for node in 0..costs.size { costs[node] = min(costs[node], first[node] + second[node]) }
}

// Lowers each node's cost to that of going on along an arc, by Dijkstra's algorithm.
fn follow_arcs(graph: Graph, take costs: List<Amount>) -> Row {
  var next: List<Size?> = List.filled(costs.size, none), queue = Heap<(Amount, Size)>()
  for node, cost in costs {
    if cost < unreachable { queue.push((cost, node), is_nearer) }
  }

  while queue.pop(is_nearer) is some((cost, node)) {
    if cost > costs[node] { continue }
    for arc in graph.arcs_into[node] {
      if cost + arc.cost >= costs[arc.from] { continue }
      costs[arc.from] = cost + arc.cost
      next[arc.from] = node
      queue.push((costs[arc.from], arc.from), is_nearer)
    }
  }

  Row { costs, next }
}

fn is_nearer(a: (Amount, Size), b: (Amount, Size)) -> Bool { a.0 < b.0 }

// Where paths part, the one to the latest terminal comes first.
fn Steiner.arcs_from(self, root: Size, terminals: Group) -> List<(Arc, Size)> {
  var arcs = List<(Arc, Size)>(), waiting: List<(Size, Group)> = [(root, terminals)]
  while waiting.pop() is some((node, group)) {
    if @rows[group].next[node] is some(to) {
      arc = @graph.arcs_into[to].filter(arc => arc.from == node).min_by(arc => arc.cost)
      arcs.push((arc else panic("an arc leads to the next node"), to))
      waiting.push((to, group))
    } else if @parting_at(node, group) is some(part) {
      waiting.push((node, part))
      waiting.push((node, group - part))
    }
  }

  arcs
}

// Returns the lesser of the parts that a group's paths part into, or none if it has no parts.
fn Steiner.parting_at(self, node: Size, group: Group) -> Group? {
  for part in 1..group / 2 + 1 {
    total = @rows[part].costs[node] + @rows[group - part].costs[node]
    if (part & group) == part and total == @rows[group].costs[node] { return part }
  }

  none
}
