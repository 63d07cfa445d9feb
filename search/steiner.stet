// Finds the cheapest way to reach a few terminals in a graph, when paths may share their arcs.
// That's a Steiner tree, and this is Dreyfus and Wagner's method. For each group of terminals, it
// finds what reaching them would cost from each node: either the paths part there, or they all go
// on along one arc. Its work triples with each terminal.
part proofs/steiner

pub const max_terminals = 10

// What it costs to reach what can't be reached. No list of Ints adds up to this much.
pub const unreachable: i128 = 1 << 120

// Paths may start from either of the first two nodes. The terminals are the next few.
pub const source = 0
pub const loose_end = 1
pub const first_terminal = 2

pub type Amount = i128 where it >= 0

// A set of terminals, with a bit for each.
type Group = u16

// The label is for the caller's own use.
pub data Arc { from: Size, cost: Amount, label: Size? = none }

pub data Graph {
  // For each node, the arcs that lead to it.
  arcs_into: List<List<Arc>>,
  terminal_count: Size,
  // Whether some path has to start from the loose end.
  must_go_on: Bool,
} where terminal_count <= max_terminals

// The arcs come with the nodes that they lead to. Each path is followed to its end before another
// begins, and the first is from the loose end if any is.
pub data Tree { cost: i128, arcs: List<(Arc, Size)> }

// For each node, what it costs to reach a group from there, and the node that comes next if the
// paths don't part or end there.
data Row { costs: List<Amount>, next: List<Size?> }

// Has a row for each group so far, in numerical order, so a group comes after its parts.
pub type Steiner { pub readonly graph: Graph, rows: List<Row> }
  claim @graph.has_terminals()
  claim 0 < @rows.size <= (1 << @graph.terminal_count)
  claim every group, row in @rows { is_least(@graph, @rows, group, row.costs) }

pub fn Steiner.new(take graph: Graph) -> Steiner {
  require graph.has_terminals()
  claim identical(result.graph, graph)

  count = graph.arcs_into.size
  Steiner { graph, rows: [Row { costs: List.filled(count, 0), next: List.filled(count, none) }] }
}

// Works out one more group, or returns false if none is left.
pub fn Steiner.step(edit self) -> Bool {
  claim identical(@graph, old @graph)

  if @rows.size > @graph.all_terminals() { return false }
  @rows.push(follow_arcs(@graph, @costs_of_parting(Group(@rows.size))))
  true
}

// Returns the cheapest tree, or none if there isn't one. The steps have to have finished.
pub fn Steiner.cheapest(self) -> Tree? {
  require @rows.size > @graph.all_terminals()
  claim if result is some(tree) { @graph.costs_at_least(tree.cost) }

  all = @graph.all_terminals()
  var cost = unreachable, from_end: Group = 0
  for group in reverse Group(@graph.must_go_on)..all + 1 {
    invariant every done in group..all + 1 { cost <= @cost_from_roots(done) }

    total = @rows[group].costs[loose_end] + @rows[all - group].costs[source]
    if total < cost {
      cost = total
      from_end = group
    }
  }

  if cost == unreachable { return none }
  proof no_tree_costs_less(self, cost)
  Tree { cost, arcs: @arcs_from(loose_end, from_end) + @arcs_from(source, all - from_end) }
}

fn Graph.has_terminals(self) -> Bool {
  @terminal_count <= max_terminals and first_terminal + @terminal_count <= @arcs_into.size
}

fn Graph.all_terminals(self) -> Group { Group((1 << @terminal_count) - 1) }

// Returns what the group costs from each node if its paths part there, or end there.
fn Steiner.costs_of_parting(self, group: Group) -> List<Amount> {
  proved require group == @rows.size, group < 1 << @graph.terminal_count
  claim result.size == @graph.arcs_into.size, every cost in result { cost <= unreachable }
  claim can_end(@graph, group, result), can_part(@rows, group, result)

  var costs: List<Amount> = List.filled(@graph.arcs_into.size, unreachable)
  for terminal in 0..@graph.terminal_count {
    if group == 1 << terminal { costs[first_terminal + terminal] = 0 }
  }

  for part in 1..group / 2 + 1 {
    invariant every done in 1..part {
      if is_part(Group(done), group) { is_within_parts(@rows, done, group - done, costs) }
    }

    if is_part(part, group) {
      lower_to_sums(edit costs, @rows[part].costs, @rows[group - part].costs)
    }
  }

  costs
}

fn is_part(part: Group, group: Group) -> Bool { (part & group) == part }

fn lower_to_sums(edit costs: List<Amount>, first: [Amount], second: [Amount]) {
  claim is_no_higher(costs, old costs)
  claim every node, cost in costs { cost <= cost_at(first, node) + cost_at(second, node) }

  for node in 0..costs.size { costs[node] = min(costs[node], first[node] + second[node]) }
}

// Lowers each node's cost to that of going on along an arc, by Dijkstra's algorithm.
fn follow_arcs(graph: Graph, take costs: List<Amount>) -> Row {
  proved require costs.size == graph.arcs_into.size, every cost in costs { cost <= unreachable }
  claim is_no_higher(result.costs, old costs)
  claim every node in 0..graph.arcs_into.size { is_settled(graph, result.costs, node) }

  var next: List<Size?> = List.filled(costs.size, none), queue = Heap<(Amount, Size)>()
  for node, cost in costs {
    invariant every done in 0..node {
      costs[done] == unreachable or is_queued(queue.items(), costs, done)
    }

    if cost < unreachable { queue.push((cost, node), is_nearer) }
  }

  while queue.pop(is_nearer) is some((cost, node)) {
    invariant every other in 0..costs.size {
      is_settled(graph, costs, other) or is_queued(queue.items(), costs, other)
    }

    if cost > costs[node] { continue }
    for at, arc in graph.arcs_into[node] {
      invariant is_no_higher(costs, old costs), cost <= costs[node]
      invariant every done in graph.arcs_into[node][..at] {
        cost_at(costs, done.from) <= cost + done.cost
      }

      invariant every other in 0..costs.size {
        other == node or is_settled(graph, costs, other) or is_queued(queue.items(), costs, other)
      }

      if cost + arc.cost >= costs[arc.from] { continue }
      costs[arc.from] = cost + arc.cost
      next[arc.from] = node
      queue.push((costs[arc.from], arc.from), is_nearer)
    }
  }

  Row { costs, next }
}

fn is_nearer(a: (Amount, Size), b: (Amount, Size)) -> Bool { a.0 < b.0 }

// Where paths part, the one to the last terminal comes first.
fn Steiner.arcs_from(self, root: Size, terminals: Group) -> List<(Arc, Size)> {
  var arcs = List<(Arc, Size)>(), waiting: List<(Size, Group)> = [(root, terminals)]
  while waiting.pop() is some((node, group)) {
    if @rows[group].next[node] is some(to) {
      arc = @graph.arcs_into[to].filter(arc => arc.from == node).min_by(arc => arc.cost)
      arcs.push((arc else panic("an arc leads to the next node"), to))
      waiting.push((to, group))
    } else if @parting_at(node, group) is some(part) {
      waiting.push((node, part))
      waiting.push((node, group - part))
    }
  }

  arcs
}

// Returns the lesser of the parts that a group's paths part into, or none if it has no parts.
fn Steiner.parting_at(self, node: Size, group: Group) -> Group? {
  for part in 1..group / 2 + 1 {
    total = @rows[part].costs[node] + @rows[group - part].costs[node]
    if is_part(part, group) and total == @rows[group].costs[node] { return part }
  }

  none
}

// A tree is grown an arc at a time. A node is onward if its path starts from the loose end.
pub spec data Growth { arc: Arc, to: Int, is_onward: Bool }

pub spec fn reaches(tree: [Growth], node: Int) -> Bool {
  node == source or node == loose_end or any growth in tree { growth.to == node }
}

pub spec fn reaches_onward(tree: [Growth], node: Int) -> Bool {
  node == loose_end or any growth in tree { growth.to == node and growth.is_onward }
}

pub spec fn Graph.can_add(self, tree: [Growth], growth: Growth) -> Bool {
  first_terminal <= growth.to < @arcs_into.size
    and @arcs_into[growth.to].has(growth.arc)
    and growth.arc.from < @arcs_into.size
    and reaches(tree, growth.arc.from)
    and not reaches(tree, growth.to)
    and (reaches_onward(tree, growth.arc.from) or not growth.is_onward)
}

pub spec fn Graph.can_grow(self, tree: [Growth]) -> Bool {
  last = tree.last() else return true
  @can_grow(tree[..tree.size - 1]) and @can_add(tree[..tree.size - 1], last)
}

pub spec fn Graph.goes_on(self, tree: [Growth]) -> Bool {
  any node in first_terminal..first_terminal + @terminal_count { reaches_onward(tree, node) }
}

pub spec fn Graph.is_spanned_by(self, tree: [Growth]) -> Bool {
  @can_grow(tree)
    and (every node in first_terminal..first_terminal + @terminal_count { reaches(tree, node) })
    and (@goes_on(tree) or not @must_go_on)
}

pub spec fn tree_cost(tree: [Growth]) -> Int { tree.sum(growth => growth.arc.cost) }

pub spec fn Graph.costs_at_least(self, cost: Int) -> Bool {
  opaque

  every any_tree: AnyTree { @is_no_cheaper(any_tree, cost) }
}

// A list in a spec record can be of any size.
pub spec data AnyTree { growths: List<Growth> }

pub spec fn Graph.is_no_cheaper(self, tree: AnyTree, cost: Int) -> Bool {
  if @is_spanned_by(tree.growths) { cost <= tree_cost(tree.growths) }
}
