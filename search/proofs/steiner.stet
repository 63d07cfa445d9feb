// Why no tree costs less than the rows say. A tree is taken apart from its last arc back. Each node
// holds the group of terminals that hung from it, and hands that to the node before it.
part of steiner

proof fn no_tree_costs_less(steiner: Steiner, cost: Int) {
  spec graph = steiner.graph

  require steiner.is_lower_bound(cost)

  claim graph.costs_at_least(cost)

  prove every tree: AnyTree { graph.is_no_cheaper(tree, cost) } by {
    if graph.is_spanned_by(tree.growths) { costs_no_less(steiner, cost, tree.growths) }
  }
}

proof fn costs_no_less(steiner: Steiner, cost: Int, tree: [Growth]) {
  spec graph = steiner.graph

  require steiner.is_lower_bound(cost), graph.is_spanned_by(tree)

  claim cost <= tree_cost(tree)

  held = at_terminals(graph.terminal_count, graph.arcs_into.size)
  prove every node in 0..held.size { steiner.cost(held[node], node) == 0 }
  prove steiner.weight(held) == 0
  if graph.must_go_on {
    prove every holder in first_terminal..first_terminal + graph.terminal_count {
      if reaches_onward(tree, holder) { cost <= tree_cost(tree) }
    } by {
      take_apart(steiner, cost, tree, held, holder)
    }
  } else {
    take_apart(steiner, cost, tree, held, 0)
  }
}

// If a path has to go on from the loose end, the holder is on one.
proof fn take_apart(steiner: Steiner, cost: Int, tree: [Growth], held: [Group], holder: Int) {
  spec graph = steiner.graph

  require steiner.is_lower_bound(cost), graph.can_grow(tree)
  require held.size == graph.arcs_into.size, are_apart(held)
  require held.sum() == (1 << graph.terminal_count) - 1
  require every node, group in held { group == 0 or reaches(tree, node) }
  require if graph.must_go_on {
    0 <= holder < held.size and held[holder] > 0 and reaches_onward(tree, holder)
  }

  claim cost <= tree_cost(tree) + steiner.weight(held)

  decreases tree.size

  if tree.last() is some(last) {
    earlier = tree[..tree.size - 1]
    prove graph.can_grow(earlier), graph.can_add(earlier, last)
    from = last.arc.from
    handed = hand_over(held, last.to, from)
    handing_over(steiner, held, last.to, last.arc)
    take_apart(steiner, cost, earlier, handed, if holder == last.to { from } else { holder })
  } else {
    prove held[2..].sum() == 0
  }
}

proof fn handing_over(steiner: Steiner, held: [Group], to: Int, arc: Arc) {
  spec graph = steiner.graph
  spec handed = hand_over(held, to, arc.from)

  require steiner.rows.size == 1 << graph.terminal_count
  require held.size == graph.arcs_into.size, are_apart(held), held.sum() < steiner.rows.size
  require 0 <= to < held.size, arc.from < held.size, arc.from != to, graph.arcs_into[to].has(arc)

  claim are_apart(handed), handed.sum() == held.sum()
  claim handed[arc.from] == held[arc.from] + held[to]
  claim steiner.weight(handed) <= steiner.weight(held) + arc.cost

  joining(held[arc.from], held[to])
  prove steiner.cost(held[to], arc.from) <= arc.cost + steiner.cost(held[to], to)
  parts_cost_no_less(steiner, held[arc.from], held[to], arc.from)
  prove steiner.cost(0, to) == 0
  one_changes(steiner, held.with_item_at(to, 0), arc.from, handed[arc.from])
}

proof fn one_changes(steiner: Steiner, held: [Group], at: Int, group: Group) {
  require 0 <= at < held.size
  claim steiner.weight(held.with_item_at(at, group))
    == steiner.weight(held) - steiner.cost(held[at], at) + steiner.cost(group, at)

  prove range_list(0, held.size)[at] == at
}

proof fn parts_cost_no_less(steiner: Steiner, a: Group, b: Group, node: Int) {
  require is_apart(a, b), a + b < steiner.rows.size, 0 <= node < steiner.graph.arcs_into.size
  claim steiner.cost(a + b, node) <= steiner.cost(a, node) + steiner.cost(b, node)
}

proof fn joining(a: Group, b: Group) {
  require is_apart(a, b)
  claim (a | b) == a + b, is_part(a, a | b), is_part(b, a | b)
  claim every c: Group {
    is_apart(0, c)
      and is_apart(c, 0)
      and if is_apart(a, c) and is_apart(b, c) { is_apart(a | b, c) and is_apart(c, a | b) }
  }
}

// Each terminal holds itself.
spec fn at_terminals(count: Size, node_count: Int) -> [Group] {
  require count <= max_terminals, node_count >= 0
  claim result.size == node_count
  claim every node, group in result { group == own_group(count, node) }
  claim result.sum() == (1 << (node_count - first_terminal).clamp(0, count)) - 1
  claim are_apart(result)
  decreases node_count

  if node_count == 0 { return [] }
  at_terminals(count, node_count - 1) + [own_group(count, node_count - 1)]
}

spec fn own_group(count: Size, node: Int) -> Group {
  terminal = node - first_terminal
  if 0 <= terminal < min(count, max_terminals) { Group(1 << terminal) } else { 0 }
}

spec fn hand_over(held: [Group], giver: Int, taker: Int) -> [Group] {
  require 0 <= giver < held.size, 0 <= taker < held.size

  held.with_item_at(giver, 0).with_item_at(taker, held[taker] | held[giver])
}

spec fn is_apart(a: Group, b: Group) -> Bool { (a & b) == 0 }

spec fn are_apart(held: [Group]) -> Bool {
  every i, a in held {
    every j, b in held { i == j or is_apart(a, b) }
  }
}

spec fn Steiner.weight(self, held: [Group]) -> Int {
  range_list(0, held.size).sum(node => @cost(held.get(node) else 0, node))
}

spec fn Steiner.is_lower_bound(self, cost: Int) -> Bool {
  @rows.size == 1 << @graph.terminal_count
    and every group in Int(@graph.must_go_on)..@rows.size { cost <= @cost_from_roots(group) }
}

spec fn Steiner.cost_from_roots(self, from_end: Int) -> Int {
  @cost(from_end, loose_end) + @cost(@rows.size - 1 - from_end, source)
}

spec fn Steiner.cost(self, group: Int, node: Int) -> Int {
  claim result >= 0

  row_cost(@rows, group, node)
}

spec fn row_cost(rows: [Row], group: Int, node: Int) -> Int {
  if 0 <= group < rows.size { cost_at(rows[group].costs, node) } else { 0 }
}

spec fn cost_at(costs: [Amount], node: Int) -> Int {
  if 0 <= node < costs.size { costs[node] } else { 0 }
}

// No way of reaching the group from a node is cheaper than its cost there.
spec fn is_least(graph: Graph, rows: [Row], group: Int, costs: [Amount]) -> Bool {
  costs.size == graph.arcs_into.size
    and (group > 0 or every cost in costs { cost == 0 })
    and can_end(graph, group, costs)
    and can_part(rows, group, costs)
    and every node in 0..costs.size { is_settled(graph, costs, node) }
}

spec fn can_end(graph: Graph, group: Int, costs: [Amount]) -> Bool {
  every terminal in 0..graph.terminal_count {
    if group == 1 << terminal { cost_at(costs, first_terminal + terminal) == 0 }
  }
}

spec fn can_part(rows: [Row], group: Int, costs: [Amount]) -> Bool {
  0 <= group < 1 << max_terminals and every part in 1..group / 2 + 1 {
    if is_part(Group(part), Group(group)) { is_within_parts(rows, part, group - part, costs) }
  }
}

spec fn is_within_parts(rows: [Row], first: Int, second: Int, costs: [Amount]) -> Bool {
  every node, cost in costs {
    cost <= row_cost(rows, first, node) + row_cost(rows, second, node)
  }
}

spec fn is_settled(graph: Graph, costs: [Amount], node: Int) -> Bool {
  0 <= node < graph.arcs_into.size and every arc in graph.arcs_into[node] {
    cost_at(costs, arc.from) <= cost_at(costs, node) + arc.cost
  }
}

spec fn is_queued(queue: [(Amount, Size)], costs: [Amount], node: Int) -> Bool {
  any entry in queue { entry.1 == node and entry.0 <= cost_at(costs, node) }
}

spec fn is_no_higher(costs: [Amount], earlier: [Amount]) -> Bool {
  costs.size == earlier.size and every node, cost in costs { cost <= earlier[node] }
}
