// The ten lowest costs of a model whose parts share no causes, from the costs of those parts.

// One way is taken from just one of the parts.
pub fn one_of(parts: [List<Int>]) -> List<Int> {
  parts.flat_map(costs => costs).sorted().first_items(10)
}

// One way is taken from each of the parts.
pub fn all_of(parts: [List<Int>]) -> List<Int> {
  var totals: List<Int> = [0]
  for costs in parts {
    totals = one_of(costs.map(cost => totals.map(total => total + cost)))
  }

  totals
}
