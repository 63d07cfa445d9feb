import ../logic/model { Evidence, Model, Report }
import ./posed { posed }
import ./problem { find_candidates, pose }

test "a cause with one use is owned by the first fact on from it that's shared or a symptom" {
  roles = posed("a=1 b=1 c=1 d=1 a>m m>p b>p pc>s pd>s", doubtful: "-p1").shape.roles
  expect roles[..6]
    == [:owned_by(5), :owned_by(5), :owned_by(4), :owned_by(4), :symptom, :shared(2)]
}

test "an effect or a conflict isn't a use" {
  roles = posed("a=1 b=1 a>s b>s a>x !ab", doubtful: "-x1").shape.roles
  expect roles[..4] == [:owned_by(2), :owned_by(2), :symptom, :side_effect]
}

fn is_network(text: Str, seen: Str) -> Bool { posed(text, seen).shape.is_network }

test "a network has links between places, and a few places to get to" {
  model = "a=1 b=1 c=1 >s sa>p pa>s pb>q qb>p qc>t tc>q"
  expect is_network(model, "t") and is_network(model, "st") and is_network(model + " !ac", "t")
  expect is_network(model, "qt") and not is_network(model, "s")
  expect not is_network("a=1 b=1 c=1 a>p b>q pqc>t", "t")
  expect not is_network("a=1 b=1 >k ka>p kb>q pq>t", "t")
}

test "a state whose parts are all assumed but one isn't a step on a route" {
  expect not is_network("a=1 b=1 c=1 d=1 e=1 f=1 f>p pabcde>s", "s")
  expect is_network("a=1 b=1 f=1 f>p pab>s", "s")
}

test "a doubtful symptom is a place to get to, unless it has since been firmly ruled out" {
  var model = Model<Int>.new(), doubtful = List<Report<Int>>()
  model.add_rule([], 0)
  for place in 1..=max_targets + 1 {
    model.may_assume(-place, 1)
    model.add_rule([place - 1, -place], place)
    doubtful.push(Report { fact: place, side: :seen, price: 9 })
  }

  ruled_out: List<Int> = each([], [1])
  evidence = Evidence<Int> { seen: [], ruled_out, doubtful }
  problem = Frozen.of(pose(model, evidence, find_candidates(model, evidence)))
  expect Shape.of(problem).is_network == ruled_out.has(1)
}

test "a link is still a link if it has effects that were ruled out" {
  model = "a=1 b=1 >s sa>p pa>s pb>t tb>p a>x b>y"
  expect posed(model, seen: "t", doubtful: "-y9", ruled_out: "x").shape.is_network
}
