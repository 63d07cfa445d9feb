import ./problem { find_candidates, pose }
import ../logic/model { Evidence, Model, Report }
import ../shorthand { model_of, reports_of }

fn shape_of<Fact: Key + Copy + Owned>(model: Model<Fact>, evidence: Evidence<Fact>) -> Shape {
  Shape.of(Frozen.of(pose(model, evidence, find_candidates(model, evidence))))
}

// The candidates have the first ids, then the symptom s, and then the facts that are reported.
fn roles_in(text: Str, doubtful: Str = "") -> List<Role> {
  model = model_of(text)
  evidence = Evidence<Char> { seen: ['s'], doubtful: reports_of(doubtful) }
  shape_of(model, evidence).roles
}

test "a cause with one use is owned by the first fact on from it that's shared or a symptom" {
  roles = roles_in("a=1 b=1 c=1 d=1 a>m m>p b>p pc>s pd>s", doubtful: "-p1")
  expect roles[..6]
    == [:owned_by(5), :owned_by(5), :owned_by(4), :owned_by(4), :symptom, :shared(2)]
}

test "an effect or a conflict isn't a use" {
  roles = roles_in("a=1 b=1 a>s b>s a>x !ab", doubtful: "-x1")
  expect roles[..4] == [:owned_by(2), :owned_by(2), :symptom, :side_effect]
}

fn is_network(text: Str, seen: Str) -> Bool {
  model = model_of(text)
  evidence = Evidence { seen: seen.char_list() }
  shape_of(model, evidence).is_network
}

test "a network has links between places, and a few places to get to" {
  model = "a=1 b=1 c=1 >s sa>p pa>s pb>q qb>p qc>t tc>q"
  expect is_network(model, "t") and is_network(model, "st") and is_network(model + " !ac", "t")
  expect is_network(model, "qt") and not is_network(model, "s")
  expect not is_network("a=1 b=1 c=1 a>p b>q pqc>t", "t")
  expect not is_network("a=1 b=1 >k ka>p kb>q pq>t", "t")
}

test "a state whose parts are all assumed but one isn't a step on a route" {
  expect not is_network("a=1 b=1 c=1 d=1 e=1 f=1 f>p pabcde>s", "s")
  expect is_network("a=1 b=1 f=1 f>p pab>s", "s")
}

test "a doubtful symptom is a place to get to, unless it has since been firmly ruled out" {
  var model = Model<Int>.new(), doubtful = List<Report<Int>>()
  model.add_rule([], 0)
  for place in 1..=max_targets + 1 {
    model.may_assume(-place, 1)
    model.add_rule([place - 1, -place], place)
    doubtful.push(Report { fact: place, side: :seen, price: 9 })
  }

  ruled_out: List<Int> = each([], [1])
  evidence = Evidence<Int> { seen: [], ruled_out, doubtful }
  expect shape_of(model, evidence).is_network == ruled_out.has(1)
}

test "a link is still a link if it has effects that were ruled out" {
  model = model_of("a=1 b=1 >s sa>p pa>s pb>t tb>p a>x b>y")
  evidence = Evidence<Char> { seen: ['t'], ruled_out: ['x'], doubtful: reports_of("-y9") }
  expect shape_of(model, evidence).is_network
}
