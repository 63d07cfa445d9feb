import ../shorthand { letters, model_of, reports_of }

test "the candidates are the assumable facts behind what was seen, in the model's order" {
  model = model_of("c=1 z=1 a=1 s=1 a>m mc>s z>y")
  expect letters(find_candidates(model, Evidence<Char> { seen: ['s'] })) == "cas"
}

test "rules and conflicts that can't matter are left out" {
  model = model_of("a=7 z=1 aa>s aq>s a>x z>y !az")
  problem = pose(model, Evidence<Char> { seen: ['s', 's'], ruled_out: ['y'] }, ['a'])
  expect problem.costs == [7] and problem.goals.keys() == [1]
  expect problem.rules == [Rule<FactId> { premises: [0], conclusion: 1 }]
}

test "what's ruled out or forbidden leads to the contradiction" {
  model = model_of("a=1 b=1 ab>s a>x !bx")
  problem = pose(model, Evidence<Char> { seen: ['s'], ruled_out: ['x'] }, ['a', 'b'])
  [ruled_out, forbidden] = problem.by_conclusion[problem.contradiction] else panic("two rules")
  expect problem.rules[ruled_out].premises == [3] and problem.rules[forbidden].premises == [1, 3]
}

test "each doubtful report is kept, and only a firm one is a goal or a conflict" {
  model = model_of("a=1 a>s a>t a>x")
  evidence = Evidence<Char> { seen: ['s'], doubtful: reports_of("+t4 -x5 +z6 -t7") }
  problem = pose(model, evidence, ['a'])
  expect problem.goals.keys() == [1] and problem.symptoms.keys() == [1, 2, 4]
  expect problem.reports.map(report => (report.fact, report.price))
    == [(2, 4), (3, 5), (4, 6), (2, 7)]
  expect problem.reports_of[2] == [0, 3]
  expect problem.by_conclusion[problem.contradiction].is_empty()
}

fn certain_count(text: Str) -> Size {
  model = model_of(text)
  evidence = Evidence<Char> { seen: ['s'] }
  pose(model, evidence, find_candidates(model, evidence)).certain.size
}

test "a goal is certain, and so is a premise that every rule for a certain fact has" {
  expect certain_count("a=1 b=1 a>s b>s") == 1
  expect certain_count("a=1 b=1 c=1 am>s bm>s c>m") == 3
}

test "a fact that may be assumed doesn't make its premises certain" {
  expect certain_count("a=1 m=1 a>m m>s") == 2
}

fn is_network(text: Str, seen: Str) -> Bool {
  model = model_of(text)
  evidence = Evidence { seen: seen.char_list() }
  pose(model, evidence, find_candidates(model, evidence)).is_network
}

test "a network has links between places, and a few places to get to" {
  model = "a=1 b=1 c=1 >s sa>p pa>s pb>q qb>p qc>t tc>q"
  expect is_network(model, "t") and is_network(model, "st") and is_network(model + " !ac", "t")
  expect is_network(model, "qt") and not is_network(model, "s")
  expect not is_network("a=1 b=1 c=1 a>p b>q pqc>t", "t")
  expect not is_network("a=1 b=1 >k ka>p kb>q pq>t", "t")
}

test "a state whose parts are all assumed but one isn't a step on a route" {
  expect not is_network("a=1 b=1 c=1 d=1 e=1 f=1 f>p pabcde>s", "s")
  expect is_network("a=1 b=1 f=1 f>p pab>s", "s")
}

test "a doubtful symptom is a place to get to, unless it has since been firmly ruled out" {
  var model = Model<Int>.new(), doubtful = List<Report<Int>>()
  model.add_rule([], 0)
  for place in 1..=max_terminals + 1 {
    model.may_assume(-place, 1)
    model.add_rule([place - 1, -place], place)
    doubtful.push(Report { fact: place, side: :seen, price: 9 })
  }

  ruled_out: List<Int> = each([], [1])
  evidence = Evidence<Int> { seen: [], ruled_out, doubtful }
  expect pose(model, evidence, find_candidates(model, evidence)).is_network == ruled_out.has(1)
}

test "a link is still a link if it has effects that were ruled out" {
  model = model_of("a=1 b=1 >s sa>p pa>s pb>t tb>p a>x b>y")
  evidence = Evidence<Char> { seen: ['t'], ruled_out: ['x'], doubtful: reports_of("-y9") }
  expect pose(model, evidence, ['a', 'b']).is_network
}
