import ../shorthand { letters, model_of }

test "the candidates are the assumable facts behind what was seen, in the model's order" {
  model = model_of("c=1 z=1 a=1 s=1 a>m mc>s z>y")
  expect letters(find_candidates(model, ['s'])) == "cas"
}

test "rules and conflicts that can't matter are left out" {
  model = model_of("a=7 z=1 aa>s aq>s a>x z>y !az")
  problem = pose(model, Evidence<Char> { seen: ['s', 's'], ruled_out: ['y'] }, ['a'])
  expect problem.costs == [7] and problem.goals.keys() == [1]
  expect problem.rules == [Rule<FactId> { premises: [0], conclusion: 1 }]
}

test "what's ruled out or forbidden leads to the contradiction" {
  model = model_of("a=1 b=1 ab>s a>x !bx")
  problem = pose(model, Evidence<Char> { seen: ['s'], ruled_out: ['x'] }, ['a', 'b'])
  [ruled_out, forbidden] = problem.by_conclusion[problem.contradiction] else panic("two rules")
  expect problem.rules[ruled_out].premises == [3] and problem.rules[forbidden].premises == [1, 3]
}
