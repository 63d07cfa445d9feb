import ../shorthand { letters }
import ./posed { posed }

test "the candidates are the assumable facts behind what was seen, in the model's order" {
  expect letters(posed("c=1 z=1 a=1 s=1 a>m mc>s z>y").candidates) == "cas"
}

test "rules and conflicts that can't matter are left out" {
  problem = posed("a=7 z=1 aa>s aq>s a>x z>y !az", seen: "ss", ruled_out: "y").problem
  expect problem.costs == [7] and problem.goals.keys() == [1]
  expect problem.rules == [Rule<FactId> { premises: [0], conclusion: 1 }]
}

test "what's ruled out or forbidden leads to the contradiction" {
  problem = posed("a=1 b=1 ab>s a>x !bx", ruled_out: "x").problem
  [ruled_out, forbidden] = problem.by_conclusion[problem.contradiction] else panic("two rules")
  expect problem.rules[ruled_out].premises == [3] and problem.rules[forbidden].premises == [1, 3]
}

test "each doubtful report is kept, and only a firm one is a goal or a conflict" {
  problem = posed("a=1 a>s a>t a>x", doubtful: "+t4 -x5 +z6 -t7").problem
  expect problem.goals.keys() == [1] and problem.symptoms.keys() == [1, 2, 4]
  expect problem.reports.map(report => (report.fact, report.price))
    == [(2, 4), (3, 5), (4, 6), (2, 7)]
  expect problem.reports_of[2] == [0, 3]
  expect problem.by_conclusion[problem.contradiction].is_empty()
}

fn certain_count(text: Str) -> Size { posed(text).problem.certain.size }

test "a goal is certain, and so is a premise that every rule for a certain fact has" {
  expect certain_count("a=1 b=1 a>s b>s") == 1
  expect certain_count("a=1 b=1 c=1 am>s bm>s c>m") == 3
}

test "a fact that may be assumed doesn't make its premises certain" {
  expect certain_count("a=1 m=1 a>m m>s") == 2
}
