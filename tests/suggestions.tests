import abduce { Explanation, Suggestion, explain, suggest, suggest_among }
import ../shorthand { model_of }

fn leaders_for_s(text: Str) -> List<Explanation<Char>> {
  model = model_of(text)
  explain(model, seen: ['s']).list()
}

const four_causes = "a=1 b=2 c=3 d=4 a>s b>s c>s d>s a>x b>y d>y a>z b>z c>z"

test "the suggestion is the fact that splits the leaders most evenly" {
  expect suggest(leaders_for_s(four_causes))
    == Suggestion<Char> { fact: 'y', if_seen: [1, 3], if_ruled_out: [0, 2] }
}

test "all leaders count equally, whatever they cost" {
  leaders = leaders_for_s("a=1 b=2 c=1000 d=2000 a>s b>s c>s d>s a>x c>y d>y")
  expected = Suggestion<Char> { fact: 'y', if_seen: [2, 3], if_ruled_out: [0, 1] }
  expect suggest(leaders) == expected and suggest_among(leaders, ['x', 'y']) == expected
}

test "a tie goes to an effect, but a cause is suggested if nothing else differs" {
  expect suggest(leaders_for_s("a=1 b=2 a>s b>s b>x"))?.fact == 'x'
  expect suggest(leaders_for_s("a=1 b=2 a>s b>s"))?.fact == 'a'
}

test "a fact that takes two assumptions together is predicted too" {
  expect suggest(leaders_for_s("a=1 b=1 c=5 ab>s c>s ab>x"))?.if_seen == [0]
}

test "only an observable fact is suggested, and a tie goes to the earlier one" {
  leaders = leaders_for_s(four_causes)
  expect suggest_among(leaders, ['s', 'z', 'x'])?.fact == 'z'
  expect suggest_among(leaders, ['x', 'z'])?.fact == 'x'
  expect suggest_among(leaders, ['s', 'q']) is none
  expect suggest_among(leaders, []) is none
}

test "nothing is suggested for no leaders, one, or two that imply each other" {
  expect suggest(leaders_for_s(each("", "a=1 a>s", "a=1 b=2 a>b b>a a>s"))) is none
}
