// Each fact is a letter, and "ab>c" is the rule that a and b together lead to c.
fn rules_of(text: Str) -> RuleSet<Char> {
  var rules = RuleSet<Char>.new()
  for word in text.words() {
    letters = word.char_list()
    rules.add(Rule { premises: letters[..letters.size - 2], conclusion: letters[letters.size - 1] })
  }

  rules
}

fn what_follows(rules: Str, assumed: Str) -> Text {
  facts = rules_of(rules).consequences(assumed.char_list())
  facts.keys().sorted().map(letter => "{letter}").join("")
}

test "rules chain, in whatever order they were added" {
  expect what_follows(each("a>b b>c", "b>c a>b"), "a") == "abc"
}

test "a rule needs all of its premises" {
  expect what_follows("ab>c", "a") == "a"
  expect what_follows("abd>c a>b b>d", "a") == "abcd"
  expect what_follows("aa>c", "a") == "ac"
}

test "a rule with no premises always applies" { expect what_follows(">a a>b", "") == "ab" }

test "a circle of rules doesn't support itself" {
  expect what_follows("a>b b>a c>c", "") == ""
  expect what_follows("a>b b>a", "b") == "ab"
}

test "a derivation has just the rules that lead to the goals, each after those it relies on" {
  rules = rules_of("bc>d a>x b>c a>b d>y")
  expect rules.derivation(['a'], ['d']) == rules_of("a>b b>c bc>d").list
}

test "a step that two goals share is taken once" {
  rules = rules_of("a>b b>c b>d")
  expect rules.derivation(['a'], ['c', 'd', 'c']) == rules.list
}

test "a derivation doesn't go around a circle" {
  rules = rules_of("c>b b>c a>b c>a")
  expect rules.derivation(['a'], ['a', 'c']) == rules_of("a>b b>c").list
}
