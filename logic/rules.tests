import ../shorthand { letters, model_of }

fn rule_set(text: Str) -> RuleSet<Char> { model_of(text).rules }

fn what_follows(rules: Str, assumed: Str) -> Text {
  facts = rule_set(rules).consequences(assumed.char_list())
  letters(facts.keys().sorted())
}

test "rules chain, in whatever order they were added" {
  expect what_follows(each("a>b b>c", "b>c a>b"), "a") == "abc"
}

test "a rule needs all of its premises" {
  expect what_follows("ab>c", "a") == "a"
  expect what_follows("abd>c a>b b>d", "a") == "abcd"
  expect what_follows("aa>c", "a") == "ac"
}

test "a rule with no premises always applies" { expect what_follows(">a a>b", "") == "ab" }

test "a circle of rules doesn't support itself" {
  expect what_follows("a>b b>a c>c", "") == ""
  expect what_follows("a>b b>a", "b") == "ab"
}

test "a derivation has just the rules that lead to the goals, each after those it relies on" {
  rules = rule_set("bc>d a>x b>c a>b d>y")
  expect rules.derivation(['a'], ['d']) == rule_set("a>b b>c bc>d").list
}

test "a step that two goals share is taken once" {
  rules = rule_set("a>b b>c b>d")
  expect rules.derivation(['a'], ['c', 'd', 'c']) == rules.list
}

test "a derivation doesn't go around a circle" {
  rules = rule_set("c>b b>c a>b c>a")
  expect rules.derivation(['a'], ['a', 'c']) == rule_set("a>b b>c").list
}
