// A short way for tests to write a model, in which each fact is a letter.
import ./logic/model { Model, Report }

// "a=3" lets a be assumed for 3, "ab>c" is a rule, and "!ab" forbids a and b together.
pub fn model_of(text: Str) -> Model<Char> {
  var model = Model<Char>.new()
  for word in text.words() {
    if word.strip_prefix("!") is some(combination) {
      model.forbid(combination.char_list())
    } else if word.cut('>') is (premises, some(conclusion)) {
      model.add_rule(premises.char_list(), Char(conclusion[0]))
    } else {
      model.may_assume(Char(word[0]), word[2..].to_int() else panic("a cost is a number"))
    }
  }

  model
}

// "+s4" is a doubtful report that s was seen, at a price of 4, and "-s4" one that it was ruled out.
pub fn reports_of(text: Str) -> List<Report<Char>> {
  text.words().map(word => Report<Char> {
    fact: Char(word[1]),
    side: if word[0] == '+' { :seen } else { :ruled_out },
    price: word[2..].to_int() else panic("a price is a number"),
  })
}

pub fn letters(facts: [Char]) -> Text { facts.map(fact => "{fact}").join("") }
