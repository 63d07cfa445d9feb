import ./problem { find_candidates, pose }
import ../logic/model { Evidence }
import ../shorthand { model_of, reports_of }

// The candidates have the first ids, then the symptom s, and then the facts that are reported.
fn roles_in(text: Str, doubtful: Str = "") -> List<Role> {
  model = model_of(text)
  evidence = Evidence<Char> { seen: ['s'], doubtful: reports_of(doubtful) }
  pose(model, evidence, find_candidates(model, evidence)).roles
}

test "a cause with one use is owned by the first fact on from it that's shared or a symptom" {
  roles = roles_in("a=1 b=1 c=1 d=1 a>m m>p b>p pc>s pd>s", doubtful: "-p1")
  expect roles[..6]
    == [:owned_by(5), :owned_by(5), :owned_by(4), :owned_by(4), :symptom, :shared(2)]
}

test "an effect or a conflict isn't a use" {
  roles = roles_in("a=1 b=1 a>s b>s a>x !ab", doubtful: "-x1")
  expect roles[..4] == [:owned_by(2), :owned_by(2), :symptom, :side_effect]
}
