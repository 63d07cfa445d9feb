// Poses a problem from shorthand, for the search's own tests.
import ../logic/model { Evidence }
import ../shorthand { model_of, reports_of }
import ./problem { FactId, Problem, find_candidates, pose }
import ./shape { Shape }

// The candidates have the first ids, then the facts that are seen, and then those that are
// reported.
pub data Posed {
  problem: Frozen<Problem>,
  shape: Frozen<Shape>,
  evidence: Evidence<Char>,
  candidates: List<Char>,
}

pub fn posed(text: Str, seen: Str = "s", doubtful: Str = "", ruled_out: Str = "") -> Posed {
  model = model_of(text)
  evidence = Evidence {
    seen: seen.char_list(),
    ruled_out: ruled_out.char_list(),
    doubtful: reports_of(doubtful),
  }

  candidates = find_candidates(model, evidence)
  problem = Frozen.of(pose(model, evidence, candidates))
  shape = Frozen.of(Shape.of(problem))
  Posed { problem, shape, evidence, candidates }
}

// Returns the ids of those candidates that are among these letters.
pub fn Posed.ids_of(self, letters: Str) -> List<FactId> {
  ids = List.filled_by(@candidates.size, id => FactId(id))
  ids.filter(id => letters.char_list().has(@candidates[id]))
}

// Returns the letter of a fact that has a doubtful report.
pub fn Posed.reported(self, id: FactId) -> Char? {
  @evidence.doubtful[try @problem.reports.find_where(report => report.fact == id)].fact
}
