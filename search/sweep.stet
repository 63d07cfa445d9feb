// Leaves each of some candidates out of a world in turn, to see what the others do without it.
// Starting afresh for each would take n * n assumptions, and going by halves takes n log n.
import ./problem { FactId }
import ./world { World }

// Candidates that haven't had their turn. When the trail had the size `mark`, the world had the
// candidates before them, and the first `kept_count` of those that were kept.
data Span { start: Size, end: Size, mark: Size, kept_count: Size }

pub type Sweep {
  pub readonly world: World,
  pub readonly candidates: List<FactId>,
  // The candidates that have had their turn and were kept, last first.
  pub readonly kept: List<FactId>,
  // The position of the candidate whose turn it is.
  turn: Size,
  waiting: List<Span>,
}

pub fn Sweep.new(take world: World, take candidates: List<FactId>) -> Sweep {
  all = Span { start: 0, end: candidates.size, mark: world.trail.size, kept_count: 0 }
  Sweep {
    world,
    candidates,
    kept: [],
    turn: all.end,
    waiting: if all.end > 0 { [all] } else { [] },
  }
}

// Returns the next candidate, from the last to the first. The world then has the candidates before
// it, and those after it that were kept.
pub fn Sweep.leave_out_next(edit self) -> FactId? {
  span = try @waiting.pop()
  @world.undo_to(span.mark)
  @world.assume_all(@kept[span.kept_count..])

  var start = span.start
  while span.end - start > 1 {
    middle = (start + span.end) / 2
    @waiting.push(Span { start, end: middle, mark: @world.trail.size, kept_count: @kept.size })
    @world.assume_all(@candidates[start..middle])
    start = middle
  }

  @turn = start
  @candidates[start]
}

// Keeps the candidate whose turn it is.
pub fn Sweep.keep(edit self) { @kept.push(@candidates[@turn]) }

pub fn Sweep.into_world(take self) -> World { take @world }
