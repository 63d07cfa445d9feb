// Leaves each of some candidates out of a world in turn, to see what the others do without it.
// Starting afresh for each would take n * n assumptions, and going by halves takes n log n.
import ./problem { FactId }
import ./world { World }

// Candidates that haven't had their turn. When the trail had the size `mark`, the world had the
// candidates before them, and the first `kept_count` of those that were kept.
data Span { start: Size, end: Size, mark: Size, kept_count: Size }

pub type Sweep {
  pub readonly world: World,
  pub readonly candidates: List<FactId>,
  // The candidates that have had their turn and were kept, last first.
  pub readonly kept: List<FactId>,
  // The position of the candidate whose turn it is.
  turn: Size,
  waiting: List<Span>,
  // The world that it started with.
  pub readonly base: ProofOnly<World>,
}
  claim identical(@world.problem, @base.problem)
  claim @candidates.all_distinct(id => id), @kept.all_distinct(id => id)
  claim @turn <= @candidates.size and every id in @kept { @candidates[@turn..].has(id) }

  claim every at, span in @waiting {
    every earlier in 0..at {
      @waiting[earlier].end <= span.start and @waiting[earlier].mark <= span.mark
    }
  }

  claim every span in @waiting {
    span.start < span.end <= @turn
      and span.mark <= @world.trail.size
      and @has_only(span.start, span.mark)
  }

pub fn Sweep.new(take world: World, take candidates: List<FactId>) -> Sweep {
  proved require candidates.all_distinct(id => id)
  claim identical(result.base, world), result.candidates == candidates

  base: ProofOnly<World> = proof_only(world)
  all = Span { start: 0, end: candidates.size, mark: world.trail.size, kept_count: 0 }
  Sweep {
    world,
    candidates,
    kept: [],
    turn: all.end,
    waiting: if all.end > 0 { [all] } else { [] },
    base,
  }
}

// Returns the next candidate, from the last to the first. The world then has the candidates before
// it, and those after it that were kept.
pub fn Sweep.leave_out_next(edit self) -> FactId? {
  claim identical(@base, old @base), @candidates == old @candidates
  claim if result is some(left_out) {
    @can_keep() and @candidates.has(left_out) and every id: FactId {
      if @has_added(id, @world.trail.size) { @candidates.has(id) and id != left_out }
    }
  }

  span = try @waiting.pop()
  @world.undo_to(span.mark)
  @world.assume_all(@kept[span.kept_count..])

  var start = span.start
  while span.end - start > 1 {
    invariant start < span.end, identical(@world.problem, @base.problem)
    invariant @has_only(start, @world.trail.size)

    middle = (start + span.end) / 2
    @waiting.push(Span { start, end: middle, mark: @world.trail.size, kept_count: @kept.size })
    @world.assume_all(@candidates[start..middle])
    start = middle
  }

  @turn = start
  @candidates[start]
}

// Keeps the candidate whose turn it is.
pub fn Sweep.keep(edit self) {
  proved require @can_keep()
  claim identical(@base, old @base), @candidates == old @candidates

  @kept.push(@candidates[@turn])
}

pub fn Sweep.into_world(take self) -> World { take @world }

pub spec fn Sweep.can_keep(self) -> Bool {
  @candidates.get(@turn) is some(id) and not @kept.has(id)
}

// Whether the sweep assumed a fact before the trail had the size `mark`.
pub spec fn Sweep.has_added(self, fact: FactId, mark: Size) -> Bool {
  @world.assumed_at(fact) is some(position) and position < mark and @base.assumed_at(fact) is none
}

// Up to `mark`, it has assumed only candidates that were kept, or that come before `start`.
spec fn Sweep.has_only(self, start: Size, mark: Size) -> Bool {
  start <= @candidates.size and every id: FactId {
    if @has_added(id, mark) { @candidates[..start].has(id) or @kept.has(id) }
  }
}
