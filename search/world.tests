import ./posed { posed }

// The candidates a, b and c have the ids 0, 1 and 2.
fn sample() -> Frozen<Problem> { posed("a=1 b=1 c=1 >k ak>m m>a mb>s c>s !mc").problem }

test "a world reaches the goals or the contradiction as facts are assumed" {
  problem = sample()
  var world = World.new(problem, [0])
  expect not world.has_goals()
  world.assume(1)
  expect world.has_goals() and not world.is_contradictory()
  world.assume(2)
  expect world.is_contradictory()
}

test "undoing an assumption leaves no trace of it" {
  problem = sample()
  before = World.new(problem, [each(0..3)])
  var world = copy before
  world.assume_all([each(0..3), each(0..3)])
  world.undo_to(before.trail.size)
  expect world.trail == before.trail
  expect world.origins == before.origins and world.missing == before.missing
}
