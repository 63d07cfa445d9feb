import ./posed { posed }

test "each candidate is left out of a world with the earlier ones and the later ones that were kept" {
  problem = posed("a=1 b=1 c=1 d=1 e=1 abcde>s").problem
  count = each(0..=5)
  to_keep = each(0..32)
  candidates = List.filled_by(count, id => FactId(id))

  var sweep = Sweep.new(World.new(problem, []), candidates)
  for turn in reverse 0..count {
    expect sweep.leave_out_next() == turn
    expect sweep.world.trail.sorted()
      == candidates.filter(id => id < turn or (id > turn and (to_keep >> id) % 2 == 1))
    if (to_keep >> turn) % 2 == 1 { sweep.keep() }
  }

  expect sweep.leave_out_next() is none
}
