import ./helpers { expect_fair }

test "a generated puzzle is fair, and as large and as hard as its depth" {
  set_time_limit(2m)
  depth = Depth.all[each(0..3)]
  posed = puzzle_in(depth, each(0..40))
  expect_fair(posed)
  expect posed.start.width() == depth.width and posed.start.height() == depth.height
  expect posed.goal is some(goal) and goal.par >= depth.least_par
}

test "the seed decides the puzzle" {
  expect puzzle_in(:reef, 7) == puzzle_in(:reef, 7)
  expect puzzle_in(:reef, 7) != puzzle_in(:reef, 8)
}

test "free play starts with nothing but fish" (seed: Int) {
  expect spread.of(free_play(seed).start).all(row => row.all(kind => kind == :fish))
}
