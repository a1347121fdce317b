import ./helpers { expect_fair }

test "every puzzle starts as a school of fish, and its par is the fewest presses that win" {
  expect_fair(puzzles[each(0..puzzles.size)])
}

test "no two puzzles have the same title, which their scores are saved under" {
  expect Set.of(puzzles.map(one => one.title)).size == puzzles.size
}
