import ./helpers { in_column, in_row, spread_of }

test "a route plays out only if every press finds a bump and it ends on the target" {
  (start, target) = (floor.calm(3, 2), spread_of("FcF cBc"))
  expect plays_out(start, [in_row(1, 0), in_column(1, 0)], target)
  expect not plays_out(start, [in_row(1, 0)], target)
  expect not plays_out(start, [in_row(1, 0), in_row(1, 0), in_column(1, 0)], target)
  expect not plays_out(start, [in_row(1, 0), in_column(1, 0), in_row(9, 0)], target)
}
