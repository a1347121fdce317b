import ./floor { Floor }
import ./grid { Edge }
import ./puzzle { Puzzle }
import ./solver
import ./spread { Spread }

pub fn floor_of(picture: Str) -> Floor { floor.parse(picture) else panic("that isn't a floor") }
pub fn spread_of(letters: Str) -> Spread { spread.parse(letters) else panic("that isn't a spread") }

pub fn in_row(lane: Int, at: Int) -> Edge { Edge { axis: :row, lane, at } }
pub fn in_column(lane: Int, at: Int) -> Edge { Edge { axis: :column, lane, at } }

// A fair puzzle starts with nothing but fish, and is won in exactly its par by the best play.
pub fn expect_fair(posed: Puzzle) {
  expect spread.of(posed.start).all(row => row.all(kind => kind == :fish))
  goal = posed.goal else panic("it has no goal")
  solution = solver.solve(posed.start, goal.target) else panic("it can't be solved")
  expect solution.size == goal.par
  var played = posed.new_game()
  for edge in solution { expect played.press(edge) }
  expect played.is_won()
}
