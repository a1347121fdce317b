import ./grid { Edge }
import ./helpers { in_column, in_row }
import ./solver

fn crosscurrent(presses: [Edge]) -> Bookmark { Bookmark { chosen: :journey(1), presses } }

fn shelf_of(games: [Bookmark]) -> Shelf {
  var shelf = Shelf()
  for played in games { shelf.record(played) }
  shelf
}

test "a journey puzzle is kept from its first press, until it's won or back at its start" {
  begun = crosscurrent([in_row(1, 0)])
  won = crosscurrent([in_row(1, 0), in_column(1, 0)])
  expect Shelf().kept(:journey(1)) is none
  expect shelf_of([begun]).kept(:journey(1)) == begun
  expect shelf_of([begun, won]).kept(:journey(1)) is none
  expect shelf_of([begun, won, begun]).kept(:journey(1)) == begun
  expect shelf_of([begun, crosscurrent([])]).kept(:journey(1)) is none
}

test "presses that lead back to the starting floor still count" {
  round_trip = crosscurrent([in_row(0, 0), in_row(0, 4)])
  expect shelf_of([round_trip]).kept(:journey(1)) == round_trip
}

test "each size of open sea keeps its latest puzzle, even at its start, until that's won" {
  (earlier, later) =
    (Bookmark { chosen: :open_sea(:reef, 1) }, Bookmark { chosen: :open_sea(:reef, 2) })
  deep = Bookmark { chosen: :open_sea(:deep, 1) }
  var shelf = shelf_of([earlier, deep, later])
  expect Depth.all.map(depth => shelf.kept(:open_sea(depth))) == [none, some(later), some(deep)]

  posed = later.chosen.puzzle()
  goal = posed.goal else panic("it has no goal")
  presses = solver.solve(posed.start, goal.target) else panic("it can't be solved")
  shelf.record(Bookmark { ..later, presses })
  expect Depth.all.map(depth => shelf.kept(:open_sea(depth))) == [none, none, some(deep)]
}

test "presses that the rules refuse aren't counted" {
  refused = in_row(9, 0)
  expect shelf_of([crosscurrent([refused])]).kept(:journey(1)) is none
  expect shelf_of([crosscurrent([refused, in_row(1, 0)])]).kept(:journey(1))
    == crosscurrent([in_row(1, 0)])
}

test "the shelf doesn't grow with each new puzzle, or with free play" {
  seeds = List.filled_by(5, seed => seed)
  chosen = seeds.flat_map(seed => [Choice.open_sea(:reef, seed), Choice.free_play(seed)])
  expect shelf_of(chosen.map(it => Bookmark { chosen: it })).games.size == 1
}
