import ./helpers { floor_of, in_column, in_row, spread_of }

const two_fish = """
    ^   v
  <   <   <
    v   v
  """

fn game_for(target: Str) -> Game {
  Game(floor_of(two_fish), Goal { target: spread_of(target), par: 1 })
}

test "a game is won when every tile has its kind, and then takes no more presses" {
  var game = game_for("Bc")
  expect not game.is_won()
  expect game.press(in_row(0, 0)) and game.is_won()
  expect not game.press(in_column(1, 0))
  expect game.presses == [in_row(0, 0)]
}

test "the right creatures in the wrong places don't win" {
  var game = game_for("cB")
  expect game.press(in_row(0, 0)) and not game.is_won()
}

test "pressing a dent isn't counted" {
  var game = game_for("Bc")
  expect not game.press(in_row(0, 2))
  expect game.presses.is_empty()
}

test "free play is never won" {
  var game = Game(floor_of(two_fish), none)
  expect game.press(in_row(0, 0)) and game.press(in_column(1, 0))
  expect spread.of(game.floor) == spread_of("BB") and not game.is_won()
}

test "par earns three stars, and up to two more presses earn two" {
  expect [5, 6, 7, 8, 50].map(presses => Int(stars(presses, 5))) == [3, 2, 2, 1, 1]
}
