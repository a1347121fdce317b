import ./helpers { floor_of, in_column, in_row }

// A push from the left stops at the third fish's beak, and one from that beak at the fourth's nose.
const breakwater = """
    v   v   v   v
  <   <   <   >   <
    v   v   v   v
  """

fn in_place(column: Int) -> Tile { Tile { row: 0, column } }

fn pins_on(columns: [Int]) -> Pins {
  var pins = Pins()
  for column in columns { pins.toggle(in_place(column)) }
  pins
}

test "toggling a creature twice leaves just the others pinned" {
  expect pins_on([0, 2, 3, 2]) == pins_on([0, 3])
}

test "a press is refused whole if it would move any edge of a pinned creature" {
  // These are its own nose and fin, a push from afar, and its neighbor's nose, which is its dent.
  pressed = each(in_row(0, 1), in_column(1, 0), in_row(0, 0), in_row(0, 2))
  start = Game(floor_of(breakwater), none)
  var played = copy start
  expect pins_on([1]).in_the_way(start.floor, pressed) == in_place(1)
  expect not pins_on([1]).press(edit played, pressed) and played == start
}

test "a push that's stopped by a pinned creature's edge is taken, as it is with no pins" {
  var played = Game(floor_of(breakwater), none), unpinned = Game(floor_of(breakwater), none)
  expect pins_on([3]).press(edit played, in_row(0, 0)) and unpinned.press(in_row(0, 0))
  expect played == unpinned
}

test "the creature whose bump was tried is named before another, and a dent names none" {
  ground = floor_of(breakwater)
  expect pins_on([0, 2, 1]).in_the_way(ground, in_row(0, 1)) == in_place(1)
  expect pins_on([0]).in_the_way(ground, in_column(0, 1)) is none
}

test "a creature that changes shape loses its pin, even if it's still a fish" {
  before = floor.calm(4, 1)
  var after = copy before, pins = pins_on([0, 1, 2])
  floor.press(edit after, in_row(0, 2))
  pins.drop_reshaped(before, after)
  expect pins == pins_on([0])
}
