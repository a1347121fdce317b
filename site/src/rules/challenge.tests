import json
import ./helpers { expect_fair, floor_of, spread_of }
import ./journey
import ./open_sea { Depth }

const harbor = "cFFF Bccc cFFF"

test "par is the fewest presses that reach the target" {
  made = of("Harbor", floor.calm(4, 3), spread_of(harbor)) else panic("it was refused")
  expect made.puzzle().title == "Harbor" and made.puzzle().goal?.par == 2
  expect_fair(made.puzzle())
}

test "a floor is 4 to 7 wide and 3 to 5 high" {
  (width, height) = (each(1..=8), each(1..=6))
  target = spread_of("c".repeat(width) + " {"F".repeat(width)}".repeat(height - 1))
  expect (of("Top", floor.calm(width, height), target) is not none)
    == ([4, 5, 6, 7].has(width) and [3, 4, 5].has(height))
}

test "a target is refused if it's all fish, out of reach or not the size of its floor" {
  target = each("FFFF FFFF FFFF", "FFFF FBFF FFFF", "cFFF Bccc cFF", "cFFF Bccc", "")
  expect of("Harbor", floor.calm(4, 3), spread_of(target)) is none
}

test "a name isn't mended" {
  title = each("", " Harbor", "Harbor\n", "W".repeat(41))
  expect of(title, floor.calm(4, 3), spread_of(harbor)) is none
}

test "a floor has to start as all fish" {
  start = floor_of("""
      v   v   v   v
    <   <   <   <   <
      v   v   v   v
    >   >   >   >   >
      v   v   v   v
    <   <   <   <   <
      v   v   v   v
    """)
  expect solver.solve(start, spread_of(harbor)) is not none
  expect of("Harbor", start, spread_of(harbor)) is none
}

test "a saved one is checked as it's read" {
  made = of("Harbor", floor.calm(4, 3), spread_of(harbor)) else panic("it was refused")
  saved = json.encode(made)
  expect json.try_decode<Challenge>(saved) == made
  (part, damage) = each(("SGFyYm9y", ""), ("0", "1"), ("c", "F"))
  expect json.try_decode<Challenge>(saved.replace(part, damage)) is none
}

test "every game starts on a floor that a challenge can have" {
  generated = Depth.all.map(depth => open_sea.puzzle_in(depth, 1)) + [open_sea.free_play(1)]
  for posed in generated + journey.puzzles {
    expect School.of(posed.start) is not none and Name.of(posed.title) is not none
  }
}
