import ./helpers { floor_of, in_column, in_row }

const sample = """
    v   ^
  <   <   >
    v   v
  >   <   <
    v   ^
  """

test "a tile has the four edges that the picture draws round it" {
  floor = floor_of(sample)
  expect floor.sides(Tile { row: 0, column: 1 })
    == grid.Sides { left: Bend.sea, right: :sky, top: :sky, bottom: :sea }
  expect floor.sides(Tile { row: 1, column: 1 })
    == grid.Sides { left: Bend.sea, right: :sea, top: :sea, bottom: :sky }
}

test "a press moves only edges in its own row or column" {
  var floor = floor_of(sample)
  press(edit floor, in_column(0, 1))
  press(edit floor, in_row(1, 1))
  expect floor == floor_of("""
      ^   ^
    <   <   >
      ^   v
    >   >   >
      v   ^
    """)
}

test "neither a dent in the rim nor an edge off the floor is a bump" {
  floor = floor_of(sample)
  expect is_bump(floor, in_row(0, 0))
  expect not is_bump(floor, in_row(1, 0))
  expect not is_bump(floor, in_row(2, 0))
  expect not is_bump(floor, in_column(0, -1))
}

test "a ragged or misspelled picture is refused" {
  expect parse("") is none
  expect parse("v\n< <") is none
  expect parse("v\n< < <\nv") is none
  expect parse("v v\n< < <\nv") is none
  expect parse("v\n< ^\nv") is none
}
