import ./helpers { floor_of }

test "the sixteen shapes are five fish, six changelings and five birds" {
  expect Kind.all.map(kind => shapes_of(kind).size) == [5, 6, 5]
  expect Set.of(Kind.all.flat_map(shapes_of)).size == 16
}

test "each edge that bends to the sky takes a fish closer to a bird" {
  row = floor_of("""
      v   ^   ^   ^   ^
    <   <   <   <   >   >
      v   v   ^   ^   ^
    """)
  expect row.tiles().map(tile => kind_at(row, tile).letter).join("") == "FFcBB"
  expect Kind.all.map(kind => count(row, kind)) == [2, 1, 2]
}
