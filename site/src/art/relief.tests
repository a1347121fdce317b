import ../rules/helpers { floor_of, in_row }

const school = """
    v   v
  <   <   <
    v   v
  """

test "a push reaches one edge after another, in its own direction" {
  var ground = floor_of(school)
  var shown = of(ground)
  floor.press(edit ground, in_row(0, 0))
  for expected in [[50, 0, 0], [100, 50, 0], [100, 100, 50], [100, 100, 100]] {
    shown = advanced(shown, ground, 50)
    expect shown.lanes(:row)[0].map(share => Int(share)) == expected
  }

  floor.press(edit ground, in_row(0, 2))
  expect advanced(shown, ground, 50).lanes(:row)[0] == [100, 100, 50]
}

test "the picture catches up, however presses interrupt each other" (steps: List<(u8, Percent)>) {
  var ground = floor_of(school)
  var shown = of(ground)
  for (choice, stride) in steps {
    bumps = ground.edges().filter(edge => floor.is_bump(ground, edge))
    floor.press(edit ground, bumps[Int(choice) % bumps.size])
    shown = advanced(shown, ground, stride)
  }

  for _ in 0..18 { shown = advanced(shown, ground, 10) }
  expect shown == of(ground) and eased(shown) == shown
}
