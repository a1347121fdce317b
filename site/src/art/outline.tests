import ./helpers { flattened }

fn turn(a: Point, b: Point, c: Point) -> F64 {
  (b.x - a.x) * (c.y - a.y) - (b.y - a.y) * (c.x - a.x)
}

fn crosses_itself(points: [Point]) -> Bool {
  for later in 1..points.size {
    for earlier in 1..later {
      (a, b, c, d) = (points[earlier - 1], points[earlier], points[later - 1], points[later])
      if turn(a, b, c) * turn(a, b, d) < 0.0 and turn(c, d, a) * turn(c, d, b) < 0.0 { return true }
    }
  }

  false
}

test "the check for crossings can see one" {
  expect crosses_itself(curve.of("0,0 9,9 9,0 0,9 0,0"))
  expect not crosses_itself(curve.of("0,0 9,0 9,9 0,9 0,0"))
}

// If two dents in a tile met, the neighbors that made them would overlap.
test "no outline crosses itself at rest or halfway" {
  pose: Pose = Sides {
    left: each(0, 50, 100),
    right: each(0, 50, 100),
    top: each(0, 50, 100),
    bottom: each(0, 50, 100),
  }

  expect not crosses_itself(flattened(of(pose)))
}

test "no edge ties a loop in itself on its way" {
  share: Percent = each(0..=100)
  expect not crosses_itself(flattened(of(Sides { left: share, right: 0, top: share, bottom: 0 })))
}

test "no outline crosses itself at any other moment" (pose: Pose) {
  expect not crosses_itself(flattened(of(pose)))
}

test "the sides always meet at the tile's corners" (pose: Pose) {
  Sides { left, right, top, bottom } = sides(pose)
  ends = [top, right, bottom, left].flat_map(side => [side[0], side[side.size - 1]])
  expect ends == curve.of("0,0 120,0  120,0 120,96  0,96 120,96  0,0 0,96")
}

test "an edge bulges left or down for the sea, and right or up for the sky" {
  fish = of(Sides { left: 0, right: 0, top: 0, bottom: 0 })
  bird = of(Sides { left: 100, right: 100, top: 100, bottom: 100 })
  expect fish.any(point => point.x < -30.0) and fish.any(point => point.y > 126.0)
  expect bird.any(point => point.x > 150.0) and bird.any(point => point.y < -30.0)
}
