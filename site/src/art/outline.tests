import ./helpers { flattened }

fn turn(a: Point, b: Point, c: Point) -> F64 {
  (b.x - a.x) * (c.y - a.y) - (b.y - a.y) * (c.x - a.x)
}

fn lines_cross(a: Point, b: Point, c: Point, d: Point) -> Bool {
  turn(a, b, c) * turn(a, b, d) < 0.0 and turn(c, d, a) * turn(c, d, b) < 0.0
}

fn chains_cross(one: [Point], other: [Point]) -> Bool {
  for i in 1..one.size {
    for j in 1..other.size {
      if lines_cross(one[i - 1], one[i], other[j - 1], other[j]) { return true }
    }
  }

  false
}

fn crosses_itself(points: [Point]) -> Bool {
  for later in 1..points.size {
    for earlier in 1..later {
      (a, b, c, d) = (points[earlier - 1], points[earlier], points[later - 1], points[later])
      if lines_cross(a, b, c, d) { return true }
    }
  }

  false
}

test "the check for crossings can see one" {
  expect crosses_itself(curve.of("0,0 9,9 9,0 0,9 0,0"))
  expect not crosses_itself(curve.of("0,0 9,0 9,9 0,9 0,0"))
  expect chains_cross(curve.of("0,0 1,1 9,9"), curve.of("9,0 8,1 0,9"))
  expect not chains_cross(curve.of("0,0 9,9"), curve.of("0,0 9,0"))
}

// If two dents in a tile met, the neighbors that made them would overlap.
test "no outline crosses itself at rest or halfway" {
  pose: Pose = Sides {
    left: each(0, 50, 100),
    right: each(0, 50, 100),
    top: each(0, 50, 100),
    bottom: each(0, 50, 100),
  }

  expect not crosses_itself(flattened(of(pose)))
}

test "no edge ties a loop in itself on its way" {
  share: Percent = each(0..=100)
  expect not crosses_itself(flattened(of(Sides { left: share, right: 0, top: share, bottom: 0 })))
}

test "no outline crosses itself at any other moment" (pose: Pose) {
  expect not crosses_itself(flattened(of(pose)))
}

// A side's shape depends on just its own edge, so these pairs cover all hundred million poses.
test "no two sides of a tile cross, however far each has moved" {
  set_time_limit(2m)
  shapes = List.filled_by(101, share => {
    Sides { left, right, top, bottom } =
      sides(Sides { left: share, right: share, top: share, bottom: share })
    [left, right, top, bottom].map(flattened)
  })

  (one, other) = each((0, 1), (0, 2), (0, 3), (1, 2), (1, 3), (2, 3))
  for first in shapes {
    for second in shapes { expect not chains_cross(first[one], second[other]) }
  }
}

test "the sides always meet at the tile's corners" (pose: Pose) {
  Sides { left, right, top, bottom } = sides(pose)
  ends = [top, right, bottom, left].flat_map(side => [side[0], side[side.size - 1]])
  expect ends == curve.of("0,0 120,0  120,0 120,96  0,96 120,96  0,0 0,96")
}

test "an edge bulges left or down for the sea, and right or up for the sky" {
  fish = of(Sides { left: 0, right: 0, top: 0, bottom: 0 })
  bird = of(Sides { left: 100, right: 100, top: 100, bottom: 100 })
  expect fish.any(point => point.x < -30.0) and fish.any(point => point.y > 126.0)
  expect bird.any(point => point.x > 150.0) and bird.any(point => point.y < -30.0)
}
