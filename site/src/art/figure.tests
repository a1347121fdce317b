import ../rules/grid { Tile }
import ./helpers { encloses, flattened }

test "a creature at rest wears the color of its kind" {
  shape = shapes[each(0..16)]
  figure = of(resting_pose(shape), inks.tide)
  expect figure.body == inks.tide.color(chart.kind_of(shape), :body)
}

test "the eye travels and the color changes as an edge moves" {
  halfway = of(Sides { left: 50, right: 100, top: 0, bottom: 0 }, inks.tide)
  expect halfway.eye == Eye { center: Point { x: 60.0, y: 33.0 }, radius: 6.5 }
  expect "{halfway.body}" == "#92988a"
}

test "any pose is a whole creature" (pose: Pose) {
  expect Mixture(pose).average(_ => 1.0) == 1.0
  expect of(pose, inks.tide).marks.all(mark => 0.0 <= mark.opacity <= 1.0)
}

test "a creature at rest has its whole eye inside its outline" {
  pose = resting_pose(shapes[each(0..16)])
  Eye { center, radius } = of(pose, inks.tide).eye
  body = flattened(outline.of(pose))
  expect radius > pupil_radius
  for way in curve.of("1,0 0.7,0.7 0,1 -0.7,0.7 -1,0 -0.7,-0.7 0,-1 0.7,-0.7") {
    expect encloses(body, Point { x: center.x + radius * way.x, y: center.y + radius * way.y })
  }
}

test "a fish looks left and has no bill, and a bird looks right and has one" {
  kind = each(Kind.fish, Kind.bird)
  drawn = of(resting_pose(chart.shapes_of(kind)[each(0..5)]), inks.tide)
  has_bill = drawn.marks.any(mark => mark.color == inks.tide.beak and mark.opacity == 1.0)
  expect has_bill == (kind == :bird) and (drawn.eye.center.x > 60.0) == (kind == :bird)
}

// A fish with one edge on its way to the sky is still a fish, so it doesn't turn round.
test "a marking changes shape with its own edge, and with no other" {
  calm: Pose = Sides { left: 0, right: 0, top: 0, bottom: 0 }
  moves: List<(markings.Driver, Pose)> = [
    (:left, Sides { ..calm, left: 30 }),
    (:right, Sides { ..calm, right: 30 }),
    (:top, Sides { ..calm, top: 30 }),
    (:bottom, Sides { ..calm, bottom: 30 }),
  ]
  (driver, pose) = moves[each(0..4)]
  for i, mark in of(pose, inks.tide).marks {
    marking = markings.all[i]
    share = if marking.driver == driver { 30 } else { 0 }
    expect mark.path.starts_with(curve.path(curve.blend(marking.sea[0], marking.sky[0], share)))
  }
}

// A pin's radius is 12 and a token's 13, and each has a rim of 0.8.
test "a pin sits on its own creature, and hides neither its token nor its eye" {
  shape = shapes[each(0..16)]
  tile = Tile { row: 0, column: 0 }
  place = outline.pin_place(tile, shape)
  eye = of(resting_pose(shape), inks.tide).eye
  expect distance(place, outline.middle(tile, shape)) > 25.6
  expect distance(place, eye.center) > 12.8 + eye.radius

  body = flattened(outline.of(resting_pose(shape)))
  expect encloses(body, place) and body.all(point => distance(place, point) > 8.0)
}

fn distance(a: Point, b: Point) -> F64 {
  ((a.x - b.x) * (a.x - b.x) + (a.y - b.y) * (a.y - b.y)).sqrt()
}
