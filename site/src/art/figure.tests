test "a creature at rest wears the color of its kind" {
  pattern = patterns[each(0..16)]
  figure = of(resting_pose(pattern), inks.tide)
  expect figure.body == inks.tide.color(chart.kind_of(pattern), :body)
}

test "the eye travels and the color changes as an edge moves" {
  halfway = of(Sides { left: 50, right: 100, top: 0, bottom: 0 }, inks.tide)
  expect halfway.eye == Eye { center: Point { x: 60.0, y: 33.0 }, radius: 6.5 }
  expect "{halfway.body}" == "#92988a"
}

test "any pose is a whole creature" (pose: Pose) {
  expect Mixture(pose).average(_ => 1.0) == 1.0
  expect of(pose, inks.tide).marks.all(mark => 0.0 <= mark.opacity <= 1.0)
}
