fn bends(arrows: Str) -> List<Bend> {
  arrows.bytes.map(arrow => if arrow == '<' { Bend.sea } else { Bend.sky })
}

fn pushed(arrows: Str, at: Int) -> Text {
  var lane = bends(arrows)
  push(edit lane, at)
  lane.map(bend => if bend == :sea { "<" } else { ">" }).join("")
}

test "a push that meets nothing runs off the end" {
  expect pushed("<<<<", 0) == ">>>>"
  expect pushed(">>>>", 3) == "<<<<"
}

test "a push leaves alone the edges behind it" {
  expect pushed("<<<<", 2) == "<<>>"
  expect pushed(">>>>", 1) == "<<>>"
}

test "a push stops at the first edge that's already bent its way" {
  expect pushed("<<><<>", 0) == ">>><<>"
  expect pushed("<>><>>", 5) == "<>><<<"
  expect pushed("<><", 0) == ">><"
}

test "a dent in the rim is nobody's bump" {
  expect [0, 1, 2].map(at => is_bump(bends("><<"), at)) == [false, true, false]
  expect [0, 1, 2].map(at => is_bump(bends("<>>"), at)) == [true, true, true]
}
