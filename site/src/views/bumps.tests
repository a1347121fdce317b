import random
import test_tabs { BrowserTab, css, wait }
import ../art/curve { Point }
import ../art/figure
import ../art/helpers { encloses, flattened, offset_of, points_of }
import ../page_helpers { attribute_of, kinds, open_page, open_puzzle, push, text_of }
import ../rules/grid { Tile }
import ../rules/helpers as rule_helpers { in_column, in_row }
import ../rules/open_sea

with test_tabs

test "pointing at a bump shows how far its push would go" {
  tab = open_page()
  tab.hover("Fin in row 2, column 3")
  expect tab.count(css(".moves")) == 2
  expect tab.attribute(css(".moves:first-child .glow"), "d")?.starts_with("M 240,192 ") == true
  expect tab.attribute(css(".stops .glow"), "d")?.starts_with("M 240,0 ") == true

  tab.hover("Nose in row 2, column 2")
  expect tab.count(css(".moves")) == 4 and tab.count(css(".stops")) == 0
  tab.hover(css("h1"))
  expect tab.count(css(".moves")) == 0 and text_of(tab, ".presses") == "0"
}

test "the floor can be played with the keyboard" {
  tab = open_page()
  tab.focus(css(`.bump[tabindex="0"]`))
  for key in ["left", "right", "down"] { tab.press(key) }
  expect tab.is_focused("Fin in row 1, column 2")
  for key in ["down", "down", "down", "down", "down", "up"] { tab.press(key) }
  expect tab.is_focused("Nose in row 3, column 2") and tab.count(css(".moves")) == 4
  tab.press("enter")
  expect kinds(tab) == "ffff" + "ffff" + "fccc"
  expect tab.is_focused("Beak in row 3, column 1")
}

test "the space bar presses a bump, as it does any button" {
  tab = open_page()
  tab.press_in("Nose in row 2, column 2", "space")
  expect kinds(tab) == "ffff" + "fccc" + "ffff"
}

test "holding Enter down presses once" {
  tab = open_page()
  tab.focus("Nose in row 2, column 2")
  tab.key_down("enter")
  tab.key_repeat("enter")
  tab.key_up("enter")
  expect text_of(tab, ".presses") == "1"
}

test "a dent in the rim can't be pressed" {
  tab = open_page()
  tab.focus("Nose in row 2, column 1")
  tab.press("enter")
  tab.press("enter")
  expect text_of(tab, ".presses") == "1" and kinds(tab) == "ffff" + "cccc" + "ffff"
}

test "the forecast's arrows point the way that the push would go" {
  tab = open_page()
  push(tab, ["Nose in row 3, column 4"])
  turns = [
    ("Nose in row 2, column 1", "rotate(0)"),
    ("Wing in row 1, column 1", "rotate(90)"),
    ("Beak in row 3, column 4", "rotate(180)"),
    ("Fin in row 2, column 1", "rotate(-90)"),
  ]
  for (label, turn) in turns {
    tab.hover(label)
    expect tab.attribute(css(".moves:first-child .sign"), "transform")?.ends_with(turn) == true
  }
}

test "the forecast's arrow sits at the tip of the bump" {
  tab = open_page()
  push(tab, ["Nose in row 3, column 4"])
  tips = [
    ("Nose in row 2, column 1", "translate(-38 151)"),
    ("Wing in row 1, column 2", "translate(172 -31)"),
    ("Beak in row 3, column 4", "translate(522 224)"),
    ("Fin in row 2, column 1", "translate(72 219)"),
  ]
  for (label, tip) in tips {
    tab.hover(label)
    expect tab.count(css(".moves .sign[transform^='{tip}']")) == 1
  }
}

fn selector_of(ground: Floor, tile: Tile) -> Text {
  ".tile:nth-child({tile.row * ground.width() + tile.column + 1})"
}

// Points all over a bump, which is the part of its creature that's drawn past that side of the
// tile. They keep a pixel or so inside it, since the pointer lands on whole pixels.
fn points_on(tab: BrowserTab, ground: Floor, found: bump.Bump) -> List<Point> {
  tile = selector_of(ground, found.owner)
  body = flattened(points_of(attribute_of(tab, "{tile} .body", "d")))
  around = curve.of("-1.5,-1.5 1.5,-1.5 1.5,1.5 -1.5,1.5")
  var points = List<Point>()
  for x in -51..174 by 7 {
    for y in -38..138 by 7 {
      is_past = match found.part {
        :nose => x < -1
        :beak => x > 121
        :wing => y < -1
        :fin => y > 97
      }

      point = Point { x: F64(x), y: F64(y) }
      if is_past and curve.moved(around, point).all(it => encloses(body, it)) { points.push(point) }
    }
  }

  curve.moved(points, offset_of(attribute_of(tab, tile, "transform")))
}

// Describes each of the six edges that share a corner with this one, by the two shapes and how they
// lie. An edge's middle is measured in half tiles.
fn meetings_of(ground: Floor, edge: Edge) -> List<Text> {
  (x, y) = middle_of(edge, ground.height())
  ground.edges().filter_map(other => {
    (other_x, other_y) = middle_of(other, ground.height())
    (right, up) = (other_x - x, other_y - y)
    in_line = if edge.axis == :row { (0, 2) } else { (2, 0) }
    if not [(1, 1), in_line].has((right.abs(), up.abs())) { return none }
    some("{edge.axis.name} {ground.get(edge).name} {ground.get(other).name} {right} {up}")
  })
}

fn middle_of(edge: Edge, height: Int) -> (Int, Int) {
  if edge.axis == :row {
    (2 * edge.at, 2 * (height - edge.lane) - 1)
  } else {
    (2 * edge.lane + 1, 2 * edge.at)
  }
}

test "the pointer finds a bump's own button all over it, whichever edges it meets" {
  set_time_limit(4m)
  tab = open_page()
  tab.store(:local, "bookmark", `{"chosen":{"free_play":1}}`)
  tab.reload()
  var ground = open_sea.free_play(1).start
  for edge in [in_row(1, 2), in_row(2, 3), in_column(3, 2), in_column(4, 2)] {
    tab.click(css("#{id_of(edge)}"))
    floor.press(edit ground, edge)
  }

  wait(4s)
  var tried = Set<Text>(), missed = List<Point>()
  for edge in ground.edges() {
    meetings = meetings_of(ground, edge)
    if meetings.size < 6 or meetings.all(it => tried.has(it)) { continue }
    for meeting in meetings { tried.add(meeting) }

    found = bump_on(ground, edge)
    points = points_on(tab, ground, found)
    expect points.size >= 6
    for point in points {
      tab.point_at(css(".board"), point.x, point.y)
      if tab.count(css(".bump:hover[aria-label='{found.label()}']")) != 1 { missed.push(point) }
    }
  }

  // Each of the four bumps has six such edges, and each of those bends two ways.
  expect tried.size == 48
  expect missed == []
}

fn bump_on(ground: Floor, edge: Edge) -> bump.Bump {
  bump.at(ground, edge) else panic("every inner edge is a bump")
}

// Whether the page has drawn an edge just as it will be once the floor is at rest.
fn has_arrived(tab: BrowserTab, ground: Floor, edge: Edge) -> Bool {
  found = bump_on(ground, edge)
  drawn = points_of(attribute_of(tab, "{selector_of(ground, found.owner)} .body", "d"))
  resting = outline.of(figure.resting_pose(ground.sides(found.owner)))
  start = match found.part {
    :wing => 0
    :beak => 15
    :fin => 30
    :nose => 45
  }

  drawn[start..=start + 15] == resting[start..=start + 15]
}

// Each move of the pointer takes a frame, so Undo and Redo keep an edge going to and fro.
test "during a push, the pointer finds a bump at rest, and nothing on one that's on its way" {
  set_time_limit(4m)
  (pressed, watched) = each((in_row(1, 1), in_row(1, 2)), (in_column(1, 1), in_column(1, 2)))
  tab = open_puzzle(2)
  tab.click(css("#{id_of(pressed)}"))
  var ground = floor.calm(4, 3), other = floor.calm(4, 3)
  floor.press(edit ground, pressed)

  var rng = random.new(1), moving_tries = 0, wrong = List<Point>()
  for _ in 0..300 {
    if has_arrived(tab, ground, watched) {
      tab.press(if ground.get(watched) == :sky { "z" } else { "y" })
      ground = replace(edit other, ground)
    }

    // An edge on its way bulges from the tiles on both sides of it.
    (edge, side) = match rng.below(3) {
      0 => (watched, ground)
      1 => (watched, other)
      else => (bump.touching(ground, watched)[rng.below(6)], ground)
    }

    found = bump_on(side, edge)
    point = rng.choice(points_on(tab, ground, found)) else continue
    tab.point_at(css(".board"), point.x, point.y)
    if not points_on(tab, ground, found).has(point) { continue }
    if not has_arrived(tab, ground, edge) {
      moving_tries += 1
      if tab.count(css(".bump:hover")) != 0 { wrong.push(point) }
    } else if tab.count(css("#{id_of(edge)}:hover")) != 1 {
      wrong.push(point)
    }
  }

  expect wrong == [] and moving_tries >= 80
}

// Without the animation, the second click comes after the bump has changed.
test "a double click anywhere on a bump is one press" {
  set_time_limit(4m)
  tab = open_puzzle(2)
  tab.set_reduced_motion(true)
  edge = each(in_row(1, 2), in_column(1, 2))
  var ground = floor.calm(4, 3)
  if each(false, true) {
    tab.click(css("#{id_of(edge)}"))
    floor.press(edit ground, edge)
  }

  earlier = text_of(tab, ".presses")
  for point in points_on(tab, ground, bump_on(ground, edge)).chunks(2).map(chunk => chunk[0]) {
    tab.point_at(css(".board"), point.x, point.y)
    tab.double_click(css(".board"))
    expect text_of(tab, ".presses") != earlier
    tab.press("z")
    expect text_of(tab, ".presses") == earlier
  }
}
