import test_tabs { BrowserTab, css, open_tab, wait }

with test_tabs

// The first floor is four tiles wide and three high.
const columns = 4
const rows = 3

// A point on the page, in hundredths.
type Spot = (Int, Int)

fn hundredths(number: Str) -> Int {
  ((number.to_float() else panic("not a number")) * 100.0).round().to_int() else panic("too large")
}

// The points of a tile's outline, read from the page and placed on the floor.
fn drawn_outline(tab: BrowserTab, index: Int) -> List<Spot> {
  tile = ".tile:nth-child({index + 1})"
  transform = tab.attribute(css(tile), "transform") else panic("no transform")
  offset = transform.replace("translate(", "").replace(")", "").words().list().map(hundredths)
  path = tab.attribute(css("{tile} .body"), "d") else panic("no outline")
  var spots = List<Spot>()
  for word in path.words() {
    if word.cut(',') is (x, some(y)) {
      spots.push((hundredths(x) + offset[0], hundredths(y) + offset[1]))
    }
  }

  spots
}

// An outline runs clockwise, with 15 more points for each side.
fn is_seamless(tab: BrowserTab) -> Bool {
  outlines = List.filled_by(rows * columns, index => drawn_outline(tab, index))
  for index, own in outlines {
    has_right = index % columns < columns - 1
    has_below = index + columns < outlines.size
    if has_right and own[15..=30] != outlines[index + 1][45..=60].reversed() { return false }
    if has_below and own[30..=45] != outlines[index + columns][0..=15].reversed() { return false }
  }

  true
}

test "neighbors are drawn with one outline before, during and after pushes that cross" {
  tab = open_tab("/")
  expect is_seamless(tab)
  tab.click("Nose in row 2, column 1")
  tab.click("Fin in row 3, column 2")
  for _ in 0..5 {
    before = drawn_outline(tab, 6) + drawn_outline(tab, 5) + drawn_outline(tab, 7)
    wait(230ms)
    expect drawn_outline(tab, 6) + drawn_outline(tab, 5) + drawn_outline(tab, 7) != before
    expect is_seamless(tab)
  }
}

test "a push reshapes the near creature before the far one" {
  tab = open_tab("/")
  (near, far) = (drawn_outline(tab, 4), drawn_outline(tab, 7))
  tab.click("Nose in row 2, column 1")
  wait(300ms)
  expect drawn_outline(tab, 4) != near and drawn_outline(tab, 7) == far
  wait(2s)

  // The last tile's right side is at 480, and the tip of its new beak is 48 further on.
  expect drawn_outline(tab, 7).has((528_00, 128_00))
}

test "someone who asks for less motion sees the result at once" {
  tab = open_tab("/")
  tab.set_reduced_motion(true)
  tab.click("Nose in row 2, column 1")
  expect drawn_outline(tab, 7).has((528_00, 128_00))
  tab.click("Undo")
  expect not drawn_outline(tab, 7).has((528_00, 128_00))
}

test "the floor is framed with room for the bumps on its rim" {
  expect open_tab("/").attribute(css(".board"), "viewBox") == "-54 -42 588 372"
}
