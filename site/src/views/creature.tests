import test_tabs { BrowserTab, css, open_tab, wait }
import ../art/curve { Point }
import ../art/figure { Figure }
import ../page_helpers { attribute_of, open_page }
import ../rules/grid { Sides }

with test_tabs

fn expect_drawn(tab: BrowserTab, place: Str, expected: Figure) {
  for part in ["clipPath path", ".body", ".outline"] {
    expect attribute_of(tab, "{place} {part}", "d") == expected.outline
  }

  expect attribute_of(tab, "{place} .body", "fill").starts_with("{expected.body}")
  expect attribute_of(tab, "{place} .outline", "fill") == "none"

  id = attribute_of(tab, "{place} clipPath", "id")
  clipped = "{place} [clip-path='url(#{id})']"
  expect tab.count(css("#{id}")) == 1

  Point { x, y } = expected.eye.center
  expect attribute_of(tab, "{clipped} > g", "transform") == "translate({x} {y})"
  expect attribute_of(tab, "{clipped} circle:first-child", "r") == "{expected.eye.radius}"
  expect attribute_of(tab, "{clipped} circle:last-child", "r") == "3.8"

  marks = expected.marks.filter(mark => mark.opacity != 0.0)
  expect tab.count(css("{clipped} > path")) == marks.size
  for i, mark in marks {
    path = "{clipped} > path:nth-child({i + 1})[d='{mark.path}'][opacity='{mark.opacity}']"
    paint = if mark.is_filled {
      "[fill^='{mark.color}']"
    } else {
      "[fill=none][stroke^='{mark.color}']"
    }

    expect tab.count(css(path + paint)) == 1
  }
}

test "a fish's eye is in its nose, and a bird's is behind its beak" {
  tab = open_page()
  eye = ".tile:first-child [clip-path] > g"
  expect attribute_of(tab, eye, "transform") == "translate(-15 46)"
  tab.click("Nose in row 1, column 1")
  wait(3s)
  expect attribute_of(tab, eye, "transform") == "translate(135 20)"
}

test "the chart draws each shape whole, under the kind that the rules give it" {
  tab = open_page()
  for bits in 0..16 {
    (left, right, top, bottom) = (bits % 2, bits / 2 % 2, bits / 4 % 2, bits / 8)
    kind = ["fish", "fish", "changeling", "bird", "bird"][left + right + top + bottom]
    words = ["dent", "bump"]
    label = "Left {words[1 - left]}, right {words[right]}, "
      + "top {words[top]}, bottom {words[1 - bottom]}"
    pose: Pose = Sides {
      left: 100 * left,
      right: 100 * right,
      top: 100 * top,
      bottom: 100 * bottom,
    }

    expect_drawn(tab, ".kind-{kind} [aria-label='{label}']", figure.of(pose, inks.tide))
  }
}

test "in the middle of a push, the eye and the markings keep up with the outline" {
  tab = open_tab("/")
  tab.click("Nose in row 1, column 2")
  wait(200ms)

  // Only the first tile's right edge is moving.
  shape = attribute_of(tab, ".tile:first-child .body", "d")
  on_the_way = List.filled_by(99, i => {
    figure.of(Sides { left: 0, right: i + 1, top: 100, bottom: 0 }, inks.tide)
  })

  expected = on_the_way.first_where(it => it.outline == shape) else panic("it isn't moving")
  expect_drawn(tab, ".tile:first-child", expected)
}
