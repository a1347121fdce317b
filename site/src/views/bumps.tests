import test_tabs { css }
import ../page_helpers { kinds, open_page, push, text_of }

with test_tabs

test "pointing at a bump shows how far its push would go" {
  tab = open_page()
  tab.hover("Fin in row 2, column 3")
  expect tab.count(css(".moves")) == 2
  expect tab.attribute(css(".moves:first-child .glow"), "d")?.starts_with("M 240,192 ") == true
  expect tab.attribute(css(".stops .glow"), "d")?.starts_with("M 240,0 ") == true

  tab.hover("Nose in row 2, column 2")
  expect tab.count(css(".moves")) == 4 and tab.count(css(".stops")) == 0
  tab.hover(css("h1"))
  expect tab.count(css(".moves")) == 0 and text_of(tab, ".presses") == "0"
}

test "the floor can be played with the keyboard" {
  tab = open_page()
  tab.focus(css(`.bump[tabindex="0"]`))
  for key in ["left", "right", "down"] { tab.press(key) }
  expect tab.is_focused("Fin in row 1, column 2")
  for key in ["down", "down", "down", "down", "down", "up"] { tab.press(key) }
  expect tab.is_focused("Nose in row 3, column 2") and tab.count(css(".moves")) == 4
  tab.press("enter")
  expect kinds(tab) == "ffff" + "ffff" + "fccc"
  expect tab.is_focused("Beak in row 3, column 1")
}

test "holding Enter down presses once" {
  tab = open_page()
  tab.focus("Nose in row 2, column 2")
  tab.key_down("enter")
  tab.key_repeat("enter")
  tab.key_up("enter")
  expect text_of(tab, ".presses") == "1"
}

test "a dent in the rim can't be pressed" {
  tab = open_page()
  tab.focus("Nose in row 2, column 1")
  tab.press("enter")
  tab.press("enter")
  expect text_of(tab, ".presses") == "1" and kinds(tab) == "ffff" + "cccc" + "ffff"
}

test "the forecast's arrows point the way that the push would go" {
  tab = open_page()
  push(tab, ["Nose in row 3, column 4"])
  turns = [
    ("Nose in row 2, column 1", "rotate(0)"),
    ("Wing in row 1, column 1", "rotate(90)"),
    ("Beak in row 3, column 4", "rotate(180)"),
    ("Fin in row 2, column 1", "rotate(-90)"),
  ]
  for (label, turn) in turns {
    tab.hover(label)
    expect tab.attribute(css(".moves:first-child .sign"), "transform")?.ends_with(turn) == true
  }
}
