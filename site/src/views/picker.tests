import test_tabs { css, role, wait }
import ../page_helpers { kinds, open_page, open_puzzle, pick_puzzle, push, text_of }

with test_tabs

test "a smaller puzzle can be opened in the middle of a push" {
  tab = open_puzzle(15)
  tab.click("Nose in row 5, column 1")
  tab.fire_event(role(:img, "Row 5, column 6: changeling"), "pointerenter")
  pick_puzzle(tab, 4)
  wait(3s)
  expect tab.texts(css(".title, .presses, .par")) == ["Undertow", "0", "3"]
  expect kinds(tab) == "f".repeat(12) and tab.count(css(`.bump[tabindex="0"]`)) == 1
}

test "picking the open puzzle keeps its presses" {
  tab = open_puzzle(2)
  push(tab, ["Nose in row 2, column 1"])
  pick_puzzle(tab, 2)
  expect text_of(tab, ".presses") == "1"
}

test "the last puzzle turns the whole school into birds, and leads to the open sea" {
  tab = open_puzzle(15)
  for row in 1..=5 { tab.click("Nose in row {row}, column 1") }
  for column in 1..=6 { tab.click("Fin in row 5, column {column}") }
  wait(3s)
  expect kinds(tab) == "b".repeat(30)
  tab.click("Next puzzle")
  expect tab.texts(css(".eyebrow, .title")) == ["Open sea", "The Reef"]
}

test "the open sea has a different puzzle each time" {
  tab = open_page()
  push(tab, ["Puzzles", "The Deep"])
  first = tab.attribute(css(".target .mosaic"), "aria-label")
  push(tab, ["Puzzles", "The Deep"])
  expect tab.attribute(css(".target .mosaic"), "aria-label") != first
  expect kinds(tab) == "f".repeat(30)
}

test "free play counts the creatures, and has no target" {
  tab = open_page()
  push(tab, ["Puzzles", "New school"])
  expect tab.texts(css(".census li")) == ["35 fish", "0 changelings", "0 birds"]
  expect tab.count(css(".target, .wish, .par")) == 0 and tab.is_disabled("Hint")

  for edge in ["row-1-1", "row-2-1", "column-2-1", "column-3-1"] { tab.click(css("#edge-{edge}")) }
  counted = tab.texts(css(".census li")).map(text => text.cut(' ').0.to_int() else -1)
  letters = kinds(tab)
  expect counted == "fcb".bytes.map(kind => Int(letters.bytes.count(letter => letter == kind)))
  expect counted[0] < 35
}

test "a puzzle's card has its title, its target and its par" {
  tab = open_page()
  tab.click("Puzzles")
  card = ".puzzle:first-child"
  expect tab.texts(css("{card} .name, {card} .record")) == ["1. First Flight", "par 1"]
  expect tab.attribute(css("{card} .mosaic"), "aria-label")
    == "bird, bird, bird, bird; fish, fish, fish, fish; fish, fish, fish, fish"
}

test "picking a puzzle that has just been won starts it again" {
  tab = open_page()
  push(tab, ["Nose in row 1, column 1"])
  pick_puzzle(tab, 1)
  expect text_of(tab, ".presses") == "0"
}
