import test_tabs { wait }
import ../page_helpers { heading, kinds, open_page, open_puzzle, push, text_of }

with test_tabs

test "Undo and Redo move the floor and the count, even in the middle of a push" {
  tab = open_page()
  expect ["Undo", "Redo", "Restart"].all(label => tab.is_disabled(label))
  tab.click("Nose in row 2, column 1")
  wait(300ms)
  tab.click("Undo")
  expect kinds(tab) == "f".repeat(12) and text_of(tab, ".presses") == "0"
  tab.press("y")
  expect kinds(tab) == "ffff" + "cccc" + "ffff" and text_of(tab, ".presses") == "1"
}

test "a restart can be undone, even if it was asked for twice" {
  tab = open_page()
  push(tab, ["Nose in row 2, column 1", "Nose in row 3, column 1"])
  tab.click("Restart")
  tab.press("r")
  expect kinds(tab) == "f".repeat(12) and text_of(tab, ".presses") == "0"
  tab.press("ctrl+z")
  expect kinds(tab) == "ffff" + "cccc" + "cccc" and text_of(tab, ".presses") == "2"
}

test "Undo takes back a win, but doesn't reach into the last puzzle" {
  tab = open_page()
  push(tab, ["Nose in row 1, column 1", "Undo"])
  expect not tab.is_visible("Next puzzle")
  push(tab, ["Redo"])
  tab.click("Next puzzle")
  expect tab.is_disabled("Undo")
}

test "Ctrl+Z undoes, and Ctrl+Shift+Z redoes" {
  tab = open_puzzle(2)
  push(tab, ["Nose in row 2, column 1", "Nose in row 3, column 1"])
  tab.press("ctrl+z")
  expect heading(tab) == "Crosscurrent 1"
  tab.press("ctrl+shift+z")
  expect heading(tab) == "Crosscurrent 2"
}
