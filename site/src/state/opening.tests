// What opening a game does to Undo, Redo and the pins.
import test_tabs { BrowserTab, css }
import ../page_helpers {
  all_saved, choose, click_creature, heading, is_pin_on, open_page, open_puzzle, open_with_harbor,
  pick_puzzle, pin, pinned, push, text_of,
}

with test_tabs

// Leaves a game on Harbor's floor at 1 press, with a Redo and a pin.
fn press_undo_and_pin(tab: BrowserTab) {
  push(tab, ["Nose in row 2, column 3", "Nose in row 2, column 1", "Undo"])
  pin(tab, 1, 4)
}

test "Play on the entry that's on the floor keeps its Redo and its pins" {
  tab = open_with_harbor()
  choose(tab, "Harbor", "Play")
  press_undo_and_pin(tab)
  choose(tab, "Harbor", "Play")
  expect heading(tab) == "Harbor 1" and pinned(tab) == ["Row 1, column 4"]
  expect not tab.is_disabled("Redo")
}

test "the link of the game that's on the floor keeps its pins, but not its Redo" {
  harbor = "/#puzzle.SGFyYm9y.00000-00000-00000.0000-0000-0000-0000.cFFF-Bccc-cFFF"
  tab = open_with_harbor()
  choose(tab, "Harbor", "Play")
  press_undo_and_pin(tab)
  tab.visit(harbor)
  press_undo_and_pin(tab)
  tab.visit(harbor)
  expect heading(tab) == "Harbor 1" and pinned(tab) == ["Row 1, column 4"]
  expect not tab.is_disabled("Undo") and tab.is_disabled("Redo")
}

test "a refused link leaves the last game on the floor, with its Redo and its pins" {
  tab = open_page()
  push(tab, ["Puzzles", "New school", css("#edge-row-1-1"), css("#edge-row-3-2"), "Undo", "Pin"])
  click_creature(tab, 1, 1)
  saved = all_saved(tab)
  tab.visit("/#puz")
  expect tab.is_visible("This link doesn't hold a puzzle.") and text_of(tab, ".presses") == "1"
  expect not tab.is_disabled("Redo") and pinned(tab) == ["Row 1, column 1"] and is_pin_on(tab)
  expect all_saved(tab) == saved
  tab.click("Puzzles")
  expect not tab.is_visible("Back to your pattern")
}

test "picking the game that's on the floor keeps its Redo" {
  tab = open_puzzle(2)
  push(tab, ["Nose in row 2, column 1", "Nose in row 3, column 1", each("Undo", "Restart")])
  pick_puzzle(tab, 2)
  tab.click(if tab.is_disabled("Redo") { "Undo" } else { "Redo" })
  expect heading(tab) == "Crosscurrent 2"
}
