import test_tabs { BrowserTab, css, open_tab, wait }
import ./page_helpers { kinds, open_page, open_puzzle, pick_puzzle, push, target_kinds, text_of }

with test_tabs

test "README.md's example goes from Crosscurrent's start to its win and its print" {
  tab = open_page()
  push(tab, ["Puzzles", css(".name", text: "2. Crosscurrent")])
  expect kinds(tab) == "ffff" + "ffff" + "ffff" and target_kinds(tab) == "fcff" + "cbcc" + "fcff"
  push(tab, ["Nose in row 2, column 1"])
  expect kinds(tab) == "ffff" + "cccc" + "ffff"
  push(tab, ["Fin in row 3, column 2"])
  expect kinds(tab) == "fcff" + "cbcc" + "fcff" and tab.count(css(".victory .earned")) == 3
  expect text_of(tab, ".verdict") == "Matched in 2 presses. It can't be done in fewer."

  push(tab, ["Save pattern", "Save SVG"])
  [file] = tab.downloads() else panic("there should be one download")
  expect file.name == "crosscurrent.svg" and file.text().contains(">Crosscurrent<")
  expect file.text().contains(">Fish Into Birds, matched in 2 presses<")
}

test "pressing a nose changes the creatures to its right, and a beak changes them back" {
  tab = open_tab("/")
  expect kinds(tab) == "ffff" + "ffff" + "ffff"
  tab.click("Nose in row 2, column 3")
  expect kinds(tab) == "ffff" + "ffcc" + "ffff"
  wait(2s)
  tab.click("Beak in row 2, column 4")
  expect kinds(tab) == "ffff" + "ffff" + "ffff"
}

test "pressing a fin changes the creatures above it, and a wing those below" {
  tab = open_tab("/")
  tab.click("Fin in row 3, column 2")
  expect kinds(tab) == "fcff" + "fcff" + "fcff"
  wait(2s)
  tab.click("Wing in row 3, column 2")
  expect kinds(tab) == "fcff" + "ffff" + "ffff"
}

test "shortcuts leave the game alone while the help is open" {
  tab = open_tab("/")
  tab.click("Nose in row 2, column 3")
  tab.click("How to play")
  expect tab.is_visible("Press a bump.")
  tab.press("z")
  tab.press("escape")
  expect kinds(tab) == "ffff" + "ffcc" + "ffff"
  tab.press("z")
  expect kinds(tab) == "ffff" + "ffff" + "ffff"
}

// Clicks a point of the floor, on which a tile is 120 by 96.
fn click_at(tab: BrowserTab, x: F64, y: F64) {
  tab.point_at(css(".board"), x, y)
  tab.pointer_down()
  tab.pointer_up()
  wait(2s)
}

test "a click lands on the bump that's drawn there, and one on a body does nothing" {
  tab = open_page()
  click_at(tab, 150.0, 146.0)
  expect kinds(tab) == "ffff" + "ffff" + "ffff"
  click_at(tab, 215.0, 150.0)
  expect kinds(tab) == "ffff" + "ffcc" + "ffff"
  click_at(tab, 62.0, 305.0)
  expect kinds(tab) == "cfff" + "cfcc" + "cfff"
}

test "a click low on a nose presses the nose, and not the fin beside it" {
  tab = open_puzzle(2)
  click_at(tab, 108.0, 181.0)
  expect kinds(tab) == "ffff" + "fccc" + "ffff"
}

test "a click that just misses a bump still presses it" {
  tab = open_puzzle(2)
  click_at(tab, 74.0, 150.0)
  expect kinds(tab) == "ffff" + "fccc" + "ffff"
}

test "a click on a nose that a push hasn't reached yet doesn't press the fin beside it" {
  tab = open_puzzle(2)
  tab.click("Nose in row 2, column 1")
  click_at(tab, 348.0, 181.0)
  expect kinds(tab) == "ffff" + "cccc" + "ffff"
}

test "a double click on a fin presses it once, with or without the animation" {
  tab = open_puzzle(2)
  tab.set_reduced_motion(each(false, true))
  tab.point_at(css(".board"), 175.0, 195.0)
  tab.double_click(css(".board"))
  expect kinds(tab) == "fcff" + "fcff" + "ffff"
}

test "the largest puzzle and the dialogs fit a phone" {
  tab = open_puzzle(15)
  tab.resize(360, 740)
  expect not tab.overflows_horizontally(css("html"))
  for opener in ["Puzzles", "Save", "How to play"] {
    tab.click(opener)
    expect not tab.overflows_horizontally(css("dialog"))
    tab.click("Close")
  }
}

test "the puzzles fit a phone with a game kept in every size" {
  set_time_limit(2m)
  tab = open_page()
  for choice in ["The Shallows", "The Reef", "The Deep", "New school"] {
    push(tab, ["Puzzles", choice])
    tab.press_in(css("#edge-row-1-1"), "enter")
  }

  pick_puzzle(tab, 2)
  push(tab, ["Nose in row 2, column 1", "Nose in row 3, column 1", "Puzzles"])
  tab.resize(360, 740)
  expect tab.count(css(".ways-back button")) == 3 and tab.is_visible("In progress: 2 presses")
  for part in ["html", "dialog", ".puzzle:nth-child(2)"] {
    expect not tab.overflows_horizontally(css(part))
  }
}

test "random use never breaks the page" {
  set_time_limit(2m)
  open_page().run_random_steps(60)
}
