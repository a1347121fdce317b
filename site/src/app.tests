import test_tabs { open_tab }
import ./page_helpers { kinds }

with test_tabs

test "pressing a nose changes the creatures to its right, and a beak changes them back" {
  tab = open_tab("/")
  expect kinds(tab) == "ffff" + "ffff" + "ffff"
  tab.click("Nose in row 2, column 3")
  expect kinds(tab) == "ffff" + "ffcc" + "ffff"
  tab.click("Beak in row 2, column 4")
  expect kinds(tab) == "ffff" + "ffff" + "ffff"
}

test "pressing a fin changes the creatures above it, and a wing those below" {
  tab = open_tab("/")
  tab.click("Fin in row 3, column 2")
  expect kinds(tab) == "fcff" + "fcff" + "fcff"
  tab.click("Wing in row 3, column 2")
  expect kinds(tab) == "fcff" + "ffff" + "ffff"
}

test "shortcuts leave the game alone while the help is open" {
  tab = open_tab("/")
  tab.click("Nose in row 2, column 3")
  tab.click("How to play")
  expect tab.is_visible("Press a bump.")
  tab.press("z")
  tab.press("escape")
  expect kinds(tab) == "ffff" + "ffcc" + "ffff"
  tab.press("z")
  expect kinds(tab) == "ffff" + "ffff" + "ffff"
}
