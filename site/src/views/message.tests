import test_tabs { css }
import ../page_helpers { open_page, open_puzzle, push, text_of }

with test_tabs

test "the very first press is pointed out unasked" {
  expect open_page().attribute(css(".hint .glow"), "d")?.starts_with("M 0,0 C -2,6 ") == true
}

test "hints lead to the target, and each lasts for one position" {
  tab = open_puzzle(3)
  expect tab.count(css(".hint")) == 0
  tab.click("Hint")
  expect text_of(tab, ".advice")
    == "Push right from row 2, column 2, at the green bump. The target is 2 presses away."
  expect tab.attribute(css(".hint .glow"), "d") == tab.attribute("Nose in row 2, column 2", "d")

  push(tab, ["Nose in row 2, column 2"])
  expect tab.count(css(".hint")) == 0
  tab.press("h")
  expect text_of(tab, ".advice")
    == "Push up from row 3, column 3, at the green bump. The target is 1 press away."
  push(tab, ["Fin in row 3, column 3"])
  expect tab.is_visible("Next puzzle") and tab.is_disabled("Hint")
}

test "the page says when the target is out of reach, until that's undone" {
  tab = open_puzzle(3)
  push(tab, ["Beak in row 2, column 4"])
  expect text_of(tab, ".advice").starts_with("The target is out of reach")
  expect tab.is_disabled("Hint")
  tab.click("Undo")
  expect text_of(tab, ".advice").starts_with("A push can start anywhere")
}
