// Names that have nothing to see.
import test_tabs { css }
import ../page_helpers { add_as, choose, in_album, open_page, pick_puzzle, push }

with test_tabs

test "a name that's one zero-width space is shown as \"Untitled\"" {
  tab = open_page()
  tab.visit("/#puzzle.4oCL.00000-00000-00000.0000-0000-0000-0000.cFFF-Bccc-cFFF")
  expect tab.texts(css(".title, .par")) == ["Untitled", "2"]
  push(tab, ["Nose in row 2, column 1"])
  pick_puzzle(tab, 4)
  push(tab, ["Puzzles", "Back to Untitled"])
  _ = add_as(tab, "\u{200b}")
  expect in_album(tab) == ["Untitled"]
  choose(tab, "Untitled", "Print")
  expect tab.downloads()[0].text().contains(">Untitled<")
}
