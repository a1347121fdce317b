// Names that have nothing to see.
import test_tabs { BrowserTab, css }
import ../page_helpers {
  add_as, calm_link, choose, entry_names, open_page, pick_puzzle, push, text_of,
}

with test_tabs

test "a name that's one zero-width space is shown as \"Untitled\"" {
  tab = open_page()
  tab.visit("/#puzzle.4oCL.00000-00000-00000.0000-0000-0000-0000.cFFF-Bccc-cFFF")
  expect tab.texts(css(".title, .par")) == ["Untitled", "2"]
  push(tab, ["Nose in row 2, column 1"])
  pick_puzzle(tab, 4)
  push(tab, ["Puzzles", "Back to Untitled"])
  _ = add_as(tab, "\u{200b}")
  expect entry_names(tab) == ["Untitled"]
  choose(tab, "Untitled", "Print")
  expect tab.downloads()[0].text().contains(">Untitled<")
}

const invisible =
  "\u{200b}\u{200d}\u{2060}\u{ad}\u{202e}\u{fe0f}\u{3164}\u{2800}\u{fffc}\u{e0041}\u{1}"

// This looks at every text and label on the page, and not at a list of the places that have a name.
// It leaves out what's in the Name field, since that's the name to be saved.
fn shows(tab: BrowserTab, character: Char) -> Bool {
  text_of(tab, "body").contains("{character}")
    or tab.count(css("[aria-label*=\"\\{Int(character).hex(6)}\"]")) > 0
}

test "no invisible name is shown or printed anywhere, and each is saved and sent as it is" {
  set_time_limit(2m)
  first = invisible.char_list()[each(0..11)]
  name = "{first} \u{3000}{first}"
  address = calm_link(name, "FFFF-cccc-FFFF")
  tab = open_page()
  tab.visit(address)
  expect text_of(tab, ".title") == "Untitled"
  for step in [
    "Nose in row 2, column 2", "Puzzles", css(".puzzle:first-child"), "Puzzles", "Back to Untitled",
    "Nose in row 2, column 1", "Save", "Save SVG", "Add to album", "Add to album", "Close", "Album",
    "Print", "Copy link", "Remove", "Cancel", "Play",
  ] {
    tab.click(step)
    expect not shows(tab, first)
  }

  expect (tab.copied() else panic("nothing was copied")).ends_with(address)
  expect tab.downloads().map(file => file.name) == ["untitled.svg", "untitled.svg"]
  expect tab.downloads().all(file => file.text().contains(">Untitled<"))
}
