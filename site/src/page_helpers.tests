// Ways to play the page, and to read back what it has drawn.
import codec
import test_tabs { BrowserTab, css, in_row, open_tab, wait }

// The first letter of each tile's kind, in reading order.
pub fn kinds(tab: BrowserTab) -> Text {
  var letters = ""
  for place in 1..=tab.count(css(".tile")) {
    label = tab.attribute(css(".tile:nth-child({place})"), "aria-label") else panic("no label")
    letters.add((label.cut_text(": ").1 else panic("no kind")).first_bytes(1))
  }

  letters
}

// Presses each bump, and then waits for the pushes to finish.
pub fn push(tab: BrowserTab, bumps: [Str]) {
  for bump in bumps { tab.click(bump) }
  wait(3s)
}

// The text of the one element that matches.
pub fn text_of(tab: BrowserTab, selector: Str) -> Text {
  [text] = tab.texts(css(selector)) else panic("there should be just one")
  text
}

// Opens the page with few frames, for a test that isn't about the animation.
pub fn open_page() -> BrowserTab {
  tab = open_tab("/")
  tab.set_frame_rate(4)
  tab
}

pub fn pick_puzzle(tab: BrowserTab, number: Int) {
  tab.click("Puzzles")
  tab.click(css(".puzzle:nth-child({number})"))
}

pub fn open_puzzle(number: Int) -> BrowserTab {
  tab = open_page()
  pick_puzzle(tab, number)
  tab
}

// An attribute of the one element that matches.
pub fn attribute_of(tab: BrowserTab, selector: Str, name: Str) -> Text {
  tab.attribute(css(selector), name) else panic("an attribute is missing")
}

// The title and the count, as in "Crosscurrent 2".
pub fn heading(tab: BrowserTab) -> Text { tab.texts(css(".title, .presses")).join(" ") }

// The first letter of each of the target's kinds, in reading order.
pub fn target_kinds(tab: BrowserTab) -> Text {
  label = attribute_of(tab, ".target .mosaic", "aria-label")
  label.words().list().map(word => word.first_bytes(1)).join("")
}

// Every key that the browser has saved, with its text.
pub fn all_saved(tab: BrowserTab) -> List<(Text, Text?)> {
  tab.stored_keys(:local).map(key => (key, tab.stored(:local, key)))
}

// The address of a puzzle on Crosscurrent's floor, with a target such as "cFFF-Bccc-cFFF".
pub fn calm_link(name: Str, target: Str) -> Text {
  "/#puzzle.{codec.base64_url(name)}.00000-00000-00000.0000-0000-0000-0000.{target}"
}

// Adds the game that's on the floor to the album, and returns what the dialog says.
pub fn add_as(tab: BrowserTab, name: Str, colors: Str = "Delft") -> Text {
  tab.click("Save")
  tab.click(colors)
  tab.type("Name", name)
  tab.click("Add to album")
  outcome = text_of(tab, ".outcome")
  tab.click("Close")
  outcome
}

// Leaves the tab on Crosscurrent, with the three presses that made Harbor.
pub fn open_with_harbor() -> BrowserTab {
  tab = open_puzzle(2)
  push(tab, ["Nose in row 2, column 3", "Nose in row 2, column 1", "Fin in row 3, column 1"])
  expect add_as(tab, "  Harbor ") == "Added “Harbor” to your album."
  tab
}

// The text of each match in the album, which is closed again.
pub fn in_album(tab: BrowserTab, selector: Str = ".entry h3") -> List<Text> {
  tab.click("Album")
  found = tab.texts(css(selector))
  tab.click("Close")
  found
}

// Opens the album, and clicks one of an entry's buttons.
pub fn choose(tab: BrowserTab, name: Str, label: Str) {
  tab.click("Album")
  tab.click(in_row(name, label))
}

// The album stays open.
pub fn remove_entry(tab: BrowserTab, name: Str, answer: Str = "Remove") {
  choose(tab, name, "Remove")
  tab.click(css(".confirm button", text: answer))
}

// Clicks a creature on a floor that's four wide. Rows and columns are counted from 1.
pub fn click_creature(tab: BrowserTab, row: Int, column: Int) {
  tab.click(css(".tile:nth-child({4 * (row - 1) + column}) .body"))
}

// Pins or unpins a creature, and turns Pin off again.
pub fn pin(tab: BrowserTab, row: Int, column: Int) {
  tab.click("Pin")
  click_creature(tab, row, column)
  tab.click("Pin")
}

pub fn is_pin_on(tab: BrowserTab) -> Bool { tab.attribute("Pin", "aria-pressed") == "true" }

// The place of each creature that a screen reader calls pinned. As many pins have to be drawn.
pub fn pinned(tab: BrowserTab) -> List<Text> {
  var places = List<Text>()
  for place in 1..=tab.count(css(".tile")) {
    label = attribute_of(tab, ".tile:nth-child({place})", "aria-label")
    if label.ends_with(", pinned") { places.push(label.cut(':').0) }
  }

  expect tab.count(css(".pin")) == places.size
  places
}
