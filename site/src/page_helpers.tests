// Ways to play the page, and to read back what it has drawn.
import codec
import test_tabs { BrowserTab, css, in_row, open_tab, wait }

// The first letter of each tile's kind, in reading order.
pub fn kinds(tab: BrowserTab) -> Text {
  var letters = ""
  for place in 1..=tab.count(css(".tile")) {
    label = tab.attribute(css(".tile:nth-child({place})"), "aria-label") else panic("no label")
    letters.add((label.cut_text(": ").1 else panic("no kind")).first_bytes(1))
  }

  letters
}

// Presses each bump, and then waits for the pushes to finish.
pub fn push(tab: BrowserTab, bumps: [Str]) {
  for bump in bumps { tab.click(bump) }
  wait(3s)
}

// Presses the second edge in each of these rows, counted from 0. An edge between two tiles is
// always a bump, whatever was dealt.
pub fn press_in_rows(tab: BrowserTab, rows: [Int]) {
  for row in rows { tab.press_in(css("#edge-row-{row}-1"), "enter") }
}

// The text of the one element that matches.
pub fn text_of(tab: BrowserTab, selector: Str) -> Text {
  [text] = tab.texts(css(selector)) else panic("there should be just one")
  text
}

// Opens the page with few frames, for a test that isn't about the animation.
pub fn open_page(address: Str = "/") -> BrowserTab {
  tab = open_tab(address)
  tab.set_frame_rate(4)
  tab
}

pub fn pick_puzzle(tab: BrowserTab, number: Int) {
  tab.click("Puzzles")
  tab.click(css(".puzzle:nth-child({number})"))
}

pub fn open_puzzle(number: Int) -> BrowserTab {
  tab = open_page()
  pick_puzzle(tab, number)
  tab
}

// An attribute of the one element that matches.
pub fn attribute_of(tab: BrowserTab, selector: Str, name: Str) -> Text {
  tab.attribute(css(selector), name) else panic("an attribute is missing")
}

// The title and the count, as in "Crosscurrent 2".
pub fn heading(tab: BrowserTab) -> Text { tab.texts(css(".title, .presses")).join(" ") }

// The first letter of each of the target's kinds, in reading order.
pub fn target_kinds(tab: BrowserTab) -> Text {
  label = attribute_of(tab, ".target .mosaic", "aria-label")
  label.words().list().map(word => word.first_bytes(1)).join("")
}

// Every key that the browser has saved, with its text.
pub fn all_saved(tab: BrowserTab) -> List<(Text, Text?)> {
  tab.stored_keys(:local).map(key => (key, tab.stored(:local, key)))
}

// The one saved key that starts with `prefix`.
pub fn only_key(tab: BrowserTab, prefix: Str) -> Text {
  [key] = tab.stored_keys(:local).filter(key => key.starts_with(prefix))
    else panic("there should be just one")
  key
}

// The address of a puzzle on Crosscurrent's floor, with a target such as "cFFF-Bccc-cFFF".
pub fn calm_link(name: Str, target: Str) -> Text {
  "/#puzzle.{codec.base64_url(name)}.00000-00000-00000.0000-0000-0000-0000.{target}"
}

// Adds the game that's on the floor to the album, and returns what the dialog says.
pub fn add_as(tab: BrowserTab, name: Str, colors: Str = "Delft") -> Text {
  tab.click("Save")
  tab.click(colors)
  tab.type("Name", name)
  tab.click("Add to album")
  outcome = text_of(tab, ".outcome")
  tab.click("Close")
  outcome
}

// Leaves the tab on Crosscurrent, with the three presses that made Harbor.
pub fn open_with_harbor() -> BrowserTab {
  tab = open_puzzle(2)
  push(tab, ["Nose in row 2, column 3", "Nose in row 2, column 1", "Fin in row 3, column 1"])
  expect add_as(tab, "  Harbor ") == "Added “Harbor” to your album."
  tab
}

// The text of each match in a dialog, which is opened for that and closed again.
pub fn in_dialog(tab: BrowserTab, opener: Str, selector: Str) -> List<Text> {
  tab.click(opener)
  found = tab.texts(css(selector))
  tab.click("Close")
  found
}

pub fn entry_names(tab: BrowserTab) -> List<Text> { in_dialog(tab, "Album", ".entry h3") }

// What Puzzles offers in the open sea and for a shared puzzle, as in "Back to The Reef".
pub fn ways_back(tab: BrowserTab) -> List<Text> {
  in_dialog(tab, "Puzzles", ".ways-back button, .shared button")
}

// What the journey's cards say is in progress, as in "2. In progress: 1 press".
pub fn in_progress(tab: BrowserTab) -> List<Text> {
  var notes = List<Text>(), number = 0
  for line in in_dialog(tab, "Puzzles", ".puzzle .name, .unfinished") {
    if line.starts_with("{number + 1}. ") { number += 1 } else { notes.push("{number}. {line}") }
  }

  notes
}

// Opens the album, and clicks one of an entry's buttons.
pub fn choose(tab: BrowserTab, name: Str, label: Str) {
  tab.click("Album")
  tab.click(in_row(name, label))
}

// The album stays open.
pub fn remove_entry(tab: BrowserTab, name: Str, answer: Str = "Remove") {
  choose(tab, name, "Remove")
  tab.click(css(".confirm button", text: answer))
}

// Clicks a creature on a floor that's four wide. Rows and columns are counted from 1.
pub fn click_creature(tab: BrowserTab, row: Int, column: Int) {
  tab.click(css(".tile:nth-child({4 * (row - 1) + column}) .body"))
}

// Pins or unpins a creature, and turns Pin off again.
pub fn pin(tab: BrowserTab, row: Int, column: Int) {
  tab.click("Pin")
  click_creature(tab, row, column)
  tab.click("Pin")
}

pub fn is_pin_on(tab: BrowserTab) -> Bool { tab.attribute("Pin", "aria-pressed") == "true" }

// The place of each creature that a screen reader calls pinned. As many pins have to be drawn.
pub fn pinned(tab: BrowserTab) -> List<Text> {
  var places = List<Text>()
  for place in 1..=tab.count(css(".tile")) {
    label = attribute_of(tab, ".tile:nth-child({place})", "aria-label")
    if label.ends_with(", pinned") { places.push(label.cut(':').0) }
  }

  expect tab.count(css(".pin")) == places.size
  places
}

// All that tells one game from another.
pub data Seen { title: Text, target: Text, par: Text, kinds: Text, presses: Text }

pub fn seen(tab: BrowserTab) -> Seen {
  Seen {
    title: text_of(tab, ".title"),
    target: attribute_of(tab, ".target .mosaic", "aria-label"),
    par: text_of(tab, ".par"),
    kinds: kinds(tab),
    presses: text_of(tab, ".presses"),
  }
}

pub fn win_by_hints(tab: BrowserTab) {
  while not tab.is_disabled("Hint") {
    push(tab, ["Hint"])
    shape = attribute_of(tab, ".hint .glow", "d")
    tab.press_in(css(".bump[d=\"{shape}\"]"), "enter")
  }

  wait(3s)
}
