import json
import test_tabs { BrowserTab, css }
import ../page_helpers {
  add_as, attribute_of, choose, entry_names, heading, in_dialog, only_key, open_page, open_puzzle,
  open_with_harbor, push, remove_entry, text_of,
}
import ../rules/floor

with test_tabs

test "an entry is drawn in its own colors, and outlasts a reload" {
  tab = open_with_harbor()
  shapes = List.filled_by(12, i => attribute_of(tab, ".tile:nth-child({i + 1}) .body", "d"))
  push(tab, ["Restart", "Save", "Dusk", "Close"])
  tab.reload()
  tab.click("Album")
  expect tab.texts(css(".tally, .entry h3")) == ["1 of 30 patterns", "Harbor"]
  expect attribute_of(tab, ".entry > svg", "aria-label")
    == "6 fish, 5 changelings, 1 bird, in Delft"
  expect attribute_of(tab, ".entry > svg > g:nth-child(3) .body", "fill").starts_with("#2c56b0")
  for i, shape in shapes {
    expect attribute_of(tab, ".entry > svg > g:nth-child({i + 1}) .body", "d") == shape
  }
}

test "a repeated pattern or a bad name is refused, and the newest entry comes first" {
  set_time_limit(2m)
  tab = open_with_harbor()
  expect add_as(tab, "Again") == "Your album already has this pattern, as “Harbor”."
  tab.click("Undo")
  for name in ["   ", "W".repeat(41)] {
    expect add_as(tab, name) == "A name needs 1 to 40 characters."
  }

  _ = add_as(tab, "First Flight")
  tab.click("Undo")
  _ = add_as(tab, "Harbor")
  expect entry_names(tab) == ["Harbor", "First Flight", "Harbor"]
}

test "the name starts as the game's title, and nothing can be added before a press" {
  tab = open_puzzle(2)
  tab.click("Save")
  expect tab.value("Name") == "Crosscurrent" and tab.is_disabled("Add to album")
  tab.press_in("Name", "enter")
  expect text_of(tab, ".outcome") == "A game needs a press before it can be added."
  tab.click("Close")
  expect in_dialog(tab, "Album", ".tally")[0].starts_with("Your album is empty.")
}

test "the dialog says so if the browser can't save an entry, which can then be tried again" {
  tab = open_with_harbor()
  tab.click("Undo")
  tab.set_storage_full(true)
  expect add_as(tab, "Row") == "This browser couldn't save it, so it wasn't added."
  expect entry_names(tab) == ["Harbor"]
  tab.set_storage_full(false)
  _ = add_as(tab, "Row")
  expect entry_names(open_page()) == ["Row", "Harbor"]
}

test "an open album shows what another tab adds" {
  watcher = open_page()
  watcher.click("Album")
  _ = open_with_harbor()
  expect watcher.texts(css(".entry h3")) == ["Harbor"]
}

test "one damaged entry loses no other, and isn't saved over" {
  tab = open_with_harbor()
  key = only_key(tab, "album/")
  saved = tab.stored(:local, key) else panic("no entry")
  damaged = each("", saved.first_bytes(saved.size - 9), saved.replace(`"at":2`, `"at":9`))
  tab.click("Undo")
  _ = add_as(tab, "Row")
  tab.store(:local, key, damaged)
  tab.reload()
  tab.click("Undo")
  _ = add_as(tab, "Half")
  expect entry_names(tab) == ["Half", "Row"] and tab.stored(:local, key) == damaged
}

test "an entry's print has its own name, colors and floor" {
  tab = open_with_harbor()
  shapes = List.filled_by(12, i => attribute_of(tab, ".tile:nth-child({i + 1}) .body", "d"))
  push(tab, ["Undo", "Save", "Tide", "Close"])
  choose(tab, "Harbor", "Print")
  [file] = tab.downloads() else panic("there should be one download")
  saved = file.text()
  expect file.name == "harbor.svg" and saved.contains(">Harbor<") and saved.contains("3 presses<")
  expect saved.contains("#2c56b0") and not saved.contains("#2f9bae")
  creatures = saved.split_text(`<g transform="`).list()[2..]
  expect creatures.size == 12
  for i, creature in creatures { expect creature.contains(shapes[i]) }
}

// Adds copies of the one entry, as if each had come from another game.
fn fill_album(tab: BrowserTab, copies: Int) {
  key = only_key(tab, "album/")
  first = json.decode<Entry>(tab.stored(:local, key) else "")
  edges = first.start.edges().filter(edge => floor.is_bump(first.start, edge))
  for i in 0..copies {
    other = Entry { ..first, id: "{i}", number: i + 2, name: "No. {i}", presses: [edges[i]] }
    tab.store(:local, "album/{i}", json.encode(other))
  }
}

test "a full album fits a phone, and refuses more until an entry is removed" {
  set_time_limit(4m)
  tab = open_page()
  tab.resize(360, 740)
  push(tab, ["Puzzles", "New school"])
  for edge in ["row-1-1", "column-2-1"] { tab.press_in(css("#edge-{edge}"), "enter") }
  widest = "W".repeat(40)
  _ = add_as(tab, widest)
  fill_album(tab, 29)
  push(tab, ["Save", "Add to album"])
  expect text_of(tab, ".outcome").contains(widest)
  expect not tab.overflows_horizontally(css("html, dialog"))
  tab.click("Close")
  tab.press_in(css("#edge-row-3-2"), "enter")
  expect add_as(tab, "Last") == "Your album is full, at 30. Remove an entry to make room."

  choose(tab, widest, "Remove")
  names = tab.texts(css(".entry h3"))
  expect names.size == 30 and not tab.overflows_horizontally(css("html, dialog, .entry"))
  tab.click("Cancel")
  expect tab.texts(css(".entry h3")) == names
  tab.click("Close")
  remove_entry(tab, widest)
  expect tab.texts(css(".entry h3")) == names[..29]
  tab.click("Close")
  _ = add_as(tab, "Last")
  tab.reload()
  expect entry_names(tab) == ["Last"] + names[..29]
}

test "removing an entry leaves another of the same name" {
  tab = open_with_harbor()
  tab.click("Undo")
  _ = add_as(tab, "Harbor", colors: "Dusk")
  tab.click("Album")
  tab.click(css(".entry:last-child button", text: "Remove"))
  tab.click(css(".confirm button", text: "Remove"))
  expect attribute_of(tab, ".entry > svg", "aria-label")
    == "8 fish, 4 changelings, 0 birds, in Dusk"
}

// Tabs forward until the target has the focus, and presses Enter.
fn reach(tab: BrowserTab, target: Str) {
  for _ in 0..12 {
    if tab.is_focused(target) { break }
    tab.press("tab")
  }

  expect tab.is_focused(target)
  tab.press("enter")
}

test "an entry can be added, sent, played and removed with the keyboard alone" {
  set_time_limit(2m)
  tab = open_puzzle(2)
  tab.press_in(css("#edge-row-1-0"), "enter")
  tab.press("s")
  tab.press("tab")
  expect tab.is_focused("Name")

  // These letters are the game's shortcuts too.
  tab.type("Name", "rhyz")
  tab.press("enter")
  tab.press("escape")
  expect heading(tab) == "Crosscurrent 1"
  tab.press_in("Album", "enter")
  reach(tab, "Play")
  expect heading(tab) == "rhyz 0" and tab.is_focused("Album")

  tab.press("enter")
  reach(tab, "Copy link")
  expect tab.is_focused("Link to rhyz")
  tab.press("shift+tab")
  tab.press("enter")
  tab.press("escape")
  expect tab.texts(css(".entry h3")) == ["rhyz"]
  tab.press("enter")
  reach(tab, css(".confirm button", text: "Remove"))
  expect tab.count(css(".entry")) == 0
  tab.press("escape")
  expect tab.is_focused("Album")
}
