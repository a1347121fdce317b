import test_tabs { BrowserTab, css }
import ../page_helpers {
  add_as, all_saved, attribute_of, in_album, open_page, open_puzzle, open_with_harbor, push,
  text_of,
}

with test_tabs

test "an entry is drawn in its own colors, and outlasts a reload" {
  tab = open_with_harbor()
  shapes = List.filled_by(12, i => attribute_of(tab, ".tile:nth-child({i + 1}) .body", "d"))
  push(tab, ["Restart", "Save", "Dusk", "Close"])
  tab.reload()
  tab.click("Album")
  expect tab.texts(css(".tally, .entry h3")) == ["1 of 30 patterns", "Harbor"]
  expect attribute_of(tab, ".entry > svg", "aria-label")
    == "6 fish, 5 changelings, 1 bird, in Delft"
  expect attribute_of(tab, ".entry > svg > g:nth-child(3) .body", "fill").starts_with("#2c56b0")
  for i, shape in shapes {
    expect attribute_of(tab, ".entry > svg > g:nth-child({i + 1}) .body", "d") == shape
  }
}

test "a repeated pattern or a bad name is refused, and the newest entry comes first" {
  tab = open_with_harbor()
  expect add_as(tab, "Again") == "Your album already has this pattern, as “Harbor”."
  tab.click("Undo")
  for name in ["   ", "W".repeat(41)] {
    expect add_as(tab, name) == "A name needs 1 to 40 characters."
  }

  _ = add_as(tab, "First Flight")
  tab.click("Undo")
  _ = add_as(tab, "Harbor")
  expect in_album(tab) == ["Harbor", "First Flight", "Harbor"]
}

test "the name starts as the game's title, and nothing can be added before a press" {
  tab = open_puzzle(2)
  tab.click("Save")
  expect tab.value("Name") == "Crosscurrent" and tab.is_disabled("Add to album")
  tab.press_in("Name", "enter")
  expect text_of(tab, ".outcome") == "A game needs a press before it can be added."
  tab.click("Close")
  expect in_album(tab, ".tally")[0].starts_with("Your album is empty.")
}

test "the dialog says so if the browser can't save an entry, which can then be tried again" {
  tab = open_with_harbor()
  tab.click("Undo")
  tab.set_storage_full(true)
  expect add_as(tab, "Row") == "This browser couldn't save it, so it wasn't added."
  expect in_album(tab) == ["Harbor"]
  tab.set_storage_full(false)
  _ = add_as(tab, "Row")
  expect in_album(open_page()) == ["Row", "Harbor"]
}

test "an open album shows what another tab adds" {
  watcher = open_page()
  watcher.click("Album")
  _ = open_with_harbor()
  expect watcher.texts(css(".entry h3")) == ["Harbor"]
}

test "one damaged entry loses no other, and isn't saved over" {
  tab = open_with_harbor()
  [key] = tab.stored_keys(:local).filter(key => key.starts_with("album/")) else panic("no entry")
  saved = tab.stored(:local, key) else panic("no entry")
  damaged = each("", saved.first_bytes(saved.size - 9), saved.replace(`"at":2`, `"at":9`))
  tab.click("Undo")
  _ = add_as(tab, "Row")
  tab.store(:local, key, damaged)
  tab.reload()
  tab.click("Undo")
  _ = add_as(tab, "Half")
  expect in_album(tab) == ["Half", "Row"] and tab.stored(:local, key) == damaged
}
