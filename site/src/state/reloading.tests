// The game that the page opens on, after a reload.
import test_tabs { css }
import ../page_helpers {
  heading, kinds, open_page, open_puzzle, pick_puzzle, pin, pinned, push, text_of,
}

with test_tabs

test "a reload resumes the game, and its presses can still be undone" {
  tab = open_puzzle(2)
  push(tab, ["Nose in row 2, column 1", "Nose in row 3, column 1", "Undo"])
  tab.reload()
  expect tab.texts(css(".title, .presses")) == ["Crosscurrent", "1"]
  expect kinds(tab) == "ffff" + "cccc" + "ffff"
  tab.click("Undo")
  expect kinds(tab) == "f".repeat(12)
}

test "a reload brings back what's on the screen, whichever command came last" {
  commands = each("Undo", "Undo Redo", "Restart", "Restart Undo", "Restart Undo Redo")
  tab = open_puzzle(2)
  push(tab, ["Nose in row 2, column 1", "Nose in row 3, column 1"])
  push(tab, commands.words().list())
  shown = (kinds(tab), text_of(tab, ".presses"))
  tab.reload()
  expect (kinds(tab), text_of(tab, ".presses")) == shown
}

test "a reload brings back the same generated puzzle" {
  tab = open_page()
  push(tab, ["Puzzles", "The Reef"])
  target = tab.attribute(css(".target .mosaic"), "aria-label")
  tab.reload()
  expect tab.attribute(css(".target .mosaic"), "aria-label") == target
}

test "a bookmark for a puzzle that doesn't exist opens the first one" {
  tab = open_page()
  tab.store(:local, "bookmark", `{"chosen":{"journey":99},"presses":[]}`)
  tab.reload()
  expect text_of(tab, ".title") == "First Flight"
}

test "presses in a bookmark that the rules refuse are skipped" {
  tab = open_page()
  presses = `[{"axis":"row","lane":9,"at":0},{"axis":"row","lane":0,"at":0}]`
  tab.store(:local, "bookmark", `{"chosen":{"journey":1},"presses":` + presses + `}`)
  tab.reload()
  expect tab.texts(css(".title, .presses")) == ["Crosscurrent", "1"]
}

test "the game goes on when nothing can be saved" {
  tab = open_page()
  tab.set_storage_full(true)
  push(tab, ["Nose in row 1, column 1", "Next puzzle"])
  expect text_of(tab, ".title") == "Crosscurrent"
}

test "a reload opens the game that was picked last, even if it was already on the floor" {
  first = open_puzzle(2)
  push(first, ["Nose in row 2, column 1", "Undo"])
  pin(first, 1, 1)
  _ = open_puzzle(3)
  pick_puzzle(first, 2)
  expect not first.is_disabled("Redo") and pinned(first) == ["Row 1, column 1"]
  first.reload()
  expect heading(first) == "Crosscurrent 0"
}
