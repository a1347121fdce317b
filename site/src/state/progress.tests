import test_tabs { css }
import ../page_helpers { kinds, open_page, open_puzzle, push, text_of }

with test_tabs

test "a reload resumes the game, and its presses can still be undone" {
  tab = open_puzzle(2)
  push(tab, ["Nose in row 2, column 1", "Nose in row 3, column 1", "Undo"])
  tab.reload()
  expect tab.texts(css(".title, .presses")) == ["Crosscurrent", "1"]
  expect kinds(tab) == "ffff" + "cccc" + "ffff"
  tab.click("Undo")
  expect kinds(tab) == "f".repeat(12)
}

test "a reload brings back the same generated puzzle" {
  tab = open_page()
  push(tab, ["Puzzles", "The Reef"])
  target = tab.attribute(css(".target .mosaic"), "aria-label")
  tab.reload()
  expect tab.attribute(css(".target .mosaic"), "aria-label") == target
}

test "the best score is kept, whichever tab made it and whatever came later" {
  (first, second) = (open_page(), open_page())
  push(first, ["Nose in row 1, column 3", "Nose in row 1, column 1", "Puzzles"])
  expect first.texts(css(".best")) == ["2 / par 1"] and first.count(css(".puzzle .earned")) == 2

  push(second, ["Nose in row 1, column 1", "Restart"])
  push(second, ["Nose in row 1, column 3", "Nose in row 1, column 1"])
  expect first.texts(css(".best")) == ["1 / par 1"] and first.count(css(".puzzle .earned")) == 3
}

test "a bookmark for a puzzle that doesn't exist opens the first one" {
  tab = open_page()
  tab.store(:local, "bookmark", `{"chosen":{"journey":99},"presses":[]}`)
  tab.reload()
  expect text_of(tab, ".title") == "First Flight"
}

test "presses in a bookmark that the rules refuse are skipped" {
  tab = open_page()
  presses = `[{"axis":"row","lane":9,"at":0},{"axis":"row","lane":0,"at":0}]`
  tab.store(:local, "bookmark", `{"chosen":{"journey":1},"presses":` + presses + `}`)
  tab.reload()
  expect tab.texts(css(".title, .presses")) == ["Crosscurrent", "1"]
}

test "the game goes on when nothing can be saved" {
  tab = open_page()
  tab.set_storage_full(true)
  push(tab, ["Nose in row 1, column 1", "Next puzzle"])
  expect text_of(tab, ".title") == "Crosscurrent"
}
