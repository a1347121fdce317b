import test_tabs { css, wait }
import ../page_helpers { kinds, open_page, open_puzzle, push, text_of }

with test_tabs

test "doing what the first puzzle says wins it, once the push has arrived" {
  tab = open_page()
  expect text_of(tab, ".advice").starts_with("Press the nose of the top left fish")
  tab.click("Nose in row 1, column 1")
  expect not tab.is_visible("Next puzzle")
  wait(3s)
  expect text_of(tab, ".verdict") == "Matched in 1 press. It can't be done in fewer."
  expect tab.count(css(".victory .earned")) == 3

  tab.click("Next puzzle")
  expect tab.texts(css(".eyebrow, .title, .presses, .par"))
    == ["Puzzle 2 of 15", "Crosscurrent", "0", "2"]
  expect kinds(tab) == "f".repeat(12)
}

test "a roundabout win earns fewer stars, and later presses don't spoil it" {
  tab = open_page()
  push(tab, ["Nose in row 1, column 3", "Nose in row 1, column 1", "Fin in row 3, column 1"])
  expect text_of(tab, ".verdict") == "Matched in 2 presses. It can be done in 1."
  expect tab.count(css(".victory .earned")) == 2
  expect kinds(tab) == "bbbb" + "ffff" + "ffff"
}

test "a patient player still wins, with one star" {
  tab = open_puzzle(2)
  for _ in 0..20 {
    push(tab, ["Nose in row 1, column 1"])
    push(tab, ["Beak in row 1, column 4"])
  }

  expect kinds(tab) == "f".repeat(12) and not tab.is_visible("Next puzzle")
  push(tab, ["Nose in row 2, column 1", "Fin in row 3, column 2"])
  expect text_of(tab, ".verdict") == "Matched in 42 presses. It can be done in 2."
  expect tab.count(css(".victory .earned")) == 1
  tab.click("Puzzles")
  expect text_of(tab, ".best") == "42 / par 2"
}

test "a match wins on the page, whatever help was taken on the way" {
  detour = each("Hint", "Undo Redo", "Restart Undo")
  tab = open_puzzle(2)
  push(tab, ["Nose in row 2, column 1"])
  push(tab, detour.words().list())
  push(tab, ["Fin in row 3, column 2"])
  expect text_of(tab, ".verdict") == "Matched in 2 presses. It can't be done in fewer."
  tab.click("Puzzles")
  expect text_of(tab, ".best") == "2 / par 2"
}

test "a match wins after more presses than Undo remembers" {
  tab = open_page()
  pair = `{"axis":"row","lane":0,"at":0},{"axis":"row","lane":0,"at":4}`
  presses = List.filled_by(550, _ => pair).join(",")
  tab.store(:local, "bookmark", `{"chosen":{"journey":1},"presses":[` + presses + `]}`)
  tab.reload()
  push(tab, ["Nose in row 2, column 1", "Fin in row 3, column 2"])
  expect text_of(tab, ".verdict") == "Matched in 1,102 presses. It can be done in 2."
  tab.click("Puzzles")
  expect text_of(tab, ".best") == "1102 / par 2"
}
