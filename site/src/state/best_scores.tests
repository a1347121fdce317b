// The journey's best scores, as the browser keeps them.
import test_tabs { css }
import ../page_helpers { in_dialog, in_progress, kinds, open_page, open_puzzle, pick_puzzle, push }

with test_tabs

test "the best score is kept, whichever tab made it and whatever came later" {
  (first, second) = (open_page(), open_page())
  push(first, ["Nose in row 1, column 3", "Nose in row 1, column 1", "Puzzles"])
  expect first.texts(css(".best")) == ["2 / par 1"] and first.count(css(".puzzle .earned")) == 2

  push(second, ["Nose in row 1, column 1", "Restart"])
  push(second, ["Nose in row 1, column 3", "Nose in row 1, column 1"])
  expect first.texts(css(".best")) == ["1 / par 1"] and first.count(css(".puzzle .earned")) == 3
}

test "a win scores on its own puzzle's card, and on no other" {
  tab = open_puzzle(2)
  push(tab, ["Nose in row 2, column 3", "Nose in row 2, column 1", "Fin in row 3, column 2"])
  pick_puzzle(tab, 1)
  push(tab, ["Nose in row 1, column 1"])

  // This one is left unfinished.
  pick_puzzle(tab, 3)
  push(tab, ["Nose in row 2, column 2"])
  tab.reload()
  tab.click("Puzzles")
  expect tab.texts(css(".best")) == ["1 / par 1", "3 / par 2"]
  expect [1, 2, 3].map(card => tab.count(css(".puzzle:nth-child({card}) .earned"))) == [3, 2, 0]
  expect tab.stored(:local, "scores") == `{"best":{"Crosscurrent":3,"First Flight":1}}`
}

test "two tabs that take turns on different puzzles keep their own games, and both scores" {
  (first, second) = (open_puzzle(2), open_puzzle(3))
  push(first, ["Nose in row 2, column 1"])
  push(second, ["Nose in row 2, column 2"])
  push(first, ["Fin in row 3, column 2"])
  push(second, ["Fin in row 3, column 3", "Puzzles"])
  expect kinds(first) == "fcff" + "cbcc" + "fcff"
  expect second.texts(css(".best")) == ["2 / par 2", "2 / par 2"]

  // There's one bookmark, which has the game that was played last.
  first.reload()
  expect kinds(first) == "ffcff" + "fcbcf" + "ffcff"
}

test "scores that can't be read are lost together, and the kept games stay" {
  tab = open_puzzle(3)
  push(tab, ["Nose in row 2, column 2"])
  tab.store(:local, "scores", `{"best":{"First Flight":1,"Crosscurrent":3}`)
  tab.reload()
  expect in_dialog(tab, "Puzzles", ".best").is_empty()
  expect in_progress(tab) == ["3. In progress: 1 press"]
  push(tab, ["Fin in row 3, column 3"])
  tab.reload()
  tab.click("Puzzles")
  expect tab.texts(css(".record"))[..3] == ["par 1", "par 2", "2 / par 2"]
}
