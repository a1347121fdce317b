// Leaving a journey puzzle, and coming back to it.
import test_tabs { css }
import ../page_helpers {
  heading, in_progress, kinds, open_page, open_puzzle, pick_puzzle, push, text_of,
}

with test_tabs

test "two puzzles each keep their game, which the card and \"Next puzzle\" bring back" {
  tab = open_puzzle(2)
  push(tab, ["Nose in row 2, column 1"])
  pick_puzzle(tab, 3)
  push(tab, ["Nose in row 2, column 2"])
  expect in_progress(tab) == ["2. In progress: 1 press", "3. In progress: 1 press"]
  pick_puzzle(tab, 2)
  expect heading(tab) == "Crosscurrent 1" and kinds(tab) == "ffff" + "cccc" + "ffff"
  expect not tab.is_disabled("Undo")
  push(tab, ["Fin in row 3, column 2"])
  expect text_of(tab, ".verdict") == "Matched in 2 presses. It can't be done in fewer."
  expect tab.count(css(".victory .earned")) == 3

  tab.click("Next puzzle")
  expect heading(tab) == "Breakwater 1" and kinds(tab) == "fffff" + "fcccf" + "fffff"
  expect in_progress(tab) == ["3. In progress: 1 press"]
  tab.click("Puzzles")
  expect text_of(tab, ".puzzle:nth-child(2) .best") == "2 / par 2"
  tab.click(css(".puzzle:nth-child(2)"))
  expect heading(tab) == "Crosscurrent 0" and kinds(tab) == "f".repeat(12)
}

test "a game whose target is out of reach outlasts a reload, until it's undone" {
  tab = open_puzzle(3)
  push(tab, ["Beak in row 2, column 4"])
  pick_puzzle(tab, 4)
  tab.reload()
  pick_puzzle(tab, 3)
  expect heading(tab) == "Breakwater 1"
  expect text_of(tab, ".advice").starts_with("The target is out of reach")
  tab.click("Undo")
  expect heading(tab) == "Breakwater 0" and tab.count(css(".stuck")) == 0
  expect in_progress(tab).is_empty()
}

test "Undo after a win or a restart makes the game unfinished again" {
  ending = each("Restart", "Fin in row 3, column 2")
  tab = open_puzzle(2)
  push(tab, ["Nose in row 2, column 3", "Nose in row 2, column 1", ending])
  expect in_progress(tab).is_empty()
  tab.click("Undo")
  expect in_progress(tab) == ["2. In progress: 2 presses"]
  tab.click("Redo")
  expect in_progress(tab).is_empty()
}

test "a card that's in progress still has its stars and its best score" {
  tab = open_page()
  push(tab, ["Nose in row 1, column 1", "Restart", "Nose in row 2, column 1", "Puzzles"])
  expect tab.texts(css(".best, .unfinished")) == ["1 / par 1", "In progress: 1 press"]
  expect tab.count(css(".puzzle:first-child .earned")) == 3
}

test "two tabs on different puzzles both keep their games" {
  (first, second) = (open_puzzle(2), open_puzzle(3))
  push(first, ["Nose in row 2, column 1"])
  push(second, ["Nose in row 2, column 2"])
  first.reload()
  expect heading(first) == "Breakwater 1"
  pick_puzzle(first, 2)
  expect heading(first) == "Crosscurrent 1" and kinds(first) == "ffff" + "cccc" + "ffff"
}

test "a tab that has fallen behind gets the kept game from its card" {
  (behind, ahead) = (open_puzzle(2), open_puzzle(2))
  push(behind, ["Nose in row 1, column 1"])
  push(ahead, ["Nose in row 2, column 1", "Nose in row 3, column 1"])
  expect in_progress(behind) == ["2. In progress: 2 presses"]
  pick_puzzle(behind, 2)
  expect heading(behind) == "Crosscurrent 2" and kinds(behind) == "ffff" + "cccc" + "cccc"
}

test "games are kept for as long as the page is open, even when nothing can be saved" {
  tab = open_puzzle(2)
  tab.set_storage_full(true)
  push(tab, ["Nose in row 2, column 1"])
  pick_puzzle(tab, 3)
  push(tab, ["Nose in row 2, column 2"])
  pick_puzzle(tab, 2)
  expect heading(tab) == "Crosscurrent 1"
  expect in_progress(tab) == ["2. In progress: 1 press", "3. In progress: 1 press"]
}

test "a game that couldn't be saved is saved as it's left, if there's room by then" {
  tab = open_puzzle(2)
  tab.set_storage_full(true)
  push(tab, ["Nose in row 2, column 1"])
  tab.set_storage_full(false)
  pick_puzzle(tab, 3)
  tab.reload()
  expect in_progress(tab) == ["2. In progress: 1 press"]
}

test "a tab that couldn't save doesn't erase what another has kept since" {
  (failed, other) = (open_puzzle(2), open_puzzle(3))
  failed.set_storage_full(true)
  push(failed, ["Nose in row 2, column 1"])
  failed.set_storage_full(false)
  push(other, ["Nose in row 2, column 2"])
  push(failed, ["Undo"])
  pick_puzzle(failed, 3)
  expect in_progress(open_page()) == ["3. In progress: 1 press"]
}

test "a shelf that can't be read keeps nothing, and play goes on" {
  tab = open_page()
  tab.store(:local, "shelf", `{"games":[{"chosen":{"journey":99}}]}`)
  tab.reload()
  expect in_progress(tab).is_empty()
  push(tab, ["Nose in row 2, column 1"])
  tab.reload()
  expect in_progress(tab) == ["1. In progress: 1 press"]
}
