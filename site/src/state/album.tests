// Playing the album's entries.
import test_tabs { BrowserTab, css, role }
import ../page_helpers {
  add_as, attribute_of, choose, entry_names, heading, in_dialog, kinds, only_key, open_page,
  open_puzzle, open_with_harbor, pick_puzzle, push, remove_entry, target_kinds, text_of,
}

with test_tabs

const nose = "Nose in row 2, column 1"
const fin = "Fin in row 3, column 1"

fn standings(tab: BrowserTab) -> List<Text> {
  in_dialog(tab, "Album", ".entry h3, .record, .unfinished")
}

test "an entry is a puzzle whose par is the fewest presses, with a score of its own" {
  tab = open_with_harbor()
  expect standings(tab) == ["Harbor", "par 2"]
  choose(tab, "Harbor", "Play")
  expect tab.texts(css(".eyebrow, .title, .presses, .par"))
    == ["From your album", "Harbor", "0", "2"]
  expect kinds(tab) == "f".repeat(12) and target_kinds(tab) == "cfff" + "bccc" + "cfff"
  push(tab, ["Hint"])
  expect text_of(tab, ".advice").ends_with("The target is 2 presses away.")
  push(tab, [nose, fin])
  expect tab.count(css(".victory .earned")) == 3
  tab.click("Next puzzle")
  expect tab.is_visible(role(:dialog, "Puzzles")) and tab.count(css(".best")) == 0
  expect text_of(tab, ".puzzle:nth-child(2) .unfinished") == "In progress: 3 presses"

  tab.click(css(".puzzle:nth-child(2)"))
  tab.click("Undo")
  _ = add_as(tab, "First Flight")
  expect standings(tab) == ["First Flight", "par 1", "Harbor", "2 / par 2"]
  choose(tab, "First Flight", "Play")
  push(tab, [nose])
  expect standings(tab) == ["First Flight", "1 / par 1", "Harbor", "2 / par 2"]
  expect in_dialog(tab, "Puzzles", ".best, .unfinished") == ["In progress: 2 presses"]
}

test "an entry keeps its game and its best score, as a journey card does" {
  tab = open_with_harbor()
  choose(tab, "Harbor", "Play")
  push(tab, [nose, fin])
  choose(tab, "Harbor", "Play")
  expect heading(tab) == "Harbor 0"
  push(tab, ["Nose in row 2, column 3", nose, fin, "Undo"])
  pick_puzzle(tab, 4)
  tab.reload()
  expect standings(tab) == ["Harbor", "2 / par 2", "In progress: 2 presses"]
  choose(tab, "Harbor", "Play")
  tab.reload()
  expect heading(tab) == "Harbor 2" and kinds(tab) == "ffff" + "cccc" + "ffff"
  tab.click("Restart")
  expect standings(tab) == ["Harbor", "2 / par 2"]
}

test "a reload opens the entry that was played last, even if it was already on the floor" {
  first = open_with_harbor()
  choose(first, "Harbor", "Play")
  push(first, [nose])
  _ = open_puzzle(3)
  choose(first, "Harbor", "Play")
  first.reload()
  expect heading(first) == "Harbor 1"
}

test "an entry that's all fish says why it can't be played" {
  tab = open_puzzle(2)
  push(tab, ["Nose in row 1, column 1"])
  push(tab, ["Beak in row 1, column 4"])
  _ = add_as(tab, "Calm")
  expect in_dialog(tab, "Album", ".standing, .entry button")
    == ["It's all fish, so there's no puzzle to play or send.", "Print", "Keep shaping", "Remove"]
}

test "an entry of the first puzzle doesn't give its first press away" {
  tab = open_page()
  expect tab.count(css(".hint")) == 1
  push(tab, ["Nose in row 1, column 1"])
  _ = add_as(tab, "Mine")
  choose(tab, "Mine", "Play")
  expect tab.count(css(".hint")) == 0
}

test "a tab can finish an entry that another has removed, which doesn't bring it back" {
  set_time_limit(2m)
  first = open_with_harbor()
  choose(first, "Harbor", "Play")
  second = open_page()
  second.click("Album")
  push(first, [nose])
  expect text_of(second, ".unfinished") == "In progress: 1 press"
  second.click("Close")
  pick_puzzle(second, 3)
  push(second, ["Nose in row 2, column 2"])
  _ = add_as(second, `Ebb & "flow" <3 #1? 100% é`)
  remove_entry(second, "Harbor")
  push(first, [fin])
  expect first.count(css(".victory .earned")) == 3
  for tab in [first, second] {
    tab.reload()
    expect standings(tab) == [`Ebb & "flow" <3 #1? 100% é`, "par 1"]
  }

  expect not first.stored_keys(:local).any(key => key.starts_with("standing/"))

  // The same floors make a new entry, which has nothing of the old one's.
  _ = add_as(first, "Harbor")
  push(first, ["Undo"])
  expect standings(first)[..3] == ["Harbor", "par 2", `Ebb & "flow" <3 #1? 100% é`]
}

test "an entry's game that can't be saved is kept in the tab, and saved once there's room" {
  tab = open_with_harbor()
  choose(tab, "Harbor", "Play")
  tab.set_storage_full(true)
  push(tab, [nose, fin, "Undo"])
  expect tab.is_visible("This browser couldn't save your album game.")
  pick_puzzle(tab, 4)
  choose(tab, "Harbor", "Play")
  expect heading(tab) == "Harbor 1"
  tab.set_storage_full(false)
  pick_puzzle(tab, 4)
  expect not tab.is_visible("This browser couldn't save your album game.")
  expect standings(open_page()) == ["Harbor", "2 / par 2", "In progress: 1 press"]
}

test "a tab that couldn't save an entry's game doesn't erase what another has kept since" {
  failed = open_with_harbor()
  choose(failed, "Harbor", "Play")
  other = open_page()
  failed.set_storage_full(true)
  push(failed, [nose])
  failed.set_storage_full(false)
  push(other, [nose, fin])
  pick_puzzle(failed, 4)
  expect standings(open_page()) == ["Harbor", "2 / par 2"]
}

test "a damaged game loses neither its entry nor another's game" {
  tab = open_with_harbor()
  tab.click("Undo")
  _ = add_as(tab, "Row")
  choose(tab, "Harbor", "Play")
  push(tab, [fin])
  key = only_key(tab, "standing/")
  choose(tab, "Row", "Play")
  push(tab, [fin])
  tab.store(:local, key, `{"presses":[{`)
  expect standings(tab) == ["Row", "par 1", "In progress: 1 press", "Harbor", "par 2"]
}

test "Keep shaping makes a free-play pattern, and leaves the entry as it was" {
  tab = open_with_harbor()
  choose(tab, "Harbor", "Play")
  push(tab, [nose, fin])
  choose(tab, "Harbor", "Keep shaping")
  expect tab.texts(css(".eyebrow, .presses")) == ["Free play", "3"]
  expect tab.count(css(".target")) == 0 and tab.texts(css(".census li"))[2] == "1 bird"
  expect kinds(tab) == "cfff" + "bccc" + "cfff"
    and tab.is_visible(role(:img, "Row 3, column 4: fish"))
  tab.click("Undo")
  expect kinds(tab) == "ffff" + "cccc" + "ffff"
  pick_puzzle(tab, 4)
  tab.reload()
  push(tab, ["Puzzles", "Back to your pattern"])
  expect heading(tab) == "Your Own Pattern 2" and kinds(tab) == "ffff" + "cccc" + "ffff"

  choose(tab, "Harbor", "Print")
  expect attribute_of(tab, ".entry > svg", "aria-label")
    == "6 fish, 5 changelings, 1 bird, in Delft"
  expect text_of(tab, ".best") == "2 / par 2"
  saved = tab.downloads()[0].text()
  expect saved.contains(">Harbor<") and saved.contains("#2c56b0")
}

test "shaping an entry again keeps the last pattern, though that's only one press further on" {
  tab = open_with_harbor()
  choose(tab, "Harbor", "Keep shaping")
  push(tab, ["Nose in row 1, column 2"])
  choose(tab, "Harbor", "Keep shaping")
  expect heading(tab) == "Your Own Pattern 3"
  push(tab, ["Puzzles", "Back to your pattern"])
  expect heading(tab) == "Your Own Pattern 4"
}

test "Keep shaping leaves a pattern of its own, even with no new press" {
  tab = open_with_harbor()
  push(tab, ["Puzzles", "New school", css("#edge-row-1-1")])
  choose(tab, "Harbor", "Keep shaping")
  tab.click("Puzzles")
  expect tab.is_visible("Back to your pattern")
  push(tab, [css(".puzzle:nth-child(4)"), "Puzzles", "Back to your pattern", "Puzzles"])
  expect heading(tab) == "Your Own Pattern 3" and kinds(tab) == "cfff" + "bccc" + "cfff"
  expect not tab.is_visible("Back to your pattern")
}

test "an entry that's removed during its game can be won after a reload, and leaves nothing" {
  tab = open_with_harbor()
  choose(tab, "Harbor", "Play")
  push(tab, [nose])
  remove_entry(tab, "Harbor")
  tab.reload()
  expect tab.texts(css(".eyebrow, .title, .presses, .par"))
    == ["From your album", "Harbor", "1", "2"]
  push(tab, [fin])
  expect tab.count(css(".victory .earned")) == 3 and entry_names(tab).is_empty()
  expect not tab.stored_keys(:local).any(key => key.cut('/').0 is "album" | "standing")
}
