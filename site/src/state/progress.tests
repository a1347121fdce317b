import random
import test_tabs { BrowserTab, css }
import ../page_helpers {
  heading, in_dialog, in_progress, kinds, open_page, open_puzzle, pick_puzzle, pin, pinned,
  press_in_rows, push, text_of,
}

with test_tabs

test "a reload resumes the game, and its presses can still be undone" {
  tab = open_puzzle(2)
  push(tab, ["Nose in row 2, column 1", "Nose in row 3, column 1", "Undo"])
  tab.reload()
  expect tab.texts(css(".title, .presses")) == ["Crosscurrent", "1"]
  expect kinds(tab) == "ffff" + "cccc" + "ffff"
  tab.click("Undo")
  expect kinds(tab) == "f".repeat(12)
}

test "a reload brings back what's on the screen, whichever command came last" {
  commands = each("Undo", "Undo Redo", "Restart", "Restart Undo", "Restart Undo Redo")
  tab = open_puzzle(2)
  push(tab, ["Nose in row 2, column 1", "Nose in row 3, column 1"])
  push(tab, commands.words().list())
  shown = (kinds(tab), text_of(tab, ".presses"))
  tab.reload()
  expect (kinds(tab), text_of(tab, ".presses")) == shown
}

test "a reload brings back the same generated puzzle" {
  tab = open_page()
  push(tab, ["Puzzles", "The Reef"])
  target = tab.attribute(css(".target .mosaic"), "aria-label")
  tab.reload()
  expect tab.attribute(css(".target .mosaic"), "aria-label") == target
}

test "the best score is kept, whichever tab made it and whatever came later" {
  (first, second) = (open_page(), open_page())
  push(first, ["Nose in row 1, column 3", "Nose in row 1, column 1", "Puzzles"])
  expect first.texts(css(".best")) == ["2 / par 1"] and first.count(css(".puzzle .earned")) == 2

  push(second, ["Nose in row 1, column 1", "Restart"])
  push(second, ["Nose in row 1, column 3", "Nose in row 1, column 1"])
  expect first.texts(css(".best")) == ["1 / par 1"] and first.count(css(".puzzle .earned")) == 3
}

test "a win scores on its own puzzle's card, and on no other" {
  tab = open_puzzle(2)
  push(tab, ["Nose in row 2, column 3", "Nose in row 2, column 1", "Fin in row 3, column 2"])
  pick_puzzle(tab, 1)
  push(tab, ["Nose in row 1, column 1"])

  // This one is left unfinished.
  pick_puzzle(tab, 3)
  push(tab, ["Nose in row 2, column 2"])
  tab.reload()
  tab.click("Puzzles")
  expect tab.texts(css(".best")) == ["1 / par 1", "3 / par 2"]
  expect [1, 2, 3].map(card => tab.count(css(".puzzle:nth-child({card}) .earned"))) == [3, 2, 0]
  expect tab.stored(:local, "scores") == `{"best":{"Crosscurrent":3,"First Flight":1}}`
}

test "two tabs that take turns on different puzzles keep their own games, and both scores" {
  (first, second) = (open_puzzle(2), open_puzzle(3))
  push(first, ["Nose in row 2, column 1"])
  push(second, ["Nose in row 2, column 2"])
  push(first, ["Fin in row 3, column 2"])
  push(second, ["Fin in row 3, column 3", "Puzzles"])
  expect kinds(first) == "fcff" + "cbcc" + "fcff"
  expect second.texts(css(".best")) == ["2 / par 2", "2 / par 2"]

  // There's one bookmark, which has the game that was played last.
  first.reload()
  expect kinds(first) == "ffcff" + "fcbcf" + "ffcff"
}

test "a bookmark for a puzzle that doesn't exist opens the first one" {
  tab = open_page()
  tab.store(:local, "bookmark", `{"chosen":{"journey":99},"presses":[]}`)
  tab.reload()
  expect text_of(tab, ".title") == "First Flight"
}

test "presses in a bookmark that the rules refuse are skipped" {
  tab = open_page()
  presses = `[{"axis":"row","lane":9,"at":0},{"axis":"row","lane":0,"at":0}]`
  tab.store(:local, "bookmark", `{"chosen":{"journey":1},"presses":` + presses + `}`)
  tab.reload()
  expect tab.texts(css(".title, .presses")) == ["Crosscurrent", "1"]
}

test "the game goes on when nothing can be saved" {
  tab = open_page()
  tab.set_storage_full(true)
  push(tab, ["Nose in row 1, column 1", "Next puzzle"])
  expect text_of(tab, ".title") == "Crosscurrent"
}

test "a pattern can be had back after a puzzle has been opened" {
  tab = open_page()
  push(tab, ["Puzzles", "New school", css("#edge-row-1-1"), css("#edge-column-2-1")])
  made = kinds(tab)
  pick_puzzle(tab, 2)
  push(tab, ["Puzzles", "Back to your pattern"])
  expect kinds(tab) == made and text_of(tab, ".presses") == "2"
  tab.click("Undo")
  expect text_of(tab, ".presses") == "1"
}

test "Undo in a tab that has fallen behind doesn't erase the pattern in another" {
  first = open_page()
  push(first, ["Puzzles", "New school", css("#edge-row-1-1")])
  second = open_page()
  push(first, [css("#edge-column-2-1"), css("#edge-row-3-2")])
  made = kinds(first)
  second.click("Undo")
  first.reload()
  push(first, ["Puzzles", "Back to your pattern"])
  expect kinds(first) == made and text_of(first, ".presses") == "3"
}

// All that a player can do with a pattern, short of changing it or making another. An Undo in the
// tab that's behind does change it if that tab is the next to leave, which has its own test below.
type Detour = puzzle | open_sea | new_school | press | undo | restart | reload | go_back

fn take_detour(tab: BrowserTab, detour: Detour, pattern: (Text, Text)) {
  match detour {
    :puzzle => pick_puzzle(tab, 2)
    :open_sea => push(tab, ["Puzzles", "The Shallows"])
    :new_school => push(tab, ["Puzzles", "New school"])
    :press => if not tab.is_visible("Free play") { tab.press_in(css("#edge-row-1-1"), "enter") }
    :undo => if position_of(tab) != pattern { tab.press("z") }
    :restart => tab.press("r")
    :reload => tab.reload()
    :go_back => {
      tab.click("Puzzles")
      tab.click(if tab.is_visible(way_back) { way_back } else { "Close" })
    }
  }
}

const way_back = "Back to your pattern"

fn position_of(tab: BrowserTab) -> (Text, Text) { (kinds(tab), text_of(tab, ".presses")) }

test "whatever else is done in either of two tabs, a pattern is there on the next visit" {
  set_time_limit(3m)
  maker = open_page()
  push(maker, ["Puzzles", "New school", css("#edge-row-1-1"), css("#edge-column-2-1")])
  behind = open_page()
  push(maker, [css("#edge-row-3-2"), css("#edge-column-5-3")])
  pattern = position_of(maker)

  // Each detour comes first in each tab, and a few more follow at random.
  (first, side) = (each(0..8), each(0..2))
  tabs = [maker, behind]
  take_detour(tabs[side], Detour.all[first], pattern)
  var rng = random.new(2 * first + side)
  for _ in 0..4 {
    take_detour(tabs[rng.below(2)], Detour.all[rng.below(8)], pattern)
  }

  visit = open_page()
  if position_of(visit) != pattern { take_detour(visit, :go_back, pattern) }
  expect position_of(visit) == pattern
}

test "going back to one pattern keeps the other, and Undo in it doesn't disturb that" {
  tab = open_page()
  push(tab, ["Puzzles", "New school", css("#edge-row-1-1")])
  first = position_of(tab)
  push(tab, ["Puzzles", "New school"])
  push(tab, [css("#edge-column-2-1"), css("#edge-row-3-2"), css("#edge-row-0-2"), "Undo"])
  second = position_of(tab)
  for expected in [first, second, first] {
    push(tab, ["Puzzles", way_back])
    expect position_of(tab) == expected
  }
}

test "the way back is offered only for a pattern that isn't on the floor" {
  tab = open_puzzle(2)
  push(tab, ["Nose in row 2, column 1", "Puzzles", "New school", "Puzzles", "New school"])
  push(tab, [css("#edge-row-1-1"), css("#edge-column-2-1"), "Puzzles"])
  expect not tab.is_visible(way_back)
  push(tab, ["Close", "Restart", "Puzzles"])
  expect tab.is_visible(way_back)
  push(tab, [way_back, css("#edge-row-3-2"), "Puzzles"])
  expect not tab.is_visible(way_back)
}

fn open_pattern(rows: [Int]) -> BrowserTab {
  tab = open_page()
  push(tab, ["Puzzles", "New school"])
  press_in_rows(tab, rows)
  tab
}

fn go_back(tab: BrowserTab) -> (Text, Text) {
  push(tab, ["Puzzles", way_back])
  position_of(tab)
}

test "of two patterns that one step leaves, the one on this tab's floor is kept" {
  (first, second) = (open_pattern([0, 1, 2, 3, 4]), open_pattern([2]))
  (five, one) = (kinds(first), kinds(second))
  if each(false, true) {
    first.click("Restart")
    first.reload()
  } else {
    pick_puzzle(first, 2)
  }

  expect go_back(first) == (five, "5") and position_of(second) == (one, "1")
}

test "a pattern of one press is kept when it's restarted" {
  tab = open_pattern([1])
  made = kinds(tab)
  tab.click("Restart")
  tab.reload()
  expect go_back(tab) == (made, "1")
}

test "a pattern comes back without the presses that were undone" {
  tab = open_pattern([0, 1])
  two = kinds(tab)
  press_in_rows(tab, [2])
  pick_puzzle(tab, 2)
  push(tab, ["Puzzles", way_back, "Undo"])
  pick_puzzle(tab, 2)
  tab.reload()
  expect go_back(tab) == (two, "2")
  tab.click("Undo")
  expect text_of(tab, ".presses") == "1"
}

test "an undone press doesn't come back from another tab that still had it" {
  tab = open_pattern([0, 1, 2])
  other = open_page()
  tab.click("Undo")
  two = kinds(tab)
  pick_puzzle(other, 2)
  pick_puzzle(tab, 2)
  expect go_back(tab) == (two, "2")
}

test "a tab that has only fallen behind doesn't erase the later presses" {
  first = open_pattern([0, 1])
  second = open_page()
  press_in_rows(first, [2, 3])
  four = kinds(first)
  if each(false, true) { pick_puzzle(first, 3) }
  pick_puzzle(second, 2)
  expect go_back(second) == (four, "4")
}

test "a tab that slept through another's presses and its leaving doesn't erase them" {
  tab = open_pattern([0, 1])
  two = tab.stored(:local, "bookmark") else panic("nothing is saved")
  three = two.replace(`}]`, `},{"axis":"row","lane":2,"at":1}]`)
  tab.store(:local, "pattern", three, is_heard: false)
  tab.store(:local, "bookmark", `{"chosen":{"journey":2}}`, is_heard: false)
  pick_puzzle(tab, 2)
  expect go_back(tab).1 == "3"
}

test "a pattern that's left while nothing can be saved is kept for as long as the page is open" {
  tab = open_pattern([0])
  tab.set_storage_full(true)
  press_in_rows(tab, [1, 2])
  made = position_of(tab)
  pick_puzzle(tab, 2)
  push(tab, ["Nose in row 2, column 1"])
  expect go_back(tab) == made
}

test "an Undo in a tab that has fallen behind decides what's kept, once that tab leaves" {
  first = open_pattern([0, 1])
  second = open_page()
  press_in_rows(first, [2, 3])
  second.click("Undo")
  one = kinds(second)
  pick_puzzle(second, 2)
  expect go_back(second) == (one, "1")
  pick_puzzle(first, 2)
  expect go_back(first).1 == "4"
}

test "a reload opens the game that was picked last, even if it was already on the floor" {
  first = open_puzzle(2)
  push(first, ["Nose in row 2, column 1", "Undo"])
  pin(first, 1, 1)
  _ = open_puzzle(3)
  pick_puzzle(first, 2)
  expect not first.is_disabled("Redo") and pinned(first) == ["Row 1, column 1"]
  first.reload()
  expect heading(first) == "Crosscurrent 0"
}

test "scores that can't be read are lost together, and the kept games stay" {
  tab = open_puzzle(3)
  push(tab, ["Nose in row 2, column 2"])
  tab.store(:local, "scores", `{"best":{"First Flight":1,"Crosscurrent":3}`)
  tab.reload()
  expect in_dialog(tab, "Puzzles", ".best").is_empty()
  expect in_progress(tab) == ["3. In progress: 1 press"]
  push(tab, ["Fin in row 3, column 3"])
  tab.reload()
  tab.click("Puzzles")
  expect tab.texts(css(".record"))[..3] == ["par 1", "par 2", "2 / par 2"]
}
