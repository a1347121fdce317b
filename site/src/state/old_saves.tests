// What earlier versions of the page saved. Before there was a shelf, they kept just the last game.
import test_tabs { BrowserTab, css, open_blank_tab }
import ../page_helpers {
  add_as, choose, heading, in_progress, kinds, open_page, open_puzzle, pick_puzzle, push, seen,
  ways_back,
}

with test_tabs

const nose = `{"axis":"row","lane":1,"at":0}`
const fin = `{"axis":"column","lane":1,"at":0}`
const refused = `{"axis":"row","lane":9,"at":0}`

// A bookmark as the version before the shelf wrote it.
fn old_bookmark(chosen: Str, presses: [Str]) -> Text {
  `{"chosen":` + chosen + `,"presses":[` + presses.join(",") + `]}`
}

fn open_with(bookmark: Str) -> BrowserTab {
  tab = open_blank_tab()
  tab.store(:local, "bookmark", bookmark)
  tab.visit("/")
  tab.set_frame_rate(4)
  tab
}

test "an unfinished game from before the shelf is kept" {
  tab = open_with(old_bookmark(`{"journey":1}`, [nose]))
  pick_puzzle(tab, 4)
  if each(false, true) { tab.reload() }
  expect in_progress(tab) == ["2. In progress: 1 press"]
  pick_puzzle(tab, 2)
  expect heading(tab) == "Crosscurrent 1" and kinds(tab) == "ffff" + "cccc" + "ffff"
}

test "a game from before the shelf is in progress at once, and the scores and the pattern stay" {
  tab = open_with(old_bookmark(`{"journey":1}`, [nose]))
  tab.store(:local, "scores", `{"best":{"Crosscurrent":3}}`)
  tab.store(:local, "pattern", old_bookmark(`{"free_play":7}`, [`{"axis":"row","lane":1,"at":1}`]))
  tab.reload()
  expect in_progress(tab) == ["2. In progress: 1 press"]
  pick_puzzle(tab, 2)
  expect heading(tab) == "Crosscurrent 1"
  push(tab, ["Puzzles", "Back to your pattern", "Puzzles"])
  expect heading(tab) == "Your Own Pattern 1"
  expect tab.texts(css(".best, .unfinished")) == ["3 / par 2", "In progress: 1 press"]
}

test "all that the version before the album saved is still there" {
  tab = open_with(`{"chosen":{"journey":3},"presses":[],"knows_shelf":true}`)
  games = [old_bookmark(`{"journey":1}`, [nose]), old_bookmark(`{"open_sea":["reef",5]}`, [])]
  tab.store(:local, "shelf", `{"games":[` + games.join(",") + `]}`)
  tab.store(:local, "scores", `{"best":{"Crosscurrent":3}}`)
  tab.store(:local, "pattern", old_bookmark(`{"free_play":7}`, [`{"axis":"row","lane":1,"at":1}`]))
  tab.reload()
  expect heading(tab) == "Undertow 0"
  push(tab, ["Nose in row 1, column 1"])
  _ = add_as(tab, "Mine")
  choose(tab, "Mine", "Play")
  push(tab, ["Nose in row 1, column 1"])
  tab.reload()
  tab.click("Puzzles")
  expect tab.texts(css(".best, .unfinished, .ways-back button"))
    == ["3 / par 2", "In progress: 1 press", "In progress: 1 press", "Back to The Reef"]
  tab.click("Back to your pattern")
  expect heading(tab) == "Your Own Pattern 1"
}

test "games that were each saved with \"knows_shelf\" open, and only the bookmark's counts" {
  harbor = `{"shared":"puzzle.SGFyYm9y.00000-00000-00000.0000-0000-0000-0000.cFFF-Bccc-cFFF"}`
  press = `"presses":[{"axis":"row","lane":1,"at":1}]`
  tab = open_with(`{"chosen":{"journey":1},"presses":[` + nose + `],"knows_shelf":true}`)
  tab.store(
    :local,
    "shelf",
    `{"games":[{"chosen":{"journey":2},` + press + `,"knows_shelf":false}]}`,
  )
  tab.store(:local, "pattern", `{"chosen":{"free_play":7},` + press + `,"knows_shelf":true}`)
  tab.store(:local, "shared", `{"chosen":` + harbor + `,"presses":[],"knows_shelf":false}`)
  tab.reload()
  expect heading(tab) == "Crosscurrent 1" and in_progress(tab) == ["3. In progress: 1 press"]
  push(tab, ["Puzzles", "Back to your pattern"])
  expect heading(tab) == "Your Own Pattern 1"
  push(tab, ["Puzzles", "Back to Harbor"])
  expect heading(tab) == "Harbor 0"
  pick_puzzle(tab, 3)
  expect heading(tab) == "Breakwater 1"
  expect tab.stored(:local, "bookmark")
    == `{"chosen":{"journey":2},` + press + `,"knows_shelf":true}`
  expect tab.stored_keys(:local).sorted() == ["bookmark", "pattern", "shared", "shelf"]
}

test "a game from before the shelf is judged by the presses that the rules take" {
  (presses, notes) = each(
    ([refused, nose][..], "2. In progress: 1 press"),
    ([refused][..], ""),
    ([nose, fin][..], ""),
  )
  tab = open_with(old_bookmark(`{"journey":1}`, presses))
  pick_puzzle(tab, 4)
  expect in_progress(tab).join("") == notes
}

const shallows = `{"open_sea":["shallows",999999999]}`

test "an open-sea game from before the shelf is kept" {
  tab = open_with(old_bookmark(shallows, [`{"axis":"row","lane":0,"at":0}`]))
  left = seen(tab)
  expect ways_back(tab).is_empty()
  push(tab, ["Puzzles", "The Shallows", "Puzzles", "Back to The Shallows"])
  expect seen(tab) == left and left.kinds == "bcbc" + "ffff" + "ffff"
}

test "an open-sea puzzle that was only dealt before the shelf isn't kept" {
  tab = open_with(old_bookmark(shallows, [each("", refused)]))
  expect heading(tab) == "The Shallows 0"
  pick_puzzle(tab, 4)
  expect ways_back(tab).is_empty()
}

test "a game from before the shelf doesn't come back once it's been restarted" {
  tab = open_with(old_bookmark(`{"journey":1}`, [nose]))
  tab.click("Restart")
  tab.reload()
  expect in_progress(tab).is_empty()
}

test "a press in a tab from before the shelf is kept, even if this tab slept through it" {
  tab = open_puzzle(2)
  push(tab, ["Nose in row 1, column 1", "Nose in row 3, column 1"])
  pick_puzzle(tab, 3)
  tab.store(:local, "bookmark", old_bookmark(`{"journey":1}`, [nose]), is_heard: each(true, false))
  push(tab, ["Nose in row 2, column 2"])
  expect in_progress(tab) == ["2. In progress: 1 press", "3. In progress: 1 press"]
}

// rules/choice.tests has the same seed, but doesn't run as the JavaScript that players get.
test "a generated game that an earlier version saved resumes on the same puzzle" {
  tab = open_page()
  chosen = `{"open_sea":["shallows",999999999]}`
  presses = `[{"axis":"row","lane":0,"at":0},{"axis":"column","lane":1,"at":1}]`
  tab.store(:local, "bookmark", `{"chosen":` + chosen + `,"presses":` + presses + `}`)
  tab.reload()
  expect kinds(tab) == "bbbc" + "fcff" + "ffff"
  expect tab.attribute(css(".target .mosaic"), "aria-label")
    == "bird, bird, bird, changeling; bird, bird, bird, changeling; fish, bird, bird, bird"
}
