// Leaving a game, and coming back to it.
import random
import test_tabs { BrowserTab, css, open_blank_tab, wait }
import ../page_helpers {
  add_as, attribute_of, choose, heading, in_dialog, in_progress, kinds, open_page, open_puzzle,
  pick_puzzle, pin, pinned, press_in_rows, push, text_of, ways_back,
}

with test_tabs

test "two puzzles each keep their game, which the card and \"Next puzzle\" bring back" {
  tab = open_puzzle(2)
  push(tab, ["Nose in row 2, column 1"])
  pick_puzzle(tab, 3)
  push(tab, ["Nose in row 2, column 2"])
  expect in_progress(tab) == ["2. In progress: 1 press", "3. In progress: 1 press"]
  pick_puzzle(tab, 2)
  expect heading(tab) == "Crosscurrent 1" and kinds(tab) == "ffff" + "cccc" + "ffff"
  expect not tab.is_disabled("Undo")
  push(tab, ["Fin in row 3, column 2"])
  expect text_of(tab, ".verdict") == "Matched in 2 presses. It can't be done in fewer."
  expect tab.count(css(".victory .earned")) == 3

  tab.click("Next puzzle")
  expect heading(tab) == "Breakwater 1" and kinds(tab) == "fffff" + "fcccf" + "fffff"
  expect in_progress(tab) == ["3. In progress: 1 press"]
  tab.click("Puzzles")
  expect text_of(tab, ".puzzle:nth-child(2) .best") == "2 / par 2"
  tab.click(css(".puzzle:nth-child(2)"))
  expect heading(tab) == "Crosscurrent 0" and kinds(tab) == "f".repeat(12)
}

test "a game whose target is out of reach outlasts a reload, until it's undone" {
  tab = open_puzzle(3)
  push(tab, ["Beak in row 2, column 4"])
  pick_puzzle(tab, 4)
  tab.reload()
  pick_puzzle(tab, 3)
  expect heading(tab) == "Breakwater 1"
  expect text_of(tab, ".advice").starts_with("The target is out of reach")
  tab.click("Undo")
  expect heading(tab) == "Breakwater 0" and tab.count(css(".stuck")) == 0
  expect in_progress(tab).is_empty()
}

test "Undo after a win or a restart makes the game unfinished again" {
  ending = each("Restart", "Fin in row 3, column 2")
  tab = open_puzzle(2)
  push(tab, ["Nose in row 2, column 3", "Nose in row 2, column 1", ending])
  expect in_progress(tab).is_empty()
  tab.click("Undo")
  expect in_progress(tab) == ["2. In progress: 2 presses"]
  tab.click("Redo")
  expect in_progress(tab).is_empty()
}

test "a card that's in progress still has its stars and its best score" {
  tab = open_page()
  push(tab, ["Nose in row 1, column 1", "Restart", "Nose in row 2, column 1", "Puzzles"])
  expect tab.texts(css(".best, .unfinished")) == ["1 / par 1", "In progress: 1 press"]
  expect tab.count(css(".puzzle:first-child .earned")) == 3
}

test "picking the game that's on the floor keeps its Redo" {
  tab = open_puzzle(2)
  push(tab, ["Nose in row 2, column 1", "Nose in row 3, column 1", each("Undo", "Restart")])
  pick_puzzle(tab, 2)
  tab.click(if tab.is_disabled("Redo") { "Undo" } else { "Redo" })
  expect heading(tab) == "Crosscurrent 2"
}

test "a reload opens the game that was picked last, even if it was already on the floor" {
  first = open_puzzle(2)
  push(first, ["Nose in row 2, column 1", "Undo"])
  pin(first, 1, 1)
  _ = open_puzzle(3)
  pick_puzzle(first, 2)
  expect not first.is_disabled("Redo") and pinned(first) == ["Row 1, column 1"]
  first.reload()
  expect heading(first) == "Crosscurrent 0"
}

test "two tabs on different puzzles both keep their games" {
  (first, second) = (open_puzzle(2), open_puzzle(3))
  push(first, ["Nose in row 2, column 1"])
  push(second, ["Nose in row 2, column 2"])
  first.reload()
  expect heading(first) == "Breakwater 1"
  pick_puzzle(first, 2)
  expect heading(first) == "Crosscurrent 1" and kinds(first) == "ffff" + "cccc" + "ffff"
}

test "a tab that has fallen behind gets the kept game from its card" {
  (behind, ahead) = (open_puzzle(2), open_puzzle(2))
  push(behind, ["Nose in row 1, column 1"])
  push(ahead, ["Nose in row 2, column 1", "Nose in row 3, column 1"])
  expect in_progress(behind) == ["2. In progress: 2 presses"]
  pick_puzzle(behind, 2)
  expect heading(behind) == "Crosscurrent 2" and kinds(behind) == "ffff" + "cccc" + "cccc"
}

test "games are kept for as long as the page is open, even when nothing can be saved" {
  tab = open_puzzle(2)
  tab.set_storage_full(true)
  push(tab, ["Nose in row 2, column 1"])
  pick_puzzle(tab, 3)
  push(tab, ["Nose in row 2, column 2"])
  pick_puzzle(tab, 2)
  expect heading(tab) == "Crosscurrent 1"
  expect in_progress(tab) == ["2. In progress: 1 press", "3. In progress: 1 press"]
}

// All that tells one game from another.
data Seen { title: Text, target: Text, par: Text, kinds: Text, presses: Text }

fn seen(tab: BrowserTab) -> Seen {
  Seen {
    title: text_of(tab, ".title"),
    target: attribute_of(tab, ".target .mosaic", "aria-label"),
    par: text_of(tab, ".par"),
    kinds: kinds(tab),
    presses: text_of(tab, ".presses"),
  }
}

fn win_by_hints(tab: BrowserTab) {
  while not tab.is_disabled("Hint") {
    push(tab, ["Hint"])
    shape = attribute_of(tab, ".hint .glow", "d")
    tab.press_in(css(".bump[d=\"{shape}\"]"), "enter")
  }

  wait(3s)
}

test "each size of open sea keeps a puzzle, until a new one has its first press" {
  set_time_limit(2m)
  tab = open_page()
  push(tab, ["Puzzles", "The Reef"])
  press_in_rows(tab, [0, 1])
  reef = seen(tab)
  push(tab, ["Puzzles", "The Deep"])
  press_in_rows(tab, [0])
  deep = seen(tab)
  expect (reef.presses, deep.presses) == ("2", "1")
  pick_puzzle(tab, 1)
  tab.reload()
  expect ways_back(tab) == ["Back to The Reef", "Back to The Deep"]
  push(tab, ["Puzzles", "Back to The Reef"])
  expect seen(tab) == reef and ways_back(tab) == ["Back to The Deep"]
  push(tab, ["Puzzles", "Back to The Deep"])
  expect seen(tab) == deep and ways_back(tab) == ["Back to The Reef"]

  push(tab, ["Puzzles", "The Reef"])
  expect seen(tab).target != reef.target and heading(tab) == "The Reef 0"
  push(tab, ["Puzzles", "Back to The Reef"])
  expect seen(tab) == reef

  push(tab, ["Puzzles", "The Reef"])
  newest = seen(tab)
  press_in_rows(tab, [0])
  tab.click("Restart")
  expect ways_back(tab) == ["Back to The Deep"]
  pick_puzzle(tab, 1)
  push(tab, ["Puzzles", "Back to The Reef"])
  expect seen(tab) == newest and newest.target != reef.target and newest.presses == "0"
  push(tab, ["Puzzles", "Back to The Deep"])
  expect seen(tab) == deep
}

test "a win ends an open-sea puzzle's keeping, and Undo keeps it again" {
  is_undone = each(false, true)
  tab = open_page()
  push(tab, ["Puzzles", "The Shallows"])
  win_by_hints(tab)
  expect tab.count(css(".victory .earned")) == 3
  if is_undone { tab.click("Undo") }
  left = seen(tab)
  push(tab, if is_undone { ["Puzzles", "The Shallows"][..] } else { ["Next puzzle"][..] })
  expect heading(tab) == "The Shallows 0" and seen(tab).target != left.target
  expect ways_back(tab).size == if is_undone { 1 } else { 0 }
  if is_undone {
    push(tab, ["Puzzles", "Back to The Shallows"])
    expect seen(tab) == left
  }
}

test "the journey's last \"Next puzzle\" deals a new reef, and leaves the kept one" {
  tab = open_page()
  push(tab, ["Puzzles", "The Reef"])
  press_in_rows(tab, [0])
  reef = seen(tab)
  pick_puzzle(tab, 15)
  win_by_hints(tab)
  tab.click("Next puzzle")
  expect heading(tab) == "The Reef 0" and seen(tab).target != reef.target
  push(tab, ["Puzzles", "Back to The Reef"])
  expect seen(tab) == reef
}

test "a tab is offered the way back to its own open-sea puzzle, once another has played on" {
  behind = open_page()
  push(behind, ["Puzzles", "The Reef"])
  press_in_rows(behind, [0])
  ahead = open_page()
  press_in_rows(ahead, [1])
  expect ways_back(ahead).is_empty()
  push(behind, ["Puzzles", "Back to The Reef"])
  expect seen(behind) == seen(ahead) and heading(behind) == "The Reef 2"
}

const nose = `{"axis":"row","lane":1,"at":0}`
const fin = `{"axis":"column","lane":1,"at":0}`
const refused = `{"axis":"row","lane":9,"at":0}`

// A bookmark as the version before the shelf wrote it.
fn old_bookmark(chosen: Str, presses: [Str]) -> Text {
  `{"chosen":` + chosen + `,"presses":[` + presses.join(",") + `]}`
}

fn open_with(bookmark: Str) -> BrowserTab {
  tab = open_blank_tab()
  tab.store(:local, "bookmark", bookmark)
  tab.visit("/")
  tab.set_frame_rate(4)
  tab
}

test "an unfinished game that the last version saved is kept" {
  tab = open_with(old_bookmark(`{"journey":1}`, [nose]))
  pick_puzzle(tab, 4)
  if each(false, true) { tab.reload() }
  expect in_progress(tab) == ["2. In progress: 1 press"]
  pick_puzzle(tab, 2)
  expect heading(tab) == "Crosscurrent 1" and kinds(tab) == "ffff" + "cccc" + "ffff"
}

test "the last version's game is in progress at once, and its scores and pattern stay" {
  tab = open_with(old_bookmark(`{"journey":1}`, [nose]))
  tab.store(:local, "scores", `{"best":{"Crosscurrent":3}}`)
  tab.store(:local, "pattern", old_bookmark(`{"free_play":7}`, [`{"axis":"row","lane":1,"at":1}`]))
  tab.reload()
  expect in_progress(tab) == ["2. In progress: 1 press"]
  pick_puzzle(tab, 2)
  expect heading(tab) == "Crosscurrent 1"
  push(tab, ["Puzzles", "Back to your pattern", "Puzzles"])
  expect heading(tab) == "Your Own Pattern 1"
  expect tab.texts(css(".best, .unfinished")) == ["3 / par 2", "In progress: 1 press"]
}

test "all that the version before the album saved is still there" {
  tab = open_with(`{"chosen":{"journey":3},"presses":[],"knows_shelf":true}`)
  games = [old_bookmark(`{"journey":1}`, [nose]), old_bookmark(`{"open_sea":["reef",5]}`, [])]
  tab.store(:local, "shelf", `{"games":[` + games.join(",") + `]}`)
  tab.store(:local, "scores", `{"best":{"Crosscurrent":3}}`)
  tab.store(:local, "pattern", old_bookmark(`{"free_play":7}`, [`{"axis":"row","lane":1,"at":1}`]))
  tab.reload()
  expect heading(tab) == "Undertow 0"
  push(tab, ["Nose in row 1, column 1"])
  _ = add_as(tab, "Mine")
  choose(tab, "Mine", "Play")
  push(tab, ["Nose in row 1, column 1"])
  tab.reload()
  tab.click("Puzzles")
  expect tab.texts(css(".best, .unfinished, .ways-back button"))
    == ["3 / par 2", "In progress: 1 press", "In progress: 1 press", "Back to The Reef"]
  tab.click("Back to your pattern")
  expect heading(tab) == "Your Own Pattern 1"
}

test "games that were each saved with \"knows_shelf\" open, and only the bookmark's counts" {
  harbor = `{"shared":"puzzle.SGFyYm9y.00000-00000-00000.0000-0000-0000-0000.cFFF-Bccc-cFFF"}`
  press = `"presses":[{"axis":"row","lane":1,"at":1}]`
  tab = open_with(`{"chosen":{"journey":1},"presses":[` + nose + `],"knows_shelf":true}`)
  tab.store(
    :local,
    "shelf",
    `{"games":[{"chosen":{"journey":2},` + press + `,"knows_shelf":false}]}`,
  )
  tab.store(:local, "pattern", `{"chosen":{"free_play":7},` + press + `,"knows_shelf":true}`)
  tab.store(:local, "shared", `{"chosen":` + harbor + `,"presses":[],"knows_shelf":false}`)
  tab.reload()
  expect heading(tab) == "Crosscurrent 1" and in_progress(tab) == ["3. In progress: 1 press"]
  push(tab, ["Puzzles", "Back to your pattern"])
  expect heading(tab) == "Your Own Pattern 1"
  push(tab, ["Puzzles", "Back to Harbor"])
  expect heading(tab) == "Harbor 0"
  pick_puzzle(tab, 3)
  expect heading(tab) == "Breakwater 1"
  expect tab.stored(:local, "bookmark")
    == `{"chosen":{"journey":2},` + press + `,"knows_shelf":true}`
  expect tab.stored_keys(:local).sorted() == ["bookmark", "pattern", "shared", "shelf"]
}

test "the last version's game is judged by the presses that the rules take" {
  (presses, notes) = each(
    ([refused, nose][..], "2. In progress: 1 press"),
    ([refused][..], ""),
    ([nose, fin][..], ""),
  )
  tab = open_with(old_bookmark(`{"journey":1}`, presses))
  pick_puzzle(tab, 4)
  expect in_progress(tab).join("") == notes
}

const shallows = `{"open_sea":["shallows",999999999]}`

test "an open-sea puzzle that the last version saved is kept" {
  tab = open_with(old_bookmark(shallows, [`{"axis":"row","lane":0,"at":0}`]))
  left = seen(tab)
  expect ways_back(tab).is_empty()
  push(tab, ["Puzzles", "The Shallows", "Puzzles", "Back to The Shallows"])
  expect seen(tab) == left and left.kinds == "bcbc" + "ffff" + "ffff"
}

test "an open-sea puzzle that the last version had only dealt isn't kept" {
  tab = open_with(old_bookmark(shallows, [each("", refused)]))
  expect heading(tab) == "The Shallows 0"
  pick_puzzle(tab, 4)
  expect ways_back(tab).is_empty()
}

test "the last version's game doesn't come back once it's been restarted" {
  tab = open_with(old_bookmark(`{"journey":1}`, [nose]))
  tab.click("Restart")
  tab.reload()
  expect in_progress(tab).is_empty()
}

test "a press in a tab that still runs the last version is kept, even if this one slept through it" {
  tab = open_puzzle(2)
  push(tab, ["Nose in row 1, column 1", "Nose in row 3, column 1"])
  pick_puzzle(tab, 3)
  tab.store(:local, "bookmark", old_bookmark(`{"journey":1}`, [nose]), is_heard: each(true, false))
  push(tab, ["Nose in row 2, column 2"])
  expect in_progress(tab) == ["2. In progress: 1 press", "3. In progress: 1 press"]
}

test "a game that couldn't be saved is saved as it's left, if there's room by then" {
  tab = open_puzzle(2)
  tab.set_storage_full(true)
  push(tab, ["Nose in row 2, column 1"])
  tab.set_storage_full(false)
  pick_puzzle(tab, 3)
  tab.reload()
  expect in_progress(tab) == ["2. In progress: 1 press"]
}

test "a tab that couldn't save doesn't erase what another has kept since" {
  (failed, other) = (open_puzzle(2), open_puzzle(3))
  failed.set_storage_full(true)
  push(failed, ["Nose in row 2, column 1"])
  failed.set_storage_full(false)
  push(other, ["Nose in row 2, column 2"])
  push(failed, ["Undo"])
  pick_puzzle(failed, 3)
  expect in_progress(open_page()) == ["3. In progress: 1 press"]
}

test "a shelf that can't be read keeps nothing, and play goes on" {
  tab = open_page()
  tab.store(:local, "shelf", `{"games":[{"chosen":{"journey":99}}]}`)
  tab.reload()
  expect in_progress(tab).is_empty()
  push(tab, ["Nose in row 2, column 1"])
  tab.reload()
  expect in_progress(tab) == ["1. In progress: 1 press"]
}

test "scores that can't be read are lost together, and the kept games stay" {
  tab = open_puzzle(3)
  push(tab, ["Nose in row 2, column 2"])
  tab.store(:local, "scores", `{"best":{"First Flight":1,"Crosscurrent":3}`)
  tab.reload()
  expect in_dialog(tab, "Puzzles", ".best").is_empty()
  expect in_progress(tab) == ["3. In progress: 1 press"]
  push(tab, ["Fin in row 3, column 3"])
  tab.reload()
  tab.click("Puzzles")
  expect tab.texts(css(".record"))[..3] == ["par 1", "par 2", "2 / par 2"]
}

// The model goes by the ticket's words and what the tabs show, and calls none of the page's rules.
// It knows a journey puzzle or a size of open sea by its title, and free play has no place in it.
data Model { kept: Map<Text, Seen> = Map(), last: Seen? = none }

const journey_titles = ["First Flight", "Crosscurrent"]
const sizes = ["The Shallows", "The Reef"]

fn seen_if_puzzle(tab: BrowserTab) -> Seen? {
  if tab.is_visible("Free play") { none } else { seen(tab) }
}

fn is_match(game: Seen) -> Bool {
  game.target.words().list().map(word => word.first_bytes(1)).join("") == game.kinds
}

fn Model.hear_move(edit self, tab: BrowserTab) {
  @last = seen_if_puzzle(tab)
  game = @last else return
  if is_match(game) or (game.presses == "0" and journey_titles.has(game.title)) {
    _ = @kept.swap_remove(game.title)
  } else {
    @kept[game.title] = copy game
  }
}

type Step =
  | press
  | win
  | command(Literal)
  | card(Int)
  | deal(Int)
  | go_back(Int)
  | new_school
  | reload

const steps: List<Step> = [
  :press, :press, :press, :press, :win, :command("Undo"), :command("Undo"), :command("Redo"),
  :command("Restart"), :card(0), :card(1), :deal(0), :deal(1), :go_back(0), :go_back(1),
  :new_school, :reload,
]

fn Model.take_step(edit self, tab: BrowserTab, step: Step, row: Int) {
  before = seen_if_puzzle(tab)
  match step {
    :press => {
      press_in_rows(tab, [row])
      if before is not some(game) or not is_match(game) { @hear_move(tab) }
    }
    :win => if not tab.is_disabled("Hint") {
      win_by_hints(tab)
      @hear_move(tab)
    }
    :command(label) => if not tab.is_disabled(label) {
      tab.click(label)
      @hear_move(tab)
    }
    :card(place) => {
      pick_puzzle(tab, place + 1)
      match @kept.get(journey_titles[place]) {
        some(game) => expect seen(tab) == game
        none => expect heading(tab) == "{journey_titles[place]} 0" and kinds(tab) == "f".repeat(12)
      }

      @last = seen(tab)
    }
    :deal(size) => {
      push(tab, ["Puzzles", sizes[size]])
      expect heading(tab) == "{sizes[size]} 0"
      @last = seen(tab)
    }
    :go_back(size) => if @kept.get(sizes[size]) is some(game) and game != before {
      push(tab, ["Puzzles", "Back to {sizes[size]}"])
      expect seen(tab) == game
      @last = seen(tab)
    }
    :new_school => {
      push(tab, ["Puzzles", "New school"])
      @last = none
    }
    :reload => {
      tab.reload()
      expect seen_if_puzzle(tab) == @last
    }
  }
}

// What Puzzles should offer in a tab that shows `on_floor`.
fn Model.offers(self, on_floor: Seen?) -> List<Text> {
  var lines = List<Text>()
  for title in journey_titles {
    game = @kept.get(title) else continue
    lines.push(
      "In progress: {game.presses} {if game.presses == "1" { "press" } else { "presses" }}"
    )
  }

  for size in sizes {
    if @kept.get(size) is some(game) and game != on_floor { lines.push("Back to {size}") }
  }

  lines
}

test "two tabs that play at random agree with a plain model of what's kept" {
  set_time_limit(5m)
  tabs = [open_page(), open_page()]
  var model = Model { last: seen(tabs[0]) }, rng = random.new(each(0..3))
  for _ in 0..70 {
    tab = tabs[rng.below(2)]
    model.take_step(tab, steps[rng.below(steps.size)], rng.below(3))
    wait(3s)
    on_floor = seen_if_puzzle(tab)
    expect tab.is_visible("Next puzzle") == (on_floor is some(game) and is_match(game))
    expect in_dialog(tab, "Puzzles", ".unfinished, .ways-back button") == model.offers(on_floor)
  }
}
