// Leaving a free-play pattern, and coming back to it.
import json
import random
import test_tabs { BrowserTab, css, wait }
import ../page_helpers { kinds, open_page, open_puzzle, pick_puzzle, press_in_rows, push, text_of }
import ../rules/bookmark { Bookmark }
import ../rules/choice { Choice }

with test_tabs

const way_back = "Back to your pattern"

fn position_of(tab: BrowserTab) -> (Text, Text) { (kinds(tab), text_of(tab, ".presses")) }

fn open_pattern(rows: [Int]) -> BrowserTab {
  tab = open_page()
  push(tab, ["Puzzles", "New school"])
  press_in_rows(tab, rows)
  tab
}

fn go_back(tab: BrowserTab) -> (Text, Text) {
  push(tab, ["Puzzles", way_back])
  position_of(tab)
}

test "a pattern can be had back after a puzzle has been opened" {
  tab = open_page()
  push(tab, ["Puzzles", "New school", css("#edge-row-1-1"), css("#edge-column-2-1")])
  made = kinds(tab)
  pick_puzzle(tab, 2)
  push(tab, ["Puzzles", "Back to your pattern"])
  expect kinds(tab) == made and text_of(tab, ".presses") == "2"
  tab.click("Undo")
  expect text_of(tab, ".presses") == "1"
}

test "Undo in a tab that has fallen behind doesn't erase the pattern in another" {
  first = open_page()
  push(first, ["Puzzles", "New school", css("#edge-row-1-1")])
  second = open_page()
  push(first, [css("#edge-column-2-1"), css("#edge-row-3-2")])
  made = kinds(first)
  second.click("Undo")
  first.reload()
  push(first, ["Puzzles", "Back to your pattern"])
  expect kinds(first) == made and text_of(first, ".presses") == "3"
}

// All that a player can do with a pattern, short of changing it or making another. An Undo in the
// tab that's behind does change it if that tab is the next to leave, which has its own test below.
type Detour = puzzle | open_sea | new_school | press | undo | restart | reload | go_back

fn take_detour(tab: BrowserTab, detour: Detour, pattern: (Text, Text)) {
  match detour {
    :puzzle => pick_puzzle(tab, 2)
    :open_sea => push(tab, ["Puzzles", "The Shallows"])
    :new_school => push(tab, ["Puzzles", "New school"])
    :press => if not tab.is_visible("Free play") { tab.press_in(css("#edge-row-1-1"), "enter") }
    :undo => if position_of(tab) != pattern { tab.press("z") }
    :restart => tab.press("r")
    :reload => tab.reload()
    :go_back => {
      tab.click("Puzzles")
      tab.click(if tab.is_visible(way_back) { way_back } else { "Close" })
    }
  }
}

test "whatever else is done in either of two tabs, a pattern is there on the next visit" {
  set_time_limit(3m)
  maker = open_page()
  push(maker, ["Puzzles", "New school", css("#edge-row-1-1"), css("#edge-column-2-1")])
  behind = open_page()
  push(maker, [css("#edge-row-3-2"), css("#edge-column-5-3")])
  pattern = position_of(maker)

  // Each detour comes first in each tab, and a few more follow at random.
  (first, side) = (each(0..8), each(0..2))
  tabs = [maker, behind]
  take_detour(tabs[side], Detour.all[first], pattern)
  var rng = random.new(2 * first + side)
  for _ in 0..4 {
    take_detour(tabs[rng.below(2)], Detour.all[rng.below(8)], pattern)
  }

  visit = open_page()
  if position_of(visit) != pattern { take_detour(visit, :go_back, pattern) }
  expect position_of(visit) == pattern
}

test "going back to one pattern keeps the other, and Undo in it doesn't disturb that" {
  tab = open_page()
  push(tab, ["Puzzles", "New school", css("#edge-row-1-1")])
  first = position_of(tab)
  push(tab, ["Puzzles", "New school"])
  push(tab, [css("#edge-column-2-1"), css("#edge-row-3-2"), css("#edge-row-0-2"), "Undo"])
  second = position_of(tab)
  for expected in [first, second, first] {
    push(tab, ["Puzzles", way_back])
    expect position_of(tab) == expected
  }
}

test "the way back is offered only for a pattern that isn't on the floor" {
  tab = open_puzzle(2)
  push(tab, ["Nose in row 2, column 1", "Puzzles", "New school", "Puzzles", "New school"])
  push(tab, [css("#edge-row-1-1"), css("#edge-column-2-1"), "Puzzles"])
  expect not tab.is_visible(way_back)
  push(tab, ["Close", "Restart", "Puzzles"])
  expect tab.is_visible(way_back)
  push(tab, [way_back, css("#edge-row-3-2"), "Puzzles"])
  expect not tab.is_visible(way_back)
}

test "of two patterns that one step leaves, the one on this tab's floor is kept" {
  (first, second) = (open_pattern([0, 1, 2, 3, 4]), open_pattern([2]))
  (five, one) = (kinds(first), kinds(second))
  if each(false, true) {
    first.click("Restart")
    first.reload()
  } else {
    pick_puzzle(first, 2)
  }

  expect go_back(first) == (five, "5") and position_of(second) == (one, "1")
}

test "a pattern of one press is kept when it's restarted" {
  tab = open_pattern([1])
  made = kinds(tab)
  tab.click("Restart")
  tab.reload()
  expect go_back(tab) == (made, "1")
}

test "a pattern comes back without the presses that were undone" {
  tab = open_pattern([0, 1])
  two = kinds(tab)
  press_in_rows(tab, [2])
  pick_puzzle(tab, 2)
  push(tab, ["Puzzles", way_back, "Undo"])
  pick_puzzle(tab, 2)
  tab.reload()
  expect go_back(tab) == (two, "2")
  tab.click("Undo")
  expect text_of(tab, ".presses") == "1"
}

test "an undone press doesn't come back from another tab that still had it" {
  tab = open_pattern([0, 1, 2])
  other = open_page()
  tab.click("Undo")
  two = kinds(tab)
  pick_puzzle(other, 2)
  pick_puzzle(tab, 2)
  expect go_back(tab) == (two, "2")
}

test "a tab that has only fallen behind doesn't erase the later presses" {
  first = open_pattern([0, 1])
  second = open_page()
  press_in_rows(first, [2, 3])
  four = kinds(first)
  if each(false, true) { pick_puzzle(first, 3) }
  pick_puzzle(second, 2)
  expect go_back(second) == (four, "4")
}

test "a tab that slept through another's presses and its leaving doesn't erase them" {
  tab = open_pattern([0, 1])
  two = tab.stored(:local, "bookmark") else panic("nothing is saved")
  three = two.replace(`}]`, `},{"axis":"row","lane":2,"at":1}]`)
  tab.store(:local, "pattern", three, is_heard: false)
  tab.store(:local, "bookmark", `{"chosen":{"journey":2}}`, is_heard: false)
  pick_puzzle(tab, 2)
  expect go_back(tab).1 == "3"
}

test "a pattern that's left while nothing can be saved is kept for as long as the page is open" {
  tab = open_pattern([0])
  tab.set_storage_full(true)
  press_in_rows(tab, [1, 2])
  made = position_of(tab)
  pick_puzzle(tab, 2)
  push(tab, ["Nose in row 2, column 1"])
  expect go_back(tab) == made
}

test "an Undo in a tab that has fallen behind decides what's kept, once that tab leaves" {
  first = open_pattern([0, 1])
  second = open_page()
  press_in_rows(first, [2, 3])
  second.click("Undo")
  one = kinds(second)
  pick_puzzle(second, 2)
  expect go_back(second) == (one, "1")
  pick_puzzle(first, 2)
  expect go_back(first).1 == "4"
}

// In the rest of this file, two tabs make, change and leave patterns at random, against a plain
// model of which is kept. It goes by README.md's rules, and calls none of the page's.

// Each press is known by its row. Only free play gets any.
data Position { chosen: Choice, rows: List<Int> = [] }

fn Position.has_all_of(self, other: Position) -> Bool {
  @chosen == other.chosen and @rows.starts_with(other.rows)
}

fn saved(tab: BrowserTab, key: Str) -> Position? {
  game = json.try_decode<Bookmark>(try tab.stored(:local, key)) else panic("it can't be read")
  Position { chosen: game.chosen, rows: game.presses.map(edge => edge.lane) }
}

// Undo and Redo move along a tab's timeline. `had` has each floor since its game was opened.
data Seat { timeline: List<Position>, at: Int, had: List<Position> }

fn seat_at(opened: Position) -> Seat {
  timeline =
    List.filled_by(opened.rows.size + 1, n => Position { ..opened, rows: opened.rows[..n] })
  Seat { timeline, at: opened.rows.size, had: timeline }
}

fn Seat.floor(self) -> Position { @timeline[@at] }

data Model { seats: List<Seat>, last: Position, kept: Position? = none }

// What's kept when this tab leaves its floor: that floor, unless it has fallen behind.
fn Model.furthest(self, seat: Seat) -> Position {
  if @last.has_all_of(seat.floor()) { return @last }
  if @kept is some(kept) and kept.has_all_of(seat.floor()) and not seat.had.has(kept) {
    return kept
  }

  seat.floor()
}

fn Model.hear(edit self, side: Int, take next: Seat, is_leaving: Bool) {
  (before, after) = (@seats[side].floor(), next.floor())
  if is_leaving and not before.rows.is_empty() and not after.has_all_of(before) {
    @kept = @furthest(@seats[side])
  } else if @last != before and not @last.rows.is_empty() and not after.has_all_of(@last) {
    // The other tab's pattern counts as left.
    @kept = @last
  }

  if after.chosen == before.chosen { next.had = @seats[side].had + next.timeline }
  @last = after
  @seats[side] = next
}

fn Model.move_to(edit self, side: Int, rows: [Int], is_leaving: Bool) {
  var next = @seats[side]
  moved = Position { ..next.floor(), rows }
  next.at += 1
  next.timeline = next.timeline[..next.at] + [moved]
  @hear(side, next, is_leaving)
}

type Step = press(Int) | undo | redo | restart | puzzle | new_school | go_back | reload

const steps: List<Step> = [
  :press(0), :press(0), :press(0), :press(1), :press(1), :undo, :undo, :undo, :redo, :restart,
  :puzzle, :new_school, :go_back, :go_back, :reload, :reload,
]

fn Model.take_step(edit self, tab: BrowserTab, side: Int, step: Step) {
  seat = copy @seats[side]
  rows = seat.floor().rows
  match step {
    :press(row) => if seat.floor().chosen is :free_play(_) {
      press_in_rows(tab, [row])
      @move_to(side, rows + [row], is_leaving: false)
    }
    :undo => if seat.at > 0 {
      tab.press("z")
      @hear(side, Seat { ..seat, at: seat.at - 1 }, is_leaving: false)
    }
    :redo => if seat.at + 1 < seat.timeline.size {
      tab.press("y")
      next = Seat { ..seat, at: seat.at + 1 }
      @hear(side, next, is_leaving: next.floor().rows.is_empty())
    }
    :restart => if not rows.is_empty() {
      tab.press("r")
      @move_to(side, [], is_leaving: true)
    }
    :puzzle => {
      pick_puzzle(tab, 2)
      @hear(side, seat_at(Position { chosen: :journey(1) }), is_leaving: true)
    }
    :new_school => {
      tab.click("Puzzles")
      tab.click("New school")
      @hear(side, seat_at(saved(tab, "bookmark") else panic("none was dealt")), is_leaving: true)
    }
    :go_back => if @kept is some(kept) and not seat.floor().has_all_of(kept) {
      tab.click("Puzzles")
      tab.click("Back to your pattern")
      @hear(side, seat_at(kept), is_leaving: true)
    }
    :reload => {
      tab.reload()
      @seats[side] = seat_at(@last)
    }
  }
}

test "whatever two tabs do in free play, the pattern that was left last is the one that's kept" {
  set_time_limit(5m)
  tabs = [open_page(), open_page()]
  first = Position { chosen: :journey(0) }
  var model = Model { seats: [seat_at(first), seat_at(first)], last: first }
  var rng = random.new(each(0..4)), side = 0
  model.take_step(tabs[side], side, :new_school)
  for _ in 0..120 {
    if rng.below(3) == 0 { side = 1 - side }
    tab = tabs[side]
    model.take_step(tab, side, steps[rng.below(steps.size)])
    wait(500ms)
    expect text_of(tab, ".presses") == "{model.seats[side].floor().rows.size}"
    expect saved(tab, "bookmark") == model.last and saved(tab, "pattern") == model.kept
  }
}
