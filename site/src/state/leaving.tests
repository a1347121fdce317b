// Two tabs make, change and leave patterns at random, against a plain model of which one is kept.
// The model goes by README.md's words, and calls none of the page's rules.
import json
import random
import test_tabs { BrowserTab, wait }
import ../page_helpers { open_page, pick_puzzle, press_in_rows, text_of }
import ../rules/bookmark { Bookmark }
import ../rules/choice { Choice }

with test_tabs

// Each press is known by its row. Only free play gets any.
data Position { chosen: Choice, rows: List<Int> = [] }

fn Position.has_all_of(self, other: Position) -> Bool {
  @chosen == other.chosen and @rows.starts_with(other.rows)
}

fn saved(tab: BrowserTab, key: Str) -> Position? {
  game = json.try_decode<Bookmark>(try tab.stored(:local, key)) else panic("it can't be read")
  Position { chosen: game.chosen, rows: game.presses.map(edge => edge.lane) }
}

// Undo and Redo move along a tab's timeline. `had` has each floor since its game was opened.
data Seat { timeline: List<Position>, at: Int, had: List<Position> }

fn seat_at(opened: Position) -> Seat {
  timeline =
    List.filled_by(opened.rows.size + 1, n => Position { ..opened, rows: opened.rows[..n] })
  Seat { timeline, at: opened.rows.size, had: timeline }
}

fn Seat.floor(self) -> Position { @timeline[@at] }

data Model { seats: List<Seat>, last: Position, kept: Position? = none }

// What's kept when this tab leaves its floor: that floor, unless it has fallen behind.
fn Model.furthest(self, seat: Seat) -> Position {
  if @last.has_all_of(seat.floor()) { return @last }
  if @kept is some(kept) and kept.has_all_of(seat.floor()) and not seat.had.has(kept) {
    return kept
  }

  seat.floor()
}

fn Model.hear(edit self, side: Int, take next: Seat, is_leaving: Bool) {
  (before, after) = (@seats[side].floor(), next.floor())
  if is_leaving and not before.rows.is_empty() and not after.has_all_of(before) {
    @kept = @furthest(@seats[side])
  } else if @last != before and not @last.rows.is_empty() and not after.has_all_of(@last) {
    // The other tab's pattern counts as left.
    @kept = @last
  }

  if after.chosen == before.chosen { next.had = @seats[side].had + next.timeline }
  @last = after
  @seats[side] = next
}

fn Model.move_to(edit self, side: Int, rows: [Int], is_leaving: Bool) {
  var next = @seats[side]
  moved = Position { ..next.floor(), rows }
  next.at += 1
  next.timeline = next.timeline[..next.at] + [moved]
  @hear(side, next, is_leaving)
}

type Step = press(Int) | undo | redo | restart | puzzle | new_school | go_back | reload

const steps: List<Step> = [
  :press(0), :press(0), :press(0), :press(1), :press(1), :undo, :undo, :undo, :redo, :restart,
  :puzzle, :new_school, :go_back, :go_back, :reload, :reload,
]

fn Model.take_step(edit self, tab: BrowserTab, side: Int, step: Step) {
  seat = copy @seats[side]
  rows = seat.floor().rows
  match step {
    :press(row) => if seat.floor().chosen is :free_play(_) {
      press_in_rows(tab, [row])
      @move_to(side, rows + [row], is_leaving: false)
    }
    :undo => if seat.at > 0 {
      tab.press("z")
      @hear(side, Seat { ..seat, at: seat.at - 1 }, is_leaving: false)
    }
    :redo => if seat.at + 1 < seat.timeline.size {
      tab.press("y")
      next = Seat { ..seat, at: seat.at + 1 }
      @hear(side, next, is_leaving: next.floor().rows.is_empty())
    }
    :restart => if not rows.is_empty() {
      tab.press("r")
      @move_to(side, [], is_leaving: true)
    }
    :puzzle => {
      pick_puzzle(tab, 2)
      @hear(side, seat_at(Position { chosen: :journey(1) }), is_leaving: true)
    }
    :new_school => {
      tab.click("Puzzles")
      tab.click("New school")
      @hear(side, seat_at(saved(tab, "bookmark") else panic("none was dealt")), is_leaving: true)
    }
    :go_back => if @kept is some(kept) and not seat.floor().has_all_of(kept) {
      tab.click("Puzzles")
      tab.click("Back to your pattern")
      @hear(side, seat_at(kept), is_leaving: true)
    }
    :reload => {
      tab.reload()
      @seats[side] = seat_at(@last)
    }
  }
}

test "whatever two tabs do in free play, the pattern that was left last is the one that's kept" {
  set_time_limit(5m)
  tabs = [open_page(), open_page()]
  first = Position { chosen: :journey(0) }
  var model = Model { seats: [seat_at(first), seat_at(first)], last: first }
  var rng = random.new(each(0..4)), side = 0
  model.take_step(tabs[side], side, :new_school)
  for _ in 0..120 {
    if rng.below(3) == 0 { side = 1 - side }
    tab = tabs[side]
    model.take_step(tab, side, steps[rng.below(steps.size)])
    wait(500ms)
    expect text_of(tab, ".presses") == "{model.seats[side].floor().rows.size}"
    expect saved(tab, "bookmark") == model.last and saved(tab, "pattern") == model.kept
  }
}
