import json
import random { Rng }
import test_tabs { BrowserTab, css }
import ../page_helpers {
  all_saved, click_creature, is_pin_on, kinds, open_page, pick_puzzle, pinned, text_of,
}

with test_tabs

// The model plays by the brief on a floor's picture, and calls none of the page's rules. A tile's
// middle is at an odd line and an odd place, with its four edges next to it.
type Picture = List<List<u8>>

const first_flight = [
  " ^ ^ ^ ^ ", "< < < < <", " v v v v ", "< < < < <", " v v v v ", "< < < < <", " v v v v ",
]

const crosscurrent = [
  " v v v v ", "< < < < <", " v v v v ", "< < < < <", " v v v v ", "< < < < <", " v v v v ",
]

data Position { picture: Picture, presses: Int = 0 }

// A creature's middle in the picture.
type Middle = (Int, Int)

fn Position.shape(self, middle: Middle) -> List<u8> {
  (x, y) = middle
  [@picture[y][x - 1], @picture[y][x + 1], @picture[y - 1][x], @picture[y + 1][x]]
}

fn Position.kinds(self) -> Text {
  var letters = ""
  for y in 1..7 by 2 {
    for x in 1..9 by 2 {
      around = @shape((x, y))
      letters.add(["f", "f", "c", "b", "b"][around.count(arrow => arrow is '>' | '^')])
    }
  }

  letters
}

fn is_inside(x: Int, y: Int) -> Bool { 0 <= x < 9 and 0 <= y < 7 }

// Returns none for a dent in the rim.
fn Position.pressed(self, from_x: Int, from_y: Int) -> Position? {
  (pushed, right, down): (u8, Int, Int) = match @picture[from_y][from_x] {
    '<' => ('>', 1, 0)
    '>' => ('<', -1, 0)
    'v' => ('^', 0, -1)
    else => ('v', 0, 1)
  }

  if not is_inside(from_x + right, from_y + down) { return none }
  var picture = @picture, x = from_x, y = from_y
  while is_inside(x, y) and picture[y][x] != pushed {
    picture[y][x] = pushed
    x += 2 * right
    y += 2 * down
  }

  Position { picture, presses: @presses + 1 }
}

// A bump's creature is on the side that its arrow points away from.
fn Position.owner(self, x: Int, y: Int) -> Middle? {
  middle = match @picture[y][x] {
    '<' => (x + 1, y)
    '>' => (x - 1, y)
    'v' => (x, y - 1)
    else => (x, y + 1)
  }

  if is_inside(middle.0, middle.1) { middle } else { none }
}

// A game's positions, from its start to where it stands.
type Line = List<Position>

data Model {
  number: Int,
  target: Text,
  line: Line,
  undone: List<Line> = [],
  done: List<Line> = [],
  left: Map<Int, Line> = Map(),  // What each puzzle that has been left will open on.
  is_pin_on: Bool = false,
  pins: List<Middle> = [],
  refusal: Text = "",
}

fn Model.new(number: Int) -> Model {
  (lines, target) = [(first_flight, "bbbbffffffff"), (crosscurrent, "fcffcbccfcff")][number - 1]
  Model { number, target, line: [Position { picture: lines.map(line => concat([line])) }] }
}

fn Model.now(self) -> Position { @line[@line.size - 1] }

fn Model.step_to(edit self, take line: Line) {
  @done.push(replace(edit @line, line))
  @undone.clear()
}

fn Model.resume(edit self) {
  @done = List.filled_by(@line.size - 1, last => @line[..=last].map(it => it))
  @undone.clear()
}

type EdgeNumber = Int where 0 <= it < 31
type PuzzleNumber = Int where 1 <= it <= 2

type Step =
  | press(EdgeNumber)
  | undo
  | redo
  | restart
  | reload
  | open(PuzzleNumber)
  | switch_pin
  | click(row: Int, column: Int)

// Every second place in the picture is an edge.
fn place_of(edge: EdgeNumber) -> (Int, Int) { ((2 * edge + 1) % 9, (2 * edge + 1) / 9) }

fn Model.toggle_pin(edit self, middle: Middle) {
  if @pins.has(middle) { @pins.retain(other => other != middle) } else { @pins.push(middle) }
  @refusal = ""
}

fn Model.press(edit self, x: Int, y: Int) {
  owner = @now().owner(x, y)
  if @is_pin_on {
    if owner is some(middle) { @toggle_pin(middle) }
    return
  }

  @refusal = ""
  next = @now().pressed(x, y) else return
  if @pins.any(middle => owner == middle) {
    @refusal = "That creature is pinned."
  } else if @pins.any(middle => next.shape(middle) != @now().shape(middle)) {
    @refusal = "That push would reshape"
  } else if @now().kinds() != @target {
    @step_to(@line + [next])
  }
}

fn Model.pinned(self) -> List<Text> {
  @pins.map(((x, y)) => "Row {y / 2 + 1}, column {x / 2 + 1}").sorted()
}

fn Model.apply(edit self, step: Step) {
  before = copy @now()
  is_won = @now().kinds() == @target
  match step {
    :press(edge) => {
      (x, y) = place_of(edge)
      @press(x, y)
    }
    :undo => if @done.pop() is some(line) { @undone.push(replace(edit @line, line)) }
    :redo => if @undone.pop() is some(line) { @done.push(replace(edit @line, line)) }
    :restart => if @line.size > 1 { @step_to(@line[..1]) }
    :reload => {
      self = Model { ..self, is_pin_on: false, pins: [], refusal: "" }
      @resume()
    }
    :switch_pin => @is_pin_on = not @is_pin_on
    :click(row, column) => if @is_pin_on { @toggle_pin((2 * column - 1, 2 * row - 1)) }
    :open(number) => if is_won or number != @number {
      var left = @left
      left[@number] = if is_won { Model(@number).line } else { @line }
      self = Model { ..Model(number), left }
      if @left.get(number) is some(line) { @line = line }
      @resume()
    }
  }

  after = copy @now()
  if step is :undo | :redo | :restart and after != before {
    @pins.retain(middle => after.shape(middle) == before.shape(middle))
    @refusal = ""
  }
}

fn perform(tab: BrowserTab, step: Step) {
  match step {
    :press(edge) => {
      (x, y) = place_of(edge)
      id = if y % 2 == 1 { "row-{y / 2}-{x / 2}" } else { "column-{x / 2}-{3 - y / 2}" }

      // Only the keyboard can press an edge that's still on its way, or try to pin a dent.
      button = css("#edge-{id}")
      takes_no_click = tab.count(css("#edge-{id}:is(.moving, .idle)")) > 0
      if takes_no_click { tab.press_in(button, "enter") } else { tab.click(button) }
    }
    :undo => tab.press("z")
    :redo => tab.press("y")
    :restart => tab.press("r")
    :reload => tab.reload()
    :open(number) => pick_puzzle(tab, number)
    :switch_pin => tab.press("p")
    :click(row, column) => click_creature(tab, row, column)
  }
}

fn draw_step(edit rng: Rng) -> Step {
  match rng.below(16) {
    0..=2 => :undo
    3..=5 => :redo
    6 => :restart
    7 => :reload
    8 => :open(1 + rng.below(2))
    else => :press(rng.below(31))
  }
}

// A page is slow to open, so this takes a few long walks in place of many short ones.
test "the page and its bookmark agree with a plain model after every step" {
  set_time_limit(3m)
  tab = open_page()
  var model = Model(1), rng = random.new(each(0..3))
  for _ in 0..120 {
    step = draw_step(edit rng)
    perform(tab, step)
    model.apply(step)
    expect kinds(tab) == model.now().kinds()
    expect text_of(tab, ".presses") == "{model.now().presses}"
    expect tab.is_disabled("Undo") == model.done.is_empty()
    expect tab.is_disabled("Redo") == model.undone.is_empty()

    saved = json.decode<Bookmark>(tab.stored(:local, "bookmark") else "\{}")
    expect saved.chosen == :journey(model.number - 1) and saved.presses.size == model.now().presses
  }
}

// This leaves a game less often than `draw_step` does, so that pins have time to get in the way.
fn draw_step_with_pins(edit rng: Rng, is_on: Bool) -> Step {
  match rng.below(16) {
    0..=2 => :switch_pin
    3..=4 if is_on => :switch_pin
    5..=8 if is_on => :click(1 + rng.below(3), 1 + rng.below(4))
    9..=10 => :undo
    11..=14 => draw_step(edit rng)
    else => :press(rng.below(31))
  }
}

test "the page agrees with the plain model as creatures are pinned and unpinned" {
  set_time_limit(5m)
  tab = open_page()
  var model = Model(1), rng = random.new(each(0..3)), refusals = 0, dropped = 0
  for _ in 0..150 {
    step = draw_step_with_pins(edit rng, model.is_pin_on)
    (earlier, saved) = (copy model, all_saved(tab))
    perform(tab, step)
    model.apply(step)
    expect kinds(tab) == model.now().kinds()
    expect text_of(tab, ".presses") == "{model.now().presses}"
    expect tab.is_disabled("Undo") == model.done.is_empty()
    expect tab.is_disabled("Redo") == model.undone.is_empty()
    expect pinned(tab) == model.pinned() and is_pin_on(tab) == model.is_pin_on

    said = tab.texts(css(".refusal")).join("")
    expect said.starts_with(model.refusal) and said.is_empty() == model.refusal.is_empty()
    if step is :press(_) | :switch_pin | :click(_, _) and model.line == earlier.line {
      expect all_saved(tab) == saved
    }

    if step is :press(_) and not earlier.is_pin_on and not said.is_empty() { refusals += 1 }
    if step is :undo | :redo | :restart and model.pins != earlier.pins { dropped += 1 }
  }

  expect refusals >= 5 and dropped >= 1
}
