// Two tabs use the album and links at random, against a plain model. The model goes by README.md's
// rules and what the tabs show, and calls none of the page's rules.
import random
import test_tabs { BrowserTab, css, wait }
import ../page_helpers {
  add_as, attribute_of, calm_link, kinds, open_page, open_puzzle, pick_puzzle, push, target_kinds,
  text_of,
}

with test_tabs

// Every game here is on Crosscurrent's floor and has its name, so only their places tell them
// apart.
const title = "Crosscurrent"

data Design { presses: List<Literal>, colors: Literal, par: Int, target: Literal, picture: Literal }

const designs = [
  Design {
    presses: ["row-1-2", "row-1-0"],
    colors: "Delft",
    par: 1,
    target: "FFFF-cccc-FFFF",
    picture: "8 fish, 4 changelings, 0 birds, in Delft",
  },
  Design {
    presses: ["row-1-0", "column-1-0"],
    colors: "Dusk",
    par: 2,
    target: "FcFF-cBcc-FcFF",
    picture: "6 fish, 5 changelings, 1 bird, in Dusk",
  },
]

// An entry is known by the turn on which it was added, and a link by its design.
type Place = journey | entry(Int) | link(Int)

data Position { place: Place, kinds: Text = "f".repeat(12), presses: Int = 0 }

data Model {
  album: List<(Int, Int)> = [],  // Each entry's turn and design, newest first.
  kept: Map<Place, Position> = Map(),
  best: Map<Place, Int> = Map(),
  last: Position = Position { place: :journey },
}

fn position(tab: BrowserTab, place: Place) -> Position {
  Position {
    place,
    kinds: kinds(tab),
    presses: text_of(tab, ".presses").to_int() else panic("no count"),
  }
}

fn Model.hear_move(edit self, tab: BrowserTab, place: Place) {
  now = position(tab, place)
  @last = copy now
  @kept.retain((other, _) => other != place and not (other is :link(_) and place is :link(_)))
  if now.kinds == target_kinds(tab) {
    @best[place] = min(now.presses, @best.get(place) else now.presses)
  } else if now.presses > 0 or place is :link(_) {
    @kept[place] = now
  }
}

fn Model.press(edit self, tab: BrowserTab, place: Place, edge: Str) {
  before = position(tab, place)
  tab.press_in(css("#edge-{edge}"), "enter")
  if position(tab, place) != before { @hear_move(tab, place) }
}

fn Model.hear_opening(edit self, tab: BrowserTab, place: Place) {
  now = position(tab, place)
  expect now == (@kept.get(place) else Position { place })
  @last = now
}

type Step = press | stray | undo | restart | journey | add | play | follow | remove | reload

const steps = Step.all[..] + [Step.press, Step.press, Step.press, Step.press, Step.play, Step.add]

// Returns the place that the tab is on afterward.
fn Model.take_step(
  edit self,
  tab: BrowserTab,
  place: Place,
  step: Step,
  pick: Int,
  turn: Int,
) -> Place {
  before = position(tab, place)
  card = @album.find_where(listed => listed.1 == pick)
  match step {
    :press => @press(tab, place, if before.presses == 0 { "row-1-0" } else { "column-1-0" })
    :stray => @press(tab, place, "row-1-2")
    :undo | :restart => {
      label = if step == :undo { "Undo" } else { "Restart" }
      if tab.is_disabled(label) { return place }
      tab.click(label)
      @hear_move(tab, place)
    }
    :journey => {
      pick_puzzle(tab, 2)
      @hear_opening(tab, :journey)
      return :journey
    }
    :add => {
      if before.presses > 0 { _ = @take_step(tab, place, :restart, pick, turn) }
      for edge in designs[pick].presses { @press(tab, place, edge) }

      // A win may have cut the design short.
      if text_of(tab, ".presses") != "2" { return place }
      expect add_as(tab, title, colors: designs[pick].colors).starts_with("Added") == (card is none)
      if card is none { @album.insert(0, (turn, pick)) }
    }
    :play => if card is some(at) {
      push(tab, ["Album", css(".entry:nth-child({at + 1}) button", text: "Play")])
      @hear_opening(tab, :entry(@album[at].0))
      return :entry(@album[at].0)
    }
    :follow => {
      tab.visit(calm_link(title, designs[pick].target))
      @hear_opening(tab, :link(pick))
      return :link(pick)
    }
    :remove => if card is some(at) {
      push(tab, ["Album", css(".entry:nth-child({at + 1}) button", text: "Remove")])
      push(tab, [css(".confirm button", text: "Remove"), "Close"])
      _ = @album.remove(at)
    }
    :reload => {
      tab.reload()
      expect position(tab, @last.place) == @last
      return @last.place
    }
  }

  place
}

fn Model.card(self, place: Place, par: Int) -> List<Text> {
  var lines: List<Text> = [
    if @best.get(place) is some(best) { "{best} / par {par}" } else { "par {par}" },
  ]
  if @kept.get(place) is some(game) {
    lines.push("In progress: {game.presses.with_noun("press", "presses")}")
  }

  lines
}

fn Model.check(self, tab: BrowserTab, place: Place) {
  on_floor = position(tab, place)
  tab.click("Puzzles")
  expect tab.texts(css(".puzzle:nth-child(2) :is(.record, .unfinished)")) == @card(:journey, 2)
  expect tab.count(css(".shared button"))
    == @kept.count((other, game) => other is :link(_) and game != on_floor)
  push(tab, ["Close", "Album"])
  expect tab.texts(css(".entry h3")) == @album.map(_ => "{title}")
  for at, (turn, pick) in @album {
    entry = ".entry:nth-child({at + 1})"
    expect attribute_of(tab, "{entry} > svg", "aria-label") == designs[pick].picture
    expect tab.texts(css("{entry} :is(.record, .unfinished)"))
      == @card(:entry(turn), designs[pick].par)
  }

  tab.click("Close")
}

test "two tabs that use the album and links at random agree with a plain model" {
  set_time_limit(6m)
  tabs = [open_puzzle(2), open_page()]
  var places = [Place.journey, Place.journey]
  var model = Model {}, rng = random.new(each(0..2))
  for turn in 0..60 {
    side = rng.below(2)
    step = if turn < 2 { Step.add } else { steps[rng.below(steps.size)] }
    places[side] = model.take_step(tabs[side], places[side], step, rng.below(2), turn)
    wait(3s)
    if turn % 2 == 1 { model.check(tabs[1 - side], places[1 - side]) }
  }
}
