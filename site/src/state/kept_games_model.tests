// Two tabs play the journey and the open sea at random, against a plain model of what's kept. It
// goes by README.md's rules and what the tabs show, and calls none of the page's rules.
import random
import test_tabs { BrowserTab, wait }
import ../page_helpers {
  Seen, heading, in_dialog, kinds, open_page, pick_puzzle, press_in_rows, push, seen, win_by_hints,
}

with test_tabs

// A journey puzzle or a size of open sea is known by its title, and free play has no place here.
data Model { kept: Map<Text, Seen> = Map(), last: Seen? = none }

const journey_titles = ["First Flight", "Crosscurrent"]
const sizes = ["The Shallows", "The Reef"]

fn seen_if_puzzle(tab: BrowserTab) -> Seen? {
  if tab.is_visible("Free play") { none } else { seen(tab) }
}

fn is_match(game: Seen) -> Bool {
  game.target.words().list().map(word => word.first_bytes(1)).join("") == game.kinds
}

fn Model.hear_move(edit self, tab: BrowserTab) {
  @last = seen_if_puzzle(tab)
  game = @last else return
  if is_match(game) or (game.presses == "0" and journey_titles.has(game.title)) {
    _ = @kept.swap_remove(game.title)
  } else {
    @kept[game.title] = copy game
  }
}

type Step =
  | press
  | win
  | command(Literal)
  | card(Int)
  | deal(Int)
  | go_back(Int)
  | new_school
  | reload

const steps: List<Step> = [
  :press, :press, :press, :press, :win, :command("Undo"), :command("Undo"), :command("Redo"),
  :command("Restart"), :card(0), :card(1), :deal(0), :deal(1), :go_back(0), :go_back(1),
  :new_school, :reload,
]

fn Model.take_step(edit self, tab: BrowserTab, step: Step, row: Int) {
  before = seen_if_puzzle(tab)
  match step {
    :press => {
      press_in_rows(tab, [row])
      if before is not some(game) or not is_match(game) { @hear_move(tab) }
    }
    :win => if not tab.is_disabled("Hint") {
      win_by_hints(tab)
      @hear_move(tab)
    }
    :command(label) => if not tab.is_disabled(label) {
      tab.click(label)
      @hear_move(tab)
    }
    :card(place) => {
      pick_puzzle(tab, place + 1)
      match @kept.get(journey_titles[place]) {
        some(game) => expect seen(tab) == game
        none => expect heading(tab) == "{journey_titles[place]} 0" and kinds(tab) == "f".repeat(12)
      }

      @last = seen(tab)
    }
    :deal(size) => {
      push(tab, ["Puzzles", sizes[size]])
      expect heading(tab) == "{sizes[size]} 0"
      @last = seen(tab)
    }
    :go_back(size) => if @kept.get(sizes[size]) is some(game) and game != before {
      push(tab, ["Puzzles", "Back to {sizes[size]}"])
      expect seen(tab) == game
      @last = seen(tab)
    }
    :new_school => {
      push(tab, ["Puzzles", "New school"])
      @last = none
    }
    :reload => {
      tab.reload()
      expect seen_if_puzzle(tab) == @last
    }
  }
}

// What Puzzles should offer in a tab that shows `on_floor`.
fn Model.offers(self, on_floor: Seen?) -> List<Text> {
  var lines = List<Text>()
  for title in journey_titles {
    game = @kept.get(title) else continue
    lines.push(
      "In progress: {game.presses} {if game.presses == "1" { "press" } else { "presses" }}"
    )
  }

  for size in sizes {
    if @kept.get(size) is some(game) and game != on_floor { lines.push("Back to {size}") }
  }

  lines
}

test "two tabs that play at random agree with a plain model of what's kept" {
  set_time_limit(5m)
  tabs = [open_page(), open_page()]
  var model = Model { last: seen(tabs[0]) }, rng = random.new(each(0..3))
  for _ in 0..70 {
    tab = tabs[rng.below(2)]
    model.take_step(tab, steps[rng.below(steps.size)], rng.below(3))
    wait(3s)
    on_floor = seen_if_puzzle(tab)
    expect tab.is_visible("Next puzzle") == (on_floor is some(game) and is_match(game))
    expect in_dialog(tab, "Puzzles", ".unfinished, .ways-back button") == model.offers(on_floor)
  }
}
