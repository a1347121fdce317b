import codec
import test_tabs { css, role, wait }
import ../page_helpers {
  add_as, all_saved, calm_link, choose, entry_names, heading, kinds, open_page, open_puzzle,
  pick_puzzle, push, target_kinds, text_of, ways_back,
}

with test_tabs

const ebb_name = `Ebb & "flow" <3 #1? 100% é`

const ebb = "/#puzzle.{codec.base64_url(ebb_name)}.000000-000010-000000"
  + ".0000-0000-0000-0000-0000.FFFFF-FcccF-FFFFF"

const harbor = calm_link("Harbor", "cFFF-Bccc-cFFF")
const refusal = "This link doesn't hold a puzzle."

test "Copy link copies an entry's link and shows it, and it holds no presses" {
  tab = open_puzzle(3)
  if each(false, true) { push(tab, ["Nose in row 2, column 4"]) }
  push(tab, ["Nose in row 2, column 2"])
  _ = add_as(tab, ebb_name)
  choose(tab, ebb_name, "Copy link")
  copied = tab.copied() else panic("nothing was copied")
  expect copied.starts_with("http") and copied.ends_with(ebb) and copied.split('/').list().size == 4
  expect tab.value(css(".address")) == copied and text_of(tab, ".copied") == "Copied."
}

test "a link opens its puzzle, and resumes it until it's won" {
  tab = open_page(ebb)
  expect tab.texts(css(".eyebrow, .title, .par")) == ["Shared puzzle", ebb_name, "1"]
  expect kinds(tab) == "f".repeat(15) and target_kinds(tab) == "fffff" + "fcccf" + "fffff"
  push(tab, ["Beak in row 2, column 4"])
  expect text_of(tab, ".advice").starts_with("The target is out of reach")
  pick_puzzle(tab, 4)
  tab.reload()
  expect heading(tab) == "Undertow 0" and ways_back(tab) == ["Back to {ebb_name}"]

  tab.visit(ebb)
  expect heading(tab) == "{ebb_name} 1" and ways_back(tab).is_empty()
  push(tab, ["Undo", "Nose in row 2, column 2"])
  expect tab.count(css(".victory .earned")) == 3
  tab.click("Next puzzle")
  expect tab.is_visible(role(:dialog, "Puzzles")) and tab.count(css(".best")) == 0
  tab.click(css(".puzzle:first-child"))
  expect ways_back(tab).is_empty() and heading(open_page(ebb)) == "{ebb_name} 0"
  expect entry_names(tab).is_empty()
}

test "a link that's followed as the page loads takes no presses from the last game" {
  push(open_puzzle(2), ["Nose in row 1, column 2"])
  tab = open_page(harbor)
  expect heading(tab) == "Harbor 0" and tab.address() == "/"
  push(tab, ["Nose in row 2, column 3", "Nose in row 2, column 1"])
  expect heading(open_page(harbor)) == "Harbor 2"
  tab.reload()
  expect heading(tab) == "Harbor 2"
}

test "one shared puzzle is kept, even at 0 presses, until another has its first press" {
  tab = open_page(harbor)
  pick_puzzle(tab, 1)
  expect ways_back(tab).is_empty()
  tab.visit(harbor)
  push(tab, ["Nose in row 2, column 1", "Restart"])

  // This one differs only in its name.
  tab.visit(calm_link("Haven", "cFFF-Bccc-cFFF"))
  push(tab, ["Puzzles", "Back to Harbor"])
  expect heading(tab) == "Harbor 0"
  tab.visit(ebb)
  push(tab, ["Beak in row 2, column 4"])
  pick_puzzle(tab, 1)
  push(tab, ["Puzzles", "Back to {ebb_name}"])
  expect heading(tab) == "{ebb_name} 1"
}

test "a link that holds no puzzle says so, opens the last game and saves nothing" {
  address = each(
    ebb.first_bytes(ebb.size - 1),
    calm_link("Lone", "FFFF-FBFF-FFFF"),
    calm_link("Fish", "FFFF-FFFF-FFFF"),
    "/#puz",
    "/#%E0%A4%A",
  )
  first = open_puzzle(2)
  push(first, ["Nose in row 2, column 1"])
  saved = all_saved(first)
  first.visit(address)
  for tab in [first, open_page(address)] {
    expect tab.texts(css(".alert")) == [refusal]
    expect heading(tab) == "Crosscurrent 1" and kinds(tab) == "ffff" + "cccc" + "ffff"
    expect all_saved(tab) == saved
  }
}

test "the refusal stays until the player goes on" {
  tab = open_page("/#puz")
  wait(1m)
  expect tab.is_visible(refusal) and all_saved(tab).is_empty()
  push(tab, ["Nose in row 2, column 1", "Undo"])
  expect not tab.is_visible(refusal)
  tab.visit("/#puz")
  expect tab.is_visible(refusal)
  tab.visit(harbor)
  expect not tab.is_visible(refusal)
}

test "a link that's named for a journey puzzle changes no score and no kept game" {
  tab = open_puzzle(2)
  push(tab, ["Nose in row 1, column 1"])
  shelf = tab.stored(:local, "shelf")
  tab.visit(calm_link("Crosscurrent", "FcFF-cBcc-FcFF"))
  push(tab, ["Nose in row 2, column 1", "Fin in row 3, column 2", "Next puzzle"])
  expect tab.texts(css(".best, .unfinished")) == ["In progress: 1 press"]
  expect tab.stored(:local, "shelf") == shelf and tab.stored(:local, "scores") is none
}

test "a pattern that a link takes off the floor is kept" {
  tab = open_page()
  push(tab, ["Puzzles", "New school", css("#edge-row-1-1"), "Save"])
  tab.visit(harbor)
  push(tab, ["Puzzles", "Back to your pattern"])
  expect heading(tab) == "Your Own Pattern 1"
}

test "a shared puzzle that couldn't be saved is kept in the tab, and saved once there's room" {
  tab = open_page(harbor)
  tab.set_storage_full(true)
  push(tab, ["Nose in row 2, column 1"])
  pick_puzzle(tab, 3)
  expect ways_back(tab) == ["Back to Harbor"]
  tab.set_storage_full(false)
  pick_puzzle(tab, 4)
  expect heading(open_page(harbor)) == "Harbor 1"
}

test "the widest name fits a phone" {
  tab = open_page(calm_link("W".repeat(40), "cFFF-Bccc-cFFF"))
  tab.resize(360, 740)
  push(tab, ["Nose in row 2, column 1"])
  expect not tab.overflows_horizontally(css("html"))
  pick_puzzle(tab, 1)
  tab.click("Puzzles")
  expect not tab.overflows_horizontally(css("dialog, .shared button"))
  expect tab.is_visible("Back to {"W".repeat(40)}")
}
