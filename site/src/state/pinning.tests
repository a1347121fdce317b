import test_tabs { BrowserTab, css, open_tab, wait }
import ../page_helpers {
  add_as, all_saved, calm_link, choose, click_creature, heading, is_pin_on, kinds, open_page,
  open_puzzle, open_with_harbor, pick_puzzle, pin, pinned, push, text_of,
}

with test_tabs

test "Pin shows whether it's on, and holding P switches it once" {
  tab = open_page()
  expect tab.attribute("Pin", "aria-pressed") == "false"
  expect tab.attribute("Hint", "aria-pressed") is none
  tab.key_down("p")
  tab.key_repeat("p")
  tab.key_up("p")
  expect is_pin_on(tab)
  tab.click("Pin")
  click_creature(tab, 1, 1)
  expect not is_pin_on(tab) and pinned(tab) == []
}

test "while Pin is on, a click on a bump pins its creature and presses nothing" {
  tab = open_puzzle(2)
  saved = all_saved(tab)
  push(tab, ["Pin", "Nose in row 2, column 1"])
  expect pinned(tab) == ["Row 2, column 1"] and heading(tab) == "Crosscurrent 0"
  expect tab.is_disabled("Undo") and all_saved(tab) == saved
  push(tab, ["Pin", "Nose in row 2, column 3"])
  expect kinds(tab) == "ffff" + "ffcc" + "ffff" and heading(tab) == "Crosscurrent 1"
}

test "a bump tells a screen reader what it would do, and has no forecast while Pin is on" {
  tab = open_puzzle(2)
  nose = "Nose in row 2, column 1"
  tab.focus(nose)
  expect tab.count(css(".forecast")) == 1 and tab.attribute(nose, "aria-pressed") is none
  tab.press("p")
  expect tab.count(css(".forecast")) == 0 and tab.attribute(nose, "aria-pressed") == "false"
  expect tab.attribute(nose, "aria-description") == "Pins its creature"
  tab.press("space")
  expect tab.attribute(nose, "aria-pressed") == "true"
  expect tab.attribute(nose, "aria-description") == "Its creature is pinned"
}

test "Enter on a beak pins the creature to its left, and on a dent in the rim pins none" {
  tab = open_puzzle(2)
  push(tab, ["Nose in row 2, column 1", "Pin"])
  tab.press_in(css("#edge-row-1-0"), "enter")
  expect pinned(tab) == []
  tab.press_in(css("#edge-row-1-2"), "enter")
  expect pinned(tab) == ["Row 2, column 2"] and heading(tab) == "Crosscurrent 1"
}

test "a reload or another game clears the pins and turns Pin off" {
  tab = open_puzzle(2)
  push(tab, ["Nose in row 2, column 1", "Pin"])
  click_creature(tab, 2, 2)
  expect pinned(tab) == ["Row 2, column 2"]
  tab.reload()
  expect heading(tab) == "Crosscurrent 1" and pinned(tab) == [] and not is_pin_on(tab)

  pin(tab, 2, 2)
  expect pinned(tab) == ["Row 2, column 2"]
  tab.click("Pin")
  pick_puzzle(tab, 4)
  expect heading(tab) == "Undertow 0" and pinned(tab) == [] and not is_pin_on(tab)
  pick_puzzle(tab, 2)
  expect heading(tab) == "Crosscurrent 1" and pinned(tab) == []
}

test "an entry or a link takes pins, and opens with none" {
  set_time_limit(2m)
  tab = open_with_harbor()
  for way in ["Play", "Keep shaping", "link"] {
    tab.click("Pin")
    click_creature(tab, 1, 4)
    expect pinned(tab) == ["Row 1, column 4"]
    if way == "link" {
      tab.visit(calm_link("Harbor", "cFFF-Bccc-cFFF"))
    } else {
      choose(tab, "Harbor", way)
    }

    expect pinned(tab) == [] and not is_pin_on(tab)
  }
}

test "opening the very game that's on the floor keeps its pins, by its card or its link" {
  tab = open_puzzle(2)
  pin(tab, 1, 4)
  pick_puzzle(tab, 2)
  expect pinned(tab) == ["Row 1, column 4"]

  harbor = calm_link("Harbor", "cFFF-Bccc-cFFF")
  tab.visit(harbor)
  push(tab, ["Nose in row 2, column 3"])
  pin(tab, 2, 3)
  tab.visit(harbor)
  expect pinned(tab) == ["Row 2, column 3"] and heading(tab) == "Harbor 1"
}

test "the keyboard alone pins and unpins in free play, and the pin shows on a phone" {
  set_time_limit(2m)
  tab = open_page()
  tab.resize(360, 740)
  push(tab, ["Puzzles", "New school"])
  tab.press("p")
  tab.focus(css(`.bump[tabindex="0"]`))
  for key in ["right", "down", "down", "enter"] { tab.press(key) }
  label = tab.attribute(css(".bump:focus"), "aria-label") else panic("no label")
  expect pinned(tab).map(place => place.lower_ascii()) == [label.cut_text(" in ").1 else ""]
  expect text_of(tab, ".presses") == "0"

  drawn = tab.bounding_box(css(".pin"))
  expect drawn.width >= 8.0 and drawn.overlaps(tab.bounding_box(css(".board")))
  for part in ["html", ".tools", ".tools button"] {
    expect not tab.overflows_horizontally(css(part))
  }

  tab.press("enter")
  expect pinned(tab) == [] and text_of(tab, ".presses") == "0"
}

// With Pin off, the first two of these points press a bump of the creature next door.
test "a click or a tap pins the creature that's drawn there, even beside another's bump" {
  set_time_limit(2m)
  is_touch = each(false, true)
  tab = open_puzzle(2)
  spots = [
    (74.0, 150.0, "Row 2, column 1"),
    (180.0, 223.0, "Row 3, column 2"),
    (335.0, 150.0, "Row 2, column 4"),
    (432.0, 54.0, "Row 1, column 4"),   // This is beside a dent in the rim.
    (138.0, 134.0, "Row 2, column 2"),  // This is where the pin goes.
  ]
  tab.click("Pin")
  for (x, y, place) in spots {
    for is_pinned in [true, false] {
      if is_touch {
        tab.finger_down(css(".board"), x, y)
        tab.finger_up()
      } else {
        tab.point_at(css(".board"), x, y)
        tab.pointer_down()
        tab.pointer_up()
      }

      wait(1s)
      expect pinned(tab).join("") == if is_pinned { place } else { "" }
    }
  }

  expect heading(tab) == "Crosscurrent 0"
}

test "a double click pins once, on a body or on a bump" {
  set_time_limit(2m)
  tab = open_puzzle(2)
  tab.click("Pin")
  tab.point_at(css(".board"), each(160.0, 100.0), 150.0)
  tab.double_click(css(".board"))
  expect pinned(tab) == ["Row 2, column 2"]
}

const own_bump = "That creature is pinned."
const to_win = ["Nose in row 2, column 1", "Fin in row 3, column 2"]

fn advice_in(tab: BrowserTab) -> List<Text> { tab.texts(css(".advice")) }

fn expect_perfect_win(tab: BrowserTab) {
  expect text_of(tab, ".verdict") == "Matched in 2 presses. It can't be done in fewer."
  expect tab.count(css(".victory .earned")) == 3
}

test "a pinned creature's bumps do nothing but say so, until it's unpinned" {
  tab = open_puzzle(2)
  note = advice_in(tab)
  saved = all_saved(tab)
  pin(tab, 2, 1)
  for bump in ["Nose in row 2, column 1", "Fin in row 2, column 1"] {
    push(tab, [bump])
    expect advice_in(tab) == [own_bump] and kinds(tab) == "f".repeat(12)
    expect heading(tab) == "Crosscurrent 0" and tab.is_disabled("Undo") and all_saved(tab) == saved
  }

  pin(tab, 2, 1)
  expect advice_in(tab) == note
  push(tab, to_win)
  expect_perfect_win(tab)
}

test "a push that would reach a pinned creature from elsewhere is refused whole, and not forecast" {
  tab = open_puzzle(2)
  pin(tab, 2, 3)

  // The last of these would leave it a fish, but of another shape.
  bump = each("Nose in row 2, column 1", "Fin in row 3, column 3", "Nose in row 2, column 4")
  tab.hover(bump)
  expect tab.count(css(".forecast")) == 0
  push(tab, [bump])
  expect advice_in(tab) == ["That push would reshape the pinned creature in row 2, column 3."]
  expect kinds(tab) == "f".repeat(12) and heading(tab) == "Crosscurrent 0"

  tab.hover("Nose in row 1, column 1")
  expect tab.count(css(".forecast")) == 1
  push(tab, ["Nose in row 1, column 1"])
  expect heading(tab) == "Crosscurrent 1" and tab.count(css(".refusal")) == 0
}

test "pins outlast a win, and leave no trace in its print, its entry or what's saved" {
  set_time_limit(2m)
  tabs = [open_tab("/", browser: "with pins"), open_tab("/", browser: "without")]
  for i, tab in tabs {
    tab.set_frame_rate(4)
    pick_puzzle(tab, 2)
    if i == 0 {
      pin(tab, 1, 4)
      pin(tab, 3, 1)
    }

    push(tab, to_win)
    expect_perfect_win(tab)
  }

  expect pinned(tabs[0]) == ["Row 1, column 4", "Row 3, column 1"]
  expect all_saved(tabs[0]) == all_saved(tabs[1])
  for tab in tabs {
    push(tab, ["Save", "Save SVG"])
    expect tab.count(css("dialog .pin")) == 0
    tab.click("Close")
    _ = add_as(tab, "Cross")
    choose(tab, "Cross", "Copy link")
    expect tab.count(css("dialog .pin")) == 0
  }

  expect tabs[0].downloads()[0].text() == tabs[1].downloads()[0].text()
  for tab in tabs {
    expect tab.value(css(".address")).ends_with(calm_link("Cross", "FcFF-cBcc-FcFF"))
  }
}

test "a won floor takes pins, and a refusal there doesn't hide the result" {
  tab = open_puzzle(2)
  push(tab, to_win)
  push(tab, ["Pin", "Nose in row 1, column 1", "Pin"])
  tab.press_in("Nose in row 1, column 1", "enter")
  expect pinned(tab) == ["Row 1, column 1"] and advice_in(tab) == [own_bump]
  expect_perfect_win(tab)
}

test "Undo and Redo take the pin off a creature that they reshape, and put none back" {
  tab = open_puzzle(2)
  push(tab, ["Nose in row 2, column 1"])
  pin(tab, 2, 2)
  pin(tab, 1, 1)
  push(tab, ["Undo"])
  expect kinds(tab) == "f".repeat(12) and heading(tab) == "Crosscurrent 0"
  expect pinned(tab) == ["Row 1, column 1"]

  // Neither a pin nor a refused press costs the Redo.
  if each(false, true) {
    pin(tab, 2, 4)
    push(tab, ["Nose in row 2, column 4"])
  }

  push(tab, ["Redo"])
  expect kinds(tab) == "ffff" + "cccc" + "ffff" and heading(tab) == "Crosscurrent 1"
  expect pinned(tab) == ["Row 1, column 1"] and tab.count(css(".refusal")) == 0
}

test "Restart takes the pin off a fish whose shape it changes, and leaves Pin on" {
  tab = open_puzzle(2)
  push(tab, ["Nose in row 2, column 3", "Pin"])
  for column in 1..=3 { click_creature(tab, 2, column) }
  push(tab, ["Restart"])
  expect pinned(tab) == ["Row 2, column 1"] and heading(tab) == "Crosscurrent 0" and is_pin_on(tab)
}

test "par, hints and out of reach take no account of pins" {
  tab = open_puzzle(2)
  pin(tab, 2, 1)
  expect text_of(tab, ".par") == "2" and tab.count(css(".stuck")) == 0
  tab.click("Hint")
  hint = text_of(tab, ".advice")
  expect hint.ends_with("The target is 2 presses away.")
  push(tab, ["Nose in row 2, column 1"])
  expect advice_in(tab) == [own_bump, hint]

  pick_puzzle(tab, 3)
  expect tab.count(css(".refusal")) == 0
  push(tab, ["Beak in row 2, column 4"])
  pin(tab, 1, 1)
  push(tab, ["Nose in row 1, column 1"])
  expect text_of(tab, ".refusal") == own_bump and tab.count(css(".stuck")) == 1
}
