// Leaving an open-sea puzzle, and coming back to it.
import test_tabs { css }
import ../page_helpers {
  heading, open_page, pick_puzzle, press_in_rows, push, seen, ways_back, win_by_hints,
}

with test_tabs

test "each size of open sea keeps a puzzle, until a new one has its first press" {
  set_time_limit(2m)
  tab = open_page()
  push(tab, ["Puzzles", "The Reef"])
  press_in_rows(tab, [0, 1])
  reef = seen(tab)
  push(tab, ["Puzzles", "The Deep"])
  press_in_rows(tab, [0])
  deep = seen(tab)
  expect (reef.presses, deep.presses) == ("2", "1")
  pick_puzzle(tab, 1)
  tab.reload()
  expect ways_back(tab) == ["Back to The Reef", "Back to The Deep"]
  push(tab, ["Puzzles", "Back to The Reef"])
  expect seen(tab) == reef and ways_back(tab) == ["Back to The Deep"]
  push(tab, ["Puzzles", "Back to The Deep"])
  expect seen(tab) == deep and ways_back(tab) == ["Back to The Reef"]

  push(tab, ["Puzzles", "The Reef"])
  expect seen(tab).target != reef.target and heading(tab) == "The Reef 0"
  push(tab, ["Puzzles", "Back to The Reef"])
  expect seen(tab) == reef

  push(tab, ["Puzzles", "The Reef"])
  newest = seen(tab)
  press_in_rows(tab, [0])
  tab.click("Restart")
  expect ways_back(tab) == ["Back to The Deep"]
  pick_puzzle(tab, 1)
  push(tab, ["Puzzles", "Back to The Reef"])
  expect seen(tab) == newest and newest.target != reef.target and newest.presses == "0"
  push(tab, ["Puzzles", "Back to The Deep"])
  expect seen(tab) == deep
}

test "a win ends an open-sea puzzle's keeping, and Undo keeps it again" {
  is_undone = each(false, true)
  tab = open_page()
  push(tab, ["Puzzles", "The Shallows"])
  win_by_hints(tab)
  expect tab.count(css(".victory .earned")) == 3
  if is_undone { tab.click("Undo") }
  left = seen(tab)
  push(tab, if is_undone { ["Puzzles", "The Shallows"][..] } else { ["Next puzzle"][..] })
  expect heading(tab) == "The Shallows 0" and seen(tab).target != left.target
  expect ways_back(tab).size == if is_undone { 1 } else { 0 }
  if is_undone {
    push(tab, ["Puzzles", "Back to The Shallows"])
    expect seen(tab) == left
  }
}

test "the journey's last \"Next puzzle\" deals a new reef, and leaves the kept one" {
  tab = open_page()
  push(tab, ["Puzzles", "The Reef"])
  press_in_rows(tab, [0])
  reef = seen(tab)
  pick_puzzle(tab, 15)
  win_by_hints(tab)
  tab.click("Next puzzle")
  expect heading(tab) == "The Reef 0" and seen(tab).target != reef.target
  push(tab, ["Puzzles", "Back to The Reef"])
  expect seen(tab) == reef
}

test "a tab is offered the way back to its own open-sea puzzle, once another has played on" {
  behind = open_page()
  push(behind, ["Puzzles", "The Reef"])
  press_in_rows(behind, [0])
  ahead = open_page()
  press_in_rows(ahead, [1])
  expect ways_back(ahead).is_empty()
  push(behind, ["Puzzles", "Back to The Reef"])
  expect seen(behind) == seen(ahead) and heading(behind) == "The Reef 2"
}
