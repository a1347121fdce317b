import test_tabs
import ../page_helpers { open_page, push }
import ../rules/helpers { floor_of, in_row }

test "a push to the sky rises, and one to the sea falls" {
  ground = floor_of("v v v\n< < > >\nv v v")
  expect melody(ground, in_row(0, 0)) == [261.63, 293.66]
  expect melody(ground, in_row(0, 3)) == [392.0, 329.63]
}

test "sound is off until it's asked for, and then stays on" with test_tabs {
  tab = open_page()
  expect tab.attribute("Sound", "aria-pressed") == "false"
  push(tab, ["Sound", "Nose in row 1, column 1"])
  expect tab.is_visible("Next puzzle")
  tab.reload()
  expect tab.attribute("Sound", "aria-pressed") == "true"
}
