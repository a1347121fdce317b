import test_tabs { css }
import ../page_helpers { open_puzzle }

with test_tabs

test "the target draws each kind's token in its place" {
  tab = open_puzzle(6)
  for row, letters in ["cbbb", "fcbb", "ffcb"] {
    for column in 0..4 {
      place = ".target [transform='translate({16 + 32 * column} {16 + 32 * row})']"
      kind = tab.attribute(css("{place} .token"), "data-kind") else panic("no kind")
      expect kind[0] == letters[column]
    }
  }
}
