import test_tabs { css }
import ../page_helpers { open_page, open_puzzle, push, text_of }

with test_tabs

test "the target draws each kind's token in its place" {
  tab = open_puzzle(6)
  for row, letters in ["cbbb", "fcbb", "ffcb"] {
    for column in 0..4 {
      place = ".target [transform='translate({16 + 32 * column} {16 + 32 * row})']"
      kind = tab.attribute(css("{place} .token"), "data-kind") else panic("no kind")
      expect kind[0] == letters[column]
    }
  }
}

test "the target ticks the tiles that match, and the floor has tokens on the rest" {
  tab = open_page()
  expect tab.attribute(css(".target .mosaic"), "aria-label")
    == "bird, bird, bird, bird; fish, fish, fish, fish; fish, fish, fish, fish"
  expect text_of(tab, ".matched") == "8 of 12 match"

  push(tab, ["Nose in row 1, column 2", "Nose in row 3, column 4"])
  expect text_of(tab, ".matched") == "10 of 12 match" and tab.count(css(".tick")) == 10
  expect tab.count(css(".mosaic > g:nth-child(2) .tick")) == 1
  expect tab.count(css(".mosaic > g:nth-child(12) .tick")) == 0
  expect tab.count(css(".wish")) == 2
  expect tab.attribute(css(`.wish[transform="translate(63 48)"] .token`), "data-kind") == "bird"
  expect tab.attribute(css(`.wish[transform="translate(444 246)"] .token`), "data-kind") == "fish"
}
