import test_tabs { css }
import ../page_helpers { attribute_of, open_page, open_puzzle, pick_puzzle, push }

with test_tabs

test "the saved SVG has each creature of the finished floor, in its place and its color" {
  tab = open_page()
  push(tab, ["Nose in row 1, column 1"])
  push(tab, ["Save pattern", "Save SVG"])
  [file] = tab.downloads() else panic("there should be one download")
  expect file.name == "first-flight.svg"
  saved = file.text()
  expect saved.contains(">First Flight<") and saved.contains("matched in 1 press<")

  creatures = saved.split_text(`<g transform="`).list()[2..]
  expect creatures.size == 12
  for index, creature in creatures {
    tile = ".tile:nth-child({index + 1})"
    place = tab.attribute(css(tile), "transform") else panic("no place")
    shape = tab.attribute(css("{tile} .body"), "d") else panic("no shape")
    color = tab.attribute(css("{tile} .body"), "fill") else panic("no color")
    expect creature.starts_with(place)
      and creature.contains("d=\"{shape}\" fill=\"{color.first_bytes(7)}\"")
  }
}

test "an unfinished floor can be saved in other colors, and doesn't say that it matched" {
  tab = open_page()
  push(tab, ["Nose in row 2, column 1", "Save", "Delft", "Save SVG"])
  saved = tab.downloads()[0].text()
  expect saved.contains("after 1 press<")
  expect saved.contains("#2c56b0") and not saved.contains("#2f9bae")
}

test "the preview shows the floor as it stands" {
  tab = open_page()
  push(tab, ["Nose in row 2, column 1", "Save"])
  expect tab.attribute(css(".print svg > g:nth-child(6) .body"), "d")
    == tab.attribute(css(".tile:nth-child(6) .body"), "d")
}

test "the preview has each creature in its place, in the colors that were picked" {
  tab = open_page()
  push(tab, ["Save", "Delft"])
  expect tab.texts(css("figcaption > *")) == ["First Flight", "Fish Into Birds, after 0 presses"]
  expect attribute_of(tab, ".print svg", "viewBox") == attribute_of(tab, ".board", "viewBox")
  expect attribute_of(tab, ".print svg > g:nth-child(8)", "transform") == "translate(360 96)"
  expect attribute_of(tab, ".print svg > g:nth-child(8) .body", "fill").starts_with("#2c56b0")
}

test "a print has the game's title and not the typed name, and the colors last until a reload" {
  tab = open_puzzle(2)
  push(tab, ["Nose in row 2, column 1", "Save", "Dusk"])
  tab.type("Name", "Harbor")
  push(tab, ["Save SVG", "Close"])
  [file] = tab.downloads() else panic("there should be one download")
  expect file.name == "crosscurrent.svg"
  expect file.text().contains(">Crosscurrent<") and file.text().contains("after 1 press<")

  pick_puzzle(tab, 3)
  tab.click("Save")
  expect tab.attribute("Dusk", "aria-pressed") == "true" and tab.value("Name") == "Breakwater"
  tab.reload()
  tab.click("Save")
  expect tab.attribute("Tide", "aria-pressed") == "true"
}
