import test_tabs { css }
import ../page_helpers { open_page, push }

with test_tabs

test "the chart shows all sixteen shapes under their kinds" {
  tab = open_page()
  expect tab.texts(css(".chart .noun")) == ["fish", "changeling", "bird"]
  expect tab.texts(css(".chart .rule"))
    == ["0 or 1 to the sky", "2 to the sky", "3 or 4 to the sky"]
  expect Kind.all.map(kind => tab.count(css(".kind-{kind.name} .specimen"))) == [5, 6, 5]
  expect Kind.all.map(kind => tab.count(css(".kind-{kind.name} .bend-sky"))) == [4, 12, 16]
}

test "pointing at a creature picks out its shape in the chart" {
  tab = open_page()
  push(tab, ["Fin in row 3, column 2"])
  tab.hover(css("[role=img][aria-label='Row 2, column 2: changeling'] .body"))
  expect tab.attribute(css(".kind-changeling .noticed"), "aria-label")
    == "Left bump, right dent, top bump, bottom dent"
  expect tab.attribute(css(".noticed .body"), "d")
    == tab.attribute(css(".tile:nth-child(6) .body"), "d")

  tab.hover(css("h1"))
  expect tab.count(css(".noticed")) == 0
}

test "the key under a shape has a sky arrow on just the sides that bend that way" {
  tab = open_page()
  places = ["translate(-7 0)", "translate(7 0)", "translate(0 -7)", "translate(0 7)"]
  shapes = [
    "Left dent, right dent, top dent, bottom bump",
    "Left bump, right bump, top dent, bottom bump",
    "Left bump, right dent, top bump, bottom bump",
    "Left bump, right dent, top dent, bottom dent",
  ]
  for side, shape in shapes {
    arrow = css(".kind-fish [aria-label='{shape}'] .bend-sky")
    expect tab.attribute(arrow, "transform")?.starts_with(places[side]) == true
  }
}

test "in the keys, a sky arrow points right or up, and a sea arrow left or down" {
  tab = open_page()
  for (bend, tip) in [("sky", "L 5.5 0"), ("sea", "L -5.5 0")] {
    arrows = ".bend-{bend}[d*='{tip}']"
    expect tab.count(css("{arrows}[transform$='7 0)']")) == 16
    expect tab.count(css("{arrows}[transform$='7) rotate(-90)']")) == 16
  }
}
