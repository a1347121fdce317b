import test_tabs { BrowserTab }
import ../page_helpers {
  choose, in_dialog, only_key, open_page, open_with_harbor, pick_puzzle, push,
}

with test_tabs

const nose = "Nose in row 2, column 1"

// What a card says of its score, and its stars. Each star that's earned is a match with no text.
fn record_on(tab: BrowserTab, dialog: Str, card: Str) -> (Text, Int) {
  found = in_dialog(tab, dialog, "{card} :is(.record, .earned)")
  (found.join(""), found.size - 1)
}

fn journey_record(tab: BrowserTab, number: Int) -> (Text, Int) {
  record_on(tab, "Puzzles", ".puzzle:nth-child({number})")
}

// Leaves the tab playing Harbor, whose par is 2.
fn open_harbor_with(best: Int) -> BrowserTab {
  tab = open_with_harbor()
  key = only_key(tab, "album/")
  tab.store(:local, key.replace("album/", "standing/"), "\{\"best\":{best}}")
  choose(tab, "Harbor", "Play")
  tab
}

test "a saved best below par is no score on the journey, and a win replaces it" {
  tab = open_page()
  tab.store(:local, "scores", `{"best":{"Crosscurrent":-4,"Breakwater":3}}`)
  tab.reload()
  expect journey_record(tab, 2) == ("par 2", 0) and journey_record(tab, 3) == ("3 / par 2", 2)
  pick_puzzle(tab, 2)
  push(tab, [nose, "Fin in row 3, column 2"])
  expect journey_record(tab, 2) == ("2 / par 2", 3) and journey_record(tab, 3) == ("3 / par 2", 2)
}

test "a saved best below par is no score in the album, and a win replaces it" {
  tab = open_harbor_with(-4)
  expect record_on(tab, "Album", ".entry") == ("par 2", 0)
  push(tab, [nose, "Fin in row 3, column 1"])
  expect record_on(tab, "Album", ".entry") == ("2 / par 2", 3)
}

test "whatever best is saved, a card shows only a score that a game could have had" {
  (best, before, after) = each(
    (-9_000_000_000, "par 2", "3 / par 2"),
    (0, "par 2", "3 / par 2"),
    (1, "par 2", "3 / par 2"),
    (2, "2 / par 2", "2 / par 2"),
    (4, "4 / par 2", "3 / par 2"),
  )
  tab = open_harbor_with(best)
  tab.store(:local, "scores", "\{\"best\":\{\"Crosscurrent\":{best}}}")
  expect record_on(tab, "Album", ".entry").0 == before and journey_record(tab, 2).0 == before
  push(tab, ["Nose in row 2, column 3", nose, "Fin in row 3, column 1"])
  pick_puzzle(tab, 2)
  push(tab, ["Undo", "Fin in row 3, column 2"])
  expect record_on(tab, "Album", ".entry").0 == after and journey_record(tab, 2).0 == after
}
