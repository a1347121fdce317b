import ./chart
import ./helpers { expect_fair, in_column, in_row }
import ./journey
import ./open_sea

const harbor = [in_row(1, 2), in_row(1, 0), in_column(0, 0)]

fn add(album: [Entry], typed_name: Str, presses: [Edge], place: Int = 1) -> Entry {
  for_game(album, "id {album.size}", typed_name, :delft, journey.puzzles[place].start, presses)
}

test "the same floors are refused, whichever presses led there" {
  album = [add([], "  Harbor ", harbor)]
  expect add(album, "Again", [in_column(0, 0), in_row(1, 0)]) fails Refusal.repeats("Harbor")
  expect add(album, "Harbor", harbor[..2]).number == 2
}

test "the same finished floor can be added from another start" {
  from_calm = add([], "Calm", [in_row(1, 0)])
  from_undertow = add([from_calm], "Undertow", [in_row(1, 0), in_row(1, 3)], place: 3)
  expect from_undertow.finish() == from_calm.finish()
}

test "an entry needs a press and a name" {
  expect add([], "Harbor", []) fails Refusal.no_press
  expect add([], each("   ", "W".repeat(41)), harbor) fails Refusal.bad_name
}

test "a saved entry is damaged if the rules refuse any part of it" {
  saved = json.encode(add([], "Harbor", harbor))
  expect json.try_decode<Entry>(saved) == add([], "Harbor", harbor)
  (part, damage) = each(("Harbor", ""), ("delft", "teal"), ("sea", "sky"), (`"at":2`, `"at":9`))
  expect json.try_decode<Entry>(saved.replace(part, damage)) is none
}

test "any presses make a fair puzzle, unless they leave all fish" (seed: u16, picks: List<u8>) {
  posed = if seed % 2 == 0 { open_sea.free_play(seed) } else { journey.puzzles[seed % 15] }
  edges = posed.start.edges()
  played = shaped(posed.start, picks.map(pick => edges[pick % edges.size]))
  if played.presses.is_empty() { return }
  made = for_game([], "id", "Any", :tide, posed.start, played.presses).challenge()
  expect (made is none) == (chart.count(played.floor, :fish) == played.floor.tiles().size)
  if made is some(fair) {
    expect 1 <= fair.par <= played.presses.size
    expect_fair(fair.puzzle())
  }
}
