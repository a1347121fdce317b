import ./helpers { expect_fair, spread_of }
import ./journey
import ./name { Name }
import ./open_sea

// Links like this one have been sent to people, so it has to go on opening the same puzzle.
const ebb = "puzzle.RWJi.000000-000010-000000.0000-0000-0000-0000-0000.FFFFF-FcccF-FFFFF"

test "a link has the name, the starting floor and the target" {
  sent = challenge.of("Ebb", journey.puzzles[2].start, spread_of("FFFFF FcccF FFFFF"))
    else panic("it was refused")
  expect write(sent) == ebb and read(ebb) == sent
}

// On the largest floor, with a push along one row and one column.
fn large(title: Str, seed: Int) -> Challenge? {
  var played = open_sea.free_play(seed).new_game()
  for edge in played.floor.edges().filter(edge => edge.lane == 1 and edge.at == 1) {
    _ = played.press(edge)
  }

  challenge.of(title, open_sea.free_play(seed).start, spread.of(played.floor))
}

test "any name and any school come back as they were sent" (typed: Text, seed: u16) {
  sent = large(name.from_typed(typed) else `Ebb & "flow" <3 #1? 100% é.-`, seed) else return
  text = write(sent)
  expect read(text) == sent
  expect text.bytes.all(byte => byte is 'a'..='z' | 'A'..='Z' | '0'..='9' | '-' | '_' | '.')
}

test "the largest link adds at most 200 characters, and is refused wherever it's cut" {
  text = write(large("W".repeat(40), 1) else panic("it was refused"))
  expect "#{text}".size <= 200 and read(text) is not none
  for size in 0..text.size { expect read(text.first_bytes(size)) is none }
}

test "a link with any one character changed, added or lost is refused or is a fair puzzle" {
  var opened = 0
  for at in 0..ebb.size {
    for other in ["", "0", "1", "F", "c", "B", "-", ".", " ", "é"] {
      for rest in [ebb[at..], ebb[at + 1..]] {
        altered = read("{ebb[..at]}{other}{rest}") else continue
        expect not altered.puzzle().new_game().is_won()
        expect_fair(altered.puzzle())
        if write(altered) != ebb { opened += 1 }
      }
    }
  }

  expect opened > 20
}

test "a link whose name breaks the rule, or isn't text, is refused" {
  title = each(concat([""]), concat([" Ebb"]), concat(["W".repeat(41)]), List.filled(3, u8(255)))
  expect read(ebb.replace("RWJi", codec.base64_url(title))) is none
}
