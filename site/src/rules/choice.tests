// A bookmark keeps only a choice and its presses, and a score only a title. So if a test here
// fails, players' saved games would come back on other puzzles. Add a new choice and leave the old
// as is.
import codec
import sha256
import ./grid { Axis }

// The rows' edges, the columns' edges and the target.
fn spelled(choice: Choice) -> Text {
  posed = choice.puzzle()
  var parts = Axis.all.map(axis => {
    posed.start.lanes(axis).map(bends => bends.map(bend => "{Int(bend)}").join("")).join(" ")
  })

  if posed.goal is some(goal) {
    parts.push(goal.target.map(row => row.map(kind => kind.letter).join("")).join(" "))
  }

  parts.join(" / ")
}

fn fingerprint(choices: [Choice]) -> Text {
  codec.hex(sha256.sha256(choices.map(spelled).join("\n"))[..4])
}

// These are spread over all the seeds that the page draws.
const seeds = List.filled_by(20, i => i * 52_631_578)

test "a seed still gives the floor and the target that it gave when it was saved" {
  expect spelled(:open_sea(:shallows, 999_999_999))
    == "00000 00000 00000 / 0010 0000 0010 1000 / BBBc BBBc FBBB"
  expect Depth.all.map(depth => fingerprint(seeds.map(seed => Choice.open_sea(depth, seed))))
    == ["16240eee", "298c0bfa", "6369878f"]
  expect fingerprint(seeds.map(seed => Choice.free_play(seed))) == "c886a8a4"
}

test "each place in the journey still has the puzzle and the title that it had" {
  released = [
    "147374b7 First Flight", "891dcfd9 Crosscurrent", "92ebb79e Breakwater", "6c7101a7 Undertow",
    "9dd6e054 Lagoon", "e46de269 Rising Wind", "9ab53da8 Manta", "9e4940c7 Sky and Water",
    "07035550 Sunbeam", "ed5e6c59 Wild Geese", "4c05a01e Kite", "eca60e55 Lovebirds",
    "391c7e32 Sea Arch", "fad99b55 Eye of the Storm", "33ad56b6 The Flock",
  ]
  for place, expected in released {
    expect "{fingerprint([Choice.journey(place)])} {journey.puzzles[place].title}" == expected
  }
}
