// What the player has chosen to play. It's all that's needed to set the puzzle up again.
import json { Json }
import ./challenge { Challenge, School }
import ./journey
import ./open_sea { Depth }
import ./puzzle { Puzzle }

const journey_length = journey.puzzles.size

pub type Place = Int where 0 <= it < journey_length

pub type Choice =
  | journey(Place)
  | open_sea(depth: Depth, seed: Int)
  | free_play(seed: Int)
  // Free play on an entry's floor. The seed tells this pattern from another on the same floor.
  | reshaping(start: School, seed: Int)
  | shared(Challenge)
  // This has the whole puzzle, so that it can be finished after its entry has been removed.
  | entry(id: Text, made: Challenge)

pub Choice is Json

pub fn Choice.puzzle(self) -> Puzzle {
  match self {
    :journey(place) => journey.puzzles[place]
    :open_sea(depth, seed) => open_sea.puzzle_in(depth, seed)
    :free_play(seed) => open_sea.free_play(seed)
    :reshaping(start, _) => open_sea.free_play_on(start)
    :shared(made) | :entry(_, made) => made.puzzle()
  }
}

// The journey leads out to the open sea, which has no end. Nothing follows a challenge.
pub fn Choice.next(self, seed: Int) -> Choice? {
  match self {
    :journey(place) if place + 1 < journey_length => :journey(place + 1)
    :journey(_) => :open_sea(:reef, seed)
    :open_sea(depth, _) => :open_sea(depth, seed)
    :free_play(_) | :reshaping(_, _) => :free_play(seed)
    :shared(_) | :entry(_, _) => none
  }
}

pub fn Choice.caption(self) -> Text {
  match self {
    :journey(place) => "Puzzle {place + 1} of {journey_length}"
    :open_sea(_, _) => "Open sea"
    :free_play(_) | :reshaping(_, _) => "Free play"
    :shared(_) => "Shared puzzle"
    :entry(_, _) => "From your album"
  }
}

expect Choice.journey(13).next(5) == :journey(14)
expect Choice.journey(14).next(5) == :open_sea(:reef, 5)
expect Choice.open_sea(:deep, 4).next(5) == :open_sea(:deep, 5)
