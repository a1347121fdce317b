// A game as it's saved.
import json { Json }
import ./choice { Choice }
import ./game { Game }
import ./grid { Edge }

// The game is kept as its presses and not its floor, so resuming goes through the rules again.
pub data Bookmark { chosen: Choice = :journey(0), presses: List<Edge> = [] }
pub Bookmark is Json { removed = ["knows_shelf"] }

// Whether this is the other's game or a later stage of it, so that Undo leads there.
pub fn Bookmark.includes(self, other: Bookmark) -> Bool {
  @chosen == other.chosen and @presses.starts_with(other.presses)
}

pub fn Bookmark.game(self) -> Game { replayed(@chosen.puzzle().new_game(), @presses) }

// The game with just the presses that count, unless they win it.
pub fn Bookmark.unfinished(self) -> Bookmark? {
  claim (result is none) == @game().is_won()
  claim result is not some(back) or (back.chosen == @chosen and back.presses == @game().presses)

  resumed = @game()
  if resumed.is_won() { return none }
  Bookmark { chosen: @chosen, presses: resumed.presses }
}

// A journey puzzle's or an entry's game is kept if it has a press and isn't won.
pub fn Bookmark.in_progress(self) -> Bookmark? {
  resumed = try @unfinished()
  if resumed.presses.is_empty() { none } else { resumed }
}

// Presses that the rules refuse are skipped.
pub fn replayed(start: Game, presses: [Edge]) -> Game {
  claim identical(result, after(start, presses))

  // Whatever was tried, the presses that were counted lead to the same floor and the same count.
  claim if start.presses.is_empty() { identical(result, after(start, result.presses)) }

  var resumed = start
  for edge in presses { resumed = tried(resumed, edge) }

  resumed
}

spec fn after(start: Game, presses: [Edge]) -> Game {
  last = presses.last() else return start
  tried(after(start, presses[..presses.size - 1]), last)
}

fn tried(take played: Game, edge: Edge) -> Game {
  claim identical(result, old played) or result.presses == (old played).presses + [edge]

  _ = played.press(edge)
  played
}
