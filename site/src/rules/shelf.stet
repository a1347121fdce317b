// The games that are kept for the player to come back to.
import json { Json }
import ./bookmark { Bookmark }
import ./choice { Choice, Place }
import ./last_game { LastGame }
import ./open_sea { Depth }

// A berth keeps one game. There's one for each journey puzzle, and for each size of open sea.
// A challenge's game is saved apart, since a tab that still runs an earlier version couldn't read a
// shelf that had one, and would save over every game on it.
pub type Berth = journey(Place) | open_sea(Depth)

table berth_of(chosen: Choice) -> Berth? {
  :journey(place)     => some(:journey(place))
  :open_sea(depth, _) => some(:open_sea(depth))
  else                => none
}

// No two journey puzzles share a berth, nor do two sizes of open sea.
pub proof fn berths_are_apart(one: Choice, other: Choice) {
  claim (berth_of(one) is not none and berth_of(one) == berth_of(other)) == match one {
    :journey(_) => other == one
    :open_sea(depth, _) => other is :open_sea(other_depth, _) and other_depth == depth
    else => false
  }
}

// Has the game that was played last in each berth, finished or not.
pub type Shelf { games: List<Bookmark> = [] }
pub Shelf is Json

pub fn Shelf.new() -> Shelf { Shelf {} }

fn Shelf.latest(self, berth: Berth) -> Bookmark? {
  @games.first_where(saved => berth_of(saved.chosen) == berth)
}

// This is for a game that has just had a press, an Undo, a Redo or a Restart.
pub fn Shelf.record(edit self, played: Bookmark) {
  claim berth_of(played.chosen) is not some(berth) or @latest(berth) == played

  // Playing one game never changes another berth's, and free play changes none.
  claim every other: Berth {
    if berth_of(played.chosen) != other { @latest(other) == (old self).latest(other) }
  }

  // Nor does a challenge, whatever its name or its floor.
  claim played.chosen is :journey(_) | :open_sea(_, _) or identical(self, old self)

  berth = berth_of(played.chosen) else return
  match @games.find_where(saved => berth_of(saved.chosen) == berth) {
    some(at) => @games[at] = played
    none => @games.push(played)
  }
}

// The versions before the shelf kept one game, in the bookmark alone. They also saved one that had
// merely been opened, so it takes a press to show that it was played.
pub fn Shelf.adopt(edit self, saved: LastGame) {
  claim if saved.knows_shelf or saved.presses.is_empty() { identical(self, old self) }
  claim every other: Berth {
    if berth_of(saved.chosen) != other { @latest(other) == (old self).latest(other) }
  }

  if saved.knows_shelf or saved.presses.is_empty() { return }
  played = saved.bookmark()
  if not played.game().presses.is_empty() { @record(played) }
}

// The game to come back to, if there is one. The rules judge it here, and not as it's recorded,
// since saved presses may have been damaged.
pub fn Shelf.kept(self, berth: Berth) -> Bookmark? {
  claim (result is not none)
    == (@latest(berth) is some(left)
      and not left.game().is_won()
      and (berth is :open_sea(_) or left.game().presses.size >= 1))

  // It comes back on the same puzzle, with every press that was counted.
  claim result is not some(back)
    or (@latest(berth) is some(left)
      and back.chosen == left.chosen
      and back.presses == left.game().presses)

  played = try @latest(berth)
  match berth {
    :journey(_) => played.in_progress()

    // An open-sea puzzle can't be found again, so it's worth keeping even at its start.
    :open_sea(_) => played.unfinished()
  }
}
