// How the player is doing on one entry's puzzle.
import json { Json }
import ./bookmark { Bookmark }
import ./choice { Choice }
import ./game { Game }
import ./grid { Edge }
import ./scores

// `presses` is the game that was played last, finished or not.
pub data Standing { presses: List<Edge> = [], best: Int? = none }
pub Standing is Json { is_saved = true }

// This is for a game that has just had a press, an Undo, a Redo or a Restart.
pub fn Standing.record(edit self, played: Game) {
  spec count = played.presses.size
  spec had = if played.goal is some(goal) { scores.counted(old @best, goal.par) } else { old @best }
  claim @presses == played.presses
  claim if played.is_won() { @best == min(count, had else count) } else { @best == old @best }

  @presses = played.presses
  if played.is_won() and played.goal is some(goal) {
    @best = scores.best_after_win(@best, @presses.size, goal.par)
  }
}

// The game to come back to, if there is one.
pub fn Standing.kept(self, chosen: Choice) -> Bookmark? {
  spec left = Bookmark { chosen, presses: @presses }.game()
  claim (result is not none) == (not left.is_won() and left.presses.size >= 1)
  claim result is not some(back) or (back.chosen == chosen and back.presses == left.presses)

  Bookmark { chosen, presses: @presses }.in_progress()
}
