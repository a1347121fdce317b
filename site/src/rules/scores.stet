import json { Json }

// The fewest presses in which the player has won each of the journey's puzzles, by its title.
pub data Scores { best: Map<Text, Int> = Map() }
pub Scores is Json

// No game can beat par, so a saved best that does has been damaged, and counts as no score.
pub fn counted(saved: Int?, par: Int) -> Int? {
  claim (result is not none) == (saved is some(best) and best >= par)
  claim result is none or result == saved

  if (try saved) < par { none } else { saved }
}

// The best score after a win in `presses`, on the journey or in the album.
pub fn best_after_win(saved: Int?, presses: Int, par: Int) -> Int {
  // Playing again never costs the player a score that they had.
  claim if saved is some(before) and before >= par { result <= before }

  // Whatever was saved, a win leaves a score that some game could have had.
  claim if presses >= par { par <= result <= presses }

  if counted(saved, par) is some(known) and known <= presses { known } else { presses }
}

pub fn Scores.record(edit self, title: Str, presses: Int, par: Int) {
  claim @best.get(title) == min(presses, counted((old @best).get(title), par) else presses)

  // A win on one puzzle neither gives another a score nor changes the one that it has.
  claim every other: Text {
    if other != title { @best.get(other) == (old @best).get(other) }
  }

  @best[title] = best_after_win(@best.get(title), presses, par)
}
