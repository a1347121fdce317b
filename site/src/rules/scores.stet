import json { Json }

// The fewest presses in which the player has won each of the journey's puzzles, by its title.
pub data Scores { best: Map<Text, Int> = Map() }
pub Scores is Json

pub fn Scores.record(edit self, title: Str, presses: Int) {
  claim @best.get(title) == min(presses, (old @best).get(title) else presses)

  // Playing again never costs the player a score that they had.
  claim every other, before in old @best { @best.get(other) is some(after) and after <= before }

  // A win on one puzzle neither gives another a score nor changes the one that it has.
  claim every other: Text {
    if other != title { @best.get(other) == (old @best).get(other) }
  }

  if @best.get(title) is some(known) and known <= presses { return }
  @best[title] = presses
}
