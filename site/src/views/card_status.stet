import ../rules/bookmark { Bookmark }
import ../rules/game
import ../rules/scores
import ./star_row { StarRow }

// A puzzle's best score and its unfinished game, for its card.
pub view CardStatus(par: Int, best: Int?, kept: Bookmark?) {
  <span class="record">
    if scores.counted(best, par) is some(presses) {
      <StarRow earned={game.stars(presses, par)}/>
      <span class="best">"{presses} / par {par}"</span>
    } else {
      <StarRow earned={0}/>
      <span>"par {par}"</span>
    }
  </span>
  if kept is some(left) {
    <span class="unfinished">"In progress: {left.presses.size.with_noun("press", "presses")}"</span>
  }
}
