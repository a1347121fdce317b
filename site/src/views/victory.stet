// The panel that follows a win.
import icons { Icon }
import ../rules/game { Goal }
import ../state/dialogs
import ../state/play
import ./star_row { StarRow }

pub view Victory(goal: Goal) {
  live presses = play.current.presses.size
  live count = @presses.with_noun("press", "presses")

  <div class="victory">
    <StarRow earned={game.stars(@presses, goal.par)}/>
    <p class="verdict">
      if @presses <= goal.par {
        "Matched in {@count}. It can't be done in fewer."
      } else {
        "Matched in {@count}. It can be done in {goal.par}."
      }
    </p>
    <button on.click={dialogs.open(:save)}>"Save pattern"</button>
    <button class="primary" on.click={play.open_next()}>
      "Next puzzle" <Icon name={icons.arrow_right}/>
    </button>
  </div>
}
