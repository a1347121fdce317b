// How the game is going, and how it went.
import icons { Icon }
import ../rules/game { Goal }
import ../rules/name
import ../state/dialogs
import ../state/play

pub view Scoreboard() {
  <header class="scoreboard">
    <div>
      <p class="eyebrow">{play.chosen.caption()}</p>
      <h2 class="title given-name">{name.shown(play.posed.title)}</h2>
    </div>
    <dl>
      <div><dt>"Presses"</dt><dd class="presses">{play.current.presses.size}</dd></div>
      if play.current.goal is some(goal) {
        <div><dt>"Par"</dt><dd class="par">{goal.par}</dd></div>
      }
    </dl>
  </header>
}

pub view StarRow(earned: Int) {
  <span class="stars" role="img" aria-label="{earned} of 3 stars">
    for star in 1..=3 {
      <span class.earned={star <= earned}><Icon name={icons.star}/></span>
    }
  </span>
}

pub view Victory(goal: Goal) {
  live presses = play.current.presses.size
  live count = @presses.with_noun("press", "presses")

  <div class="victory">
    <StarRow earned={game.stars(@presses, goal.par)}/>
    <p class="verdict">
      if @presses <= goal.par {
        "Matched in {@count}. It can't be done in fewer."
      } else {
        "Matched in {@count}. It can be done in {goal.par}."
      }
    </p>
    <button on.click={dialogs.open(:save)}>"Save pattern"</button>
    <button class="primary" on.click={play.open_next()}>
      "Next puzzle" <Icon name={icons.arrow_right}/>
    </button>
  </div>
}
