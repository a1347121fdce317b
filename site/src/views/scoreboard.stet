// The heading over the floor: the game's title, its count and its par.
import ../rules/name
import ../state/play

pub view Scoreboard() {
  <header class="scoreboard">
    <div>
      <p class="eyebrow">{play.chosen.caption()}</p>
      <h2 class="title given-name">{name.shown(play.posed.title)}</h2>
    </div>
    <dl>
      <div><dt>"Presses"</dt><dd class="presses">{play.current.presses.size}</dd></div>
      if play.current.goal is some(goal) {
        <div><dt>"Par"</dt><dd class="par">{goal.par}</dd></div>
      }
    </dl>
  </header>
}
