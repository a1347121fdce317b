// The dialog in which the player chooses what to play.
import ../rules/bookmark { Bookmark }
import ../rules/choice { Choice, Place }
import ../rules/journey
import ../rules/name
import ../rules/open_sea { Depth }
import ../state/play
import ../state/progress
import ./card_status { CardStatus }
import ./target { Mosaic }
import ./titled_dialog { TitledDialog }

pub view Picker(on.close) {
  fn open(game: Bookmark) {
    play.open_and_save(game)
    on.close()
  }

  fn pick(chosen: Choice) { open(progress.game_for(chosen)) }

  <TitledDialog title="Puzzles" on.close={on.close()}>
    <div class="journey">
      for place in 0..journey.puzzles.size {
        <Card place={place} on.pick={pick(:journey(place))}/>
      }
    </div>
    <div class="beyond">
      <section>
        <h3>"Open sea"</h3>
        <p class="muted">
          "Get a new puzzle. At its first press, it replaces the one kept for its size."
        </p>
        <div class="row">
          for depth in Depth.all {
            <button on.click={pick(:open_sea(depth, play.new_seed()))}>{depth.title}</button>
          }
        </div>
        <div class="row ways-back">
          for depth in Depth.all {
            if progress.games.kept(:open_sea(depth)) is some(kept) and kept != play.on_floor {
              <button on.click={open(kept)}>"Back to {depth.title}"</button>
            }
          }
        </div>
      </section>
      <section>
        <h3>"Free play"</h3>
        <p class="muted">"Make your own pattern. The last one you leave is kept."</p>
        <div class="row">
          <button on.click={pick(:free_play(play.new_seed()))}>"New school"</button>
          if progress.left_pattern is some(pattern) and not play.on_floor.includes(pattern) {
            <button on.click={open(pattern)}>"Back to your pattern"</button>
          }
        </div>
      </section>
      if progress.shared_game is some(kept) and kept != play.on_floor {
        <section class="shared">
          <h3>"Shared puzzle"</h3>
          <p class="muted">"One is kept, from its first press until it's won."</p>
          <button on.click={open(kept)}>
            <span class="given-name">"Back to {name.shown(kept.chosen.puzzle().title)}"</span>
          </button>
        </section>
      }
    </div>
  </TitledDialog>
}

view Card(place: Place, on.pick) {
  live posed = journey.puzzles[place]

  goal = @posed.goal else return

  <button class="plain puzzle" aria-current={play.chosen == :journey(place)} on.click={on.pick()}>
    <span aria-hidden="true"><Mosaic target={goal.target}/></span>
    <span class="name">"{place + 1}. {@posed.title}"</span>
    <CardStatus
      par={goal.par}
      best={progress.best.get(@posed.title)}
      kept={progress.games.kept(:journey(place))}
    />
  </button>
}
